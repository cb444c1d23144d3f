// Divides the bees' own part of a day into their departure, their return and the night's drying.
// The turning points come from the curve, since they move with the season and the weather.
import time { Date }
import zone { Zone }
import ./ledger { Cause, Stretch }
import ./logs { Reading }
import ./timeline { Span }

pub const flying_hours = (4, 22)

// What's lost in these hours with nobody flying can't be called overnight.
const broad_daylight = (8, 18)

// A bend or a rise that's smaller than these could be the scale's noise.
const least_bend = 30
const least_return = 50
const smoothing_radius = 5

// The weight that the bees alone have added since the early morning.
type Point { at: Moment, grams: Int }

pub data Rhythm { departure: Span? = none, arrival: Span? = none, daylight: Span }

pub fn of_day(readings: [Reading], causes: [Cause], date: Date, local: Zone) -> Rhythm {
  daylight = hours(date, broad_daylight, local)
  stretch = Stretch.ending_in(readings, flying_time(date, local)) else return Rhythm { daylight }
  points = smoothed(bees_own_curve(readings, causes, stretch))
  (trough, peak) = largest_rise(points)
  Rhythm {
    departure: bend(points[..=trough]).map(start => Span { start, end: points[trough].at }),
    arrival: if peak > trough {
      Span { start: points[trough].at, end: points[peak].at }
    } else {
      none
    },
    daylight,
  }
}

// The cause of a change of the bees' own that ends at that moment.
pub fn Rhythm.cause_at(self, end: Moment) -> Cause {
  claim result.is_nectar

  if @departure is some(span) and span.start < end <= span.end { return :departure }
  if @arrival is some(span) and span.start < end <= span.end { return :arrival }
  if @daylight.start < end <= @daylight.end { :resting } else { :drying }
}

pub fn flying_time(date: Date, local: Zone) -> Span { hours(date, flying_hours, local) }

fn hours(date: Date, range: (Int, Int), local: Zone) -> Span {
  Span {
    start: timeline.at_hour(date, range.0, local),
    end: timeline.at_hour(date, range.1, local),
  }
}

fn bees_own_curve(readings: [Reading], causes: [Cause], stretch: Stretch) -> List<Point> {
  var points: List<Point> = [Point { at: readings[stretch.first].at, grams: 0 }], grams = 0
  for i in stretch.first..stretch.last {
    if causes[i].is_nectar { grams += Stretch.of_change(i).grams(readings) }
    points.push(Point { at: readings[i + 1].at, grams })
  }

  // The reading before a silence may be days old, and would flatten the morning's bend.
  if causes[stretch.first] is :gap { _ = points.remove(0) }
  points
}

fn smoothed(points: [Point]) -> List<Point> {
  List.filled_by(points.size, i => {
    near = points[max(i - smoothing_radius, 0)..min(i + smoothing_radius + 1, points.size)]
    Point { at: points[i].at, grams: near.sum(point => point.grams) / near.size }
  })
}

// Returns where it starts and ends. If nothing has come home, both are the lowest point.
fn largest_rise(points: [Point]) -> (Int, Int) {
  var lowest = 0, trough = 0, peak = 0
  for i, point in points {
    if point.grams < points[lowest].grams { lowest = i }
    if point.grams - points[lowest].grams > points[peak].grams - points[trough].grams {
      (trough, peak) = (lowest, i)
    }
  }

  if points[peak].grams - points[trough].grams < least_return {
    (lowest, lowest)
  } else {
    (trough, peak)
  }
}

// Finds when the night's slow loss turns into the morning's quick one. That's the point that stands
// highest above a straight line between the two ends.
fn bend(points: [Point]) -> Moment? {
  [first, .., last] = points else return none
  length = (last.at - first.at).seconds()
  heights = points.map(point => {
    point.grams
      - first.grams
      - (last.grams - first.grams) * (point.at - first.at).seconds() / length
  })

  highest = try heights.find_max_by(height => height)
  if heights[highest] < least_bend { none } else { points[highest].at }
}

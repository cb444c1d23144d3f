// Divides the bees' own part of a day into their departure, their return and the night's drying.
// The turning points come from the curve, since they move with the season and the weather.
import time { Date }
import zone { Zone }
import ./ledger { Cause, Stretch }
import ./logs { Reading }
import ./timeline { Span }

pub const flying_hours = (4, 22)

// What's lost in these hours with nobody flying can't be called overnight.
const broad_daylight = (8, 18)

// A gain that's over by this hour may be dew.
const last_dew_hour = 10

// A bend, a rise or a fall that's smaller than these could be the scale's noise.
const least_bend = 30
const least_flight = 50
const smoothing_radius = 5

// The weight that the bees alone have added since the early morning.
type Point { at: Moment, grams: Int }

pub data Rhythm { departure: Span? = none, arrival: Span? = none, daylight: Span }

// Unless it `skips_dew`, the return is the day's largest rise, even if that's before anyone left.
pub fn of_day(
  readings: [Reading],
  causes: [Cause],
  date: Date,
  local: Zone,
  skips_dew: Bool = true,
) -> Rhythm {
  daylight = hours(date, broad_daylight, local)
  stretch = Stretch.ending_in(readings, flying_time(date, local)) else return Rhythm { daylight }
  points = smoothed(bees_own_curve(readings, causes, stretch))
  (at_home, away) = if skips_dew {
    morning_fall(points, timeline.at_hour(date, last_dew_hour, local), daylight.end)
  } else {
    (0, 0)
  }

  (trough, peak) = largest_rise(points, away)
  Rhythm {
    departure: bend(points[..=trough])
      .map(start => Span { start: max(start, points[at_home].at), end: points[trough].at }),
    arrival: if peak > trough {
      Span { start: points[trough].at, end: points[peak].at }
    } else {
      none
    },
    daylight,
  }
}

// The cause of a change of the bees' own that ends at that moment.
pub fn Rhythm.cause_at(self, end: Moment) -> Cause {
  claim result.is_nectar

  if @departure is some(span) and span.start < end <= span.end { return :departure }
  if @arrival is some(span) and span.start < end <= span.end { return :arrival }
  if @daylight.start < end <= @daylight.end { :resting } else { :drying }
}

pub fn flying_time(date: Date, local: Zone) -> Span { hours(date, flying_hours, local) }

fn hours(date: Date, range: (Int, Int), local: Zone) -> Span {
  Span {
    start: timeline.at_hour(date, range.0, local),
    end: timeline.at_hour(date, range.1, local),
  }
}

fn bees_own_curve(readings: [Reading], causes: [Cause], stretch: Stretch) -> List<Point> {
  var points: List<Point> = [Point { at: readings[stretch.first].at, grams: 0 }], grams = 0
  for i in stretch.first..stretch.last {
    if causes[i].is_nectar { grams += Stretch.of_change(i).grams(readings) }
    points.push(Point { at: readings[i + 1].at, grams })
  }

  // The reading before a silence may be days old, and would flatten the morning's bend.
  if causes[stretch.first] is :gap { _ = points.remove(0) }
  points
}

fn smoothed(points: [Point]) -> List<Point> {
  List.filled_by(points.size, i => {
    near = points[max(i - smoothing_radius, 0)..min(i + smoothing_radius + 1, points.size)]
    Point { at: points[i].at, grams: near.sum(point => point.grams) / near.size }
  })
}

// The largest fall within those times is taken for the foragers leaving. Returns where it starts
// and ends, or the first point twice if there's none.
fn morning_fall(points: [Point], starts_by: Moment, ends_by: Moment) -> (Int, Int) {
  var highest = 0, top = 0, bottom = 0
  for i, point in points {
    if point.at > ends_by { break }
    if point.at <= starts_by and point.grams > points[highest].grams { highest = i }
    if points[highest].grams - point.grams > points[top].grams - points[bottom].grams {
      (top, bottom) = (highest, i)
    }
  }

  if points[top].grams - points[bottom].grams < least_flight { (0, 0) } else { (top, bottom) }
}

// Looks from point `first` on, and returns where it starts and ends. If nothing has come home, both
// are the lowest point.
fn largest_rise(points: [Point], first: Int) -> (Int, Int) {
  var lowest = first, trough = first, peak = first
  for i in first..points.size {
    point = points[i]
    if point.grams < points[lowest].grams { lowest = i }
    if point.grams - points[lowest].grams > points[peak].grams - points[trough].grams {
      (trough, peak) = (lowest, i)
    }
  }

  if points[peak].grams - points[trough].grams < least_flight {
    (lowest, lowest)
  } else {
    (trough, peak)
  }
}

// Finds when the night's slow loss turns into the morning's quick one. That's the point that stands
// highest above a straight line between the two ends.
fn bend(points: [Point]) -> Moment? {
  [first, .., last] = points else return none
  length = (last.at - first.at).seconds()
  heights = points.map(point => {
    point.grams
      - first.grams
      - (last.grams - first.grams) * (point.at - first.at).seconds() / length
  })

  highest = try heights.find_max_by(height => height)
  if heights[highest] < least_bend { none } else { points[highest].at }
}

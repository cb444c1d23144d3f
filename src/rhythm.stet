// Divides the bees' own part of a day into their departure, their return and the night's drying.
// The turning points come from the curve, since they move with the season and the weather.
import time { Date }
import zone { Zone }
import ./ledger { Cause, Reading, Stretch }
import ./timeline { Span }

pub const flying_hours = (4, 22)

// What's lost in these hours with nobody flying can't be called overnight.
const broad_daylight = (8, 18)

// A gain that's over by this hour may be dew.
const last_dew_hour = 10

// A bend, a rise or a fall that's smaller than these could be the scale's noise.
const least_bend = 30
const least_flight = 50
const smoothing_radius = 5

// The weight that the bees alone have added since the early morning.
type Point { at: Moment, grams: Int }

// A rise or a fall, by the indexes of the points at its two ends.
type Leg { first: Int, last: Int }

fn Leg.grams(self, points: [Point]) -> Int { points[@last].grams - points[@first].grams }

fn Leg.span(self, points: [Point]) -> Span {
  Span { start: points[@first].at, end: points[@last].at }
}

pub data Rhythm { departure: Span? = none, arrival: Span? = none, daylight: Span }

// A gain before the foragers have left is dew, so their return is only looked for after that.
pub fn of_day(readings: [Reading], causes: [Cause], date: Date, local: Zone) -> Rhythm {
  daylight = hours(date, broad_daylight, local)
  points = flying_curve(readings, causes, date, local) else return Rhythm { daylight }
  leaving = morning_fall(points, timeline.at_hour(date, last_dew_hour, local), daylight.end)
  away = leaving?.last else 0
  homing = largest_rise(points, away)

  // The departure ends where the return starts, or at the lowest point if nothing has come home.
  trough = homing?.first else lowest_point(points, away)
  earliest = points[leaving?.first else 0].at
  Rhythm {
    departure: bend(points[..=trough])
      .map(start => Span { start: max(start, earliest), end: points[trough].at }),
    arrival: homing.map(rise => rise.span(points)),
    daylight,
  }
}

// The largest rise in that day's flying hours, whether it's the foragers' return or dew.
pub fn largest_gain(readings: [Reading], causes: [Cause], date: Date, local: Zone) -> Span? {
  points = try flying_curve(readings, causes, date, local)
  largest_rise(points, 0).map(rise => rise.span(points))
}

// The cause of a change of the bees' own that ends at that moment.
pub fn Rhythm.cause_at(self, end: Moment) -> Cause {
  claim result.is_nectar

  if @departure is some(span) and span.start < end <= span.end { return :departure }
  if @arrival is some(span) and span.start < end <= span.end { return :arrival }
  if @daylight.start < end <= @daylight.end { :resting } else { :drying }
}

pub fn flying_time(date: Date, local: Zone) -> Span { hours(date, flying_hours, local) }

fn hours(date: Date, range: (Int, Int), local: Zone) -> Span {
  Span {
    start: timeline.at_hour(date, range.0, local),
    end: timeline.at_hour(date, range.1, local),
  }
}

// Returns none if no change ends in that day's flying hours.
fn flying_curve(readings: [Reading], causes: [Cause], date: Date, local: Zone) -> List<Point>? {
  stretch = try Stretch.ending_in(readings, flying_time(date, local))
  smoothed(bees_own_curve(readings, causes, stretch))
}

fn bees_own_curve(readings: [Reading], causes: [Cause], stretch: Stretch) -> List<Point> {
  var points: List<Point> = [Point { at: readings[stretch.first].at, grams: 0 }], grams = 0
  for i in stretch.first..stretch.last {
    if causes[i].is_nectar { grams += Stretch.of_change(i).steady_change(readings) }
    points.push(Point { at: readings[i + 1].at, grams })
  }

  // The reading before a silence may be days old, and would flatten the morning's bend.
  if causes[stretch.first] is :gap { _ = points.remove(0) }
  points
}

fn smoothed(points: [Point]) -> List<Point> {
  List.filled_by(points.size, i => {
    near = points[max(i - smoothing_radius, 0)..min(i + smoothing_radius + 1, points.size)]
    Point { at: points[i].at, grams: near.sum(point => point.grams) / near.size }
  })
}

// The largest fall within those times is taken for the foragers leaving.
fn morning_fall(points: [Point], starts_by: Moment, ends_by: Moment) -> Leg? {
  var highest = 0, largest = Leg { first: 0, last: 0 }
  for i, point in points {
    if point.at > ends_by { break }
    if point.at <= starts_by and point.grams > points[highest].grams { highest = i }
    fall = Leg { first: highest, last: i }
    if fall.grams(points) < largest.grams(points) { largest = fall }
  }

  if -largest.grams(points) < least_flight { none } else { largest }
}

// Looks from point `first` on.
fn largest_rise(points: [Point], first: Int) -> Leg? {
  var lowest = first, largest = Leg { first, last: first }
  for i in first..points.size {
    if points[i].grams < points[lowest].grams { lowest = i }
    rise = Leg { first: lowest, last: i }
    if rise.grams(points) > largest.grams(points) { largest = rise }
  }

  if largest.grams(points) < least_flight { none } else { largest }
}

// The earliest of the lowest, from point `first` on.
fn lowest_point(points: [Point], first: Int) -> Int {
  first + (points[first..].find_min_by(point => point.grams) else panic("it has the first"))
}

// Finds when the night's slow loss turns into the morning's quick one. That's the point that stands
// highest above a straight line between the two ends.
fn bend(points: [Point]) -> Moment? {
  [first, .., last] = points else return none
  length = (last.at - first.at).seconds()
  heights = points.map(point => {
    point.grams
      - first.grams
      - (last.grams - first.grams) * (point.at - first.at).seconds() / length
  })

  highest = try heights.find_max_by(height => height)
  if heights[highest] < least_bend { none } else { points[highest].at }
}

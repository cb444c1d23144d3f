// A slow, plain version of the rules for visits, seasons and food, written from the ticket's words.
// It takes only the labels and each day's stores from the program.
import random
import time
import ./account { Account }
import ./findings { Records }
import ./food
import ./helpers {
  Move, account_of, at, counted, december_30, figures, hive_of, may, move, nightly, utc, weighed,
  whole_days, yard_of,
}
import ./hive { Hive }
import ./notes { Kind, Note }
import ./timeline { Span }

// A hive's ten days run over the new year.
const first_day = december_30 - 6
const last_day = december_30 + 3

type Act = inspect | add_box | remove_box | feed | harvest(Int) | count(Int) | nothing

// The hive's weight moves by `grams`, starting `delay` minutes after the note does.
data Happening { start: Moment, minutes: Int, act: Act, grams: Int = 0, delay: Int = 0 }

fn pick<T: Plain>(edit rng: random.Rng, choices: [T]) -> T { choices[rng.below(choices.size)] }

// Things happen at a few times, mostly as the old year ends, so that they often meet. A seed is
// used since generated values lean to zero, and would seldom make a count and then two visits.
fn drawn_happening(edit rng: random.Rng) -> Happening {
  day = first_day + pick(edit rng, [7, 7, 7, 7, 7, 7, -1, 2, 9])
  tenths = rng.below(121)
  Happening {
    start: at("23:00", day) + 1m * pick(edit rng, [0, 10, 25, 26, 52, 60, -660, -634]),
    minutes: pick(edit rng, [0, 5, 5, 5, 12]),
    act: pick(edit rng, [
      Act.inspect,
      :add_box,
      :remove_box,
      :feed,
      :feed,
      :harvest(tenths),
      :harvest(tenths),
      :count(tenths),
      :nothing,
    ]),
    grams: pick(edit rng, [-6000, -1000, -999, -500, 0, 100, 500, 3000]),
    delay: pick(edit rng, [-11, 0, 2, 2, 15]),
  }
}

fn Happening.note(self) -> Note? {
  (kind, text): (Kind, Text) = match @act {
    :inspect => (:inspection, "")
    :add_box => (:box_added, "")
    :remove_box => (:box_removed, "")
    :feed => (:feeding, "")
    :harvest(tenths) => (:harvest, "box {tenths / 30}.{tenths % 10} kg")
    :count(tenths) => (:food_count, "{tenths / 10}.{tenths % 10} kg")
    :nothing => return none
  }

  Note { span: Span { start: @start, end: @start + 1m * @minutes }, hive: "Ash", kind, text }
}

fn drawn_yard(happenings: [Happening], loss: Int) -> Records {
  moves = happenings.map(each => {
    start = each.start + 1m * each.delay
    Move { span: Span { start, end: start + 1m * (1 + each.minutes / 4) }, grams: each.grams }
  })

  flow = nightly(loss, first_day, last_day) + [move("09:00", "18:00", 900, day: first_day + 7)]
  yard_of(
    [weighed(moves + flow, whole_days(first_day, last_day))],
    happenings.filter_map(each => each.note()),
  )
}

fn are_within(margin: Duration, a: Span, b: Span) -> Bool {
  a.start - b.end <= margin and b.start - a.end <= margin
}

fn kilograms_in(text: Str) -> Int {
  number = text.words().filter_map(word => word.to_float()).first() else panic("it has a weight")
  (number * 1000.0).round().to_int() else panic("it's small")
}

type PlainVisit { notes: List<Note>, changes: List<Int> = [], grams: Int = 0 }

fn PlainVisit.kinds(self) -> List<Kind> {
  Kind.all.filter(kind => kind != :inspection and @notes.any(note => note.kind == kind))
}

fn PlainVisit.at(self) -> Moment? {
  @notes.filter(note => note.kind is :harvest | :feeding).map(note => note.span.start).min()
}

fn PlainVisit.is_mixed(self) -> Bool { @at() is not none and @kinds().size > 1 }

fn PlainVisit.feed(self) -> Int {
  if @kinds() == [:feeding] { @grams } else { 0 }
}

fn PlainVisit.honey(self) -> Int {
  if @kinds() != [:harvest] { return 0 }
  empty = @notes.filter(note => note.kind is :harvest).sum(note => kilograms_in(note.text))
  max(-@grams - empty, 0)
}

// NOTES.md says which visit gets a change that two could claim.
fn PlainVisit.precedence(self) -> (Bool, Bool, Bool, Moment) {
  start = @notes.map(note => note.span.start).min() else panic("a visit has a note")
  (@kinds() == [], @kinds() == [:feeding], @kinds() == [:harvest], start)
}

fn explains(note: Note, change: Int, own: Hive) -> Bool {
  readings = own.scale.readings
  are_within(0m, note.span, Span { start: readings[change].at, end: readings[change + 1].at })
    or own.scale.steps.any(step => {
      step.stretch.first <= change < step.stretch.last and are_within(10m, note.span, step.span)
    })
}

fn plain_visits(own: Hive, written: [Note]) -> List<PlainVisit> {
  var found = List<PlainVisit>()
  for note in written.filter(each => each.kind != :food_count) {
    var joined: List<Note> = [note], apart = List<PlainVisit>()
    for visit in found {
      if visit.notes.any(other => are_within(20m, other.span, note.span)) {
        joined.extend(visit.notes)
      } else {
        apart.push(visit)
      }
    }

    found = apart + [PlainVisit { notes: joined }]
  }

  found.sort_by(visit => visit.precedence())
  for i, cause in own.causes {
    if cause is not :handling { continue }
    edit visit = found.first_where(each => each.notes.any(note => explains(note, i, own)))
      else panic("handling has a note")
    visit.changes.push(i)
    visit.grams += own.scale.readings[i + 1].steady - own.scale.readings[i].steady
  }

  found
}

type Model { own: Hive, written: List<Note>, visits: List<PlainVisit> }

fn Model.new(records: Records) -> Model {
  own = hive_of(records)
  Model { visits: plain_visits(own, records.notes), own, written: records.notes }
}

fn Model.stores(self, day: Int) -> Int? { @own.day(may(day), utc()).map(each => each.stores()) }

fn Model.stores_of(self, first: Int, last: Int) -> Int {
  List.filled_by(last + 1 - first, i => @stores(first + i) else 0).sum()
}

fn Model.visits_between(self, after: Moment, before: Moment) -> List<PlainVisit> {
  @visits.filter(visit => visit.at() is some(start) and after < start < before)
}

fn Model.row(self, day: Int) -> List<Int> {
  first = day + 1 - may(day).day_of_year()
  made = @visits_between(at("00:00", day: first) - 1m, at("00:00", day: day + 1))
  inside = @own.scale.readings.filter(
    each => at("00:00", day: first) <= each.at <= at("00:00", day: day + 1)
  )
  measured = inside[inside.size - 1].measured - inside[0].measured
  stores = @stores_of(first, day)
  (feed, honey) = (made.sum(visit => visit.feed()), made.sum(visit => visit.honey()))
  [stores, feed, honey, measured - (stores + feed - honey), measured]
}

fn Model.other_changes(self, day: Int, after: Moment) -> Int {
  readings = @own.scale.readings
  weighed_for_food = @visits.filter(visit => visit.kinds() is [:feeding] | [:harvest])
  var grams = 0
  for i, cause in @own.causes {
    if cause is :handling | :shared | :swarm | :unexplained | :gap
        and max(after, at("00:00", day)) < readings[i + 1].at <= at("00:00", day: day + 1)
        and not weighed_for_food.any(visit => visit.changes.has(i)) {
      grams += readings[i + 1].steady - readings[i].steady
    }
  }

  grams
}

fn Model.food(self, day: Int) -> food.Food? {
  end = at("00:00", day: day + 1)
  counts = @written.filter(note => note.kind is :food_count and note.span.start < end)
  counted_at = try counts.map(note => note.span.start).max()
  count = try counts
    .filter(note => note.span.start == counted_at)
    .map(note => kilograms_in(note.text))
    .min()
  count_day = day - time.days_between(time.date(counted_at), may(day))
  made = @visits_between(counted_at, end)
  grams =
    max(count + @stores_of(count_day + 1, day) + made.sum(visit => visit.feed() - visit.honey()), 0)

  losses = List.filled_by(day + 1 - count_day, i => -@other_changes(count_day + i, counted_at))
  week = [1, 2, 3, 4, 5, 6, 7].filter_map(back => @stores(day - back))
  food.Food {
    grams,
    needs_recount: count_day < first_day
      or made.any(visit => visit.is_mixed())
      or losses.any(loss => loss >= 1000),
    days_left: if week.size == 7 and week.sum() < 0 { 7 * grams / -week.sum() } else { none },
  }
}

test "the seasons and the food agree with the plain version" (seed: u64) {
  var rng = random.new(seed)
  opening = Happening {
    start: at("12:00", day: first_day + 1),
    minutes: 0,
    act: :count(rng.below(150)),
  }

  happenings = List.filled_by(rng.between(2, 6), _ => drawn_happening(edit rng))
  records = drawn_yard(happenings + [opening], rng.below(700))
  model = Model(records)
  own = Account(model.own, records)
  for day in [first_day, last_day - 3, last_day - 2, last_day - 1, last_day] {
    expect figures(own.season(may(day))) == model.row(day)
    expect food.on_day(own, may(day)) == model.food(day)
  }

  is_low =
    model.food(last_day) is some(left) and (left.grams < 5000 or (left.days_left else 14) < 14)
  expect food.is_hungry(own, may(last_day)) == is_low
}

// This asks nothing about visits. The hive only moves with its box, so its food mustn't move.
test "a noted box is never food, whatever else is noted and however seldom the scale reads" (
  seed: u64,
) {
  var rng = random.new(seed)
  (act, grams) = pick(edit rng, [(Act.add_box, 8000), (Act.remove_box, -8000)])
  box = Happening { start: at("23:26", day: first_day + 7), minutes: 5, act }
  others = List.filled_by(rng.between(1, 4), _ => drawn_happening(edit rng))
  written =
    (others + [box]).filter_map(each => each.note()).filter(note => note.kind != :food_count)
  start = box.start + 1m * pick(edit rng, [-11, -10, -5, 2, 14, 15])
  moved = Move { span: Span { start, end: start + 1m }, grams }
  readings = weighed([moved], whole_days(first_day + 6, first_day + 8))
    .chunks(pick(edit rng, [1, 1, 5, 17, 30]))
    .map(part => part[0])
  records = yard_of([readings], written + [counted("20 kg", "09:00", day: first_day + 6)])
  own = account_of(records)
  expect [7, 8].all(days => food.on_day(own, may(first_day + days))?.grams == 20_000)
}

// A made-up yard, so that the program can be tried with no scales. It has three hives in a nectar
// flow, one of which is going hungry, and something of each kind happens in the last week.
import io
import random
import time { Date }
import zone { Zone }
import ./folder { Record }
import ./notes { Kind, Note }
import ./timeline { Span }

const days_before_today = 16

// How good each day's flow is, in percent, counting back from today.
const flows = [100, 115, 90, 120, 25, 70, 105, 85, 60]

// A colony's size and the nectar that it finds are both in percent.
table Colony | title: Str | start_grams: Int | percent: Int | finds: Int {
  aster      | "Aster"    | 41_000           | 100          | 100
  borage     | "Borage"   | 46_500           | 120          | 120
  clover     | "Clover"   | 29_000           | 55           | 2
}

// The weight changes evenly by `grams`. An empty `hive` means all of them.
type Happening {
  hive: Text = "",
  days_ago: Int,
  start: Duration,
  length: Duration = 1m,
  grams: Int,
}

const storm = Happening { days_ago: 4, start: 14h, length: 10m, grams: 650 }

const happenings: List<Happening> = [
  // Borage has a full box swapped for an empty one, which makes a mixed visit.
  Happening { hive: "Borage", days_ago: 9, start: 10h + 5m, grams: -14_000 },
  Happening { hive: "Borage", days_ago: 9, start: 10h + 15m, grams: 5400 },
  // A gust leans on every hive, and Clover is fed.
  Happening { days_ago: 6, start: 16h, length: 2m, grams: -900 },
  Happening { days_ago: 6, start: 16h + 45m, length: 3m, grams: 900 },
  Happening { hive: "Clover", days_ago: 5, start: 19h, length: 4m, grams: 2600 },
  storm,
  Happening { days_ago: 4, start: 16h, length: 6h, grams: -storm.grams },
  // A cat sleeps on Clover's roof.
  Happening { hive: "Clover", days_ago: 3, start: 13h, grams: 3900 },
  Happening { hive: "Clover", days_ago: 3, start: 14h + 20m, grams: -3900 },
  // Aster gets a box, and then an inspection in which a swarm's weight of honey is taken.
  Happening { hive: "Aster", days_ago: 3, start: 10h + 30m, grams: 5400 },
  Happening { hive: "Aster", days_ago: 2, start: 11h, length: 2m, grams: -9000 },
  Happening { hive: "Aster", days_ago: 2, start: 11h + 22m, length: 2m, grams: 7200 },
  // Aster is harvested, and Borage swarms.
  Happening { hive: "Aster", days_ago: 1, start: 10h + 5m, grams: -13_500 },
  Happening { hive: "Borage", days_ago: 1, start: 12h + 40m, length: 9m, grams: -2100 },
]

// Refuses a folder that has anything in it, so that made-up files never mix with real ones.
pub fn create(path: Path, now: Moment, local: Zone) {
  // **Rule 5.** `save_new` never replaces a file.
  claim never uses files except [
    files.read,
    io.Folder.open_or_create,
    io.Folder.make_folders,
    io.Folder.save_new,
  ]
  claim before io.Folder.save_new(_, _, _) {
    last io.Folder.list_names(_, below) returned names and below == "" and names.is_empty()
  }

  yard = io.Folder.open_or_create(path)
  if not yard.list_names("").is_empty() { fail io.error(path, :not_empty) }

  yard.make_folders(folder.logs_place)
  for (name, contents) in made_up_files(now, local) { yard.save_new(name, contents) }
}

// Returns each file's name in the yard's folder, and its contents.
fn made_up_files(now: Moment, local: Zone) -> List<(Text, Text)> {
  today = timeline.date_of(now, local)
  midnights = List.filled_by(days_before_today + 1, days_ago => {
    local.start_of_day(Date.from_day_number(today.day_number() - days_ago))
  })

  var made: List<(Text, Text)> = [
    (Record.notes.place, notes_file(midnights, local)),
    (Record.rain.place, rain_file(midnights, local)),
  ]
  for colony in Colony.all {
    made.push((folder.log_place(colony.title), scale_file(colony, midnights, now, local)))
  }

  made
}

fn scale_file(colony: Colony, midnights: [Moment], now: Moment, local: Zone) -> Text {
  var own = happenings.filter(each => each.hive.is_empty() or each.hive == colony.title)
  for days_ago in 0..midnights.size { own.append(working_day(colony, days_ago)) }

  var text = "time,grams\n", noise = random.new(Int(colony)), at = midnights[days_before_today]
  while at <= now {
    moved = own.sum(each => each.grams_after(at - midnights[each.days_ago]))
    text.add(log_line(at, colony.start_grams + moved + noise.between(-4, 4), local))
    at += 1m
  }

  text
}

fn working_day(colony: Colony, days_ago: Int) -> List<Happening> {
  foragers = 7 * colony.percent
  nectar = 19 * colony.finds * flows[days_ago % flows.size] / 100
  [
    Happening { days_ago, start: 7h + 7m * (days_ago % 5), length: 2h, grams: -foragers },
    Happening { days_ago, start: 9h + 30m, length: 9h, grams: nectar },
    Happening { days_ago, start: 16h + 30m, length: 3h, grams: foragers },
    Happening { days_ago, start: 19h + 30m, length: 12h, grams: -nectar / 4 - 2 * colony.percent },
  ]
}

fn Happening.grams_after(self, since_midnight: Duration) -> Int {
  @grams * (since_midnight - @start).seconds().clamp(0, @length.seconds()) / @length.seconds()
}

fn rain_file(midnights: [Moment], local: Zone) -> Text {
  start = midnights[storm.days_ago] + storm.start
  "time,mm\n" + log_line(start, 0, local) + log_line(start + storm.length, 7, local)
}

fn log_line(at: Moment, value: Int, local: Zone) -> Text {
  "{local.format("%Y-%m-%d %H:%M", at)},{value}\n"
}

fn notes_file(midnights: [Moment], local: Zone) -> Text {
  var text = ""
  for (start, length, hive, kind, words) in [
    (midnights[12] + 17h, 0m, "Aster", Kind.food_count, "11 kg"),
    (midnights[12] + 17h, 0m, "Borage", Kind.food_count, "14.5 kg"),
    (midnights[12] + 17h, 0m, "Clover", Kind.food_count, "2.5 kg, one frame"),
    (midnights[9] + 10h, 10m, "Borage", Kind.harvest, "box 5.4 kg"),
    (midnights[9] + 10h + 10m, 10m, "Borage", Kind.box_added, "an empty super"),
    (midnights[7] + 17h, 0m, "Borage", Kind.food_count, "13 kg"),
    (midnights[5] + 19h, 5m, "Clover", Kind.feeding, "two liters of syrup"),
    (midnights[3] + 10h + 30m, 5m, "Aster", Kind.box_added, "second super"),
    (midnights[2] + 11h, 25m, "Aster", Kind.inspection, "took one capped frame"),
    (midnights[2] + 11h + 30m, 0m, "Aster", Kind.food_count, "21 kg"),
    (midnights[2] + 15h, 0m, "", Kind.remark, "the limes are in flower"),
    (midnights[1] + 10h, 10m, "Aster", Kind.harvest, "box 4.5 kg, the first super"),
  ] {
    note = Note { span: Span { start, end: start + length }, hive, kind, text: words }
    text = notes.with_added(text, note, local)
  }

  text
}

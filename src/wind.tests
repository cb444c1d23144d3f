// Scales that wobble, from the readings to what the screen is given.
import time
import ./app { App }
import ./food { Food }
import ./logs { Reading }
import ./notes { Note }
import ./seasons { counted, figures, may, move, noisy, on, shake, weighed, yard_of }

fn yard(readings: List<Reading>, written: [Note]) -> App {
  App(yard_of([readings], written), on(62, "12:00"))
}

fn stores(app: App) -> Int { app.sheet(app.date()).total().stores }

fn has_notice(app: App) -> Bool {
  not app.notices().is_empty() or not app.hungry_hives().is_empty()
}

test "twelve wobbles in a morning leave a level hive's stores and food alone" {
  offsets = each([-100, 100], [100, -100])
  var readings = weighed([], 13)
  for hour in 0..12 { shake(edit readings, on(12, "00:30") + 1h * hour, offsets) }

  app = yard(readings, [counted("5.5 kg", 11, "09:00")])
  expect figures(app.sheet(app.date()).total()) == [0, 0, 0, 0, 0] and not has_notice(app)
  expect app.food() == Food { grams: 5500, needs_recount: false, days_left: none }
}

test "a month of noise doesn't drain a level hive" {
  app = yard(noisy(weighed([], 40), 50.0, each(0..5)), [counted("12 kg", 11, "09:00")])
  expect stores(app).abs() <= 1000 and not has_notice(app)
}

test "nectar, a swarm and a box are told apart in that noise" {
  flow = [11, 12, 13].map(day => move(day, "12:00", 1000, 5h))
  moves = flow + [move(12, "12:00", -2000, 8m), move(13, "15:00", 8000)]
  app = yard(noisy(weighed(moves, 13), 50.0, each(0..20)), [counted("5.5 kg", 11, "09:00")])
  expect app.notices().map(notice => time.date(notice.step.span.start)) == [may(12)]
  expect (stores(app) - 3000).abs() <= 500
}

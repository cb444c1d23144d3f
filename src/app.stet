// What the keeper is looking at, and how they can move around. There are no ports here, so the
// caller supplies the records and the time.
import time { Date }
import ./account { Account }
import ./calendar
import ./chart { Curve }
import ./draft { Draft }
import ./findings { Finding, Records }
import ./food { Food }
import ./hive { Day, Hive }
import ./look
import ./notes { Attempt, Kind, Note }
import ./scale { Step }
import ./sheet { Request, Row, Sheet }
import ./timeline { Span }

pub type Event = step(Finding) | note(Note)

pub fn Event.span(self) -> Span {
  match self {
    :step(finding) => finding.step.span
    :note(note) => note.span
  }
}

// A possible swarm that the keeper hasn't yet said they've seen.
pub data Notice { hive_index: Size, step: Step }

pub type Dialog =
  | help
  | choosing_kind(Draft)
  | writing(Kind, Draft)
  | removing(Note, twins_before: Size)
  | naming_file(Request)

// A note's save is a retry if it comes with the attempt that an earlier failure left.
pub type Save = note(notes.Change, earlier: Attempt?) | sheet(Request)

pub type Outcome = note_saved | sheet_saved(name: Text) | failed(Failure)

// The attempt goes when the reason leaves the screen. So once the keeper has given up on a save,
// the same note again is a new one.
pub data Failure { reason: Text, attempt: Attempt? = none }

pub type App {
  pub readonly records: Frozen<Records>,
  pub readonly hives: List<Frozen<Hive>>,
  pub readonly accounts: List<Frozen<Account>>,
  pub readonly hive_index: Size = 0,
  // While this is none, the screen follows the opening date as that moves on.
  chosen_date: Date? = none,
  pub readonly curve: Curve = :measured,
  pub shows_yard: Bool = false,
  pub event_index: Size = 0,
  pub dialog: Dialog? = none,
  pub now: Moment,
  pub warnings: List<Text> = [],
  pub missing_logs: List<Text> = [],
  // For the caller to take and save. It then calls `finish_save`.
  pub unsaved: Save? = none,
  pub save_failure: Failure? = none,
  // The file that the table was saved to, until the next key.
  pub readonly saved_name: Text? = none,
}
  // Every scale has its hive, and no hive was worked out from older readings or notes.
  claim are_current(@hives, @records.value)
  claim are_accounted(@accounts, @hives, @records.value)
  claim every method except [update] { identical(@records, old @records) }
  // **Rule 10.** Nothing else makes the screen say "Saved".
  claim every method except [finish_save] { @saved_name is none or @saved_name == old @saved_name }

spec fn are_current(hives: [Frozen<Hive>], records: Records) -> Bool {
  hives.size == records.scales.size and every i, each in hives {
    identical(each.scale, records.scales[i]) and identical(each.value.records, records)
  }
}

spec fn are_accounted(
  accounts: [Frozen<Account>],
  hives: [Frozen<Hive>],
  records: Records,
) -> Bool {
  accounts.size == hives.size
    and every i, each in accounts { identical(each.value, Account(hives[i].value, records)) }
}

pub fn App.new(take records: Records, now: Moment) -> App {
  require not records.scales.is_empty()

  claim identical(result.records.value, old records)

  hives = analyzed(records)
  App { accounts: accounts_of(hives, records), hives, records: Frozen.of(records), now }
}

// Stays on the same hive, if it's still there.
pub fn App.update(edit self, take records: Records) {
  require not records.scales.is_empty()

  claim identical(@records.value, old records)

  @hive_index = records.scales.find_where(own => own.name == @hive().scale.name) else 0
  @hives = analyzed(records)
  @accounts = accounts_of(@hives, records)
  @records = Frozen.of(records)

  // If the records have caught up with the screen, it follows them again.
  if @chosen_date == @opening_date() { @chosen_date = none }
}

fn analyzed(records: Records) -> List<Frozen<Hive>> {
  claim are_current(result, records)

  records.scales.map(own => Frozen.of(Hive(own, records)))
}

fn accounts_of(hives: [Frozen<Hive>], records: Records) -> List<Frozen<Account>> {
  claim are_accounted(result, hives, records)

  hives.map(each => Frozen.of(Account(each.value, records)))
}

pub fn App.hive(self) -> read Hive { @hives[@hive_index].value }

pub fn App.shown_date(self) -> Date { @chosen_date else @opening_date() }

// The day by the clock, whether or not anything was recorded on it.
pub fn App.today(self) -> Date { @date_of(@now) }

// Where the screen is until the keeper moves it, and where `t` takes it.
fn App.opening_date(self) -> Date { calendar.opening_date(@accounts, @today()) }

pub fn App.day(self) -> Day? { @hive().day(@shown_date(), @records.local) }

pub fn App.food(self) -> Food? { food.on_day(@accounts[@hive_index].value, @shown_date()) }

pub fn App.sheet(self, date: Date) -> Sheet {
  // **Rule 9.** Every hive has its row, in order, with its own figures for that date.
  claim result.date == date and result.rows.size == @records.scales.size
  claim every i, row in result.rows {
    row.hive == @records.scales[i].name
      and row.season == @accounts[i].season(date)
      and row.food == food.on_day(@accounts[i].value, date)
  }

  rows = List.filled_by(@accounts.size, i => Row {
    hive: @hives[i].scale.name,
    season: @accounts[i].season(date),
    food: food.on_day(@accounts[i].value, date),
  })

  Sheet { date, rows }
}

// The steps and notes of the hive and the day on the screen, in order of time. Steps that are the
// bees' own are left out.
pub fn App.events(self) -> List<Event> {
  day = timeline.day_span(@shown_date(), @records.local)
  written =
    @records.notes.filter(note => note.span.touches(day) and note.is_about(@hive().scale.name))
  found = @hive().findings
    .filter(finding => finding.verdict is not :bees and finding.step.span.touches(day))
  events = written.map(note => Event.note(note)) + found.map(finding => Event.step(finding))
  events.sorted_by(event => event.span().start)
}

// The whole yard's notices, with the newest last.
pub fn App.notices(self) -> List<Notice> {
  // **Rule 3.** Each notice is for a step that was judged a swarm, and is clear of the inspections
  // in the notes as they are now.
  claim every notice in result { @is_due(notice) }
  claim every notice in result {
    @records.scales.get(notice.hive_index) is some(own)
      and hive.avoids_inspections(own.name, notice.step, @records.notes)
  }

  // **Rule 4.** Every swarm in the yard has a notice until it's marked as seen.
  claim every notice: Notice {
    if @is_due(notice) { result.has(notice) }
  }

  claim every hive_index, own in @records.scales {
    every i, step in own.steps {
      if findings.is_plainly_a_swarm(own.value, i, @records.value)
          and not hive.is_marked_seen(own.name, step, @records.notes) {
        result.has(Notice { hive_index, step })
      }
    }
  }

  claim every i in 1..result.size { result[i - 1].step.span.start <= result[i].step.span.start }

  var raised = List<Notice>()
  for hive_index, each in @hives {
    for step in each.unseen_swarms(@records.notes) { raised.push(Notice { hive_index, step }) }
  }

  // Sorting loses none of these.
  prove every notice: Notice {
    if @is_due(notice) { raised.has(notice) }
  }

  raised.sorted_by(notice => notice.step.span.start)
}

spec fn App.is_due(self, notice: Notice) -> Bool {
  own = @hives.get(notice.hive_index) else return false
  not hive.is_marked_seen(own.scale.name, notice.step, @records.notes)
    and any finding in own.findings { finding.step == notice.step and finding.verdict is :swarm }
}

pub fn App.go_to_notice(edit self) {
  notice = @notices().last() else return
  @shows_yard = false
  @select_hive(notice.hive_index)
  @go_to(@date_of(notice.step.span.start))
  @event_index = @events().find_where(event => event is :step(found) and found.step == notice.step)
    else panic("a step is listed on the day that it starts")
}

pub fn App.mark_notice_seen(edit self) {
  notice = @notices().last() else return
  name = @hives[notice.hive_index].scale.name
  @ask_to_change_notes(:add(Note { span: notice.step.span, hive: name, kind: :notice_seen }))
}

pub fn App.begin_note(edit self, suggested: Span? = none) {
  times = if suggested is some(span) { look.span_text(span, @records.local) } else { "" }
  @dialog =
    :choosing_kind(Draft { hive: @hive().scale.name, date: @shown_date(), suggested, times })
}

pub fn App.explain_selected_step(edit self) {
  if @events().get(@event_index) is some(:step(finding)) { @begin_note(finding.step.span) }
}

pub fn App.ask_to_remove_selected_note(edit self) {
  events = @events()
  some(:note(note)) = events.get(@event_index) else return
  @dialog =
    :removing(note, events[..@event_index].count(event => event is :note(each) and each == note))
}

pub fn App.ask_for_file_name(edit self) {
  @dialog = :naming_file(Request { date: @shown_date() })
  @save_failure = none
}

pub fn App.ask_to_change_notes(edit self, take change: notes.Change) {
  @unsaved = :note(change, @save_failure?.attempt)
}

pub fn App.ask_to_save_sheet(edit self, take request: Request) { @unsaved = :sheet(request) }

// After a failure the dialog stays open, so that what was typed isn't lost.
pub fn App.finish_save(edit self, outcome: Outcome) {
  // **Rule 10.**
  claim @saved_name == if outcome is :sheet_saved(name) { some(name) } else { old @saved_name }

  match outcome {
    :note_saved => @close_dialog()
    :sheet_saved(name) => {
      @close_dialog()
      @saved_name = name
    }
    :failed(failure) => @save_failure = failure
  }
}

pub fn App.close_dialog(edit self) { (@dialog, @save_failure) = (none, none) }

pub fn App.forget_saved_name(edit self) { @saved_name = none }

pub fn App.hungry_hives(self) -> List<Text> {
  // **Rule 8.** Every hungry hive is named, and no other, whichever hive or day is on the screen.
  // That goes by all that's known of it up to today, whether or not any scale is working.
  claim every name: Text {
    result.has(name) == any i, own in @records.scales {
      own.name == name and food.is_hungry(@accounts[i].value, @today())
    }
  }

  today = @today()
  var names = List<Text>()
  for i, each in @accounts {
    if food.is_hungry(each.value, today) { names.push(@hives[i].scale.name) }
  }

  names
}

// A scale that has stopped can't see a swarm, so having no notice for its hive means nothing.
pub fn App.silent_hives(self) -> List<Text> {
  @records.scales.filter_map(own => if own.is_silent(@now) { some(own.name) } else { none })
}

pub fn App.select_hive(edit self, index: Size) {
  if index >= @hives.size { return }
  @hive_index = index
  @event_index = 0
}

pub fn App.cycle_hives(edit self, places: Int) {
  @select_hive((@hive_index + places).floor_mod(@hives.size))
}

pub fn App.switch_curve(edit self) {
  @curve = if @curve is :measured { :bees_only } else { :measured }
}

pub fn App.move_days(edit self, days: Int) {
  date = @shown_date().plus_days(days) else return
  @go_to(calendar.nearest_reachable(date, @accounts, @today()))
}

pub fn App.go_to_opening_date(edit self) { @go_to(@opening_date()) }

fn App.go_to(edit self, date: Date) {
  @chosen_date = if date == @opening_date() { none } else { date }
  @event_index = 0
}

fn App.date_of(self, moment: Moment) -> Date { timeline.date_of(moment, @records.local) }

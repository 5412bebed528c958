// These tests break each rule on purpose. The routes never do, so nothing else would notice
// if a rule were weakened or removed.
import time { Date }
import server/private_rows { Private }
import ./booking
import ./calendar { DiaryDay, Season }
import ./diary { Booking, Diary, Postponement }
import ./samples { at, booking_with, march, spring_day }
import ./state { Contact, Event, Household, Interviewer, Region, Slot }

// Both interviewers have a slot on every day, and Ian has the password that Sue gave him.
fn survey() -> State {
  var state = samples.survey()
  for id in ["ian", "ivy"] {
    samples.add_slots(edit state, id, List.filled_by(31, i => i + 1))
  }

  state.password_setters.put("ian", "sue")
  state
}

// The name of the rule that this edit of `survey()` breaks, or "" if it's allowed. Sue is the only
// supervisor, and Ian has h1's diary on Monday the 8th.
fn broken_by(user_id: Str, make_edit: fn(edit State)) -> Text {
  broken_from(:booked(booking_with("ian", 8)), user_id, make_edit)
}

// The same, if h1 begins with this diary.
fn broken_from(
  diary: Diary,
  user_id: Str,
  make_edit: fn(edit State),
  now: Moment = Moment.epoch(),
) -> Text {
  var before = survey()
  booking.save(edit before, "h1", diary)
  before.record(saved_state.fake_tx("ian", Moment.epoch()), "h1", :postponement, march(1), "")
  role = if user_id == "sue" { supervisor_role } else { 0 }
  var after = copy before, tx = saved_state.fake_tx(user_id, now, role)
  make_edit(edit after)
  saved_state.run_rules(before, after, edit tx)
  if tx.broken_rule is some(rule) { "{rule}" } else { "" }
}

test "only a supervisor changes the survey's design" {
  rule = "only a supervisor changes the survey's design"
  expect broken_by("sue", state => state.targets.clear()) == ""
  expect broken_by("ian", state => state.targets.clear()) == rule
  expect broken_by("ian", state => state.regions.put("south", Region { time_zone: "UTC" })) == rule
  expect broken_by("ian", state => state.seasons.remove("spring")) == rule
  expect broken_by("ian", state => state.interviewers.remove("ian")) == rule
}

test "a password is put down to whoever sets it, until its owner or a supervisor replaces it" {
  rule = "a password is put down to whoever sets it, until its owner or a supervisor replaces it"
  expect broken_by("sue", state => state.password_setters.put("ivy", "sue")) == ""
  expect broken_by("sue", state => state.password_setters.put("ivy", "sam")) == rule

  (user_id, expected) = each(("sue", ""), ("ian", ""), ("ivy", rule))
  expect broken_by(user_id, state => state.password_setters.remove("ian")) == expected
}

test "no date is in two seasons" {
  late = Season { name: "late", first: march(25), last: march(31) }
  expect broken_by("sue", state => state.seasons.put("late", late)) == "no date is in two seasons"
}

test "an interviewer's slots don't overlap" {
  slot = Slot { region: "north", ends: at(13) }
  expect broken_by("ian", state => state.slots.put(("ian", march(2), at(12)), slot)) == ""
  expect broken_by("ian", state => state.slots.put(("ian", march(2), at(each(9, 11))), slot))
    == "an interviewer's slots don't overlap"
}

// A slot that ends this long after 10:00.
fn slot_of(length: Duration) -> Slot { Slot { region: "north", ends: at(10).plus(length) } }

test "a slot that's offered lasts at least 15 minutes" {
  rule = "a slot that's offered lasts at least 15 minutes"
  (length, expected) = each((15m, ""), (15m - 1ms, rule), (0s, rule), (-1h, rule))

  // Ian has a slot on the first of these dates, and none on the second.
  date = each(march(2), march(31).plus_days(1) else panic("it's a date"))
  expect broken_by("ian", state => state.slots.put(("ian", date, at(10)), slot_of(length)))
    == expected
}

test "a shorter slot that's already saved can be booked, freed and withdrawn" {
  key = (Text("ian"), march(7), at(10))
  var free = survey()
  free.slots.put(key, slot_of(1m))

  var booked = copy free, withdrawn = copy free, plan = booking_with("ian", 8)
  plan.introduction.ends = slot_of(1m).ends
  booking.save(edit booked, "h1", :booked(plan))
  var freed = copy booked
  booking.save(edit freed, "h1", :postponed(Postponement { day: plan.day }))
  withdrawn.slots.remove(key)

  (before, after) = each((free, booked), (booked, freed), (free, withdrawn))
  var tx = saved_state.fake_tx("sue", Moment.epoch(), supervisor_role)
  saved_state.run_rules(before, after, edit tx)
  expect tx.broken_rule is none
}

type Hour = Int where 8 <= it <= 16
data Offer { is_ians: Bool, is_tuesday: Bool, starts: Hour, ends: Hour }

// The route and the rule share this search, and a proof knows nothing of the order of date keys.
test "a slot overlaps another just if they share an hour" (offers: List<Offer>) {
  var state = State {}, busy = Set<(Bool, Bool, Int)>()
  for Offer { is_ians, is_tuesday, starts, ends } in offers {
    key = (
      Text(if is_ians { "ian" } else { "ian2" }),
      march(if is_tuesday { 2 } else { 3 }),
      at(starts),
    )
    if ends <= starts or state.slots.has(key) { continue }
    hours = List.filled_by(ends - starts, i => (is_ians, is_tuesday, starts + i))
    is_clash = hours.any(hour => busy.has(hour))
    expect state.overlaps_another_slot(key, at(ends)) == is_clash
    if is_clash { continue }
    state.slots.put(key, Slot { region: "north", ends: at(ends) })
    busy.extend(hours)
  }
}

test "a date is confirmed only with both of its slots" {
  // The slot on the 9th is h1's, and the others haven't been taken.
  day = each(10, 16)
  household = Household { region: "north", lot: 2, diary: :booked(booking_with("ian", day)) }
  expect broken_by("sue", state => state.households.put("h2", household))
    == "a date is confirmed only with both of its slots"
  expect broken_by("sue", state => booking.save(edit state, "h2", :booked(booking_with("ian", 16))))
    == ""
}

test "a confirmed date keeps both of its slots" {
  key = (Text("ian"), march(each(7, 9)), at(10))
  rule = "a confirmed date keeps both of its slots"
  expect broken_by("ian", state => state.slots.remove(key)) == rule
  expect broken_by("ian", state => state.slots.put(key, Slot { region: "north", ends: at(12) }))
    == rule
}

test "a season that has diaries stays as it is" {
  expect broken_by("sue", state => state.seasons.remove("spring"))
    == "a season that has diaries stays as it is"
}

test "a first date is on a kind of day that's short of its target" {
  another_monday = booking_with("ivy", 15)
  expect broken_by("sue", state => booking.save(edit state, "h2", :booked(another_monday)))
    == "a first date is on a kind of day that's short of its target"

  // This has the name of a season that has targets, but it isn't that season.
  longer = DiaryDay { season: Season { ..samples.spring(), last: march(31) }, date: march(16) }
  in_longer = Booking { ..booking_with("ivy", 16), day: longer }
  expect broken_by("sue", state => booking.save(edit state, "h2", :booked(in_longer)))
    == "a first date is on a kind of day that's short of its target"
}

test "only a supervisor or its interviewer offers or withdraws a slot" {
  rule = "only a supervisor or its interviewer offers or withdraws a slot"
  (user_id, expected) = each(("sue", ""), ("ian", ""), ("ivy", rule))
  offered = (Text("ian"), march(2), at(10))
  unoffered = (Text("ian"), march(2), at(12))
  slot = Slot { region: "north", ends: at(13) }
  expect broken_by(user_id, state => state.slots.put(unoffered, slot)) == expected
  expect broken_by(user_id, state => state.slots.put(offered, slot)) == expected
  expect broken_by(user_id, state => state.slots.remove(offered)) == expected
}

test "only a supervisor or its interviewer changes a household" {
  expect broken_by("ian", state => booking.save(edit state, "h1", :refused(spring_day(8)))) == ""
  expect broken_by("ivy", state => booking.save(edit state, "h1", :refused(spring_day(8))))
    == "only a supervisor or its interviewer changes a household"
}

test "only a supervisor or its interviewer writes a household's private rows" {
  rule = "only a supervisor or its interviewer writes a household's private rows"
  (user_id, id, expected) =
    each(("sue", "h2", ""), ("ian", "h1", ""), ("ian", "h2", rule), ("ivy", "h1", rule))
  contact = Contact { address: "1 Mill Lane", members: ["Ada"] }
  tx = saved_state.fake_tx(user_id, Moment.epoch())
  expect broken_by(user_id, state => state.contacts.put(id, Private(id, contact))) == expected
  expect broken_by(user_id, state => state.record(tx, id, :refusal, none, "")) == expected

  // Whoever may read h2's rows could read these.
  event = Event { outcome: :refusal, date: none, note: "", by: "sue", at: Moment.epoch() }
  expect broken_by("sue", state => state.contacts.put("h1", Private("h2", contact))) == rule
  expect broken_by("sue", state => state.events.put(("h1", 1), Private("h2", event))) == rule
}

test "a removed household's contact goes with it" {
  contact = Private("h2", Contact { address: "1 Mill Lane", members: ["Ada"] })
  expect broken_by("sue", state => state.households.remove("h2")) == ""
  expect broken_by("sue", state => {
    state.contacts.put("h2", contact)
    state.households.remove("h2")
  }) == "a removed household's contact goes with it"
}

test "only a supervisor records a loss" {
  (user_id, expected) = each(("sue", ""), ("ian", "only a supervisor records a loss"))
  expect broken_by(user_id, state => booking.save(edit state, "h1", :lost(spring_day(8))))
    == expected
}

test "a collection, a refusal or a loss is final" {
  closed = each(Diary.collected(spring_day(8)), :refused(spring_day(8)), :lost(spring_day(8)))
  expect broken_from(
    closed,
    "sue",
    state => booking.save(edit state, "h1", :booked(booking_with("ian", 8))),
  ) == "a collection, a refusal or a loss is final"
}

test "a diary only moves to a later date of the same weekday and season" {
  rule = "a diary only moves to a later date of the same weekday and season"
  expect broken_by("ian", state => booking.save(edit state, "h1", :booked(booking_with("ivy", 22))))
    == ""

  late = Season {
    name: "late",
    first: march(29),
    last: Date.of(2027, 4, 30) else panic("it's a date"),
  }

  moved = each(
    Diary.booked(booking_with("ian", 16)),
    :booked(Booking {
      ..booking_with("ian", 28),
      day: DiaryDay { season: late, date: march(29) },
      collection: samples.interview("ian", 30),
    }),
    :postponed(Postponement { day: spring_day(1) }),
    :waiting,
  )

  expect broken_by("ian", state => booking.save(edit state, "h1", moved)) == rule
  expect broken_by("sue", state => state.households.remove("h1")) == rule
}

// The rule that Sue breaks by changing h1's diary at this hour in UTC, on a day of March. The
// region is 13 hours ahead of that. She adds an entry to its history, as a route would.
fn broken_at(day: Int, hour: Int, from: Diary, to: Diary) -> Text {
  broken_from(from, "sue", now: march(day).at(at(hour)), make_edit: state => {
    state.regions.put("north", Region { time_zone: "Pacific/Auckland" })
    booking.save(edit state, "h1", to)
    add_entry(edit state, "h1")
  })
}

fn add_entry(edit state: State, id: Str) {
  state.record(saved_state.fake_tx("sue", Moment.epoch()), id, :moved_collection, march(8), "")
}

test "a diary is collected only after its booked day" {
  rule = "a diary is collected only after its booked day"
  (booked, collected) = (Diary.booked(booking_with("ian", 8)), Diary.collected(spring_day(8)))
  expect broken_at(8, 10, booked, collected) == rule
  expect broken_at(8, 11, booked, collected) == ""
  expect broken_at(20, 0, booked, :collected(spring_day(15))) == rule
  expect broken_at(20, 0, :postponed(Postponement { day: spring_day(8) }), collected) == rule
}

fn introduced(plan: Booking) -> Diary { :booked(Booking { ..plan, is_introduced: true }) }

test "an introduction is held only once it's booked and has started" {
  rule = "an introduction is held only once it's booked and has started"
  first = booking_with("ian", 8)
  expect broken_at(6, 20, :booked(first), introduced(first)) == rule
  expect broken_at(6, 21, :booked(first), introduced(first)) == ""

  later = introduced(booking_with("ian", 15))
  expect broken_at(
    6,
    21,
    each(introduced(first), :postponed(Postponement { day: first.day })),
    later,
  ) == rule
}

test "a held introduction stays while its diary keeps its date" {
  rule = "a held introduction stays while its diary keeps its date"
  first = booking_with("ian", 8)
  (after, expected) = each<(Diary, Text)>(
    (:booked(first), rule),
    (:booked(Booking { ..first, introduction: samples.interview("ian", 6) }), rule),
    (introduced(Booking { ..first, collection: samples.interview("ivy", 10) }), ""),
    (:booked(booking_with("ian", 15)), ""),
  )

  expect broken_at(1, 0, introduced(first), after) == expected
}

test "no interview is booked for today or earlier" {
  rule = "no interview is booked for today or earlier"
  first = booking_with("ian", 8)
  expect broken_at(13, 10, :booked(first), :booked(booking_with("ian", 15))) == ""
  expect broken_at(13, 11, :booked(first), :booked(booking_with("ian", 15))) == rule

  // The introduction has been held, and stays as it was.
  handed_over = Booking { ..first, collection: samples.interview("ivy", 10) }
  expect broken_at(9, 10, :booked(first), :booked(handed_over)) == ""
  expect broken_at(9, 11, :booked(first), :booked(handed_over)) == rule
}

fn back_on(day: Int, plan: Booking) -> Diary { :booked(Booking { ..plan, back_on: march(day) }) }

fn away_until(day: Int) -> Diary {
  :postponed(Postponement { day: spring_day(8), back_on: march(day) })
}

test "no interview is booked before its household is back" {
  rule = "no interview is booked before its household is back"
  (first, later) = (booking_with("ian", 8), booking_with("ian", 15))
  (before, after, expected) = each<(Diary, Diary, Text)>(
    (:booked(first), back_on(14, later), ""),
    (:booked(first), back_on(15, later), rule),
    (away_until(15), back_on(15, later), rule),
    (away_until(15), :booked(later), rule),
    (
      back_on(7, first),
      back_on(7, Booking { ..first, introduction: samples.interview("ivy", 7) }),
      "",
    ),
    (
      back_on(7, first),
      back_on(7, Booking { ..first, introduction: samples.interview("ivy", 6) }),
      rule,
    ),
  )

  expect broken_at(1, 0, before, after) == expected
}

test "a diary keeps its back_on until it's postponed again" {
  rule = "a diary keeps its back_on until it's postponed again"
  (first, later) = (booking_with("ian", 8), booking_with("ian", 15))
  (before, after, expected) = each<(Diary, Diary, Text)>(
    (back_on(7, first), :booked(first), rule),
    (back_on(7, first), back_on(6, first), rule),
    (back_on(7, first), :booked(later), ""),
    (back_on(7, first), away_until(20), ""),
    (away_until(14), :booked(later), rule),
    (away_until(14), back_on(14, later), ""),
  )

  expect broken_at(1, 0, before, after) == expected
}

test "history is never rewritten" {
  expect broken_by("sue", state => state.events.remove(("h1", 0))) == "history is never rewritten"
}

test "each interview that moves adds to the history" {
  rule = "each interview that moves adds to the history"
  first = booking_with("ian", 8)
  (moved, entries, expected) = each<(Booking, List<Text>, Text)>(
    (Booking { ..first, introduction: samples.interview("ian", 6) }, [], rule),
    (Booking { ..first, collection: samples.interview("ivy", 9) }, [], rule),
    (Booking { ..first, collection: samples.interview("ivy", 9) }, ["h2"], rule),
    (Booking { ..first, collection: samples.interview("ivy", 9) }, ["h1"], ""),
    (booking_with("ivy", 8), ["h1"], rule),
    (booking_with("ivy", 8), ["h1", "h1"], ""),
  )

  expect broken_by("sue", state => {
    booking.save(edit state, "h1", :booked(moved))
    for id in entries { add_entry(edit state, id) }
  }) == expected
}

test "a slot is offered and booked only in its interviewer's region" {
  rule = "a slot is offered and booked only in its interviewer's region"
  expect broken_by("sue", state => samples.add_slots(edit state, "ivy", [2], region: "south"))
    == rule
  expect broken_by("sue", state => {
    state.interviewers.remove("ivy")
    booking.save(edit state, "h2", :booked(booking_with("ivy", 16)))
  }) == rule

  expect broken_by("sue", state => {
    state.interviewers.put("sol", Interviewer { region: "south" })
    samples.add_slots(edit state, "sol", [15, 17], region: "south")
    booking.save(edit state, "h2", :booked(booking_with("sol", 16)))
  }) == rule
}

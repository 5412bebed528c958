// These tests break each rule in `State.rules` on purpose. The routes never do, so nothing else
// would notice if a rule were weakened or removed.
fn march(day: Int) -> Date { Date.of(2027, 3, day) else panic("March has no such day") }

fn at(hour: Int) -> TimeOfDay { TimeOfDay.of(hour, 0, 0) else panic("there's no such hour") }

fn spring() -> Season { Season { name: "spring", first: march(1), last: march(28) } }

fn one_of_each() -> Targets {
  Targets { monday: 1, tuesday: 1, wednesday: 1, thursday: 1, friday: 1, saturday: 1, sunday: 1 }
}

fn survey() -> State {
  var state = State {}
  state.regions.put("north", Region { time_zone: "UTC" })
  state.interviewers.put("ian", Interviewer { region: "north" })
  state.seasons.put("spring", spring())
  state.targets.put(("spring", "north"), one_of_each())
  for day in 1..=31 {
    state.slots.put(("ian", march(day), at(10)), Slot { region: "north", ends: at(12) })
  }

  state
}

// The name of the rule that this edit of `survey()` breaks, or "" if it's allowed. Sue is the only
// supervisor.
fn broken_by(user_id: Str, make_edit: fn(edit State)) -> Text {
  before = survey()
  role = if user_id == "sue" { supervisor_role } else { 0 }
  var after = copy before, tx = saved_state.fake_tx(user_id, Moment.epoch(), role)
  make_edit(edit after)
  saved_state.run_rules(before, after, edit tx)
  if tx.broken_rule is some(rule) { "{rule}" } else { "" }
}

test "only a supervisor changes the survey's design" {
  rule = "only a supervisor changes the survey's design"
  expect broken_by("sue", state => state.targets.clear()) == ""
  expect broken_by("ian", state => state.targets.clear()) == rule
  expect broken_by("ian", state => state.regions.put("south", Region { time_zone: "UTC" })) == rule
  expect broken_by("ian", state => state.seasons.remove("spring")) == rule
  expect broken_by("ian", state => state.interviewers.remove("ian")) == rule
}

test "no date is in two seasons" {
  late = Season { name: "late", first: march(25), last: march(31) }
  expect broken_by("sue", state => state.seasons.put("late", late)) == "no date is in two seasons"
}

test "an interviewer's slots don't overlap" {
  slot = Slot { region: "north", ends: at(13) }
  expect broken_by("ian", state => state.slots.put(("ian", march(2), at(12)), slot)) == ""
  expect broken_by("ian", state => state.slots.put(("ian", march(2), at(each(9, 11))), slot))
    == "an interviewer's slots don't overlap"
}

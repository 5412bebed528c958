import tasks
import server/scenarios { Reply, TestClient, move_clock }
import ./calendar { Season }
import ./samples { at, date_of, march }
import ./state { Slot }
import ./scenes {
  Person, add_household, add_households, date_at, every_date, offer_slots, postpone, refusal,
  set_targets, with_survey, withdraw,
}

with scenarios

fn dates_in(batch: Reply) -> List<Text> {
  List.filled_by(batch.int_at("assigned.size"), i => date_at(batch, "assigned.{i}.diary.date"))
}

test "households are spread over the weekdays and then the weeks, until the targets are met" {
  with_survey((sue, ian) => {
    _ = set_targets(sue, [2, 0, 0, 0, 0, 1, 2])
    offer_slots(ian, every_date("03-01", "03-31"), hours: [10, 14])
    add_households(sue, 7)

    expect dates_in(scenes.assign(sue, "?limit=3")) == ["03-06", "03-08", "03-21"]
    rest = scenes.assign(sue)
    expect dates_in(rest) == ["03-22", "03-07"] and rest.int_at("still_waiting") == 2
    expect dates_in(scenes.assign(sue)).is_empty()
  })
}

// Gives the scene Sue and Ian, on February 15. Spring runs from this date to May 30.
fn with_spring_ahead(first: Str, scene: fn(TestClient, Person)) {
  scenes.with_server(() => {
    move_clock(-14 * scenarios.day)
    sue = scenes.log_in("admin")
    scenes.add_region(sue, "north")
    expect scenes.add_season(sue, "spring", first, "05-30").status() == 201
    scene(sue, scenes.add_interviewer(sue, "ian"))
  })
}

fn all_spring() -> List<Text> { every_date("02-22", "06-02") }

test "a small target is spread over all of its season's weeks, by one batch or by several" {
  with_spring_ahead("03-01", (sue, ian) => {
    offer_slots(ian, all_spring(), hours: [15, 17, 19])
    _ = set_targets(sue, [4; 7])
    add_households(sue, 28)
    dates = dates_in(scenes.assign(sue, "?limit={each(28, 5)}")) + dates_in(scenes.assign(sue))
    weeks = every_date("03-01", "05-30").chunks(7)
    expect weeks.map(week => week.count(date => dates.has(date)))
      == [3, 3, 2, 2, 2, 2, 2, 2, 2, 2, 2, 2, 2]
  })
}

test "weeks run from a season's first date" {
  (first, expected) =
    each(("03-01", ["03-01", "03-09", "03-17"]), ("03-03", ["03-03", "03-15", "03-23"]))
  with_spring_ahead(first, (sue, ian) => {
    offer_slots(ian, all_spring(), hours: [15, 17, 19])
    _ = set_targets(sue, [1, 1, 1, 0, 0, 0, 0])
    add_households(sue, 3)
    expect dates_in(scenes.assign(sue)) == expected.map(date => Text(date))
  })
}

test "a target of one diary for each date is met with slots from Monday to Friday" {
  with_spring_ahead("03-01", (sue, ian) => {
    offer_slots(ian, all_spring().filter(date => date_of(date).weekday() <= 5), hours: [17, 18, 19])
    _ = set_targets(sue, [13; 7])
    add_households(sue, 91)
    expect dates_in(scenes.assign(sue)).sorted() == every_date("03-01", "05-30")
  })
}

test "each weekday gets as many diaries as its own target" {
  with_survey((sue, ian) => {
    targets = [3, 1, 4, 0, 5, 2, 6]
    _ = set_targets(sue, targets)
    offer_slots(ian, every_date("03-01", "03-31"), hours: [10, 11, 12, 13])
    add_households(sue, 22)
    dates = dates_in(scenes.assign(sue))
    expect dates.all(date => "03-01" <= date <= "03-28")

    report = sue.get("/regions/north/coverage")
    for at, name in "monday tuesday wednesday thursday friday saturday sunday".words().list() {
      expect dates.count(date => date_of(date).weekday() == at + 1) == targets[at]
      expect report.text_at("days.{at}.weekday") == name
      expect report.int_at("days.{at}.target") == targets[at]
      expect report.int_at("days.{at}.booked") == targets[at]
    }
  })
}

test "a later season gets its share before an earlier one is full" {
  with_survey((sue, ian) => {
    _ = scenes.add_season(sue, "late", "03-29", "04-30")
    _ = set_targets(sue, [5, 0, 0, 0, 0, 0, 0])
    _ = set_targets(sue, [5, 0, 0, 0, 0, 0, 0], season: "late")
    offer_slots(ian, every_date("03-01", "03-31"))
    add_households(sue, 3)
    expect dates_in(scenes.assign(sue)) == ["03-08", "03-29", "03-15"]
  })
}

test "dates go out in a random order, and not in the order of the sample" {
  with_survey((sue, ian) => {
    _ = set_targets(sue, [10; 7])
    offer_slots(ian, every_date("03-01", "03-31"), hours: [9, 10, 11, 12, 13, 14, 15, 16])
    for serial in 100..160 { _ = add_household(sue, "{serial}") }
    batch = scenes.assign(sue)
    order = List.filled_by(60, i => batch.text_at("assigned.{i}.id"))

    // A fair shuffle puts both counts near the middle of these ranges, and misses one less than
    // once in 100 million runs.
    rises = List.filled_by(59, i => order[i] < order[i + 1]).count(is_rise => is_rise)
    from_first_half = order[..30].count(serial => serial < "130")
    expect 16 <= rises <= 43 and 4 <= from_first_half <= 26
  })
}

test "a household waits until both interviews can be booked" {
  with_survey((sue, ian) => {
    _ = add_household(sue, "h1")
    offer_slots(ian, ["03-02"])
    expect scenes.assign(sue).int_at("still_waiting") == 1
    expect sue.get("/households/h1").json_at("diary") == `{"status":"waiting"}`

    offer_slots(ian, ["03-04"])
    expect scenes.assign(sue).int_at("still_waiting") == 0
    shown = sue.get("/households/h1")
    expect shown.contains(`"date":"2027-03-03","season":"spring","weekday":"wednesday"`)
    expect date_at(shown, "diary.introduction.date") == "03-02"
    expect shown.json_at("diary.introduction").ends_with(`"starts":"10:00:00","ends":"11:00:00"}`)
    expect shown.text_at("diary.collection.interviewer") == ian.id
    expect ian.client.get("/interviewers/{ian.id}/slots").text_at("slots.1.household") == "h1"
  })
}

test "the last day of a season is given out, and a season with no targets is passed over" {
  with_survey((sue, ian) => {
    _ = scenes.add_season(sue, "autumn", "09-01", "11-30")
    _ = set_targets(sue, [0, 0, 0, 0, 0, 0, 1])
    _ = add_household(sue, "h1")
    offer_slots(ian, ["03-27", "03-29"])
    expect dates_in(scenes.assign(sue)) == ["03-28"]
  })
}

test "a date whose household refused is as empty as any other" {
  with_survey((sue, ian) => {
    _ = set_targets(sue, [0, 0, 2, 0, 0, 0, 0])
    _ = add_household(sue, "h1")
    offer_slots(ian, ["03-02", "03-04", "03-09", "03-11"])
    expect dates_in(scenes.assign(sue)) == ["03-03"]
    _ = sue.post("/households/h1/refusal", `{}`)
    _ = add_household(sue, "h2")
    expect dates_in(scenes.assign(sue)) == ["03-03"]
  })
}

// Gives dates to the households that are waiting, and postpones each of them with no replacement.
fn book_and_postpone(sue: TestClient, count: Int) {
  batch = scenes.assign(sue)
  expect batch.int_at("assigned.size") == count
  for i, date in dates_in(batch) {
    id = batch.text_at("assigned.{i}.id")
    expect postpone(sue, date, id: id).text_at("status") == "postponed"
  }
}

test "a batch's limit covers postponed and waiting households together" {
  with_survey((sue, ian) => {
    _ = set_targets(sue, [0, 0, 9, 0, 0, 0, 0])
    add_households(sue, 3)
    offer_slots(ian, ["03-02", "03-04"], hours: [10, 12, 14])
    book_and_postpone(sue, 3)
    for id in ["h4", "h5"] { _ = add_household(sue, id) }
    offer_slots(ian, ["03-09", "03-11"], hours: [10, 11, 12, 13, 14])

    for (assigned, still_waiting) in [(2, 2), (2, 1), (1, 0)] {
      batch = scenes.assign(sue, "?limit=2")
      expect batch.int_at("assigned.size") == assigned
      expect batch.int_at("still_waiting") == still_waiting
    }
  })
}

test "a batch's limit is from 1 to 500" {
  with_survey((sue, _) => {
    (limit, status) = each((0, 400), (1, 200), (500, 200), (501, 400))
    expect scenes.assign(sue, "?limit={limit}").status() == status
  })
}

test "a batch ignores a limit in its body" {
  with_survey((sue, ian) => {
    add_households(sue, 2)
    offer_slots(ian, ["03-02", "03-04", "03-10", "03-12"])
    expect sue.post("/regions/north/assignments", `{"limit":1}`).int_at("assigned.size") == 2
  })
}

test "a postponed household that can't have a date doesn't hold up one that can" {
  with_survey((sue, ian) => {
    _ = set_targets(sue, [0, 0, 1, 0, 0, 0, 1])
    add_households(sue, 2)
    offer_slots(ian, ["03-02", "03-04", "03-06", "03-08"])
    book_and_postpone(sue, 2)

    // Either may be first in the queue, so each has a turn at being the one that can.
    (before, date, after) = each(("03-16", "03-17", "03-18"), ("03-20", "03-21", "03-22"))
    offer_slots(ian, [before, after])
    expect dates_in(scenes.assign(sue)) == [date]
  })
}

test "nothing that a booking rests on can be deleted" {
  with_survey((sue, ian) => {
    _ = add_household(sue, "h1")
    offer_slots(ian, ["03-02", "03-04"])
    _ = scenes.assign(sue)
    expect refusal(sue.delete("/households/h1")) == "409 in_use"
    expect refusal(sue.delete("/seasons/spring")) == "409 in_use"
    expect refusal(withdraw(Person { ..ian, client: sue }, "03-02")) == "409 in_use"
  })
}

test "batches that run at the same time share out the slots and the targets" {
  with_survey((sue, ian) => {
    _ = set_targets(sue, [0, 0, 3, 0, 0, 0, 0])
    offer_slots(ian, ["03-02", "03-04", "03-09", "03-11"], hours: [10, 14])
    add_households(sue, 5)
    batches = simulate(only: [], () => tasks.map_index(3, _ => scenes.assign(sue, "?limit=2")))
    expect batches.flat_map(dates_in).sorted() == ["03-03", "03-03", "03-10"]
  })
}

type Weeks = Int where 1 <= it <= 18
type Wanted = Int where 0 <= it <= 20

test "with slots to spare, no week of a season gets over two diaries more than another" (
  first_day: Weekday,
  weeks: Weeks,
  target: Wanted,
) {
  calendar = march(1).through(date_of("07-31"))
  dates = calendar[7 + Int(first_day)..].first_items(7 * weeks)
  var state = samples.survey()
  state.seasons.put("spring", Season {
    name: "spring",
    first: dates[0],
    last: dates[7 * weeks - 1],
  })

  state.targets.put(("spring", "north"), samples.each_weekday(target))
  for lot in 1..=7 * target {
    state.households.put("h{lot}", Household { region: "north", lot })
  }

  for date in calendar {
    for n in 0..2 * target {
      starts = at(0).plus(15m * n)
      state.slots.put(("ian", date, starts), Slot { region: "north", ends: starts.plus(15m) })
    }
  }

  booked = book_waiting(edit state, "north", march(1), 500)
  counts = dates.chunks(7).map(week => booked.count(((_, made)) => week.has(made.day.date)))
  expect counts.sum() == 7 * target
  expect counts.all(count => counts.all(other => count <= other + 2))
}

import server/saved_state
import server/scenarios { TestClient, day, move_clock, wait }
import ./access
import ./diary { Diary, Interview }
import ./samples { at, date_of, march, spring_day }
import ./state { Household, Outcome, Slot, supervisor_role }
import ./scenes {
  Person, add_household, add_interviewer, date_at, dated, history, offer_slots, refusal,
  with_survey, withdraw,
}

with scenarios

// Ian has h1's diary on Wednesday the 10th, with interviews on the 8th and the 11th. Ivy has no
// slots yet.
fn with_colleague(scene: fn(TestClient, Person, Person)) {
  with_survey((sue, ian) => {
    _ = scenes.set_targets(sue, [0, 0, 1, 0, 0, 0, 0])
    _ = add_household(sue, "h1")
    offer_slots(ian, ["03-08", "03-11"])
    expect date_at(scenes.assign(sue), "assigned.0.diary.date") == "03-10"
    scene(sue, ian, add_interviewer(sue, "ivy"))
  })
}

test "a withdrawn interview moves to its interviewer's other slot, or else to a colleague's" {
  with_colleague((sue, ian, ivy) => {
    offer_slots(ian, ["03-13"])
    offer_slots(ivy, ["03-12", "03-14"])
    expect withdraw(ian, "03-11").status() == 204
    expect date_at(sue.get("/households/h1"), "diary.collection.date") == "03-13"

    expect withdraw(ian, "03-13").status() == 204
    shown = ivy.client.get("/households/h1")
    expect shown.text_at("diary.collection.interviewer") == ivy.id
    expect date_at(shown, "diary.date") == "03-10"
    expect ian.client.get("/interviewers/{ian.id}/slots").int_at("slots.size") == 1

    // The 14th is too long after the diary day.
    expect refusal(withdraw(ivy, "03-12")) == "409 in_use"
  })
}

test "a leaver's interviews go to a colleague, and their free slots are never booked" {
  with_colleague((sue, ian, ivy) => {
    offer_slots(ian, ["03-09", "03-12", "03-16", "03-18"])
    offer_slots(ivy, ["03-05", "03-13"])
    expect sue.delete("/staff/{ian.id}").body
      == `{"moved":["h1"],"postponed":[],"to_collect":[],"needs_password":[]}`
    shown = sue.get("/households/h1")
    expect date_at(shown, "diary.date") == "03-10" and not shown.contains(ian.id)

    _ = scenes.set_targets(sue, [9; 7])
    _ = add_household(sue, "h2")
    expect scenes.assign(sue).int_at("still_waiting") == 1
  })
}

test "a diary is postponed if nobody can take over both of a leaver's interviews" {
  with_colleague((sue, ian, ivy) => {
    offer_slots(ivy, ["03-09"])
    expect sue.delete("/staff/{ian.id}").json_at("postponed") == `["h1"]`
    expect sue.get("/households/h1").text_at("history.0.note") == "The interviewer left."
    expect sue.get("/households/h1")
      .json_at("history.0")
      .starts_with(`{"outcome":"postponement","date":"2027-03-10"`)
    expect not sue.get("/interviewers/{ivy.id}/slots").contains("h1")

    offer_slots(ivy, ["03-16", "03-18"])
    expect date_at(scenes.assign(sue), "assigned.0.diary.date") == "03-17"
  })
}

test "a leaver's introduction isn't handed over once it has started" {
  with_colleague((sue, ian, ivy) => {
    offer_slots(ivy, ["03-09", "03-12"])
    wait(7 * day + 3h)
    expect sue.delete("/staff/{ian.id}").json_at("moved") == `["h1"]`
    expect date_at(sue.get("/households/h1"), "diary.introduction.date") == "03-08"
  })
}

test "a diary that's being kept when its interviewer leaves is left for a supervisor to collect" {
  with_colleague((sue, ian, _) => {
    wait(9 * day)
    expect sue.delete("/staff/{ian.id}").json_at("to_collect") == `["h1"]`
    wait(day)
    expect sue.post("/households/h1/collection", dated("03-10")).status() == 200
  })
}

test "a leaver's overdue diary is left for a supervisor to collect" {
  with_colleague((sue, ian, _) => {
    wait(11 * day)
    expect sue.delete("/staff/{ian.id}").json_at("to_collect") == `["h1"]`
  })
}

test "a diary is postponed if its introduction was later today, and there's no other day for it" {
  with_survey((sue, ian) => {
    _ = add_household(sue, "h1")
    offer_slots(ian, ["03-02", "03-04"])
    _ = scenes.assign(sue)
    offer_slots(add_interviewer(sue, "ivy"), ["03-02", "03-04"], hours: [15])
    wait(day)
    expect sue.delete("/staff/{ian.id}").json_at("postponed") == `["h1"]`
  })
}

test "a leaver's collection is handed over on its own day, until it starts" {
  with_colleague((sue, ian, ivy) => {
    offer_slots(ivy, ["03-12"])
    wait(10 * day)  // It's just after 09:00 on the 11th.
    expect sue.delete("/staff/{ian.id}").json_at("moved") == `["h1"]`
    expect sue.get("/households/h1").text_at("diary.collection.interviewer") == ivy.id
  })
}

test "a colleague's interview with a leaver's household stays where it is" {
  with_colleague((sue, ian, ivy) => {
    offer_slots(ivy, ["03-09"])
    expect withdraw(ian, "03-08").status() == 204
    offer_slots(ivy, ["03-05", "03-12"])
    expect sue.delete("/staff/{ian.id}").json_at("moved") == `["h1"]`
    shown = sue.get("/households/h1")
    expect date_at(shown, "diary.introduction.date") == "03-09"
    expect date_at(shown, "diary.collection.date") == "03-12"
  })
}

test "a leaver's past slots aren't booked when a clock that ran fast is put right" {
  with_colleague((sue, ian, ivy) => {
    offer_slots(ivy, ["03-02", "03-04", "03-09"])
    move_clock(9 * day)
    expect sue.delete("/staff/{ivy.id}").status() == 200
    move_clock(-9 * day)

    _ = scenes.set_targets(sue, [9; 7])
    _ = add_household(sue, "h2")
    expect scenes.assign(sue).int_at("still_waiting") == 1
    expect refusal(withdraw(ian, "03-08")) == "409 in_use"
  })
}

test "a successor who offers all of a leaver's times takes over all of their diaries" {
  with_colleague((sue, ian, ivy) => {
    _ = scenes.set_targets(sue, [0, 0, 0, 0, 0, 0, 1])
    _ = add_household(sue, "h2")
    offer_slots(ian, ["03-06", "03-10"])
    expect date_at(scenes.assign(sue), "assigned.0.diary.date") == "03-07"

    // The 8th would suit h2's collection, but h1's introduction can't do without it.
    offer_slots(ivy, ["03-06", "03-08", "03-10", "03-11"])
    expect sue.delete("/staff/{ian.id}").json_at("postponed") == "[]"
    expect date_at(sue.get("/households/h1"), "diary.date") == "03-10"
    expect date_at(sue.get("/households/h2"), "diary.date") == "03-07"
  })
}

test "a colleague's slot that a postponed diary frees can cover a later diary" {
  with_colleague((sue, ian, ivy) => {
    offer_slots(ivy, ["03-09"])
    expect withdraw(ian, "03-08").status() == 204
    _ = scenes.set_targets(sue, [0, 0, 0, 0, 0, 0, 1])
    _ = add_household(sue, "h2")
    offer_slots(ian, ["03-13", "03-15"])
    expect date_at(scenes.assign(sue), "assigned.0.diary.date") == "03-14"

    offer_slots(ivy, ["03-15"])
    expect sue.delete("/staff/{ian.id}").body
      == `{"moved":["h2"],"postponed":["h1"],"to_collect":[],"needs_password":[]}`
    expect date_at(sue.get("/households/h2"), "diary.introduction.date") == "03-09"
  })
}

// Ian has h1's diary on the 10th, and h2's on the 14th, whose introduction is in Ivy's slot on the
// 12th. He may have h3's on the 18th too. Ivy is free on the 5th, and for h3 on the 19th.
fn with_contested_slot(has_h3: Bool, scene: fn(TestClient, Person, Person)) {
  scenes.with_first_booking((sue, ian, ivy) => {
    offer_slots(ian, ["03-13", "03-15"], hours: [17])
    _ = scenes.set_targets(sue, [0, 0, 1, 0, 0, 0, 1])
    _ = add_household(sue, "h2")
    expect date_at(scenes.assign(sue), "assigned.0.diary.date") == "03-14"
    offer_slots(ivy, ["03-12"], hours: [17])
    expect withdraw(ian, "03-13", 17).status() == 204
    if has_h3 {
      offer_slots(ian, ["03-17", "03-19"], hours: [17])
      _ = scenes.set_targets(sue, [0, 0, 1, 1, 0, 0, 1])
      _ = add_household(sue, "h3")
      expect date_at(scenes.assign(sue), "assigned.0.diary.date") == "03-18"
      offer_slots(ivy, ["03-19"], hours: [17])
    }

    offer_slots(ivy, ["03-05"], hours: [17])
    scene(sue, ian, ivy)
  })
}

test "a colleague's slot that a postponed diary frees goes to an earlier diary before a later one" {
  (has_h3, postponed) = each((true, `["h2","h3"]`), (false, `["h2"]`))
  with_contested_slot(has_h3, (sue, ian, ivy) => {
    dismissal = sue.delete("/staff/{ian.id}")
    expect dismissal.json_at("moved") == `["h1"]` and dismissal.json_at("postponed") == postponed
    expect_ivys(sue, ivy, "h1", "03-05", "03-12")
  })
}

test "a leaver's slots aren't counted as cover when a clock that ran fast is put right" {
  with_colleague((sue, ian, ivy) => {
    offer_slots(ivy, ["03-09", "03-12"])
    move_clock(12 * day)
    expect sue.delete("/staff/{ivy.id}").status() == 200
    move_clock(-12 * day)
    expect sue.delete("/staff/{ian.id}").json_at("postponed") == `["h1"]`
  })
}

test "an interview that a withdrawal or a dismissal moves is added to the history" {
  scenes.with_first_booking((sue, ian, ivy) => {
    expect refusal(withdraw(ian, "03-11", 17)) == "409 in_use" and history(sue).is_empty()

    offer_slots(ivy, ["03-05", "03-12"])
    (caller, caller_id) = each((ian.client, ian.id), (sue, scenes.id_of("sue")))
    expect withdraw(Person { ..ian, client: caller }, "03-11", 17).status() == 204
    withdrawn = "moved_collection 03-10: The slot was withdrawn."
    expect history(sue) == [withdrawn]

    for _ in 0..2 {
      expect sue.delete("/staff/{ian.id}").status() == 200
      expect history(sue) == [withdrawn, "moved_introduction 03-10: The interviewer left."]
    }

    shown = sue.get("/households/h1")
    expect shown.text_at("history.0.by") == caller_id
    expect shown.text_at("history.1.by") == scenes.id_of("sue")
  })
}

test "a dismissal records an introduction's move before a collection's, and a postponement alone" {
  with_contested_slot(has_h3: true, (sue, ian, _) => {
    _ = sue.delete("/staff/{ian.id}")
    expect history(sue) == [
      "moved_introduction 03-10: The interviewer left.",
      "moved_collection 03-10: The interviewer left.",
    ]
    expect history(sue, "h2") == [
      "moved_introduction 03-14: The slot was withdrawn.",
      "postponement 03-14: The interviewer left.",
    ]
    expect history(sue, "h3") == ["postponement 03-18: The interviewer left."]
  })
}

// Enrolls a household and books it for this date. Each interview is then moved to a new slot of
// this interviewer's, at 17:00 on this date, which adds two entries to its history.
fn book(
  sue: TestClient,
  id: Str,
  date: Str,
  introduction: (Person, Text),
  collection: (Person, Text),
) {
  var targets = [0; 7]
  targets[date_of(date).weekday() - 1] = 1
  _ = scenes.set_targets(sue, targets)
  _ = add_household(sue, id)
  first_visitor = introduction.0
  offer_slots(first_visitor, [introduction.1, collection.1])
  expect date_at(scenes.assign(sue), "assigned.0.diary.date") == date

  for (which, (visitor, visit_date)) in [
    ("introduction", introduction),
    ("collection", collection),
  ] {
    offer_slots(visitor, [visit_date], hours: [17])
    body = scenes.move_to(date, visitor, visit_date, 17)
    expect sue.post("/households/{id}/interviews/{which}/move", body).status() == 200
    expect withdraw(first_visitor, visit_date).status() == 204
  }
}

// Expects both of the household's interviews to be Ivy's, on these dates.
fn expect_ivys(sue: TestClient, ivy: Person, id: Str, introduction: Str, collection: Str) {
  shown = sue.get("/households/{id}")
  for (which, date) in [("introduction", introduction), ("collection", collection)] {
    expect date_at(shown, "diary.{which}.date") == date
    expect shown.text_at("diary.{which}.interviewer") == ivy.id
  }
}

test "of three diaries that each need another's slot, the earliest is kept" {
  scenes.with_team((sue, ian, ivy) => {
    book(sue, "h1", "03-10", (ian, "03-09"), (ivy, "03-12"))
    book(sue, "h2", "03-14", (ian, "03-13"), (ivy, "03-16"))
    book(sue, "h3", "03-15", (ivy, "03-08"), (ian, "03-16"))
    expect sue.delete("/staff/{ian.id}").body
      == `{"moved":["h1"],"postponed":["h2","h3"],"to_collect":[],"needs_password":[]}`
    expect_ivys(sue, ivy, "h1", "03-08", "03-12")
    expect history(sue, "h1")[2..] == ["moved_introduction 03-10: The interviewer left."]
    expect history(sue, "h2")[2..] == ["postponement 03-14: The interviewer left."]
    expect history(sue, "h3")[2..] == ["postponement 03-15: The interviewer left."]
  })
}

test "a diary whose slot goes to an earlier one keeps its date if both its interviews can move" {
  scenes.with_team((sue, ian, ivy) => {
    book(sue, "h1", "03-09", (ivy, "03-04"), (ian, "03-10"))
    book(sue, "h2", "03-11", (ivy, "03-10"), (ian, "03-12"))
    offer_slots(ivy, ["03-07", "03-12"])
    expect sue.delete("/staff/{ian.id}").body
      == `{"moved":["h1","h2"],"postponed":[],"to_collect":[],"needs_password":[]}`
    expect_ivys(sue, ivy, "h1", "03-04", "03-10")
    expect_ivys(sue, ivy, "h2", "03-07", "03-12")
    expect history(sue, "h1")[2..] == ["moved_collection 03-09: The interviewer left."]
    expect history(sue, "h2")[2..] == [
      "moved_introduction 03-11: The interviewer left.",
      "moved_collection 03-11: The interviewer left.",
    ]
  })
}

type DiaryDate = Int where 8 <= it <= 14
type DaysBefore = Int where 1 <= it <= 7
type DaysAfter = Int where 1 <= it <= 3
type DaysHome = Int where 0 <= it <= 6
type SlotDate = Int where 1 <= it <= 17

// A diary whose interviews are Ian's, unless Ivy has them. Dates are days of March.
data Case {
  date: DiaryDate,
  before: DaysBefore,
  after: DaysAfter,
  ivy_introduces: Bool,
  ivy_collects: Bool,
  days_home: DaysHome?,  // It's back this long before its introduction, or else was never away.
}

fn Case.back_on(self) -> Int? { @days_home.map(days => max(@date - @before - days, 1)) }

type Cases = List<Case> where it.size <= 5
type SlotDates = List<SlotDate> where it.size <= 10

// Gives the interviewer a slot of an hour, which may be booked.
fn add_slot(edit state: State, interviewer: Str, date: Int, hour: Int) -> Interview {
  visit = Interview { interviewer, date: march(date), starts: at(hour), ends: at(hour + 1) }
  state.slots.put(visit.slot(), Slot { region: "north", ends: visit.ends })
  visit
}

// Books case n for the household "cn", at n o'clock, and gives Ivy a free slot on each date.
fn survey_with(cases: [Case], free: [SlotDate]) -> State {
  var state = samples.survey()
  for n, case in cases {
    Case { date, before, after, ivy_introduces, ivy_collects, .. } = case
    introduction =
      add_slot(edit state, if ivy_introduces { "ivy" } else { "ian" }, date - before, n)
    collection = add_slot(edit state, if ivy_collects { "ivy" } else { "ian" }, date + after, n)
    state.households.put("c{n}", Household { region: "north", lot: n })
    back_on = case.back_on().map(back => march(back))
    booked = Diary.booked(Booking { day: spring_day(date), introduction, collection, back_on })
    booking.save(edit state, "c{n}", booked)
  }

  for n, date in free { _ = add_slot(edit state, "ivy", date, 12 + n) }
  state
}

// Ian leaves at noon, when that day's interviews have started.
fn ian_leaves(edit state: State, today: Int) -> Handover {
  remove_interviewer(edit state, saved_state.fake_tx("sue", march(today).at(at(12))), "ian")
}

// The first and last dates for each of Ian's interviews that's still to come.
fn Case.needs(self, today: Int) -> List<(Int, Int)> {
  var needs = List<(Int, Int)>()
  if not @ivy_introduces and @date - @before > today {
    needs.push((max(@date - 7, @back_on() else 1), @date - 1))
  }

  if not @ivy_collects and @date + @after > today { needs.push((@date + 1, @date + 3)) }
  needs
}

// The date of the slot of Ivy's that postponing it would free, if that's still to come.
fn Case.ivys_date(self, today: Int) -> SlotDate? {
  if @ivy_introduces and @date - @before > today { return SlotDate(@date - @before) }
  if @ivy_collects and @date + @after > today { SlotDate(@date + @after) } else { none }
}

// Tries every way to give each need a slot of its own.
fn can_arrange(needs: [(Int, Int)], free: [SlotDate]) -> Bool {
  (first, last) = needs.first() else return true
  for date in first..=last {
    var left = copy free
    _ = left.remove(left.find_where(other => other == date) else continue)
    if can_arrange(needs[1..], left) { return true }
  }

  false
}

test "a leaver's diary is given up only if covering it would cost an earlier one its cover" (
  cases: Cases,
  free: SlotDates,
  has_successor: Bool,
) {
  today = each(1, 7, 10)
  var offered = List<SlotDate>()
  if has_successor {
    offered = cases.flat_map(it => [SlotDate(it.date - it.before), SlotDate(it.date + it.after)])
  } else {
    offered = free
  }

  var state = survey_with(cases, offered)
  handover = ian_leaves(edit state, today)
  usable = offered.filter(date => date > today)
  for n, case in cases {
    diary = state.households.get("c{n}")?.diary else panic("it's enrolled")
    if case.needs(today).is_empty() or handover.moved.has("c{n}") {
      kept = diary.booking() else panic("a covered diary stays booked")
      expect kept.day.date == march(case.date)
      expect kept.back_on == case.back_on().map(back => march(back))
      expect kept.introduction.date.day >= (case.back_on() else 1)
      expect [kept.introduction, kept.collection].all(
        visit => visit.interviewer == "ivy" or visit.date <= march(today)
      )
      continue
    }

    var needs = case.needs(today), slots = copy usable
    for m, other in cases {
      if other.date <= case.date and handover.moved.has("c{m}") { needs += other.needs(today) }
      if m != n and handover.postponed.has("c{m}") and other.ivys_date(today) is some(freed) {
        slots.push(freed)
      }
    }

    expect not can_arrange(needs, slots)
    expect handover.postponed.has("c{n}") == (case.date > today)
    expect (diary is :postponed(_)) == (case.date > today)
  }
}

// Few slots are free, so that most diaries depend on what becomes of the others.
type ScarceDates = List<SlotDate> where it.size <= 4

test "a dismissal never postpones a diary that the slots left free could cover" (
  cases: [Case; 5],
  free: ScarceDates,
) {
  today = each(1, 7, 10)
  var state = survey_with(cases, free)
  handover = ian_leaves(edit state, today)
  left = state.slots.all().under("ivy").to_list().filter_map(((key, slot)) => {
    if slot.household is none and key.1.day > today { SlotDate(key.1.day) } else { none }
  })

  for n, case in cases {
    // Ivy's interview needs a slot too, since another diary may have taken the one that it had.
    needs = Case { ..case, ivy_introduces: false, ivy_collects: false }.needs(today)
    if handover.postponed.has("c{n}") { expect not can_arrange(needs, left) }
  }
}

test "a dismissal keeps a diary that has more free slots than earlier ones could take" (
  cases: [Case; 5],
  free: SlotDates,
) {
  today = each(1, 7, 10)
  var state = survey_with(cases, free)
  handover = ian_leaves(edit state, today)
  for n, case in cases {
    wanted = cases.filter(other => other.date <= case.date).flat_map(other => other.needs(today))
    has_enough = case.needs(today).all(((first, last)) => {
      free.count(date => date > today and first <= date <= last)
        >= wanted.count(other => other.0 <= last and first <= other.1)
    })

    if has_enough { expect not handover.postponed.has("c{n}") }
  }
}

// The diaries that are postponed when Ian leaves on the 1st. Each has a date, and an introduction
// this long before it, which is Ivy's. Ian has their collections.
fn postponed_among(diaries: [(DiaryDate, DaysBefore)], free: [SlotDate]) -> List<Text> {
  cases = diaries.map(((date, before)) => {
    Case { date, before, after: 1, ivy_introduces: true, ivy_collects: false, days_home: none }
  })

  var state = survey_with(cases, free)
  ian_leaves(edit state, today: 1).postponed
}

test postponed_among {
  [(8, 1), (11, 1)], []            => ["c1"]
  [(8, 1), (11, 1)], [13]          => ["c0"]  // The second has cover, so it keeps its slot.
  [(8, 1), (11, 1), (14, 1)], []   => ["c0", "c2"]
  [(8, 1), (11, 1), (14, 1)], [16] => ["c1"]
  [(9, 5), (11, 1)], [12]          => ["c1"]
  [(9, 5), (11, 1)], [12, 7]       => []  // The first takes the 10th, and the second both free slots.
}

test "of two diaries that could each be kept only with the other's slot, one stays" {
  first = Case {
    date: 8,
    before: 1,
    after: 1,
    ivy_introduces: true,
    ivy_collects: false,
    days_home: none,
  }

  var state =
    survey_with([first, Case { ..first, date: 9, ivy_introduces: false, ivy_collects: true }], [])
  expect ian_leaves(edit state, today: 1) == Handover { moved: ["c0"], postponed: ["c1"] }
}

test "a handover lists and records just the diaries that it moved, postponed or left with nobody to collect" (
  cases: Cases,
  free: SlotDates,
) {
  before = survey_with(cases, free)
  var state = copy before
  handover = ian_leaves(edit state, today: each(1, 7, 10, 13, 20))
  var expected = Handover {}
  for (id, household) in state.households.all().to_list() {
    if household.diary is :postponed(_) {
      expected.postponed.push(id)
    } else if household.diary.booking()?.collection.interviewer == "ian" {
      expected.to_collect.push(id)
    } else if before.households.get(id) != some(household) {
      expected.moved.push(id)
    }

    var outcomes = List<Outcome>()
    (was, now) = (before.households.get(id)?.diary.booking(), household.diary.booking())
    if household.diary is :postponed(_) {
      outcomes.push(:postponement)
    } else {
      if now?.introduction != was?.introduction { outcomes.push(:moved_introduction) }
      if now?.collection != was?.collection { outcomes.push(:moved_collection) }
    }

    sue = access.writer_for(saved_state.fake_tx("sue", Moment.epoch(), supervisor_role))
    expect access.history(state, sue, id).map(event => event.outcome) == outcomes
  }

  expect handover.moved.sorted() == expected.moved
  expect handover.postponed.sorted() == expected.postponed
  expect handover.to_collect.sorted() == expected.to_collect
}

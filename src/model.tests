// Runs generated fieldwork through the server, and judges each step by a slow model. The model is
// written from the spec's words, sees only replies, and calls none of the server's code.
import json { Json }
import time { Date }
import server/scenarios { TestClient, day, kill, start, wait }
import ./samples { march }
import ./scenes { Person, dated, withdraw }

type Who = Int where 0 <= it <= 1
type Which = Int where 0 <= it <= 5
type Pattern = u32  // Bit n is set for a slot on March n + 1.
type Purpose = introduction | collection
type Pick = Int where 0 <= it <= 7
type DaysAway = Int where -9 <= it <= 21  // from the diary day until the household is back
type DayBack = Int where 1 <= it <= 31

type Step =
  | offer(Who, Pattern)
  | assign
  | postpone(Which, DaysAway?)
  | refuse(Which)
  | collect(Which)
  | withdraw(Which, Purpose)
  | two_days_pass
  | ivy_leaves
  | crash
  | lose(Which)
  | move(Which, Purpose, Pick, Who?)  // by a supervisor, or by this interviewer
  | hold(Which)
  | miss(Which, Purpose)
  | correct(Which, DayBack?)

type Steps = List<Step> where it.size <= 20

data Visit is Json {
  interviewer: Text = "",
  date: Date,
  starts: Text,
  household: Text?,
  held: Bool?,
}

data Calendar is Json { slots: List<Visit> }

data Plan is Json {
  status: Text,
  date: Date?,
  back_on: Date?,
  introduction: Visit?,
  collection: Visit?,
}

data Row is Json { id: Text, diary: Plan }
data Rows is Json { households: List<Row> }

// Dates are days of March. There are two seasons, from the 1st to the 17th and the 18th to the
// 31st.
data World { today: Int, diaries: List<Plan>, slots: List<Visit> }

const targets = [1, 0, 2, 0, 0, 1, 1]

fn kind(date: Int) -> (Bool, Int) { (date > 17, (date - 1) % 7) }

fn Plan.day(self) -> Int? { @date.map(date => Int(date.day)) }

fn World.count(self, date: Int) -> Int {
  @diaries.count(plan => plan.day() is some(other) and kind(other) == kind(date))
}

// The slots that are of use to a household.
fn World.free_from(self, back_on: Date?) -> List<Visit> {
  free = @slots.filter(slot => slot.household is none and slot.date.day > @today)
  back = back_on else return free
  free.filter(slot => slot.date >= back)
}

fn World.can_book(self, date: Int, back_on: Date?) -> Bool {
  free = @free_from(back_on)
  free.any(a => {
    date - 7 <= a.date.day < date
      and free.any(b => b.interviewer == a.interviewer and date < b.date.day <= date + 3)
  })
}

fn World.first_replacement(self, date: Int, back_on: Date?) -> Int? {
  for later in date + 1..=31 {
    if kind(later) == kind(date) and @can_book(later, back_on) { return later }
  }

  none
}

fn Plan.visit(self, purpose: Purpose) -> Visit? {
  if purpose is :introduction { @introduction } else { @collection }
}

fn Plan.with_visit(self, purpose: Purpose, visit: Visit) -> Plan {
  if purpose is :introduction {
    Plan { ..self, introduction: visit }
  } else {
    Plan { ..self, collection: visit }
  }
}

// It's always just after 09:00, and slots start on the hour.
fn World.has_started(self, visit: Visit) -> Bool {
  visit.date.day < @today or (visit.date.day == @today and visit.starts <= "09:00:00")
}

// A supervisor's options for an interview of a diary on this date.
fn World.options(self, date: Int, purpose: Purpose, back_on: Date?) -> List<Visit> {
  (first, last) = if purpose is :introduction { (date - 7, date - 1) } else { (date + 1, date + 3) }
  @free_from(back_on)
    .filter(slot => first <= slot.date.day <= last)
    .sorted_by(slot => (slot.date, slot.starts, slot.interviewer))
}

fn look(sue: TestClient, staff: [Person], today: Int) -> World {
  var slots = List<Visit>()
  for person in staff {
    listed = sue.get("/interviewers/{person.id}/slots?since=2027-03-01&limit=500")
    slots += json.decode<Calendar>(listed.body).slots
      .map(slot => Visit { ..slot, interviewer: person.id })
  }

  rows = json.decode<Rows>(sue.get("/regions/north/households").body).households
  World { today, diaries: rows.map(row => row.diary), slots }
}

// What has to hold after any step. `given` is the date that each household last had.
fn check_rules(sue: TestClient, world: World, edit given: [Int?]) {
  var visits = List<Visit>()
  for at, plan in world.diaries {
    expect (plan.date is not none) == (plan.status == "booked" or plan.status == "collected")
    date = plan.day() else continue
    if given[at] is some(earlier) { expect kind(date) == kind(earlier) and date >= earlier }
    given[at] = date
    if plan.status != "booked" { continue }

    (introduction, collection) =
      (plan.introduction else panic("no introduction"), plan.collection else panic("no collection"))
    expect date - 7 <= introduction.date.day < date < collection.date.day <= date + 3
    for visit in [Visit { ..introduction, held: none }, collection] {
      expect not visits.has(visit)
      visits.push(visit)
      is_listed = world.slots.any(slot => slot.interviewer == visit.interviewer)
      expect not is_listed or world.slots.has(Visit { ..visit, household: "h{at + 1}" })
    }
  }

  expect world.slots.all(
    slot => slot.household is none or visits.has(Visit { ..slot, household: none })
  )

  for purpose in Purpose.all {
    listed = sue.get("/regions/north/households?overdue={purpose.name}")
    overdue = world.diaries.filter(plan => {
      plan.visit(purpose) is some(visit) and visit.date.day < world.today and visit.held is none
    })

    expect json.decode<Rows>(listed.body).households.map(row => row.diary) == overdue
  }

  report = sue.get("/regions/north/coverage")
  for row in 0..14 {
    count = world.count(if row < 7 { row + 1 } else { row + 15 })
    expect report.int_at("days.{row}.booked") + report.int_at("days.{row}.collected") == count
    expect report.int_at("days.{row}.short_by") == max(targets[row % 7] - count, 0)
  }
}

// A batch overfills no target with a first date, and leaves nobody out who could have had a date.
fn check_batch(before: World, after: World, given: [Int?]) {
  for at, plan in after.diaries {
    if before.diaries[at].status == "waiting" and plan.day() is some(date) {
      expect after.count(date) <= targets[kind(date).1]
    }

    if plan.status == "postponed" {
      expect after.first_replacement(given[at] else panic("it never had a date"), plan.back_on)
        is none
    } else if plan.status == "waiting" {
      for date in 1..=31 {
        expect after.count(date) >= targets[kind(date).1] or not after.can_book(date, none)
      }
    }
  }
}

fn World.diaries_on(self, dates: [Int]) -> Int {
  @diaries.count(plan => plan.day() is some(date) and dates.has(date))
}

// A first date is the one with the lowest rank. It's none for one that can't be given out.
fn World.rank(self, date: Int) -> (Int, Int, Int, Int)? {
  target = targets[kind(date).1]
  if @count(date) >= target or not @can_book(date, none) { return none }
  season = List.filled_by(31, i => i + 1).filter(other => kind(other).0 == kind(date).0)
  week = season.chunks(7).first_where(days => days.has(date)) else panic("it's in its season")
  is_below_share = @diaries_on([date]) < target / season.count(other => kind(other) == kind(date))
  percent_met = 100 * @count(date) / target
  (percent_met, @diaries_on([date]), if is_below_share { -1 } else { @diaries_on(week) }, date)
}

data Batch is Json { assigned: List<Row> }

// Each first date was the best that was left, after those that the batch lists before it.
fn check_first_dates(before: World, batch: Batch) {
  var world = copy before
  for Row { id, diary } in batch.assigned {
    at = (id.trim_prefix("h").to_int() else panic("it's numbered")) - 1
    if world.diaries[at].status == "waiting" {
      best = List.filled_by(31, i => i + 1).filter_map(date => world.rank(date)).min()
      expect diary.day() == best?.3
    }

    world.diaries[at] = diary
    for edit slot in world.slots {
      if Purpose.all.any(purpose => diary.visit(purpose) == slot) { slot.household = id }
    }
  }
}

fn check_postponement(before: World, after: World, which: Which) {
  date = before.diaries[which].day() else panic("it had no date")
  freed = before.slots.map(slot => {
    if slot.household == "h{which + 1}" { Visit { ..slot, household: none } } else { slot }
  })

  plan = after.diaries[which]
  expect plan.day() == World { ..before, slots: freed }.first_replacement(date, plan.back_on)
}

// The `back_on` that this step sends about a diary.
fn Step.back_on(self, plan: Plan) -> Date? {
  :postpone(_, some(days)) = self else return none
  (try plan.date).plus_days(days)
}

// A booked or postponed diary shows what its last postponement or correction gave, and has no visit
// before that.
fn check_back_on(before: World, after: World, step: Step) {
  for at, plan in after.diaries {
    earlier = before.diaries[at]
    if plan.status != "booked" and plan.status != "postponed" {
      expect plan.back_on is none
    } else if earlier.status == "booked" and plan.date != earlier.date {
      expect plan.back_on == step.back_on(earlier)
    } else if earlier.status == "postponed" and step is :correct(which, back) and which == at {
      expect plan == Plan { ..earlier, back_on: back.map(date => march(date)) }
    } else {
      expect plan.back_on == earlier.back_on
    }

    for visit in Purpose.all.filter_map(purpose => plan.visit(purpose)) {
      if plan.back_on is some(back) { expect visit.date >= back }
    }
  }
}

// While a diary keeps its date, a held introduction stays, and only `:hold` makes one held.
fn check_held(before: World, after: World, step: Step) {
  for at, plan in after.diaries {
    visit = plan.introduction else continue
    earlier = before.diaries[at]
    if earlier.date == plan.date and earlier.introduction?.held is not none {
      expect earlier.introduction == visit
    } else if step is not :hold(_) {
      expect visit.held is none
    }
  }
}

// The refusal that any request about this interview gets, whatever it asks for.
fn Plan.refusal(self, purpose: Purpose) -> Text? {
  visit = @visit(purpose) else return "409 not_booked"
  if visit.held is none { none } else { "409 held" }
}

// Tries to move an interview to one of the slots around its window, which may not be an option.
fn try_move(client: TestClient, own: Text?, world: World, at: Which, purpose: Purpose, pick: Pick) {
  (plan, path) = (world.diaries[at], "/households/h{at + 1}/interviews/{purpose.name}")
  listed = client.get("{path}/options?limit=500")
  if own is not none
      and plan.introduction?.interviewer != own
      and plan.collection?.interviewer != own {
    expect listed.status() == 404
    return
  }

  if plan.refusal(purpose) is some(expected) {
    expect scenes.refusal(listed) == expected
    return
  }

  date = plan.day() else panic("it's booked")
  options = world.options(date, purpose, plan.back_on)
    .filter(slot => own is none or own == slot.interviewer)
  expect json.decode<Calendar>(listed.body).slots == options

  (first, last) = if purpose is :introduction { (date - 8, date) } else { (date, date + 4) }
  nearby = world.slots.filter(slot => first <= slot.date.day <= last)
  slot = options.get(pick) else nearby.get(pick * nearby.size / 8) else return
  choice = json.object().put("interviewer", slot.interviewer).put("date", slot.date)
  body = json.object().put("date", march(date)).object("slot", choice.put("starts", slot.starts))
  reply = client.post("{path}/move", body.finish())
  if options.has(slot) {
    expect json.decode<Plan>(reply.body) == plan.with_visit(purpose, slot)
  } else {
    expect scenes.refusal(reply) == "409 not_an_option"
  }
}

// Reports an interview as held or missed, and returns whether that postponed the diary.
fn try_report(sue: TestClient, world: World, at: Which, purpose: Purpose, is_held: Bool) -> Bool {
  plan = world.diaries[at]
  action = if is_held { "introduction" } else { "interviews/{purpose.name}/miss" }
  reply = sue.post("/households/h{at + 1}/{action}", dated("{plan.date else march(1)}"))
  if plan.refusal(purpose) is some(expected) {
    expect scenes.refusal(reply) == expected
    return false
  }

  (date, visit) =
    (plan.day() else panic("it's booked"), plan.visit(purpose) else panic("it's booked"))
  if not world.has_started(visit) {
    expect scenes.refusal(reply) == "409 too_early"
    return false
  }

  after = json.decode<Plan>(reply.body)
  options = world.options(date, purpose, plan.back_on)
  stand_in = options.first_where(slot => slot.interviewer == visit.interviewer) else options.first()
  if is_held {
    expect after == plan.with_visit(purpose, Visit { ..visit, held: true })
  } else if stand_in is not none or purpose is :collection {
    expect after == plan.with_visit(purpose, stand_in else visit)
  } else {
    expect after.introduction != visit
    return true
  }

  false
}

fn dates_in(pattern: Pattern, today: Int) -> List<Text> {
  days = List.filled_by(31, i => i + 1).filter(date => (pattern >> (date - 1)) & 1 == 1)
  days.filter(date => date >= today).map(date => "{march(date)}")
}

fn play(steps: [Step]) {
  scenes.with_server(() => {
    sue = scenes.log_in("admin")
    scenes.add_region(sue, "north")
    _ = scenes.add_season(sue, "spring", "03-01", "03-17")
    _ = scenes.add_season(sue, "late", "03-18", "03-31")
    for season in ["spring", "late"] { _ = scenes.set_targets(sue, targets, season) }
    scenes.add_households(sue, 6)
    var staff: List<Person> = [
      scenes.add_interviewer(sue, "ian"),
      scenes.add_interviewer(sue, "ivy"),
    ]
    var today = 1, offers = 0, given = List<Int?>.filled(6, none)

    var before = look(sue, staff, today)
    for step in steps {
      var has_postponed = false
      match step {
        :offer(who, pattern) => if staff.get(who) is some(person) {
          scenes.offer_slots(person, dates_in(pattern, today), hours: [offers * 10 % 23])
          offers += 1  // Each has an hour of its own, and they're spread over the day.
        }
        :assign => check_first_dates(before, json.decode<Batch>(scenes.assign(sue).body))
        :postpone(which, _) | :collect(which) => if before.diaries[which].date is some(date) {
          action = if step is :postpone(_, _) { "postponement" } else { "collection" }
          var body = json.object().put("date", date)
          if step.back_on(before.diaries[which]) is some(back) { body = body.put("back_on", back) }
          reply = sue.post("/households/h{which + 1}/{action}", body.finish())
          is_allowed = before.diaries[which].status == "booked"
            and (step is :postpone(_, _) or today > date.day)
          expect reply.status() == if is_allowed { 200 } else { 409 }
          has_postponed = is_allowed and step is :postpone(_, _)
        }
        :refuse(which) => _ = sue.post("/households/h{which + 1}/refusal", `{}`)
        :withdraw(which, purpose) => if before.diaries[which].visit(purpose) is some(visit) {
          _ = sue.delete("/interviewers/{visit.interviewer}/slots/{visit.date}/{visit.starts}")
        }
        :two_days_pass => if today < 28 {
          wait(2 * day)
          today += 2
        }
        :ivy_leaves => if staff.size == 2 {
          expect sue.delete("/staff/{staff[1].id}").status() == 200
          staff.truncate(1)
        }
        :lose(which) => {
          is_open = ["waiting", "booked", "postponed"].has(before.diaries[which].status)
          expect sue.post("/households/h{which + 1}/loss", `{}`).status()
            == if is_open { 200 } else { 409 }
        }
        :move(which, purpose, pick, who) => {
          person = if who is some(n) { staff.get(n) } else { none }
          try_move(person?.client else sue, person?.id, before, which, purpose, pick)
        }
        :hold(which) => _ = try_report(sue, before, which, :introduction, is_held: true)
        :miss(which, purpose) =>
          has_postponed = try_report(sue, before, which, purpose, is_held: false)
        :correct(which, back) => {
          var body = json.object()
          if back is some(date) { body = body.put("back_on", march(date)) }
          expect sue.put("/households/h{which + 1}/back-on", body.finish()).status()
            == if before.diaries[which].status == "postponed" { 200 } else { 409 }
        }
        :crash => {
          kill()
          start([])
        }
      }

      after = look(sue, staff, today)
      check_rules(sue, after, edit given)
      check_held(before, after, step)
      check_back_on(before, after, step)
      if step is :assign { check_batch(before, after, given) }
      if has_postponed and step is :postpone(which, _) | :miss(which, _) {
        check_postponement(before, after, which)
      }

      if step is :crash
          | :withdraw(_, _)
          | :two_days_pass
          | :move(_, _, _, _)
          | :hold(_)
          | :correct(_, _) {
        expect after.diaries.map(plan => plan.date) == before.diaries.map(plan => plan.date)
      }

      before = after
    }
  })
}

test "fieldwork keeps the spec's rules" (first_slots: Pattern, steps: Steps) with scenarios {
  set_time_limit(5m)

  // Small numbers are generated most, so this gives Ivy a full month with a few gaps.
  start_up: List<Step> = [:offer(1, ~first_slots), :assign]
  play(start_up + steps)
}

test "fieldwork whose first interviews have started keeps the spec's rules" (
  gaps: [Pattern; 2],
  steps: Steps,
) with scenarios {
  set_time_limit(5m)
  start_up: List<Step> = [
    :offer(1, ~gaps[0]),
    :assign,
    :offer(0, ~gaps[1]),
    :two_days_pass,
    :two_days_pass,
  ]
  play(start_up + steps)
}

test "fieldwork in which every household has been away keeps the spec's rules" (
  gaps: [Pattern; 2],
  absences: [DaysAway; 6],
  steps: Steps,
) with scenarios {
  set_time_limit(5m)
  var start_up: List<Step> = [:offer(1, ~gaps[0]), :assign]
  for which, days in absences { start_up.push(:postpone(which, days)) }
  play(start_up + [:offer(0, ~gaps[1]), :assign] + steps)
}

// `check_batch` lets no household stay postponed that the date it was last given would let in.
test "no wrong back_on strands a household once it's corrected" (
  gaps: Pattern,
  corrections: [DayBack?; 6],
  steps: Steps,
) with scenarios {
  set_time_limit(5m)
  var start_up: List<Step> = [:offer(1, ~gaps), :assign]
  for which, back in corrections { start_up += [:postpone(which, 21), :correct(which, back)] }
  play(start_up + [:assign] + steps)
}

// Runs generated fieldwork through the server, and judges each step by a slow model. The model is
// written from the spec's words, sees only replies, and calls none of the server's code.
import json { Json }
import time { Date }
import server/scenarios { TestClient, day, kill, start, wait }
import ./scenes { Person }

type Who = Int where 0 <= it <= 1
type Which = Int where 0 <= it <= 5
type Pattern = u32  // Bit n is set for a slot on March n + 1.

type Step =
  | offer(Who, Pattern)
  | assign
  | postpone(Which)
  | refuse(Which)
  | collect(Which)
  | withdraw(Which)
  | two_days_pass
  | ivy_leaves
  | crash

type Steps = List<Step> where it.size <= 20

data Visit is Json { interviewer: Text = "", date: Date, starts: Text, household: Text? }
data Calendar is Json { slots: List<Visit> }
data Plan is Json { status: Text, date: Date?, introduction: Visit?, collection: Visit? }
data Row is Json { id: Text, diary: Plan }
data Rows is Json { households: List<Row> }

// Dates are days of March. There are two seasons, from the 1st to the 17th and the 18th to the
// 31st.
data World { today: Int, diaries: List<Plan>, slots: List<Visit> }

const targets = [1, 0, 2, 0, 0, 1, 1]

fn kind(date: Int) -> (Bool, Int) { (date > 17, (date - 1) % 7) }

fn Plan.day(self) -> Int? { @date.map(date => Int(date.day)) }

fn World.count(self, date: Int) -> Int {
  @diaries.count(plan => plan.day() is some(other) and kind(other) == kind(date))
}

fn World.can_book(self, date: Int) -> Bool {
  free = @slots.filter(slot => slot.household is none and slot.date.day > @today)
  free.any(a => {
    date - 7 <= a.date.day < date
      and free.any(b => b.interviewer == a.interviewer and date < b.date.day <= date + 3)
  })
}

fn World.first_replacement(self, date: Int) -> Int? {
  for later in date + 1..=31 {
    if kind(later) == kind(date) and @can_book(later) { return later }
  }

  none
}

fn look(sue: TestClient, staff: [Person], today: Int) -> World {
  var slots = List<Visit>()
  for person in staff {
    listed = sue.get("/interviewers/{person.id}/slots?since=2027-03-01&limit=500")
    slots += json.decode<Calendar>(listed.body).slots
      .map(slot => Visit { ..slot, interviewer: person.id })
  }

  rows = json.decode<Rows>(sue.get("/regions/north/households").body).households
  World { today, diaries: rows.map(row => row.diary), slots }
}

// What has to hold after any step. `given` is the date that each household last had.
fn check_rules(sue: TestClient, world: World, edit given: [Int?]) {
  var visits = List<Visit>()
  for at, plan in world.diaries {
    expect (plan.date is not none) == (plan.status == "booked" or plan.status == "collected")
    date = plan.day() else continue
    if given[at] is some(earlier) { expect kind(date) == kind(earlier) and date >= earlier }
    given[at] = date
    if plan.status != "booked" { continue }

    (introduction, collection) =
      (plan.introduction else panic("no introduction"), plan.collection else panic("no collection"))
    expect date - 7 <= introduction.date.day < date < collection.date.day <= date + 3
    for visit in [introduction, collection] {
      expect not visits.has(visit)
      visits.push(visit)
      is_listed = world.slots.any(slot => slot.interviewer == visit.interviewer)
      expect not is_listed or world.slots.has(Visit { ..visit, household: "h{at + 1}" })
    }
  }

  expect world.slots.all(
    slot => slot.household is none or visits.has(Visit { ..slot, household: none })
  )

  report = sue.get("/regions/north/coverage")
  for row in 0..14 {
    count = world.count(if row < 7 { row + 1 } else { row + 15 })
    expect report.int_at("days.{row}.booked") + report.int_at("days.{row}.collected") == count
    expect report.int_at("days.{row}.short_by") == max(targets[row % 7] - count, 0)
  }
}

// A batch overfills no target with a first date, and leaves nobody out who could have had a date.
fn check_batch(before: World, after: World, given: [Int?]) {
  for at, plan in after.diaries {
    if before.diaries[at].status == "waiting" and plan.day() is some(date) {
      expect after.count(date) <= targets[kind(date).1]
    }

    if plan.status == "postponed" {
      expect after.first_replacement(given[at] else panic("it never had a date")) is none
    } else if plan.status == "waiting" {
      for date in 1..=31 {
        expect after.count(date) >= targets[kind(date).1] or not after.can_book(date)
      }
    }
  }
}

fn check_postponement(before: World, after: World, which: Which) {
  date = before.diaries[which].day() else panic("it had no date")
  freed = before.slots.map(slot => {
    if slot.household == "h{which + 1}" { Visit { ..slot, household: none } } else { slot }
  })

  expect after.diaries[which].day() == World { ..before, slots: freed }.first_replacement(date)
}

fn days_in(pattern: Pattern, today: Int) -> List<Int> {
  List.filled_by(31, i => i + 1).filter(date => date >= today and (pattern >> (date - 1)) & 1 == 1)
}

test "fieldwork keeps the spec's rules" (first_slots: Pattern, steps: Steps) with scenarios {
  set_time_limit(5m)
  scenes.with_server(() => {
    sue = scenes.log_in("admin")
    scenes.add_region(sue, "north")
    _ = scenes.add_season(sue, "spring", "2027-03-01", "2027-03-17")
    _ = scenes.add_season(sue, "late", "2027-03-18", "2027-03-31")
    for season in ["spring", "late"] { _ = scenes.set_targets(sue, targets, season) }
    scenes.add_households(sue, 6)
    var staff: List<Person> = [
      scenes.add_interviewer(sue, "ian"),
      scenes.add_interviewer(sue, "ivy"),
    ]
    var today = 1, given = List<Int?>.filled(6, none)

    // Small numbers are generated most, so this gives Ivy a full month with a few gaps.
    start_up: List<Step> = [:offer(1, ~first_slots), :assign]
    var before = look(sue, staff, today)
    for number, step in start_up + steps {
      var has_postponed = false
      match step {
        :offer(who, pattern) => if staff.get(who) is some(person) {
          scenes.offer_slots(person, days_in(pattern, today), hours: [number])
        }
        :assign => expect scenes.assign(sue).status() == 200
        :postpone(which) | :collect(which) => if before.diaries[which].date is some(date) {
          action = if step is :postpone(_) { "postponement" } else { "collection" }
          reply =
            sue.post("/households/h{which + 1}/{action}", json.object().put("date", date).finish())
          is_allowed =
            before.diaries[which].status == "booked" and (step is :postpone(_) or today > date.day)
          expect reply.status() == if is_allowed { 200 } else { 409 }
          has_postponed = is_allowed and step is :postpone(_)
        }
        :refuse(which) => _ = sue.post("/households/h{which + 1}/refusal", `{}`)
        :withdraw(which) => if before.diaries[which].collection is some(visit) {
          _ = sue.delete("/interviewers/{visit.interviewer}/slots/{visit.date}/{visit.starts}")
        }
        :two_days_pass => if today < 28 {
          wait(2 * day)
          today += 2
        }
        :ivy_leaves => if staff.size == 2 {
          expect sue.delete("/staff/{staff[1].id}").status() == 200
          staff.truncate(1)
        }
        :crash => {
          kill()
          start([])
        }
      }

      after = look(sue, staff, today)
      check_rules(sue, after, edit given)
      if step is :assign { check_batch(before, after, given) }
      if has_postponed and step is :postpone(which) { check_postponement(before, after, which) }
      if step is :crash | :withdraw(_) | :two_days_pass {
        expect after.diaries.map(plan => plan.date) == before.diaries.map(plan => plan.date)
      }

      before = after
    }
  })
}

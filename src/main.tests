// Tests of the whole server: who may use each route, generated requests, and failures.
import json
import tasks
import time
import server/access_test { Customer }
import server/request_search
import server/scenarios { Reply, TestClient, day, wait }
import ./samples { march }
import ./scenes {
  Person, add_households, add_interviewer, date_at, log_in, offer_slots, postpone, with_server,
  with_survey, withdraw,
}

with scenarios

fn with_spring(scene: fn()) {
  with_server(() => {
    _ = scenes.add_season(log_in("admin"), "spring", "03-01", "05-31")
    scene()
  })
}

// The access test needs an offer of each size that it can repeat, so every offer has one slot.
fn offer_singly(interviewer: Person, dates: [Text], hours: [Int] = [10]) {
  for date in dates {
    for hour in hours { offer_slots(interviewer, [date], [hour]) }
  }
}

// One interviewer's work, which is what the access test keeps apart. They have a region to
// themselves, and their households are numbered after their name, as in "ann-1".
data Work { name: Text, region: Text, supervisor: TestClient, interviewer: Person, monday: Int }

// Each set-up takes a week, so it begins on a Monday, and its dates are counted from there.
fn Work.date(self, days: Int) -> Text { "{march(@monday + days)}" }

fn Work.path(self, n: Int, action: Str) -> Text { "/households/{@name}-{n}/{action}" }

fn Work.enroll(self, n: Int) {
  _ = scenes.add_household(@supervisor, "{@name}-{n}", @region)
}

fn Work.assign(self) { _ = @supervisor.post("/regions/{@region}/assignments", "") }

fn start_work(admin: TestClient, name: Str) -> Work {
  supervisor = scenes.add_supervisor(admin, "{name}-supervisor").client
  region = "region-{name.size}-{name.bytes.sum(byte => Int(byte))}"  // Everyone may list regions.
  scenes.add_region(supervisor, region)
  _ = scenes.set_targets(supervisor, [0, 0, 8, 0, 0, 0, 0], region: region)
  monday = Int(time.date(Clock.now()).day)
  Work { name, region, supervisor, interviewer: add_interviewer(supervisor, name, region), monday }
}

// Books households 0 to 7 for the first Wednesday, and waits until that's past. No later step
// collects 5, 6 or 7, so that a search can.
fn Work.book_first_week(self) {
  offer_singly(@interviewer, [@date(1), @date(3)], hours: [10, 11, 12, 13, 14, 15, 16, 17])

  // Replies show 7's times. It's booked alone, so that they're the same in each set-up and aren't
  // taken for ids.
  for (first, last) in [(7, 7), (0, 6)] {
    for n in first..=last { @enroll(n) }
    @assign()
  }

  wait(7 * day, jumps: 2)  // The server has no jobs, and every search repeats this wait.
}

// Household 1 gets the third Wednesday and a new contact. Household 0 stays postponed, so that its
// `back_on` can be corrected. Replies show `back_on`, so it's the same in each set-up.
fn Work.postpone_and_correct(self) {
  client = @interviewer.client
  offer_singly(@interviewer, [@date(15), @date(17), @date(18)])
  absence = json.object().put("date", @date(2)).put("back_on", march(16)).put("note", "Away")
  _ = client.post(@path(1, "postponement"), absence.finish())
  contact = json.object().put("address", "{@name} Road").put("members", [@name])
  _ = client.put(@path(1, "contact"), contact.finish())

  _ = postpone(client, @date(2), back_on: "2028-06-10", id: "{@name}-0")
  _ = @supervisor.put(@path(0, "back-on"), `{"back_on":"2027-06-10","note":"Typo"}`)
}

// Gives each route that reports on a diary or a visit one request that works.
fn Work.report_outcomes(self) {
  client = @interviewer.client
  report = json.object().put("date", @date(2)).put("note", "Phoned").finish()
  _ = client.post(@path(2, "refusal"), `{}`)
  _ = client.post(@path(3, "collection"), report)
  _ = @supervisor.post(@path(4, "collection"), report)
  _ = client.post(@path(7, "introduction"), report)
  _ = client.post(@path(7, "interviews/collection/miss"), report)
}

// Household 1's collection goes to the next day's slot.
fn Work.withdraw_booked_slot(self) { _ = withdraw(@interviewer, @date(17)) }

// A colleague who's booked with household 8, for the access test to dismiss.
fn Work.add_leaver(self) -> Person {
  leaver = add_interviewer(@supervisor, "{@name}-spare", @region)
  offer_singly(leaver, [@date(8), @date(10)])
  @enroll(8)
  @assign()
  leaver
}

// Household 1's collection moves again. Its old slot is still an option after the next set-up.
fn Work.move_collection(self) {
  offer_singly(@interviewer, [@date(19)])
  move = scenes.move_to(@date(16), @interviewer, @date(19), 10, note: "At work")
  _ = @interviewer.client.post(@path(1, "interviews/collection/move"), move)
  _ = @interviewer.client.get(@path(1, "interviews/collection/options"))
}

// Leaves the next batch household 9 to book, on the last Wednesday of spring.
fn Work.prepare_batch(self) {
  @enroll(9)
  offer_singly(@interviewer, ["05-25", "05-27"])
}

// Adds and removes a slot, a season and an account. These requests still work when they're
// replayed, after the search has moved the clock.
fn Work.add_and_remove(self) {
  offer_singly(@interviewer, ["2028-06-01"])
  _ = withdraw(@interviewer, "2028-06-01")
  _ = scenes.add_season(@supervisor, "trial", "2028-01-01", "2028-01-31")
  _ = @supervisor.delete("/seasons/trial")
  temp = add_interviewer(@supervisor, "{@name}-temp", @region).id
  _ = scenes.reset(@supervisor, temp, "another password")
  _ = @supervisor.delete("/staff/{temp}")
}

// The access test and the search both copy the requests that this sends, and act on what it leaves.
fn set_up_interviewer(name: Str) -> Customer {
  admin = log_in("admin")
  work = start_work(admin, name)
  work.book_first_week()
  work.postpone_and_correct()
  work.report_outcomes()
  work.withdraw_booked_slot()
  leaver = work.add_leaver()
  work.move_collection()
  work.prepare_batch()
  work.add_and_remove()
  Customer {
    people: [work.interviewer.client, leaver.client],
    staff: [admin, work.supervisor],
    staff_only: [
      "/staff/*",
      "POST /interviewers",
      "POST /supervisors",
      "POST DELETE /seasons/*",
      "/regions/:region/*",
      "/shortfalls",
      "POST /households",
      "DELETE /households/:id",
      "POST /households/:id/loss",
      "PUT /households/:id/back-on",
    ],
    leavers: [(leaver.client, work.supervisor.new_request("DELETE", "/staff/{leaver.id}", ""))],
  }
}

test "each route keeps interviewers apart, and out of supervisors' work" {
  set_time_limit(5m)
  access_test.run(with_spring, set_up_interviewer, [
    :shared("GET /regions"),
    :shared("GET /seasons"),
  ])
}

// A seed's search goes on for longer while some route has saved little, and takes over a minute
// here. All 128 seeds would take the gate 40 minutes, so slow/other_seeds.py tries the other 80.
const everyday_seeds = 48
type Seed = request_search.Seed where it < everyday_seeds

fn search(seed: request_search.Seed) { request_search.run(with_spring, seed, set_up_interviewer) }

test "no sequence of requests breaks a rule, or panics" (seed: Seed) {
  set_time_limit(20m)
  search(seed)
}

fn postpone_once(client: TestClient, id: Str) -> Reply {
  postpone(client.with_header("idempotency-key", id), "03-03", id: id)
}

test "whatever fails, an acknowledged postponement is kept, and a retry doesn't move it again" {
  with_survey((sue, ian) => {
    _ = scenes.set_targets(sue, [0, 0, 2, 0, 0, 0, 0])
    add_households(sue, 2)
    offer_slots(ian, ["03-02", "03-04"], hours: [10, 14])
    _ = scenes.assign(sue)
    offer_slots(ian, ["03-09", "03-11", "03-16", "03-18"], hours: [10, 14])

    ids = ["h1", "h2"]
    replies = simulate(() => tasks.map_index(2, i => postpone_once(ian.client, ids[i])))
    for at, id in ids {
      if replies[at].end is :status(200) {
        expect date_at(sue.get("/households/{id}"), "diary.date") == "03-10"
      }

      expect date_at(postpone_once(ian.client, id), "date") == "03-10"
      expect sue.get("/households/{id}").int_at("history.size") == 1
    }

    expect sue.get("/regions/north/coverage").int_at("days.2.booked") == 2
  })
}

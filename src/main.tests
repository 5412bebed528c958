// Tests of the whole server: who may use each route, generated requests, and failures.
import json
import tasks
import time
import server/access_test { Customer }
import server/request_search
import server/scenarios { Reply, TestClient, day, wait }
import ./samples { march }
import ./scenes {
  add_households, add_interviewer, date_at, log_in, offer_slots, postpone, with_server, with_survey,
  withdraw,
}

with scenarios

fn with_spring(scene: fn()) {
  with_server(() => {
    _ = scenes.add_season(log_in("admin"), "spring", "03-01", "05-31")
    scene()
  })
}

// The access test needs an offer of each size that it can repeat, so every offer has one slot.
fn offer_singly(interviewer: scenes.Person, dates: [Text], hours: [Int] = [10]) {
  for date in dates {
    for hour in hours { offer_slots(interviewer, [date], [hour]) }
  }
}

// What's kept apart is each interviewer's work. This one has a region to themselves, and takes its
// households through each outcome. Three are left overdue, so that a search can collect them.
fn set_up_interviewer(name: Str) -> Customer {
  admin = log_in("admin")
  supervisor = scenes.add_supervisor(admin, "{name}-supervisor").client
  region = "region-{name.size}-{name.bytes.sum(byte => Int(byte))}"  // Everyone may list regions.
  scenes.add_region(supervisor, region)
  _ = scenes.set_targets(supervisor, [0, 0, 8, 0, 0, 0, 0], region: region)

  // Each set-up takes a week, so it begins on a Monday. The diaries are for that Wednesday.
  monday = Int(time.date(Clock.now()).day)
  interviewer = add_interviewer(supervisor, name, region)
  client = interviewer.client
  offer_singly(interviewer, ["{march(monday + 1)}", "{march(monday + 3)}"], hours: [
    10, 11, 12, 13, 14, 15, 16, 17,
  ])

  // Replies show the seventh's times. It's booked alone, so that they're the same in each set-up
  // and aren't taken for ids.
  for (first, last) in [(7, 7), (0, 6)] {
    for n in first..=last { _ = scenes.add_household(supervisor, "{name}-{n}", region) }
    _ = supervisor.post("/regions/{region}/assignments", "")
  }

  wait(7 * day, jumps: 2)  // The server has no jobs, and every search repeats this wait.

  offer_singly(interviewer, [
    "{march(monday + 15)}",
    "{march(monday + 17)}",
    "{march(monday + 18)}",
  ])
  report = json.object().put("date", march(monday + 2)).put("note", "Phoned").finish()
  contact = json.object().put("address", "{name} Road").put("members", [name]).finish()

  // Replies show `back_on`, so it too is the same in each set-up.
  absence = json.object().put("date", march(monday + 2)).put("back_on", march(16))
  _ = client.post("/households/{name}-1/postponement", absence.put("note", "Away").finish())
  _ = client.put("/households/{name}-1/contact", contact)
  mistyped = json.object().put("date", march(monday + 2)).put("back_on", "2028-06-10")
  _ = client.post("/households/{name}-0/postponement", mistyped.finish())
  _ = supervisor.put("/households/{name}-0/back-on", `{"back_on":"2027-06-10","note":"Typo"}`)
  _ = client.post("/households/{name}-2/refusal", `{}`)
  _ = client.post("/households/{name}-3/collection", report)
  _ = supervisor.post("/households/{name}-4/collection", report)
  _ = client.post("/households/{name}-7/introduction", report)
  _ = client.post("/households/{name}-7/interviews/collection/miss", report)
  _ = withdraw(interviewer, "{march(monday + 17)}")

  spare = add_interviewer(supervisor, "{name}-spare", region)
  offer_singly(spare, ["{march(monday + 8)}", "{march(monday + 10)}"])
  _ = scenes.add_household(supervisor, "{name}-8", region)
  _ = supervisor.post("/regions/{region}/assignments", "")

  // The first household's collection moves, and its old slot is still an option after the next
  // set-up.
  offer_singly(interviewer, ["{march(monday + 19)}"])
  move =
    scenes.move_to("{march(monday + 16)}", interviewer, "{march(monday + 19)}", 10, note: "At work")
  _ = client.post("/households/{name}-1/interviews/collection/move", move)
  _ = client.get("/households/{name}-1/interviews/collection/options")

  // The next batch has one household to book, on the last Wednesday of spring.
  _ = scenes.add_household(supervisor, "{name}-9", region)
  offer_singly(interviewer, ["05-25", "05-27"])

  // These still work when they're replayed, after the search has moved the clock.
  offer_singly(interviewer, ["2028-06-01"])
  _ = withdraw(interviewer, "2028-06-01")
  _ = scenes.add_season(supervisor, "trial", "2028-01-01", "2028-01-31")
  _ = supervisor.delete("/seasons/trial")
  temp = add_interviewer(supervisor, "{name}-temp", region).id
  _ = supervisor.put("/staff/{temp}/password", `{"password":"another password"}`)
  _ = supervisor.delete("/staff/{temp}")
  Customer {
    people: [client, spare.client],
    staff: [admin, supervisor],
    staff_only: [
      "/staff/*",
      "POST /interviewers",
      "POST /supervisors",
      "POST DELETE /seasons/*",
      "/regions/:region/*",
      "/shortfalls",
      "POST /households",
      "DELETE /households/:id",
      "POST /households/:id/loss",
      "PUT /households/:id/back-on",
    ],
    leavers: [(spare.client, supervisor.new_request("DELETE", "/staff/{spare.id}", ""))],
  }
}

test "each route keeps interviewers apart, and out of supervisors' work" {
  set_time_limit(5m)
  access_test.run(with_spring, set_up_interviewer, [
    :shared("GET /regions"),
    :shared("GET /seasons"),
  ])
}

// A seed's search goes on for longer while some route has saved little, and takes over a minute
// here. All 128 seeds would take the gate 40 minutes, so slow/other_seeds.py tries the other 80.
const everyday_seeds = 48
type Seed = request_search.Seed where it < everyday_seeds

fn search(seed: request_search.Seed) { request_search.run(with_spring, seed, set_up_interviewer) }

test "no sequence of requests breaks a rule, or panics" (seed: Seed) {
  set_time_limit(20m)
  search(seed)
}

fn postpone_once(client: TestClient, id: Str) -> Reply {
  postpone(client.with_header("idempotency-key", id), "03-03", id: id)
}

test "whatever fails, an acknowledged postponement is kept, and a retry doesn't move it again" {
  with_survey((sue, ian) => {
    _ = scenes.set_targets(sue, [0, 0, 2, 0, 0, 0, 0])
    add_households(sue, 2)
    offer_slots(ian, ["03-02", "03-04"], hours: [10, 14])
    _ = scenes.assign(sue)
    offer_slots(ian, ["03-09", "03-11", "03-16", "03-18"], hours: [10, 14])

    ids = ["h1", "h2"]
    replies = simulate(() => tasks.map_index(2, i => postpone_once(ian.client, ids[i])))
    for at, id in ids {
      if replies[at].end is :status(200) {
        expect date_at(sue.get("/households/{id}"), "diary.date") == "03-10"
      }

      expect date_at(postpone_once(ian.client, id), "date") == "03-10"
      expect sue.get("/households/{id}").int_at("history.size") == 1
    }

    expect sue.get("/regions/north/coverage").int_at("days.2.booked") == 2
  })
}

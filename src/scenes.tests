// Steps for the tests that run the real server on a simulated network, disk and clock. That clock
// starts on Monday 2027-03-01, just after 09:00 UTC.
import json
import server/scenarios { Reply, TestClient, anonymous, as_user }
import ./calendar { Weekday }
import ./main

pub fn with_server(scene: fn()) {
  scenarios.run(main.main, settings: ["ADMIN_NAME=admin", "ADMIN_PASSWORD=admin password"], scene)
}

pub fn log_in(name: Str) -> TestClient {
  as_user(name)
    .with_login(anonymous().post("/login", "name={name}&password={name}+password", :form))
}

// A refusal's status and code, as in "409 taken".
pub fn refusal(reply: Reply) -> Text { "{reply.status()} {reply.text_at("error")}" }

pub fn add_region(supervisor: TestClient, name: Str, time_zone: Str = "UTC") {
  expect supervisor.put("/regions/{name}", "\{\"time_zone\":\"{time_zone}\"}").status() == 200
}

// Someone who has an account, and is signed in.
pub data Person { id: Text, client: TestClient }

pub fn add_supervisor(admin: TestClient, name: Str) -> Person {
  body = json.object().put("name", name).put("password", "{name} password")
  id = admin.post("/supervisors", body.finish()).text_at("id")
  Person { id, client: log_in(name) }
}

pub fn add_interviewer(supervisor: TestClient, name: Str, region: Str = "north") -> Person {
  body = json.object().put("name", name).put("password", "{name} password").put("region", region)
  id = supervisor.post("/interviewers", body.finish()).text_at("id")
  Person { id, client: log_in(name) }
}

pub fn add_season(supervisor: TestClient, name: Str, first: Str, last: Str) -> Reply {
  body = json.object().put("name", name).put("first", first).put("last", last)
  supervisor.post("/seasons", body.finish())
}

// The counts begin with Monday's.
pub fn set_targets(
  supervisor: TestClient,
  counts: [Int; 7],
  season: Str = "spring",
  region: Str = "north",
) -> Reply {
  var body = json.object()
  for at, weekday in Weekday.all { body = body.put(weekday.name, counts[at]) }
  supervisor.put("/regions/{region}/targets/{season}", body.finish())
}

pub fn add_household(supervisor: TestClient, id: Str, region: Str = "north") -> Reply {
  body = json.object().put("id", id).put("region", region).put("address", "{id} Mill Lane")
  supervisor.post("/households", body.put("members", ["Ada", "Ben"]).finish())
}

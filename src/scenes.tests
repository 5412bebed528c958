// Steps for the tests that run the real server on a simulated network, disk and clock. That clock
// starts on Monday 2027-03-01, just after 09:00 UTC. Every step takes and returns dates as month
// and day, as in "03-10", and a date outside 2027 in full.
import json { Json }
import time { Date }
import server/scenarios { Reply, TestClient, anonymous, as_user, wait }
import ./calendar { Weekday }
import ./main
import ./samples { at, date_of, short }

pub fn with_server(scene: fn()) {
  scenarios.run(main.main, settings: ["ADMIN_NAME=admin", "ADMIN_PASSWORD=admin password"], scene)
}

// Unless it's given, an account's password is its name and " password".
pub fn try_login(name: Str, password: Str? = none) -> Reply {
  body = json.object().put("name", name).put("password", password else "{name} password")
  anonymous().post("/login", body.finish())
}

pub fn log_in(name: Str, password: Str? = none) -> TestClient {
  as_user(name).with_login(try_login(name, password))
}

pub fn id_of(name: Str) -> Text { try_login(name).text_at("id") }

// A refusal's status and code, as in "409 taken".
pub fn refusal(reply: Reply) -> Text { "{reply.status()} {reply.text_at("error")}" }

pub fn add_region(supervisor: TestClient, name: Str, time_zone: Str = "UTC") {
  expect supervisor.put("/regions/{name}", "\{\"time_zone\":\"{time_zone}\"}").status() == 200
}

// Someone who has an account, and is signed in.
pub data Person { id: Text, client: TestClient }

pub fn add_supervisor(admin: TestClient, name: Str) -> Person {
  body = json.object().put("name", name).put("password", "{name} password")
  id = admin.post("/supervisors", body.finish()).text_at("id")
  Person { id, client: log_in(name) }
}

pub fn add_interviewer(supervisor: TestClient, name: Str, region: Str = "north") -> Person {
  body = json.object().put("name", name).put("password", "{name} password").put("region", region)
  id = supervisor.post("/interviewers", body.finish()).text_at("id")
  Person { id, client: log_in(name) }
}

pub fn is_signed_in(client: TestClient) -> Bool {
  status = client.get("/regions").status()
  expect status == 200 or status == 401
  status == 200
}

pub fn reset(by: TestClient, id: Str, password: Str) -> Reply {
  by.put("/staff/{id}/password", json.object().put("password", password).finish())
}

pub fn needs_password(dismissal: Reply) -> List<Text> {
  json.decode<List<Text>>(dismissal.json_at("needs_password"))
}

pub fn add_season(supervisor: TestClient, name: Str, first: Str, last: Str) -> Reply {
  body = json.object().put("name", name).put("first", date_of(first)).put("last", date_of(last))
  supervisor.post("/seasons", body.finish())
}

// The counts begin with Monday's.
pub fn set_targets(
  supervisor: TestClient,
  counts: [Int; 7],
  season: Str = "spring",
  region: Str = "north",
) -> Reply {
  var body = json.object()
  for at, weekday in Weekday.all { body = body.put(weekday.name, counts[at]) }
  supervisor.put("/regions/{region}/targets/{season}", body.finish())
}

pub fn add_household(supervisor: TestClient, id: Str, region: Str = "north") -> Reply {
  body = json.object().put("id", id).put("region", region).put("address", "{id} Mill Lane")
  supervisor.post("/households", body.put("members", ["Ada", "Ben"]).finish())
}

// Enrolls h1, h2 and so on.
pub fn add_households(supervisor: TestClient, count: Int) {
  for n in 1..=count { expect add_household(supervisor, "h{n}").status() == 201 }
}

pub data OfferedSlot is Json { date: Date, starts: Text, ends: Text }

pub fn slot(date: Str, starts: Str, ends: Str) -> OfferedSlot {
  OfferedSlot { date: date_of(date), starts, ends }
}

pub fn send_offer(interviewer: Person, slots: [OfferedSlot]) -> Reply {
  body = json.object().put("slots", slots).finish()
  interviewer.client.post("/interviewers/{interviewer.id}/slots", body)
}

// Offers an hour's slot at each of these hours, on each of these dates, and expects that to work.
pub fn offer_slots(interviewer: Person, dates: [Text], hours: [Int] = [10]) {
  slots = dates.flat_map(date => hours.map(hour => slot(date, "{at(hour)}", "{at(hour + 1)}")))
  expect send_offer(interviewer, slots).status() == 204
}

pub fn every_date(first: Str, last: Str) -> List<Text> {
  date_of(first).through(date_of(last)).map(date => short("{date}"))
}

pub fn assign(supervisor: TestClient, query: Str = "") -> Reply {
  supervisor.post("/regions/north/assignments{query}", "")
}

// Gives the scene the admin and the supervisor Sue.
pub fn with_sue(scene: fn(TestClient, Person)) {
  with_server(() => {
    admin = log_in("admin")
    add_region(admin, "north")
    scene(admin, add_supervisor(admin, "sue"))
  })
}

// Gives the scene the supervisor Sue and the interviewer Ian, who has no slots yet. The north wants
// one diary for each weekday of a spring that runs from March 1 to 28.
pub fn with_survey(scene: fn(TestClient, Person)) {
  with_server(() => {
    sue = add_supervisor(log_in("admin"), "sue").client
    add_region(sue, "north")
    expect add_season(sue, "spring", "03-01", "03-28").status() == 201
    expect set_targets(sue, [1; 7]).status() == 200
    scene(sue, add_interviewer(sue, "ian"))
  })
}

// Waits until this time in UTC, or just after it.
pub fn wait_until(date: Str, hour: Int = 9, minute: Int = 0) {
  left = date_of(date).at(at(hour)) + 1m * minute - Clock.now()
  wait(left + 1ms)  // A long wait drops any fraction of a millisecond.
}

// The body of a request about a diary on this date.
pub fn dated(date: Str) -> Text { json.object().put("date", date_of(date)).finish() }

// The body of a request to move an interview of the diary on `diary_date` to this slot.
pub fn move_to(diary_date: Str, interviewer: Person, date: Str, hour: Int, note: Str = "") -> Text {
  chosen = json.object().put("interviewer", interviewer.id).put("date", date_of(date))
  body =
    json.object().put("date", date_of(diary_date)).object("slot", chosen.put("starts", at(hour)))
  if note.is_empty() { body.finish() } else { body.put("note", note).finish() }
}

// Postpones the diary that's booked for this date.
pub fn postpone(client: TestClient, date: Str, back_on: Str? = none, id: Str = "h1") -> Reply {
  var body = json.object().put("date", date_of(date))
  if back_on is some(back) { body = body.put("back_on", date_of(back)) }
  client.post("/households/{id}/postponement", body.finish())
}

pub fn withdraw(interviewer: Person, date: Str, hour: Int = 10) -> Reply {
  interviewer.client.delete(
    "/interviewers/{interviewer.id}/slots/{date_of(date)}/{hour.zero_pad(2)}:00"
  )
}

// A field of a reply that's a date.
pub fn date_at(reply: Reply, path: Str) -> Text { short(reply.text_at(path)) }

// A diary's status and whichever dates it has, as in "booked 03-23 03-24 03-25, back 03-22".
pub fn summary(diary_json: Str) -> Text {
  diary = json.parse(diary_json)
  var text = Text(diary.at("status").text())
  for date in [
    diary.at("introduction").at("date"),
    diary.at("date"),
    diary.at("collection").at("date"),
  ] {
    if date.opt_text() is some(shown) { text += " {short(shown)}" }
  }

  if diary_json.contains("back_on") { text += ", back {short(diary.at("back_on").text())}" }

  text
}

// The summary of a household's diary.
pub fn diary_of(client: TestClient, id: Str = "h1") -> Text {
  summary(client.get("/households/{id}").json_at("diary"))
}

// Each entry in a household's history, with any note, as in "postponement 03-10: In hospital".
pub fn history(client: TestClient, id: Str = "h1") -> List<Text> {
  shown = client.get("/households/{id}")
  List.filled_by(shown.int_at("history.size"), i => {
    entry = "{shown.text_at("history.{i}.outcome")} {date_at(shown, "history.{i}.date")}"
    note = shown.text_at("history.{i}.note")
    if note.is_empty() { entry } else { "{entry}: {note}" }
  })
}

// Gives the scene Sue, Ian and Ivy, and a spring that runs to May 30. It has no targets or slots.
pub fn with_team(scene: fn(TestClient, Person, Person)) {
  with_server(() => {
    sue = add_supervisor(log_in("admin"), "sue").client
    add_region(sue, "north")
    expect add_season(sue, "spring", "03-01", "05-30").status() == 201
    scene(sue, add_interviewer(sue, "ian"), add_interviewer(sue, "ivy"))
  })
}

// The same, but spring wants one Wednesday, which is h1's diary on March 10. Its interviews are
// Ian's, at 17:00 on the 9th and the 11th. No slot is free.
pub fn with_first_booking(scene: fn(TestClient, Person, Person)) {
  with_team((sue, ian, ivy) => {
    expect set_targets(sue, [0, 0, 1, 0, 0, 0, 0]).status() == 200
    add_households(sue, 1)
    offer_slots(ian, ["03-09", "03-11"], hours: [17])
    expect date_at(assign(sue), "assigned.0.diary.date") == "03-10"
    scene(sue, ian, ivy)
  })
}

// The same, but Ian is also free at 17:00 on the 2nd, 5th, 10th, 13th, 16th and 18th, and Ivy is at
// 10:00 on the 5th and the 12th.
pub fn with_visits(scene: fn(TestClient, Person, Person)) {
  with_first_booking((sue, ian, ivy) => {
    offer_slots(ian, ["03-02", "03-05", "03-10", "03-13", "03-16", "03-18"], hours: [17])
    offer_slots(ivy, ["03-05", "03-12"])
    scene(sue, ian, ivy)
  })
}

// What becomes of the passwords that a supervisor set, once they're dismissed.
import json
import server/scenarios { Reply, TestClient, anonymous, kill, start }
import ./scenes { Person, add_interviewer, add_supervisor, log_in }

with scenarios

// Gives the scene the admin and the supervisor Sue.
fn with_sue(scene: fn(TestClient, Person)) {
  scenes.with_server(() => {
    admin = log_in("admin")
    scenes.add_region(admin, "north")
    scene(admin, add_supervisor(admin, "sue"))
  })
}

fn try_login(name: Str, password: Str) -> Reply {
  anonymous().post("/login", json.object().put("name", name).put("password", password).finish())
}

fn session(name: Str, password: Str) -> TestClient {
  scenarios.as_user(name).with_login(try_login(name, password))
}

fn is_signed_in(client: TestClient) -> Bool {
  status = client.get("/regions").status()
  expect status == 200 or status == 401
  status == 200
}

fn reset(by: TestClient, id: Str, password: Str) -> Reply {
  by.put("/staff/{id}/password", json.object().put("password", password).finish())
}

fn change(owner: TestClient, from: Str, to: Str) -> Reply {
  owner.put("/me/password", json.object().put("old_password", from).put("password", to).finish())
}

fn needs_password(dismissal: Reply) -> List<Text> {
  json.decode<List<Text>>(dismissal.json_at("needs_password"))
}

test "a dismissal stops just the passwords that the supervisor set and that are still in use" {
  with_sue((admin, sue) => {
    [ian, ivy, ida] = ["ian", "ivy", "ida"].map(name => add_interviewer(sue.client, name)) else {
      panic("there are three")
    }

    ike = add_interviewer(admin, "ike")
    expect change(ivy.client, "ivy password", "ivy's own").status() == 200
    expect reset(admin, ida.id, "from the admin").status() == 204
    expect reset(sue.client, ike.id, "set by sue").status() == 204
    logins = [
      ("ian", "ian password"),
      ("ivy", "ivy's own"),
      ("ida", "from the admin"),
      ("ike", "set by sue"),
    ]
    clients = logins.map(((name, password)) => session(name, password))
    if each(false, true) {
      kill()
      start([])
    }

    dismissal = admin.delete("/staff/{sue.id}")
    expect clients.map(client => is_signed_in(client)) == [false, true, true, false]
    expect logins.map(((name, password)) => try_login(name, password).status())
      == [401, 200, 200, 401]
    expect try_login("ian", "ian password").body == try_login("ivy", "a wrong guess").body
    expect needs_password(dismissal) == [ian.id, ike.id].sorted()
  })
}

test "an interviewer whose password is stopped keeps their work, and is let in by a new one" {
  with_sue((admin, sue) => {
    _ = scenes.add_season(admin, "spring", "2027-03-01", "2027-03-28")
    _ = scenes.set_targets(admin, [1; 7])
    scenes.add_households(admin, 1)
    ian = add_interviewer(sue.client, "ian")
    scenes.offer_slots(ian, [8, 10, 20])
    expect scenes.assign(admin).int_at("assigned.size") == 1
    paths = ["/households/h1", "/interviewers/{ian.id}/slots"]
    before = paths.map(path => admin.get(path).body)

    expect admin.delete("/staff/{sue.id}").status() == 200
    expect ian.client.get("/households/h1").status() == 401
    expect paths.map(path => admin.get(path).body) == before
    expect admin.get("/staff")
      .contains(`"name":"ian","role":"interviewer","region":"north","has_left":false`)

    expect reset(add_supervisor(admin, "sam").client, ian.id, "set by sam").status() == 204
    expect session("ian", "set by sam").get("/households/h1").body == before[0]
    expect needs_password(admin.delete("/staff/{sue.id}")).is_empty()
    expect try_login("ian", "set by sam").status() == 200
  })
}

test "someone who has left doesn't need a password" {
  with_sue((admin, sue) => {
    ian = add_interviewer(sue.client, "ian")
    expect needs_password(sue.client.delete("/staff/{ian.id}")).is_empty()
    expect needs_password(admin.delete("/staff/{sue.id}")).is_empty()
  })
}

test "a password that's changed to itself is still the supervisor's" {
  with_sue((admin, sue) => {
    ian = add_interviewer(admin, "ian")
    expect reset(sue.client, ian.id, "caf\u{e9} au lait").status() == 204

    // Signing in takes these two spellings of the accent for the same.
    again = each("caf\u{e9} au lait", "cafe\u{301} au lait")
    expect change(session("ian", again), "caf\u{e9} au lait", again).status() == 200
    dismissal = admin.delete("/staff/{sue.id}")
    expect try_login("ian", again).status() == 401
    expect needs_password(dismissal) == [ian.id]
  })
}

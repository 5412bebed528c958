// What becomes of the passwords that a supervisor or an admin set, once they're dismissed.
import json
import tasks
import server/scenarios { Reply, TestClient, as_user, kill, start }
import ./scenes {
  Person, add_interviewer, add_supervisor, is_signed_in, log_in, needs_password, reset, try_login,
  with_sue,
}

with scenarios

fn change(owner: TestClient, from: Str, to: Str) -> Reply {
  owner.put("/me/password", json.object().put("old_password", from).put("password", to).finish())
}

test "a dismissal stops just the passwords that the supervisor set and that are still in use" {
  with_sue((admin, sue) => {
    [ian, ivy, ida] = ["ian", "ivy", "ida"].map(name => add_interviewer(sue.client, name)) else {
      panic("there are three")
    }

    ike = add_interviewer(admin, "ike")
    expect change(ivy.client, "ivy password", "ivy's own").status() == 200
    expect reset(admin, ida.id, "from the admin").status() == 204
    expect reset(sue.client, ike.id, "set by sue").status() == 204
    logins = [
      ("ian", "ian password"),
      ("ivy", "ivy's own"),
      ("ida", "from the admin"),
      ("ike", "set by sue"),
    ]
    clients = logins.map(((name, password)) => log_in(name, password))
    if each(false, true) {
      kill()
      start([])
    }

    dismissal = admin.delete("/staff/{sue.id}")
    expect clients.map(client => is_signed_in(client)) == [false, true, true, false]
    expect logins.map(((name, password)) => try_login(name, password).status())
      == [401, 200, 200, 401]
    expect try_login("ian").body == try_login("ivy", "a wrong guess").body
    expect needs_password(dismissal) == [ian.id, ike.id].sorted()
  })
}

test "an interviewer whose password is stopped keeps their work, and is let in by a new one" {
  with_sue((admin, sue) => {
    _ = scenes.add_season(admin, "spring", "03-01", "03-28")
    _ = scenes.set_targets(admin, [1; 7])
    scenes.add_households(admin, 1)
    ian = add_interviewer(sue.client, "ian")
    scenes.offer_slots(ian, ["03-08", "03-10", "03-20"])
    expect scenes.assign(admin).int_at("assigned.size") == 1
    paths = ["/households/h1", "/interviewers/{ian.id}/slots"]
    before = paths.map(path => admin.get(path).body)

    expect admin.delete("/staff/{sue.id}").status() == 200
    expect ian.client.get("/households/h1").status() == 401
    expect paths.map(path => admin.get(path).body) == before
    expect admin.get("/staff")
      .contains(`"name":"ian","role":"interviewer","region":"north","has_left":false`)

    expect reset(add_supervisor(admin, "sam").client, ian.id, "set by sam").status() == 204
    expect log_in("ian", "set by sam").get("/households/h1").body == before[0]
    expect needs_password(admin.delete("/staff/{sue.id}")).is_empty()
    expect try_login("ian", "set by sam").status() == 200
  })
}

test "a dismissal doesn't list someone who has left as needing a password" {
  with_sue((admin, sue) => {
    ian = add_interviewer(sue.client, "ian")
    expect needs_password(sue.client.delete("/staff/{ian.id}")).is_empty()
    expect needs_password(admin.delete("/staff/{sue.id}")).is_empty()
    expect try_login("ian").status() == 401
  })
}

test "a password that's changed to itself is still the supervisor's" {
  with_sue((admin, sue) => {
    ian = add_interviewer(admin, "ian")
    expect reset(sue.client, ian.id, "caf\u{e9} au lait").status() == 204

    // Signing in takes these two spellings of the accent for the same.
    again = each("caf\u{e9} au lait", "cafe\u{301} au lait")
    expect change(log_in("ian", again), "caf\u{e9} au lait", again).status() == 200
    dismissal = admin.delete("/staff/{sue.id}")
    expect try_login("ian", again).status() == 401
    expect needs_password(dismissal) == [ian.id]
  })
}

type Boss = Int where 0 <= it <= 2  // Sue, Sam or the admin
type Supervisor = Int where 0 <= it <= 1
type Who = Int where 0 <= it <= 2

type Step =
  | reset(Boss, Who)
  | change(Who)
  | change_to_itself(Who)
  | interviewer_leaves(Who)
  | supervisor_leaves(Supervisor)
  | crash

type Steps = List<Step> where it.size <= 8

// What the test knows of an interviewer. Nobody has set a password that its owner chose.
data Account {
  name: Text,
  id: Text,
  password: Text,
  client: TestClient,
  set_by: Boss?,
  has_left: Bool = false,
}

// `leavers` are the supervisors who have been dismissed.
fn Account.works(self, leavers: [Boss]) -> Bool {
  not @has_left and not (@set_by is some(boss) and leavers.has(boss))
}

test "just those whose password no leaver set can sign in, or stay signed in" (
  added_by: [Boss; 3],
  steps: Steps,
) {
  set_time_limit(2m)
  with_sue((admin, sue) => {
    bosses = [sue, add_supervisor(admin, "sam"), Person { id: "", client: admin }]
    var leavers = List<Boss>(), accounts = List<Account>()
    for at, name in ["ian", "ivy", "ida"] {
      Person { id, client } = add_interviewer(bosses[added_by[at]].client, name)
      accounts.push(Account { name, id, password: "{name} password", client, set_by: added_by[at] })
    }

    ending: List<Step> = [:supervisor_leaves(0), :supervisor_leaves(1)]
    for number, step in steps + ending {
      fresh = "set in step {number}"
      match step {
        :reset(boss, who) => if not leavers.has(boss) {
          edit account = accounts[who]
          expect reset(bosses[boss].client, account.id, fresh).status() == 204
          account = Account { ..account, password: fresh, set_by: boss }
          if not account.has_left { account.client = log_in(account.name, fresh) }
        }
        :change(who) | :change_to_itself(who) => if accounts[who].works(leavers) {
          edit account = accounts[who]
          password = if step is :change(_) { fresh } else { account.password }
          reply = change(account.client, account.password, password)
          account.client = as_user(account.name).with_login(reply)
          if step is :change(_) {
            account = Account { ..account, password: fresh, set_by: none }
          }
        }
        :interviewer_leaves(who) => {
          expect needs_password(admin.delete("/staff/{accounts[who].id}")).is_empty()
          accounts[who].has_left = true
        }
        :supervisor_leaves(boss) => {
          stopped = accounts.filter(it => it.works(leavers) and it.set_by == some(Boss(boss)))
          dismissal = admin.delete("/staff/{bosses[boss].id}")
          leavers.push(boss)
          for it in accounts {
            expect is_signed_in(it.client) == it.works(leavers)
            expect (try_login(it.name, it.password).status() == 200) == it.works(leavers)
          }

          expect needs_password(dismissal) == stopped.map(it => it.id).sorted()
        }
        :crash => {
          kill()
          start([])
        }
      }
    }
  })
}

test "a supervisor who acts as they're dismissed is left no way in" {
  with_sue((admin, sue) => {
    _ = add_interviewer(sue.client, "ian")
    ivy = add_interviewer(admin, "ivy")
    ida = `{"name":"ida","password":"ida password","region":"north"}`
    (login, _, _, dismissal) = simulate(
      only: [],
      () => tasks.all(
        () => try_login("ian"),
        () => reset(sue.client, ivy.id, "set by sue"),
        () => sue.client.post("/interviewers", ida),
        () => admin.delete("/staff/{sue.id}"),
      ),
    )

    expect dismissal.status() == 200
    expect login.status() != 200 or not is_signed_in(as_user("ian").with_login(login))
    for (name, password) in [
      ("ian", "ian password"),
      ("ivy", "set by sue"),
      ("ida", "ida password"),
    ] {
      expect try_login(name, password).status() == 401
    }
  })
}

test "a password that's changed during a dismissal is either changed or stopped" {
  with_sue((admin, sue) => {
    ian = add_interviewer(sue.client, "ian")
    (changed, dismissal) = simulate(
      only: [],
      () => tasks.all(
        () => change(ian.client, "ian password", "ian's own"),
        () => admin.delete("/staff/{sue.id}"),
      ),
    )

    is_stopped = needs_password(dismissal) == [ian.id]
    expect (changed.status() == 200) != is_stopped
    expect try_login("ian", "ian's own").status() == if is_stopped { 401 } else { 200 }
    expect try_login("ian").status() == 401
  })
}

test "whatever fails, a supervisor's passwords stop just if they're dismissed" {
  with_sue((admin, sue) => {
    ian = add_interviewer(sue.client, "ian")
    dismissal = simulate(() => admin.delete("/staff/{sue.id}"))
    has_left = admin.get("/staff").contains(`"name":"sue","role":"supervisor","has_left":true`)
    expect has_left or dismissal.end is not :status(200)
    expect is_signed_in(ian.client) != has_left
    expect try_login("ian").status() == if has_left { 401 } else { 200 }
  })
}

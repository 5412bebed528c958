import server/scenarios { anonymous, start }
import ./scenes {
  add_region, is_signed_in, log_in, needs_password, refusal, reset, try_login, with_server,
  with_sue,
}

with scenarios

test "the admin adds supervisors, and they add interviewers to a region" {
  with_server(() => {
    admin = log_in("admin")
    sue = scenes.add_supervisor(admin, "sue").client
    add_region(sue, "north")
    ian = scenes.add_interviewer(sue, "ian").client

    staff = sue.get("/staff")
    expect staff.int_at("staff.size") == 3
    expect staff.contains(`"name":"sue","role":"supervisor","has_left":false`)
    expect staff.contains(`"name":"ian","role":"interviewer","region":"north"`)

    eve = `{"name":"eve","password":"eve password"}`
    expect sue.post("/supervisors", eve).status() == 403
    expect ian.post("/supervisors", eve).status() == 403
    expect ian.put("/regions/south", `{"time_zone":"UTC"}`).status() == 403

    nowhere = sue.post("/interviewers", `{"name":"eve","password":"eve password","region":"east"}`)
    expect nowhere.status() == 400 and nowhere.text_at("field") == "region"
    again = sue.post("/interviewers", `{"name":"ian","password":"eve password","region":"north"}`)
    expect refusal(again) == "409 taken"
  })
}

test "someone who is dismissed is locked out at once, but only by a higher role" {
  with_server(() => {
    admin = log_in("admin")
    add_region(admin, "north")
    (sue, sam) = (scenes.add_supervisor(admin, "sue"), scenes.add_supervisor(admin, "sam"))
    ian = scenes.add_interviewer(admin, "ian")

    expect refusal(sue.client.delete("/staff/{sam.id}")) == "403 outranked"
    expect sue.client.delete("/staff/nobody").status() == 404
    expect sue.client.delete("/staff/{ian.id}").status() == 200
    expect ian.client.get("/regions").status() == 401
    expect sue.client.get("/staff").contains(`"name":"ian","role":"interviewer","has_left":true`)
    expect try_login("ian").status() == 403
  })
}

test "a password is changed by its owner, or reset by a higher role" {
  with_server(() => {
    admin = log_in("admin")
    (sue, sam) = (scenes.add_supervisor(admin, "sue"), scenes.add_supervisor(admin, "sam"))
    change = `{"old_password":"sue password","password":"something private"}`
    expect sue.client.put("/me/password", change).status() == 200
    expect try_login("sue").status() == 401

    expect refusal(reset(sam.client, sue.id, "sue password")) == "403 outranked"
    expect reset(admin, sue.id, "sue password").status() == 204
    expect log_in("sue").get("/staff").status() == 200
  })
}

test "signing in takes a form, as well as JSON" {
  with_server(() => {
    expect anonymous().post("/login", "name=admin&password=a+wrong+guess", :form).status() == 401
    reply = anonymous().post("/login", "name=admin&password=admin+password", :form)
    expect scenarios.as_user("admin").with_login(reply).get("/staff").status() == 200
  })
}

test "a token stops working once it has logged out" {
  with_server(() => {
    admin = log_in("admin")
    expect admin.post("/logout", "").status() == 204
    expect admin.get("/regions").status() == 401
  })
}

// Starts the server again with this `ADMIN_NAME`.
fn start_with_admin(name: Str) {
  start(["ADMIN_NAME={name}", "ADMIN_PASSWORD={name} password"])
}

test "an admin is replaced by starting the server with another, who can then lock them out" {
  with_sue((ann, sue) => {
    start_with_admin("bea")
    (bea, ann_id, bea_id) = (log_in("bea"), scenes.id_of("admin"), scenes.id_of("bea"))
    for name in ["admin", "bea"] {
      expect bea.get("/staff").contains("\"name\":\"{name}\",\"role\":\"admin\"")
    }

    for admin in [ann, bea] {
      expect refusal(admin.delete("/staff/{bea_id}")) == "403 outranked"
      expect refusal(reset(admin, bea_id, "taken over")) == "403 outranked"
    }

    expect reset(bea, ann_id, "set by bea").status() == 204
    again = log_in("admin", "set by bea")
    expect is_signed_in(again) and not is_signed_in(ann)
    expect needs_password(bea.delete("/staff/{ann_id}")) == [sue.id]
    expect not is_signed_in(again) and not is_signed_in(sue.client)

    start_with_admin("admin")
    expect try_login("admin").status() == 401
    expect try_login("admin", "set by bea").status() == 403
    expect bea.get("/staff").int_at("staff.size") == 3
  })
}

test "starting the server with a supervisor's name changes neither her password nor her role" {
  with_sue((admin, _) => {
    before = admin.get("/staff").body
    start(["ADMIN_NAME=sue", "ADMIN_PASSWORD=another password"])
    expect try_login("sue", "another password").status() == 401
    expect try_login("sue").status() == 200
    expect admin.get("/staff").body == before
    expect before.contains(`"name":"sue","role":"supervisor"`)
  })
}

type Admin = Int where 0 <= it <= 3
type AdminStep = start_with(Admin) | reset(Admin, Admin) | dismiss(Admin, Admin)
type AdminSteps = List<AdminStep> where it.size <= 10

test "an admin can lock out just the admins before them, in whatever order they come and go" (
  steps: AdminSteps,
) {
  set_time_limit(2m)
  names = ["admin", "bea", "abe", "cat"]

  // Drawn steps seldom name two admins who are both there, so at the end the last one tries all.
  var ending = List<AdminStep>()
  for n in 0..4 { ending.push(:start_with(n)) }
  for other in 0..4 {
    ending += [:reset(other, 3), :reset(3, other), :dismiss(3, other)]
  }

  with_server(() => {
    // These are in order of joining, and a reset or a dismissal names two of their positions.
    var joined: List<Text> = ["admin"], ids: List<Text> = [scenes.id_of("admin")]
    var setters = Map<Int, Int>(), leavers = Set<Int>()
    for step in steps + ending {
      works = List.filled_by(joined.size, at => {
        not leavers.has(at) and not (setters.get(at) is some(setter) and leavers.has(setter))
      })

      expect joined.map(name => try_login(name).status() == 200) == works
      match step {
        :start_with(n) => {
          start_with_admin(names[n])
          if joined.has(names[n]) { continue }
          joined.push(names[n])
          ids.push(scenes.id_of(names[n]))
        }
        :reset(by, other) | :dismiss(by, other) => {
          if max(by, other) >= joined.size or not works[by] { continue }
          (caller, password) = (log_in(joined[by]), "{joined[other]} password")
          reply = if step is :reset(_, _) {
            reset(caller, ids[other], password)
          } else {
            caller.delete("/staff/{ids[other]}")
          }

          if by <= other {
            expect refusal(reply) == "403 outranked"
          } else if step is :reset(_, _) {
            expect reply.status() == 204
            setters[other] = by
          } else {
            expect reply.status() == 200
            leavers.add(other)
          }
        }
      }
    }
  })
}

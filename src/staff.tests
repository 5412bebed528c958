import server/scenarios { anonymous }
import ./scenes { add_region, log_in, refusal, try_login, with_server }

with scenarios

test "the admin adds supervisors, and they add interviewers to a region" {
  with_server(() => {
    admin = log_in("admin")
    sue = scenes.add_supervisor(admin, "sue").client
    add_region(sue, "north")
    ian = scenes.add_interviewer(sue, "ian").client

    staff = sue.get("/staff")
    expect staff.int_at("staff.size") == 3
    expect staff.contains(`"name":"sue","role":"supervisor","has_left":false`)
    expect staff.contains(`"name":"ian","role":"interviewer","region":"north"`)

    eve = `{"name":"eve","password":"eve password"}`
    expect sue.post("/supervisors", eve).status() == 403
    expect ian.post("/supervisors", eve).status() == 403
    expect ian.put("/regions/south", `{"time_zone":"UTC"}`).status() == 403

    nowhere = sue.post("/interviewers", `{"name":"eve","password":"eve password","region":"east"}`)
    expect nowhere.status() == 400 and nowhere.text_at("field") == "region"
    again = sue.post("/interviewers", `{"name":"ian","password":"eve password","region":"north"}`)
    expect refusal(again) == "409 taken"
  })
}

test "someone who is dismissed is locked out at once, but only by a higher role" {
  with_server(() => {
    admin = log_in("admin")
    add_region(admin, "north")
    (sue, sam) = (scenes.add_supervisor(admin, "sue"), scenes.add_supervisor(admin, "sam"))
    ian = scenes.add_interviewer(admin, "ian")

    expect refusal(sue.client.delete("/staff/{sam.id}")) == "403 outranked"
    expect sue.client.delete("/staff/nobody").status() == 404
    expect sue.client.delete("/staff/{ian.id}").status() == 200
    expect ian.client.get("/regions").status() == 401
    expect sue.client.get("/staff").contains(`"name":"ian","role":"interviewer","has_left":true`)
    expect try_login("ian").status() == 403
  })
}

test "a password is changed by its owner, or reset by a higher role" {
  with_server(() => {
    admin = log_in("admin")
    (sue, sam) = (scenes.add_supervisor(admin, "sue"), scenes.add_supervisor(admin, "sam"))
    change = `{"old_password":"sue password","password":"something private"}`
    expect sue.client.put("/me/password", change).status() == 200
    expect try_login("sue").status() == 401

    reset = `{"password":"sue password"}`
    expect refusal(sam.client.put("/staff/{sue.id}/password", reset)) == "403 outranked"
    expect admin.put("/staff/{sue.id}/password", reset).status() == 204
    expect log_in("sue").get("/staff").status() == 200
  })
}

test "signing in takes a form, as well as JSON" {
  with_server(() => {
    expect anonymous().post("/login", "name=admin&password=a+wrong+guess", :form).status() == 401
    reply = anonymous().post("/login", "name=admin&password=admin+password", :form)
    expect scenarios.as_user("admin").with_login(reply).get("/staff").status() == 200
  })
}

test "a token stops working once it has logged out" {
  with_server(() => {
    admin = log_in("admin")
    expect admin.post("/logout", "").status() == 204
    expect admin.get("/regions").status() == 401
  })
}

import tasks
import server/scenarios { TestClient, day, wait }
import ./scenes { Person, add_household, date_at, dated, offer_slots, refusal, with_survey }

with scenarios

// Ian has h1's diary on Wednesday the 3rd, and no other slots.
fn with_booking(scene: fn(TestClient, Person)) {
  with_survey((sue, ian) => {
    _ = add_household(sue, "h1")
    offer_slots(ian, ["03-02", "03-04"])
    expect date_at(scenes.assign(sue), "assigned.0.diary.date") == "03-03"
    scene(sue, ian)
  })
}

test "a refusal is final, and frees its slots and its place for another household" {
  with_booking((sue, ian) => {
    _ = add_household(sue, "h2")
    expect ian.client.post("/households/h1/refusal", `{}`).body
      == `{"status":"refused","season":"spring","weekday":"wednesday"}`
    expect refusal(sue.post("/households/h1/refusal", `{}`)) == "409 closed"
    expect refusal(sue.post("/households/h1/collection", dated("03-03"))) == "409 not_booked"

    batch = scenes.assign(sue)
    expect batch.int_at("assigned.size") == 1 and batch.text_at("assigned.0.id") == "h2"
    expect date_at(batch, "assigned.0.diary.date") == "03-03"
  })
}

test "a household can refuse before it has a date" {
  with_survey((sue, ian) => {
    _ = add_household(sue, "h1")
    offer_slots(ian, ["03-02", "03-04"])
    expect sue.post("/households/h1/refusal", `{}`).body == `{"status":"refused"}`
    expect scenes.assign(sue).int_at("assigned.size") == 0
  })
}

test "a diary is collected once, after its day, and keeps its place in the targets" {
  with_booking((sue, ian) => {
    wait(2 * day)
    expect refusal(ian.client.post("/households/h1/collection", dated("03-03"))) == "409 too_early"
    wait(day)
    expect refusal(ian.client.post("/households/h1/collection", dated("03-02"))) == "409 wrong_date"
    expect ian.client.post("/households/h1/collection", dated("03-03")).text_at("status")
      == "collected"
    expect refusal(sue.post("/households/h1/collection", dated("03-03"))) == "409 not_booked"
    expect refusal(sue.post("/households/h1/refusal", `{}`)) == "409 closed"

    _ = scenes.set_targets(sue, [0, 0, 1, 0, 0, 0, 0])
    _ = add_household(sue, "h2")
    offer_slots(ian, ["03-09", "03-11"])
    expect scenes.assign(sue).int_at("assigned.size") == 0
  })
}

test "an interviewer has a household only while they're booked with it" {
  with_booking((sue, ian) => {
    ivy = scenes.add_interviewer(sue, "ivy").client
    expect ivy.get("/households/h1").status() == 404
    expect ivy.post("/households/h1/refusal", `{}`).status() == 404
    expect ivy.post("/households/h1/collection", dated("03-03")).status() == 404

    contact = `{"address":"h1 Mill Lane","members":["Ada","Ben","Cy"]}`
    expect ian.client.put("/households/h1/contact", contact).status() == 204
    shown = ian.client.get("/households/h1")
    expect shown.int_at("members.size") == 3 and date_at(shown, "diary.date") == "03-03"

    _ = ian.client.post("/households/h1/refusal", `{}`)
    expect ian.client.get("/households/h1").status() == 404
  })
}

test "a postponed diary takes the next date of its weekday that has both interviews" {
  with_booking((sue, ian) => {
    // Other weekdays could be booked sooner.
    offer_slots(ian, ["03-08", "03-09", "03-16", "03-18"])
    moved = scenes.postpone(ian.client, "03-03")
    expect date_at(moved, "date") == "03-17"
    expect date_at(moved, "introduction.date") == "03-16"
    expect date_at(moved, "collection.date") == "03-18"
    expect refusal(scenes.postpone(ian.client, "03-03")) == "409 wrong_date"
    expect not sue.get("/interviewers/{ian.id}/slots?limit=2").contains("h1")
  })
}

test "the old collection's slot can become the new introduction's" {
  with_booking((_, ian) => {
    offer_slots(ian, ["03-11"])
    expect date_at(scenes.postpone(ian.client, "03-03"), "introduction.date") == "03-04"
  })
}

test "a diary that wasn't kept is postponed afterward, to a date that's still to come" {
  with_booking((_, ian) => {
    offer_slots(ian, ["03-09", "03-11", "03-16", "03-18"])
    wait(8 * day)  // The introduction for the 10th would be today.
    expect date_at(scenes.postpone(ian.client, "03-03"), "date") == "03-17"
  })
}

test "a diary with no replacement yet has no date, and goes first once there are slots" {
  with_booking((sue, ian) => {
    expect scenes.postpone(ian.client, "03-03").body
      == `{"status":"postponed","season":"spring","weekday":"wednesday"}`

    _ = add_household(sue, "h2")
    offer_slots(ian, ["03-11"])
    batch = scenes.assign(sue)
    expect batch.int_at("assigned.size") == 1 and batch.text_at("assigned.0.id") == "h1"
    expect date_at(batch, "assigned.0.diary.date") == "03-10"
  })
}

test "a diary is never postponed into the next season" {
  with_booking((sue, ian) => {
    _ = scenes.add_season(sue, "late", "03-29", "04-30")
    _ = scenes.set_targets(sue, [1; 7], season: "late")
    offer_slots(ian, ["03-23", "03-25", "03-30", "04-01"])

    expect date_at(scenes.postpone(sue, "03-03"), "date") == "03-24"
    expect scenes.postpone(sue, "03-24").text_at("status") == "postponed"
    expect scenes.assign(sue).int_at("assigned.size") == 0
  })
}

test "when two people record the same postponement at once, the diary moves once" {
  with_booking((sue, ian) => {
    offer_slots(ian, ["03-09", "03-11", "03-16", "03-18"])
    callers = [sue, ian.client]
    statuses = simulate(
      only: [],
      () => tasks.map_index(2, i => scenes.postpone(callers[i], "03-03").status()),
    )
    expect statuses.sorted() == [200, 409]
    expect date_at(sue.get("/households/h1"), "diary.date") == "03-10"
  })
}

test "a household's history says who recorded what, and why" {
  with_booking((sue, ian) => {
    offer_slots(ian, ["03-09", "03-11"])
    _ = ian.client.post("/households/h1/postponement", `{"date":"2027-03-03","note":"In hospital"}`)
    _ = sue.post("/households/h1/refusal", `{"note":"Too ill"}`)

    shown = sue.get("/households/h1")
    expect shown.int_at("history.size") == 2 and shown.text_at("history.0.by") == ian.id
    expect shown.json_at("history.0")
      .starts_with(`{"outcome":"postponement","date":"2027-03-03","note":"In hospital"`)
    expect shown.json_at("history.1")
      .starts_with(`{"outcome":"refusal","date":"2027-03-10","note":"Too ill"`)
  })
}

test "a note has at most 500 characters" {
  with_booking((sue, _) => {
    for (size, status) in [(501, 400), (500, 200)] {
      body = json.object().put("note", "é".repeat(size)).finish()
      expect sue.post("/households/h1/refusal", body).status() == status
    }
  })
}

test "a collection is in the history, with its time" {
  with_booking((sue, ian) => {
    wait(3 * day)
    _ = ian.client.post("/households/h1/collection", `{"date":"2027-03-03","note":"Both kept"}`)
    expect sue.get("/households/h1")
      .json_at("history")
      .starts_with(
        `[{"outcome":"collection","date":"2027-03-03","note":"Both kept","by":"`
          + ian.id
          + `","at":"2027-03-04T09:`
      )
  })
}

test "a refusal names no date if the household had none at the time" {
  with_booking((sue, ian) => {
    _ = scenes.postpone(ian.client, "03-03")
    _ = sue.post("/households/h1/refusal", `{}`)
    expect sue.get("/households/h1")
      .json_at("history.1")
      .starts_with(`{"outcome":"refusal","note":""`)
  })
}

test "a refusal can't be taken back by enrolling the household again" {
  with_survey((sue, _) => {
    _ = add_household(sue, "h1")
    _ = sue.post("/households/h1/refusal", `{}`)
    expect refusal(sue.delete("/households/h1")) == "409 in_use"
    expect refusal(add_household(sue, "h1")) == "409 taken"
  })
}

test "a household's history has nothing from one whose id begins the same way" {
  with_booking((sue, ian) => {
    _ = add_household(sue, "h10")
    _ = sue.post("/households/h10/refusal", `{}`)
    expect ian.client.get("/households/h1").json_at("history") == "[]"
  })
}

test "a supervisor gives up on a household, and a batch makes up the shortfall" {
  scenes.with_visits((sue, ian, _) => {
    scenes.wait_until("03-12")
    expect ian.client.post("/households/h1/loss", `{}`).status() == 403
    expect sue.post("/households/h1/loss", `{"note":"Moved away"}`).body
      == `{"status":"lost","season":"spring","weekday":"wednesday"}`
    expect sue.get("/regions/north/households?status=lost").text_at("households.0.id") == "h1"
    expect not sue.get("/interviewers/{ian.id}/slots?since=2027-03-01").contains("h1")
    for row in [
      sue.get("/regions/north/coverage").json_at("days.2"),
      sue.get("/shortfalls").json_at("days.0"),
    ] {
      expect row.contains(`"short_by":1,`)
      expect row.ends_with(
        `"booked":0,"overdue":0,"collected":0,"postponed":0,"refused":0,"lost":1}`
      )
    }

    expect refusal(sue.post("/households/h1/loss", `{}`)) == "409 closed"
    expect refusal(sue.post("/households/h1/refusal", `{}`)) == "409 closed"
    expect refusal(sue.post("/households/h1/collection", dated("03-10"))) == "409 not_booked"
    expect scenes.history(sue) == ["loss 03-10: Moved away"]

    _ = add_household(sue, "h2")
    batch = scenes.assign(sue)
    expect batch.int_at("assigned.size") == 1 and batch.text_at("assigned.0.id") == "h2"
    expect date_at(batch, "assigned.0.diary.date") == "03-17"
  })
}

test "a household with no date can be lost, and then can't be booked or removed" {
  with_booking((sue, ian) => {
    _ = scenes.postpone(ian.client, "03-03")
    _ = add_household(sue, "h2")
    expect sue.post("/households/h1/loss", `{}`).text_at("weekday") == "wednesday"
    expect sue.get("/households/h1").json_at("history.1").starts_with(`{"outcome":"loss","note":""`)
    expect sue.post("/households/h2/loss", `{}`).body == `{"status":"lost"}`

    offer_slots(ian, ["03-09", "03-11"])
    expect scenes.assign(sue).int_at("assigned.size") == 0
    expect refusal(sue.delete("/households/h2")) == "409 in_use"
    expect sue.post("/households/h3/loss", `{}`).status() == 404
  })
}

test "a diary that's been collected or refused can't be lost" {
  with_booking((sue, _) => {
    wait(3 * day)
    (action, body) = each(("collection", dated("03-03")), ("refusal", `{}`))
    expect sue.post("/households/h1/{action}", body).status() == 200
    expect refusal(sue.post("/households/h1/loss", `{}`)) == "409 closed"
  })
}

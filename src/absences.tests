// Postponements that say when the household is back.
import json
import tasks
import server/scenarios { Reply, TestClient, kill, start }
import ./scenes {
  Person, add_household, assign, date_at, dated, diary_of, history, move_to, offer_slots, postpone,
  refusal, summary, withdraw,
}

with scenarios

// Ian has h1's diary on Wednesday, March 10, and slots for the next three Wednesdays. Ivy has none.
fn with_later_slots(scene: fn(TestClient, Person, Person)) {
  scenes.with_first_booking((sue, ian, ivy) => {
    offer_slots(ian, ["03-16", "03-18", "03-22", "03-23", "03-25", "03-30", "04-01"], hours: [17])
    scene(sue, ian, ivy)
  })
}

test "a diary moves on by as many weeks as it takes for both interviews to find the household home" {
  with_later_slots((_, ian, _) => {
    (back_on, expected) = each<(Str?, Str)>(
      (none, "booked 03-16 03-17 03-18"),
      ("02-20", "booked 03-16 03-17 03-18, back 02-20"),
      ("03-16", "booked 03-16 03-17 03-18, back 03-16"),
      ("03-17", "booked 03-23 03-24 03-25, back 03-17"),
      ("03-22", "booked 03-23 03-24 03-25, back 03-22"),
      ("03-23", "booked 03-23 03-24 03-25, back 03-23"),
      ("03-24", "booked 03-30 03-31 04-01, back 03-24"),
    )

    expect summary(postpone(ian.client, "03-10", back_on).body) == expected
    expect history(ian.client) == ["postponement 03-10"]
  })
}

test "back_on is shown wherever the diary is, after a restart and once it has passed" {
  with_later_slots((sue, ian, _) => {
    moved = postpone(ian.client, "03-10", back_on: "03-22")
    expect date_at(moved, "back_on") == "03-22"
    kill()
    start([])
    scenes.wait_until(each("03-02", "03-24"))
    expect ian.client.get("/households/h1").json_at("diary") == moved.body
    expect sue.get("/regions/north/households").json_at("households.0.diary") == moved.body
  })
}

test "a back_on that isn't a date is refused, and changes nothing" {
  with_later_slots((sue, ian, _) => {
    before = sue.get("/households/h1").body
    back_on = each(`"soon"`, `"2027-02-30"`, `""`, `"2027-03-22T00:00:00Z"`, "20270322")
    body = "\{\"date\":\"2027-03-10\",\"back_on\":{back_on}}"
    expect ian.client.post("/households/h1/postponement", body).status() == 400
    expect sue.get("/households/h1").body == before
  })
}

test "only a postponement takes back_on" {
  with_later_slots((sue, _, _) => {
    scenes.wait_until("03-12")
    action = each("collection", "introduction", "interviews/introduction/miss")
    body = `{"date":"2027-03-10","back_on":"2027-03-22"}`
    expect sue.post("/households/h1/{action}", body).status() == 400
  })
}

test "back_on may be null or any date at all, but takes no diary out of its season" {
  with_later_slots((sue, ian, _) => {
    _ = scenes.add_season(sue, "summer", "05-31", "08-31")
    _ = scenes.set_targets(sue, [1; 7], season: "summer")
    offer_slots(ian, ["05-25", "05-27", "06-01", "06-03"], hours: [17])
    (back_on, expected) = each(
      ("null", "booked 03-16 03-17 03-18"),
      (`"0000-01-01"`, "booked 03-16 03-17 03-18, back 0000-01-01"),
      (`"2027-05-25"`, "booked 05-25 05-26 05-27, back 05-25"),
      (`"2027-05-26"`, "postponed, back 05-26"),
      (`"9999-12-31"`, "postponed, back 9999-12-31"),
    )

    body = "\{\"date\":\"2027-03-10\",\"back_on\":{back_on}}"
    expect summary(ian.client.post("/households/h1/postponement", body).body) == expected
    expect assign(sue).json_at("assigned") == "[]"
  })
}

test "a later batch heeds back_on" {
  with_later_slots((sue, ian, _) => {
    expect summary(postpone(ian.client, "03-10", back_on: "04-05").body) == "postponed, back 04-05"
    expect sue.get("/regions/north/coverage").int_at("days.2.short_by") == 1
    kill()
    start([])
    expect diary_of(sue) == "postponed, back 04-05"

    offer_slots(ian, ["04-02", "04-08"], hours: [17])
    expect assign(sue).json_at("assigned") == "[]"
    offer_slots(ian, ["04-06"], hours: [17])
    expect summary(assign(sue).json_at("assigned.0.diary"))
      == "booked 04-06 04-07 04-08, back 04-05"
    expect diary_of(sue) == "booked 04-06 04-07 04-08, back 04-05"
    expect history(sue) == ["postponement 03-10"]
  })
}

test "a household that comes back is booked, though another has met its target meanwhile" {
  scenes.with_first_booking((sue, ian, _) => {
    _ = postpone(ian.client, "03-10", back_on: "03-22")
    _ = add_household(sue, "h2")
    expect summary(assign(sue).json_at("assigned.0.diary")) == "booked 03-09 03-10 03-11"
    offer_slots(ian, ["03-23", "03-25"], hours: [17])
    expect summary(assign(sue).json_at("assigned.0.diary"))
      == "booked 03-23 03-24 03-25, back 03-22"

    coverage = sue.get("/regions/north/coverage")
    expect ["target", "booked", "short_by"].map(field => coverage.int_at("days.2.{field}"))
      == [1, 2, 0]
    listed = sue.get("/regions/north/households?status=")
    expect listed.int_at("households.size") == 2
    expect listed.text_at("households.0.id") == "h1" and listed.text_at("households.1.id") == "h2"
  })
}

test "a later postponement drops back_on, unless it gives a new one" {
  with_later_slots((_, ian, _) => {
    _ = postpone(ian.client, "03-10", back_on: "03-22")
    (back_on, expected) = each<(Str?, Str)>(
      (none, "booked 03-30 03-31 04-01"),
      ("03-02", "booked 03-30 03-31 04-01, back 03-02"),
      ("03-31", "postponed, back 03-31"),
    )

    expect summary(postpone(ian.client, "03-24", back_on).body) == expected
  })
}

test "a closed diary has no back_on" {
  with_later_slots((sue, ian, _) => {
    (back_on, action, body, expected) = each(
      ("03-22", "refusal", `{}`, "refused"),
      ("04-05", "refusal", `{}`, "refused"),
      ("03-22", "loss", `{}`, "lost"),
      ("03-22", "collection", dated("03-24"), "collected 03-24"),
    )

    _ = postpone(ian.client, "03-10", back_on)
    scenes.wait_until("03-25")
    expect summary(sue.post("/households/h1/{action}", body).body) == expected
    expect diary_of(sue) == expected
  })
}

test "a date that one household's back_on rules out is still open to another in the same batch" {
  with_later_slots((sue, ian, _) => {
    // Either may be first in the queue, so each has a turn at being the one that's back sooner.
    (h1_back, h2_back, sooner, later) =
      each(("04-06", "04-02", "h2", "h1"), ("04-02", "04-06", "h1", "h2"))
    _ = postpone(ian.client, "03-10", h1_back)
    _ = add_household(sue, "h2")
    expect date_at(assign(sue), "assigned.0.diary.date") == "03-10"
    expect postpone(ian.client, "03-10", h2_back, id: "h2").text_at("status") == "postponed"

    offer_slots(ian, ["04-02", "04-08"], hours: [17])
    expect assign(sue).int_at("assigned.size") == 1
    expect diary_of(sue, sooner) == "booked 04-02 04-07 04-08, back 04-02"
    expect diary_of(sue, later) == "postponed, back 04-06"
  })
}

test "a slot from before the household is back isn't an option" {
  with_later_slots((sue, ian, _) => {
    _ = postpone(ian.client, "03-10", back_on: "03-22")
    (client, path) = (each(sue, ian.client), "/households/h1/interviews/introduction")
    options = client.get("{path}/options")
    expect options.int_at("slots.size") == 1 and date_at(options, "slots.0.date") == "03-22"
    expect refusal(client.post("{path}/move", move_to("03-24", ian, "03-18", 17)))
      == "409 not_an_option"
    expect summary(client.post("{path}/move", move_to("03-24", ian, "03-22", 17)).body)
      == "booked 03-22 03-24 03-25, back 03-22"
  })
}

test "a slot from before the household is back doesn't take an interview that's withdrawn" {
  with_later_slots((sue, ian, ivy) => {
    _ = postpone(ian.client, "03-10", back_on: "03-22")
    offer_slots(ivy, ["03-21"], hours: [17])
    expect withdraw(ian, "03-23", 17).status() == 204
    expect diary_of(sue) == "booked 03-22 03-24 03-25, back 03-22"
    expect refusal(withdraw(ian, "03-22", 17)) == "409 in_use"
  })
}

test "a handover heeds back_on, and drops it if it postpones the diary" {
  with_later_slots((sue, ian, ivy) => {
    _ = postpone(ian.client, "03-10", back_on: "03-22")
    offer_slots(ivy, ["03-19", "03-25"])
    has_cover = each(true, false)
    if has_cover { offer_slots(ivy, ["03-23"]) }

    handover = sue.delete("/staff/{ian.id}")
    expect handover.json_at(if has_cover { "moved" } else { "postponed" }) == `["h1"]`
    expect diary_of(sue)
      == if has_cover { "booked 03-23 03-24 03-25, back 03-22" } else { "postponed" }
    expect not sue.get("/households/h1").json_at("diary").contains(ian.id)
  })
}

test "a slot that's too early for one of a leaver's households can cover another" {
  with_later_slots((sue, ian, ivy) => {
    _ = postpone(ian.client, "03-10", back_on: "03-22")
    _ = scenes.set_targets(sue, [0, 0, 1, 1, 0, 0, 0])
    _ = add_household(sue, "h2")
    for date in ["03-09", "03-11", "03-16", "03-18", "03-30", "04-01"] {
      _ = withdraw(ian, date, 17)
    }

    offer_slots(ian, ["03-26"], hours: [17])
    expect summary(assign(sue).json_at("assigned.0.diary")) == "booked 03-22 03-25 03-26"

    offer_slots(ivy, ["03-19", "03-23", "03-25", "03-26"], hours: [17])
    expect sue.delete("/staff/{ian.id}").json_at("postponed") == "[]"
    expect diary_of(sue) == "booked 03-23 03-24 03-25, back 03-22"
    expect diary_of(sue, "h2") == "booked 03-19 03-25 03-26"
  })
}

test "back_on outlasts a visit that's held or booked again, but not a miss that postpones" {
  with_later_slots((sue, ian, _) => {
    _ = postpone(ian.client, "03-10", back_on: "03-22")
    _ = sue.post("/households/h1/interviews/introduction/move", move_to("03-24", ian, "03-22", 17))
    offer_slots(ian, ["03-26"], hours: [17])
    (today, action, expected) = each(
      ("03-22", "introduction", "booked 03-22 03-24 03-25, back 03-22"),
      ("03-22", "interviews/introduction/miss", "booked 03-23 03-24 03-25, back 03-22"),
      ("03-25", "interviews/collection/miss", "booked 03-22 03-24 03-26, back 03-22"),
      ("03-23", "interviews/introduction/miss", "booked 03-30 03-31 04-01"),
      ("03-30", "interviews/introduction/miss", "postponed"),
    )

    scenes.wait_until(today, hour: 18)
    expect summary(ian.client.post("/households/h1/{action}", dated("03-24")).body) == expected
  })
}

test "of two postponements at once, only the one that's accepted gives its back_on" {
  with_later_slots((sue, ian, _) => {
    (callers, dates) = ([sue, ian.client], ["03-22", "03-24"])
    statuses = simulate(
      only: [],
      () => tasks.map_index(2, i => postpone(callers[i], "03-10", dates[i]).status()),
    )
    expect statuses.sorted() == [200, 409]
    expect diary_of(sue)
      == if statuses[0] == 200 {
        "booked 03-23 03-24 03-25, back 03-22"
      } else {
        "booked 03-30 03-31 04-01, back 03-24"
      }
  })
}

fn correct(client: TestClient, body: Str, id: Str = "h1") -> Reply {
  client.put("/households/{id}/back-on", body)
}

// Ian has postponed h1 from March 10, and typed 2028 for 2027. He has slots for the next two
// Wednesdays.
fn with_mistyped_year(scene: fn(TestClient, Person)) {
  scenes.with_first_booking((sue, ian, _) => {
    offer_slots(ian, ["03-16", "03-18", "03-23", "03-25"], hours: [17])
    expect summary(postpone(ian.client, "03-10", back_on: "2028-03-22").body)
      == "postponed, back 2028-03-22"
    expect assign(sue).json_at("assigned") == "[]"
    scene(sue, ian)
  })
}

test "a supervisor corrects or clears a back_on, and the next batch heeds that" {
  with_mistyped_year((sue, _) => {
    (body, entry, corrected, booked) = each(
      (
        `{"back_on":"2027-03-22","note":"Wrong year"}`,
        "correction 03-10: Wrong year",
        "postponed, back 03-22",
        "booked 03-23 03-24 03-25, back 03-22",
      ),
      (`{"back_on":null}`, "correction 03-10", "postponed", "booked 03-16 03-17 03-18"),
      (`{}`, "correction 03-10", "postponed", "booked 03-16 03-17 03-18"),
    )

    reply = correct(sue, body)
    expect reply.status() == 200 and summary(reply.body) == corrected
    kill()
    start([])
    shown = sue.get("/households/h1")
    expect shown.json_at("diary") == reply.body
    expect shown.text_at("history.1.by") == scenes.id_of("sue")

    expect summary(assign(sue).json_at("assigned.0.diary")) == booked
    expect history(sue) == ["postponement 03-10", entry]
  })
}

test "a correction that changes nothing is still added to the history" {
  scenes.with_first_booking((sue, ian, _) => {
    _ = postpone(ian.client, "03-10", back_on: "03-22")
    for _ in 0..2 {
      expect correct(sue, `{"back_on":"2027-03-22"}`).status() == 200
    }

    expect diary_of(sue) == "postponed, back 03-22"
    expect history(sue) == ["postponement 03-10", "correction 03-10", "correction 03-10"]
  })
}

test "a correction that's refused changes nothing" {
  with_mistyped_year((sue, ian) => {
    before = sue.get("/households/h1").body
    expect correct(ian.client, `{"back_on":"2027-03-22"}`).status() == 403
    expect correct(sue, `{"back_on":"soon"}`).status() == 400
    expect correct(sue, json.object().put("note", "x".repeat(501)).finish()).status() == 400
    expect correct(sue, `{"back_on":"2027-03-22"}`, id: "h9").status() == 404
    expect sue.get("/households/h1").body == before
  })
}

test "only a postponed diary's back_on can be corrected" {
  with_later_slots((sue, ian, _) => {
    _ = postpone(ian.client, "03-10", back_on: "03-22")
    _ = add_household(sue, "h2")
    scenes.wait_until("03-25")
    (id, status) = each(
      ("h2", "waiting"),
      ("h1", "booked"),
      ("h1", "refused"),
      ("h1", "lost"),
      ("h1", "collected"),
    )

    if status == "refused" { _ = sue.post("/households/h1/refusal", `{}`) }
    if status == "lost" { _ = sue.post("/households/h1/loss", `{}`) }
    if status == "collected" { _ = sue.post("/households/h1/collection", dated("03-24")) }
    before = sue.get("/households/{id}")
    expect before.text_at("diary.status") == status
    expect refusal(correct(sue, `{"back_on":"2027-03-02"}`, id)) == "409 not_postponed"
    expect sue.get("/households/{id}").body == before.body
  })
}

test "a correction takes no diary out of its season" {
  with_mistyped_year((sue, ian) => {
    _ = scenes.add_season(sue, "summer", "05-31", "08-31")
    _ = scenes.set_targets(sue, [1; 7], season: "summer")
    offer_slots(ian, ["06-15", "06-17", "06-22", "06-24"], hours: [17])
    expect correct(sue, `{"back_on":"2027-06-10"}`).body
      == `{"status":"postponed","season":"spring","weekday":"wednesday","back_on":"2027-06-10"}`
    expect assign(sue).json_at("assigned") == "[]"
    expect diary_of(sue) == "postponed, back 06-10"
  })
}

test "a correction that races a batch is either heeded or refused" {
  with_mistyped_year((sue, _) => {
    _ = correct(sue, `{}`)
    (reply, _) = simulate(
      only: [],
      () => tasks.all(() => correct(sue, `{"back_on":"2027-03-22"}`), () => assign(sue)),
    )

    expect (reply.status(), diary_of(sue))
      == if history(sue).size == 3 {
        (200, "booked 03-23 03-24 03-25, back 03-22")
      } else {
        (409, "booked 03-16 03-17 03-18")
      }
  })
}

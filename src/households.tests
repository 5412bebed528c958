import server/scenarios { TestClient }
import ./scenes {
  add_household, add_interviewer, add_region, dated, log_in, refusal, wait_until, with_server,
}

with scenarios

test "a household is enrolled once, and can be corrected or removed" {
  with_server(() => {
    admin = log_in("admin")
    add_region(admin, "north")
    add_region(admin, "south")
    expect add_household(admin, "h1").status() == 201
    expect refusal(add_household(admin, "h1", "south")) == "409 taken"
    expect add_household(admin, "H1").status() == 400
    expect add_household(admin, "h2", "east").status() == 400

    contact = "/households/h1/contact"
    expect admin.put(contact, `{"address":"2 Elm Road","members":[]}`).status() == 400
    expect admin.put(contact, `{"address":"2 Elm Road","members":["Cy"]}`).status() == 204
    shown = admin.get("/households/h1")
    expect shown.text_at("address") == "2 Elm Road" and shown.json_at("members") == `["Cy"]`

    expect admin.delete("/households/h1").status() == 204
    expect admin.get("/households/h1").status() == 404
  })
}

test "an interviewer can't see or edit a household that isn't theirs" {
  with_server(() => {
    admin = log_in("admin")
    add_region(admin, "north")
    ian = add_interviewer(admin, "ian").client
    _ = add_household(admin, "h1")
    expect ian.get("/households/h1").status() == 404
    expect ian.put("/households/h1/contact", `{"address":"x","members":["y"]}`).status() == 404
    expect ian.delete("/households/h1").status() == 403
    expect add_household(ian, "h2").status() == 403
  })
}

test "a region's households are listed in pages, and by status" {
  scenes.with_survey((sue, ian) => {
    add_region(sue, "south")
    _ = add_household(sue, "s1", "south")
    scenes.add_households(sue, 3)
    _ = sue.post("/households/h2/refusal", `{}`)

    path = "/regions/north/households"
    expect sue.get(path).int_at("households.size") == 3
    expect sue.get("{path}?status=refused").body
      == `{"households":[{"id":"h2","diary":{"status":"refused"}}]}`
    next = sue.get("{path}?status=waiting&limit=1").text_at("next")
    expect sue.get("{path}?status=waiting&from={next}").text_at("households.0.id") == "h3"
    expect ian.client.get(path).status() == 403
  })
}

test "a household has at most 50 members" {
  scenes.with_survey((sue, _) => {
    _ = add_household(sue, "h1")
    (size, status) = each((50, 204), (51, 400))
    body = json.object().put("address", "2 Elm Road").put("members", List.filled(size, "Cy"))
    expect sue.put("/households/h1/contact", body.finish()).status() == status
  })
}

test "an id has at most 40 characters, an address 500 and a member's name 100" {
  scenes.with_survey((sue, _) => {
    (id, address, name, status) =
      each((40, 500, 100, 201), (41, 500, 100, 400), (40, 501, 100, 400), (40, 500, 101, 400))

    body = json.object()
      .put("id", "a".repeat(id))
      .put("region", "north")
      .put("address", "é".repeat(address))
      .put("members", ["é".repeat(name)])
    expect sue.post("/households", body.finish()).status() == status
  })
}

test "a page of households has from 1 to 500" {
  scenes.with_survey((sue, _) => {
    (limit, status) = each((0, 400), (1, 200), (500, 200), (501, 400))
    expect sue.get("/regions/north/households?limit={limit}").status() == status
  })
}

fn listed(supervisor: TestClient, query: Str) -> List<Text> {
  page = supervisor.get("/regions/north/households?{query}")
  List.filled_by(page.int_at("households.size"), i => Text(page.text_at("households.{i}.id")))
}

test "an interview is overdue from the day after its date, until it's held or moved" {
  scenes.with_visits((sue, ian, _) => {
    wait_until("03-09", 23, 59)
    expect listed(sue, "overdue=introduction").is_empty()
    wait_until("03-10", 0)
    expect listed(sue, "overdue=introduction") == ["h1"]
    wait_until("03-11", 23, 59)
    expect listed(sue, "overdue=collection").is_empty()
    wait_until("03-12", 0)
    expect listed(sue, "overdue=collection") == ["h1"]

    expect ian.client.post("/households/h1/introduction", dated("03-10")).status() == 200
    expect listed(sue, "overdue=introduction").is_empty()
    expect listed(sue, "overdue=collection") == ["h1"]
    move = scenes.move_to("03-10", ian, "03-13", 17)
    expect sue.post("/households/h1/interviews/collection/move", move).status() == 200
    expect listed(sue, "overdue=collection").is_empty()
    expect sue.get("/regions/north/coverage").int_at("days.2.overdue") == 0
    expect sue.get("/regions/north/households?overdue=yes").status() == 400
  })
}

test "overdue households are booked ones, and are listed in pages and by status" {
  scenes.with_survey((sue, ian) => {
    _ = scenes.set_targets(sue, [0, 0, 4, 0, 0, 0, 0])
    scenes.offer_slots(ian, ["03-02", "03-04"], hours: [10, 11, 12, 13])
    scenes.add_households(sue, 4)
    _ = scenes.assign(sue)
    _ = add_household(sue, "h5")
    wait_until("03-05")
    _ = sue.post("/households/h2/collection", dated("03-03"))
    _ = sue.post("/households/h3/loss", `{}`)

    for query in ["overdue=introduction", "overdue=collection"] {
      expect listed(sue, query) == ["h1", "h4"]
      expect listed(sue, "{query}&status=booked") == ["h1", "h4"]
      expect listed(sue, "{query}&status=collected").is_empty()
      next = sue.get("/regions/north/households?{query}&limit=1").text_at("next")
      expect listed(sue, "{query}&from={next}") == ["h4"]
    }

    expect listed(sue, "overdue=").size == 5
  })
}

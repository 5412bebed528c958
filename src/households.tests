import server/scenarios
import ./scenes { add_household, add_interviewer, add_region, log_in, refusal, with_server }

with scenarios

test "a household is enrolled once, and can be corrected or removed" {
  with_server(() => {
    admin = log_in("admin")
    add_region(admin, "north")
    add_region(admin, "south")
    expect add_household(admin, "h1").status() == 201
    expect refusal(add_household(admin, "h1", "south")) == "409 taken"
    expect add_household(admin, "H1").status() == 400
    expect add_household(admin, "h2", "east").status() == 400

    contact = "/households/h1/contact"
    expect admin.put(contact, `{"address":"2 Elm Road","members":[]}`).status() == 400
    expect admin.put(contact, `{"address":"2 Elm Road","members":["Cy"]}`).status() == 204
    shown = admin.get("/households/h1")
    expect shown.text_at("address") == "2 Elm Road" and shown.json_at("members") == `["Cy"]`

    expect admin.delete("/households/h1").status() == 204
    expect admin.get("/households/h1").status() == 404
  })
}

test "an interviewer can't see or edit a household that isn't theirs" {
  with_server(() => {
    admin = log_in("admin")
    add_region(admin, "north")
    ian = add_interviewer(admin, "ian").client
    _ = add_household(admin, "h1")
    expect ian.get("/households/h1").status() == 404
    expect ian.put("/households/h1/contact", `{"address":"x","members":["y"]}`).status() == 404
    expect ian.delete("/households/h1").status() == 403
    expect add_household(ian, "h2").status() == 403
  })
}

test "a region's households are listed in pages, and by status" {
  scenes.with_survey((sue, ian) => {
    add_region(sue, "south")
    _ = add_household(sue, "s1", "south")
    scenes.add_households(sue, 3)
    _ = sue.post("/households/h2/refusal", `{}`)

    path = "/regions/north/households"
    expect sue.get(path).int_at("households.size") == 3
    expect sue.get("{path}?status=refused").body
      == `{"households":[{"id":"h2","diary":{"status":"refused"}}]}`
    next = sue.get("{path}?status=waiting&limit=1").text_at("next")
    expect sue.get("{path}?status=waiting&from={next}").text_at("households.0.id") == "h3"
    expect ian.client.get(path).status() == 403
  })
}

test "a household has at most 50 members" {
  scenes.with_survey((sue, _) => {
    _ = add_household(sue, "h1")
    (size, status) = each((50, 204), (51, 400))
    body = json.object().put("address", "2 Elm Road").put("members", List.filled(size, "Cy"))
    expect sue.put("/households/h1/contact", body.finish()).status() == status
  })
}

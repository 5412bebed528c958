import server/scenarios { TestClient, day, wait }
import ./scenes { Person, add_household, offer_slots, refusal, with_survey }

with scenarios

// Ian has h1's diary on Wednesday the 3rd, and no other slots.
fn with_booking(scene: fn(TestClient, Person)) {
  with_survey((sue, ian) => {
    _ = add_household(sue, "h1")
    offer_slots(ian, [2, 4])
    expect scenes.assign(sue).text_at("assigned.0.diary.date") == "2027-03-03"
    scene(sue, ian)
  })
}

const third = `{"date":"2027-03-03"}`

test "a refusal is final, and frees its slots and its place for another household" {
  with_booking((sue, ian) => {
    _ = add_household(sue, "h2")
    expect ian.client.post("/households/h1/refusal", "").body
      == `{"status":"refused","season":"spring","weekday":"wednesday"}`
    expect refusal(sue.post("/households/h1/refusal", "")) == "409 closed"
    expect refusal(sue.post("/households/h1/collection", third)) == "409 not_booked"

    batch = scenes.assign(sue)
    expect batch.int_at("assigned.size") == 1 and batch.text_at("assigned.0.id") == "h2"
    expect batch.text_at("assigned.0.diary.date") == "2027-03-03"
  })
}

test "a household can refuse before it has a date" {
  with_survey((sue, ian) => {
    _ = add_household(sue, "h1")
    offer_slots(ian, [2, 4])
    expect sue.post("/households/h1/refusal", "").body == `{"status":"refused"}`
    expect scenes.assign(sue).int_at("assigned.size") == 0
  })
}

test "a diary is collected once, after its day, and keeps its place in the targets" {
  with_booking((sue, ian) => {
    wait(2 * day)
    expect refusal(ian.client.post("/households/h1/collection", third)) == "409 too_early"
    wait(day)
    expect refusal(ian.client.post("/households/h1/collection", `{"date":"2027-03-02"}`))
      == "409 wrong_date"
    expect ian.client.post("/households/h1/collection", third).text_at("status") == "collected"
    expect refusal(sue.post("/households/h1/collection", third)) == "409 not_booked"
    expect refusal(sue.post("/households/h1/refusal", "")) == "409 closed"

    _ = scenes.set_targets(sue, [0, 0, 1, 0, 0, 0, 0])
    _ = add_household(sue, "h2")
    offer_slots(ian, [9, 11])
    expect scenes.assign(sue).int_at("assigned.size") == 0
  })
}

test "an interviewer has a household only while they're booked with it" {
  with_booking((sue, ian) => {
    ivy = scenes.add_interviewer(sue, "ivy").client
    expect ivy.get("/households/h1").status() == 404
    expect ivy.post("/households/h1/refusal", "").status() == 404
    expect ivy.post("/households/h1/collection", third).status() == 404

    contact = `{"address":"h1 Mill Lane","members":["Ada","Ben","Cy"]}`
    expect ian.client.put("/households/h1/contact", contact).status() == 204
    shown = ian.client.get("/households/h1")
    expect shown.int_at("members.size") == 3 and shown.text_at("diary.date") == "2027-03-03"

    _ = ian.client.post("/households/h1/refusal", "")
    expect ian.client.get("/households/h1").status() == 404
  })
}

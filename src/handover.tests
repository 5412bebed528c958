import server/scenarios { TestClient, day, move_clock, wait }
import ./scenes { Person, add_household, add_interviewer, offer_slots, refusal, with_survey }

with scenarios

// Ian has h1's diary on Wednesday the 10th, with interviews on the 8th and the 11th. Ivy has no
// slots yet.
fn with_colleague(scene: fn(TestClient, Person, Person)) {
  with_survey((sue, ian) => {
    _ = scenes.set_targets(sue, [0, 0, 1, 0, 0, 0, 0])
    _ = add_household(sue, "h1")
    offer_slots(ian, [8, 11])
    expect scenes.assign(sue).text_at("assigned.0.diary.date") == "2027-03-10"
    scene(sue, ian, add_interviewer(sue, "ivy"))
  })
}

test "a withdrawn interview moves to its interviewer's other slot, or else to a colleague's" {
  with_colleague((sue, ian, ivy) => {
    offer_slots(ian, [13])
    offer_slots(ivy, [12, 14])
    slots = "/interviewers/{ian.id}/slots"
    expect ian.client.delete("{slots}/2027-03-11/10:00").status() == 204
    expect sue.get("/households/h1").text_at("diary.collection.date") == "2027-03-13"

    expect ian.client.delete("{slots}/2027-03-13/10:00").status() == 204
    shown = ivy.client.get("/households/h1")
    expect shown.text_at("diary.collection.interviewer") == ivy.id
    expect shown.text_at("diary.date") == "2027-03-10"
    expect ian.client.get(slots).int_at("slots.size") == 1

    // The 14th is too long after the diary day.
    expect refusal(ivy.client.delete("/interviewers/{ivy.id}/slots/2027-03-12/10:00"))
      == "409 in_use"
  })
}

test "a leaver's interviews go to a colleague, and their free slots are never booked" {
  with_colleague((sue, ian, ivy) => {
    offer_slots(ian, [9, 12, 16, 18])
    offer_slots(ivy, [5, 13])
    expect sue.delete("/staff/{ian.id}").body == `{"moved":["h1"],"postponed":[],"to_collect":[]}`
    shown = sue.get("/households/h1")
    expect shown.text_at("diary.date") == "2027-03-10" and not shown.contains(ian.id)

    _ = scenes.set_targets(sue, [9; 7])
    _ = add_household(sue, "h2")
    expect scenes.assign(sue).int_at("still_waiting") == 1
  })
}

test "a diary is postponed if nobody can take over both of a leaver's interviews" {
  with_colleague((sue, ian, ivy) => {
    offer_slots(ivy, [9])
    expect sue.delete("/staff/{ian.id}").json_at("postponed") == `["h1"]`
    expect sue.get("/households/h1").text_at("history.0.note") == "The interviewer left."
    expect sue.get("/households/h1")
      .json_at("history.0")
      .starts_with(`{"outcome":"postponement","date":"2027-03-10"`)
    expect not sue.get("/interviewers/{ivy.id}/slots").contains("h1")

    offer_slots(ivy, [16, 18])
    expect scenes.assign(sue).text_at("assigned.0.diary.date") == "2027-03-17"
  })
}

test "an introduction that has been held isn't held again" {
  with_colleague((sue, ian, ivy) => {
    offer_slots(ivy, [9, 12])
    wait(7 * day + 3h)
    expect sue.delete("/staff/{ian.id}").json_at("moved") == `["h1"]`
    expect sue.get("/households/h1").text_at("diary.introduction.date") == "2027-03-08"
  })
}

test "a diary that's being kept when its interviewer leaves is left for a supervisor to collect" {
  with_colleague((sue, ian, _) => {
    wait(9 * day)
    expect sue.delete("/staff/{ian.id}").json_at("to_collect") == `["h1"]`
    wait(day)
    expect sue.post("/households/h1/collection", `{"date":"2027-03-10"}`).status() == 200
  })
}

test "a leaver's collection is handed over on its own day, until it starts" {
  with_colleague((sue, ian, ivy) => {
    offer_slots(ivy, [12])
    wait(10 * day)  // It's just after 09:00 on the 11th.
    expect sue.delete("/staff/{ian.id}").json_at("moved") == `["h1"]`
    expect sue.get("/households/h1").text_at("diary.collection.interviewer") == ivy.id
  })
}

test "a colleague's interview with a leaver's household stays where it is" {
  with_colleague((sue, ian, ivy) => {
    offer_slots(ivy, [9])
    expect ian.client.delete("/interviewers/{ian.id}/slots/2027-03-08/10:00").status() == 204
    offer_slots(ivy, [5, 12])
    expect sue.delete("/staff/{ian.id}").json_at("moved") == `["h1"]`
    shown = sue.get("/households/h1")
    expect shown.text_at("diary.introduction.date") == "2027-03-09"
    expect shown.text_at("diary.collection.date") == "2027-03-12"
  })
}

test "a leaver's past slots aren't booked when a clock that ran fast is put right" {
  with_colleague((sue, ian, ivy) => {
    offer_slots(ivy, [2, 4, 9])
    move_clock(9 * day)
    expect sue.delete("/staff/{ivy.id}").status() == 200
    move_clock(-9 * day)

    _ = scenes.set_targets(sue, [9; 7])
    _ = add_household(sue, "h2")
    expect scenes.assign(sue).int_at("still_waiting") == 1
    expect refusal(ian.client.delete("/interviewers/{ian.id}/slots/2027-03-08/10:00"))
      == "409 in_use"
  })
}

test "a successor who offers all of a leaver's times takes over all of their diaries" {
  with_colleague((sue, ian, ivy) => {
    _ = scenes.set_targets(sue, [0, 0, 0, 0, 0, 0, 1])
    _ = add_household(sue, "h2")
    offer_slots(ian, [6, 10])
    expect scenes.assign(sue).text_at("assigned.0.diary.date") == "2027-03-07"

    // The 8th would suit h2's collection, but h1's introduction can't do without it.
    offer_slots(ivy, [6, 8, 10, 11])
    expect sue.delete("/staff/{ian.id}").json_at("postponed") == "[]"
    expect sue.get("/households/h1").text_at("diary.date") == "2027-03-10"
    expect sue.get("/households/h2").text_at("diary.date") == "2027-03-07"
  })
}

import server/scenarios { wait }
import ./samples
import ./scenes { Person, add_interviewer, add_region, log_in, refusal, with_server }

with scenarios

fn offer_one(interviewer: Person, date: Str, starts: Str, ends: Str) -> scenarios.Reply {
  slot = json.object().put("date", date).put("starts", starts).put("ends", ends).finish()
  interviewer.client.post("/interviewers/{interviewer.id}/slots", "\{\"slots\":[{slot}]}")
}

test "an interviewer's slots may touch, but not overlap" {
  with_server(() => {
    admin = log_in("admin")
    add_region(admin, "north")
    (ian, ivy) = (add_interviewer(admin, "ian"), add_interviewer(admin, "ivy"))
    expect offer_one(ian, "2027-03-02", "10:00", "11:00").status() == 204
    for (starts, ends) in [
      ("10:00", "11:00"),
      ("09:00", "10:01"),
      ("10:59", "12:00"),
      ("09:00", "12:00"),
    ] {
      expect refusal(offer_one(ian, "2027-03-02", starts, ends)) == "409 overlap"
    }

    expect offer_one(ian, "2027-03-02", "09:00", "10:00").status() == 204
    expect offer_one(ian, "2027-03-02", "11:00", "12:00").status() == 204
    expect offer_one(ian, "2027-03-03", "10:30", "11:30").status() == 204
    expect offer_one(ivy, "2027-03-02", "10:00", "11:00").status() == 204
    expect offer_one(ivy, "2027-03-02", "13:00", "13:00").status() == 400
    expect offer_one(ivy, "2027-03-02", "23:00", "01:00").status() == 400

    slots = "/interviewers/{ian.id}/slots"
    expect ian.client.delete("{slots}/2027-03-02/09:00").status() == 204
    expect ian.client.delete("{slots}/2027-03-02/09:00").status() == 404
    first = ian.client.get("{slots}?limit=2")
    expect first.json_at("slots.0") == `{"date":"2027-03-02","starts":"10:00:00","ends":"11:00:00"}`
    expect ian.client.get("{slots}?from={first.text_at("next")}").int_at("slots.size") == 1
  })
}

test "today is the region's today" {
  with_server(() => {
    admin = log_in("admin")
    add_region(admin, "north", "Pacific/Auckland")
    ian = add_interviewer(admin, "ian")
    expect offer_one(ian, "2027-03-01", "23:00", "23:30").status() == 204

    wait(3h)  // It's noon in UTC, and past midnight in Auckland.
    expect offer_one(ian, "2027-03-01", "23:30", "23:45").status() == 400
    expect offer_one(ian, "2029-03-01", "10:00", "11:00").status() == 204
    expect offer_one(ian, "2029-03-02", "10:00", "11:00").status() == 400
    expect admin.get("/interviewers/{ian.id}/slots").int_at("slots.size") == 1
    expect admin.get("/interviewers/{ian.id}/slots?since=2027-03-01").int_at("slots.size") == 2
  })
}

test "an interviewer can't see or edit another's slots" {
  with_server(() => {
    admin = log_in("admin")
    add_region(admin, "north")
    (ian, ivy) = (add_interviewer(admin, "ian"), add_interviewer(admin, "ivy"))
    expect offer_one(Person { ..ian, client: admin }, "2027-03-02", "10:00", "11:00").status()
      == 204
    expect offer_one(Person { ..ian, client: ivy.client }, "2027-03-03", "10:00", "11:00").status()
      == 404
    expect ivy.client.get("/interviewers/{ian.id}/slots").status() == 404
    expect ivy.client.delete("/interviewers/{ian.id}/slots/2027-03-02/10:00").status() == 404
  })
}

// Offers this many slots of 15 minutes each, 50 a day from this many days after March 1.
fn offer_many(interviewer: Person, count: Int, first_day: Int) -> scenarios.Reply {
  slots = List.filled_by(count, n => {
    date = samples.march(1).plus_days(first_day + n / 50) else panic("it's in 2027")
    slot = json.object().put("date", date).put("starts", minute_of_day(n % 50 * 15))
    slot.put("ends", minute_of_day(n % 50 * 15 + 15)).finish()
  })

  interviewer.client.post(
    "/interviewers/{interviewer.id}/slots",
    "\{\"slots\":[{slots.join(",")}]}",
  )
}

fn minute_of_day(n: Int) -> Text { "{(n / 60).zero_pad(2)}:{(n % 60).zero_pad(2)}" }

test "an interviewer has at most 3,000 slots from today on" {
  scenes.with_survey((_, ian) => {
    for first_day in [0, 20, 40] { expect offer_many(ian, 1_000, first_day).status() == 204 }
    expect refusal(offer_one(ian, "2027-03-04", "20:00", "21:00")) == "409 too_many"
    wait(24h)
    expect offer_many(ian, 50, first_day: 60).status() == 204
    expect refusal(offer_one(ian, "2027-03-04", "20:00", "21:00")) == "409 too_many"
  })
}

test "an offer whose own slots overlap saves none of them" {
  scenes.with_survey((_, ian) => {
    slots = "/interviewers/{ian.id}/slots"
    first = `{"date":"2027-03-02","starts":"10:00","ends":"12:00"}`
    second = `{"date":"2027-03-02","starts":"11:00","ends":"13:00"}`
    expect refusal(ian.client.post(slots, "\{\"slots\":[{first},{second}]}")) == "409 overlap"
    expect ian.client.get(slots).int_at("slots.size") == 0
  })
}

test "an offer with a slot of under 15 minutes saves none of its slots" {
  scenes.with_survey((_, ian) => {
    expect offer_one(ian, "2027-03-02", "17:00", "17:15").status() == 204

    slots = "/interviewers/{ian.id}/slots"
    hour = `{"date":"2027-03-03","starts":"17:00","ends":"18:00"}`
    ends = each("19:14:59", "19:14:59.999", "19:00:00.001")
    short =
      json.object().put("date", "2027-03-03").put("starts", "19:00").put("ends", ends).finish()
    expect ian.client.post(slots, "\{\"slots\":[{hour},{short}]}").status() == 400
    expect ian.client.get(slots).json_at("slots")
      == `[{"date":"2027-03-02","starts":"17:00:00","ends":"17:15:00"}]`
  })
}

test "a slot's length is measured on the region's clocks, even as they go forward" {
  scenes.with_survey((sue, ian) => {
    add_region(sue, "north", "Europe/Oslo")
    expect offer_one(ian, "2027-03-28", "01:55", "03:05").status() == 204
  })
}

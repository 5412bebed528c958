import server/scenarios { wait }
import ./samples
import ./scenes {
  OfferedSlot, Person, add_interviewer, add_region, log_in, refusal, send_offer, slot, with_server,
}

with scenarios

test "an interviewer's slots may touch, but not overlap" {
  with_server(() => {
    admin = log_in("admin")
    add_region(admin, "north")
    (ian, ivy) = (add_interviewer(admin, "ian"), add_interviewer(admin, "ivy"))
    expect send_offer(ian, [slot("03-02", "10:00", "11:00")]).status() == 204
    for (starts, ends) in [
      ("10:00", "11:00"),
      ("09:00", "10:01"),
      ("10:59", "12:00"),
      ("09:00", "12:00"),
    ] {
      expect refusal(send_offer(ian, [slot("03-02", starts, ends)])) == "409 overlap"
    }

    expect send_offer(ian, [slot("03-02", "09:00", "10:00")]).status() == 204
    expect send_offer(ian, [slot("03-02", "11:00", "12:00")]).status() == 204
    expect send_offer(ian, [slot("03-03", "10:30", "11:30")]).status() == 204
    expect send_offer(ivy, [slot("03-02", "10:00", "11:00")]).status() == 204
    expect send_offer(ivy, [slot("03-02", "13:00", "13:00")]).status() == 400
    expect send_offer(ivy, [slot("03-02", "23:00", "01:00")]).status() == 400

    slots = "/interviewers/{ian.id}/slots"
    expect scenes.withdraw(ian, "03-02", 9).status() == 204
    expect scenes.withdraw(ian, "03-02", 9).status() == 404
    first = ian.client.get("{slots}?limit=2")
    expect first.json_at("slots.0") == `{"date":"2027-03-02","starts":"10:00:00","ends":"11:00:00"}`
    expect ian.client.get("{slots}?from={first.text_at("next")}").int_at("slots.size") == 1
  })
}

test "a slot can be offered from the region's today to 730 days ahead" {
  with_server(() => {
    admin = log_in("admin")
    add_region(admin, "north", "Pacific/Auckland")
    ian = add_interviewer(admin, "ian")
    expect send_offer(ian, [slot("03-01", "23:00", "23:30")]).status() == 204

    wait(3h)  // It's noon in UTC, and past midnight in Auckland.
    expect send_offer(ian, [slot("03-01", "23:30", "23:45")]).status() == 400
    expect send_offer(ian, [slot("2029-03-01", "10:00", "11:00")]).status() == 204
    expect send_offer(ian, [slot("2029-03-02", "10:00", "11:00")]).status() == 400
    expect admin.get("/interviewers/{ian.id}/slots").int_at("slots.size") == 1
    expect admin.get("/interviewers/{ian.id}/slots?since=2027-03-01").int_at("slots.size") == 2
  })
}

test "an interviewer can't see or edit another's slots" {
  with_server(() => {
    admin = log_in("admin")
    add_region(admin, "north")
    (ian, ivy) = (add_interviewer(admin, "ian"), add_interviewer(admin, "ivy"))
    expect send_offer(Person { ..ian, client: admin }, [slot("03-02", "10:00", "11:00")]).status()
      == 204
    expect send_offer(Person { ..ian, client: ivy.client }, [slot("03-03", "10:00", "11:00")])
        .status()
      == 404
    expect ivy.client.get("/interviewers/{ian.id}/slots").status() == 404
    expect scenes.withdraw(Person { ..ian, client: ivy.client }, "03-02").status() == 404
  })
}

// This many slots of 15 minutes each, 50 a day from this date on.
fn quarter_hours(count: Int, first: Str) -> List<OfferedSlot> {
  List.filled_by(count, n => OfferedSlot {
    date: samples.date_of(first).plus_days(n / 50) else panic("it's in 2027"),
    starts: minute_of_day(n % 50 * 15),
    ends: minute_of_day(n % 50 * 15 + 15),
  })
}

fn minute_of_day(n: Int) -> Text { "{(n / 60).zero_pad(2)}:{(n % 60).zero_pad(2)}" }

test "an interviewer has at most 3,000 slots from today on" {
  scenes.with_survey((_, ian) => {
    for first in ["03-01", "03-21", "04-10"] {
      expect send_offer(ian, quarter_hours(1_000, first)).status() == 204
    }

    expect refusal(send_offer(ian, [slot("03-04", "20:00", "21:00")])) == "409 too_many"
    wait(24h)
    expect send_offer(ian, quarter_hours(50, "04-30")).status() == 204
    expect refusal(send_offer(ian, [slot("03-04", "20:00", "21:00")])) == "409 too_many"
  })
}

test "an offer whose own slots overlap saves none of them" {
  scenes.with_survey((_, ian) => {
    slots = [slot("03-02", "10:00", "12:00"), slot("03-02", "11:00", "13:00")]
    expect refusal(send_offer(ian, slots)) == "409 overlap"
    expect ian.client.get("/interviewers/{ian.id}/slots").int_at("slots.size") == 0
  })
}

test "an offer with a slot of under 15 minutes saves none of its slots" {
  scenes.with_survey((_, ian) => {
    expect send_offer(ian, [slot("03-02", "17:00", "17:15")]).status() == 204

    too_short = slot("03-03", "19:00", each("19:14:59", "19:14:59.999", "19:00:00.001"))
    expect send_offer(ian, [slot("03-03", "17:00", "18:00"), too_short]).status() == 400
    expect ian.client.get("/interviewers/{ian.id}/slots").json_at("slots")
      == `[{"date":"2027-03-02","starts":"17:00:00","ends":"17:15:00"}]`
  })
}

test "a slot's length is measured on the region's clocks, even as they go forward" {
  scenes.with_survey((sue, ian) => {
    add_region(sue, "north", "Europe/Oslo")
    expect send_offer(ian, [slot("03-28", "01:55", "03:05")]).status() == 204
  })
}

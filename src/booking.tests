import ./samples { add_slots, booking_with, march, spring_day, survey }

// The days of the interviews that are found on the 1st for a diary on `day`, if Ian has these
// slots.
fn interview_days(day: Int, slots: [Int]) -> (Int, Int)? {
  var state = survey()
  add_slots(edit state, "ian", slots)
  booking = try find(state, "north", spring_day(day), march(1))
  (Int(booking.introduction.date.day), Int(booking.collection.date.day))
}

test interview_days {
  15, [8, 18]             => (8, 18)
  15, [7, 16]             => none
  15, [14, 19]            => none
  15, [15, 16]            => none
  15, [14, 15]            => none
  15, [9, 13, 15, 17, 18] => (13, 17)
  3, [2, 4]               => (2, 4)
  3, [1, 4]               => none
  28, [27, 31]            => (27, 31)
}

test "both interviews are with one interviewer, from the household's region" {
  var state = survey()
  add_slots(edit state, "ian", [16])
  add_slots(edit state, "ivy", [14])
  add_slots(edit state, "sol", [14, 16], region: "south")
  expect find(state, "north", spring_day(15), march(1)) is none

  add_slots(edit state, "ivy", [18])
  expect find(state, "north", spring_day(15), march(1))?.collection.interviewer == "ivy"
}

test "a booking takes its slots, and frees them when it moves" {
  var state = survey()
  add_slots(edit state, "ian", [14, 16, 21, 23])
  save(edit state, "h1", :booked(booking_with("ian", 15)))
  expect find(state, "north", spring_day(15), march(1)) is none

  save(edit state, "h1", :booked(booking_with("ian", 22)))
  expect find(state, "north", spring_day(15), march(1)) == booking_with("ian", 15)
}

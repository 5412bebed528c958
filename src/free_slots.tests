import ./samples { add_slots, interview, march, survey }

test "no search finds a leaver's slot, or another region's" {
  var state = survey()
  add_slots(edit state, "ian", [8, 9])
  add_slots(edit state, "ivy", [9, 10])
  add_slots(edit state, "ivy", [7], region: "south")
  state.interviewers.remove("ian")

  dates = Dates { first: march(7), last: march(9) }
  expect first(state, "north", dates, _ => true) == interview("ivy", 9)
  expect page(state, "north", dates, "", 50, _ => true).items == [interview("ivy", 9)]
  expect count(state, "north", march(9), limit: 2) == 1
  expect of_interviewer(state, "ian", dates).is_empty()
}

test "a count of free slots stops at its limit" {
  var state = survey()
  for interviewer in ["ian", "ivy"] { add_slots(edit state, interviewer, [9]) }
  expect [0, 1, 2, 3].map(limit => count(state, "north", march(9), limit)) == [0, 1, 2, 2]
}

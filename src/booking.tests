import ./samples { add_slots, at, booking_with, march, spring_day, survey }
import ./state { Interviewer }

// The days of the interviews that are found on the 1st for a diary on `day`, if Ian has these
// slots.
fn interview_days(day: Int, slots: [Int]) -> (Int, Int)? {
  var state = survey()
  add_slots(edit state, "ian", slots)
  booking = try find(state, "north", spring_day(day), march(1))
  (Int(booking.introduction.date.day), Int(booking.collection.date.day))
}

test interview_days {
  15, [8, 18]             => (8, 18)
  15, [7, 16]             => none
  15, [14, 19]            => none
  15, [15, 16]            => none
  15, [14, 15]            => none
  15, [9, 13, 15, 17, 18] => (13, 17)
  3, [2, 4]               => (2, 4)
  3, [1, 4]               => none
  28, [27, 31]            => (27, 31)
}

test "both interviews are with one interviewer, from the household's region" {
  var state = survey()
  add_slots(edit state, "ian", [16])
  add_slots(edit state, "ivy", [14])
  add_slots(edit state, "sol", [14, 16], region: "south")
  expect find(state, "north", spring_day(15), march(1)) is none

  add_slots(edit state, "ivy", [18])
  expect find(state, "north", spring_day(15), march(1))?.collection.interviewer == "ivy"
}

test "a booking takes its slots, and frees them when it moves" {
  var state = survey()
  add_slots(edit state, "ian", [14, 16, 21, 23])
  save(edit state, "h1", :booked(booking_with("ian", 15)))
  expect find(state, "north", spring_day(15), march(1)) is none

  save(edit state, "h1", :booked(booking_with("ian", 22)))
  expect find(state, "north", spring_day(15), march(1)) == booking_with("ian", 15)
}

type Who = Int where 0 <= it <= 3
type DayNearby = Int where 6 <= it <= 20
data Offer { who: Who, day: DayNearby, is_late: Bool, is_taken: Bool }

// Sol works in the south, and the others in the north.
const staff = ["ian", "ivy", "joe", "sol"]

// Returns a survey with these slots, and the north's free ones after `today` in order of time.
fn with_offers(offers: [Offer], today: Int) -> (State, List<Interview>) {
  var state = survey(), free = List<Interview>()
  for Offer { who, day, is_late, is_taken } in offers {
    (hour, region) = (if is_late { 14 } else { 10 }, if who == 3 { "south" } else { "north" })
    visit = Interview {
      interviewer: staff[who],
      date: march(day),
      starts: at(hour),
      ends: at(hour + 1),
    }

    if state.slots.has(visit.slot()) { continue }
    state.interviewers.put(staff[who], Interviewer { region })
    household = if is_taken { some(Text("h2")) } else { none }
    state.slots.put(visit.slot(), Slot { region, ends: visit.ends, household })
    if not is_taken and region == "north" and day > today { free.push(visit) }
  }

  (state, free.sorted_by(visit => (visit.date, visit.starts, visit.interviewer)))
}

test "a booking has the earliest collection there can be, and then the latest introduction" (
  offers: List<Offer>,
) {
  today = each(1, 9, 13)
  back_on = each<Int?>(none, 8, 12, 14, 15)
  (state, all_free) = with_offers(offers, today)
  free = all_free.filter(visit => visit.date.day >= (back_on else 1))
  back = back_on.map(day => march(day))
  var pairs = List<Booking>()
  for collection in free.filter(visit => 16 <= visit.date.day <= 18) {
    for introduction in reverse free.filter(visit => 8 <= visit.date.day <= 14) {
      if introduction.interviewer != collection.interviewer { continue }
      pairs.push(Booking { day: spring_day(15), introduction, collection, back_on: back })
    }
  }

  expect find(state, "north", spring_day(15), march(today), back) == pairs.first()
}

test "a stand-in is the interviewer's earliest slot, or else a colleague's" (offers: List<Offer>) {
  today = each(1, 9, 16)
  (purpose, first, last) = each((Purpose.introduction, 8, 14), (Purpose.collection, 16, 18))
  back_on = each<Int?>(none, 8, 12, 14)
  (state, free) = with_offers(offers, today)
  fitting = free.filter(visit => max(first, back_on else 1) <= visit.date.day <= last)
  current = Booking { ..booking_with("ivy", 15), back_on: back_on.map(day => march(day)) }
  expect find_stand_in(state, "north", current, purpose, march(today))
    == (fitting.first_where(visit => visit.interviewer == "ivy") else fitting.first())
}

test "an interviewer who has no introduction doesn't hide a colleague's later collection" {
  var state = survey()
  add_slots(edit state, "ian", [16, 17])
  add_slots(edit state, "ivy", [14, 18])
  expect find(state, "north", spring_day(15), march(1))?.collection.interviewer == "ivy"
}

type BackOn = Int where 4 <= it <= 20

test "no search for a replacement is changed by those for other households before it" (
  offers: List<Offer>,
  returns: List<BackOn?>,
) {
  today = each(1, 9)
  (state, _) = with_offers(offers, today)
  var shared = Unbookable()
  for back_on in returns {
    postponement = Postponement { day: spring_day(1), back_on: back_on.map(day => march(day)) }
    var fresh = Unbookable()
    expect find_replacement(state, "north", postponement, march(today), edit shared)
      == find_replacement(state, "north", postponement, march(today), edit fresh)
  }
}

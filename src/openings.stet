// Chooses which date the next household gets.
import time { days_between }
import ./calendar { DiaryDay, Target }

// A date that could be given out.
pub data Opening {
  day: DiaryDay,
  target: Target,  // for its kind of day: its weekday in its season
  counted: Size,   // the diaries that count toward that target
  on_date: Size,   // those of them that are on this date
  in_week: Size,   // the region's counted diaries in this date's week, on any weekday
}

fn Opening.is_below_even_share(self) -> Bool { @on_date < @target / @day.dates_of_kind() }

// The position of the opening whose kind of day has met the least of its target. `goes_before`
// breaks ties. It's none if every target is met.
pub fn neediest(openings: [Opening]) -> Int? {
  claim (result is none) == openings.all(opening => opening.counted >= opening.target)
  claim if result is some(at) {
    0 <= at < openings.size
      and openings[at].counted < openings[at].target
      and every other in openings {
        openings[at].counted * other.target <= other.counted * openings[at].target
      }
  }

  var best: Int? = none
  for at, opening in openings {
    if opening.counted >= opening.target { continue }
    if best is some(so_far) and not goes_before(opening, openings[so_far]) { continue }
    best = at
  }

  best
}

fn goes_before(a: Opening, b: Opening) -> Bool {
  // These compare `counted / target` without rounding.
  (a_share, b_share) = (a.counted * b.target, b.counted * a.target)
  if a_share != b_share { return a_share < b_share }
  if a.on_date != b.on_date { return a.on_date < b.on_date }

  // Dates below their even share will all be needed, and taking them in order wastes the fewest
  // slots. The rest of a target is spread over the weeks.
  is_below = a.is_below_even_share()
  if is_below != b.is_below_even_share() { return is_below }
  if not is_below and a.in_week != b.in_week { return a.in_week < b.in_week }
  days_between(a.day.date, b.day.date) > 0
}

// Brings the counts up to date after a diary is booked on `day`.
pub fn count_booking(edit openings: [Opening], day: DiaryDay) {
  (first, last) = day.week()
  for edit opening in openings {
    if opening.day.is_same_kind(day) { opening.counted += 1 }
    if opening.day.date == day.date { opening.on_date += 1 }
    if first <= opening.day.date <= last { opening.in_week += 1 }
  }
}

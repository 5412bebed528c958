// Decides what to do with each of a leaver's diaries, before handover.stet changes any of them.
import time { Date, days_between }
import zone { LocalTime }
import ./cover { Need, Window }
import ./diary { Booking, Dates, Purpose, SlotKey, is_upcoming }
import ./free_slots
import ./state { State }

// An interview that has to leave its slot.
pub data Move { household: Text, slot: SlotKey, window: Window }

pub data Plan {
  moves: List<Move> = [],       // Each finds a slot, if they're made in this order.
  uncovered: List<Text> = [],   // These households have to give up their slots.
  to_collect: List<Text> = [],  // These stay as they're booked, for a supervisor to collect.
}

// `households` are those that the leaver has still to visit. Earlier diaries come first if there
// aren't enough slots for all.
pub fn make(state: State, region: Str, households: [Text], leaver: Str, now: LocalTime) -> Plan {
  diaries =
    households.map(id => (id, state.booking_of(id).1)).sorted_by(((_, current)) => current.day.date)
  wanted = diaries.map(((id, current)) => moves_for(id, current, leaver, now))
  needs = List.filled_by(diaries.size, at => Need {
    windows: wanted[at].map(move => move.window),
    own_day: colleagues_day(state, diaries[at].1, now.date),
  })

  is_covered = cover.choose(needs, (day, limit) => {
    date = now.date.plus_days(day) else panic("it's no later than an interview's last date")
    free_slots.count(state, region, date, limit)
  })

  var plan = Plan { to_collect: uncollected(state, leaver, now) }
  for at, (id, current) in diaries {
    if is_covered[at] {
      plan.moves += wanted[at]
    } else if current.day.date <= now.date {
      plan.to_collect.push(id)  // Postponing it would throw away a diary that's been kept.
    } else {
      plan.uncovered.push(id)
    }
  }

  plan.moves.sort_by(move => move.window.last)
  plan
}

// The households whose collection by this interviewer has started, with nothing recorded.
fn uncollected(state: State, interviewer: Str, now: LocalTime) -> List<Text> {
  var households = List<Text>()
  for row in state.slots.all().under(interviewer) {
    if is_upcoming(row.key(), now) { break }
    id = row.value().household else continue
    if state.booking_of(id).1.collection.slot() == row.key() { households.push(id) }
  }

  households
}

// The day of a leaver's diary's interview with a colleague, if its slot could be booked again. A
// diary whose day has begun has none, so any that has one is postponed if it isn't covered.
fn colleagues_day(state: State, current: Booking, today: Date) -> Int? {
  [current.introduction, current.collection]
    .first_where(visit => not state.has_left(visit.interviewer) and visit.date > today)
    .map(visit => days_between(today, visit.date))
}

// The household's interviews with this interviewer that haven't started.
fn moves_for(id: Str, current: Booking, interviewer: Str, now: LocalTime) -> List<Move> {
  Purpose.all.filter_map(purpose => {
    slot = current.interview(purpose).slot()
    if slot.0 != interviewer or not current.is_still_to_come(slot, now) { return none }
    Move { household: id, slot, window: in_days(current.dates_for(purpose, now.date), now.date) }
  })
}

// These dates as `cover` counts them. An interview that has none left gets an empty window.
fn in_days(dates: Dates?, today: Date) -> Window {
  Dates { first, last } = dates else return Window { first: 1, last: 0 }
  Window { first: days_between(today, first), last: days_between(today, last) }
}

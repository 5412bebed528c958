// Decides what to do with each of a leaver's diaries, before handover.stet changes any of them.
import time { Date, days_between }
import zone { LocalTime }
import ./booking
import ./cover { Need, Window }
import ./diary { Booking, Purpose, SlotKey, is_upcoming, window }
import ./state { State }

// An interview that has to leave its slot.
pub data Move { household: Text, slot: SlotKey, window: Window }

pub data Plan {
  moves: List<Move> = [],       // Each finds a slot, if they're made in this order.
  uncovered: List<Text> = [],   // These households have to give up their slots.
  to_collect: List<Text> = [],  // These stay as they're booked, for a supervisor to collect.
}

// `households` are those that the leaver has still to visit. Earlier diaries come first if there
// aren't enough slots for all.
pub fn make(state: State, region: Str, households: [Text], leaver: Str, now: LocalTime) -> Plan {
  diaries =
    households.map(id => (id, state.booking_of(id).1)).sorted_by(((_, current)) => current.day.date)
  wanted = diaries.map(((id, current)) => moves_for(id, current, leaver, now))
  needs = List.filled_by(diaries.size, at => Need {
    windows: wanted[at].map(move => move.window),
    own_day: colleagues_day(state, diaries[at].1, now.date),
  })

  is_covered = cover.choose(needs, (day, limit) => {
    date = now.date.plus_days(day) else panic("it's no later than an interview's last date")
    booking.count_free(state, region, date, limit)
  })

  var plan = Plan { to_collect: uncollected(state, leaver, now) }
  for at, (id, current) in diaries {
    if is_covered[at] {
      plan.moves += wanted[at]
    } else if current.day.date <= now.date {
      plan.to_collect.push(id)  // Postponing it would throw away a diary that's been kept.
    } else {
      plan.uncovered.push(id)
    }
  }

  plan.moves.sort_by(move => move.window.last)
  plan
}

// The households whose collection by this interviewer has started, with nothing recorded.
fn uncollected(state: State, interviewer: Str, now: LocalTime) -> List<Text> {
  var households = List<Text>()
  for row in state.slots.all().under(interviewer) {
    if is_upcoming(row.key(), now) { break }
    id = row.value().household else continue
    if state.booking_of(id).1.collection.slot() == row.key() { households.push(id) }
  }

  households
}

// The day of a leaver's diary's interview with a colleague, if its slot could be booked again. A
// diary whose day has begun has none, so any that has one is postponed if it isn't covered.
fn colleagues_day(state: State, current: Booking, today: Date) -> Int? {
  [current.introduction, current.collection]
    .first_where(visit => state.interviewers.has(visit.interviewer) and visit.date > today)
    .map(visit => days_between(today, visit.date))
}

// The household's interviews with this interviewer that haven't started.
fn moves_for(id: Str, current: Booking, interviewer: Str, now: LocalTime) -> List<Move> {
  diary_day = days_between(now.date, current.day.date)
  soonest = if current.back_on is some(back) { max(days_between(now.date, back), 1) } else { 1 }
  visits = [(Purpose.introduction, current.introduction), (Purpose.collection, current.collection)]
  visits.filter_map(((purpose, interview)) => {
    if interview.interviewer != interviewer or not current.is_still_to_come(interview.slot(), now) {
      return none
    }

    // No interview is booked for today, so the window may be empty.
    (start, end) = window(purpose)
    days = Window { first: max(diary_day + start, soonest), last: diary_day + end }
    Move { household: id, slot: interview.slot(), window: days }
  })
}

// Hands a leaver's interviews over to colleagues, and postpones the diaries that they can't cover.
import json { Json }
import time { Date, days_between }
import zone { LocalTime }
import server/saved_state { Tx }
import ./booking
import ./cover { Need, Window }
import ./diary { Booking, Postponement, Purpose, SlotKey, is_upcoming, window }
import ./moving { is_same_diary }
import ./state { State }

// What became of a leaver's households, by id.
pub data Handover is Json {
  moved: List<Text> = [],       // They keep their dates, with other interviewers.
  postponed: List<Text> = [],   // They get replacement dates in the next batch that can.
  to_collect: List<Text> = [],  // Their diary day has begun, so a supervisor has to collect it.
}

// All that a handover may do to a household: postpone it, or move its interviews and record that.
spec fn is_handed_over(before: State, after: State, id: Str) -> Bool {
  (earlier, later) = (before.households.row(id), after.households.row(id))
  new_entries = after.history_size(id) - before.history_size(id)
  new_entries >= 0
    and later?.region == earlier?.region
    and later?.diary.day() == earlier?.diary.day()
    and (later == earlier
      or (earlier?.diary is some(:booked(_)) and later?.diary is some(:booked(_) | :postponed(_))))
    and if later?.diary is some(:booked(now)) {
      earlier?.diary is some(:booked(was))
        and is_same_diary(was, now)
        and new_entries >= now.moves_since(was)
    }
}

spec fn only_hands_over(before: State, after: State) -> Bool {
  every id: Text { is_handed_over(before, after, id) }
}

// Every entry is as it was, or is new and belongs to its own household.
spec fn keeps_history(before: State, after: State) -> Bool {
  every key: (Text, Int) {
    identical(after.events.row(key), before.events.row(key))
      or (before.events.row(key) is none and after.events.row(key)?.owner == some(key.0))
  }
}

// A step that changes one household has to answer only for that one.
proof fn after_changing(start: State, before: State, after: State, id: Str) {
  require only_hands_over(start, before), is_handed_over(start, after, id)
  require after.households.differs_only_at(before.households, id)
  require every other: Text { after.history_size(other) >= before.history_size(other) }
  claim only_hands_over(start, after)
}

const leaving_note = "The interviewer left."

// Removes an interviewer and their free slots, and hands over the interviews that haven't started.
pub fn remove_interviewer(edit state: State, tx: Tx, interviewer: Str) -> Handover {
  claim identical(state, State {
    ..old state,
    interviewers: state.interviewers,
    households: state.households,
    slots: state.slots,
    events: state.events,
  })

  claim only_hands_over(old state, state)
  claim keeps_history(old state, state)
  claim booking.offers_no_slot(old state, state)
  claim if (old state).is_valid() { state.is_valid() }

  // This follows from `only_hands_over`, but the rules' proofs need it in their own words.
  claim every id: Text {
    if state.households.row(id)?.diary.booking() is some(booked) {
      (old state).households.row(id)?.diary.booking() is some(was)
        and is_same_diary(was, booked)
        and state.history_size(id) - (old state).history_size(id) >= booked.moves_since(was)
    }
  }

  region = state.interviewers.get(interviewer)?.region else return Handover {}
  now = state.local_time(region, tx.now)
  state.interviewers.remove(interviewer)

  var households = Set<Text>()
  for (key, slot) in state.slots.all().under(interviewer).from((interviewer, now.date)).to_list() {
    if slot.household is some(id) {
      if is_still_to_come(state.booking_of(id).1, key, now) { households.add(id) }
    } else {
      state.slots.remove(key)
    }
  }

  var (moves, uncovered) = plan(state, region, households.keys(), interviewer, now)
  var handover = Handover { to_collect: uncollected(state, interviewer, now) }
  var given_up = List<(Text, Booking)>()
  for id in uncovered {
    invariant if (old state).is_valid() { state.is_valid() }
    invariant booking.offers_no_slot(old state, state)
    invariant only_hands_over(old state, state)
    invariant every other: Text {
      state.households.row(other) == (old state).households.row(other)
        or state.households.row(other)?.diary is some(:postponed(_))
    }

    invariant every (other, was) in given_up {
      (old state).households.row(other)?.diary == some(:booked(was))
    }

    (_, current) = state.booking_of(id)
    if current.day.date <= now.date {
      handover.to_collect.push(id)  // Postponing it would throw away a diary that's been kept.
    } else {
      booking.save(edit state, id, :postponed(Postponement { day: current.day }))
      given_up.push((id, current))
    }
  }

  for Move { household, slot, .. } in moves {
    invariant booking.offers_no_slot(old state, state)
    invariant only_hands_over(old state, state)
    invariant keeps_history(old state, state)

    spec before = state
    prove is_handed_over(old state, state, household)
    (_, was) = state.booking_of(household)
    if not moving.move_interview(edit state, household, slot, now.date) {
      panic("it was promised a slot")
    }

    moving.record_moves(edit state, tx, household, was, leaving_note)
    proof after_changing(old state, before, state, household)
  }

  // A diary that gave up its colleague's slot may still find both interviews in what's left.
  for (id, was) in given_up {
    invariant if (old state).is_valid() { state.is_valid() }
    invariant booking.offers_no_slot(old state, state)
    invariant only_hands_over(old state, state)
    invariant keeps_history(old state, state)

    spec before = state
    prove (old state).households.row(id)?.diary == some(:booked(was))
    prove is_handed_over(old state, state, id)
    if with_stand_ins(state, region, was, now.date) is some(again) {
      booking.save(edit state, id, :booked(again))
      moving.record_moves(edit state, tx, id, was, leaving_note)
      prove is_handed_over(old state, state, id)
      _ = uncovered.swap_remove(id)
    } else {
      state.record(tx, id, :postponement, was.day.date, leaving_note)
      prove is_handed_over(old state, state, id)
      handover.postponed.push(id)
    }

    proof after_changing(old state, before, state, id)
  }

  handover.moved = households.keys().filter(id => not uncovered.has(id))
  handover
}

// The same booking with both of its interviews in free slots, if there are any that will do.
fn with_stand_ins(state: State, region: Str, was: Booking, today: Date) -> Booking? {
  claim if result is some(found) {
    is_same_diary(was, found)
      and booking.is_free(state, found.introduction)
      and booking.is_free(state, found.collection)
  }

  Booking { day, introduction, collection, is_introduced, back_on } = was
  if is_introduced { return none }
  Booking {
    ..was,
    introduction: try booking.find_stand_in(
      state, region, day, :introduction, introduction.interviewer, today, back_on,
    ),
    collection: try booking.find_stand_in(
      state, region, day, :collection, collection.interviewer, today, back_on,
    ),
  }
}

// An introduction that was held seems upcoming again if the region's clocks go back.
fn is_still_to_come(current: Booking, slot: SlotKey, now: LocalTime) -> Bool {
  is_upcoming(slot, now) and not current.was_introduced_in(slot)
}

// The households whose collection by this interviewer has started, with nothing recorded.
fn uncollected(state: State, interviewer: Str, now: LocalTime) -> List<Text> {
  var households = List<Text>()
  for row in state.slots.all().under(interviewer) {
    if is_upcoming(row.key(), now) { break }
    id = row.value().household else continue
    if state.booking_of(id).1.collection.slot() == row.key() { households.push(id) }
  }

  households
}

// An interview that has to leave its slot.
data Move { household: Text, slot: SlotKey, window: Window }

// Returns the moves that can be made, in the order to make them, and the households that can't be
// covered. Earlier diaries come first if there aren't enough slots for all.
fn plan(
  state: State,
  region: Str,
  households: [Text],
  interviewer: Str,
  now: LocalTime,
) -> (List<Move>, Set<Text>) {
  diaries =
    households.map(id => (id, state.booking_of(id).1)).sorted_by(((_, current)) => current.day.date)
  wanted = diaries.map(((id, current)) => moves_for(id, current, interviewer, now))
  needs = List.filled_by(diaries.size, at => Need {
    windows: wanted[at].map(move => move.window),
    own_day: colleagues_day(state, diaries[at].1, now.date),
  })

  kept = cover.choose(needs, (day, limit) => {
    date = now.date.plus_days(day) else panic("it's no later than an interview's last date")
    booking.count_free(state, region, date, limit)
  })

  var moves = List<Move>(), uncovered = Set<Text>()
  for at, (id, _) in diaries {
    if kept[at] { moves += wanted[at] } else { uncovered.add(id) }
  }

  (moves.sorted_by(move => move.window.last), uncovered)
}

// The day of a leaver's diary's interview with a colleague, if its slot could be booked again. A
// diary whose day has begun has none, so any that has one is postponed if it isn't covered.
fn colleagues_day(state: State, current: Booking, today: Date) -> Int? {
  [current.introduction, current.collection]
    .first_where(visit => state.interviewers.has(visit.interviewer) and visit.date > today)
    .map(visit => days_between(today, visit.date))
}

// The household's interviews with this interviewer that haven't started.
fn moves_for(id: Str, current: Booking, interviewer: Str, now: LocalTime) -> List<Move> {
  diary_day = days_between(now.date, current.day.date)
  soonest = if current.back_on is some(back) { max(days_between(now.date, back), 1) } else { 1 }
  visits = [(Purpose.introduction, current.introduction), (Purpose.collection, current.collection)]
  visits.filter_map(((purpose, interview)) => {
    if interview.interviewer != interviewer
        or not is_still_to_come(current, interview.slot(), now) {
      return none
    }

    // No interview is booked for today, so the window may be empty.
    (start, end) = window(purpose)
    days = Window { first: max(diary_day + start, soonest), last: diary_day + end }
    Move { household: id, slot: interview.slot(), window: days }
  })
}

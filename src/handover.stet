// Hands a leaver's interviews over to colleagues, and postpones the diaries that they can't cover.
import json { Json }
import time { Date }
import zone { LocalTime }
import server/saved_state { Tx }
import ./booking
import ./diary { Booking, Postponement }
import ./free_slots { is_free }
import ./handover_plan { Move }
import ./moving { is_same_diary }
import ./state { State }

// What became of a leaver's households, by id.
pub data Handover is Json {
  moved: List<Text> = [],       // They keep their dates, with other interviewers.
  postponed: List<Text> = [],   // They get replacement dates in the next batch that can.
  to_collect: List<Text> = [],  // Their diary day has begun, so a supervisor has to collect it.
}

const leaving_note = "The interviewer left."

// Removes an interviewer and their free slots, and hands over the interviews that haven't started.
pub fn remove_interviewer(edit state: State, tx: Tx, interviewer: Str) -> Handover {
  claim identical(state, State {
    ..old state,
    interviewers: state.interviewers,
    households: state.households,
    slots: state.slots,
    events: state.events,
  })

  claim only_hands_over(old state, state)
  claim keeps_history(old state, state)
  claim booking.offers_no_slot(old state, state)
  claim if (old state).is_valid() { state.is_valid() }

  // This follows from `only_hands_over`, but the rules' proofs need it in their own words.
  claim every id: Text {
    if state.households.row(id)?.diary.booking() is some(booked) {
      (old state).households.row(id)?.diary.booking() is some(was)
        and is_same_diary(was, booked)
        and state.history_size(id) - (old state).history_size(id) >= booked.moves_since(was)
    }
  }

  region = state.interviewers.get(interviewer)?.region else return Handover {}
  now = state.local_time(region, tx.now)
  state.interviewers.remove(interviewer)
  households = clear_calendar(edit state, interviewer, now)
  plan = handover_plan.make(state, region, households, interviewer, now)

  // The moves may need the colleagues' slots that uncovered diaries have, so those are freed first.
  released = release(edit state, plan.uncovered)
  make_moves(edit state, tx, plan.moves, now.date)
  postponed = rebook_or_postpone(edit state, tx, region, released, now.date)

  not_moved = Set.of(postponed + plan.to_collect)
  moved = households.filter(id => not not_moved.has(id))
  Handover { moved, postponed, to_collect: plan.to_collect }
}

// Removes the leaver's free slots from today on, and returns the households still to be visited.
fn clear_calendar(edit state: State, leaver: Str, now: LocalTime) -> List<Text> {
  claim identical(state, State { ..old state, slots: state.slots })
  claim booking.offers_no_slot(old state, state)
  claim if (old state).is_valid() { state.is_valid() }

  var households = Set<Text>()
  for (key, slot) in state.slots.all().under(leaver).from((leaver, now.date)).to_list() {
    if slot.household is some(id) {
      if state.booking_of(id).1.is_still_to_come(key, now) { households.add(id) }
    } else {
      state.slots.remove(key)
    }
  }

  households.keys()
}

// The diaries that have let go of their slots, each with the booking that it had.
type Released = List<(Text, Booking)>

// Frees these diaries' slots. A diary that has none can only be saved as postponed, but its history
// says nothing until `rebook_or_postpone` has settled it.
fn release(edit state: State, households: [Text]) -> Released {
  claim identical(state, State { ..old state, households: state.households, slots: state.slots })
  claim only_hands_over(old state, state)
  claim were_booked(old state, result)
  claim booking.offers_no_slot(old state, state)
  claim if (old state).is_valid() { state.is_valid() }

  var released = Released()
  for id in households {
    invariant booking.offers_no_slot(old state, state)
    invariant only_hands_over(old state, state)
    invariant were_booked(old state, released)
    invariant every other: Text {
      state.households.row(other) == (old state).households.row(other)
        or state.households.row(other)?.diary is some(:postponed(_))
    }

    (_, was) = state.booking_of(id)
    booking.save(edit state, id, :postponed(Postponement { day: was.day }))
    released.push((id, was))
  }

  released
}

fn make_moves(edit state: State, tx: Tx, moves: [Move], today: Date) {
  claim keeps_the_rest(old state, state)
  claim only_hands_over(old state, state)
  claim if (old state).is_valid() { state.is_valid() }

  for Move { household, slot, .. } in moves {
    invariant keeps_the_rest(old state, state)
    invariant only_hands_over(old state, state)

    spec before = state
    prove is_handed_over(old state, state, household)
    (_, was) = state.booking_of(household)
    if not moving.move_interview(edit state, household, slot, today) {
      panic("it was promised a slot")
    }

    moving.record_moves(edit state, tx, household, was, leaving_note)
    proof after_changing(old state, before, state, household)
  }
}

// A released diary keeps its date if the slots that are left can take both of its interviews. The
// others stay postponed, and are returned.
fn rebook_or_postpone(
  edit state: State,
  tx: Tx,
  region: Str,
  released: Released,
  today: Date,
) -> List<Text> {
  claim keeps_the_rest(old state, state)
  claim every id: Text { is_settled(old state, state, released, id) }
  claim if (old state).is_valid() { state.is_valid() }

  var postponed = List<Text>()
  for (id, was) in released {
    invariant keeps_the_rest(old state, state)
    invariant every other: Text { is_settled(old state, state, released, other) }
    invariant if (old state).is_valid() { state.is_valid() }

    if with_stand_ins(state, region, was, today) is some(again) {
      booking.save(edit state, id, :booked(again))
      moving.record_moves(edit state, tx, id, was, leaving_note)
    } else {
      state.record(tx, id, :postponement, was.day.date, leaving_note)
      postponed.push(id)
    }
  }

  postponed
}

// The same booking with both of its interviews in free slots, if there are any that will do.
fn with_stand_ins(state: State, region: Str, was: Booking, today: Date) -> Booking? {
  claim if result is some(found) {
    is_same_diary(was, found)
      and is_free(state, found.introduction)
      and is_free(state, found.collection)
  }

  if was.is_introduced { return none }
  introduction = try booking.find_stand_in(state, region, was, :introduction, today)
  collection = try booking.find_stand_in(state, region, was, :collection, today)
  Booking { ..was, introduction, collection }
}

// All that a handover may do to a household: postpone it, or move its interviews and record that.
spec fn is_handed_over(before: State, after: State, id: Str) -> Bool {
  (earlier, later) = (before.households.row(id), after.households.row(id))
  new_entries = after.history_size(id) - before.history_size(id)
  new_entries >= 0
    and later?.region == earlier?.region
    and later?.diary.day() == earlier?.diary.day()
    and (later == earlier
      or (earlier?.diary is some(:booked(_)) and later?.diary is some(:booked(_) | :postponed(_))))
    and if later?.diary is some(:booked(now)) {
      earlier?.diary is some(:booked(was))
        and is_same_diary(was, now)
        and new_entries >= now.moves_since(was)
    }
}

spec fn only_hands_over(before: State, after: State) -> Bool {
  every id: Text { is_handed_over(before, after, id) }
}

// Every entry is as it was, or is new and belongs to its own household.
spec fn keeps_history(before: State, after: State) -> Bool {
  every key: (Text, Int) {
    identical(after.events.row(key), before.events.row(key))
      or (before.events.row(key) is none and after.events.row(key)?.owner == some(key.0))
  }
}

// Only diaries, slots and histories have changed. No slot is new, and no history is rewritten.
spec fn keeps_the_rest(before: State, after: State) -> Bool {
  identical(after, State {
    ..before,
    households: after.households,
    slots: after.slots,
    events: after.events,
  })
    and booking.offers_no_slot(before, after)
    and keeps_history(before, after)
}

spec fn were_booked(state: State, released: Released) -> Bool {
  every (id, was) in released { state.households.row(id)?.diary == some(:booked(was)) }
}

// The household is as it was, or else has the diary back that it released, with its moves recorded.
spec fn is_settled(before: State, after: State, released: Released, id: Str) -> Bool {
  (earlier, later) = (before.households.row(id), after.households.row(id))
  new_entries = after.history_size(id) - before.history_size(id)
  new_entries >= 0
    and (later == earlier
      or (later?.region == earlier?.region
        and later?.diary is some(:booked(now))
        and any (other, was) in released {
          other == id and is_same_diary(was, now) and new_entries >= now.moves_since(was)
        }))
}

// A step that changes one household has to answer only for that one.
proof fn after_changing(start: State, before: State, after: State, id: Str) {
  require only_hands_over(start, before), is_handed_over(start, after, id)
  require after.households.differs_only_at(before.households, id)
  require every other: Text { after.history_size(other) >= before.history_size(other) }
  claim only_hands_over(start, after)
}

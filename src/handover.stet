// Moves interviews that their interviewer can no longer make.
import json { Json }
import time { Date }
import zone { LocalTime }
import server/saved_state { Tx }
import ./booking
import ./diary { Booking, SlotKey }
import ./state { State }

// Only this household and the slots have changed, and it's still booked for the same day.
spec fn only_moves_interviews(before: State, after: State, id: Str) -> Bool {
  identical(after, State { ..before, households: after.households, slots: after.slots })
    and booking.keeps_calendars(before, after)
    and after.households.differs_only_at(before.households, id)
    and before.households.row(id) is some(earlier)
    and after.households.row(id) is some(later)
    and earlier.diary is :booked(old_booking)
    and later.diary is :booked(new_booking)
    and later.region == earlier.region
    and new_booking.day == old_booking.day
}

// Moves the household's interview out of this slot, and keeps its diary date. Returns false, and
// changes nothing, if no other slot will do.
pub fn move_interview(edit state: State, id: Str, slot: SlotKey, today: Date) -> Bool {
  claim only_moves_interviews(old state, state, id)
  claim if (old state).is_valid() { state.is_valid() }

  // The household has left the slot, so it can be removed.
  spec was_held = (old state).is_valid() and (old state).slots.row(slot)?.household == some(id)
  claim if result and was_held {
    state.households.row(id)?.diary.uses_slot(slot) == some(false)
  }

  (region, current) = booking_of(state, id)
  moved = if current.introduction.slot() == slot {
    booking.find_stand_in(state, region, current.day, :introduction, slot.0, today)
      .map(introduction => Booking { ..current, introduction })
  } else {
    booking.find_stand_in(state, region, current.day, :collection, slot.0, today)
      .map(collection => Booking { ..current, collection })
  }

  booking.save(edit state, id, :booked(moved else return false))
  true
}

fn booking_of(state: State, id: Str) -> (Text, Booking) {
  household = state.households.get(id) else panic("a slot names an enrolled household")
  (household.region, household.diary.booking() else panic("only a booked household has slots"))
}

// What became of a leaver's households, by id.
pub data Handover is Json {
  moved: List<Text> = [],       // They keep their dates, with other interviewers.
  postponed: List<Text> = [],   // They get replacement dates in the next batch that can.
  to_collect: List<Text> = [],  // Their diary day has begun, so a supervisor has to collect it.
}

// Removes an interviewer and their free slots, and hands over the interviews that haven't started.
pub fn remove_interviewer(edit state: State, tx: Tx, interviewer: Str) -> Handover {
  region = state.interviewers.get(interviewer)?.region else return Handover {}
  now = state.local_time(region, tx.now)
  state.interviewers.remove(interviewer)

  var households = Set<Text>()
  for (key, slot) in state.slots.all().under(interviewer).from((interviewer, now.date)).to_list() {
    if slot.household is some(id) {
      if (key.1, key.2) > (now.date, now.time) { households.add(id) }
    } else {
      state.slots.remove(key)
    }
  }

  var handover = Handover {}
  for id in households {
    invariant if (old state).is_valid() { state.is_valid() }

    (_, current) = booking_of(state, id)
    if move_interviews(edit state, id, interviewer, now) {
      handover.moved.push(id)
    } else if current.day.date <= now.date {
      handover.to_collect.push(id)  // Postponing it would throw away a diary that's been kept.
    } else {
      booking.save(edit state, id, :postponed(current.day))
      state.record(tx, id, :postponement, current.day.date, "The interviewer left.")
      handover.postponed.push(id)
    }
  }

  handover
}

// Returns false if the household is left with an upcoming interview of this interviewer's.
fn move_interviews(edit state: State, id: Str, interviewer: Str, now: LocalTime) -> Bool {
  claim only_moves_interviews(old state, state, id)
  claim if (old state).is_valid() { state.is_valid() }

  (_, current) = booking_of(state, id)
  for interview in [current.introduction, current.collection] {
    is_upcoming = (interview.date, interview.starts) > (now.date, now.time)
    if interview.interviewer != interviewer or not is_upcoming { continue }
    if not move_interview(edit state, id, interview.slot(), now.date) { return false }
  }

  true
}

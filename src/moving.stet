// Moves a booked diary's interviews to other slots while it keeps its date, as a withdrawal, a miss
// and a dismissal each do.
import time { Date }
import server/saved_state { Tx }
import ./booking
import ./diary { Booking, Purpose, SlotKey }
import ./state { only_adds_history, State }

// It's for the same day, with the same `back_on`. An introduction that was held is as it was.
pub spec fn is_same_diary(was: Booking, now: Booking) -> Bool {
  now.day == was.day
    and now.back_on == was.back_on
    and now.is_introduced == was.is_introduced
    and (now.introduction == was.introduction or not was.is_introduced)
}

// Only this household and the slots have changed, and at most one of its interviews has moved.
pub spec fn only_moves_interviews(before: State, after: State, id: Str) -> Bool {
  identical(after, State { ..before, households: after.households, slots: after.slots })
    and booking.keeps_calendars(before, after)
    and after.households.differs_only_at(before.households, id)
    and before.households.row(id) is some(earlier)
    and after.households.row(id) is some(later)
    and earlier.diary is :booked(old_booking)
    and later.diary is :booked(new_booking)
    and later.region == earlier.region
    and is_same_diary(old_booking, new_booking)
    and new_booking.moves_since(old_booking) <= 1
}

// Moves the household's interview out of this slot, and keeps its diary date. Returns false, and
// changes nothing, if no other slot will do.
pub fn move_interview(edit state: State, id: Str, slot: SlotKey, today: Date) -> Bool {
  claim only_moves_interviews(old state, state, id)
  claim if (old state).is_valid() { state.is_valid() }
  claim result or state.households.row(id) == (old state).households.row(id)
  claim (old state).households.row(id)?.diary is some(:booked(was))
    and state.households.row(id)?.diary is some(:booked(now))
    and (was.introduction.slot() == slot or now.introduction == was.introduction)

  // The household has left the slot, so it can be removed.
  spec was_held = (old state).is_valid() and (old state).slots.row(slot)?.household == some(id)
  claim if result and was_held {
    state.households.row(id)?.diary.uses_slot(slot) == some(false)
  }

  (region, current) = state.booking_of(id)
  if current.was_introduced_in(slot) { panic("a held introduction is never moved") }
  purpose: Purpose = if current.introduction.slot() == slot { :introduction } else { :collection }
  stand_in = booking.find_stand_in(state, region, current, purpose, today) else return false
  booking.save(edit state, id, :booked(current.with_interview(purpose, stand_in)))
  true
}

// Adds an entry to the household's history for each interview that isn't as it was.
pub fn record_moves(edit state: State, tx: Tx, id: Str, was: Booking, note: Str) {
  claim only_adds_history(old state, state, id)
  claim state.households.row(id)?.diary is some(:booked(now))
    and state.history_size(id) - (old state).history_size(id) >= now.moves_since(was)

  (_, now) = state.booking_of(id)
  if now.introduction != was.introduction {
    state.record(tx, id, :moved_introduction, was.day.date, note)
  }

  if now.collection != was.collection {
    state.record(tx, id, :moved_collection, was.day.date, note)
  }
}

// Finds interviews for a diary day, and keeps slots in step with the diaries that use them.
import time { Date }
import ./calendar { DiaryDay }
import ./diary { Booking, Diary, Interview, Postponement, Purpose, SlotKey, dates_for }
import ./free_slots { is_free }
import ./state { Household, Slot, State }

// Finds one interviewer for both interviews, with the earliest collection that's possible and then
// the latest introduction. Neither is today, so that the household gets some notice.
pub fn find(
  state: State,
  region: Str,
  day: DiaryDay,
  today: Date,
  back_on: Date? = none,
) -> Booking? {
  claim if result is some(found) { found.day == day and not found.is_introduced }
  claim if result is some(found) { found.back_on == back_on }
  claim if result is some(found) {
    is_free(state, found.introduction) and is_free(state, found.collection)
  }

  introduction_dates = try dates_for(:introduction, day, today, back_on)
  collection_dates = try dates_for(:collection, day, today, back_on)

  var tried = Set<Text>(), introduction: Interview? = none
  collection = try free_slots.first(state, region, collection_dates, interviewer => {
    if not tried.add(interviewer) { return false }
    introduction = free_slots.of_interviewer(state, interviewer, introduction_dates).last()
    introduction is not none
  })

  Booking { day, introduction: try introduction, collection, back_on }
}

// Finds the earliest other slot for one interview, with the same interviewer if they have one.
pub fn find_stand_in(
  state: State,
  region: Str,
  current: Booking,
  purpose: Purpose,
  today: Date,
) -> Interview? {
  claim if result is some(found) { is_free(state, found) }

  dates = try current.dates_for(purpose, today)
  own = free_slots.of_interviewer(state, current.interview(purpose).interviewer, dates)
  own.first() else free_slots.first(state, region, dates, _ => true)
}

// The diary dates for which a search has found no interviews, each with the first date that it
// tried for the introduction. A household that's home before then may still get that diary date.
pub type Unbookable = Map<Date, Date>

// Finds the earliest replacement for a postponed diary, with its interviews. `unbookable` may be
// used again only while no slot is freed or added.
pub fn find_replacement(
  state: State,
  region: Str,
  postponement: Postponement,
  today: Date,
  edit unbookable: Unbookable,
) -> Booking? {
  claim if result is some(found) { is_replacement_for(postponement, found) }
  claim if result is some(found) {
    is_free(state, found.introduction) and is_free(state, found.collection)
  }

  Postponement { day, back_on } = postponement
  for later in day.replacements() {
    first = dates_for(:introduction, later, today, back_on)?.first else continue
    if unbookable.get(later.date) is some(tried_from) and tried_from <= first { continue }
    if find(state, region, later, today, back_on) is some(found) { return found }
    unbookable[later.date] = first
  }

  none
}

// It's on a later day of the same kind, has the same `back_on`, and is still to be introduced.
pub spec fn is_replacement_for(postponement: Postponement, booking: Booking) -> Bool {
  booking.day.can_replace(postponement.day)
    and booking.back_on == postponement.back_on
    and not booking.is_introduced
}

// The diary is postponed in just this way, or already has its replacement.
pub spec fn is_postponement(postponement: Postponement, diary: Diary) -> Bool {
  diary == :postponed(postponement)
    or (diary is :booked(moved) and is_replacement_for(postponement, moved))
}

// Moves a booked diary to its replacement, or leaves it postponed if there's none yet.
pub fn postpone(
  edit state: State,
  id: Str,
  region: Str,
  postponement: Postponement,
  today: Date,
) -> Diary {
  claim identical(state, State { ..old state, households: state.households, slots: state.slots })
  claim state.households.differs_only_at(old state.households, id)
  claim (old state).households.row(id) is some(earlier)
    and state.households.row(id) == some(Household { ..earlier, diary: result })
  claim is_postponement(postponement, result)
  claim keeps_calendars(old state, state)
  claim if (old state).is_valid() { state.is_valid() }

  // This comes first, since the old collection's slot may suit the new introduction.
  save(edit state, id, :postponed(postponement))
  var unbookable = Unbookable()
  found = find_replacement(state, region, postponement, today, edit unbookable)
    else return :postponed(postponement)
  save(edit state, id, :booked(found))
  :booked(found)
}

// Each of the diary's interviews is in a slot that's free, or is already this household's.
pub spec fn has_room(state: State, id: Str, diary: Diary) -> Bool {
  :booked(booking) = diary else return true
  (is_free(state, booking.introduction) or state.holds(id, booking.introduction))
    and (is_free(state, booking.collection) or state.holds(id, booking.collection))
}

// Every slot is there as it was, though it may have a new household, unless its interviewer has
// left.
pub spec fn keeps_calendars(before: State, after: State) -> Bool {
  every key: SlotKey {
    after.slots.row(key)?.ends == before.slots.row(key)?.ends
      or (after.slots.row(key) is none and before.interviewers.row(key.0) is none)
  }
}

// Each slot was already there, with the same times.
pub spec fn offers_no_slot(before: State, after: State) -> Bool {
  every key: SlotKey {
    if after.slots.row(key) is some(slot) { before.slots.row(key)?.ends == some(slot.ends) }
  }
}

// Every change to a diary is made here. It frees the slots that are no longer used, and takes the
// new ones.
pub fn save(edit state: State, id: Str, diary: Diary) {
  claim identical(state, State { ..old state, households: state.households, slots: state.slots })
  claim state.households.differs_only_at(old state.households, id)
  claim (old state).households.row(id) is some(earlier)
    and state.households.row(id) == some(Household { ..earlier, diary })
  claim keeps_calendars(old state, state)
  claim if (old state).is_valid() and has_room(old state, id, diary) { state.is_valid() }

  var household = state.households.get(id) else panic("only an enrolled household has a diary")
  if household.diary is :booked(booking) {
    for slot in [booking.introduction.slot(), booking.collection.slot()] {
      if not diary.uses_slot(slot) { free_slot(edit state, slot, id) }
    }
  }

  if diary is :booked(booking) {
    for slot in [booking.introduction.slot(), booking.collection.slot()] {
      if not household.diary.uses_slot(slot) { take_slot(edit state, slot, id) }
    }
  }

  // What has become of each slot. Saying so keeps the proof of `is_valid` short.
  prove every key: SlotKey {
    match (household.diary.uses_slot(key), diary.uses_slot(key)) {
      (true, false) => (old state).slots.row(key)?.household == some(id)
        and state.slots.row(key)?.household is none
      (false, true) => (old state).slots.row(key) is some(slot)
        and slot.household is none
        and state.slots.row(key) == some(Slot { ..slot, household: id })
      else => state.slots.row(key) == (old state).slots.row(key)
    }
  }

  household.diary = diary
  state.households.put(id, household)
}

fn free_slot(edit state: State, key: SlotKey, id: Str) {
  slot = state.slots.get(key) else panic("a booked slot is never removed")
  if slot.household != some(Text(id)) { panic("a booked slot names its household") }
  if state.has_left(key.0) {
    state.slots.remove(key)
  } else {
    state.slots.put(key, Slot { ..slot, household: none })
  }
}

fn take_slot(edit state: State, key: SlotKey, id: Str) {
  slot = state.slots.get(key) else panic("an interview is found among the slots")
  if slot.household is not none { panic("an interview is found among the free slots") }
  state.slots.put(key, Slot { ..slot, household: id })
}

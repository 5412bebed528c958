// Finds interviews for a diary day, and keeps slots in step with the diaries that use them.
import time { Date, days_between }
import ./calendar { DiaryDay }
import ./diary { Booking, Diary, Interview, Postponement, Purpose, SlotKey, window }
import ./state { Household, Slot, State }

// The first and last dates for an interview, if it has any left. None is before tomorrow, or before
// the household is back.
pub fn dates_for(purpose: Purpose, day: DiaryDay, today: Date, back_on: Date?) -> (Date, Date)? {
  (start, end) = window(purpose)
  var first = try day.date.plus_days(max(start, days_between(day.date, today) + 1))
  if back_on is some(back) and first < back { first = back }
  last = try day.date.plus_days(end)
  if first <= last { (first, last) } else { none }
}

pub fn interview_in(key: SlotKey, slot: Slot) -> Interview {
  Interview { interviewer: key.0, date: key.1, starts: key.2, ends: slot.ends }
}

// A leaver's past slots stay stored, and come round again if the clock is set back.
fn has_left(state: State, interviewer: Str) -> Bool { not state.interviewers.has(interviewer) }

// The interview is at the time of a slot that no household has.
pub spec fn is_free(state: State, interview: Interview) -> Bool {
  state.slots.row((interview.interviewer, interview.date, interview.starts)) is some(slot)
    and slot.household is none
    and slot.ends == interview.ends
}

// Finds one interviewer for both interviews, with the earliest collection that's possible and then
// the latest introduction. Neither is today, so that the household gets some notice.
pub fn find(
  state: State,
  region: Str,
  day: DiaryDay,
  today: Date,
  back_on: Date? = none,
) -> Booking? {
  claim if result is some(found) { found.day == day and not found.is_introduced }
  claim if result is some(found) { found.back_on == back_on }
  claim if result is some(found) {
    is_free(state, found.introduction) and is_free(state, found.collection)
  }

  introduction_dates = try dates_for(:introduction, day, today, back_on)
  (first, last) = try dates_for(:collection, day, today, back_on)

  var tried = Set<Text>()
  for row in state.slots.all_by(it => it.free).from((region, first)).through((region, last)) {
    collection = interview_in(row.key(), row.value())
    prove state.slots.row(row.key()) == some(row.value())
    prove row.value().household is none
    prove is_free(state, collection)
    if tried.has(collection.interviewer) or has_left(state, collection.interviewer) { continue }
    if free_slots(state, collection.interviewer, introduction_dates).last() is some(introduction) {
      return Booking { day, introduction, collection, back_on }
    }

    tried.add(collection.interviewer)
  }

  none
}

// The interviewer's free slots on these dates, in order.
fn free_slots(state: State, interviewer: Str, dates: (Date, Date)) -> List<Interview> {
  claim every interview in result { is_free(state, interview) }

  rows = state.slots.all().from((interviewer, dates.0)).through((interviewer, dates.1)).to_list()
  rows.filter_map(((key, slot)) => if slot.household is none {
    interview_in(key, slot)
  } else {
    none
  })
}

// Finds the earliest other slot for one interview, with the same interviewer if they have one.
pub fn find_stand_in(
  state: State,
  region: Str,
  day: DiaryDay,
  purpose: Purpose,
  interviewer: Str,
  today: Date,
  back_on: Date?,
) -> Interview? {
  claim if result is some(found) { is_free(state, found) }

  (first, last) = try dates_for(purpose, day, today, back_on)
  own = free_slots(state, interviewer, (first, last)).first()
  if own is not none and not has_left(state, interviewer) { return own }
  free = state.slots.all_by(it => it.free).from((region, first)).through((region, last))
  free
    .first_where(row => not has_left(state, row.key().0))
    .map(row => interview_in(row.key(), row.value()))
}

// How many slots `find_stand_in` could choose from on this date. It stops counting at `limit`.
pub fn count_free(state: State, region: Str, date: Date, limit: Int) -> Int {
  var count = 0
  for row in state.slots.all_by(it => it.free).under((region, date)) {
    if count >= limit { break }
    if not has_left(state, row.key().0) { count += 1 }
  }

  count
}

// The diary dates for which a search has found no interviews, each with the first date that it
// tried for the introduction. A household that's home before then may still get that diary date.
pub type Unbookable = Map<Date, Date>

// Finds the earliest replacement for a postponed diary, with its interviews. `unbookable` may be
// used again only while no slot is freed or added.
pub fn find_replacement(
  state: State,
  region: Str,
  postponement: Postponement,
  today: Date,
  edit unbookable: Unbookable,
) -> Booking? {
  claim if result is some(found) { is_replacement_for(postponement, found) }
  claim if result is some(found) {
    is_free(state, found.introduction) and is_free(state, found.collection)
  }

  Postponement { day, back_on } = postponement
  for later in day.replacements() {
    (first, _) = dates_for(:introduction, later, today, back_on) else continue
    if unbookable.get(later.date) is some(tried_from) and tried_from <= first { continue }
    if find(state, region, later, today, back_on) is some(found) { return found }
    unbookable[later.date] = first
  }

  none
}

// It's on a later day of the same kind, has the same `back_on`, and is still to be introduced.
pub spec fn is_replacement_for(postponement: Postponement, booking: Booking) -> Bool {
  booking.day.can_replace(postponement.day)
    and booking.back_on == postponement.back_on
    and not booking.is_introduced
}

// The diary is postponed in just this way, or already has its replacement.
pub spec fn is_postponement(postponement: Postponement, diary: Diary) -> Bool {
  diary == :postponed(postponement)
    or (diary is :booked(moved) and is_replacement_for(postponement, moved))
}

// Moves a booked diary to its replacement, or leaves it postponed if there's none yet.
pub fn postpone(
  edit state: State,
  id: Str,
  region: Str,
  postponement: Postponement,
  today: Date,
) -> Diary {
  claim identical(state, State { ..old state, households: state.households, slots: state.slots })
  claim state.households.differs_only_at(old state.households, id)
  claim (old state).households.row(id) is some(earlier)
    and state.households.row(id) == some(Household { ..earlier, diary: result })
  claim is_postponement(postponement, result)
  claim keeps_calendars(old state, state)
  claim if (old state).is_valid() { state.is_valid() }

  // This comes first, since the old collection's slot may suit the new introduction.
  save(edit state, id, :postponed(postponement))
  var unbookable = Unbookable()
  found = find_replacement(state, region, postponement, today, edit unbookable)
    else return :postponed(postponement)
  save(edit state, id, :booked(found))
  :booked(found)
}

// Each of the diary's interviews is in a slot that's free, or is already this household's.
pub spec fn has_room(state: State, id: Str, diary: Diary) -> Bool {
  :booked(booking) = diary else return true
  (is_free(state, booking.introduction) or state.holds(id, booking.introduction))
    and (is_free(state, booking.collection) or state.holds(id, booking.collection))
}

// Every slot is there as it was, though it may have a new household, unless its interviewer has
// left.
pub spec fn keeps_calendars(before: State, after: State) -> Bool {
  every key: SlotKey {
    after.slots.row(key)?.ends == before.slots.row(key)?.ends
      or (after.slots.row(key) is none and before.interviewers.row(key.0) is none)
  }
}

// Each slot was already there, with the same times.
pub spec fn offers_no_slot(before: State, after: State) -> Bool {
  every key: SlotKey {
    if after.slots.row(key) is some(slot) { before.slots.row(key)?.ends == some(slot.ends) }
  }
}

// Every change to a diary is made here. It frees the slots that are no longer used, and takes the
// new ones.
pub fn save(edit state: State, id: Str, diary: Diary) {
  claim identical(state, State { ..old state, households: state.households, slots: state.slots })
  claim state.households.differs_only_at(old state.households, id)
  claim (old state).households.row(id) is some(earlier)
    and state.households.row(id) == some(Household { ..earlier, diary })
  claim keeps_calendars(old state, state)
  claim if (old state).is_valid() and has_room(old state, id, diary) { state.is_valid() }

  var household = state.households.get(id) else panic("only an enrolled household has a diary")
  if household.diary is :booked(booking) {
    for slot in [booking.introduction.slot(), booking.collection.slot()] {
      if not diary.uses_slot(slot) { free_slot(edit state, slot, id) }
    }
  }

  if diary is :booked(booking) {
    for slot in [booking.introduction.slot(), booking.collection.slot()] {
      if not household.diary.uses_slot(slot) { take_slot(edit state, slot, id) }
    }
  }

  // What has become of each slot. Saying so keeps the proof of `is_valid` short.
  prove every key: SlotKey {
    match (household.diary.uses_slot(key), diary.uses_slot(key)) {
      (true, false) => (old state).slots.row(key)?.household == some(id)
        and state.slots.row(key)?.household is none
      (false, true) => (old state).slots.row(key) is some(slot)
        and slot.household is none
        and state.slots.row(key) == some(Slot { ..slot, household: id })
      else => state.slots.row(key) == (old state).slots.row(key)
    }
  }

  household.diary = diary
  state.households.put(id, household)
}

fn free_slot(edit state: State, key: SlotKey, id: Str) {
  slot = state.slots.get(key) else panic("a booked slot is never removed")
  if slot.household != some(Text(id)) { panic("a booked slot names its household") }
  if has_left(state, key.0) {
    state.slots.remove(key)
  } else {
    state.slots.put(key, Slot { ..slot, household: none })
  }
}

fn take_slot(edit state: State, key: SlotKey, id: Str) {
  slot = state.slots.get(key) else panic("an interview is found among the slots")
  if slot.household is not none { panic("an interview is found among the free slots") }
  state.slots.put(key, Slot { ..slot, household: id })
}

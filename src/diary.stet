// A household's diary: its one date, and the interviews around it.
import json { Json }
import time { Date, TimeOfDay, days_between }
import zone { LocalTime }
import server/store
import ./calendar { DiaryDay }

// An interviewer's id, a date and a starting time.
pub type SlotKey = (Text, Date, TimeOfDay)

// Whether the slot has yet to start, given what its region's clocks show.
pub fn is_upcoming(slot: SlotKey, now: LocalTime) -> Bool {
  (slot.1, slot.2) > (now.date, now.time)
}

pub data Interview { interviewer: Text, date: Date, starts: TimeOfDay, ends: TimeOfDay }

pub fn Interview.slot(self) -> SlotKey { (@interviewer, @date, @starts) }

pub type Purpose is Json = introduction | collection

// The first and last days for an interview, counted from the diary day.
table window(purpose: Purpose) -> (Int, Int) {
  :introduction => (-7, -1)
  :collection   => (1, 3)
}

// The dates from `first` to `last`, including both.
pub data Dates { first: Date, last: Date }

// The dates on which an interview may be booked, if it has any left. None is before tomorrow, or
// before the household is back.
pub fn dates_for(purpose: Purpose, day: DiaryDay, today: Date, back_on: Date?) -> Dates? {
  (start, end) = window(purpose)
  var first = try day.date.plus_days(max(start, days_between(day.date, today) + 1))
  if back_on is some(back) and first < back { first = back }
  last = try day.date.plus_days(end)
  if first <= last { Dates { first, last } } else { none }
}

// A confirmed date, which can't be written down without both of its interviews.
pub data Booking {
  day: DiaryDay,
  introduction: Interview,
  collection: Interview,
  is_introduced: Bool = false,  // The introduction is recorded as held.
  back_on: Date? = none,        // The first date on which the household is home again.
}
  where 1 <= days_between(introduction.date, day.date) <= 7
    and 1 <= days_between(day.date, collection.date) <= 3

pub fn Booking.interview(self, purpose: Purpose) -> Interview {
  match purpose {
    :introduction => @introduction
    :collection => @collection
  }
}

// The dates to which one of its interviews may be moved.
pub fn Booking.dates_for(self, purpose: Purpose, today: Date) -> Dates? {
  dates_for(purpose, @day, today, @back_on)
}

// Whether this slot has the introduction, and that's recorded as held.
pub fn Booking.was_introduced_in(self, slot: SlotKey) -> Bool {
  @is_introduced and @introduction.slot() == slot
}

// Whether the interview in this slot has yet to take place. An introduction that was held seems
// upcoming again if the region's clocks go back.
pub fn Booking.is_still_to_come(self, slot: SlotKey, now: LocalTime) -> Bool {
  is_upcoming(slot, now) and not @was_introduced_in(slot)
}

pub fn Booking.with_interview(self, purpose: Purpose, interview: Interview) -> Booking {
  match purpose {
    :introduction => Booking { ..self, introduction: interview }
    :collection => Booking { ..self, collection: interview }
  }
}

// How many of its interviews aren't as they were.
pub fn Booking.moves_since(self, was: Booking) -> Int {
  introduction = if @introduction == was.introduction { 0 } else { 1 }
  collection = if @collection == was.collection { 0 } else { 1 }
  introduction + collection
}

// A diary that's been postponed from `day`. No interview for it may be before `back_on`.
pub data Postponement { day: DiaryDay, back_on: Date? = none }

pub Postponement is store.Row {
  version = 2  // Version 1 was just the day.
  fn upgrade(take old: DiaryDay) -> Postponement { Postponement { day: old } }
}

// It belongs to the household and not to a member, so members can't have different dates.
pub type Diary =
  | waiting
  | booked(Booking)
  | postponed(Postponement)  // No replacement has been found yet.
  | collected(DiaryDay)
  | refused(DiaryDay?)
  | lost(DiaryDay?)  // A supervisor has given up trying to reach the household.

pub type Status is Json = waiting | booked | postponed | collected | refused | lost

pub fn Diary.status(self) -> Status {
  match self {
    :waiting => :waiting
    :booked(_) => :booked
    :postponed(_) => :postponed
    :collected(_) => :collected
    :refused(_) => :refused
    :lost(_) => :lost
  }
}

pub fn Diary.booking(self) -> Booking? {
  if self is :booked(booking) { booking } else { none }
}

// The day that the household was last given.
pub fn Diary.day(self) -> DiaryDay? {
  // The rule on postponing looks only at this, so it mustn't miss a day.
  claim (result is none) == (self is :waiting | :refused(none) | :lost(none))
  claim if self is :booked(booking) { result == some(booking.day) }
  claim if self is :postponed(postponement) { result == some(postponement.day) }
  claim if self is :collected(day) | :refused(some(day)) | :lost(some(day)) { result == some(day) }

  match self {
    :waiting => none
    :booked(booking) => booking.day
    :postponed(postponement) => postponement.day
    :collected(day) => day
    :refused(day) | :lost(day) => day
  }
}

// When the household is home again, if its last postponement or correction said so and the diary is
// still open.
pub fn Diary.back_on(self) -> Date? {
  match self {
    :waiting | :collected(_) | :refused(_) | :lost(_) => none
    :booked(booking) => booking.back_on
    :postponed(postponement) => postponement.back_on
  }
}

// The day on which the household counts toward the targets, if it does.
pub fn Diary.counted_day(self) -> DiaryDay? {
  match self {
    :waiting | :postponed(_) | :refused(_) | :lost(_) => none
    :booked(booking) => booking.day
    :collected(day) => day
  }
}

pub fn Diary.is_closed(self) -> Bool { self is :collected(_) | :refused(_) | :lost(_) }

// Whether this interview's date has passed, and it isn't known to have taken place.
pub fn Diary.is_overdue(self, purpose: Purpose, today: Date) -> Bool {
  :booked(booking) = self else return false
  interview = booking.interview(purpose)
  interview.date < today and not booking.was_introduced_in(interview.slot())
}

pub fn Diary.has_interviewer(self, id: Str) -> Bool {
  self is :booked(booking)
    and (booking.introduction.interviewer == id or booking.collection.interviewer == id)
}

pub fn Diary.uses_slot(self, slot: SlotKey) -> Bool {
  self is :booked(booking)
    and (booking.introduction.slot() == slot or booking.collection.slot() == slot)
}

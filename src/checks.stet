// The checks that routes make of a diary before they act on it. Each refuses with a 409.
import error
import time { Date }
import zone { LocalTime }
import ./diary { Booking, Diary, Interview, SlotKey, is_upcoming }

pub fn require_booked(diary: Diary) -> Booking {
  diary.booking() else fail error.conflict("that household has no date", code: "not_booked")
}

pub fn require_booked_on(diary: Diary, date: Date) -> Booking {
  claim succeeds == (diary is :booked(booking) and booking.day.date == date)
  claim if succeeds { diary == :booked(result) }

  current = require_booked(diary)
  if current.day.date != date {
    fail error.conflict("that isn't the household's date", code: "wrong_date")
  }

  current
}

pub fn require_not_held(current: Booking, slot: SlotKey) {
  if current.was_introduced_in(slot) {
    fail error.conflict("that introduction has been held", code: "held")
  }
}

pub fn require_started(interview: Interview, now: LocalTime) {
  if is_upcoming(interview.slot(), now) {
    fail error.conflict("that interview hasn't started yet", code: "too_early")
  }
}

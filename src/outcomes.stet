// The routes by which interviewers record what became of a diary.
import error
import json { Json }
import time { Date }
import server/http { Request, Response, SignedIn, Staff }
import server/saved_state { Tx }
import server/verbs { Verbs }
import ./access
import ./booking
import ./diary { Booking, Diary, Postponement, SlotKey }
import ./inputs { Name }
import ./state { database, State }
import ./views

pub fn add_routes(edit router: http.Router<Text>) {
  router.write("POST /households/:id/refusal", refuse)
  router.write("POST /households/:id/loss", give_up)
  router.write("POST /households/:id/postponement", postpone)
  router.write("PUT /households/:id/back-on", correct_back_on)
  router.write("POST /households/:id/collection", collect)
}

pub type Note = Text where it.char_count() <= 500, "must have at most 500 characters"

data Closure is Json { note: Note = "" }

fn open_diary(state: State, tx: Tx, id: Str) -> Diary {
  diary = access.household(state, access.writer_for(tx), id).diary
  if diary.is_closed() { fail error.conflict("that diary is closed", code: "closed") }
  diary
}

fn refuse(caller: SignedIn<Text>, request: Request, id: Name, input: Closure) -> Response {
  database.write(request, caller, (state, tx) => {
    diary = open_diary(state, tx, id)
    refused = Diary.refused(diary.day())
    booking.save(edit state, id, refused)
    state.record(tx, id, :refusal, diary.counted_day()?.date, input.note)
    http.json_of(200, views.of_diary(refused))
  })
}

fn give_up(caller: Staff<Text>, request: Request, id: Name, input: Closure) -> Response {
  database.write(request, caller, (state, tx) => {
    diary = open_diary(state, tx, id)
    lost = Diary.lost(diary.day())
    booking.save(edit state, id, lost)
    state.record(tx, id, :loss, diary.counted_day()?.date, input.note)
    http.json_of(200, views.of_diary(lost))
  })
}

// It names the diary's date, so that a late or repeated request can't act on a newer one.
pub data Report is Json { date: Date, note: Note = "" }

pub fn require_booked(diary: Diary) -> Booking {
  diary.booking() else fail error.conflict("that household has no date", code: "not_booked")
}

pub fn require_booked_on(diary: Diary, date: Date) -> Booking {
  claim succeeds == (diary is :booked(booking) and booking.day.date == date)
  claim if succeeds { diary == :booked(result) }

  current = require_booked(diary)
  if current.day.date != date {
    fail error.conflict("that isn't the household's date", code: "wrong_date")
  }

  current
}

pub fn require_not_held(current: Booking, slot: SlotKey) {
  if current.was_introduced_in(slot) {
    fail error.conflict("that introduction has been held", code: "held")
  }
}

// A `Report` that may also give the first date on which the household is home again.
data Absence is Json { date: Date, back_on: Date?, note: Note = "" }

fn postpone(caller: SignedIn<Text>, request: Request, id: Name, input: Absence) -> Response {
  database.write(request, caller, (state, tx) => {
    household = access.household(state, access.writer_for(tx), id)
    day = require_booked_on(household.diary, input.date).day
    today = state.local_time(household.region, tx.now).date
    postponement = Postponement { day, back_on: input.back_on }
    moved = booking.postpone(edit state, id, household.region, postponement, today)
    state.record(tx, id, :postponement, day.date, input.note)
    http.json_of(200, views.of_diary(moved))
  })
}

data Correction is Json { back_on: Date?, note: Note = "" }

// This books nothing, so the diary takes its turn in the next batch.
fn correct_back_on(caller: Staff<Text>, request: Request, id: Name, input: Correction) -> Response {
  database.write(request, caller, (state, tx) => {
    :postponed(Postponement { day, .. }) = access.household(state, access.writer_for(tx), id).diary
      else fail error.conflict("that diary isn't postponed", code: "not_postponed")

    corrected = Diary.postponed(Postponement { day, back_on: input.back_on })
    booking.save(edit state, id, corrected)
    state.record(tx, id, :correction, day.date, input.note)
    http.json_of(200, views.of_diary(corrected))
  })
}

fn collect(caller: SignedIn<Text>, request: Request, id: Name, input: Report) -> Response {
  database.write(request, caller, (state, tx) => {
    household = access.household(state, access.writer_for(tx), id)
    day = require_booked_on(household.diary, input.date).day
    if state.local_time(household.region, tx.now).date <= day.date {
      fail error.conflict("the diary day isn't over yet", code: "too_early")
    }

    booking.save(edit state, id, :collected(day))

    // The date doesn't move. Without this step, the proof of that gets lost among the dates.
    prove state.households.row(id)?.diary.day() == household.diary.day()
    state.record(tx, id, :collection, day.date, input.note)
    http.json_of(200, views.of_diary(:collected(day)))
  })
}

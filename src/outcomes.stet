// The routes by which interviewers and supervisors record what became of a diary.
import error
import json { Json }
import time { Date }
import server/http { Request, Response, SignedIn, Staff }
import server/saved_state { Tx }
import server/verbs { Verbs }
import ./access
import ./booking
import ./checks
import ./diary { Diary, Postponement }
import ./inputs { Name, Note, Report }
import ./state { database, Outcome, State }
import ./views

pub fn add_routes(edit router: http.Router<Text>) {
  router.write("POST /households/:id/refusal", refuse)
  router.write("POST /households/:id/loss", give_up)
  router.write("POST /households/:id/postponement", postpone)
  router.write("PUT /households/:id/back-on", correct_back_on)
  router.write("POST /households/:id/collection", collect)
}

type Ending = refusal | loss
data Closure is Json { note: Note = "" }

fn refuse(caller: SignedIn<Text>, request: Request, id: Name, input: Closure) -> Response {
  database.write(request, caller, (state, tx) => close(edit state, tx, id, :refusal, input.note))
}

fn give_up(caller: Staff<Text>, request: Request, id: Name, input: Closure) -> Response {
  database.write(request, caller, (state, tx) => close(edit state, tx, id, :loss, input.note))
}

// Closes a diary that won't be collected, whether or not it has a date.
fn close(edit state: State, tx: Tx, id: Str, ending: Ending, note: Str) -> Response {
  diary = access.household(state, access.writer_for(tx), id).diary
  if diary.is_closed() { fail error.conflict("that diary is closed", code: "closed") }
  (closed, outcome) = match ending {
    :refusal => (Diary.refused(diary.day()), Outcome.refusal)
    :loss => (Diary.lost(diary.day()), Outcome.loss)
  }

  booking.save(edit state, id, closed)
  state.record(tx, id, outcome, diary.counted_day()?.date, note)
  http.json_of(200, views.of_diary(closed))
}

// A `Report` that may also give the first date on which the household is home again.
data Absence is Json { date: Date, back_on: Date?, note: Note = "" }

fn postpone(caller: SignedIn<Text>, request: Request, id: Name, input: Absence) -> Response {
  database.write(request, caller, (state, tx) => {
    household = access.household(state, access.writer_for(tx), id)
    day = checks.require_booked_on(household.diary, input.date).day
    today = state.local_time(household.region, tx.now).date
    postponement = Postponement { day, back_on: input.back_on }
    moved = booking.postpone(edit state, id, household.region, postponement, today)
    state.record(tx, id, :postponement, day.date, input.note)
    http.json_of(200, views.of_diary(moved))
  })
}

data BackOnInput is Json { back_on: Date?, note: Note = "" }

// This books nothing, so the diary takes its turn in the next batch.
fn correct_back_on(
  caller: Staff<Text>,
  request: Request,
  id: Name,
  input: BackOnInput,
) -> Response {
  database.write(request, caller, (state, tx) => {
    :postponed(Postponement { day, .. }) = access.household(state, access.writer_for(tx), id).diary
      else fail error.conflict("that diary isn't postponed", code: "not_postponed")

    corrected = Diary.postponed(Postponement { day, back_on: input.back_on })
    booking.save(edit state, id, corrected)
    state.record(tx, id, :correction, day.date, input.note)
    http.json_of(200, views.of_diary(corrected))
  })
}

fn collect(caller: SignedIn<Text>, request: Request, id: Name, input: Report) -> Response {
  database.write(request, caller, (state, tx) => {
    household = access.household(state, access.writer_for(tx), id)
    day = checks.require_booked_on(household.diary, input.date).day
    if state.local_time(household.region, tx.now).date <= day.date {
      fail error.conflict("the diary day isn't over yet", code: "too_early")
    }

    booking.save(edit state, id, :collected(day))

    // The date doesn't move. Without this step, the proof of that gets lost among the dates.
    prove state.households.row(id)?.diary.day() == household.diary.day()
    state.record(tx, id, :collection, day.date, input.note)
    http.json_of(200, views.of_diary(:collected(day)))
  })
}

// The routes for slots: the times at which an interviewer can visit a household.
import error
import json { Json }
import time { Date, TimeOfDay, days_between }
import server/http { Request, Response, SignedIn }
import server/verbs { Verbs }
import ./access
import ./checks
import ./diary { SlotKey }
import ./inputs { PageSize }
import ./moving
import ./state { database, Slot, State }

pub fn add_routes(edit router: http.Router<Text>) {
  router.read("GET /interviewers/:id/slots", list)
  router.write("POST /interviewers/:id/slots", offer)
  router.write("DELETE /interviewers/:id/slots/:date/:starts", withdraw)
}

// These bound the work of one search for dates, and of one interviewer's leaving.
const max_days_ahead = 730
const max_upcoming_slots = 3_000

data SlotView is Json { date: Date, starts: TimeOfDay, ends: TimeOfDay, household: Text? }
data SlotPage is Json { slots: List<SlotView>, next: Text? }
data Wanted is http.Query { since: Date?, from: Text = "", limit: PageSize = 50 }

fn list(caller: SignedIn<Text>, request: Request, id: Str, wanted: Wanted) -> SlotPage {
  now = Clock.now()
  database.read(request, state => {
    interviewer = access.interviewer(state, access.viewer_for(caller), id)
    since = wanted.since else state.local_time(interviewer.region, now).date
    rows = state.slots.all().under(id).from((id, since))
    page = rows.page(wanted.from, wanted.limit, ((_, date, starts), slot) => {
      SlotView { date, starts, ends: slot.ends, household: slot.household }
    })

    SlotPage { slots: page.items, next: page.next }
  })
}

data NewSlot is Json { date: Date, starts: TimeOfDay, ends: TimeOfDay }
  where ends.ms_since_midnight() - starts.ms_since_midnight() >= 15 * 60_000,
    "a slot has to end at least 15 minutes after it starts, on the same date"

data Offer is Json { slots: List<NewSlot> }

fn offer(caller: SignedIn<Text>, request: Request, id: Str, input: Offer) -> Response {
  database.write(request, caller, (state, tx) => {
    region = access.interviewer(state, access.writer_for(tx), id).region
    today = state.local_time(region, tx.now).date
    add_slots(edit state, id, region, input.slots, today)
    if state.slots.all().under(id).from((id, today)).count() > max_upcoming_slots {
      fail error.conflict("at most {max_upcoming_slots} slots can be upcoming", code: "too_many")
    }

    http.empty(204)
  })
}

fn add_slots(edit state: State, id: Str, region: Str, offered: [NewSlot], today: Date) {
  claim identical(state, State { ..old state, slots: state.slots })
  claim every key: SlotKey {
    state.slots.row(key) == (old state).slots.row(key)
      or (key.0 == id
        and (old state).slots.row(key) is none
        and state.slots.row(key) is some(slot)
        and slot.household is none
        and slot.ends.ms_since_midnight() - key.2.ms_since_midnight() >= 15 * 60_000)
  }

  for NewSlot { date, starts, ends } in offered {
    if not (0 <= days_between(today, date) <= max_days_ahead) {
      fail error.bad_request("a slot has to be from today to {max_days_ahead} days ahead")
    }

    key = (Text(id), date, starts)
    if state.slots.has(key) or state.overlaps_another_slot(key, ends) {
      fail error.conflict("an interviewer's slots can't overlap", code: "overlap")
    }

    state.slots.insert(key, Slot { region, ends })
  }
}

fn withdraw(
  caller: SignedIn<Text>,
  request: Request,
  id: Str,
  date: Date,
  starts: TimeOfDay,
) -> Response {
  database.write(request, caller, (state, tx) => {
    viewer = access.writer_for(tx)
    region = access.interviewer(state, viewer, id).region
    key = (Text(id), date, starts)
    if error.found(state.slots.get(key)).household is some(household) {
      current = checks.require_booked(access.household(state, viewer, household).diary)
      checks.require_not_held(current, key)
      today = state.local_time(region, tx.now).date
      if not moving.move_interview(edit state, household, key, today) {
        fail error.conflict("no other slot can take that interview", code: "in_use")
      }

      moving.record_moves(edit state, tx, household, current, "The slot was withdrawn.")
    }

    state.slots.remove(key)
    http.empty(204)
  })
}

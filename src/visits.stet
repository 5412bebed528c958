// The routes that rearrange a booked diary's interviews, and record how each visit went.
import error
import json { Json }
import time { Date, TimeOfDay, days_between }
import zone { LocalTime }
import server/http { Request, Response, SignedIn }
import server/saved_state { Tx }
import server/verbs { Verbs }
import ./access { Viewer }
import ./booking
import ./checks
import ./diary { Booking, Dates, Diary, Interview, Postponement, Purpose, SlotKey }
import ./free_slots { is_free }
import ./inputs { Name, Note, PageSize, Report }
import ./moving
import ./state { database, Household, Outcome, State }
import ./views { InterviewView }

pub fn add_routes(edit router: http.Router<Text>) {
  router.read("GET /households/:id/interviews/:which/options", list_options)
  router.write("POST /households/:id/interviews/:which/move", move)
  router.write("POST /households/:id/introduction", record_held)
  router.write("POST /households/:id/interviews/:which/miss", record_missed)
}

data Wanted is http.Query { from: Text = "", limit: PageSize = 50 }
data OptionPage is Json { slots: List<InterviewView>, next: Text? }

fn list_options(
  caller: SignedIn<Text>,
  request: Request,
  id: Name,
  which: Purpose,
  wanted: Wanted,
) -> OptionPage {
  now = Clock.now()
  database.read(request, state => {
    viewer = access.viewer_for(caller)
    Household { region, diary, .. } = access.household(state, viewer, id)
    current = checks.require_booked(diary)
    checks.require_not_held(current, current.interview(which).slot())
    today = state.local_time(region, now).date
    dates = current.dates_for(which, today) else return OptionPage { slots: [], next: none }
    page = free_slots.page(state, region, dates, wanted.from, wanted.limit, interviewer => {
      access.may_use_slots(state, viewer, interviewer)
    })

    OptionPage { slots: page.items.map(option => views.of_interview(option)), next: page.next }
  })
}

// The interview that's in this slot, if that's one of the viewer's options.
fn option_at(
  state: State,
  viewer: Viewer,
  region: Str,
  current: Booking,
  purpose: Purpose,
  key: SlotKey,
  today: Date,
) -> Interview? {
  spec days_after = days_between(current.day.date, key.1)
  claim if result is some(found) {
    found.slot() == key
      and is_free(state, found)
      and state.slots.row(key)?.region == some(region)
      and access.may_use_slots(state, viewer, key.0)
      and days_between(today, key.1) >= 1
      and days_between(current.back_on else key.1, key.1) >= 0
      and if purpose is :introduction { -7 <= days_after <= -1 } else { 1 <= days_after <= 3 }
  }

  Dates { first, last } = try current.dates_for(purpose, today)
  slot = try state.slots.get(key)
  if slot.household is not none or slot.region != region { return none }
  if not (first <= key.1 <= last) or not access.may_use_slots(state, viewer, key.0) { return none }
  free_slots.interview_in(key, slot)
}

// Moves one of the diary's interviews to a slot, if that's one of the viewer's options.
fn move_to_option(
  edit state: State,
  viewer: Viewer,
  id: Str,
  purpose: Purpose,
  key: SlotKey,
  today: Date,
) -> Diary {
  claim if (old state).is_valid() { state.is_valid() }

  // The diary keeps its date, its `back_on` and its other interview.
  claim if succeeds {
    state.households.row(id)?.diary == some(result)
      and (old state).households.row(id)?.diary is some(:booked(was))
      and result is :booked(now)
      and now.day == was.day
      and now.back_on == was.back_on
      and now.interview(purpose).slot() == key
      and if purpose is :introduction {
        now.collection == was.collection
      } else {
        now.introduction == was.introduction
      }
  }

  (region, current) = state.booking_of(id)
  chosen = option_at(state, viewer, region, current, purpose, key, today)
    else fail error.conflict("that slot can't take this interview", code: "not_an_option")

  moved = Diary.booked(current.with_interview(purpose, chosen))
  booking.save(edit state, id, moved)
  moved
}

// The booking that a request about one of its interviews acts on, and the time in its region. It
// refuses a caller who may not see the household, a diary that isn't booked for this date, and an
// introduction that's been held.
fn open_interview(
  state: State,
  tx: Tx,
  id: Str,
  purpose: Purpose,
  date: Date,
) -> (Booking, LocalTime) {
  Household { region, diary, .. } = access.household(state, access.writer_for(tx), id)
  current = checks.require_booked_on(diary, date)
  checks.require_not_held(current, current.interview(purpose).slot())
  (current, state.local_time(region, tx.now))
}

data Choice is Json { interviewer: Text, date: Date, starts: TimeOfDay }
data MoveInput is Json { date: Date, slot: Choice, note: Note = "" }

fn move(
  caller: SignedIn<Text>,
  request: Request,
  id: Name,
  which: Purpose,
  input: MoveInput,
) -> Response {
  database.write(request, caller, (state, tx) => {
    (current, now) = open_interview(state, tx, id, which, input.date)
    key = (input.slot.interviewer, input.slot.date, input.slot.starts)
    moved = move_to_option(edit state, access.writer_for(tx), id, which, key, now.date)
    outcome: Outcome = if which is :introduction { :moved_introduction } else { :moved_collection }
    state.record(tx, id, outcome, current.day.date, input.note)
    http.json_of(200, views.of_diary(moved))
  })
}

fn record_held(caller: SignedIn<Text>, request: Request, id: Name, input: Report) -> Response {
  database.write(request, caller, (state, tx) => {
    (current, now) = open_interview(state, tx, id, :introduction, input.date)
    checks.require_started(current.introduction, now)
    held = Diary.booked(Booking { ..current, is_introduced: true })
    booking.save(edit state, id, held)
    state.record(tx, id, :introduction, current.day.date, input.note)
    http.json_of(200, views.of_diary(held))
  })
}

fn record_missed(
  caller: SignedIn<Text>,
  request: Request,
  id: Name,
  which: Purpose,
  input: Report,
) -> Response {
  database.write(request, caller, (state, tx) => {
    (current, now) = open_interview(state, tx, id, which, input.date)
    checks.require_started(current.interview(which), now)
    rebooked = rebook_missed(edit state, id, which, now.date)
    outcome: Outcome = if which is :introduction {
      :missed_introduction
    } else {
      :missed_collection
    }

    state.record(tx, id, outcome, current.day.date, input.note)
    if rebooked.booking()?.day != some(current.day) {
      state.record(tx, id, :postponement, current.day.date, "")
    }

    http.json_of(200, views.of_diary(rebooked))
  })
}

// Books a missed interview again, and returns the diary. If no slot can take it, a diary that
// nobody has explained is postponed, and one that may have been kept stays as it's booked.
fn rebook_missed(edit state: State, id: Str, purpose: Purpose, today: Date) -> Diary {
  claim identical(state, State { ..old state, households: state.households, slots: state.slots })
  claim state.households.differs_only_at(old state.households, id)
  claim booking.keeps_calendars(old state, state)
  claim (old state).households.row(id) is some(earlier)
    and state.households.row(id) is some(later)
    and later.region == earlier.region
    and later.diary == result
    and earlier.diary is :booked(was)
    and (moving.only_moves_interviews(old state, state, id)
      or booking.is_postponement(Postponement { day: was.day }, result))
  claim if (old state).is_valid() { state.is_valid() }

  // No diary stays booked on an introduction that was missed.
  spec missed = (old state).households.row(id)?.diary.booking()
  claim if purpose is :introduction
      and (old state).is_valid()
      and missed is some(was)
      and result is :booked(now) {
    now.introduction.slot() != was.introduction.slot()
  }

  // If it keeps its date, a held introduction stays, and the miss's one entry covers what moved.
  claim if missed is some(was) and result is :booked(now) and now.day.date == was.day.date {
    moving.is_same_diary(was, now) and now.moves_since(was) <= 1
  }

  // A missed collection costs the household neither its date nor its introduction.
  claim if purpose is :collection and missed is some(was) {
    result is :booked(now) and now.day == was.day and now.introduction == was.introduction
  }

  (region, current) = state.booking_of(id)
  if moving.move_interview(edit state, id, current.interview(purpose).slot(), today) {
    return :booked(state.booking_of(id).1)
  }

  if purpose is :collection { return :booked(current) }
  spec earlier = current
  postponed = booking.postpone(edit state, id, region, Postponement { day: current.day }, today)

  // A replacement is at least a week later, so its introduction is after the old one.
  prove if postponed is :booked(later) {
    days_between(earlier.day.date, later.day.date) >= 7
      and days_between(earlier.introduction.date, later.introduction.date) > 0
  }

  postponed
}

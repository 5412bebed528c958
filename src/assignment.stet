// Gives dates to the households of a region that have none.
import error
import json { Json }
import time { Date }
import server/http { Request, Response, Staff }
import server/verbs { Verbs }
import ./booking { Unbookable }
import ./calendar { DiaryDay, Weekday }
import ./diary { Booking, Status }
import ./free_slots { is_free }
import ./inputs { Name }
import ./openings { Opening }
import ./state { database, Household, State }
import ./views { HouseholdDiary }

pub fn add_routes(edit router: http.Router<Text>) {
  router.write("POST /regions/:region/assignments", assign)
}

// Other writes wait for a batch, so it's kept short.
type BatchSize = Int where 1 <= it <= 500
data Batch is http.Query { limit: BatchSize = 500 }

data BatchResult is Json { assigned: List<HouseholdDiary>, still_waiting: Int }

fn assign(caller: Staff<Text>, request: Request, region: Name, batch: Batch) -> Response {
  database.write(request, caller, (state, tx) => {
    _ = error.found(state.regions.get(region))
    today = state.local_time(region, tx.now).date

    // A postponed household has fewer dates that it can take, so it gets the first of the slots.
    spec before = state
    rebooked = book_postponed(edit state, region, today, batch.limit)
    booked = rebooked + book_waiting(edit state, region, today, batch.limit - rebooked.size)

    // No household is booked by both, so the rules can take the two as one step.
    prove only_books(before, state)
    http.json_of(200, BatchResult {
      assigned: booked.map(((id, made)) => HouseholdDiary {
        id,
        diary: views.of_diary(:booked(made)),
      }),
      still_waiting: state.households
        .all_by(it => it.queue)
        .under((region, Status.waiting.name))
        .count(),
    })
  })
}

// All that a batch may do to a household: give it a first date, or a replacement.
spec fn only_books(before: State, after: State) -> Bool {
  every id: Text {
    is_same_or_booked(before.households.row(id), after.households.row(id))
  }
}

spec fn is_same_or_booked(before: Household?, after: Household?) -> Bool {
  if before == after { return true }
  earlier = before else return false
  later = after else return false
  :booked(made) = later.diary else return false
  later.region == earlier.region
    and not made.is_introduced
    and (earlier.diary is :waiting
      or (earlier.diary is :postponed(postponement)
        and booking.is_replacement_for(postponement, made)))
}

// Books replacements for up to `limit` postponed households, and returns them.
fn book_postponed(
  edit state: State,
  region: Str,
  today: Date,
  limit: Int,
) -> List<(Text, Booking)> {
  claim only_books(old state, state)
  claim booking.offers_no_slot(old state, state)
  claim if (old state).is_valid() { state.is_valid() }

  var unbookable = Unbookable(), booked = List<(Text, Booking)>()
  queue = state.households.all_by(it => it.queue).under((region, Status.postponed.name))
  for id in queue.keys() {
    invariant only_books(old state, state)

    if booked.size >= limit { break }
    some(:postponed(postponement)) =
      state.households.get(id)?.diary else panic("the queue is by status")
    found =
      booking.find_replacement(state, region, postponement, today, edit unbookable) else continue
    booking.save(edit state, id, :booked(found))
    booked.push((id, found))
  }

  booked
}

// Books up to `limit` households for the first time, and returns them.
fn book_waiting(edit state: State, region: Str, today: Date, limit: Int) -> List<(Text, Booking)> {
  claim only_books(old state, state)
  claim booking.offers_no_slot(old state, state)
  claim if (old state).is_valid() { state.is_valid() }

  var open = openings_in(state, region, today), booked = List<(Text, Booking)>()
  queue = state.households.all_by(it => it.queue).under((region, Status.waiting.name))
  for id in queue.limit(limit).keys() {
    if state.households.get(id)?.diary is not some(:waiting) { panic("the queue is by status") }
    found = next_booking(state, region, today, edit open) else break
    booking.save(edit state, id, :booked(found))
    openings.count_booking(edit open, found.day)
    booked.push((id, found))
  }

  booked
}

// Drops each opening that has no interviews, since a batch frees no slots that could change that.
fn next_booking(state: State, region: Str, today: Date, edit open: List<Opening>) -> Booking? {
  claim if result is some(found) {
    is_free(state, found.introduction) and is_free(state, found.collection)
  }

  claim if result is some(found) { not found.is_introduced }

  loop {
    at = try openings.neediest(open)
    if booking.find(state, region, open[at].day, today) is some(found) { return found }
    _ = open.swap_remove(at)
  }
}

// Every date that has a target, from today until the region's last free slot.
fn openings_in(state: State, region: Str, today: Date) -> List<Opening> {
  var open = List<Opening>()
  free_slots = state.slots.all_by(it => it.free).under(region)
  (_, horizon, _) = free_slots.reversed().limit(1).keys().first() else return open
  for season in state.seasons.all().values() {
    targets = state.targets.get((season.name, region)) else continue
    for date in max(season.first, today).through(min(season.last, horizon)) {
      (day, weekday) = (DiaryDay { season, date }, Weekday.of(date))
      (first, last) = day.week()
      week =
        state.households.all_by(it => it.counted_on).from((region, first)).through((region, last))
      open.push(Opening {
        day,
        target: targets.on(weekday),
        counted: state.counted(season.name, region, weekday),
        on_date: state.households.count_by(it => it.counted_on, (region, date)),
        in_week: week.count(),
      })
    }
  }

  open
}

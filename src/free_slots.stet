// The searches for free slots. None of them finds a leaver's, whose past slots stay stored, and
// come round again if the clock is set back.
import time { Date, TimeOfDay }
import server/store
import ./diary { Dates, Interview, SlotKey }
import ./state { Slot, State }

// The interview is at the time of a slot that no household has.
pub spec fn is_free(state: State, interview: Interview) -> Bool {
  state.slots.row((interview.interviewer, interview.date, interview.starts)) is some(slot)
    and slot.household is none
    and slot.ends == interview.ends
}

pub fn interview_in(key: SlotKey, slot: Slot) -> Interview {
  Interview { interviewer: key.0, date: key.1, starts: key.2, ends: slot.ends }
}

type Rows = store.Iter<SlotKey, Slot, store.InMemory, store.ByIndex<(Text, Date, TimeOfDay)>>

// The region's slots that no household has, by date, start and interviewer's id.
inline fn unbooked(state: State, region: Str, dates: Dates) -> Rows {
  state.slots.all_by(it => it.free).from((region, dates.first)).through((region, dates.last))
}

// The region's earliest free slot on these dates whose interviewer is wanted.
pub fn first(state: State, region: Str, dates: Dates, is_wanted: fn(Str) -> Bool) -> Interview? {
  claim if result is some(found) { is_free(state, found) }

  for row in unbooked(state, region, dates) {
    key = row.key()
    if not state.has_left(key.0) and is_wanted(key.0) { return interview_in(key, row.value()) }
  }

  none
}

// How many slots `first` could choose from on this date. It stops counting at `limit`.
pub fn count(state: State, region: Str, date: Date, limit: Int) -> Int {
  if limit == 0 { return 0 }
  var seen = 0
  _ = first(state, region, Dates { first: date, last: date }, _ => {
    seen += 1
    seen == limit
  })

  seen
}

// A page of the slots that `first` could choose from, in its order.
pub fn page(
  state: State,
  region: Str,
  dates: Dates,
  cursor: Str,
  limit: Int,
  is_wanted: fn(Str) -> Bool,
) -> store.Page<Interview> {
  unbooked(state, region, dates).page(cursor, limit, (key, slot) => {
    if is_wanted(key.0) and not state.has_left(key.0) { interview_in(key, slot) } else { none }
  })
}

// One interviewer's free slots on these dates, in order.
pub fn of_interviewer(state: State, interviewer: Str, dates: Dates) -> List<Interview> {
  claim every interview in result { is_free(state, interview) }

  if state.has_left(interviewer) { return [] }
  rows = state.slots.all().from((interviewer, dates.first)).through((interviewer, dates.last))
  rows.to_list().filter_map(((key, slot)) => {
    if slot.household is none { interview_in(key, slot) } else { none }
  })
}

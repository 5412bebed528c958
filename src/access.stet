// Who may see and do what. Supervisors may use everything, and an interviewer only their own work.
import error
import server/http
import server/private_rows { Reader }
import server/saved_state { Tx }
import ./state { Contact, Event, Household, Interviewer, State, supervisor_role }

// Who is asking. The fields are private, so that a handler can't ask as someone else.
pub check Viewer { id: Text, is_supervisor: Bool }

pub fn viewer_for(caller: http.SignedIn<Text>) -> Viewer {
  claim result.id == caller.id and result.is_supervisor == (caller.role >= supervisor_role)

  Viewer { id: caller.id, is_supervisor: caller.role >= supervisor_role }
}

// Who a change is for. Use this inside a change, so that a proof of the rules knows it too.
pub fn writer_for(tx: Tx) -> Viewer {
  claim result.id == tx.user_id and result.is_supervisor == (tx.role >= supervisor_role)

  Viewer { id: tx.user_id, is_supervisor: tx.role >= supervisor_role }
}

// Whether the viewer may read, edit or choose among this interviewer's slots. Nobody may a
// leaver's.
pub fn may_use_slots(state: State, viewer: Viewer, id: Str) -> Bool {
  claim result
    == ((viewer.is_supervisor or viewer.id == id) and state.interviewers.row(id) is not none)

  (viewer.is_supervisor or viewer.id == id) and state.interviewers.has(id)
}

// The interviewer whose slots the viewer wants to read or edit. Another's get 404.
pub fn interviewer(state: State, viewer: Viewer, id: Str) -> Interviewer {
  claim if succeeds { viewer.is_supervisor or viewer.id == id }

  if not may_use_slots(state, viewer, id) { fail error.not_found() }
  error.found(state.interviewers.get(id))
}

pub spec fn may_use(state: State, viewer: Viewer, id: Str) -> Bool {
  row = state.households.row(id) else return false
  if viewer.is_supervisor { return true }
  row.diary is :booked(booking)
    and (booking.introduction.interviewer == viewer.id
      or booking.collection.interviewer == viewer.id)
}

// A household that the viewer may not see gets 404, as if it didn't exist.
pub fn household(state: State, viewer: Viewer, id: Str) -> Household {
  claim succeeds == may_use(state, viewer, id)
  claim if succeeds { state.households.row(id) == some(result) }

  found = error.found(state.households.get(id))
  if not viewer.is_supervisor and not found.diary.has_interviewer(viewer.id) {
    fail error.not_found()
  }

  found
}

// The only way to a household's private rows.
pub fn reader_for(state: State, viewer: Viewer, id: Str) -> Reader {
  claim if succeeds { result.owner == id and may_use(state, viewer, id) }

  _ = household(state, viewer, id)
  private_rows.read_as(id)
}

pub fn contact(state: State, viewer: Viewer, id: Str) -> Contact {
  reader = reader_for(state, viewer, id)
  stored = state.contacts.get(id) else panic("a household is enrolled with its contact")
  stored.read(reader) else panic("a contact belongs to its household")
}

pub fn history(state: State, viewer: Viewer, id: Str) -> List<Event> {
  reader = reader_for(state, viewer, id)
  rows = state.events.all().under(id).values()
  rows.map(stored => stored.read(reader) else panic("an event belongs to its household"))
}

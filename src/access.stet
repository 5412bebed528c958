// Who may see and do what. Supervisors may use everything, and an interviewer only their own work.
import error
import server/http
import server/saved_state { Tx }
import ./state { Interviewer, State, supervisor_role }

// Who is asking. The fields are private, so that a handler can't ask as someone else.
pub check Viewer { id: Text, is_supervisor: Bool }

pub fn viewer_for(caller: http.SignedIn<Text>) -> Viewer {
  claim result.id == caller.id and result.is_supervisor == (caller.role >= supervisor_role)

  Viewer { id: caller.id, is_supervisor: caller.role >= supervisor_role }
}

// Who a change is for. Use this inside a change, so that a proof of the rules knows it too.
pub fn writer_for(tx: Tx) -> Viewer {
  claim result.id == tx.user_id and result.is_supervisor == (tx.role >= supervisor_role)

  Viewer { id: tx.user_id, is_supervisor: tx.role >= supervisor_role }
}

// The interviewer whose slots the viewer wants to read or edit. Another's get 404.
pub fn interviewer(state: State, viewer: Viewer, id: Str) -> Interviewer {
  claim if succeeds { viewer.is_supervisor or viewer.id == id }

  if not viewer.is_supervisor and viewer.id != id { fail error.not_found() }
  error.found(state.interviewers.get(id))
}

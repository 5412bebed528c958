// Proves that showing a household gives nothing away about one that isn't the viewer's, even by a
// refusal. Nothing calls this code.
import error
import server/private_rows { Private }
import ./access { Viewer }
import ./households { HouseholdView }
import ./state { Contact, State }

type Answer = shown(HouseholdView) | refused(error.Error)

fn ask_for(state: State, viewer: Viewer, id: Str) -> Answer {
  :shown(households.view(state, viewer, id) catch refusal { return :refused(refusal) })
}

// Asking for someone else's household gets just what it would from a server that has no data.
pub fn anothers_household_seems_missing(state: State, viewer: Viewer, id: Str) -> ProofOnly<Bool>
    fails nothing {
  claim result

  answer = ask_for(state, viewer, id)
  if_missing = ask_for(State {}, viewer, id)
  proof_only(access.may_use(state, viewer, id) or identical(answer, if_missing))
}

// Who lives in someone else's household makes no difference to any that the viewer asks for.
pub fn anothers_contact_changes_no_answer(
  edit state: State,
  viewer: Viewer,
  asked_id: Str,
  id: Str,
  contact: Contact,
) -> ProofOnly<Bool> fails nothing {
  claim result

  before = ask_for(state, viewer, asked_id)
  state.contacts.put(id, Private(id, contact))
  after = ask_for(state, viewer, asked_id)
  proof_only(access.may_use(state, viewer, id) or identical(before, after))
}

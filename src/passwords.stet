// The passwords that staff set for others. Whoever set one knows it, so it stops when they leave.
// package.stet lets no other module add an account, reset its password or disable it.
import server/members { Member, PasswordHash, Permission }
import server/saved_state { Tx }
import ./state { database, State }

pub fn add_account(edit state: State, edit tx: Tx, name: Str, password: PasswordHash) -> Member {
  member = members.add_account(edit tx, name, password, database).to_member()
  state.password_setters.put(member.id, tx.user_id)
  member
}

pub fn set(
  edit state: State,
  edit tx: Tx,
  id: Str,
  password: PasswordHash,
  permission: Permission,
) {
  members.set_password(edit tx, id, password, permission, database)
  state.password_setters.put(id, tx.user_id)
}

// Disables the leaver's account, and stops the passwords that they set, which ends those accounts'
// sessions. Returns the ones that haven't left, in order of id.
pub fn lock_out(edit state: State, edit tx: Tx, leaver: Str, permission: Permission) -> List<Text> {
  members.disable(edit tx, leaver, permission, database)
  stopped = state.password_setters.all_with_key(it => it.setter, leaver).keys()
  for id in stopped {
    members.set_password(edit tx, id, members.no_password(), permission, database)
    state.password_setters.remove(id)
  }

  stopped.filter(id => tx.members.get(id)?.disabled == some(false))
}

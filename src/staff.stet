// The routes by which supervisors manage interviewers' accounts, and admins manage
// supervisors' and earlier admins'.
import error
import format
import json { Json }
import server/http { Created, Reply, Request, Response, Staff }
import server/members
import server/verbs { Verbs }
import ./handover { Handover }
import ./inputs { Name }
import ./passwords
import ./state { admin_role, database, Interviewer, State, supervisor_role }

pub fn add_routes(edit router: http.Router<Text>) {
  router.read("GET /staff", list)
  router.write("DELETE /staff/:id", dismiss)

  // These hash a password, so they get a longer time limit.
  router.with(members.slow, group => {
    group.write("POST /interviewers", add_interviewer)
    group.write("POST /supervisors", add_supervisor)
    group.write("PUT /staff/:id/password", reset_password)
  })
}

type Role is Json = interviewer | supervisor | admin

data AccountView is Json { id: Text, name: Text, role: Role, region: Text?, has_left: Bool }
data AccountList is Json { staff: List<AccountView> }

fn role_of(member: members.Member) -> Role {
  if member.role >= admin_role { return :admin }
  if member.role >= supervisor_role { :supervisor } else { :interviewer }
}

// A new admin outranks all of the earlier ones, so that they can lock out any who has left.
pub fn next_admin_role() -> Int {
  highest = database.members().list().items.map(member => member.role).max() else return admin_role
  max(highest + 1, admin_role)
}

fn view(state: State, member: members.Member) -> AccountView {
  AccountView {
    id: member.id,
    name: member.name,
    role: role_of(member),
    region: state.interviewers.get(member.id)?.region,
    has_left: member.disabled,
  }
}

fn list(_: Staff<Text>, request: Request) -> AccountList {
  accounts = database.members().list().items
  database.read(request, state => AccountList {
    staff: accounts.map(member => view(state, member)),
  })
}

data NewInterviewer is Json { name: Text, password: Text, region: Name }

fn add_interviewer(caller: Staff<Text>, request: Request, new: NewInterviewer) -> Response {
  password = members.hash_password(new.password, database)
  database.write(request, caller, (state, tx) => {
    _ = error.check_field("region", state.regions.get(new.region), "must be one of the regions")
    member = passwords.add_account(edit state, edit tx, new.name, password)
    state.interviewers.insert(member.id, Interviewer { region: new.region })
    Created(view(state, member)).respond()
  })
}

data NewSupervisor is Json { name: Text, password: Text }

// Only an admin may, or a supervisor could keep a spare account for after they've left.
fn add_supervisor(caller: Staff<Text>, request: Request, new: NewSupervisor) -> Response {
  if caller.role < admin_role { fail error.forbidden("only the admin adds supervisors") }
  password = members.hash_password(new.password, database)
  database.write(request, caller, (state, tx) => {
    member = passwords.add_account(edit state, edit tx, new.name, password)
    members.set_role(edit tx, member.id, supervisor_role, members.as_staff(caller), database)
    Created(view(state, members.Member { ..member, role: supervisor_role })).respond()
  })
}

data NewPassword is Json { password: Text }

// Here and in `dismiss`, `as_staff` only covers accounts whose role is below the caller's.
fn reset_password(caller: Staff<Text>, request: Request, id: Str, new: NewPassword) -> Response {
  password = members.hash_password(new.password, database)
  database.write(request, caller, (state, tx) => {
    passwords.set(edit state, edit tx, id, password, members.as_staff(caller))
    http.empty(204)
  })
}

data Dismissal is Json { households: format.Flat<Handover>, needs_password: List<Text> }

// The account is disabled and not removed, so that what it recorded still has a name.
fn dismiss(caller: Staff<Text>, request: Request, id: Str) -> Response {
  database.write(request, caller, (state, tx) => {
    needs_password = passwords.lock_out(edit state, edit tx, id, members.as_staff(caller))
    households = format.Flat(handover.remove_interviewer(edit state, tx, id))
    http.json_of(200, Dismissal { households, needs_password })
  })
}

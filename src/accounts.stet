// Logging in and out. Nobody signs up: admins come from the server's settings, and
// staff.stet adds the rest.
import json { Json }
import unicode
import server/account { Password }
import server/http { Anyone, NoLimit, Request, Response, SignedIn }
import server/members
import server/saved_state { Draft }
import server/verbs { Verbs }
import ./state { database }

pub fn add_routes(edit router: http.Router<Text>) {
  router.write("POST /logout", log_out)

  // These hash a password, so they get a longer time limit.
  router.with(members.slow, group => {
    group.write("POST /login", log_in)
    group.write("PUT /me/password", change_password)
  })
}

// server/members limits the rate of this itself.
fn log_in(_: Anyone<NoLimit>, request: Request) -> Response {
  members.log_in_by_name(request, database)
}

fn log_out(caller: SignedIn<Text>, request: Request) -> Response {
  members.log_out(request, caller, database)
}

data PasswordChange is Json { old_password: Password, password: Password }

// This ends the caller's sessions, and the reply has the token of a new one.
fn change_password(
  caller: SignedIn<Text>,
  request: Request,
  input: PasswordChange,
  body: http.Later<json.Doc>,
) -> Response {
  // Whoever set a password still knows it if it's changed to itself. A Password can't be compared,
  // so this reads the body, and takes each in the form that's hashed.
  sent = body.read()
  is_new = unicode.nfc(sent.at("password").text()) != unicode.nfc(sent.at("old_password").text())
  members.new_password(
    request,
    caller,
    input.old_password,
    input.password,
    database,
    (Draft { state, tx }, member) => {
      if is_new { state.password_setters.remove(tx.user_id) }
      member.to_response()
    },
  )
}

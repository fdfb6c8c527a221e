// Signing up, logging in and leaving.
import error
import json
import server/account
import server/http { Anyone, NoLimit, Request, Response, SignedIn }
import server/members
import server/saved_state { Tx }
import server/verbs { Verbs }
import ./state { database, State }
import ./towns

pub fn add_routes(edit router: http.Router<Text>) {
  router.write("POST /logout", log_out)

  // These hash a password, so they get a longer time limit.
  router.with(members.slow, group => {
    group.write("POST /join", join)
    group.write("POST /login", log_in)
    group.write("DELETE /me", leave)
  })

  members.on_removed(edit router, database, remove_member)
}

fn remove_member(edit state: State, edit tx: Tx, _id: Str) {
  if state.towers.has(tx.user_id) { towns.abandon(edit state, tx.user_id) }
}

// server/members limits these two itself.
fn join(_: Anyone<NoLimit>, request: Request) -> Response {
  members.sign_up_by_name(request, database)
}

fn log_in(_: Anyone<NoLimit>, request: Request) -> Response {
  members.log_in_by_name(request, database)
}

fn log_out(caller: SignedIn<Text>, request: Request) -> Response {
  members.log_out(request, caller, database)
}

// A member can leave their password out for ten minutes after logging in. The library doesn't look
// at a password during that grace, so there's no grace when one is sent.
fn leave(caller: SignedIn<Text>, request: Request, body: http.Later<json.Doc>) -> Response {
  password = account.password_if_sent(request)
  if password is none and has_json_password(body) {
    fail error.forbidden("the password is wrong", code: "bad_password")
  }

  password_grace = if password is none { 600s } else { 0s }
  members.delete_account(request, caller, password, database, password_grace)
}

// `password_if_sent` overlooks one that isn't a string, such as a number.
fn has_json_password(body: http.Later<json.Doc>) -> Bool {
  fields = body.read() catch _ { return false }
  fields.at("password").has_value()
}

// Signing up, logging in and logging out.
import error
import server/http { Anyone, NoLimit, Request, Response, SignedIn }
import server/members { Members }
import server/verbs { Verbs }
import ./state { database }

pub fn add_routes(edit router: http.Router<Text>) {
  router.write("POST /logout", log_out)

  // These hash a password, so they get a longer time limit.
  router.with(members.slow, group => {
    group.write("POST /join", join)
    group.write("POST /login", log_in)
  })
}

// server/members limits these two itself.
fn join(_: Anyone<NoLimit>, request: Request) -> Response {
  login = members.login_in(request, "name")
  if not login.name.bytes.all(byte => byte is ' '..='~') {
    fail error.bad_request("A name may only have printable ASCII characters.", code: "bad_name")
  }

  members.sign_up_and_log_in(request, login, database, (_, new) => new.to_member().to_response())
}

fn log_in(_: Anyone<NoLimit>, request: Request) -> Response {
  members.log_in_by_name(request, database)
}

fn log_out(caller: SignedIn<Text>, request: Request) -> Response {
  members.log_out(request, caller, database)
}

// The member's name, as they signed up with it. Get `known` after reading the row that has their
// id, or it may be from before they joined.
pub fn name_of(known: Members, id: Str) -> Text {
  known.get(id)?.name else panic("no account is removed")
}

// The routes by which a manager chooses who may book their venue.
import error
import json { Json }
import server/http { Later, Request, Response, SignedIn }
import server/members { Members }
import server/private_rows { Private }
import server/verbs { Verbs }
import ./access { Viewer }
import ./accounts
import ./state { Approval, database, State }

const max_names = 100

pub fn add_routes(edit router: http.Router<Text>) {
  router.write("POST /venues/:id/promoters", set)
  router.read("GET /venues/:id/promoters", show)
}

// An Approval as clients send and get it, with members' names in place of their ids.
data Setting is Json { open: Bool, promoters: List<Text> }

fn set(caller: SignedIn<Text>, request: Request, id: Str, body: Later<Setting>) -> Response {
  database.write(request, caller, (state, tx) => {
    viewer = access.writer_for(tx)
    access.check_manages(state, viewer, id)
    setting = body.read()
    approval = Approval { is_open: setting.open, promoters: ids_of(tx.members, setting.promoters) }
    state.approvals.put(id, Private(viewer.id(), approval))
    http.empty(204)
  })
}

fn ids_of(known: Members, names: [Text]) -> Set<Text> {
  if names.size > max_names {
    fail error.bad_request("A list has at most {max_names} names.", code: "too_many_promoters")
  }

  // A login finds a member whose name looks like an email address, and `by_name` wouldn't.
  Set.of(names.map(name => {
    error.check_field("promoters", known.any_by_name(name), "has a name that isn't a member's").id
  }))
}

fn show(caller: SignedIn<Text>, request: Request, id: Str) -> Setting {
  approval = database.read(request, state => access.approval(state, access.viewer_for(caller), id))
  known = database.members()
  names = approval.promoters.map(member => accounts.name_of(known, member))
  Setting { open: approval.is_open, promoters: names.sorted() }
}

// The routes for a promoter's tours.
import json { Json }
import server/http { Created, Reply, Request, Response, SignedIn }
import server/private_rows { Private }
import server/verbs { Verbs }
import ./access
import ./fleet { Fleet }
import ./plan { Plan }
import ./state { database, Name, Tour }

pub fn add_routes(edit router: http.Router<Text>) {
  router.write("POST /tours", create)
  router.read("GET /tours", list)
}

data NewTour is Json { name: Name, fleet: Fleet }
data TourView is Json { id: Text, name: Text, fleet: Fleet }

fn view(id: Str, tour: Tour) -> TourView {
  TourView { id, name: tour.name, fleet: tour.plan.fleet }
}

fn create(caller: SignedIn<Text>, request: Request, new: NewTour) -> Response {
  database.write(request, caller, (state, tx) => {
    id = tx.new_id()
    tour = Tour { name: new.name, plan: Plan(new.fleet) }
    state.tours.insert(access.writer_for(tx).key(id), Private(tx.user_id, tour))
    Created(view(id, tour)).respond()
  })
}

data TourQuery is http.Query { cursor: Text = "" }
data TourList is Json { tours: List<TourView>, next: Text? }

fn list(caller: SignedIn<Text>, request: Request, query: TourQuery) -> TourList {
  database.read(request, state => {
    viewer = access.viewer_for(caller)
    page = state.tours.all().under(viewer.id()).page(query.cursor, 100, ((_, id), stored) => {
      view(id, try access.read_tour(viewer, stored))
    })

    TourList { tours: page.items, next: page.next }
  })
}

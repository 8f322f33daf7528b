// The routes for venues.
import json { Json }
import server/http { Created, Reply, Request, Response, SignedIn }
import server/verbs { Verbs }
import ./geography { Place }
import ./state { database, Name, Venue }

pub fn add_routes(edit router: http.Router<Text>) { router.write("POST /venues", create) }

data NewVenue is Json { name: Name, place: Place }
data VenueView is Json { id: Text, name: Text, place: Place }

fn view(id: Str, venue: Venue) -> VenueView {
  VenueView { id, name: venue.name, place: venue.place }
}

fn create(caller: SignedIn<Text>, request: Request, new: NewVenue) -> Response {
  database.write(request, caller, (state, tx) => {
    id = tx.new_id()
    venue = Venue { manager: tx.user_id, name: new.name, place: new.place }
    state.venues.insert(id, venue)
    Created(view(id, venue)).respond()
  })
}

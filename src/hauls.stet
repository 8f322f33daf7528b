// The routes by which a promoter corrects an estimate of travel time, as for a ferry or a flight.
import error
import json { Json }
import server/http { Request, Response, SignedIn }
import server/verbs { Verbs }
import ./access
import ./booking
import ./dates
import ./fleet { HaulDays }
import ./shows
import ./state { database }

pub fn add_routes(edit router: http.Router<Text>) {
  router.write("POST /tours/:id/hauls", set)
  router.read("GET /tours/:id/hauls", list)
}

// Each end is a venue's id, or "depot". The days hold in both directions.
data Haul is Json { from: Text, to: Text, days: HaulDays }

fn set(caller: SignedIn<Text>, request: Request, id: Str, haul: Haul) -> Response {
  if haul.from == haul.to {
    fail error.bad_request("A haul needs two different ends.", code: "bad_haul")
  }

  database.write(request, caller, (state, tx) => {
    viewer = access.writer_for(tx)
    tour = access.tour(state, viewer, id)
    for end in [haul.from, haul.to] {
      if end != fleet.depot_id and not state.venues.has(end) {
        fail error.bad_request("Each end has to be a venue or the depot.", code: "bad_haul")
      }
    }

    plan = tour.plan.with_haul(haul.from, haul.to, haul.days, dates.day_of(tx.now)) catch refusal {
      fail shows.refused(refusal)
    }

    booking.save(edit state, viewer.key(id), tour, plan)
    http.empty(204)
  })
}

data HaulList is Json { hauls: List<Haul> }

fn list(caller: SignedIn<Text>, request: Request, id: Str) -> HaulList {
  database.read(request, state => {
    known = access.tour(state, access.viewer_for(caller), id).plan.fleet.known_hauls
    HaulList { hauls: known.map((ends, days) => Haul { from: ends.0, to: ends.1, days }) }
  })
}

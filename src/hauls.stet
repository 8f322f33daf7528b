// The routes by which a promoter corrects an estimate of travel time, as for a ferry or a flight.
import error
import json { Json }
import server/http { Request, Response, SignedIn }
import server/verbs { Verbs }
import ./access { Viewer }
import ./booking
import ./dates { Day }
import ./fleet { HaulDays }
import ./state { database, State, Venues }

pub fn add_routes(edit router: http.Router<Text>) {
  router.write("POST /tours/:id/hauls", set)
  router.read("GET /tours/:id/hauls", list)
}

// Each end is a venue's id, or "depot". The days hold in both directions.
pub data Haul is Json { from: Text, to: Text, days: HaulDays }

fn Haul.check_ends_differ(self) {
  if @from == @to {
    fail error.bad_request("A haul needs two different ends.", code: "bad_haul")
  }
}

fn Haul.check_ends_exist(self, venues: Venues) {
  if not is_site(venues, @from) or not is_site(venues, @to) {
    fail error.bad_request("Each end has to be a venue or the depot.", code: "bad_haul")
  }
}

fn is_site(venues: Venues, id: Str) -> Bool { id == fleet.depot_id or venues.has(id) }

// Checks several hauls, and sorts them, since their order mustn't show in the tour's list.
pub fn by_ends(venues: Venues, given: [Haul]) -> Map<(Text, Text), HaulDays> {
  claim if succeeds {
    every haul in given { result.get(fleet.ends(haul.from, haul.to)) == haul.days }
  }

  claim if succeeds {
    every ends, _ in result {
      any haul in given { fleet.ends(haul.from, haul.to) == ends }
    }
  }

  var hauls = Map<(Text, Text), HaulDays>()
  sorted = given.sorted_by(haul => fleet.ends(haul.from, haul.to))
  for done, haul in sorted {
    invariant every earlier in sorted[..done] {
      hauls.get(fleet.ends(earlier.from, earlier.to)) == earlier.days
    }

    haul.check_ends_differ()
    haul.check_ends_exist(venues)
    ends = fleet.ends(haul.from, haul.to)
    if hauls.has(ends) {
      fail error.bad_request("A haul is given twice.", code: "bad_haul")
    }

    hauls[ends] = haul.days
  }

  hauls
}

fn set(caller: SignedIn<Text>, request: Request, id: Str, haul: Haul) -> Response {
  haul.check_ends_differ()
  database.write(request, caller, (state, tx) => {
    correct(edit state, access.writer_for(tx), id, haul, dates.day_of(tx.now))
    http.empty(204)
  })
}

pub fn correct(edit state: State, viewer: Viewer, id: Str, haul: Haul, today: Day) {
  tour = access.tour(state, viewer, id)
  haul.check_ends_exist(state.venues)
  plan = tour.plan.with_haul(haul.from, haul.to, haul.days, today) catch refusal {
    fail refusal.to_error()
  }

  booking.save(edit state, viewer.key(id), tour, plan)
}

pub data HaulList is Json { hauls: List<Haul> }

fn list(caller: SignedIn<Text>, request: Request, id: Str) -> HaulList {
  database.read(request, state => list_for(state, access.viewer_for(caller), id))
}

pub fn list_for(state: State, viewer: Viewer, id: Str) -> HaulList {
  known = access.tour(state, viewer, id).plan.fleet.known_hauls
  HaulList { hauls: known.map((ends, days) => Haul { from: ends.0, to: ends.1, days }) }
}

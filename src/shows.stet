// The routes for a tour's shows.
import error
import json { Json }
import time { Date }
import server/http { Created, Reply, Request, Response, SignedIn }
import server/private_rows { Reader }
import server/verbs { Verbs }
import ./access { Viewer }
import ./booking
import ./dates { Day }
import ./itinerary { Show }
import ./plan { Plan }
import ./refusal { Refusal }
import ./state { database, site_of, State }

pub fn add_routes(edit router: http.Router<Text>) {
  router.write("POST /tours/:id/shows", request_show)
  router.read("GET /tours/:id/shows", list)
  router.write("DELETE /tours/:id/shows/:date", request_cancellation)
}

pub data ShowView is Json {
  venue: Text,
  date: Date,
  stage: Int,  // from 1
  held_from: Date,
  held_through: Date,
}

fn view(plan: Plan, show: Show) -> ShowView {
  (stage, stay) = plan.stage_at(show.site.id, show.day) else panic("every show has a stage")
  ShowView {
    venue: show.site.id,
    date: dates.date_of(show.day),
    stage: stage + 1,
    held_from: dates.date_of(stay.first_day),
    held_through: dates.date_of(stay.last_day),
  }
}

// A show as clients name it, to book it or to cancel it in a routing.
pub data NamedShow is Json { venue: Text, date: Date }

fn request_show(caller: SignedIn<Text>, request: Request, id: Str, new: NamedShow) -> Response {
  database.write(request, caller, (state, tx) => {
    Created(confirm(edit state, access.writer_for(tx), id, new, dates.day_of(tx.now))).respond()
  })
}

pub fn confirm(edit state: State, viewer: Viewer, id: Str, new: NamedShow, today: Day) -> ShowView {
  // A show that's confirmed is saved, for the venue and the date that were asked for.
  claim if succeeds {
    state.tours.row(viewer.key(id)) is some(saved) and every reader: Reader {
      if saved.read(reader) is some(booked) {
        any kept in booked.plan.shows {
          kept.site.id == new.venue and kept.day == new.date.day_number()
        }
      }
    }
  }

  tour = access.tour(state, viewer, id)
  site = error.check_field("venue", site_of(state.venues, new.venue), "isn't a venue")
  if not access.may_book(state.venues, state.approvals, viewer, site.id) {
    fail Refusal.not_approved.to_error()
  }

  show = Show { site, day: new.date.day_number() }
  plan = booking.propose(state.slots, viewer.key(id), tour.plan, show, today) catch refusal {
    fail refusal.to_error()
  }

  booking.save(edit state, viewer.key(id), tour, plan)
  view(plan, show)
}

pub data ShowList is Json { shows: List<ShowView> }

fn list(caller: SignedIn<Text>, request: Request, id: Str) -> ShowList {
  database.read(request, state => list_for(state, access.viewer_for(caller), id))
}

pub fn list_for(state: State, viewer: Viewer, id: Str) -> ShowList {
  list_of(access.tour(state, viewer, id).plan)
}

pub fn list_of(plan: Plan) -> ShowList {
  ShowList { shows: plan.shows.map(show => view(plan, show)) }
}

fn request_cancellation(caller: SignedIn<Text>, request: Request, id: Str, date: Date) -> Response {
  database.write(request, caller, (state, tx) => {
    cancel(edit state, access.writer_for(tx), id, date, dates.day_of(tx.now))
    http.empty(204)
  })
}

pub fn cancel(edit state: State, viewer: Viewer, id: Str, date: Date, today: Day) {
  claim if succeeds {
    state.tours.row(viewer.key(id)) is some(saved) and every reader: Reader {
      if saved.read(reader) is some(left) {
        every kept in left.plan.shows { kept.day != date.day_number() }
      }
    }
  }

  tour = access.tour(state, viewer, id)
  show = error.found(tour.plan.shows.first_where(other => other.day == date.day_number()))
  plan = tour.plan.without_show(show.day, today) catch refusal { fail refusal.to_error() }
  booking.save(edit state, viewer.key(id), tour, plan)
}

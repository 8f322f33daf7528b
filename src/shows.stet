// The routes for a tour's shows.
import error
import json { Json }
import time { Date }
import server/http { Created, Reply, Request, Response, SignedIn }
import server/verbs { Verbs }
import ./access
import ./booking
import ./dates
import ./itinerary { Show }
import ./plan { Plan, Refusal }
import ./state { database }

pub fn add_routes(edit router: http.Router<Text>) {
  router.write("POST /tours/:id/shows", request_show)
  router.read("GET /tours/:id/shows", list)
  router.write("DELETE /tours/:id/shows/:date", cancel)
}

table explanation(refusal: Refusal) -> error.Sentence {
  :venue_unavailable   => "The venue isn't free on every day from first delivery to final removal."
  :date_taken          => "The tour already has a show on that date."
  :too_many_shows      => "The tour has too many shows."
  :too_many_hauls      => "The tour has travel times for too many hauls."
  :too_late            => "That would change what a convoy does today, or has already done."
  :band_cannot_arrive  => "The band couldn't reach every show in time."
  :sound_cannot_arrive => "The sound equipment couldn't reach every show in time."
  :no_stage            => "The stages couldn't be dismantled, hauled and rebuilt in time."
}

pub fn refused(refusal: Refusal) -> error.Error {
  error.conflict(explanation(refusal), code: "{refusal}")
}

data ShowView is Json {
  venue: Text,
  date: Date,
  stage: Int,  // from 1
  held_from: Date,
  held_through: Date,
}

fn view(plan: Plan, show: Show) -> ShowView {
  (stage, stay) = plan.stage_at(show.site.id, show.day) else panic("every show has a stage")
  ShowView {
    venue: show.site.id,
    date: dates.date_of(show.day),
    stage: stage + 1,
    held_from: dates.date_of(stay.first_day),
    held_through: dates.date_of(stay.last_day),
  }
}

data NewShow is Json { venue: Text, date: Date }

fn request_show(caller: SignedIn<Text>, request: Request, id: Str, new: NewShow) -> Response {
  database.write(request, caller, (state, tx) => {
    viewer = access.writer_for(tx)
    tour = access.tour(state, viewer, id)
    site = error.check_field("venue", state.site(new.venue), "isn't a venue")
    show = Show { site, day: new.date.day_number() }
    plan = booking.propose(
      state.slots,
      viewer.key(id),
      tour.plan,
      show,
      dates.day_of(tx.now),
    ) catch refusal {
      fail refused(refusal)
    }

    booking.save(edit state, viewer.key(id), tour, plan)
    Created(view(plan, show)).respond()
  })
}

data ShowList is Json { shows: List<ShowView> }

fn list(caller: SignedIn<Text>, request: Request, id: Str) -> ShowList {
  database.read(request, state => {
    plan = access.tour(state, access.viewer_for(caller), id).plan
    ShowList { shows: plan.shows.map(show => view(plan, show)) }
  })
}

fn cancel(caller: SignedIn<Text>, request: Request, id: Str, date: Date) -> Response {
  database.write(request, caller, (state, tx) => {
    viewer = access.writer_for(tx)
    tour = access.tour(state, viewer, id)
    show = error.found(tour.plan.shows.first_where(other => other.day == date.day_number()))
    plan = tour.plan.without_show(show.day, dates.day_of(tx.now)) catch refusal {
      fail refused(refusal)
    }

    booking.save(edit state, viewer.key(id), tour, plan)
    http.empty(204)
  })
}

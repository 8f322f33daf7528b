// The route that gives each convoy its itinerary.
import json { Json }
import time { Date }
import server/http { Request, SignedIn }
import server/verbs { Verbs }
import ./access { Viewer }
import ./dates { Day, Period, date_of }
import ./fleet { Convoy }
import ./geography
import ./itinerary { Itinerary }
import ./plan { Plan }
import ./state { database, State, Venues, venue_name }

pub fn add_routes(edit router: http.Router<Text>) { router.read("GET /tours/:id/itinerary", show) }

pub data VisitView is Json {
  from: Text,
  venue: Text,
  venue_name: Text,
  km: Int,
  estimated: Bool,
  sets_out: Date,
  arrives: Date,
  build: Period?,
  shows: List<Date>,
  dismantle: Period?,
}

pub data StageView is Json { stage: Int, visits: List<VisitView> }

pub data ItineraryView is Json {
  stages: List<StageView>,
  sound: List<VisitView>,
  band: List<VisitView>,
}

fn show(caller: SignedIn<Text>, request: Request, id: Str) -> ItineraryView {
  database.read(request, state => itinerary_for(state, access.viewer_for(caller), id))
}

pub fn itinerary_for(state: State, viewer: Viewer, id: Str) -> ItineraryView {
  view(state.venues, access.tour(state, viewer, id).plan)
}

pub fn view(venues: Venues, plan: Plan) -> ItineraryView {
  ItineraryView {
    stages: List.filled_by(plan.stages.size, i => {
      StageView { stage: i + 1, visits: visits(venues, plan, :stage, plan.stages[i]) }
    }),
    sound: visits(venues, plan, :sound, plan.sound),
    band: visits(venues, plan, :band, plan.band),
  }
}

fn visits(venues: Venues, plan: Plan, convoy: Convoy, itinerary: Itinerary) -> List<VisitView> {
  build_days = match convoy {
    :stage => plan.fleet.build_days
    :sound | :band => plan.fleet.days_before(convoy)
  }

  dismantle_days = plan.fleet.days_after(convoy)
  var views = List<VisitView>(), from = plan.fleet.home()
  for visit in itinerary.visits {
    stay = visit.stay
    views.push(VisitView {
      from: from.id,
      venue: stay.site.id,
      venue_name: venue_name(venues, stay.site.id),
      km: geography.km_between(from.place, stay.site.place),
      estimated: plan.fleet.is_estimated(from, stay.site),
      sets_out: date_of(visit.sets_out),
      arrives: date_of(stay.first_day),
      build: period(stay.first_day, build_days),
      shows: plan.shows_during(stay).map(day => date_of(day)),
      dismantle: period(stay.last_day + 1 - dismantle_days, dismantle_days),
    })

    from = stay.site
  }

  views
}

fn period(first: Day, days: Int) -> Period? {
  if days == 0 {
    none
  } else {
    Period { from: date_of(first), through: date_of(first + days - 1) }
  }
}

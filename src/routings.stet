// The routes that try a whole routing, and confirm it.
import error
import json { Json }
import time { Date }
import server/http { Request, Response, SignedIn }
import server/verbs { Verbs }
import ./access { Viewer }
import ./booking
import ./convoys { ItineraryView }
import ./dates { Day }
import ./fleet { StageCount }
import ./hauls { Haul }
import ./itinerary { Show }
import ./plan { Plan }
import ./routing { Draft, Problem, Routing }
import ./shows { NewShow, ShowList, ShowView }
import ./state { Approvals, database, site_of, Slots, State, TourKey, Venues }

const max_entries = 200

pub fn add_routes(edit router: http.Router<Text>) {
  // Three full lists can be over the usual limit if they're indented.
  router.with(http.Options { max_body: 262_144 }, group => {
    group.read("POST /tours/:id/routing/trial", request_trial)
    group.write("POST /tours/:id/routing", request_routing)
  })
}

// A Routing as clients send it.
pub data Changes is Json {
  cancel: List<Date> = [],
  add: List<NewShow> = [],
  hauls: List<Haul> = [],
  stages: StageCount? = none,
}

// Fails with 400 unless the changes make sense for this plan.
fn Changes.read(self, venues: Venues, plan: Plan) -> Routing {
  if max(@cancel.size, max(@add.size, @hauls.size)) > max_entries {
    fail error.bad_request("A list has at most {max_entries} entries.", code: "bad_routing")
  }

  stages = @stages else plan.fleet.stages
  if stages < plan.fleet.stages {
    fail error.bad_request("A tour can't have fewer stages than it has now.", code: "bad_routing")
  }

  cancel = @cancel.map(date => Int(date.day_number()))
  if plan.shows.count(show => cancel.has(show.day)) != cancel.size {
    fail error.bad_request(
      "Each date to cancel needs a show, and is given once.",
      code: "bad_routing",
    )
  }

  add = @add.map(new => {
    site = error.check_field("add", site_of(venues, new.venue), "has an unknown venue")
    Show { site, day: new.date.day_number() }
  })

  Routing { cancel, add, hauls: hauls.by_ends(venues, @hauls), stages }
}

data Verdict { outcome: Outcome, stages_needed: Int? = none }
type Outcome = playable(Plan) | unplayable(List<Problem>)

// Both routes go by this. It changes nothing.
fn judge(
  venues: Venues,
  approvals: Approvals,
  slots: Slots,
  viewer: Viewer,
  key: TourKey,
  plan: Plan,
  changes: Changes,
  today: Day,
) -> Verdict {
  routing = changes.read(venues, plan)
  draft = Draft(plan, routing, today) catch stop { return Verdict { outcome: :unplayable([stop]) } }
  var problems = List<Problem>()
  for show in draft.new_shows {
    days = booking.missing_days(slots, key, plan.fleet, show)
    if not access.may_book(venues, approvals, viewer, show.site.id) {
      problems.push(Problem.of(show, :not_approved))
    } else if not days.is_empty() {
      problems.push(Problem { ..Problem.of(show, :venue_unavailable), days })
    }
  }

  travel = draft.travel(plan, today)
  outcome: Outcome = if problems.is_empty() and travel.problems.is_empty() {
    :playable(plan.replanned(draft.fleet, draft.shows, today) catch _ {
      panic("a draft with no problems can be planned")
    })
  } else {
    // The sort is stable, so a show's problems stay in the order in which they were found.
    problems.extend(travel.problems)
    :unplayable(problems.sorted_by(problem => problem.day else panic("it's a show's problem")))
  }

  Verdict { outcome, stages_needed: travel.stages_needed }
}

pub data ProblemView is Json {
  error: Text,
  date: Date?,
  venue: Text?,
  days: List<Date>?,
  days_short: Int?,
}

fn view(problem: Problem) -> ProblemView {
  ProblemView {
    error: problem.refusal.name,
    date: problem.day.map(day => dates.date_of(day)),
    venue: problem.venue_id,
    days: problem.days.map(days => days.filter_map(day => dates.date_if_any(day))),
    days_short: problem.days_short,
  }
}

pub data Trial is Json {
  playable: Bool,
  problems: List<ProblemView> = [],
  stages_needed: Int?,
  shows: List<ShowView>? = none,
  itinerary: ItineraryView? = none,
}

fn request_trial(caller: SignedIn<Text>, request: Request, id: Str, changes: Changes) -> Trial {
  today = dates.day_of(Clock.now())
  database.read(request, state => trial_for(state, access.viewer_for(caller), id, changes, today))
}

pub fn trial_for(state: State, viewer: Viewer, id: Str, changes: Changes, today: Day) -> Trial {
  current = access.tour(state, viewer, id).plan
  Verdict { outcome, stages_needed } = judge(
    state.venues,
    state.approvals,
    state.slots,
    viewer,
    viewer.key(id),
    current,
    changes,
    today,
  )

  match outcome {
    :playable(plan) => Trial {
      playable: true,
      stages_needed,
      shows: shows.list_of(plan).shows,
      itinerary: convoys.view(state.venues, plan),
    }
    :unplayable(problems) => Trial {
      playable: false,
      problems: problems.map(problem => view(problem)),
      stages_needed,
    }
  }
}

fn request_routing(
  caller: SignedIn<Text>,
  request: Request,
  id: Str,
  changes: Changes,
) -> Response {
  database.write(request, caller, (state, tx) => {
    http.json_of(200, confirm(edit state, access.writer_for(tx), id, changes, dates.day_of(tx.now)))
  })
}

pub fn confirm(
  edit state: State,
  viewer: Viewer,
  id: Str,
  changes: Changes,
  today: Day,
) -> ShowList {
  (key, tour) = (viewer.key(id), access.tour(state, viewer, id))
  verdict =
    judge(state.venues, state.approvals, state.slots, viewer, key, tour.plan, changes, today)
  match verdict.outcome {
    :playable(plan) => {
      booking.save(edit state, key, tour, plan)
      shows.list_of(plan)
    }
    :unplayable(problems) => fail shows.refused(problems[0].refusal)
  }
}

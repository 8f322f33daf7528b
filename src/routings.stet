// The routes that try a whole routing, and confirm it.
import error
import json { Json }
import time { Date }
import server/http { Request, Response, SignedIn }
import server/private_rows { Reader }
import server/verbs { Verbs }
import ./access { Viewer }
import ./booker { Booker }
import ./booking
import ./convoys { ItineraryView }
import ./dates { Day }
import ./fleet { Fleet, StageCount }
import ./hauls { Haul }
import ./itinerary { Show }
import ./past
import ./plan { Plan }
import ./draft { Draft, Problem, Routing }
import ./shows { NamedShow, ShowList, ShowView }
import ./state { database, site_of, State, Venues }

const max_entries = 200

pub fn add_routes(edit router: http.Router<Text>) {
  // Three full lists can be over the usual limit if they're indented.
  router.with(http.Options { max_body: 262_144 }, group => {
    group.read("POST /tours/:id/routing/trial", request_trial)

    // The largest take a few tenths of a second. On a slower machine, the usual limit could refuse
    // one that its trial had called playable.
    group.with(http.Options { cpu: 5s }, slow => {
      slow.write("POST /tours/:id/routing", request_routing)
    })
  })
}

// Whichever show is on that date, or only one that's at that venue.
pub type Cancellation = on(Date) | at(NamedShow)

pub Cancellation is Json { tag = :untagged }

// A Routing as clients send it.
pub data Changes is Json {
  cancel: List<Cancellation> = [],
  add: List<NamedShow> = [],
  hauls: List<Haul> = [],
  stages: StageCount? = none,
}

spec fn asks_for(new: NamedShow, show: Show) -> Bool {
  show.site.id == new.venue and show.day == new.date.day_number()
}

spec fn Cancellation.is_for(self, show: Show) -> Bool {
  match self {
    :on(date) => show.day == date.day_number()
    :at(named) => asks_for(named, show)
  }
}

// Whether `after` has every one of these changes, and no other.
spec fn Changes.are_made(self, before: Plan, after: Plan) -> Bool {
  (was, now) = (before.fleet.known_hauls, after.fleet.known_hauls)
  (every new in @add {
    any show in after.shows { asks_for(new, show) }
  })
    and (every entry in @cancel {
      any show in before.shows { entry.is_for(show) }
    })
    and (every show in before.shows { @cancels(show) or after.shows.has(show) })
    and (every show in after.shows {
      (before.shows.has(show) and not @cancels(show)) or any new in @add { asks_for(new, show) }
    })
    and after.fleet.stages == (@stages else before.fleet.stages)
    and (every haul in @hauls { now.get(fleet.ends(haul.from, haul.to)) == haul.days })
    and every ends: (Text, Text) {
      now.get(ends) == was.get(ends)
        or any haul in @hauls { fleet.ends(haul.from, haul.to) == ends }
    }
}

spec fn Changes.cancels(self, show: Show) -> Bool {
  any entry in @cancel { entry.is_for(show) }
}

// Whether a show that's canceled or added needs this venue on this day.
spec fn Changes.concern(self, plan: Plan, venue_day: (Text, Day)) -> Bool {
  (venue_id, day) = venue_day
  (any show in plan.shows {
    @cancels(show) and show.needs(plan.fleet, :stage, venue_id, day)
  })
    or any new in @add {
      first_day = new.date.day_number() - plan.fleet.build_days - plan.fleet.sound_setup_days
      new.venue == venue_id
        and first_day <= day <= new.date.day_number() + plan.fleet.dismantle_days
    }
}

fn Cancellation.find_in(self, plan: Plan) -> Show? {
  plan.shows.first_where(show => match self {
    :on(date) => show.day == date.day_number()
    :at(named) => show.day == named.date.day_number() and show.site.id == named.venue
  })
}

fn bad_cancellation() -> error.Error {
  error.bad_request("Each date to cancel needs a show, and is given once.", code: "bad_routing")
}

// Fails with 400 unless the changes make sense for this plan.
fn Changes.read(self, venues: Venues, plan: Plan) -> Routing {
  claim if succeeds {
    result.add.size == @add.size and every i, show in result.add {
      asks_for(@add[i], show) and venues.row(show.site.id)?.place == show.site.place
    }
  }

  // From here on a show goes by its day, so each of those has to stand for a show that was meant.
  claim if succeeds {
    every show in plan.shows { result.cancel.has(show.day) == @cancels(show) }
  }

  claim if succeeds {
    every entry in @cancel {
      any show in plan.shows { entry.is_for(show) }
    }
  }

  if max(@cancel.size, max(@add.size, @hauls.size)) > max_entries {
    fail error.bad_request("A list has at most {max_entries} entries.", code: "bad_routing")
  }

  var cancel = List<Day>()
  for entry in @cancel {
    day = entry.find_in(plan)?.day else fail bad_cancellation()
    if cancel.has(day) { fail bad_cancellation() }
    cancel.push(day)
  }

  add = @add.map(new => {
    site = error.check_field("add", site_of(venues, new.venue), "has an unknown venue")
    Show { site, day: new.date.day_number() }
  })

  stages = @stages else plan.fleet.stages
  Routing { cancel, add, hauls: hauls.by_ends(venues, @hauls), stages }
}

data Verdict { outcome: Outcome, stages_needed: Int? = none }
type Outcome = playable(Plan) | unplayable(List<Problem>)

// Both routes go by this. It changes nothing.
fn judge(booker: Booker, plan: Plan, changes: Changes, today: Day) -> Verdict {
  claim if succeeds and result.outcome is :playable(new) { changes.are_made(plan, new) }
  claim if succeeds and result.outcome is :playable(new) {
    every day: (Text, Day) {
      new.needs(day.0, day.1) == plan.needs(day.0, day.1) or changes.concern(plan, day)
    }
  }

  // A routing keeps every rule that single requests keep.
  claim if succeeds and result.outcome is :playable(new) {
    past.is_kept(plan, new, today) and new.as_of == today
  }

  claim if succeeds and result.outcome is :playable(new) {
    (stages, known_hauls) = (new.fleet.stages, new.fleet.known_hauls)
    identical(new.fleet, Fleet { ..plan.fleet, stages, known_hauls })
  }

  claim if succeeds and result.outcome is :playable(new) {
    booking.has_room(booker.slots, booker.key, plan, new)
  }

  claim if succeeds and result.outcome is :playable(new) {
    every show in new.shows {
      plan.shows.has(show)
        or (booker.venues.row(show.site.id)?.place == show.site.place
          and booker.is_allowed_at(show.site.id))
    }
  }

  routing = changes.read(booker.venues, plan)
  draft = Draft(plan, routing, today) catch stop { return Verdict { outcome: :unplayable([stop]) } }
  var problems = venue_problems(booker, plan.fleet, draft.new_shows)
  travel = draft.travel(plan, today)
  outcome: Outcome = if problems.is_empty() and travel.problems.is_empty() {
    :playable(plan.replanned(draft.fleet, draft.shows, today) catch _ {
      panic("a draft with no problems can be planned")
    })
  } else {
    // The sort is stable, so a show's problems stay in the order in which they were found.
    problems.extend(travel.problems)
    :unplayable(problems.sorted_by(problem => problem.day else panic("it's a show's problem")))
  }

  Verdict { outcome, stages_needed: travel.stages_needed }
}

fn venue_problems(booker: Booker, fleet: Fleet, new_shows: [Show]) -> List<Problem> {
  claim result.is_empty() == every show in new_shows {
    booker.is_allowed_at(show.site.id) and every day: Day {
      if show.needs(fleet, :stage, show.site.id, day) {
        booking.is_open(booker.slots, booker.key, (show.site.id, day))
      }
    }
  }

  new_shows.filter_map(show => {
    if not booker.may_book(show.site.id) { return Problem.of(show, :not_approved) }

    days = booking.missing_days(booker.slots, booker.key, fleet, show)
    if days.is_empty() { none } else { Problem { ..Problem.of(show, :venue_unavailable), days } }
  })
}

pub data ProblemView is Json {
  error: Text,
  date: Date?,
  venue: Text?,
  days: List<Date>?,
  days_short: Int?,
}

fn view(problem: Problem) -> ProblemView {
  ProblemView {
    error: problem.refusal.name,
    date: problem.day.map(day => dates.date_of(day)),
    venue: problem.venue_id,
    days: problem.days.map(days => days.filter_map(day => dates.date_if_any(day))),
    days_short: problem.days_short,
  }
}

pub data Trial is Json {
  playable: Bool,
  problems: List<ProblemView> = [],
  stages_needed: Int?,
  shows: List<ShowView>? = none,
  itinerary: ItineraryView? = none,
}

fn request_trial(caller: SignedIn<Text>, request: Request, id: Str, changes: Changes) -> Trial {
  today = dates.day_of(Clock.now())
  database.read(request, state => trial_for(state, access.viewer_for(caller), id, changes, today))
}

pub fn trial_for(state: State, viewer: Viewer, id: Str, changes: Changes, today: Day) -> Trial {
  current = access.tour(state, viewer, id).plan
  Verdict { outcome, stages_needed } = judge(Booker(state, viewer, id), current, changes, today)

  match outcome {
    :playable(plan) => Trial {
      playable: true,
      stages_needed,
      shows: shows.list_of(plan).shows,
      itinerary: convoys.view(state.venues, plan),
    }
    :unplayable(problems) => Trial {
      playable: false,
      problems: problems.map(problem => view(problem)),
      stages_needed,
    }
  }
}

fn request_routing(
  caller: SignedIn<Text>,
  request: Request,
  id: Str,
  changes: Changes,
) -> Response {
  database.write(request, caller, (state, tx) => {
    http.json_of(200, confirm(edit state, access.writer_for(tx), id, changes, dates.day_of(tx.now)))
  })
}

pub fn confirm(
  edit state: State,
  viewer: Viewer,
  id: Str,
  changes: Changes,
  today: Day,
) -> ShowList {
  // It's saved whole, or not at all.
  claim if fails { identical(state, old state) }
  claim if succeeds {
    (old state).tours.row(viewer.key(id)) is some(was)
      and state.tours.row(viewer.key(id)) is some(now)
      and every reader: Reader {
        if was.read(reader) is some(before) {
          now.read(reader) is some(after) and changes.are_made(before.plan, after.plan)
        }
      }
  }

  // Whichever stages come or go, a venue's day only changes for a show that's canceled or added.
  claim if succeeds {
    (old state).tours.row(viewer.key(id)) is some(was) and every reader: Reader {
      if was.read(reader) is some(before) {
        every day: (Text, Day) {
          state.slots.row(day) == (old state).slots.row(day) or changes.concern(before.plan, day)
        }
      }
    }
  }

  tour = access.tour(state, viewer, id)
  verdict = judge(Booker(state, viewer, id), tour.plan, changes, today)
  match verdict.outcome {
    :playable(plan) => {
      booking.save(edit state, viewer.key(id), tour, plan)
      shows.list_of(plan)
    }
    :unplayable(problems) => fail problems[0].refusal.to_error()
  }
}

// A trial is playable exactly when confirming it then succeeds, with the same shows and itinerary.
// Nothing calls this code.
pub fn trial_foretells_confirmation(
  edit state: State,
  viewer: Viewer,
  id: Str,
  changes: Changes,
  today: Day,
) -> ProofOnly<Bool> fails nothing {
  claim result

  trial = some(trial_for(state, viewer, id, changes, today)) catch _ { none }
  confirmed = confirm(edit state, viewer, id, changes, today) catch _ {
    told = trial else return proof_only(true)
    return proof_only(not told.playable and not told.problems.is_empty())
  }

  told = trial else return proof_only(false)
  saved = shows.list_for(state, viewer, id) catch _ { return proof_only(false) }
  itinerary = convoys.itinerary_for(state, viewer, id) catch _ { return proof_only(false) }
  proof_only(
    told.playable
      and told.problems.is_empty()
      and told.shows == confirmed.shows
      and told.shows == saved.shows
      and told.itinerary == itinerary
  )
}

// The routes that try a whole routing, and confirm it. changes.stet reads it, and verdict.stet
// judges it.
import json { Json }
import time { Date }
import server/http { Request, Response, SignedIn }
import server/private_rows { Reader }
import server/verbs { Verbs }
import ./access { Viewer }
import ./booker { Booker }
import ./booking
import ./changes { Changes }
import ./convoys { ItineraryView }
import ./dates { Day }
import ./draft { Problem }
import ./shows { ShowList, ShowView }
import ./state { database, State }
import ./verdict { judge, Verdict }

pub fn add_routes(edit router: http.Router<Text>) {
  // Three full lists can be over the usual limit if they're indented.
  router.with(http.Options { max_body: 262_144 }, group => {
    group.read("POST /tours/:id/routing/trial", request_trial)

    // The largest take a few tenths of a second. On a slower machine, the usual limit could refuse
    // one that its trial had called playable.
    group.with(http.Options { cpu: 5s }, slow => {
      slow.write("POST /tours/:id/routing", request_routing)
    })
  })
}

pub data ProblemView is Json {
  error: Text,
  date: Date?,
  venue: Text?,
  days: List<Date>?,
  days_short: Int?,
}

fn view(problem: Problem) -> ProblemView {
  ProblemView {
    error: problem.refusal.name,
    date: problem.day.map(day => dates.date_of(day)),
    venue: problem.venue_id,
    days: problem.days.map(days => days.filter_map(day => dates.date_if_any(day))),
    days_short: problem.days_short,
  }
}

pub data Trial is Json {
  playable: Bool,
  problems: List<ProblemView> = [],
  stages_needed: Int?,
  shows: List<ShowView>? = none,
  itinerary: ItineraryView? = none,
}

fn request_trial(caller: SignedIn<Text>, request: Request, id: Str, changes: Changes) -> Trial {
  today = dates.day_of(Clock.now())
  database.read(request, state => trial_for(state, access.viewer_for(caller), id, changes, today))
}

pub fn trial_for(state: State, viewer: Viewer, id: Str, changes: Changes, today: Day) -> Trial {
  current = access.tour(state, viewer, id).plan
  Verdict { outcome, stages_needed } = judge(Booker(state, viewer, id), current, changes, today)

  match outcome {
    :playable(plan) => Trial {
      playable: true,
      stages_needed,
      shows: shows.list_of(plan).shows,
      itinerary: convoys.view(state.venues, plan),
    }
    :unplayable(problems) => Trial {
      playable: false,
      problems: problems.map(problem => view(problem)),
      stages_needed,
    }
  }
}

fn request_routing(
  caller: SignedIn<Text>,
  request: Request,
  id: Str,
  changes: Changes,
) -> Response {
  database.write(request, caller, (state, tx) => {
    http.json_of(200, confirm(edit state, access.writer_for(tx), id, changes, dates.day_of(tx.now)))
  })
}

pub fn confirm(
  edit state: State,
  viewer: Viewer,
  id: Str,
  changes: Changes,
  today: Day,
) -> ShowList {
  // It's saved whole, or not at all.
  claim if fails { identical(state, old state) }
  claim if succeeds {
    (old state).tours.row(viewer.key(id)) is some(was)
      and state.tours.row(viewer.key(id)) is some(now)
      and every reader: Reader {
        if was.read(reader) is some(before) {
          now.read(reader) is some(after) and changes.are_made(before.plan, after.plan)
        }
      }
  }

  // Whichever stages come or go, a venue's day only changes for a show that's canceled or added.
  claim if succeeds {
    (old state).tours.row(viewer.key(id)) is some(was) and every reader: Reader {
      if was.read(reader) is some(before) {
        every day: (Text, Day) {
          state.slots.row(day) == (old state).slots.row(day) or changes.concern(before.plan, day)
        }
      }
    }
  }

  tour = access.tour(state, viewer, id)
  verdict = judge(Booker(state, viewer, id), tour.plan, changes, today)
  match verdict.outcome {
    :playable(plan) => {
      booking.save(edit state, viewer.key(id), tour, plan)
      shows.list_of(plan)
    }
    :unplayable(problems) => fail problems[0].refusal.to_error()
  }
}

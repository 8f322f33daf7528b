// Judges whether a routing can be played. Its trial and its confirmation both go by this.
import ./booker { Booker }
import ./booking
import ./changes { Changes }
import ./dates { Day }
import ./draft { Draft, Problem }
import ./fleet { Fleet }
import ./itinerary { Show }
import ./past
import ./plan { Plan }

pub data Verdict { outcome: Outcome, stages_needed: Int? = none }
pub type Outcome = playable(Plan) | unplayable(List<Problem>)

// Fails with 400 if the changes make no sense for this plan. It changes nothing.
pub fn judge(booker: Booker, plan: Plan, changes: Changes, today: Day) -> Verdict {
  claim if succeeds and result.outcome is :playable(new) { changes.are_made(plan, new) }
  claim if succeeds and result.outcome is :playable(new) {
    every day: (Text, Day) {
      new.needs(day.0, day.1) == plan.needs(day.0, day.1) or changes.concern(plan, day)
    }
  }

  // A routing keeps every rule that single requests keep.
  claim if succeeds and result.outcome is :playable(new) {
    past.is_kept(plan, new, today) and new.as_of == today
  }

  claim if succeeds and result.outcome is :playable(new) {
    (stages, known_hauls) = (new.fleet.stages, new.fleet.known_hauls)
    identical(new.fleet, Fleet { ..plan.fleet, stages, known_hauls })
  }

  claim if succeeds and result.outcome is :playable(new) {
    booking.has_room(booker.slots, booker.key, plan, new)
  }

  claim if succeeds and result.outcome is :playable(new) {
    every show in new.shows {
      plan.shows.has(show)
        or (booker.venues.row(show.site.id)?.place == show.site.place
          and booker.is_allowed_at(show.site.id))
    }
  }

  routing = changes.read(booker.venues, plan)
  draft = Draft(plan, routing, today) catch stop { return Verdict { outcome: :unplayable([stop]) } }
  var problems = venue_problems(booker, plan.fleet, draft.new_shows)
  travel = draft.travel(plan, today)
  outcome: Outcome = if problems.is_empty() and travel.problems.is_empty() {
    :playable(plan.replanned(draft.fleet, draft.shows, today) catch _ {
      panic("a draft with no problems can be planned")
    })
  } else {
    // The sort is stable, so a show's problems stay in the order in which they were found.
    problems.extend(travel.problems)
    :unplayable(problems.sorted_by(problem => problem.day else panic("it's a show's problem")))
  }

  Verdict { outcome, stages_needed: travel.stages_needed }
}

fn venue_problems(booker: Booker, fleet: Fleet, new_shows: [Show]) -> List<Problem> {
  claim result.is_empty() == every show in new_shows {
    booker.is_allowed_at(show.site.id) and every day: Day {
      if show.needs(fleet, :stage, show.site.id, day) {
        booking.is_open(booker.slots, booker.key, (show.site.id, day))
      }
    }
  }

  new_shows.filter_map(show => {
    if not booker.may_book(show.site.id) { return Problem.of(show, :not_approved) }

    days = booking.missing_days(booker.slots, booker.key, fleet, show)
    if days.is_empty() { none } else { Problem { ..Problem.of(show, :venue_unavailable), days } }
  })
}

// The rule that the past can't change: the guard that enforces it, and what it means.
//
// `is_kept` is the guard. The planner runs it on every new plan, and `State.rules` on every saved
// one. It's proved to notice any change to the past, so the rule doesn't rest on the earlier tests
// in too_late.stet, which only choose the refusal.
import ./dates { Day }
import ./fleet { Convoy, Fleet }
import ./itinerary { Itinerary, Stay, Visit }
import ./plan { Plan }

// ## The guard

// Whether every convoy does just the same in both plans, up to the end of today. A stage that's
// been added or given back between them has been idle.
pub fn is_kept(earlier: Plan, later: Plan, today: Day) -> Bool {
  claim if result {
    (every i, stage in later.stages {
      if i < earlier.stages.size {
        itineraries_agree(stage, earlier.stages[i], later.fleet, :stage, today)
      } else {
        every visit in stage.visits { visit.sets_out > today }
      }
    })
      and (every i in later.stages.size..earlier.stages.size {
        every visit in earlier.stages[i].visits { visit.sets_out > today }
      })
      and itineraries_agree(later.sound, earlier.sound, later.fleet, :sound, today)
      and itineraries_agree(later.band, earlier.band, later.fleet, :band, today)
  }

  for given_back in later.stages.size..earlier.stages.size {
    if earlier.stages[given_back].has_left_depot(today) { return false }
  }

  for i, stage in later.stages {
    was = earlier.stages.get(i) else Itinerary.idle()
    if not is_kept_for(:stage, later.fleet, was, stage, today) { return false }
  }

  is_kept_for(:sound, later.fleet, earlier.sound, later.sound, today)
    and is_kept_for(:band, later.fleet, earlier.band, later.band, today)
}

// The same for one convoy.
pub fn is_kept_for(
  convoy: Convoy,
  fleet: Fleet,
  earlier: Itinerary,
  later: Itinerary,
  today: Day,
) -> Bool {
  claim if result { itineraries_agree(later, earlier, fleet, convoy, today) }

  past_visits(later, fleet, convoy, today) == past_visits(earlier, fleet, convoy, today)
}

// What can no longer be changed about a visit that the convoy has set out on.
data PastVisit {
  venue_id: Text,
  sets_out: Day,
  arrives: Day,
  last_show: Day?,  // Until the day after it, a stay can still be made longer or shorter.
}

fn past_visits(itinerary: Itinerary, fleet: Fleet, convoy: Convoy, today: Day) -> List<PastVisit> {
  claim result.size <= itinerary.visits.size
  claim every i, visit in itinerary.visits { (visit.sets_out <= today) == (i < result.size) }
  claim every i, past in result { past.records(itinerary.visits[i], fleet, convoy, today) }

  var past = List<PastVisit>()
  for visit in itinerary.visits {
    if not visit.has_set_out(today) { break }
    last_show = visit.stay.last_day - fleet.days_after(convoy)
    past.push(PastVisit {
      venue_id: visit.stay.site.id,
      sets_out: visit.sets_out,
      arrives: visit.stay.first_day,
      last_show: if last_show < today { last_show } else { none },
    })
  }

  past
}

// ## What it means
// None of this runs. It compares days itself, so that a slip in `has_set_out` can't hide in both.

type Activity = driving | building | standing | dismantling

// What the convoy does for this visit on that day, if anything.
spec fn activity(visit: Visit, fleet: Fleet, convoy: Convoy, day: Day) -> Activity? {
  if day < visit.sets_out or day > visit.stay.last_day { return none }
  if day < visit.stay.first_day { return :driving }
  if day < visit.stay.first_day + fleet.days_before(convoy) { return :building }
  if day <= visit.stay.last_day - fleet.days_after(convoy) { :standing } else { :dismantling }
}

// Whether the convoy does the same for both visits on each day until today's end. A haul that it
// has begun also ends on the same day.
spec fn visits_agree(a: Visit, b: Visit, fleet: Fleet, convoy: Convoy, today: Day) -> Bool {
  b.stay.site.id == a.stay.site.id and b.stay.first_day == a.stay.first_day and every day: Day {
    if day <= today {
      activity(b, fleet, convoy, day) == activity(a, fleet, convoy, day)
    }
  }
}

// Whether each visit that has set out in either itinerary is also in the other.
spec fn itineraries_agree(
  a: Itinerary,
  b: Itinerary,
  fleet: Fleet,
  convoy: Convoy,
  today: Day,
) -> Bool {
  begun_visits_are_in(a, b, fleet, convoy, today)
    and begun_visits_are_in(b, a, fleet, convoy, today)
}

spec fn begun_visits_are_in(
  own: Itinerary,
  other: Itinerary,
  fleet: Fleet,
  convoy: Convoy,
  today: Day,
) -> Bool {
  every i, visit in own.visits {
    if visit.sets_out <= today {
      i < other.visits.size and visits_agree(visit, other.visits[i], fleet, convoy, today)
    }
  }
}

spec fn PastVisit.records(self, visit: Visit, fleet: Fleet, convoy: Convoy, today: Day) -> Bool {
  @venue_id == visit.stay.site.id
    and @sets_out == visit.sets_out
    and @arrives == visit.stay.first_day
    and match @last_show {
      some(day) => day < today and day + fleet.days_after(convoy) == visit.stay.last_day
      none => today + fleet.days_after(convoy) <= visit.stay.last_day
    }
}

// A PastVisit neither lets the past change, nor fixes anything that's still open.
pub proof fn records_just_what_has_happened(
  past: PastVisit,
  a: Visit,
  b: Visit,
  fleet: Fleet,
  convoy: Convoy,
  today: Day,
) {
  require a.sets_out <= today, past.records(a, fleet, convoy, today)
  require has_room_for_a_show(a.stay, fleet, convoy), has_room_for_a_show(b.stay, fleet, convoy)
  claim past.records(b, fleet, convoy, today) == visits_agree(a, b, fleet, convoy, today)

  // If the two visits' records differ, it shows on one of these days.
  if visits_agree(a, b, fleet, convoy, today) {
    prove activity(b, fleet, convoy, a.sets_out) == activity(a, fleet, convoy, a.sets_out)
    prove activity(b, fleet, convoy, b.sets_out) == activity(a, fleet, convoy, b.sets_out)
    parting = min(today, min(a.stay.last_day, b.stay.last_day) - fleet.days_after(convoy) + 1)
    prove activity(b, fleet, convoy, parting) == activity(a, fleet, convoy, parting)
  }
}

spec fn has_room_for_a_show(stay: Stay, fleet: Fleet, convoy: Convoy) -> Bool {
  stay.first_day + fleet.days_before(convoy) + fleet.days_after(convoy) <= stay.last_day
}

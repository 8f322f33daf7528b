// Chooses `too_late` as the refusal, before the planner can find another fault with a change.
//
// None of this guards the past, which past.stet does after the planning. A haul and a routing each
// have their own test here, so the two may refuse the same change differently.
import ./dates { Day }
import ./fleet { Convoy, Fleet }
import ./itinerary { Itinerary, Show, Stay }
import ./leapfrog
import ./past
import ./plan { Plan }

// Whether a convoy is on the road, and `fleet` has other days for that haul than it set out with.
pub fn for_haul(plan: Plan, fleet: Fleet, today: Day) -> Bool {
  plan.stages.any(stage => retimes_current_trip(stage, fleet, :stage, today))
    or retimes_current_trip(plan.sound, fleet, :sound, today)
    or retimes_current_trip(plan.band, fleet, :band, today)
}

fn retimes_current_trip(current: Itinerary, fleet: Fleet, convoy: Convoy, today: Day) -> Bool {
  at = current.visits.find_where(visit => not visit.has_arrived(today)) else return false
  visit = current.visits[at]
  visit.has_set_out(today)
    and itinerary.departure(fleet, convoy, current.visits.get(at - 1)?.stay, visit.stay)
      != visit.sets_out
}

// Whether this fleet and these shows would change a show of today's or earlier, or what a convoy
// has done or set out on.
pub fn for_routing(plan: Plan, fleet: Fleet, shows: [Show], today: Day) -> Bool {
  proved require itinerary.are_in_order(shows)

  if shows.filter(show => show.day <= today) != plan.shows.filter(show => show.day <= today) {
    return true
  }

  if fleet.stages < leapfrog.fewest_stages(plan.stages, today) { return true }

  // A stage may leave a show to another stage, but the sound and the band go to every one.
  stays = itinerary.stays_for(fleet, :stage, shows)
  for stage in plan.stages {
    own = stays.filter(stay => stage.has_set_out_for(stay.first_day, today))
    if alters_begun_visits(stage, fleet, :stage, own, today) { return true }
  }

  alters_begun_visits(plan.sound, fleet, :sound, itinerary.stays_for(fleet, :sound, shows), today)
    or alters_begun_visits(plan.band, fleet, :band, itinerary.stays_for(fleet, :band, shows), today)
}

// Whether the first of these stays don't fit what the convoy has done and set out on.
fn alters_begun_visits(
  current: Itinerary,
  fleet: Fleet,
  convoy: Convoy,
  stays: [Stay],
  today: Day,
) -> Bool {
  begun = stays.first_items(current.visits.count(visit => visit.has_set_out(today)))
  new = itinerary.route(fleet, convoy, begun, current, today) else return true
  not past.is_kept_for(convoy, fleet, current, new, today)
}

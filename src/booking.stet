// Keeps the venues' calendars in step with the tours' plans.
import server/private_rows { Private }
import ./dates { Day }
import ./itinerary { Show }
import ./plan { Plan, Refusal }
import ./state { State, Tour, TourKey }

// Returns the tour's plan with one more show, or fails with a Refusal. It changes nothing.
pub fn propose(state: State, key: TourKey, plan: Plan, show: Show, today: Day) -> Plan {
  // The stage's stay is these days, and any that the tour already holds next to them.
  first = show.day - plan.fleet.days_before(:stage)
  last = show.day + plan.fleet.days_after(:stage)
  for day in first..=last {
    slot = state.slots.get((show.site.id, day))
    if slot != :free and slot != :held(key) { fail Refusal.venue_unavailable }
  }

  plan.with_show(show, today)
}

// Saves a tour with its new plan, and holds the days that it needs.
pub fn save(edit state: State, key: TourKey, tour: Tour, take plan: Plan) {
  needed = plan.venue_days()
  for venue_day in needed {
    invariant every known in needed { _rest.has(known) or state.slots.row(known) == :held(key) }

    slot = state.slots.get(venue_day)
    if slot == :held(key) { continue }
    if slot != :free { panic("a plan only needs days that were found to be free") }
    state.slots.put(venue_day, :held(key))
  }

  state.tours.put(key, Private(key.0, Tour { name: tour.name, plan }))
}

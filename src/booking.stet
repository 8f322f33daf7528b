// Keeps the venues' calendars in step with the tours' plans.
import server/private_rows { Private, Reader }
import ./dates { Day }
import ./itinerary { Show }
import ./plan { Plan, Refusal }
import ./state { Slots, State, Tour, TourKey }

// Returns the tour's plan with one more show, or fails with a Refusal. It changes nothing.
pub fn propose(state: State, key: TourKey, plan: Plan, show: Show, today: Day) -> Plan {
  claim if succeeds { result.keeps_past(plan, today) }

  // The stage's stay is these days, and any that the tour already holds next to them.
  first = show.day - plan.fleet.days_before(:stage)
  last = show.day + plan.fleet.days_after(:stage)
  for day in first..=last {
    slot = state.slots.get((show.site.id, day))
    if slot != :free and slot != :held(key) { fail Refusal.venue_unavailable }
  }

  plan.with_show(show, today)
}

// Saves a tour with its new plan, holds the days that it needs, and frees those that it doesn't.
pub fn save(edit state: State, key: TourKey, tour: Tour, take plan: Plan) {
  claim identical(state.venues, old state.venues)
  claim state.tours.differs_only_at(old state.tours, key)
  claim state.tours.row(key) is some(saved) and saved.owner == key.0 and every reader: Reader {
    if saved.read(reader) is some(new) { identical(new.plan, old plan) }
  }

  claim every day: (Text, Day) {
    (was, now) = ((old state.slots).row(day), state.slots.row(day))
    if (old plan).needs(day.0, day.1) {
      now == :held(key) and (was == :free or was == now)
    } else if tour.plan.needs(day.0, day.1) {
      now == :free and was == :held(key)
    } else {
      now == was
    }
  }

  needed = plan.venue_days()
  hold(edit state.slots, key, needed)
  release(edit state.slots, key, tour.plan.venue_days().difference(needed))
  state.tours.put(key, Private(key.0, Tour { name: tour.name, plan }))
}

fn hold(edit slots: Slots, key: TourKey, days: Set<(Text, Day)>) {
  claim every day: (Text, Day) {
    if days.has(day) {
      slots.row(day) == :held(key)
        and ((old slots).row(day) == :free or (old slots).row(day) == :held(key))
    } else {
      slots.row(day) == (old slots).row(day)
    }
  }

  for day in days {
    slot = slots.get(day)
    if slot == :held(key) { continue }
    if slot != :free { panic("a plan only needs days that were found to be free") }
    slots.put(day, :held(key))
  }
}

fn release(edit slots: Slots, key: TourKey, days: Set<(Text, Day)>) {
  claim every day: (Text, Day) {
    if days.has(day) {
      slots.row(day) == :free and (old slots).row(day) == :held(key)
    } else {
      slots.row(day) == (old slots).row(day)
    }
  }

  for day in days {
    if slots.get(day) != :held(key) { panic("a tour holds every day that it needed") }
    slots.put(day, :free)
  }
}

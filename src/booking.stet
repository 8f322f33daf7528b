// Keeps the venues' calendars in step with the tours' plans.
import server/private_rows { Private, Reader }
import ./dates { Day }
import ./fleet { Fleet }
import ./itinerary { Show }
import ./past
import ./plan { Plan }
import ./refusal { Refusal }
import ./state { Slot, Slots, State, Tour, TourKey }

// Whether the tour may have this day.
pub spec fn is_open(slots: Slots, key: TourKey, day: (Text, Day)) -> Bool {
  slots.row(day) == :free or slots.row(day) == :held(key)
}

// Whether the tour may have each day that its `new` plan adds.
pub spec fn has_room(slots: Slots, key: TourKey, current: Plan, new: Plan) -> Bool {
  every day: (Text, Day) {
    if new.needs(day.0, day.1) { current.needs(day.0, day.1) or is_open(slots, key, day) }
  }
}

// Whether the tour may have every day that the show needs its venue for.
pub fn is_available(slots: Slots, key: TourKey, fleet: Fleet, show: Show) -> Bool {
  claim result == every day: Day {
    if show.needs(fleet, :stage, show.site.id, day) { is_open(slots, key, (show.site.id, day)) }
  }

  (first, last) = days_needed(fleet, show)
  first_missing_day(slots, key, show.site.id, first, last) is none
}

// The days that the show needs its venue for and the tour may not have, in order.
pub fn missing_days(slots: Slots, key: TourKey, fleet: Fleet, show: Show) -> List<Day> {
  claim every day: Day {
    result.has(day)
      == (show.needs(fleet, :stage, show.site.id, day)
        and not is_open(slots, key, (show.site.id, day)))
  }

  (first, last) = days_needed(fleet, show)
  var missing = List<Day>(), from = first
  while first_missing_day(slots, key, show.site.id, from, last) is some(day) {
    missing.push(day)
    from = day + 1
  }

  missing
}

// The days of the first delivery and the final removal.
fn days_needed(fleet: Fleet, show: Show) -> (Day, Day) {
  (show.day - fleet.days_before(:stage), show.day + fleet.days_after(:stage))
}

// The first of these days that the tour may not have. It reads no further, which a search for extra
// dates relies on, since that asks about every day at every venue.
fn first_missing_day(slots: Slots, key: TourKey, venue_id: Str, first: Day, last: Day) -> Day? {
  claim if result is some(day) {
    first <= day <= last and not is_open(slots, key, (venue_id, day))
  }

  claim every day: Day {
    if first <= day < (result else last + 1) { is_open(slots, key, (venue_id, day)) }
  }

  for day in first..=last {
    slot = slots.get((venue_id, day))
    if slot != :free and slot != :held(key) { return day }
  }

  none
}

// Returns the tour's plan with one more show, or fails with a Refusal. It changes nothing.
pub fn propose(slots: Slots, key: TourKey, plan: Plan, show: Show, today: Day) -> Plan {
  claim if succeeds {
    past.is_kept(plan, result, today)
      and result.as_of == today
      and identical(result.fleet, plan.fleet)
  }

  claim if succeeds { has_room(slots, key, plan, result) }

  // The calendar refuses a show exactly when it lacks a day. Otherwise the planner decides.
  claim if is_available(slots, key, plan.fleet, show) {
    (if plan.with_show(show, today) returns new { succeeds and identical(result, new) })
      and (if plan.with_show(show, today) fails refusal { fails refusal })
  } else {
    fails Refusal.venue_unavailable
  }

  if not is_available(slots, key, plan.fleet, show) { fail Refusal.venue_unavailable }
  plan.with_show(show, today)
}

// Saves a tour with its new plan, holds the days that it needs, and frees those that it doesn't.
pub fn save(edit state: State, key: TourKey, tour: Tour, take plan: Plan) {
  proved require has_room(state.slots, key, tour.plan, plan)
  claim identical(state.venues, old state.venues)
  claim state.tours.differs_only_at(old state.tours, key)
  claim state.tours.row(key) is some(saved) and saved.owner == key.0 and every reader: Reader {
    if saved.read(reader) is some(new) { identical(new.plan, old plan) }
  }

  claim every day: (Text, Day) {
    (was, now) = ((old state.slots).row(day), state.slots.row(day))
    if (old plan).needs(day.0, day.1) {
      now == :held(key) and (was == :free or was == now)
    } else if tour.plan.needs(day.0, day.1) {
      now == :free and was == :held(key)
    } else {
      now == was
    }
  }

  // This follows from the last claim, in the words of the stored rule on unneeded days.
  claim every day: (Text, Day) {
    if state.slots.row(day) is some(:held(holder)) and not (old plan).needs(day.0, day.1) {
      (old state.slots).row(day) == :held(holder) and not tour.plan.needs(day.0, day.1)
    }
  }

  (held, needed) = (tour.plan.venue_days(), plan.venue_days())
  for day in held {
    if state.slots.get(day) != :held(key) { panic("a stored tour holds every day that it needs") }
  }

  mark(edit state.slots, needed.difference(held), :held(key))
  mark(edit state.slots, held.difference(needed), :free)
  state.tours.put(key, Private(key.0, Tour { name: tour.name, plan }))
}

fn mark(edit slots: Slots, days: Set<(Text, Day)>, slot: Slot) {
  claim every day: (Text, Day) {
    if days.has(day) { slots.row(day) == slot } else { slots.row(day) == (old slots).row(day) }
  }

  for day in days { slots.put(day, slot) }
}

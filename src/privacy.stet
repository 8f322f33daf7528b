// Proves that a member's replies don't depend on anyone else's tour. Nothing calls this code.
import error
import time { Date }
import server/private_rows { Private }
import ./access { Hold, Viewer }
import ./booking
import ./changes { Changes }
import ./convoys
import ./dates { Day }
import ./extra_dates
import ./fleet { Fleet }
import ./hauls
import ./itinerary { Show }
import ./routings
import ./shows
import ./state { Slots, State, Tour, TourKey }

// Every route under /tours/:id, and one day of a venue's holds. Add a case for each new one.
pub type Question =
  | confirm(shows.NamedShow)
  | cancel(Date)
  | correct(hauls.Haul)
  | trial(Changes)
  | reroute(Changes)
  | shows
  | hauls
  | itinerary
  | extra_dates(extra_dates.Search)
  | hold(Day)

type Answer =
  | done
  | confirmed(shows.ShowView)
  | trial(routings.Trial)
  | shows(shows.ShowList)
  | hauls(hauls.HaulList)
  | itinerary(convoys.ItineraryView)
  | extra_dates(extra_dates.ExtraDates)
  | hold(Hold?)
  | refused(error.Error)

fn answer(take state: State, viewer: Viewer, id: Str, question: Question, today: Day) -> Answer {
  // allow(lost-edit): it's a dry run.
  ask(edit state, viewer, id, question, today) catch refusal { :refused(refusal) }
}

fn ask(edit state: State, viewer: Viewer, id: Str, question: Question, today: Day) -> Answer {
  match question {
    :confirm(new) => :confirmed(shows.confirm(edit state, viewer, id, new, today))
    :cancel(date) => {
      shows.cancel(edit state, viewer, id, date, today)
      :done
    }
    :correct(haul) => {
      hauls.correct(edit state, viewer, id, haul, today)
      :done
    }
    :trial(changes) => :trial(routings.trial_for(state, viewer, id, changes, today))
    :reroute(changes) => :shows(routings.confirm(edit state, viewer, id, changes, today))
    :shows => :shows(shows.list_for(state, viewer, id))
    :hauls => :hauls(hauls.list_for(state, viewer, id))
    :itinerary => :itinerary(convoys.itinerary_for(state, viewer, id))
    :extra_dates(query) => :extra_dates(extra_dates.search_for(state, viewer, id, query, today))
    :hold(day) => :hold(access.hold_on(state, viewer, id, day))
  }
}

// With the calendars left as they are, adding or changing someone else's tour makes no difference
// to a reply or a refusal, unless a manager asks about a day that it holds at their own venue.
pub fn secret_tour_changes_no_answer(
  edit state: State,
  viewer: Viewer,
  id: Str,
  question: Question,
  today: Day,
  secret_key: TourKey,
  secret: Private<Tour>,
) -> ProofOnly<Bool> fails nothing {
  claim result

  if secret_key.0 == viewer.id() { return proof_only(true) }
  if question is :hold(day)
      and state.venues.get(id)?.manager == viewer.id()
      and state.slots.get((id, day)) == :held(secret_key) {
    return proof_only(true)
  }

  before = answer(copy state, viewer, id, question, today)
  state.tours.put(secret_key, secret)
  after = answer(copy state, viewer, id, question, today)
  proof_only(identical(before, after))
}

// The calendar's answer for a show, or for an extra date, only depends on which days the tour may
// have. So it doesn't tell who holds the others, or whether anyone does.
pub proof fn holder_changes_no_availability(
  a: Slots,
  b: Slots,
  key: TourKey,
  fleet: Fleet,
  show: Show,
) {
  require -4_000_000 < show.day < 4_000_000  // That's every date up to the year 9999.
  require every day: (Text, Day) { booking.is_open(a, key, day) == booking.is_open(b, key, day) }
  claim booking.is_available(a, key, fleet, show) == booking.is_available(b, key, fleet, show)
}

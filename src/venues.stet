// The routes for venues and their calendars.
import error
import json { Json }
import time { Date }
import server/http { Created, Reply, Request, Response, SignedIn }
import server/members { Members }
import server/verbs { Verbs }
import ./access
import ./accounts
import ./dates { Day, Period, PeriodQuery }
import ./geography { Place }
import ./state { database, Name, Slots, Venue }

// About five years. This limits how many days a manager can store.
const max_days_ahead = 1_830

pub fn add_routes(edit router: http.Router<Text>) {
  router.write("POST /venues", create)
  router.read("GET /venues", list)
  router.write("POST /venues/:id/free-days", offer_days)
  router.write("DELETE /venues/:id/free-days", withdraw_days)
  router.read("GET /venues/:id/free-days", list_free_days)
  router.read("GET /venues/:id/holds", list_holds)
}

data NewVenue is Json { name: Name, place: Place }

// Anyone can copy a venue's name and place, but not its manager's name.
data VenueView is Json { id: Text, name: Text, place: Place, manager: Text }

fn view(known: Members, id: Str, venue: Venue) -> VenueView {
  VenueView {
    id,
    name: venue.name,
    place: venue.place,
    manager: accounts.name_of(known, venue.manager),
  }
}

fn create(caller: SignedIn<Text>, request: Request, new: NewVenue) -> Response {
  database.write(request, caller, (state, tx) => {
    id = tx.new_id()
    venue = Venue { manager: tx.user_id, name: new.name, place: new.place }
    state.venues.insert(id, venue)
    Created(view(tx.members, id, venue)).respond()
  })
}

data VenueQuery is http.Query { cursor: Text = "" }
data VenueList is Json { venues: List<VenueView>, next: Text? }

fn list(_: SignedIn<Text>, request: Request, query: VenueQuery) -> VenueList {
  page = database.read(request, state => {
    state.venues.all().page<(Text, Venue)>(query.cursor, 100, (id, venue) => (id, venue))
  })

  known = database.members()
  VenueList { venues: page.items.map(((id, venue)) => view(known, id, venue)), next: page.next }
}

fn offer_days(caller: SignedIn<Text>, request: Request, id: Str, period: Period) -> Response {
  (first, last) = period.days()
  database.write(request, caller, (state, tx) => {
    access.check_manages(state, access.writer_for(tx), id)
    today = dates.day_of(tx.now)
    if first < today or last > today + max_days_ahead {
      fail error.bad_request("Free days go from today to five years ahead.", code: "bad_period")
    }

    for day in first..=last {
      if not state.slots.has((id, day)) { state.slots.insert((id, day), :free) }
    }

    http.empty(204)
  })
}

fn withdraw_days(
  caller: SignedIn<Text>,
  request: Request,
  id: Str,
  period: PeriodQuery,
) -> Response {
  (first, last) = period.days()
  database.write(request, caller, (state, tx) => {
    access.check_manages(state, access.writer_for(tx), id)
    for day in first..=last {
      if state.slots.get((id, day)) is some(:held(_)) {
        fail error.conflict("A tour holds one of those days.", code: "day_held")
      }

      state.slots.remove((id, day))
    }

    http.empty(204)
  })
}

data FreeDays is Json { free_days: List<Date> }

fn list_free_days(_: SignedIn<Text>, request: Request, id: Str, period: PeriodQuery) -> FreeDays {
  (first, last) = period.days()
  today = dates.day_of(Clock.now())
  database.read(request, state => {
    _ = error.found(state.venues.get(id))
    FreeDays {
      free_days: free_days(state.slots, id, first, last, today).map(day => dates.date_of(day)),
    }
  })
}

fn free_days(slots: Slots, venue_id: Str, first: Day, last: Day, today: Day) -> List<Day> {
  // No day that has passed is listed, and no other free day of the period is left out.
  claim every day: Day {
    result.has(day)
      == (day >= today and first <= day <= last and slots.row((venue_id, day)) == :free)
  }

  var free = List<Day>()
  for day in max(first, today)..last + 1 {
    if slots.get((venue_id, day)) == :free { free.push(day) }
  }

  free
}

data HoldView is Json { tour_name: Text, held_from: Date, held_through: Date, shows: List<Date> }
data HoldList is Json { holds: List<HoldView> }

fn list_holds(caller: SignedIn<Text>, request: Request, id: Str, period: PeriodQuery) -> HoldList {
  (first, last) = period.days()
  database.read(request, state => {
    viewer = access.viewer_for(caller)
    var holds = List<HoldView>(), day = first
    while day <= last {
      if access.hold_on(state, viewer, id, day) is some(hold) {
        holds.push(HoldView {
          tour_name: hold.tour_name,
          held_from: dates.date_of(hold.first_day),
          held_through: dates.date_of(hold.last_day),
          shows: hold.shows.map(show => dates.date_of(show)),
        })

        day = hold.last_day
      }

      day += 1
    }

    HoldList { holds }
  })
}

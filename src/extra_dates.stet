// The route that finds more dates that a tour could play.
import error
import json { Json }
import time { Date }
import server/http { Request, SignedIn }
import server/store
import server/verbs { Verbs }
import ./access { Viewer }
import ./booker { Booker }
import ./booking
import ./dates { Day, Period }
import ./fleet { Site }
import ./itinerary { Show }
import ./plan { Plan }
import ./state { database, site_of, State, venue_name }

pub fn add_routes(edit router: http.Router<Text>) {
  router.read("GET /tours/:id/extra-dates", search)
}

// Trying a date plans the whole tour again, so a page has fewer venues if the tour or the period
// is long. This is how many shows it may plan in all.
const work_per_page = 400_000
const max_venues_per_page = 100

pub data Search is http.Query { from: Date, through: Date, venue: Text?, cursor: Text = "" }
pub data VenueDates is Json { venue: Text, venue_name: Text, dates: List<Date> }
pub data ExtraDates is Json { venues: List<VenueDates>, next: Text? }

fn search(caller: SignedIn<Text>, request: Request, id: Str, query: Search) -> ExtraDates {
  today = dates.day_of(Clock.now())
  database.read(request, state => search_for(state, access.viewer_for(caller), id, query, today))
}

pub fn search_for(state: State, viewer: Viewer, id: Str, query: Search, today: Day) -> ExtraDates {
  days = Period { from: query.from, through: query.through }.days()
  plan = access.tour(state, viewer, id).plan
  find(Booker(state, viewer, id), plan, query, days, today)
}

fn find(booker: Booker, plan: Plan, query: Search, days: (Day, Day), today: Day) -> ExtraDates {
  claim if succeeds {
    every offered in result.venues { booker.is_allowed_at(offered.venue) }
  }

  (first, last) = days
  page = match query.venue {
    some(venue_id) => store.Page<Text> { items: [venue_id] }
    none => {
      work_per_venue = (last - first + 1) * (plan.shows.size + 1)
      page_size = min(work_per_page.ceil_div(work_per_venue), max_venues_per_page)
      booker.venues.all().page<Text>(query.cursor, page_size, (venue_id, _) => venue_id)
    }
  }

  var found = List<VenueDates>()
  for venue_id in page.items {
    site = error.check_field("venue", site_of(booker.venues, venue_id), "isn't a venue")
    if not booker.may_book(venue_id) { continue }
    workable = workable_days(booker, plan, site, first, last, today)
    if workable.is_empty() { continue }
    found.push(VenueDates {
      venue: venue_id,
      venue_name: venue_name(booker.venues, venue_id),
      dates: workable.map(day => dates.date_of(day)),
    })
  }

  ExtraDates { venues: found, next: page.next }
}

fn workable_days(
  booker: Booker,
  plan: Plan,
  site: Site,
  first: Day,
  last: Day,
  today: Day,
) -> List<Day> {
  // They're just the days that pass the test that an approved promoter's request would have to.
  claim every day: Day {
    result.has(day)
      == (first <= day <= last
        and booking.propose(booker.slots, booker.key, plan, Show { site, day }, today) succeeds)
  }

  var workable = List<Day>()
  for day in first..last + 1 {
    _ = booking.propose(booker.slots, booker.key, plan, Show { site, day }, today) catch _ {
      continue
    }

    workable.push(day)
  }

  workable
}

// The tour that a routing would leave, and what would keep its convoys from playing it.
import ./dates { Day }
import ./fleet { Convoy, Fleet, HaulDays, StageCount }
import ./itinerary { Itinerary, Show }
import ./leapfrog
import ./plan { max_known_hauls, max_shows, Plan }
import ./refusal { Refusal }
import ./too_late

// A set of changes to one tour.
pub data Routing {
  cancel: List<Day> = [],
  add: List<Show> = [],
  hauls: Map<(Text, Text), HaulDays> = Map(),  // by `fleet.ends`
  stages: StageCount,
}

pub data Problem {
  refusal: Refusal,
  day: Day? = none,
  venue_id: Text? = none,
  days: List<Day>? = none,  // those that the venue lacks
  days_short: Int? = none,  // how much later the show would have to be
}

pub fn Problem.of(show: Show, refusal: Refusal) -> Problem {
  Problem { refusal, day: show.day, venue_id: show.site.id }
}

// The tour that a routing would leave, which may not be playable.
pub type Draft {
  pub readonly fleet: Fleet,
  pub readonly shows: List<Show>,
  pub readonly new_shows: List<Show>,
}
  claim itinerary.are_in_order(@shows)

// Fails with the first Problem that stops a trial.
pub fn Draft.new(plan: Plan, routing: Routing, today: Day) -> Draft {
  claim if succeeds {
    (every show in routing.add { result.shows.has(show) })
      and (every show in plan.shows { routing.cancel.has(show.day) or result.shows.has(show) })
      and every show in result.shows {
        routing.add.has(show) or (plan.shows.has(show) and not routing.cancel.has(show.day))
      }
  }

  claim if succeeds {
    every show in result.shows { plan.shows.has(show) or result.new_shows.has(show) }
  }

  claim if succeeds {
    known_hauls = result.fleet.known_hauls
    identical(result.fleet, Fleet { ..plan.fleet, stages: routing.stages, known_hauls })
      and every ends: (Text, Text) {
        known_hauls.get(ends) == (routing.hauls.get(ends) else plan.fleet.known_hauls.get(ends))
      }
  }

  left = plan.shows.filter(show => not routing.cancel.has(show.day))
  shows = (left + routing.add).sorted_by(show => show.day)
  for i in 1..shows.size {
    if shows[i - 1].day == shows[i].day { fail Problem { refusal: :date_taken, day: shows[i].day } }
  }

  if shows.size > max_shows { fail Problem { refusal: :too_many_shows } }
  var fleet = Fleet { ..plan.fleet, stages: routing.stages }
  for ends, days in routing.hauls { fleet.known_hauls[ends] = days }
  if fleet.known_hauls.size > max_known_hauls { fail Problem { refusal: :too_many_hauls } }
  if too_late.for_routing(plan, fleet, shows, today) { fail Problem { refusal: :too_late } }
  Draft { fleet, shows, new_shows: shows.filter(show => not plan.shows.has(show)) }
}

pub data Travel {
  problems: List<Problem>,  // the band's, then the sound's, then the stages'
  stages_needed: Int?,
}

// Judges the draft as if every venue were available, for convoys that have followed `plan` so far.
pub fn Draft.travel(self, plan: Plan, today: Day) -> Travel {
  // A draft lacks a stage exactly when it has fewer than it's told that it needs.
  claim if result.stages_needed is some(count) {
    (@fleet.stages < count) == any problem in result.problems { problem.refusal == :no_stage }
  }

  var problems = @late_arrivals(:band, plan.band, :band_cannot_arrive, today)
    + @late_arrivals(:sound, plan.sound, :sound_cannot_arrive, today)

  stays = itinerary.stays_for(@fleet, :stage, @shows)
  needed = leapfrog.stages_needed(@fleet, stays, plan.stages, today) catch _ {
    panic("a draft keeps the past")
  }

  // More nights never need another stage, so it's a stay's first show that lacks one.
  if stays.get(needed.partition_point(count => count <= @fleet.stages)) is some(stay) {
    day = stay.first_day + @fleet.days_before(:stage)
    problems.push(Problem.of(Show { site: stay.site, day }, :no_stage))
  }

  stages_needed = if needed.size == stays.size { some(needed.last() else 1) } else { none }

  Travel { problems, stages_needed }
}

fn Draft.late_arrivals(
  self,
  convoy: Convoy,
  current: Itinerary,
  refusal: Refusal,
  today: Day,
) -> List<Problem> {
  var problems = List<Problem>()
  for i, show in @shows {
    days_short = @days_short(convoy, current, @shows.get(i - 1), show, today) else continue
    problems.push(Problem { ..Problem.of(show, refusal), days_short })
  }

  problems
}

// How many days later the show would have to be for the convoy to get there from the `previous`
// one, or else from the depot. It's none if there's time, or if the convoy has already set out.
fn Draft.days_short(
  self,
  convoy: Convoy,
  current: Itinerary,
  previous: read Show?,
  show: Show,
  today: Day,
) -> Int? {
  first_day = show.day - @fleet.days_before(convoy)
  busy_through = previous.map(before => before.day + @fleet.days_after(convoy)) else today
  stays_up = previous?.site.id == show.site.id and busy_through >= first_day
  if stays_up or current.has_set_out_for(first_day, today) { return none }
  travel_days = @fleet.travel_days(convoy, previous?.site else @fleet.home(), show.site)
  arrives = max(busy_through, today) + 1 + travel_days
  if arrives > first_day { arrives - first_day } else { none }
}

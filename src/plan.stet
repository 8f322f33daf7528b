// A tour's confirmed shows, and the itineraries that get everything to them. Only this module can
// make a Plan.
import server/store
import ./dates { Day }
import ./fleet { Convoy, Fleet, HaulDays }
import ./itinerary { Itinerary, Show, Stay }
import ./leapfrog
import ./past
import ./refusal { Refusal }
import ./too_late

pub const max_shows = 500
pub const max_known_hauls = 1_000

pub type Plan {
  pub readonly fleet: Fleet,
  pub readonly shows: List<Show>,
  pub readonly stages: List<Itinerary>,
  pub readonly sound: Itinerary,
  pub readonly band: Itinerary,

  // When it last changed. A trip that was finished by then may have taken its haul's old days.
  pub readonly as_of: Day = Int.min_value(),
}
  claim @stages.size == @fleet.stages
  // allow(slow-guard): a tour has at most 500 shows, and only the store reads this.
  claim every show in @shows {
    (any stage in @stages { stage.serves(@fleet, :stage, show) })
      and @sound.serves(@fleet, :sound, show)
      and @band.serves(@fleet, :band, show)
  }
  // Every trip that isn't finished has all the days that its haul now needs.
  claim every stage in @stages { stage.can_be_driven(@fleet, :stage, @as_of) }
  claim @sound.can_be_driven(@fleet, :sound, @as_of) and @band.can_be_driven(@fleet, :band, @as_of)
  // allow(slow-guard): as above.
  claim itinerary.are_in_order(@shows)
  // No convoy is sent anywhere but to a show's place, or is there on a day when no show needs it.
  // allow(slow-guard): as above.
  claim (every stage in @stages { stage.is_needed(@fleet, :stage, @shows) })
    and @sound.is_needed(@fleet, :sound, @shows)
    and @band.is_needed(@fleet, :band, @shows)
  // Two stages are never at one venue.
  // allow(slow-guard): as above.
  claim every a in 0..@stages.size {
    every b in 0..a {
      every visit in @stages[a].visits {
        every other in @stages[b].visits { visit.stay.is_apart_from(other.stay) }
      }
    }
  }

pub Plan is store.Row

pub fn Plan.new(fleet: Fleet) -> Plan {
  claim result.shows.is_empty() and identical(result.fleet, fleet)

  idle = Itinerary.idle()
  Plan { fleet, shows: [], stages: List.filled(fleet.stages, idle), sound: idle, band: idle }
}

// Returns the stage that's at the venue on this day, and its stay there.
pub fn Plan.stage_at(self, venue_id: Str, day: Day) -> (Size, Stay)? {
  for stage, own in @stages {
    if own.stay_at(venue_id, day) is some(stay) { return (stage, stay) }
  }

  none
}

pub fn Plan.shows_during(self, stay: Stay) -> List<Day> {
  @shows.filter_map(show => if stay.includes(show.site.id, show.day) { show.day } else { none })
}

// Whether this is one of the days from a first delivery to a final removal at the venue. Those are
// the stage's, since it comes first and goes last.
pub fn Plan.needs(self, venue_id: Str, day: Day) -> Bool {
  claim result == any stage in @stages {
    any visit in stage.visits { visit.stay.includes(venue_id, day) }
  }

  claim result == any show in @shows { show.needs(@fleet, :stage, venue_id, day) }

  @stages.any(stage => stage.stay_at(venue_id, day) is not none)
}

// Every day that the plan needs at every venue.
pub fn Plan.venue_days(self) -> Set<(Text, Day)> {
  claim every venue_day: (Text, Day) { result.has(venue_day) == @needs(venue_day.0, venue_day.1) }

  var days = Set<(Text, Day)>()
  for done, stage in @stages {
    invariant every known: (Text, Day) {
      days.has(known) == any earlier in @stages[..done] {
        any visit in earlier.visits { visit.stay.includes(known.0, known.1) }
      }
    }

    stage.add_days_to(edit days)
  }

  days
}

// Returns the plan with one more show, or fails with a Refusal.
pub fn Plan.with_show(self, show: Show, today: Day) -> Plan {
  claim if succeeds { past.is_kept(self, result, today) and result.as_of == today }
  claim if succeeds {
    is_permutation(result.shows, @shows + [show]) and identical(result.fleet, @fleet)
  }

  claim if succeeds {
    every day: (Text, Day) {
      if result.needs(day.0, day.1) {
        @needs(day.0, day.1) or show.needs(@fleet, :stage, day.0, day.1)
      }
    }
  }

  claim never fails Refusal.venue_unavailable  // That's for the calendar to say.

  if show.day <= today { fail Refusal.too_late }
  if @shows.any(other => other.day == show.day) { fail Refusal.date_taken }
  if @shows.size >= max_shows { fail Refusal.too_many_shows }
  var shows = copy @shows
  shows.insert(shows.find_where(other => other.day > show.day) else shows.size, show)
  @replanned(@fleet, shows, today)
}

// Returns the plan without that day's show, or fails with a Refusal.
pub fn Plan.without_show(self, day: Day, today: Day) -> Plan {
  claim if succeeds { past.is_kept(self, result, today) and result.as_of == today }
  claim if succeeds {
    identical(result.shows, @shows.filter(show => show.day != day))
  }

  claim if succeeds { identical(result.fleet, @fleet) }

  if day <= today { fail Refusal.too_late }
  @replanned(@fleet, @shows.filter(show => show.day != day), today)
}

// Returns the plan with new travel times between two sites, or fails with a Refusal.
pub fn Plan.with_haul(self, a: Str, b: Str, days: HaulDays, today: Day) -> Plan {
  claim if succeeds { past.is_kept(self, result, today) and result.as_of == today }
  claim if succeeds { identical(result.shows, @shows) }
  claim if succeeds {
    result.fleet.known_hauls.get(fleet.ends(a, b)) == days
      and identical(result.fleet, Fleet { ..@fleet, known_hauls: result.fleet.known_hauls })
  }

  // No other haul goes back to its estimate, or changes at all.
  claim if succeeds {
    every other: (Text, Text) {
      other == fleet.ends(a, b)
        or result.fleet.known_hauls.get(other) == @fleet.known_hauls.get(other)
    }
  }

  var corrected = copy @fleet
  corrected.known_hauls[fleet.ends(a, b)] = days
  if corrected.known_hauls.size > max_known_hauls { fail Refusal.too_many_hauls }
  if too_late.for_haul(self, corrected, today) { fail Refusal.too_late }
  @replanned(corrected, @shows, today)
}

// Every change to a plan is made here. The fleet may have more stages, which start at the depot, or
// fewer, and then the last ones leave their shows to the others.
pub fn Plan.replanned(self, fleet: Fleet, take shows: List<Show>, today: Day) -> Plan {
  proved require itinerary.are_in_order(shows)
  claim if succeeds { past.is_kept(self, result, today) and result.as_of == today }
  claim if succeeds {
    identical(result.shows, shows) and identical(result.fleet, fleet)
  }

  band = follow(fleet, :band, shows, @band, today) else fail Refusal.band_cannot_arrive
  sound = follow(fleet, :sound, shows, @sound, today) else fail Refusal.sound_cannot_arrive
  stays = itinerary.stays_for(fleet, :stage, shows)
  chosen = leapfrog.assign(fleet, stays, @stages, today, former => {
    @shows_during(former).filter(day => shows.has(Show { site: former.site, day }))
  }) catch shortfall {
    fail match shortfall {
      :stage_under_way => Refusal.too_late
      :no_stage => Refusal.no_stage
    }
  }

  stages = route_stages(fleet, stays, chosen, @stages, today)
  plan = Plan { fleet, shows, stages, sound, band, as_of: today }
  if not past.is_kept(self, plan, today) { fail Refusal.too_late }
  plan
}

// Takes one convoy to every show.
fn follow(
  fleet: Fleet,
  convoy: Convoy,
  shows: [Show],
  current: Itinerary,
  today: Day,
) -> Itinerary? {
  proved require itinerary.are_in_order(shows)
  claim if result is some(found) { found.is_needed(fleet, convoy, shows) }
  claim if result is some(found) {
    found.can_be_driven(fleet, convoy, today)
      and every show in shows { found.serves(fleet, convoy, show) }
  }

  itinerary.route(fleet, convoy, itinerary.stays_for(fleet, convoy, shows), current, today)
}

spec fn is_chosen(stays: [Stay], chosen: [Size], stage: Int, stay: Stay) -> Bool {
  any i in 0..stays.size {
    i < chosen.size and chosen[i] == stage and identical(stays[i], stay)
  }
}

// Sends each stay's `chosen` stage to it. The choice isn't trusted, since `route` tests each haul.
fn route_stages(
  fleet: Fleet,
  stays: [Stay],
  chosen: [Size],
  current: [Itinerary],
  today: Day,
) -> List<Itinerary> {
  claim result.size == fleet.stages
  claim every stage in result { stage.can_be_driven(fleet, :stage, today) }
  claim every stay in stays {
    any stage in result {
      any visit in stage.visits { identical(visit.stay, stay) }
    }
  }

  claim every number, stage in result {
    every visit in stage.visits { is_chosen(stays, chosen, number, visit.stay) }
  }

  var stays_of = List.filled(fleet.stages, List<Stay>())
  for done, stay in stays {
    invariant every i in 0..done {
      i < chosen.size
        and chosen[i] < stays_of.size
        and any own in stays_of[chosen[i]] { identical(own, stays[i]) }
    }

    invariant every number, own in stays_of {
      every given in own { is_chosen(stays, chosen, number, given) }
    }

    stays_of[chosen[done]].push(stay)
  }

  List.filled_by(fleet.stages, stage => {
    itinerary.route(fleet, :stage, stays_of[stage], current.get(stage) else Itinerary.idle(), today)
      else panic("a stage is only chosen if it can arrive")
  })
}

// Where one convoy goes, and when.
import server/store
import ./dates { Day }
import ./fleet { Convoy, Fleet, Site }

pub data Show { site: Site, day: Day }

// A convoy's time at one venue, which may be for several shows. It includes both days.
pub data Stay { site: Site, first_day: Day, last_day: Day } where first_day <= last_day

// The convoy is on the road from `sets_out` until the day before its stay.
pub data Visit { sets_out: Day, stay: Stay } where sets_out <= stay.first_day

// Whether the trip to the venue has begun. One that begins today has.
pub fn Visit.has_set_out(self, today: Day) -> Bool { @sets_out <= today }

// Whether the trip to the venue is over.
pub fn Visit.has_arrived(self, today: Day) -> Bool { @stay.first_day <= today }

// Between visits, a convoy waits on its trucks near the last venue. It sets out as late as it can,
// which leaves its plans open for as long as possible.
pub type Itinerary { pub readonly visits: List<Visit> = [] }
  // allow(slow-guard): a tour has at most 500 shows, and only the store reads this.
  claim every later in 0..@visits.size {
    every earlier in 0..later { @visits[earlier].stay.last_day < @visits[later].sets_out }
  }

pub Itinerary is store.Row

pub fn Itinerary.idle() -> Itinerary { Itinerary {} }

pub proof fn is_never_in_two_places(itinerary: Itinerary, a: Size, b: Size, day: Day) {
  require a < itinerary.visits.size, b < itinerary.visits.size
  require itinerary.visits[a].sets_out <= day <= itinerary.visits[a].stay.last_day
  require itinerary.visits[b].sets_out <= day <= itinerary.visits[b].stay.last_day
  claim a == b
}

pub fn Itinerary.has_left_depot(self, today: Day) -> Bool {
  @visits.any(visit => visit.has_set_out(today))
}

// Whether the convoy has set out for a stay that begins on that day.
pub fn Itinerary.has_set_out_for(self, first_day: Day, today: Day) -> Bool {
  @visits.any(visit => visit.has_set_out(today) and visit.stay.first_day == first_day)
}

pub fn Stay.includes(self, venue_id: Str, day: Day) -> Bool {
  @first_day <= day <= @last_day and @site.id == venue_id
}

// Whether the two stays never have the same venue on the same day.
pub spec fn Stay.is_apart_from(self, other: Stay) -> Bool {
  @last_day < other.first_day or other.last_day < @first_day or @site.id != other.site.id
}

pub fn Itinerary.stay_at(self, venue_id: Str, day: Day) -> Stay? {
  @visits.first_where(visit => visit.stay.includes(venue_id, day))?.stay
}

// Adds each day of each stay, with its venue's id.
pub fn Itinerary.add_days_to(self, edit days: Set<(Text, Day)>) {
  claim every known: (Text, Day) {
    days.has(known)
      == ((old days).has(known) or any visit in @visits { visit.stay.includes(known.0, known.1) })
  }

  for visit in @visits { visit.stay.add_days_to(edit days) }
}

fn Stay.add_days_to(self, edit days: Set<(Text, Day)>) {
  claim every known: (Text, Day) {
    days.has(known) == ((old days).has(known) or @includes(known.0, known.1))
  }

  for day in @first_day..@last_day + 1 { days.add((@site.id, day)) }
}

// Whether this stay has the convoy at the show's venue for all of the days that the show needs it.
pub spec fn Stay.serves(self, fleet: Fleet, convoy: Convoy, show: Show) -> Bool {
  @site.id == show.site.id and match convoy {
    :stage => @first_day + fleet.build_days + fleet.sound_setup_days <= show.day
      and show.day + fleet.dismantle_days <= @last_day
    :sound => @first_day + fleet.sound_setup_days <= show.day <= @last_day
    :band => @first_day <= show.day <= @last_day
  }
}

pub spec fn Itinerary.serves(self, fleet: Fleet, convoy: Convoy, show: Show) -> Bool {
  any visit in @visits { visit.stay.serves(fleet, convoy, show) }
}

// Whether the show needs the convoy at this venue on this day.
pub spec fn Show.needs(self, fleet: Fleet, convoy: Convoy, venue_id: Str, day: Day) -> Bool {
  needs_day = match convoy {
    :stage => @day - fleet.build_days - fleet.sound_setup_days <= day <= @day + fleet.dismantle_days
    :sound => @day - fleet.sound_setup_days <= day <= @day
    :band => day == @day
  }

  needs_day and @site.id == venue_id
}

// Whether the stay is in the place of one of the shows, and each of its days is needed by one.
pub spec fn Stay.is_needed(self, fleet: Fleet, convoy: Convoy, shows: [Show]) -> Bool {
  if not any show in shows { show.site == @site } { return false }

  // This usual case adds nothing, but it saves the store's reader from trying each day.
  is_for_one_show = any show in shows {
    show.needs(fleet, convoy, @site.id, @first_day)
      and show.needs(fleet, convoy, @site.id, @last_day)
  }

  is_for_one_show or every day in @first_day..=@last_day {
    any show in shows { show.needs(fleet, convoy, @site.id, day) }
  }
}

pub spec fn Itinerary.is_needed(self, fleet: Fleet, convoy: Convoy, shows: [Show]) -> Bool {
  every visit in @visits { visit.stay.is_needed(fleet, convoy, shows) }
}

// Whether the shows are in order of their days, with no two on one day.
pub spec fn are_in_order(shows: [Show]) -> Bool {
  every later in 0..shows.size {
    every earlier in 0..later { shows[earlier].day < shows[later].day }
  }
}

// Whether the convoy has time for each trip that isn't finished. The first is from the depot.
pub spec fn Itinerary.can_be_driven(self, fleet: Fleet, convoy: Convoy, today: Day) -> Bool {
  every i in 0..@visits.size {
    from = if i == 0 { fleet.home() } else { @visits[i - 1].stay.site }
    visit = @visits[i]
    visit.stay.first_day <= today
      or fleet.can_haul(convoy, from, visit.stay.site, visit.stay.first_day - visit.sets_out)
  }
}

// Returns the shortest stays that serve these shows, in the order of the shows. If there's no time
// to take everything down and put it up again between two shows at a venue, they share a stay.
pub fn stays_for(fleet: Fleet, convoy: Convoy, shows: [Show]) -> List<Stay> {
  proved require are_in_order(shows)
  claim every stay in result { stay.is_needed(fleet, convoy, shows) }
  claim every show in shows {
    any stay in result { stay.serves(fleet, convoy, show) }
  }

  claim every later in 0..result.size {
    every earlier in 0..later { result[earlier].is_apart_from(result[later]) }
  }

  var stays = List<Stay>()
  for done, show in shows {
    // No later show needs a day before a stay, so widening one never takes in an unneeded day.
    invariant every stay in stays {
      every later in done..shows.size {
        stay.first_day + fleet.days_before(convoy) < shows[later].day
      }
    }

    first_day = show.day - fleet.days_before(convoy)
    last_day = show.day + fleet.days_after(convoy)
    match stays.find_last_where(
      stay => stay.last_day >= first_day and stay.site.id == show.site.id
    ) {
      some(at) => stays[at] = stays[at].widened(first_day, last_day)
      none => stays.push(Stay { site: show.site, first_day, last_day })
    }
  }

  stays
}

fn Stay.widened(self, first_day: Day, last_day: Day) -> Stay {
  Stay { site: @site, first_day: min(@first_day, first_day), last_day: max(@last_day, last_day) }
}

// Returns the day to set out on for `stay`, from the `previous` one or else from the depot. Returns
// none if the convoy is still busy on that day.
pub fn departure(fleet: Fleet, convoy: Convoy, previous: read Stay?, stay: Stay) -> Day? {
  claim if result is some(sets_out) {
    fleet.can_haul(convoy, previous?.site else fleet.home(), stay.site, stay.first_day - sets_out)
  }

  before = previous else return stay.first_day - fleet.travel_days(convoy, fleet.home(), stay.site)
  if before.last_day >= stay.first_day { return none }
  sets_out = stay.first_day - fleet.travel_days(convoy, before.site, stay.site)
  if before.last_day < sets_out { sets_out } else { none }
}

// The same for a trip that may have been `planned` before. If it's finished, it keeps its dates,
// whatever its haul takes now.
pub fn revised_departure(
  fleet: Fleet,
  convoy: Convoy,
  previous: read Stay?,
  stay: Stay,
  planned: read Visit?,
  today: Day,
) -> Day? {
  if planned is some(visit)
      and visit.has_arrived(today)
      and visit.stay.first_day == stay.first_day {
    if previous is some(before) and before.last_day >= visit.sets_out { return none }
    return visit.sets_out
  }

  departure(fleet, convoy, previous, stay)
}

// Takes one convoy through these stays, in place of its `current` itinerary. Returns none if it
// can't reach one of them in time.
pub fn route(
  fleet: Fleet,
  convoy: Convoy,
  stays: [Stay],
  current: Itinerary,
  today: Day,
) -> Itinerary? {
  claim if result is some(itinerary) {
    itinerary.can_be_driven(fleet, convoy, today)
      and itinerary.visits.size == stays.size
      and every i in 0..stays.size { identical(itinerary.visits[i].stay, stays[i]) }
  }

  var visits = List<Visit>()
  for i, stay in stays {
    planned = current.visits.get(i)
    sets_out = try revised_departure(fleet, convoy, stays.get(i - 1), stay, planned, today)
    visits.push(Visit { sets_out, stay })
  }

  Itinerary { visits }
}

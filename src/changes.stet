// Reads a routing as clients send it, and says what making its changes means.
import error
import json { Json }
import time { Date }
import ./dates { Day }
import ./draft { Routing }
import ./fleet { StageCount }
import ./hauls { Haul }
import ./itinerary { Show }
import ./plan { Plan }
import ./shows { NamedShow }
import ./state { site_of, Venues }

const max_entries = 200

// Whichever show is on that date, or only one that's at that venue.
pub type Cancellation = on(Date) | at(NamedShow)

pub Cancellation is Json { tag = :untagged }

// A Routing as clients send it.
pub data Changes is Json {
  cancel: List<Cancellation> = [],
  add: List<NamedShow> = [],
  hauls: List<Haul> = [],
  stages: StageCount? = none,
}

fn Cancellation.find_in(self, plan: Plan) -> Show? {
  plan.shows.first_where(show => match self {
    :on(date) => show.day == date.day_number()
    :at(named) => show.day == named.date.day_number() and show.site.id == named.venue
  })
}

fn bad_cancellation() -> error.Error {
  error.bad_request("Each date to cancel needs a show, and is given once.", code: "bad_routing")
}

// Fails with 400 unless the changes make sense for this plan.
pub fn Changes.read(self, venues: Venues, plan: Plan) -> Routing {
  claim if succeeds {
    result.add.size == @add.size and every i, show in result.add {
      asks_for(@add[i], show) and venues.row(show.site.id)?.place == show.site.place
    }
  }

  // From here on a show goes by its day, so each of those has to stand for a show that was meant.
  claim if succeeds {
    every show in plan.shows { result.cancel.has(show.day) == @cancels(show) }
  }

  claim if succeeds {
    every entry in @cancel {
      any show in plan.shows { entry.is_for(show) }
    }
  }

  if max(@cancel.size, max(@add.size, @hauls.size)) > max_entries {
    fail error.bad_request("A list has at most {max_entries} entries.", code: "bad_routing")
  }

  var cancel = List<Day>()
  for entry in @cancel {
    day = entry.find_in(plan)?.day else fail bad_cancellation()
    if cancel.has(day) { fail bad_cancellation() }
    cancel.push(day)
  }

  add = @add.map(new => {
    site = error.check_field("add", site_of(venues, new.venue), "has an unknown venue")
    Show { site, day: new.date.day_number() }
  })

  stages = @stages else plan.fleet.stages
  Routing { cancel, add, hauls: hauls.by_ends(venues, @hauls), stages }
}

// ## What it means to make them

spec fn asks_for(new: NamedShow, show: Show) -> Bool {
  show.site.id == new.venue and show.day == new.date.day_number()
}

spec fn Cancellation.is_for(self, show: Show) -> Bool {
  match self {
    :on(date) => show.day == date.day_number()
    :at(named) => asks_for(named, show)
  }
}

// Whether `after` has every one of these changes, and no other.
pub spec fn Changes.are_made(self, before: Plan, after: Plan) -> Bool {
  (was, now) = (before.fleet.known_hauls, after.fleet.known_hauls)
  (every new in @add {
    any show in after.shows { asks_for(new, show) }
  })
    and (every entry in @cancel {
      any show in before.shows { entry.is_for(show) }
    })
    and (every show in before.shows { @cancels(show) or after.shows.has(show) })
    and (every show in after.shows {
      (before.shows.has(show) and not @cancels(show)) or any new in @add { asks_for(new, show) }
    })
    and after.fleet.stages == (@stages else before.fleet.stages)
    and (every haul in @hauls { now.get(fleet.ends(haul.from, haul.to)) == haul.days })
    and every ends: (Text, Text) {
      now.get(ends) == was.get(ends)
        or any haul in @hauls { fleet.ends(haul.from, haul.to) == ends }
    }
}

spec fn Changes.cancels(self, show: Show) -> Bool {
  any entry in @cancel { entry.is_for(show) }
}

// Whether a show that's canceled or added needs this venue on this day.
pub spec fn Changes.concern(self, plan: Plan, venue_day: (Text, Day)) -> Bool {
  (venue_id, day) = venue_day
  (any show in plan.shows {
    @cancels(show) and show.needs(plan.fleet, :stage, venue_id, day)
  })
    or any new in @add {
      first_day = new.date.day_number() - plan.fleet.build_days - plan.fleet.sound_setup_days
      new.venue == venue_id
        and first_day <= day <= new.date.day_number() + plan.fleet.dismantle_days
    }
}

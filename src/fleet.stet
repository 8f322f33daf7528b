// What a tour owns, and how long it takes to move, to put up and to take down.
import json { Json }
import server/store
import ./geography { Place }

// A tour has a convoy for each of its stages, one for the sound equipment and one for the band.
pub type Convoy = stage | sound | band

pub type StageCount = Int where 1 <= it <= 12
pub type WorkDays = Int where 1 <= it <= 30
pub type SetupDays = Int where 0 <= it <= 7

pub const max_stages: StageCount = 12

// Progress as the crow flies, after bends, borders and rests.
pub type KmPerDay = Int where 1 <= it <= 20_016

pub data Speeds is Json { stage: KmPerDay, sound: KmPerDay, band: KmPerDay }

// With 0, the convoy travels overnight.
pub type TravelDays = Int where 0 <= it <= 366

pub data HaulDays is Json { stage: TravelDays, sound: TravelDays, band: TravelDays }

pub data Fleet {
  depot: Place,  // where every convoy starts
  stages: StageCount,
  build_days: WorkDays,
  sound_setup_days: SetupDays,  // With 0, it's set up on the day of the show.
  dismantle_days: WorkDays,
  km_per_day: Speeds,
  known_hauls: Map<(Text, Text), HaulDays> = Map(),  // by `ends`
}

pub Fleet is Json { skip known_hauls }
pub Fleet is store.Row

// A venue, or the depot.
pub data Site { id: Text, place: Place }

pub const depot_id = "depot"

pub fn Fleet.home(self) -> Site { Site { id: depot_id, place: @depot } }

// How many days before a show the convoy has to be there. The sound goes up on a finished stage.
pub fn Fleet.days_before(self, convoy: Convoy) -> Int {
  match convoy {
    :stage => @build_days + @sound_setup_days
    :sound => @sound_setup_days
    :band => 0
  }
}

// How many days after a show the convoy is still there. The sound is packed on the night.
pub fn Fleet.days_after(self, convoy: Convoy) -> Int {
  match convoy {
    :stage => @dismantle_days
    :sound | :band => 0
  }
}

// The key of a haul, which is the same in both directions.
pub fn ends(a: Str, b: Str) -> (Text, Text) {
  claim (result.0 == a and result.1 == b) or (result.0 == b and result.1 == a)
  claim result.0 <= result.1

  if a < b { (a, b) } else { (b, a) }
}

// Whether this many days on the road are enough.
pub spec fn Fleet.can_haul(self, convoy: Convoy, from: Site, to: Site, days: Int) -> Bool {
  if @known_hauls.get(ends(from.id, to.id)) is some(given) {
    days >= match convoy {
      :stage => given.stage
      :sound => given.sound
      :band => given.band
    }
  } else {
    speed = match convoy {
      :stage => @km_per_day.stage
      :sound => @km_per_day.sound
      :band => @km_per_day.band
    }

    geography.haversine_km(from.place, to.place) is some(km) and km <= days * speed
  }
}

// Whether this is a haul for which the promoter has given no days.
pub fn Fleet.is_estimated(self, from: Site, to: Site) -> Bool {
  from.id != to.id and not @known_hauls.has(ends(from.id, to.id))
}

// The whole days that the convoy spends on the road, on which it does nothing else. Unless the
// promoter has given them, they're estimated from the distance.
pub fn Fleet.travel_days(self, convoy: Convoy, from: Site, to: Site) -> Int {
  claim every days: Int { @can_haul(convoy, from, to, days) == (days >= result) }

  if @known_hauls.get(ends(from.id, to.id)) is some(days) {
    return match convoy {
      :stage => days.stage
      :sound => days.sound
      :band => days.band
    }
  }

  km_per_day = match convoy {
    :stage => @km_per_day.stage
    :sound => @km_per_day.sound
    :band => @km_per_day.band
  }

  geography.km_between(from.place, to.place).ceil_div(km_per_day)
}

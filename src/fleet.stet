// What a tour owns, and how long it takes to move, to put up and to take down.
import json { Json }
import ./geography { Place }

// A tour has a convoy for each of its stages, one for the sound equipment and one for the band.
pub type Convoy = stage | sound | band

pub type StageCount = Int where 1 <= it <= 12
pub type WorkDays = Int where 1 <= it <= 30
pub type SetupDays = Int where 0 <= it <= 7

// Progress as the crow flies, after bends, borders and rests.
pub type KmPerDay = Int where 1 <= it <= 20_016

pub data Speeds is Json { stage: KmPerDay, sound: KmPerDay, band: KmPerDay }

pub data Fleet is Json {
  depot: Place,  // where every convoy starts
  stages: StageCount,
  build_days: WorkDays,
  sound_setup_days: SetupDays,  // With 0, it's set up on the day of the show.
  dismantle_days: WorkDays,
  km_per_day: Speeds,
}

// A venue, or the depot.
pub data Site { id: Text, place: Place }

pub const depot_id = "depot"

pub fn Fleet.home(self) -> Site { Site { id: depot_id, place: @depot } }

// How many days before a show the convoy has to be there. The sound goes up on a finished stage.
pub fn Fleet.days_before(self, convoy: Convoy) -> Int {
  match convoy {
    :stage => @build_days + @sound_setup_days
    :sound => @sound_setup_days
    :band => 0
  }
}

// How many days after a show the convoy is still there. The sound is packed on the night.
pub fn Fleet.days_after(self, convoy: Convoy) -> Int {
  match convoy {
    :stage => @dismantle_days
    :sound | :band => 0
  }
}

fn Speeds.of_convoy(self, convoy: Convoy) -> KmPerDay {
  match convoy {
    :stage => @stage
    :sound => @sound
    :band => @band
  }
}

// The whole days that the convoy spends on the road, on which it does nothing else.
pub fn Fleet.travel_days(self, convoy: Convoy, from: Site, to: Site) -> Int {
  geography.km_between(from.place, to.place).ceil_div(@km_per_day.of_convoy(convoy))
}

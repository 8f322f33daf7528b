// Values that the tests share.
import ./dates { Day }
import ./fleet { Fleet, Site, Speeds, StageCount }
import ./geography { Place }
import ./itinerary { Show }

// The sites are on the equator, where a degree is a little over 111 km.
pub fn site(longitude: Int) -> Site {
  Site { id: "venue {longitude}", place: Place { latitude: 0.0, longitude: F64(longitude) } }
}

pub fn show(longitude: Int, day: Day) -> Show { Show { site: site(longitude), day } }

// In a day, a stage goes one degree, the sound goes two and the band goes ten. A stage arrives
// three days before a show, and is gone one day after it.
pub fn fleet_of(stages: StageCount) -> Fleet {
  Fleet {
    depot: site(0).place,
    stages,
    build_days: 2,
    sound_setup_days: 1,
    dismantle_days: 1,
    km_per_day: Speeds { stage: 112, sound: 224, band: 1_120 },
  }
}

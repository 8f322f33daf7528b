// A slow, plain account of when shows can be played, which calls none of the planner's code. It
// writes down what each convoy does on each day, and tries every way of sending the stages.
//
// Its venues, its depot and its convoys' speeds are those of samples.tests.

pub data Booking { longitude: Int, day: Int }

// A day's driving says when the haul ends, since that can't change once it has begun.
pub type Doing =
  | driving_to(longitude: Int, arrives: Int)
  | building_at(Int)
  | standing_at(Int)
  | dismantling_at(Int)

pub type Diary = Map<Int, Doing>

// A promoter's own days for a haul, and when they gave them. A `from` of none is the depot.
pub data Haul { from: Int?, to: Int, stage: Int, sound: Int, band: Int, given_on: Int = 0 }

// All that the promoter has said about the tour, with the latest haul last.
pub data Terms { stages: Int, build: Int, setup: Int, dismantle: Int, hauls: List<Haul> = [] }

data Needs { before: Int, after: Int, degrees_per_day: Int }
pub type Kind = stage | sound | band

fn Terms.needs(self, kind: Kind) -> Needs {
  match kind {
    :stage => Needs { before: @build + @setup, after: @dismantle, degrees_per_day: 1 }
    :sound => Needs { before: @setup, after: 0, degrees_per_day: 2 }
    :band => Needs { before: 0, after: 0, degrees_per_day: 10 }
  }
}

// A trip takes the last days that were given for its haul before the day on which it arrives.
pub fn Terms.travel(self, kind: Kind, from: Int?, to: Int, arrives: Int) -> Int {
  own = @hauls.last_where(haul => {
    haul.given_on < arrives
      and ((haul.from == from and haul.to == to) or (haul.from == to and from == haul.to))
  }) else return (to - (from else 0)).abs().ceil_div(@needs(kind).degrees_per_day)

  match kind {
    :stage => own.stage
    :sound => own.sound
    :band => own.band
  }
}

pub fn Doing.venue(self) -> Int? {
  match self {
    :driving_to(_, _) => none
    :building_at(longitude) | :standing_at(longitude) | :dismantling_at(longitude) => longitude
  }
}

// The shows are in order. Returns none if the convoy would be in two places on some day.
fn diary_of(terms: Terms, kind: Kind, shows: [Booking]) -> Diary? {
  needs = terms.needs(kind)
  var diary = Map<Int, Doing>()
  for i, show in shows {
    (previous, at) = (shows.get(i - 1), show.longitude)
    arrives = show.day - needs.before
    for day in arrives - terms.travel(kind, previous?.longitude, at, arrives)..arrives {
      if diary.has(day) { return none }
      diary[day] = :driving_to(at, arrives)
    }

    // What wouldn't be down in time to go up again stays up from the last show.
    stays_up = diary.has(arrives)
    first = if stays_up and previous is some(last) { last.day } else { arrives }
    for day in first..=show.day + needs.after {
      if diary.get(day) is some(doing) and doing.venue() != at { return none }
      diary[day] = if day > show.day {
        :dismantling_at(at)
      } else if day == show.day or stays_up {
        :standing_at(at)
      } else {
        :building_at(at)
      }
    }
  }

  diary
}

// Returns a diary for each stage, then the sound's and the band's, or none if they don't work.
pub fn diaries(terms: Terms, shows: [Booking], stage_of: [Int]) -> List<Diary>? {
  if Set.of(shows.map(show => show.day)).size < shows.size { return none }  // One show a day.
  var all = List<Diary>(), occupied = Set<(Int, Int)>()
  for stage in 0..terms.stages {
    var own = List<Booking>()
    for i, show in shows {
      if stage_of[i] == stage { own.push(show) }
    }

    diary = try diary_of(terms, :stage, own)
    for day, doing in diary {
      venue = doing.venue() else continue
      if occupied.has((venue, day)) { return none }  // A venue has room for one stage.
      occupied.add((venue, day))
    }

    all.push(diary)
  }

  all.push(try diary_of(terms, :sound, shows))
  all.push(try diary_of(terms, :band, shows))
  all
}

pub fn agree_until(today: Int, a: [Diary], b: [Diary]) -> Bool {
  for i, diary in a {
    if diary.any((day, doing) => day <= today and b[i].get(day) != doing) { return false }
    if b[i].any((day, _) => day <= today and not diary.has(day)) { return false }
  }

  true
}

// Whether the shows can be played by convoys that have followed `so_far` up to the end of today.
// `fixed` has the stage, by day, of each show that may have no other.
pub fn can_play(
  terms: Terms,
  shows: [Booking],
  so_far: [Diary],
  today: Int,
  fixed: Map<Int, Int> = Map(),
  chosen: List<Int> = [],
) -> Bool {
  found = diaries(terms, shows[..chosen.size], chosen) else return false
  if chosen.size == shows.size { return agree_until(today, so_far, found) }

  // More shows only fill more days, so they can't mend a choice that has added to the past.
  for i, diary in found {
    if diary.any((day, _) => day <= today and not so_far[i].has(day)) { return false }
  }

  for stage in 0..terms.stages {
    if fixed.get(shows[chosen.size].day) is some(own) and own != stage { continue }
    if can_play(terms, shows, so_far, today, fixed, chosen + [stage]) { return true }
  }

  false
}

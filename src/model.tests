// A slow, plain account of when shows can be played, which calls none of the planner's code. It
// writes down what each convoy does on each day, and tries every way of sending the stages.
//
// Its fleet and its venues are those of samples.tests.

pub data Booking { longitude: Int, day: Int }

pub type Doing = driving_to(Int) | working_at(Int) | dismantling_at(Int)
pub type Diary = Map<Int, Doing>

// The days between two venues, western one first, where they don't follow from the distance.
pub type Hauls = Map<(Int, Int), Int>

data Needs { before: Int, after: Int, degrees_per_day: Int }

const stage_needs = Needs { before: 3, after: 1, degrees_per_day: 1 }
const sound_needs = Needs { before: 1, after: 0, degrees_per_day: 2 }
const band_needs = Needs { before: 0, after: 0, degrees_per_day: 10 }

fn Doing.venue(self) -> Int? {
  match self {
    :driving_to(_) => none
    :working_at(longitude) | :dismantling_at(longitude) => longitude
  }
}

// The shows are in order. Returns none if the convoy would be in two places on some day.
fn diary_of(needs: Needs, hauls: Hauls, shows: [Booking]) -> Diary? {
  var diary = Map<Int, Doing>(), at = 0
  for show in shows {
    arrives = show.day - needs.before
    (west, east) = (min(at, show.longitude), max(at, show.longitude))
    travel = hauls.get((west, east)) else (east - west).ceil_div(needs.degrees_per_day)
    for day in arrives - travel..arrives {
      if diary.has(day) { return none }
      diary[day] = :driving_to(show.longitude)
    }

    at = show.longitude
    for day in arrives..=show.day + needs.after {
      if diary.get(day) is some(doing) and doing.venue() != at { return none }
      diary[day] = if day > show.day { :dismantling_at(at) } else { :working_at(at) }
    }
  }

  diary
}

// Returns a diary for each stage, then the sound's and the band's, or none if they don't work.
pub fn diaries(stages: Int, hauls: Hauls, shows: [Booking], stage_of: [Int]) -> List<Diary>? {
  if Set.of(shows.map(show => show.day)).size < shows.size { return none }  // One show a day.
  var all = List<Diary>(), occupied = Set<(Int, Int)>()
  for stage in 0..stages {
    var own = List<Booking>()
    for i, show in shows {
      if stage_of[i] == stage { own.push(show) }
    }

    diary = try diary_of(stage_needs, hauls, own)
    for day, doing in diary {
      venue = doing.venue() else continue
      if occupied.has((venue, day)) { return none }  // A venue has room for one stage.
      occupied.add((venue, day))
    }

    all.push(diary)
  }

  all.push(try diary_of(sound_needs, hauls, shows))
  all.push(try diary_of(band_needs, hauls, shows))
  all
}

pub fn agree_until(today: Int, a: [Diary], b: [Diary]) -> Bool {
  for i, diary in a {
    if diary.any((day, doing) => day <= today and b[i].get(day) != doing) { return false }
    if b[i].any((day, _) => day <= today and not diary.has(day)) { return false }
  }

  true
}

// Whether the shows can be played by convoys that have followed `so_far` up to the end of today.
pub fn can_play(
  hauls: Hauls,
  shows: [Booking],
  so_far: [Diary],
  today: Int,
  chosen: List<Int> = [],
) -> Bool {
  stages = so_far.size - 2
  found = diaries(stages, hauls, shows[..chosen.size], chosen) else return false
  if chosen.size == shows.size { return agree_until(today, so_far, found) }
  for stage in 0..stages {
    if can_play(hauls, shows, so_far, today, chosen + [stage]) { return true }
  }

  false
}

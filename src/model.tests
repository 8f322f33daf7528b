// A slow, plain account of when shows can be played, which calls none of the planner's code. It
// writes down what each convoy does on each day, and tries every way of sending the stages.
//
// Its venues, its depot and its convoys' speeds are those of samples.tests.

pub data Booking { longitude: Int, day: Int }

// A day's driving says when the haul ends, since that can't change once it has begun.
pub type Doing =
  | driving_to(longitude: Int, arrives: Int)
  | building_at(Int)
  | standing_at(Int)
  | dismantling_at(Int)

pub type Diary = Map<Int, Doing>

// A promoter's own days for a haul, and when they gave them. A `from` of none is the depot.
pub data Haul { from: Int?, to: Int, stage: Int, sound: Int, band: Int, given_on: Int = 0 }

// All that the promoter has said about the tour, with the latest haul last.
pub data Terms { stages: Int, build: Int, setup: Int, dismantle: Int, hauls: List<Haul> = [] }

data Needs { before: Int, after: Int, degrees_per_day: Int }
pub type Kind = stage | sound | band

fn Terms.needs(self, kind: Kind) -> Needs {
  match kind {
    :stage => Needs { before: @build + @setup, after: @dismantle, degrees_per_day: 1 }
    :sound => Needs { before: @setup, after: 0, degrees_per_day: 2 }
    :band => Needs { before: 0, after: 0, degrees_per_day: 10 }
  }
}

// A trip takes the last days that were given for its haul before the day on which it arrives.
pub fn Terms.travel(self, kind: Kind, from: Int?, to: Int, arrives: Int) -> Int {
  own = @hauls.last_where(haul => {
    haul.given_on < arrives
      and ((haul.from == from and haul.to == to) or (haul.from == to and from == haul.to))
  }) else return (to - (from else 0)).abs().ceil_div(@needs(kind).degrees_per_day)

  match kind {
    :stage => own.stage
    :sound => own.sound
    :band => own.band
  }
}

pub fn Doing.venue(self) -> Int? {
  match self {
    :driving_to(_, _) => none
    :building_at(longitude) | :standing_at(longitude) | :dismantling_at(longitude) => longitude
  }
}

// The shows are in order. Returns none if the convoy would be in two places on some day.
fn diary_of(terms: Terms, kind: Kind, shows: [Booking]) -> Diary? {
  needs = terms.needs(kind)
  var diary = Map<Int, Doing>()
  for i, show in shows {
    (previous, at) = (shows.get(i - 1), show.longitude)
    arrives = show.day - needs.before
    for day in arrives - terms.travel(kind, previous?.longitude, at, arrives)..arrives {
      if diary.has(day) { return none }
      diary[day] = :driving_to(at, arrives)
    }

    // What wouldn't be down in time to go up again stays up from the last show.
    stays_up = diary.has(arrives)
    first = if stays_up and previous is some(last) { last.day } else { arrives }
    for day in first..=show.day + needs.after {
      if diary.get(day) is some(doing) and doing.venue() != at { return none }
      diary[day] = if day > show.day {
        :dismantling_at(at)
      } else if day == show.day or stays_up {
        :standing_at(at)
      } else {
        :building_at(at)
      }
    }
  }

  diary
}

// Returns a diary for each stage, then the sound's and the band's, or none if they don't work.
pub fn diaries(terms: Terms, shows: [Booking], stage_of: [Int]) -> List<Diary>? {
  (try stage_diaries(terms, shows, stage_of)) + (try sound_and_band(terms, shows))
}

fn sound_and_band(terms: Terms, shows: [Booking]) -> List<Diary>? {
  if Set.of(shows.map(show => show.day)).size < shows.size { return none }  // One show a day.
  [try diary_of(terms, :sound, shows), try diary_of(terms, :band, shows)]
}

fn stage_diaries(terms: Terms, shows: [Booking], stage_of: [Int]) -> List<Diary>? {
  var all = List<Diary>(), occupied = Set<(Int, Int)>()
  for stage in 0..terms.stages {
    var own = List<Booking>()
    for i, show in shows {
      if stage_of[i] == stage { own.push(show) }
    }

    diary = try diary_of(terms, :stage, own)
    for day, doing in diary {
      venue = doing.venue() else continue
      if occupied.has((venue, day)) { return none }  // A venue has room for one stage.
      occupied.add((venue, day))
    }

    all.push(diary)
  }

  all
}

pub fn agree_until(today: Int, a: [Diary], b: [Diary]) -> Bool {
  for i, diary in a {
    if diary.any((day, doing) => day <= today and b[i].get(day) != doing) { return false }
    if b[i].any((day, _) => day <= today and not diary.has(day)) { return false }
  }

  true
}

// The diaries of this many stages, in place of those so far. An added stage has a blank one, and
// the last ones leave. It's none if that would lose something that a stage has done.
pub fn resized(stages: [Diary], count: Int, today: Int) -> List<Diary>? {
  for number, diary in stages {
    if number >= count and diary.any((day, _) => day <= today) { return none }
  }

  List.filled_by(count, number => stages.get(number) else Map())
}

// Whether the shows can be played by convoys that have followed `so_far` up to the end of today.
// `fixed` has the stage, by day, of each show that may have no other.
pub fn can_play(
  terms: Terms,
  shows: [Booking],
  so_far: [Diary],
  today: Int,
  fixed: Map<Int, Int> = Map(),
) -> Bool {
  sound_and_band(terms, shows) is some(found)
    and agree_until(today, so_far[terms.stages..], found)
    and can_stage(terms, shows, so_far[..terms.stages], today, fixed)
}

// The same for the stages alone.
fn can_stage(
  terms: Terms,
  shows: [Booking],
  so_far: [Diary],
  today: Int,
  fixed: Map<Int, Int> = Map(),
  chosen: List<Int> = [],
) -> Bool {
  found = stage_diaries(terms, shows[..chosen.size], chosen) else return false
  if chosen.size == shows.size { return agree_until(today, so_far, found) }

  // More shows only fill more days, so they can't mend a choice that has added to the past.
  for i, diary in found {
    if diary.any((day, _) => day <= today and not so_far[i].has(day)) { return false }
  }

  for stage in 0..terms.stages {
    if fixed.get(shows[chosen.size].day) is some(own) and own != stage { continue }
    if can_stage(terms, shows, so_far, today, fixed, chosen + [stage]) { return true }

    // From here on, the stages are all at the depot with nothing to do, so they're alike.
    if fixed.is_empty() and (found[stage..] + so_far[stage..]).all(diary => diary.is_empty()) {
      break
    }
  }

  false
}

// ## What a trial reports

// Whether the diary has set out by today to be at the show's venue just in time for it.
fn has_set_out_for(terms: Terms, kind: Kind, diary: Diary, show: Booking, today: Int) -> Bool {
  (before, at) = (terms.needs(kind).before, show.longitude)
  arrives = show.day - before
  if arrives > today { return diary.get(today) == :driving_to(at, arrives) }
  if before == 0 { return diary.get(arrives) == :standing_at(at) }
  diary.get(arrives) == :building_at(at) and diary.get(arrives - 1) != :building_at(at)
}

// The shows that a convoy is tied to: those that it has set out for, and the nights that it would
// stay up for after them. The sound and the band also have to play any show before one of those.
fn tied_to(terms: Terms, kind: Kind, diary: Diary, shows: [Booking], today: Int) -> List<Booking> {
  needs = terms.needs(kind)
  begun = shows.filter(show => has_set_out_for(terms, kind, diary, show, today))
  var tied = List<Booking>()
  for show in shows {
    last = shows.last_where(other => other.longitude == show.longitude and other.day < show.day)
    is_tied = if last is some(night) and night.day + needs.after >= show.day - needs.before {
      tied.has(night)
    } else {
      begun.has(show) or (kind != :stage and begun.any(other => other.day > show.day))
    }

    if is_tied { tied.push(show) }
  }

  tied
}

// Whether these shows would change what a convoy has done or set out on.
pub fn is_too_late(terms: Terms, shows: [Booking], so_far: [Diary], today: Int) -> Bool {
  kinds = List.filled(terms.stages, Kind.stage) + [Kind.sound, Kind.band]
  for i, kind in kinds {
    new = diary_of(terms, kind, tied_to(terms, kind, so_far[i], shows, today)) else return true
    if not agree_until(today, [so_far[i]], [new]) { return true }
  }

  false
}

// Puts the last of these shows off, a day at a time, until the convoy can make its trip there.
pub fn days_short(terms: Terms, kind: Kind, so_far: Diary, shows: [Booking], today: Int) -> Int {
  (earlier, show) = (shows[..shows.size - 1].last_items(1), shows[shows.size - 1])
  if has_set_out_for(terms, kind, so_far, show, today) { return 0 }
  before = diary_of(terms, kind, earlier) else panic("one show can be reached")
  var days = 0
  loop {
    if diary_of(terms, kind, earlier + [Booking { ..show, day: show.day + days }]) is some(diary)
        and diary.all((day, doing) => day > today or before.has(day) or doing is :standing_at(_)) {
      return days
    }

    days += 1
  }
}

// Whether this many stages will do for the shows up to `last_day`, given the `stages`' diaries.
pub fn has_stages(
  terms: Terms,
  count: Int,
  shows: [Booking],
  stages: [Diary],
  last_day: Int,
  today: Int,
) -> Bool {
  tied = stages.flat_map(diary => tied_to(terms, :stage, diary, shows, today))
  counted = shows.filter(show => show.day <= last_day or tied.has(show))
  so_far = resized(stages, count, today) else return false
  can_stage(Terms { ..terms, stages: count }, counted, so_far, today)
}

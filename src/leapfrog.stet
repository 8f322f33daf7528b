// Chooses which stage goes to each stay.
//
// Every stay takes its stage from a *source*, which is a stage at the depot or an earlier stay, and
// no source can be used twice. That's a bipartite matching, so searching for augmenting paths finds
// a choice whenever there is one. Sending the first stage that's free wouldn't.
import ./dates { Day }
import ./fleet { Fleet, max_stages }
import ./itinerary { Itinerary, Stay, Visit }

pub type Shortfall = stage_under_way | no_stage

// The stages at the depot are numbered first, and then the stays.
type Source = Size

type Matching {
  fleet: read Fleet,
  stays: [Stay],
  today: Day,
  source_of: List<Source?>,  // by stay
  next_stay: List<Size?>,    // by source
  is_spent: List<Bool>,      // by source: its stage can't be sent, as when it has set out
}

// At first, only the stays that a stage has set out for have one.
fn Matching.new(fleet: Fleet, stays: [Stay], current: [Itinerary], today: Day) -> Matching {
  sources = fleet.stages + stays.size
  var matching = Matching {
    fleet,
    stays,
    today,
    source_of: List.filled(stays.size, none),
    next_stay: List.filled(sources, none),
    is_spent: List.filled(sources, false),
  }

  for stage, planned in current { matching.pin_begun_visits(stage, planned.visits) }
  matching
}

// The fewest stages that a tour can go down to. Those with the highest numbers leave first, and one
// that has set out can't leave, since what it has done can't be handed to another.
pub fn fewest_stages(current: [Itinerary], today: Day) -> Size {
  (current.find_last_where(stage => stage.has_left_depot(today)) else 0) + 1
}

// Returns a stage for each of the stays, which are in order of their first days. It starts from the
// `current` itineraries of the stages that the fleet still has, and changes those only to make
// room. `nights_left` gives the days of a current stay's shows that are still to be played there.
pub fn assign(
  fleet: Fleet,
  stays: [Stay],
  current: [Itinerary],
  today: Day,
  nights_left: fn(Stay) -> List<Day>,
) -> List<Size> {
  if fleet.stages < fewest_stages(current, today) { fail Shortfall.stage_under_way }
  remaining = current.first_items(fleet.stages)
  var matching = Matching(fleet, stays, remaining, today)
  var kept = List.filled(fleet.stages, List<Size>())
  for stage, planned in remaining {
    for visit in planned.visits {
      matching.add_parts_of(visit.stay, edit kept[stage], nights_left)
    }

    matching.keep_plans(stage, kept[stage])
  }

  unplaced = matching.source_of.count(source => source is none)
  for stay in 0..stays.size {
    if not matching.place(stay) { fail Shortfall.no_stage }
  }

  // `fit_in` tries every way to place one stay, but one of several may take what another needs.
  stages = matching.stages()
  if unplaced <= 1 or keeps_all(stages, kept) { return stages }
  matching.stages_keeping(kept) else stages
}

// Returns the fewest stages that will do for each stay together with all earlier ones. The list
// ends before the first stay for which no fleet has enough.
pub fn stages_needed(fleet: Fleet, stays: [Stay], current: [Itinerary], today: Day) -> List<Size> {
  claim if succeeds { result.is_sorted() }

  largest = Fleet { ..fleet, stages: max_stages }
  var matching = Matching(largest, stays, current, today)
  var count = fewest_stages(current, today), needed = List<Size>()
  for spare in count..max_stages { matching.is_spent[spare] = true }
  for stay in 0..stays.size {
    if not matching.place(stay) {
      // The stages at the depot are alike, so if one more doesn't help, none would.
      if count == max_stages { break }
      matching.is_spent[count] = false
      count += 1
      if not matching.place(stay) { break }
    }

    needed.push(count)
  }

  needed
}

// Returns false if the stay can't have a source along with all those that have one.
fn Matching.place(edit self, stay: Size) -> Bool {
  @source_of[stay] is not none or @fit_in(stay) or @make_room(stay)
}

// The day on which the source's stage would set out for this stay, if it isn't too late to send it.
fn Matching.open_departure(self, source: Source, stay: Size) -> Day? {
  if @is_spent[source] { return none }
  sets_out =
    try itinerary.departure(@fleet, :stage, @stays.get(source - @fleet.stages), @stays[stay])
  if sets_out > @today { sets_out } else { none }
}

fn Matching.link(edit self, source: Source, stay: Size) {
  @source_of[stay] = source
  @next_stay[source] = stay
}

// Ties a stage to each of the visits that it has set out on.
fn Matching.pin_begun_visits(edit self, stage: Size, visits: [Visit]) {
  var source: Source = stage
  for visit in visits {
    if not visit.has_set_out(@today) { return }
    stay = @stay_beginning(visit.stay.first_day) else fail Shortfall.stage_under_way
    previous = @stays.get(source - @fleet.stages)
    sets_out = itinerary.revised_departure(@fleet, :stage, previous, @stays[stay], visit, @today)
    if sets_out != visit.sets_out { fail Shortfall.stage_under_way }
    @link(source, stay)
    @is_spent[source] = true
    source = @fleet.stages + stay
  }
}

// Keeps a stage on what its visits have become, wherever it can still reach that.
fn Matching.keep_plans(edit self, stage: Size, kept: [Size]) {
  var source: Source = stage
  for stay in kept {
    if @source_of[stay] is none and @open_departure(source, stay) is not none {
      @link(source, stay)
    }

    if @source_of[stay] == source { source = @fleet.stages + stay }
  }
}

// Adds the stays that have the `former` one's remaining shows. Adding and canceling nights may move
// either of its ends, and split it. A show that's moved is a new one, with no stage to keep.
fn Matching.add_parts_of(
  self,
  former: Stay,
  edit parts: List<Size>,
  nights_left: fn(Stay) -> List<Day>,
) {
  if @stay_beginning(former.first_day) is some(at)
      and @stays[at].includes(former.site.id, former.last_day) {
    return parts.push(at)
  }

  for day in nights_left(former) {
    part = @stays.find_where(stay => stay.includes(former.site.id, day))
    _ = parts.push_unique(part else panic("every show has a stay"))
  }
}

fn Matching.stay_beginning(self, day: Day) -> Size? {
  at = @stays.partition_point(stay => stay.first_day < day)
  if @stays.get(at)?.first_day == day { at } else { none }
}

// Sends the nearest stage that can take this stay and keep all of its others, if there is one.
fn Matching.fit_in(edit self, stay: Size) -> Bool {
  onward: Source = @fleet.stages + stay
  var free = List<(Source, Day)>()
  for stage in 0..@fleet.stages {
    source = @source_before(stage, stay)
    sets_out = @open_departure(source, stay) else continue
    if @next_stay[source] is some(next)
        and (@next_stay[onward] is not none or @open_departure(onward, next) is none) {
      continue
    }

    free.push((source, sets_out))
  }

  // In a tie, a stage with nothing later goes, since that changes no other haul.
  (nearest, _) = free.min_by(((source, sets_out)) => (-sets_out, @next_stay[source] is not none))
    else return false

  if @next_stay[nearest] is some(next) { @link(onward, next) }
  @link(nearest, stay)
  true
}

// Where the stage would come from for this stay.
fn Matching.source_before(self, stage: Size, stay: Size) -> Source {
  var source: Source = stage
  while @next_stay[source] is some(next) and next < stay { source = @fleet.stages + next }
  source
}

// Finds a source for a stay that has none. It may take one from a second stay, if that can have
// another, and so on. The search is breadth first, so that it changes as few hauls as it can.
fn Matching.make_room(edit self, new_stay: Size) -> Bool {
  var wanted_by: List<Size?> = List.filled(@next_stay.size, none), waiting = Deque<Size>()
  waiting.push_back(new_stay)
  while waiting.pop_front() is some(stay) {
    var unused = List<(Source, Day)>()
    for source in 0..@fleet.stages + stay {
      if wanted_by[source] is not none { continue }
      sets_out = @open_departure(source, stay) else continue
      wanted_by[source] = stay
      match @next_stay[source] {
        some(other) => waiting.push_back(other)
        none => unused.push((source, sets_out))
      }
    }

    // The stage that can set out last has the shortest haul.
    if unused.min_by(((_, sets_out)) => -sets_out) is some((nearest, _)) {
      @hand_over(nearest, wanted_by)
      return true
    }
  }

  false
}

// Gives `first` to the stay that wants it, then that stay's old source to the one that wants that,
// and so on back to the stay that had none.
fn Matching.hand_over(edit self, first: Source, wanted_by: [Size?]) {
  var source = first
  loop {
    stay = wanted_by[source] else panic("the search came through this source")
    given_up = @source_of[stay]
    @link(source, stay)
    source = given_up else return
  }
}

fn Matching.stages(self) -> List<Size> {
  var stages = List<Size>()
  for chosen in @source_of {
    source = chosen else panic("every stay has a source")
    stages.push(if source < @fleet.stages { source } else { stages[source - @fleet.stages] })
  }

  stages
}

// ## Fitting several stays in among those that keep their stages

// No quick way to do that is known, so the search gives up after this many tries.
const max_tries = 20_000

// `kept` has, for each stage, the stays whose shows it had before.
fn keeps_all(stages: [Size], kept: [List<Size>]) -> Bool {
  for stage, own in kept {
    if own.any(stay => stages[stay] != stage) { return false }
  }

  true
}

type Search {
  options: List<List<Size>>,  // by stay: the stages that may take it
  last: List<Source>,         // by stage
  chosen: List<Size> = [],    // by stay, so far
  tries: Int = 0,
}

// Returns a stage for each stay such that no show changes its stage, if it finds that.
fn Matching.stages_keeping(self, kept: [List<Size>]) -> List<Size>? {
  var search = Search {
    options: try @options(kept),
    last: List.filled_by(@fleet.stages, stage => stage),
  }

  if @complete(edit search) { search.chosen } else { none }
}

// A new stay may have any stage that could go on from there to its next kept one, if need be by way
// of other new stays. Returns none if a stay has joined the shows of two stages.
fn Matching.options(self, kept: [List<Size>]) -> List<List<Size>>? {
  var options = List.filled(@stays.size, List<Size>())
  for stage, own in kept {
    for stay in own { _ = options[stay].push_unique(stage) }
  }

  if options.any(stages => stages.size > 1) { return none }
  for stay in reverse 0..@stays.size {
    if not options[stay].is_empty() { continue }
    for stage, own in kept {
      next = own.first_where(other => other > stay)
      if @can_go_on(stage, stay, next, options) { options[stay].push(stage) }
    }
  }

  options
}

fn Matching.can_go_on(self, stage: Size, stay: Size, next: Size?, options: [List<Size>]) -> Bool {
  for later in stay + 1..=(next else return true) {
    if options[later].has(stage) and @open_departure(@fleet.stages + stay, later) is not none {
      return true
    }
  }

  false
}

// Chooses stages for the remaining stays, trying the nearest first.
// allow(may-not-terminate): it goes one level down for each stay, and a tour has at most 500 shows.
fn Matching.complete(self, edit search: Search) -> Bool {
  stay = search.chosen.size
  if stay == @stays.size { return true }
  able = search.options[stay].filter_map(stage => {
    source = search.last[stage]
    has_set_out = @is_spent[source] and @next_stay[source] == stay
    (stage, if has_set_out { @today } else { try @open_departure(source, stay) })
  })

  for (stage, _) in able.sorted_by(((_, sets_out)) => -sets_out) {
    if search.tries == max_tries { return false }
    search.tries += 1
    source = replace(edit search.last[stage], @fleet.stages + stay)
    search.chosen.push(stage)
    if @complete(edit search) { return true }
    search.chosen.truncate(stay)
    search.last[stage] = source
  }

  false
}

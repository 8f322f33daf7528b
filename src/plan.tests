import random
import ./fleet { Site, StageCount }
import ./model { Booking, Diary, Haul, Terms }
import ./draft { Draft, Problem, Routing }
import ./samples { fleet_of, show, site }

// Books the shows one at a time, so their order decides which stages they get.
fn booked_in_turn(stages: StageCount, shows: [Show]) -> Plan {
  var plan = Plan(fleet_of(stages))
  for next in shows { plan = plan.with_show(next, 0) }
  plan
}

test "a refusal says what can't arrive" {
  plan = booked_in_turn(1, [show(0, 20)])
  expect plan.with_show(show(2, 20), 0) fails Refusal.date_taken
  expect plan.with_show(show(2, 21), 0) fails Refusal.band_cannot_arrive
  expect plan.with_show(show(2, 22), 0) fails Refusal.sound_cannot_arrive
  expect plan.with_show(show(2, 26), 0) fails Refusal.no_stage
  expect plan.with_show(show(2, 27), 0).shows.size == 2
}

test "a new show mustn't strand a later one" {
  plan = booked_in_turn(1, [show(0, 20)])
  expect plan.with_show(show(2, 14), 0) fails Refusal.no_stage
  expect plan.with_show(show(2, 13), 0).shows.map(each_show => each_show.day) == [13, 20]
}

test "a night can be added to a stage that's up, until it starts to come down" {
  plan = booked_in_turn(2, [show(1, 20)])
  expect plan.with_show(show(1, 23), 20).stages[0].visits[0].stay.last_day == 24
  expect plan.with_show(show(1, 23), 21) fails Refusal.too_late
  expect plan.with_show(show(1, 19), 16) fails Refusal.too_late
  expect plan.with_show(show(1, each(19, 20)), 20) fails Refusal.too_late
}

test "a show can be canceled until its stage sets out, and a last night after that" {
  plan = booked_in_turn(1, [show(2, 20), show(2, 22)])  // The stage sets out on day 15.
  expect plan.without_show(20, 14).stages[0].visits[0].sets_out == 17
  expect plan.without_show(20, 15) fails Refusal.too_late
  expect plan.without_show(22, 20).stages[0].visits[0].stay.last_day == 21
  expect plan.without_show(22, each(21, 22, 23)) fails Refusal.too_late
}

test "a night can't be canceled if the sound would then have been packed and set up again" {
  var plan = Plan(Fleet { ..fleet_of(1), sound_setup_days: 3 })
  for day in [20, 23, 24] { plan = plan.with_show(show(1, day), 0) }
  expect plan.without_show(23, 20).sound.visits.size == 2
  expect plan.without_show(23, each(21, 22)) fails Refusal.too_late
}

test "while a convoy is on the road, any other days for its haul are too late" {
  // From the first show, the stage drives on days 35 and 36, the sound on 38 and the band on 39.
  plan = booked_in_turn(1, [show(0, 20), show(2, 40)])
  (a, b, days) = (site(0).id, site(2).id, each(0, 3, 366))
  same = HaulDays { stage: 2, sound: 1, band: 1 }
  (today, other) = each(
    (35, HaulDays { ..same, stage: days }),
    (36, HaulDays { ..same, stage: days, band: 366 }),
    (38, HaulDays { ..same, sound: days }),
    (39, HaulDays { ..same, band: days }),
  )

  expect plan.with_haul(a, b, other, today) fails Refusal.too_late
  expect plan.with_haul(a, b, same, today).stages == plan.stages
  expect past.is_kept(plan, plan.with_haul(a, b, other, 40), 40)
}

// The days of each stage's shows.
fn shows_by_stage(plan: Plan) -> List<List<Day>> {
  plan.stages.map(stage => stage.visits.flat_map(visit => plan.shows_during(visit.stay)))
}

test "a run of nights keeps its stage when one is added or canceled" {
  plan = booked_in_turn(2, [show(9, 20), show(10, 40), show(10, 43), show(10, 46), show(9, 60)])
  expect shows_by_stage(plan) == [[20, 40, 43, 46, 60], []]
  expect shows_by_stage(plan.without_show(40, 0)) == [[20, 43, 46, 60], []]
  expect shows_by_stage(plan.without_show(43, 0)) == [[20, 40, 46, 60], []]
  expect shows_by_stage(plan.with_show(show(10, 39), 0)) == [[20, 39, 40, 43, 46, 60], []]
}

test "a run of nights keeps its stage when both of its ends move, and a moved show doesn't" {
  plan = booked_in_turn(2, [show(4, 20), show(3, 23), show(3, 40), show(3, 43), show(3, 46)])
  expect shows_by_stage(plan) == [[20], [23, 40, 43, 46]]

  // Without the show on day 23, the first stage is nearer than the second, which is at the depot.
  (night, stages): (Show, List<List<Day>>) =
    each((show(3, 43), [[20], [43]]), (show(3, 41), [[20, 41], []]), (show(5, 40), [[20, 40], []]))

  expect shows_by_stage(plan.replanned(plan.fleet, [show(4, 20), night], 0)) == stages
}

test "a stage that's idle between two shows takes a new one nearby" {
  plan = booked_in_turn(2, [show(9, 20), show(9, 60), show(10, 40)])
  expect shows_by_stage(plan) == [[20, 40, 60], []]
}

test "a stage that takes an earlier show keeps its later one" {
  plan = booked_in_turn(2, [show(3, 40), show(3, 10), show(-3, 17)])
  expect shows_by_stage(plan) == [[17, 40], [10]]
}

test "a stage can be added on the road, and sets out from the depot no sooner than tomorrow" {
  plan = booked_in_turn(1, [show(1, 10), show(2, 16)])
  expect plan.replanned(fleet_of(2), plan.shows + [show(4, 19)], 12) fails Refusal.no_stage
  larger = plan.replanned(fleet_of(2), plan.shows + [show(4, 20)], 12)
  expect larger.stages[0] == plan.stages[0] and larger.stages[1].visits[0].sets_out == 13
  expect past.is_kept(plan, larger, 12) and not past.is_kept(plan, larger, 13)
  expect past.is_kept(larger, plan, 12) and not past.is_kept(larger, plan, 13)
}

test "the last stage leaves its shows to the nearest of the others, which keep their own" {
  plan = booked_in_turn(3, [show(1, 12), show(2, 15), show(3, 18), show(3, 30), show(1, 33)])
    .without_show(15, 0)
  expect shows_by_stage(plan) == [[12, 33], [], [18, 30]]
  smaller = plan.replanned(fleet_of(2), plan.shows, 0)
  expect shows_by_stage(smaller) == [[12, 33], [18, 30]]
  expect smaller.venue_days() == plan.venue_days()
  expect plan.replanned(fleet_of(1), plan.shows, 0) fails Refusal.no_stage
}

test "a stage can't be given back once it has set out, even if another could take its place" {
  // The second stage sets out on day 18, and the first could on day 26.
  plan = booked_in_turn(2, [show(8, 20), show(9, 23), show(9, 30)]).without_show(23, 0)
  expect shows_by_stage(plan) == [[20], [30]]
  expect shows_by_stage(plan.replanned(fleet_of(1), plan.shows, 17)) == [[20, 30]]
  expect plan.replanned(fleet_of(1), plan.shows, each(18, 27, 99)) fails Refusal.too_late
}

test "a tour has at most 500 shows" {
  plan = booked_in_turn(2, List.filled_by(500, i => show(i % 3, 10 + 4 * i)))
  expect plan.with_show(show(0, 3_000), 0) fails Refusal.too_many_shows
}

test "a tour has at most 1,000 known hauls, which can still be corrected" {
  days = HaulDays { stage: 1, sound: 1, band: 1 }
  var full = fleet_of(1)
  for i in 0..1_000 { full.known_hauls[("a", "b{i}")] = days }
  expect Plan(full).with_haul("b0", "a", days, 0).fleet.known_hauls.size == 1_000
  expect Plan(full).with_haul("a", "c", days, 0) fails Refusal.too_many_hauls
}

// ## Against the model

fn bookings_of(shows: [Show]) -> List<Booking> {
  shows
    .map(next => {
      Booking { longitude: longitude_of(next.site), day: next.day }
    })
    .sorted_by(booking => booking.day)
}

fn longitude_of(venue: Site) -> Int { venue.place.longitude.to_int() else panic("it's a number") }

fn stage_for(plan: Plan, wanted: Show) -> Int {
  plan.stages.find_where(stage => stage.visits.any(visit => {
    visit.stay.site == wanted.site and visit.stay.first_day <= wanted.day <= visit.stay.last_day
  })) else panic("a show has no stage")
}

// Returns the model's diaries for the stages that the plan has chosen, and expects the plan's
// itineraries to fill the same days.
fn checked_diaries(plan: Plan, terms: Terms) -> List<Diary> {
  stage_of = plan.shows.map(next => stage_for(plan, next))
  diaries =
    model.diaries(terms, bookings_of(plan.shows), stage_of) else panic("the plan can't be played")

  for i, convoy in plan.stages + [plan.sound, plan.band] {
    expect diaries[i].size == convoy.visits.sum(visit => visit.stay.last_day - visit.sets_out + 1)
    for visit in convoy.visits {
      at = longitude_of(visit.stay.site)
      for day in visit.sets_out..visit.stay.first_day {
        expect diaries[i].get(day) == :driving_to(at, visit.stay.first_day)
      }

      for day in visit.stay.first_day..=visit.stay.last_day {
        expect diaries[i].get(day)?.venue() == at
      }
    }
  }

  diaries
}

// Makes each change to both a plan and the model, and compares the two.
type Harness { plan: Plan, terms: Terms, today: Day = 0 }

fn Harness.new(terms: Terms) -> Harness {
  own = Fleet {
    ..fleet_of(terms.stages),
    build_days: terms.build,
    sound_setup_days: terms.setup,
    dismantle_days: terms.dismantle,
  }

  Harness { plan: Plan(own), terms }
}

// What the convoys of these terms were to do. It's none if they lack a stage that has set out.
fn Harness.so_far(self, terms: Terms) -> List<Diary>? {
  diaries = checked_diaries(@plan, @terms)
  (try model.resized(diaries[..@terms.stages], terms.stages, @today)) + diaries[@terms.stages..]
}

// Whether the show has a stage that remains. One whose stage leaves is placed as a new one is.
fn Harness.has_stage(self, next: Show, terms: Terms) -> Bool {
  @plan.shows.has(next) and stage_for(@plan, next) < terms.stages
}

// The stages that could take the new one of these shows, if there is one, while each of the others
// keeps the stage that it has.
fn Harness.free_stages(self, shows: [Show], terms: Terms, so_far: [Diary]) -> List<Int> {
  var free = List<Int>()
  for stage in 0..terms.stages {
    stage_of =
      shows.map(next => if @has_stage(next, terms) { stage_for(@plan, next) } else { stage })
    diaries = model.diaries(terms, bookings_of(shows), stage_of) else continue
    if model.agree_until(@today, so_far, diaries) { free.push(stage) }
  }

  free
}

// How many days the stage would drive to a new show, from wherever it is by then.
fn days_away(plan: Plan, terms: Terms, stage: Int, new: Show) -> Int {
  previous = plan.shows.last_where(other => other.day < new.day and stage_for(plan, other) == stage)
  from = previous.map(other => longitude_of(other.site))
  terms.travel(:stage, from, longitude_of(new.site), new.day - terms.build - terms.setup)
}

// Expects no show to change its stage unless one has to, and a new one to get the nearest.
fn Harness.check_choice(self, changed: Plan, terms: Terms, so_far: [Diary]) {
  kept = changed.shows.filter(next => @has_stage(next, terms))
  fixed = Map.of(kept, next => (next.day, stage_for(@plan, next)))
  if model.can_play(terms, bookings_of(changed.shows), so_far, @today, fixed) {
    expect kept.all(next => stage_for(changed, next) == stage_for(@plan, next))
  }

  if changed.shows.size > kept.size + 1 { return @check_as_if_booked_in_order(changed, kept) }
  free = @free_stages(changed.shows, terms, so_far)
  if free.is_empty() { return }
  for next in changed.shows {
    chosen = stage_for(changed, next)
    if kept.has(next) {
      expect chosen == stage_for(@plan, next)
    } else {
      nearest = free.map(stage => days_away(changed, terms, stage, next)).min()
      expect nearest == days_away(changed, terms, chosen, next)
    }
  }
}

// Expects several new shows to get the stages that they would one at a time, if that moves no show.
fn Harness.check_as_if_booked_in_order(self, changed: Plan, kept: List<Show>) {
  var plan = @plan.replanned(changed.fleet, kept, @today) catch _ { return }
  if kept.any(next => stage_for(plan, next) != stage_for(@plan, next)) { return }
  for new in changed.shows.filter(next => not kept.has(next)) {
    longer = plan.with_show(new, @today) catch _ { return }
    if plan.shows.any(next => stage_for(longer, next) != stage_for(plan, next)) { return }
    plan = longer
  }

  expect shows_by_stage(changed) == shows_by_stage(plan)
}

// Expects the planner's `answer` to a request for these shows and terms to be the model's.
fn Harness.settle(edit self, shows: [Show], terms: Terms, answer: Plan?) {
  so_far = @so_far(terms) else {
    expect answer is none
    return
  }

  expect (answer is not none) == model.can_play(terms, bookings_of(shows), so_far, @today)
  changed = answer else return
  expect bookings_of(changed.shows) == bookings_of(shows)
  expect model.agree_until(@today, so_far, checked_diaries(changed, terms))
  @check_choice(changed, terms, so_far)
  @plan = changed
  @terms = terms
}

fn Harness.book(edit self, next: Show) {
  @settle(@plan.shows + [next], @terms, some(@plan.with_show(next, @today)) catch _ { none })
}

fn Harness.cancel(edit self, day: Day) {
  left = @plan.shows.filter(other => other.day != day)
  @settle(left, @terms, some(@plan.without_show(day, @today)) catch _ { none })
}

fn from_id(haul: Haul) -> Text {
  haul.from.map(longitude => site(longitude).id) else fleet.depot_id
}

fn days_of(haul: Haul) -> HaulDays {
  HaulDays { stage: haul.stage, sound: haul.sound, band: haul.band }
}

fn Harness.set_haul(edit self, haul: Haul) {
  (from, to) = (from_id(haul), site(haul.to).id)
  answer = some(@plan.with_haul(from, to, days_of(haul), @today)) catch _ { none }
  hauls = @terms.hauls + [Haul { ..haul, given_on: @today }]
  @settle(@plan.shows, Terms { ..@terms, hauls }, answer)
}

// One of five venues. The middle one is next door to the depot.
fn any_venue(edit rng: random.Rng) -> Int { 3 * rng.below(5) - 6 }

// Any convoy may be the slowest, and each often travels overnight.
fn any_haul(edit rng: random.Rng) -> Haul {
  (from, to) = (any_venue(edit rng), any_venue(edit rng))
  Haul {
    from: if from == to or rng.below(5) == 0 { none } else { from },
    to,
    stage: rng.below(1 + rng.below(14)),
    sound: rng.below(1 + rng.below(14)),
    band: rng.below(1 + rng.below(14)),
  }
}

// Books, cancels and sets hauls at random, while about five weeks pass.
fn Harness.play(edit self, edit rng: random.Rng) {
  for _ in 0..70 {
    @today += rng.below(2)
    @book(show(any_venue(edit rng), @today + 1 + rng.below(1 + rng.below(30))))
    if rng.below(6) == 0 { @set_haul(any_haul(edit rng)) }
    if rng.below(4) > 0 { continue }
    to_come = @plan.shows.filter(other => other.day > @today)
    if rng.choice(to_come) is some(unwanted) { @cancel(unwanted.day) }
  }
}

type FewStages = Int where 1 <= it <= 3
type FewWorkDays = Int where 1 <= it <= 5
type FewSetupDays = Int where 0 <= it <= 3

test "as the days pass, a change is accepted exactly when the result can be played" (
  stages: FewStages,
  build: FewWorkDays,
  setup: FewSetupDays,
  dismantle: FewWorkDays,
  seed: u64,
) {
  var rng = random.new(seed), harness = Harness(Terms { stages, build, setup, dismantle })

  // Once the convoys have left the depot, it's too late for most hauls from there to matter.
  for _ in 0..rng.below(8) { harness.set_haul(any_haul(edit rng)) }
  harness.play(edit rng)
}

// Makes several changes at once. They often add a night beside a show, or move one.
fn Harness.reroute(edit self, edit rng: random.Rng, stages: StageCount) {
  var shows = @plan.shows.filter(other => other.day <= @today or rng.below(5) > 0)
  for _ in 0..rng.below(4) {
    near = rng.choice(@plan.shows) else show(0, 0)
    next = match rng.below(5) {
      0 => Show { ..near, day: near.day + rng.below(9) - 4 }
      1 => show(any_venue(edit rng), near.day)
      else => show(any_venue(edit rng), @today + 1 + rng.below(45))
    }

    if next.day > @today and not shows.any(other => other.day == next.day) { shows.push(next) }
  }

  shows.sort_by(next => next.day)
  var terms = Terms { ..@terms, stages }, own = Fleet { ..@plan.fleet, stages }
  for _ in 0..rng.below(1 + rng.below(3)) {
    haul = any_haul(edit rng)
    terms.hauls.push(Haul { ..haul, given_on: @today })
    own.known_hauls[fleet.ends(from_id(haul), site(haul.to).id)] = days_of(haul)
  }

  routing = Routing {
    cancel: @plan.shows.filter_map(other => if shows.has(other) { none } else { other.day }),
    add: shows.filter(next => not @plan.shows.has(next)).reversed(),
    hauls: own.known_hauls,
    stages: own.stages,
  }

  answer = some(@plan.replanned(own, shows, @today)) catch _ { none }
  expect @checked_problems(routing, shows, terms).is_empty() == (answer is not none)
  @settle(shows, terms, answer)
}

// Returns what's wrong with a routing that leads to these shows and terms, and expects the model to
// find just the same.
fn Harness.checked_problems(self, routing: Routing, shows: [Show], terms: Terms) -> List<Problem> {
  (bookings, so_far) = (bookings_of(shows), checked_diaries(@plan, @terms))
  stages = so_far[..@terms.stages]
  is_too_late = model.resized(stages, terms.stages, @today) is none
    or model.is_too_late(Terms { ..terms, stages: stages.size }, bookings, so_far, @today)
  draft = Draft(@plan, routing, @today) catch stop {
    expect is_too_late and stop == Problem { refusal: :too_late }
    return [stop]
  }

  expect not is_too_late and draft.shows == shows and draft.fleet.stages == terms.stages
  var expected = List<Problem>()
  for (kind, refusal, diary) in [
    (model.Kind.band, Refusal.band_cannot_arrive, so_far[stages.size + 1]),
    (model.Kind.sound, Refusal.sound_cannot_arrive, so_far[stages.size]),
  ] {
    for i, next in shows {
      days_short = model.days_short(terms, kind, diary, bookings[..i + 1], @today)
      if days_short > 0 {
        expected.push(Problem { ..Problem.of(next, refusal), days_short })
      }
    }
  }

  if shows.first_where(next => {
    next.day > @today
      and not model.has_stages(terms, terms.stages, bookings, stages, next.day, @today)
  }) is some(first) {
    expected.push(Problem.of(first, :no_stage))
  }

  travel = draft.travel(@plan, @today)
  expect travel.problems == expected
  counts = List.filled_by(12, more => 1 + more)
  expect travel.stages_needed
    == counts.first_where(count => model.has_stages(terms, count, bookings, stages, 999, @today))
  expected
}

test "a routing has just the model's problems, and is accepted exactly when it has none" (
  stages: FewStages,
  build: FewWorkDays,
  setup: FewSetupDays,
  dismantle: FewWorkDays,
  seed: u64,
) {
  var rng = random.new(seed), harness = Harness(Terms { stages, build, setup, dismantle })
  for _ in 0..70 {
    harness.today += rng.below(2)
    adds_stage = harness.terms.stages < 3 and rng.below(20) == 0
    harness.reroute(edit rng, harness.terms.stages + if adds_stage { 1 } else { 0 })
  }
}

// Expects the tour to be playable with the stages that a trial says it needs, and not with fewer,
// and to keep its shows and its held days.
fn Harness.check_stages_needed(self) {
  draft = Draft(@plan, Routing { stages: @plan.fleet.stages }, @today)
  needed = draft.travel(@plan, @today).stages_needed else panic("its own stages will do")
  for stages in 1..=4 {
    own = Fleet { ..@plan.fleet, stages }
    answer = some(@plan.replanned(own, @plan.shows, @today)) catch _ { none }
    expect (answer is not none) == (stages >= needed)
    changed = answer else continue
    expect changed.shows == @plan.shows and changed.venue_days() == @plan.venue_days()
  }
}

// Time passes slowly here, since a stage can only be given back until it sets out.
test "routings that give back stages and add them again agree with the model" (
  build: FewWorkDays,
  setup: FewSetupDays,
  dismantle: FewWorkDays,
  seed: u64,
) {
  var rng = random.new(seed), harness = Harness(Terms { stages: 3, build, setup, dismantle })
  for _ in 0..50 {
    if rng.below(4) == 0 { harness.today += 1 }
    harness.reroute(edit rng, 1 + rng.below(3))
    harness.check_stages_needed()
  }
}

test "the quickest and the slowest fleets agree with the model on every day near a show" {
  terms = Terms {
    stages: each(1, 2),
    build: each(1, 30),
    setup: each(0, 7),
    dismantle: each(1, 30),
  }

  var harness = Harness(terms)
  harness.set_haul(Haul { from: none, to: 6, stage: 0, sound: 9, band: 4 })
  harness.set_haul(Haul { from: 3, to: 6, stage: 2, sound: 0, band: 0 })
  harness.book(show(3, 120))
  venue = each(3, 6)
  for day in 1..200 {
    harness.book(show(venue, day))
    if day != 120 { harness.cancel(day) }
    expect harness.plan.shows.size == 1
  }
}

test "a haul that has begun can't be made longer, even to end in time for a later show" {
  var harness = Harness(Terms { stages: 2, build: 1, setup: 0, dismantle: 1 })
  harness.set_haul(Haul { from: -3, to: 3, stage: 9, sound: 0, band: 0 })
  for next in [show(-3, 8), show(3, 13), show(3, 17)] { harness.book(next) }
  harness.set_haul(Haul { from: -3, to: 3, stage: 0, sound: 0, band: 0 })

  // The second stage left the depot on day 9, and the first could take its place on day 13.
  harness.today = 11
  harness.set_haul(Haul { from: none, to: 3, stage: 7, sound: 0, band: 0 })
  expect shows_by_stage(harness.plan) == [[8], [13, 17]]
}

import random
import ./fleet { Site, StageCount }
import ./model { Booking, Diary, Hauls }
import ./samples { fleet_of, site }

fn show(longitude: Int, day: Day) -> Show { Show { site: site(longitude), day } }

fn planned(stages: StageCount, shows: [Show]) -> Plan {
  var plan = Plan(fleet_of(stages))
  for next in shows { plan = plan.with_show(next, 0) }
  plan
}

test "a refusal says what can't arrive" {
  plan = planned(1, [show(0, 20)])
  expect plan.with_show(show(2, 20), 0) fails Refusal.date_taken
  expect plan.with_show(show(2, 21), 0) fails Refusal.band_cannot_arrive
  expect plan.with_show(show(2, 22), 0) fails Refusal.sound_cannot_arrive
  expect plan.with_show(show(2, 26), 0) fails Refusal.no_stage
  expect plan.with_show(show(2, 27), 0).shows.size == 2
}

test "a new show mustn't strand a later one" {
  plan = planned(1, [show(0, 20)])
  expect plan.with_show(show(2, 14), 0) fails Refusal.no_stage
  expect plan.with_show(show(2, 13), 0).shows.map(each_show => each_show.day) == [13, 20]
}

test "a night can be added to a stage that's up, until it starts to come down" {
  plan = planned(2, [show(1, 20)])
  expect plan.with_show(show(1, 23), 20).stages[0].visits[0].stay.last_day == 24
  expect plan.with_show(show(1, 23), 21) fails Refusal.too_late
  expect plan.with_show(show(1, 19), 16) fails Refusal.too_late
  expect plan.with_show(show(1, each(19, 20)), 20) fails Refusal.too_late
}

test "a show can be canceled until its stage sets out, and a last night after that" {
  plan = planned(1, [show(2, 20), show(2, 22)])  // The stage sets out on day 15.
  expect plan.without_show(20, 14).stages[0].visits[0].sets_out == 17
  expect plan.without_show(20, 15) fails Refusal.too_late
  expect plan.without_show(22, 20).stages[0].visits[0].stay.last_day == 21
  expect plan.without_show(22, each(21, 22, 23)) fails Refusal.too_late
}

test "a tour has at most 500 shows" {
  plan = planned(2, List.filled_by(500, i => show(i % 3, 10 + 4 * i)))
  expect plan.with_show(show(0, 3_000), 0) fails Refusal.too_many_shows
}

test "a tour has at most 1,000 known hauls, which can still be corrected" {
  days = HaulDays { stage: 1, sound: 1, band: 1 }
  var full = fleet_of(1)
  for i in 0..1_000 { full.known_hauls[("a", "b{i}")] = days }
  expect Plan(full).with_haul("b0", "a", days, 0).fleet.known_hauls.size == 1_000
  expect Plan(full).with_haul("a", "c", days, 0) fails Refusal.too_many_hauls
}

// ## Against the model

fn bookings_of(shows: [Show]) -> List<Booking> {
  shows
    .map(next => {
      Booking { longitude: longitude_of(next.site), day: next.day }
    })
    .sorted_by(booking => booking.day)
}

fn longitude_of(venue: Site) -> Int { venue.place.longitude.to_int() else panic("it's a number") }

// Returns the model's diaries for the stages that the plan has chosen, and expects the plan's
// itineraries to fill the same days.
fn checked_diaries(plan: Plan, hauls: Hauls) -> List<Diary> {
  stage_of = plan.shows.map(next => {
    plan.stages.find_where(stage => stage.visits.any(visit => {
      visit.stay.site == next.site and visit.stay.first_day <= next.day <= visit.stay.last_day
    })) else panic("a show has no stage")
  })

  diaries = model.diaries(plan.fleet.stages, hauls, bookings_of(plan.shows), stage_of)
    else panic("the plan can't be played")

  for i, convoy in plan.stages + [plan.sound, plan.band] {
    expect diaries[i].size == convoy.visits.sum(visit => visit.stay.last_day - visit.sets_out + 1)
    for visit in convoy.visits {
      at = longitude_of(visit.stay.site)
      for day in visit.sets_out..visit.stay.first_day {
        expect diaries[i].get(day) == :driving_to(at)
      }

      for day in visit.stay.first_day..=visit.stay.last_day {
        expect diaries[i].get(day) == :working_at(at) or diaries[i].get(day) == :dismantling_at(at)
      }
    }
  }

  diaries
}

// A plan, and what the model knows of it.
type Trial { plan: Plan, hauls: Hauls = Map(), today: Day = 0 }

// Expects the planner's `answer` to a request for these shows and hauls to be the model's.
fn Trial.settle(edit self, shows: [Show], hauls: Hauls, answer: Plan?) {
  so_far = checked_diaries(@plan, @hauls)
  expect (answer is not none) == model.can_play(hauls, bookings_of(shows), so_far, @today)
  changed = answer else return
  expect bookings_of(changed.shows) == bookings_of(shows)
  expect model.agree_until(@today, so_far, checked_diaries(changed, hauls))
  @plan = changed
  @hauls = hauls
}

fn Trial.book(edit self, next: Show) {
  @settle(@plan.shows + [next], @hauls, some(@plan.with_show(next, @today)) catch _ { none })
}

fn Trial.cancel(edit self, day: Day) {
  left = @plan.shows.filter(other => other.day != day)
  @settle(left, @hauls, some(@plan.without_show(day, @today)) catch _ { none })
}

fn Trial.set_haul(edit self, west: Int, east: Int, days: Int) {
  var hauls = copy @hauls
  hauls[(west, east)] = days
  all = HaulDays { stage: days, sound: days, band: days }
  answer = some(@plan.with_haul(site(east).id, site(west).id, all, @today)) catch _ { none }
  @settle(@plan.shows, hauls, answer)
}

type FewStages = Int where 1 <= it <= 3

test "as the days pass, a change is accepted exactly when the result can be played" (
  stages: FewStages,
  seed: u64,
) {
  var rng = random.new(seed), trial = Trial { plan: Plan(fleet_of(stages)) }
  for _ in 0..70 {
    trial.today += rng.below(2)
    trial.book(show(3 * rng.below(5) - 6, trial.today + 1 + rng.below(1 + rng.below(30))))
    if rng.below(12) == 0 {
      trial.set_haul(-3 - 3 * rng.below(2), 3 + 3 * rng.below(2), rng.below(14))
    }

    if rng.below(4) > 0 { continue }
    to_come = trial.plan.shows.filter(other => other.day > trial.today)
    if rng.choice(to_come) is some(unwanted) { trial.cancel(unwanted.day) }
  }
}

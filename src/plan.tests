import random
import ./fleet { Site, StageCount }
import ./model { Booking, Diary }
import ./samples { fleet_of, site }

fn show(longitude: Int, day: Day) -> Show { Show { site: site(longitude), day } }

fn planned(stages: StageCount, shows: [Show]) -> Plan {
  var plan = Plan(fleet_of(stages))
  for next in shows { plan = plan.with_show(next, 0) }
  plan
}

test "a refusal says what can't arrive" {
  plan = planned(1, [show(0, 20)])
  expect plan.with_show(show(2, 20), 0) fails Refusal.date_taken
  expect plan.with_show(show(2, 21), 0) fails Refusal.band_cannot_arrive
  expect plan.with_show(show(2, 22), 0) fails Refusal.sound_cannot_arrive
  expect plan.with_show(show(2, 26), 0) fails Refusal.no_stage
  expect plan.with_show(show(2, 27), 0).shows.size == 2
}

test "a new show mustn't strand a later one" {
  plan = planned(1, [show(0, 20)])
  expect plan.with_show(show(2, 14), 0) fails Refusal.no_stage
  expect plan.with_show(show(2, 13), 0).shows.map(each_show => each_show.day) == [13, 20]
}

test "a night can be added to a stage that's up, until it starts to come down" {
  plan = planned(2, [show(1, 20)])
  expect plan.with_show(show(1, 23), 20).stages[0].visits[0].stay.last_day == 24
  expect plan.with_show(show(1, 23), 21) fails Refusal.too_late
  expect plan.with_show(show(1, 19), 16) fails Refusal.too_late
  expect plan.with_show(show(1, each(19, 20)), 20) fails Refusal.too_late
}

test "a show can be canceled until its stage sets out, and a last night after that" {
  plan = planned(1, [show(2, 20), show(2, 22)])  // The stage sets out on day 15.
  expect plan.without_show(20, 14).stages[0].visits[0].sets_out == 17
  expect plan.without_show(20, 15) fails Refusal.too_late
  expect plan.without_show(22, 20).stages[0].visits[0].stay.last_day == 21
  expect plan.without_show(22, each(21, 22, 23)) fails Refusal.too_late
}

test "a tour has at most 500 shows" {
  plan = planned(2, List.filled_by(500, i => show(i % 3, 10 + 4 * i)))
  expect plan.with_show(show(0, 3_000), 0) fails Refusal.too_many_shows
}

// ## Against the model

fn bookings_of(shows: [Show]) -> List<Booking> {
  shows
    .map(next => {
      Booking { longitude: longitude_of(next.site), day: next.day }
    })
    .sorted_by(booking => booking.day)
}

fn longitude_of(venue: Site) -> Int { venue.place.longitude.to_int() else panic("it's a number") }

// Returns the model's diaries for the stages that the plan has chosen, and expects the plan's
// itineraries to fill the same days.
fn checked_diaries(plan: Plan) -> List<Diary> {
  stage_of = plan.shows.map(next => {
    plan.stages.find_where(stage => stage.visits.any(visit => {
      visit.stay.site == next.site and visit.stay.first_day <= next.day <= visit.stay.last_day
    })) else panic("a show has no stage")
  })

  diaries = model.diaries(plan.fleet.stages, bookings_of(plan.shows), stage_of)
    else panic("the plan can't be played")

  for i, convoy in plan.stages + [plan.sound, plan.band] {
    expect diaries[i].size == convoy.visits.sum(visit => visit.stay.last_day - visit.sets_out + 1)
    for visit in convoy.visits {
      at = longitude_of(visit.stay.site)
      for day in visit.sets_out..visit.stay.first_day {
        expect diaries[i].get(day) == :driving_to(at)
      }

      for day in visit.stay.first_day..=visit.stay.last_day {
        expect diaries[i].get(day) == :working_at(at) or diaries[i].get(day) == :dismantling_at(at)
      }
    }
  }

  diaries
}

// Expects the planner's `answer` to a request for these shows to be the model's.
fn expect_agreement(plan: Plan, today: Day, wanted: [Show], answer: Plan?) {
  so_far = checked_diaries(plan)
  expect (answer is not none) == model.can_play(bookings_of(wanted), so_far, today)
  if answer is some(changed) {
    expect bookings_of(changed.shows) == bookings_of(wanted)
    expect model.agree_until(today, so_far, checked_diaries(changed))
  }
}

type FewStages = Int where 1 <= it <= 3

test "as the days pass, a show is confirmed or canceled exactly when the result can be played" (
  stages: FewStages,
  seed: u64,
) {
  var rng = random.new(seed), plan = Plan(fleet_of(stages)), today = 0
  for _ in 0..70 {
    today += rng.below(2)
    next = show(3 * rng.below(5) - 6, today + 1 + rng.below(1 + rng.below(30)))
    answer = some(plan.with_show(next, today)) catch _ { none }
    expect_agreement(plan, today, plan.shows + [next], answer)
    if answer is some(changed) { plan = changed }

    if rng.below(4) > 0 { continue }
    day = rng.choice(plan.shows.filter(other => other.day > today))?.day else continue
    without = some(plan.without_show(day, today)) catch _ { none }
    expect_agreement(plan, today, plan.shows.filter(other => other.day != day), without)
    if without is some(changed) { plan = changed }
  }
}

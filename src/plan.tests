import ./fleet { StageCount }
import ./samples { fleet_of, site }

fn show(longitude: Int, day: Day) -> Show { Show { site: site(longitude), day } }

fn planned(stages: StageCount, shows: [Show]) -> Plan {
  var plan = Plan(fleet_of(stages))
  for next in shows { plan = plan.with_show(next, 0) }
  plan
}

test "a refusal says what can't arrive" {
  plan = planned(1, [show(0, 20)])
  expect plan.with_show(show(2, 20), 0) fails Refusal.date_taken
  expect plan.with_show(show(2, 21), 0) fails Refusal.band_cannot_arrive
  expect plan.with_show(show(2, 22), 0) fails Refusal.sound_cannot_arrive
  expect plan.with_show(show(2, 26), 0) fails Refusal.no_stage
  expect plan.with_show(show(2, 27), 0).shows.size == 2
}

test "a new show mustn't strand a later one" {
  plan = planned(1, [show(0, 20)])
  expect plan.with_show(show(2, 14), 0) fails Refusal.no_stage
  expect plan.with_show(show(2, 13), 0).shows.map(each_show => each_show.day) == [13, 20]
}

test "a night can be added to a stage that's up, until it starts to come down" {
  plan = planned(2, [show(1, 20)])
  expect plan.with_show(show(1, 23), 20).stages[0].visits[0].stay.last_day == 24
  expect plan.with_show(show(1, 23), 21) fails Refusal.too_late
  expect plan.with_show(show(1, 19), 16) fails Refusal.too_late
  expect plan.with_show(show(1, each(19, 20)), 20) fails Refusal.too_late
}

test "a tour has at most 500 shows" {
  plan = planned(2, List.filled_by(500, i => show(i % 3, 10 + 4 * i)))
  expect plan.with_show(show(0, 3_000), 0) fails Refusal.too_many_shows
}

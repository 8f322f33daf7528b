import ./samples { fleet_of, site }

test "each convoy has its own speed, and part of a day counts as a whole one" {
  expect Convoy.all.map(convoy => fleet_of(1).travel_days(convoy, site(1), site(6))) == [5, 3, 1]
  expect fleet_of(1).travel_days(each(Convoy.all), site(1), site(1)) == 0
}

test "the stage comes first and goes last" {
  expect Convoy.all.map(convoy => fleet_of(1).days_before(convoy)) == [3, 1, 0]
  expect Convoy.all.map(convoy => fleet_of(1).days_after(convoy)) == [1, 0, 0]
}

import ./samples { fleet_of, site }

test "each convoy has its own speed, and part of a day counts as a whole one" {
  expect Convoy.all.map(convoy => fleet_of(1).travel_days(convoy, site(1), site(6))) == [5, 3, 1]
  expect fleet_of(1).travel_days(each(Convoy.all), site(1), site(1)) == 0
}

test "the stage comes first and goes last" {
  expect Convoy.all.map(convoy => fleet_of(1).days_before(convoy)) == [3, 1, 0]
  expect Convoy.all.map(convoy => fleet_of(1).days_after(convoy)) == [1, 0, 0]
}

test "a promoter's own times replace the estimate, in both directions" {
  var fleet = fleet_of(1)
  fleet.known_hauls[ends(site(6).id, site(1).id)] = HaulDays { stage: 9, sound: 4, band: 0 }
  (from, to) = each((1, 6), (6, 1))
  expect Convoy.all.map(convoy => fleet.travel_days(convoy, site(from), site(to))) == [9, 4, 0]
  expect fleet.travel_days(:stage, site(from), site(3)) == (from - 3).abs()
}

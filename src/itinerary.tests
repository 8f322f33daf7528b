import ./samples { fleet_of, show }

// Each show is a longitude and a day. Each visit is the days of setting out, arriving and
// finishing.
fn visits_for(convoy: Convoy, shows: [(Int, Day)]) -> List<(Day, Day, Day)>? {
  fleet = fleet_of(1)
  stays = stays_for(fleet, convoy, shows.map(((at, day)) => show(at, day)))
  itinerary = try route(fleet, convoy, stays, Itinerary.idle(), 0)
  itinerary.visits.map(visit => (visit.sets_out, visit.stay.first_day, visit.stay.last_day))
}

test "a stage needs whole days to be dismantled, hauled and built" {
  expect visits_for(:stage, [(1, 10), (3, 17)]) == some([(6, 7, 11), (12, 14, 18)])
  expect visits_for(:stage, [(1, 10), (3, 16)]) is none
}

test "the sound and the band need less" {
  expect visits_for(:sound, [(1, 10), (3, 13)]) == some([(8, 9, 10), (11, 12, 13)])
  expect visits_for(:sound, [(1, 10), (3, 12)]) is none
  expect visits_for(:band, [(1, 10), (3, 12)]) == some([(9, 10, 10), (11, 12, 12)])
  expect visits_for(:band, [(1, 10), (3, 11)]) is none
}

test "a stage stays up between nights at a venue, unless there's time to rebuild it" {
  expect visits_for(:stage, [(1, 10), (1, 14)]) == some([(6, 7, 15)])
  expect visits_for(:stage, [(1, 10), (1, 15)]) == some([(6, 7, 11), (12, 12, 16)])
}

test "a tour with no shows goes nowhere" { expect visits_for(each(Convoy.all), []) == some([]) }

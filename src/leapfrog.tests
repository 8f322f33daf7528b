import ./fleet { StageCount }
import ./samples { fleet_of, show, site }

// Each show is a longitude and a day.
fn stays_at(shows: [(Int, Day)]) -> List<Stay> {
  itinerary.stays_for(fleet_of(1), :stage, shows.map(((at, day)) => show(at, day)))
}

// `current` has the shows that each stage was going to.
fn stages_for(
  count: StageCount,
  shows: [(Int, Day)],
  current: [List<(Int, Day)>] = [],
  today: Day = 0,
) -> List<Size> {
  itineraries = current.map(planned => {
    itinerary.route(fleet_of(count), :stage, stays_at(planned), Itinerary.idle(), 0)
      else panic("it can be driven")
  })

  assign(fleet_of(count), stays_at(shows), itineraries, today, former => {
    shows.filter_map(((at, day)) => if former.includes(site(at).id, day) { day } else { none })
  })
}

test "two stages leapfrog where one can't keep up" {
  shows = [(1, 10), (2, 14), (3, 18), (4, 22)]
  expect stages_for(2, shows) == [0, 1, 0, 1]
  expect stages_for(1, shows) fails Shortfall.no_stage
}

test "the nearest stage goes, unless a later show can have no other" {
  expect stages_for(2, [(0, 20), (4, 23), (1, 31)]) == [0, 1, 0]
  expect stages_for(2, [(0, 20), (4, 23), (1, 31), (-5, 33)]) == [0, 1, 1, 0]
}

test "a stage keeps its shows if it can" {
  current: List<List<(Int, Day)>> = [[], [(1, 10), (2, 30)]]
  expect stages_for(2, [(1, 10), (3, 13), (2, 30)], current) == [1, 0, 1]
}

test "a stage can't set out before tomorrow" {
  expect stages_for(1, [(2, 10)], today: 4) == [0]
  expect stages_for(1, [(2, 10)], today: 5) fails Shortfall.no_stage
}

test "a stage that has set out isn't sent elsewhere" {
  current: List<List<(Int, Day)>> = [[(9, 30)]]  // It sets out on day 18.
  expect stages_for(1, [(1, 40)], current, today: 17) == [0]
  expect stages_for(1, [(1, 40)], current, today: 18) fails Shortfall.stage_under_way
}

test "a stage that has set out isn't called back, even if another could take its place" {
  current: List<List<(Int, Day)>> = [[(9, 30)], [(8, 20)]]  // The first sets out on day 18.
  shows = [(8, 20), (0, 24), (9, 30)]
  expect stages_for(2, shows, current, today: 17) == [1, 0, 1]
  expect stages_for(2, shows, current, today: 18) fails Shortfall.no_stage
}

test "a new show leaves the nearest stage to another, if the old shows can then keep theirs" {
  // Only the first stage can get to day 24, and then on to day 60.
  current: List<List<(Int, Day)>> = [[(0, 10), (2, 60)], [(4, 13), (-4, 63)]]
  shows = [(0, 10), (4, 13), (1, 22), (-8, 24), (2, 60), (-4, 63)]
  expect stages_for(2, shows, current) == [0, 1, 1, 0, 0, 1]

  // The same goes for the shows of stages that are given back.
  expect stages_for(2, shows, current + [[(1, 22)], [(-8, 24)]]) == [0, 1, 1, 0, 0, 1]
}

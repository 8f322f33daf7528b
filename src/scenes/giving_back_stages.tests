// Routings that lower a tour's number of stages.
import tasks
import server/scenarios
import ../main { with_server }
import ./client {
  at, book, book_all, cancel, close, expect_refusal, haul, june, on, post_routing, restart, routing,
}
import ./season { Season }

with scenarios

// Expects the tour's fleet and its itinerary to have this many stages.
fn Season.expect_stages(self, count: Int) {
  expect @ann.get("/tours").int_at("tours.0.fleet.stages") == count
  expect @page("itinerary").int_at("stages.size") == count
}

test "a tour with no shows needs one stage, and can give back the rest" {
  with_server(() => {
    season = Season(stages: 3)
    expect season.trial(routing()).int_at("stages_needed") == 1
    season.reroute(routing(stages: 1), stages_needed: 1)

    restart()
    season.expect_stages(1)
    expect season.page("itinerary").json_at("stages") == `[{"stage":1,"visits":[]}]`
    for body in [routing(stages: 0), routing(stages: 13)] {
      expect season.trial(body).status() == 400
      expect post_routing(season.ann, season.tour, body).status() == 400
    }
  })
}

test "a tour can give back a spare stage, but not one that it needs" {
  with_server(() => {
    season = Season([10], [13], stages: 3)
    trial = season.trial(routing())
    expect trial.json_at("playable") == "true" and trial.int_at("stages_needed") == 2
    season.expect_problems(routing(stages: 1), ["no_stage,date:13,venue:Bowl"], 2)
    season.expect_stages(3)
    season.reroute(routing(stages: 2), stages_needed: 2)
    season.expect_stages(2)
    expect season.shows() == ["Arena 10 1 07 11", "Bowl 13 2 10 14"]
  })
}

test "a routing can cancel a show, and give its stage to the show of one that leaves" {
  with_server(() => {
    season = Season([10], [13], stages: 2)
    season.reroute(routing(cancel: [on(10)], stages: 1), stages_needed: 1)
    expect season.shows() == ["Bowl 13 1 10 14"]
      and season.trip("stages.0.visits.0") == "depot Bowl 08 10"
    expect season.held(season.bowl) == [10, 11, 12, 13, 14] and season.held(season.arena).is_empty()
  })
}

// Ann's tour has two stages. The first plays the Arena on June 10, and the second the Park on June
// 19, for which it sets out on June 13.
fn season_with_a_spare_stage() -> Season {
  season = Season([10], [13], stages: 2)
  book_all(season.ann, season.tour, season.park, [19])
  expect cancel(season.ann, season.tour, 13).status() == 204
  expect season.shows() == ["Arena 10 1 07 11", "Park 19 2 16 20"]
  season
}

test "a show whose stage leaves keeps its days, and needs no fresh approval" {
  with_server(() => {
    season = season_with_a_spare_stage()
    close(season.meg, season.park, [])
    season.reroute(routing(stages: 1), stages_needed: 1)
    expect season.shows() == ["Arena 10 1 07 11", "Park 19 1 16 20"]
    expect season.trip("stages.0.visits.1") == "Arena Park 14 16"
    expect season.held(season.park) == [16, 17, 18, 19, 20]
  })
}

test "a routing's hauls may be what lets a stage go" {
  with_server(() => {
    season = Season([10], [15], stages: 2)
    expect season.shows() == ["Arena 10 1 07 11", "Bowl 15 2 12 16"]
    expect season.trial(routing()).int_at("stages_needed") == 2
    overnight = haul(season.arena, season.bowl, 0, 1, 1)
    expect season.trial(routing(hauls: [overnight])).int_at("stages_needed") == 1
    season.reroute(routing(hauls: [overnight], stages: 1), stages_needed: 1)
    expect season.trip("stages.0.visits.1") == "Arena Bowl 12 12"
  })
}

test "a stage that was given back takes no shows, until a routing adds it again" {
  with_server(() => {
    season = Season([10], stages: 2)
    Season { ann, tour, bowl, .. } = season
    season.reroute(routing(stages: 1), stages_needed: 1)
    extra = season.page("extra-dates?from=2027-06-11&through=2027-06-17&venue={bowl}")
    expect season.plain(extra.json_at("venues.0.dates")) == "[16,17]"
    expect_refusal(book(ann, tour, bowl, 13), "no_stage")
    season.reroute(routing(add: [at(bowl, 13)], stages: 2), stages_needed: 2)
    expect season.trip("stages.1.visits.0") == "depot Bowl 08 10"
  })
}

test "a stage can be given back on the road until it sets out, and not even after its last show" {
  with_server(() => {
    var season = season_with_a_spare_stage()
    today_in_june = each(12, 13, 19, 30)
    season.wait_until(june(today_in_june))
    if today_in_june < 13 {
      driven = season.page("itinerary").json_at("stages.0.visits.0")
      season.reroute(routing(stages: 1), stages_needed: 1)
      expect season.page("itinerary").json_at("stages.0.visits.0") == driven
    } else {
      season.expect_problems(routing(stages: 1), ["too_late"], none)
      season.reroute(routing(stages: 3), stages_needed: 2)
      season.reroute(routing(stages: 2), stages_needed: 2)
    }
  })
}

test "a stage that's given back as a show asks for it goes to just one of them" {
  with_server(() => {
    season = Season([10], stages: 2)
    Season { ann, tour, bowl, .. } = season
    statuses = simulate(only: [], () => tasks.map_index(2, i => {
      if i == 0 { return book(ann, tour, bowl, 13).status() }
      post_routing(ann, tour, routing(stages: 1)).status()
    }))

    expect statuses == [201, 409] or statuses == [409, 200]
    count = if statuses[0] == 201 { 2 } else { 1 }
    season.expect_stages(count)
    expect season.shows().size == count
  })
}

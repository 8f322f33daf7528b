// Routings that name the venue of a show to cancel.
import tasks
import server/scenarios
import ../main { with_server }
import ./client { at, close, on, post_routing, routing, try_routing }
import ./season { Season }

with scenarios

// Expects a trial and a confirmation to get the same 400 as a date with no show, and to do nothing.
fn Season.expect_bad_cancellation(self, body: Str) {
  before = @saved()
  no_show = try_routing(@ann, @tour, routing(cancel: [on(1)]))
  for reply in [try_routing(@ann, @tour, body), post_routing(@ann, @tour, body)] {
    expect reply.status() == 400 and reply.body == no_show.body
  }

  expect @saved() == before
}

test "a routing that names the venue can't cancel a show that has taken that one's date" {
  with_server(() => {
    season = Season([10])
    Season { arena, bowl, .. } = season
    stale = routing(cancel: [at(arena, 10)], add: [at(arena, 20)])
    expect season.trial(stale).json_at("playable") == "true"
    season.reroute(routing(cancel: [on(10)], add: [at(bowl, 10)]), stages_needed: 1)
    season.expect_bad_cancellation(stale)
    expect season.shows() == ["Bowl 10 1 07 11"]
    expect season.held(bowl) == [7, 8, 9, 10, 11] and season.held(arena).is_empty()
  })
}

test "a routing may cancel by venue and by date alone, but each date just once" {
  with_server(() => {
    season = Season([10], [16])
    at_arena = at(season.arena, 10)
    for entries in [[at_arena, on(10)], [at_arena, at_arena], [at("nowhere", 10), on(16)]] {
      season.expect_bad_cancellation(routing(cancel: entries))
    }

    season.expect_bad_cancellation(routing(cancel: [at("nowhere", 10)]))
    season.reroute(routing(cancel: [at_arena, on(16)]), stages_needed: 1)
    expect season.shows().is_empty()
  })
}

test "at a closed venue, a named show can be canceled and added again, but not moved" {
  with_server(() => {
    season = Season([10])
    Season { meg, arena, .. } = season
    close(meg, arena, [])
    season.reroute(routing(cancel: [at(arena, 10)], add: [at(arena, 10)]), stages_needed: 1)
    expect season.shows() == ["Arena 10 1 07 11"]
    moved = routing(cancel: [at(arena, 10)], add: [at(arena, 11)])
    season.expect_problems(moved, ["not_approved,date:11,venue:Arena"], 1)
  })
}

test "of two routings that cancel the same named show at once, just one is confirmed" {
  with_server(() => {
    season = Season([10])
    Season { ann, tour, arena, bowl, .. } = season
    add = [at(bowl, 10), at(arena, 20)]
    statuses = simulate(only: [], () => tasks.map_index(2, i => {
      post_routing(ann, tour, routing(cancel: [at(arena, 10)], add: [add[i]])).status()
    }))

    expect statuses.sorted() == [200, 400]
    expect season.shows()
      == [if statuses[0] == 200 { "Bowl 10 1 07 11" } else { "Arena 20 1 17 21" }]
  })
}

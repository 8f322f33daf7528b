// These tests run the real server on a simulated network, disk and clock. Each begins on
// 2027-03-01.
import codec
import json
import tasks
import server/access_test { Customer }
import server/request_search
import server/scenarios { Reply, TestClient, kill, start }
import server/two_worlds
import server/verbs { Verbs }
import ./fleet { Fleet }
import ./samples { fleet_of, site }
import ./scenes/client {
  add_tour, add_venue, all_june, at, book, book_all, cancel, close, free_in_june, haul, june,
  log_in, offer, on, post_routing, post_venue, promoters_of, restart, routing, set_haul,
  set_promoters, show_json, sign_up, tour_json, try_routing, withdraw,
}
import ./scenes/season { Season }

with scenarios

pub fn with_server(scenario: fn()) { scenarios.run(main, scenario) }

// Signs members up under any name that the library allows, as the server once did.
fn serve_old_sign_ups() {
  with saved_state.Store = database.open() {
    http.serve("127.0.0.1", scenarios.port, http.Config {}, sign_in, http.coded_errors, router => {
      router.write("POST /join", (_: http.Anyone<http.NoLimit>, request: http.Request) => {
        members.sign_up_by_name(request, database)
      })
    }, store: database.upkeep())
  }
}

fn either_server() -> u8 {
  if Env.get("SERVER") != "old" { return main() }
  serve_old_sign_ups() catch _ { return 1 }
  0
}

// Starts the server on data that already has these members.
pub fn with_old_members(names: [Text], scenario: fn()) {
  scenarios.run(either_server, settings: ["SERVER=old"], () => {
    for name in names { _ = sign_up(name) }
    kill()
    start(["SERVER=new"])
    scenario()
  })
}

// ## Routings

test "a routing is confirmed just as its trial said" {
  with_server(() => {
    season = Season()
    season.reroute(routing(add: [at(season.bowl, 16), at(season.arena, 10)]), stages_needed: 1)
    expect season.shows() == ["Arena 10 1 07 11", "Bowl 16 1 13 17"]
  })
}

test "a trial says how many stages would do, and a routing can add them" {
  with_server(() => {
    season = Season()
    Season { ann, tour, arena, bowl, .. } = season
    add = [at(arena, 10), at(bowl, 13)]
    season.expect_problems(routing(add: add), ["no_stage,date:13,venue:Bowl"], 2)
    season.reroute(routing(add: add, stages: 3), stages_needed: 2)

    restart()
    expect ann.get("/tours").int_at("tours.0.fleet.stages") == 3
    expect season.shows() == ["Arena 10 1 07 11", "Bowl 13 2 10 14"]
    expect season.page("itinerary").json_at("stages.2") == `{"stage":3,"visits":[]}`
    for body in [routing(stages: 0), routing(stages: 13)] {
      expect season.trial(body).status() == 400 and post_routing(ann, tour, body).status() == 400
    }

    season.reroute(routing(stages: 12), stages_needed: 2)
  })
}

test "shows can move together where neither could alone, and give back their old days" {
  with_server(() => {
    season = Season([10], [16])
    Season { arena, bowl, .. } = season
    season.expect_problems(
      routing(cancel: [on(10)], add: [at(arena, 11)]),
      ["no_stage,date:16,venue:Bowl"],
      2,
    )
    season.reroute(
      routing(cancel: [on(10), on(16)], add: [at(arena, 11), at(bowl, 17)]),
      stages_needed: 1,
    )
    expect season.held(arena) == [8, 9, 10, 11, 12] and season.held(bowl) == [14, 15, 16, 17, 18]
  })
}

test "a routing's hauls are saved with its shows, or not at all" {
  with_server(() => {
    season = Season([10], [16])
    Season { arena, bowl, .. } = season
    slow = haul(arena, bowl, 4, 1, 1)
    season.expect_problems(
      routing(cancel: [on(16)], add: [at(bowl, 18)], hauls: [slow]),
      ["no_stage,date:18,venue:Bowl"],
      2,
    )
    season.reroute(routing(cancel: [on(16)], add: [at(bowl, 19)], hauls: [slow]), stages_needed: 1)
    expect season.page("hauls").int_at("hauls.0.days.stage") == 4
    visit = season.plain(season.page("itinerary").json_at("stages.0.visits.1"))
    expect visit.contains("sets_out:12,arrives:16")
  })
}

test "the order of a routing's hauls doesn't show in the tour's list" {
  with_server(() => {
    Season { ann, tour, arena, bowl, park, .. } = Season()
    other = add_tour(ann, "Iron", fleet_of(1))
    given = [haul(arena, bowl, 4, 1, 1), haul("depot", park, 2, 1, 1), haul(park, bowl, 3, 1, 1)]
    expect post_routing(ann, tour, routing(hauls: given)).status() == 200
    expect post_routing(ann, other, routing(hauls: given.reversed())).status() == 200
    expect ann.get("/tours/{tour}/hauls").body == ann.get("/tours/{other}/hauls").body
  })
}

test "a stage on the road stays with its show, and a new one sets out no sooner than tomorrow" {
  with_server(() => {
    var season = Season([10], [16])
    season.wait_until(june(12))
    Season { bowl, park, .. } = season
    season.expect_problems(
      routing(cancel: [on(16)], add: [at(bowl, 17)], stages: 2),
      ["too_late"],
      none,
    )
    season.expect_problems(
      routing(add: [at(park, 18)], stages: 2),
      ["sound_cannot_arrive,date:18,venue:Park,days_short:1", "no_stage,date:18,venue:Park"],
      none,
    )

    first = season.page("itinerary").json_at("stages.0")
    season.reroute(routing(add: [at(park, 19)], stages: 2), stages_needed: 2)
    planned = season.page("itinerary")
    expect planned.json_at("stages.0") == first
    expect planned.text_at("stages.1.visits.0.from") == "depot"
    expect planned.text_at("stages.1.visits.0.sets_out") == "2027-06-13"
  })
}

test "at a closed venue a routing can leave a show alone, but can't move it" {
  with_server(() => {
    season = Season([10])
    Season { meg, arena, bowl, .. } = season
    close(meg, arena, [])

    // The second also lacks days, which isn't listed.
    date = each(9, 2)
    moved = routing(cancel: [on(10)], add: [at(arena, date)])
    season.expect_problems(moved, ["not_approved,date:{date.zero_pad(2)},venue:Arena"], 1)
    season.reroute(routing(cancel: [on(10)], add: [at(arena, 10), at(bowl, 16)]), stages_needed: 1)
    expect season.shows() == ["Arena 10 1 07 11", "Bowl 16 1 13 17"]
  })
}

test "a trial lists every problem by date, with the days that are lacking or short" {
  with_server(() => {
    (season, bo) = (Season(), sign_up("bo"))
    Season { meg, arena, bowl, park, .. } = season
    book_all(bo, add_tour(bo, "Iron", fleet_of(1)), park, [20])
    close(meg, bowl, [])
    add = [at(park, 23), at(bowl, 11), at(arena, 10)]
    season.expect_problems(
      routing(add: add),
      problems: [
        "not_approved,date:11,venue:Bowl",
        "band_cannot_arrive,date:11,venue:Bowl,days_short:1",
        "sound_cannot_arrive,date:11,venue:Bowl,days_short:2",
        "no_stage,date:11,venue:Bowl",
        "venue_unavailable,date:23,venue:Park,days:[20,21]",
      ],
      stages_needed: 2,
    )

    before = season.saved()
    refusal = post_routing(season.ann, season.tour, routing(add: add, stages: 2))
    expect refusal.status() == 409 and refusal.text_at("error") == "not_approved"
    expect season.saved() == before
  })
}

test "an empty routing is playable, and two shows on a date stop a trial" {
  with_server(() => {
    season = Season()
    empty = each(routing(), `{"cancel":[],"add":[],"hauls":[]}`)
    expect season.plain(season.trial(empty).body)
      == [
        "\{playable:true,problems:[],stages_needed:1,shows:[],",
        "itinerary:\{stages:[\{stage:1,visits:[]}],sound:[],band:[]}}",
      ].join("")

    both = routing(add: [at(season.arena, 10), at(each(season.bowl, season.arena), 10)])
    season.expect_problems(both, ["date_taken,date:10"], none)
  })
}

test "a trial of the first or the last date that there is gets an answer" {
  with_server(() => {
    season = Season()
    (date, problem) = each(
      ("0000-01-01", "too_late"),
      (
        "9999-12-31",
        "venue_unavailable,date:9999-12-31,venue:Arena,days:[9999-12-28,9999-12-29,9999-12-30,9999-12-31]",
      ),
    )

    body = routing(add: [at(season.arena, 10)]).replace("2027-06-10", date)
    season.expect_problems(body, [problem], if problem == "too_late" { none } else { 1 })
  })
}

test "a malformed routing gets 400, and one for someone else's tour gets 404" {
  with_server(() => {
    (season, bo) = (Season(at_bowl: [16]), sign_up("bo"))
    Season { ann, tour, arena, bowl, .. } = season
    path = "/tours/{tour}/{each("routing", "routing/trial")}"
    before = season.saved()
    for body in [
      routing(cancel: [on(10)]),
      routing(cancel: [on(16), on(16)]),
      routing(add: [at(arena, 10), at("nowhere", 25)]),
      routing(add: [at("depot", 25)]),
      routing(add: List.filled(201, at(arena, 10))),
      routing(hauls: [haul(arena, bowl, 1, 1, 1), haul(bowl, arena, 1, 1, 1)]),
      routing(hauls: [haul("depot", bowl, 1, 1, 1), haul("depot", bowl, 2, 1, 1)]),
      routing(hauls: [haul(arena, arena, 1, 1, 1)]),
      routing(hauls: [haul(arena, "nowhere", 1, 1, 1)]),
    ] {
      expect ann.post(path, body).status() == 400 and bo.post(path, body).status() == 404
    }

    for body in [
      routing(stages: 0),
      routing(stages: 13),
      `{"cancel":["June"]}`,
      `{"cancel":[{"date":"2027-06-16"}]}`,
      `{"cancel":[{"venue":null,"date":"2027-06-16"}]}`,
      `{"add":[{}]}`,
      `{"move":[]}`,
      `[]`,
    ] {
      expect ann.post(path, body).status() == 400
    }

    expect bo.post(path, routing()).status() == 404
    expect season.saved() == before
  })
}

test "each of a routing's lists has at most 200 entries" {
  with_server(() => {
    Season { ann, meg, tour, arena, .. } = Season()
    expect offer(meg, arena, "2027-06-01", "2028-05-01").status() == 204
    nights = List.filled_by(201, i => june(10).plus_days(i) else panic("it's a date"))
    add = nights.map(date => show_json(arena, date))
    dates = nights.map(date => json.encode(date))
    venues = List.filled_by(21, i => post_venue(meg, "Dome", i).text_at("id"))
    given =
      venues.flat_map(a => venues.filter_map(b => if a < b { haul(a, b, 1, 1, 1) } else { none }))
    for (body, status) in [
      (routing(add: add), 400),
      (routing(hauls: given[..201]), 400),
      (routing(add: add[..200], hauls: given[..200]), 200),
      (routing(add: add[200..]), 200),
      (routing(cancel: dates), 400),
      (routing(cancel: dates[1..]), 200),
    ] {
      expect post_routing(ann, tour, body).status() == status
    }
  })
}

test "of two routings and a manager who all want a day at once, just one gets all it asked for" {
  with_server(() => {
    (season, bo) = (Season([10]), sign_up("bo"))
    Season { ann, meg, tour, arena, bowl, park } = season
    bos = add_tour(bo, "Iron", fleet_of(1))
    statuses = simulate(only: [], () => tasks.map_index(3, i => match i {
      0 => post_routing(
        ann,
        tour,
        routing(cancel: [on(10)], add: [at(bowl, 10), at(park, 20)], stages: 2),
      ).status()
      1 => post_routing(bo, bos, routing(add: [at(bowl, 28), at(park, 21)])).status()
      else => withdraw(meg, park, "2027-06-19", "2027-06-19").status()
    }))

    expect statuses.sorted() == [200, 409, 409] or statuses == [409, 409, 204]
    (is_anns, is_bos) = (statuses[0] == 200, statuses[1] == 200)
    expect season.shows().size == if is_anns { 2 } else { 1 }
    expect ann.get("/tours").int_at("tours.0.fleet.stages") == if is_anns { 2 } else { 1 }
    expect bo.get("/tours/{bos}/shows").int_at("shows.size") == if is_bos { 2 } else { 0 }
    expect season.held(arena).is_empty() == is_anns
    expect season.held(bowl).first() == if is_anns { 7 } else if is_bos { 25 } else { none }
  })
}

test "a routing and a show that are requested at once can't share the only stage" {
  with_server(() => {
    season = Season()
    Season { ann, tour, arena, bowl, park, .. } = season
    statuses = simulate(only: [], () => tasks.map_index(2, i => {
      if i == 0 { return book(ann, tour, park, 20).status() }
      post_routing(ann, tour, routing(add: [at(arena, 10), at(bowl, 16)])).status()
    }))

    expect statuses == [201, 409] or statuses == [409, 200]
    expect season.shows().size == if statuses[0] == 201 { 1 } else { 2 }
  })
}

test "whatever fails, a routing is saved whole or not at all, and a retry confirms it once" {
  with_server(() => {
    season = Season([10], [16])
    Season { ann, tour, arena, bowl, park, .. } = season
    body = routing(
      cancel: [on(10), on(16)],
      add: [at(arena, 11), at(park, 15)],
      hauls: [haul("depot", park, 5, 1, 1)],
      stages: 2,
    )
    (before, keyed) = (season.saved(), ann.with_header("idempotency-key", "k"))
    reply = simulate(() => post_routing(keyed, tour, body))
    after_faults = season.saved()
    expect post_routing(keyed, tour, body).status() == 200
    expect season.shows() == ["Arena 11 1 08 12", "Park 15 2 12 16"]
    expect season.held(bowl).is_empty()
    expect after_faults == season.saved()
      or (after_faults == before and reply.end is not :status(200))
  })
}

// ## Canceling by venue

// Expects a trial and a confirmation to get the same 400 as a date with no show, and to do nothing.
fn Season.expect_bad_cancellation(self, body: Str) {
  before = @saved()
  no_show = try_routing(@ann, @tour, routing(cancel: [on(1)]))
  for reply in [try_routing(@ann, @tour, body), post_routing(@ann, @tour, body)] {
    expect reply.status() == 400 and reply.body == no_show.body
  }

  expect @saved() == before
}

test "a routing that names the venue can't cancel a show that has taken that one's date" {
  with_server(() => {
    season = Season([10])
    Season { arena, bowl, .. } = season
    stale = routing(cancel: [at(arena, 10)], add: [at(arena, 20)])
    expect season.trial(stale).json_at("playable") == "true"
    season.reroute(routing(cancel: [on(10)], add: [at(bowl, 10)]), stages_needed: 1)
    season.expect_bad_cancellation(stale)
    expect season.shows() == ["Bowl 10 1 07 11"]
    expect season.held(bowl) == [7, 8, 9, 10, 11] and season.held(arena).is_empty()
  })
}

test "a routing may cancel by venue and by date alone, but each date just once" {
  with_server(() => {
    season = Season([10], [16])
    at_arena = at(season.arena, 10)
    for entries in [[at_arena, on(10)], [at_arena, at_arena], [at("nowhere", 10), on(16)]] {
      season.expect_bad_cancellation(routing(cancel: entries))
    }

    season.expect_bad_cancellation(routing(cancel: [at("nowhere", 10)]))
    season.reroute(routing(cancel: [at_arena, on(16)]), stages_needed: 1)
    expect season.shows().is_empty()
  })
}

test "of two routings that cancel the same named show at once, just one is confirmed" {
  with_server(() => {
    season = Season([10])
    Season { ann, tour, arena, bowl, .. } = season
    add = [at(bowl, 10), at(arena, 20)]
    statuses = simulate(only: [], () => tasks.map_index(2, i => {
      post_routing(ann, tour, routing(cancel: [at(arena, 10)], add: [add[i]])).status()
    }))

    expect statuses.sorted() == [200, 400]
    expect season.shows()
      == [if statuses[0] == 200 { "Bowl 10 1 07 11" } else { "Arena 20 1 17 21" }]
  })
}

// ## Giving back a stage

// Expects the tour's fleet and its itinerary to have this many stages.
fn Season.expect_stages(self, count: Int) {
  expect @ann.get("/tours").int_at("tours.0.fleet.stages") == count
  expect @page("itinerary").int_at("stages.size") == count
}

test "a tour with no shows needs one stage, and can give back the rest" {
  with_server(() => {
    season = Season(stages: 3)
    expect season.trial(routing()).int_at("stages_needed") == 1
    season.reroute(routing(stages: 1), stages_needed: 1)

    restart()
    season.expect_stages(1)
    expect season.page("itinerary").json_at("stages") == `[{"stage":1,"visits":[]}]`
    for body in [routing(stages: 0), routing(stages: 13)] {
      expect season.trial(body).status() == 400
      expect post_routing(season.ann, season.tour, body).status() == 400
    }
  })
}

test "a tour can give back a spare stage, but not one that it needs" {
  with_server(() => {
    season = Season([10], [13], stages: 3)
    trial = season.trial(routing())
    expect trial.json_at("playable") == "true" and trial.int_at("stages_needed") == 2
    season.expect_problems(routing(stages: 1), ["no_stage,date:13,venue:Bowl"], 2)
    season.expect_stages(3)
    season.reroute(routing(stages: 2), stages_needed: 2)
    season.expect_stages(2)
    expect season.shows() == ["Arena 10 1 07 11", "Bowl 13 2 10 14"]
  })
}

test "a routing can cancel a show, and give its stage to the show of one that leaves" {
  with_server(() => {
    season = Season([10], [13], stages: 2)
    season.reroute(routing(cancel: [on(10)], stages: 1), stages_needed: 1)
    expect season.shows() == ["Bowl 13 1 10 14"]
      and season.trip("stages.0.visits.0") == "depot Bowl 08 10"
    expect season.held(season.bowl) == [10, 11, 12, 13, 14] and season.held(season.arena).is_empty()
  })
}

// Ann's tour has two stages. The first plays the Arena on June 10, and the second the Park on June
// 19, for which it sets out on June 13.
fn season_with_a_spare_stage() -> Season {
  season = Season([10], [13], stages: 2)
  book_all(season.ann, season.tour, season.park, [19])
  expect cancel(season.ann, season.tour, 13).status() == 204
  expect season.shows() == ["Arena 10 1 07 11", "Park 19 2 16 20"]
  season
}

test "a show whose stage leaves keeps its days, and needs no fresh approval" {
  with_server(() => {
    season = season_with_a_spare_stage()
    close(season.meg, season.park, [])
    season.reroute(routing(stages: 1), stages_needed: 1)
    expect season.shows() == ["Arena 10 1 07 11", "Park 19 1 16 20"]
    expect season.trip("stages.0.visits.1") == "Arena Park 14 16"
    expect season.held(season.park) == [16, 17, 18, 19, 20]
  })
}

test "a routing's hauls may be what lets a stage go" {
  with_server(() => {
    season = Season([10], [15], stages: 2)
    expect season.shows() == ["Arena 10 1 07 11", "Bowl 15 2 12 16"]
    expect season.trial(routing()).int_at("stages_needed") == 2
    overnight = haul(season.arena, season.bowl, 0, 1, 1)
    expect season.trial(routing(hauls: [overnight])).int_at("stages_needed") == 1
    season.reroute(routing(hauls: [overnight], stages: 1), stages_needed: 1)
    expect season.trip("stages.0.visits.1") == "Arena Bowl 12 12"
  })
}

test "a stage that was given back takes no shows, until a routing adds it again" {
  with_server(() => {
    season = Season([10], stages: 2)
    Season { ann, tour, bowl, .. } = season
    season.reroute(routing(stages: 1), stages_needed: 1)
    extra = season.page("extra-dates?from=2027-06-11&through=2027-06-17&venue={bowl}")
    expect season.plain(extra.json_at("venues.0.dates")) == "[16,17]"
    refusal = book(ann, tour, bowl, 13)
    expect refusal.status() == 409 and refusal.text_at("error") == "no_stage"
    season.reroute(routing(add: [at(bowl, 13)], stages: 2), stages_needed: 2)
    expect season.trip("stages.1.visits.0") == "depot Bowl 08 10"
  })
}

test "a stage can be given back on the road until it sets out, and not even after its last show" {
  with_server(() => {
    var season = season_with_a_spare_stage()
    today_in_june = each(12, 13, 19, 30)
    season.wait_until(june(today_in_june))
    if today_in_june < 13 {
      driven = season.page("itinerary").json_at("stages.0.visits.0")
      season.reroute(routing(stages: 1), stages_needed: 1)
      expect season.page("itinerary").json_at("stages.0.visits.0") == driven
    } else {
      season.expect_problems(routing(stages: 1), ["too_late"], none)
      season.reroute(routing(stages: 3), stages_needed: 2)
      season.reroute(routing(stages: 2), stages_needed: 2)
    }
  })
}

test "a stage that's given back as a show asks for it goes to just one of them" {
  with_server(() => {
    season = Season([10], stages: 2)
    Season { ann, tour, bowl, .. } = season
    statuses = simulate(only: [], () => tasks.map_index(2, i => {
      if i == 0 { return book(ann, tour, bowl, 13).status() }
      post_routing(ann, tour, routing(stages: 1)).status()
    }))

    expect statuses == [201, 409] or statuses == [409, 200]
    count = if statuses[0] == 201 { 2 } else { 1 }
    season.expect_stages(count)
    expect season.shows().size == count
  })
}

// ## Secrets
// The access test below has to exempt the calendars, which tours share. These tests cover them.

test "no route, even a new one, gives away that there's a tour" {
  set_time_limit(5m)

  // These routes need a venue, so they're left to the next tests.
  need_a_venue = ["POST /tours/:id/shows", "POST /tours/:id/hauls"]
  two_worlds.run(with_server, worlds => {
    (ann, bo) = (sign_up("ann"), sign_up("bo"))
    secret = tour_json("Steel", fleet_of(1))
    _ = worlds.secretly(owner: ann, outsiders: [bo], () => ann.post("/tours", secret))
  }, except: need_a_venue)
}

// two_worlds tries every word that it has seen as each `id`, `from` and `through` together, which
// doesn't finish once there's a calendar. So the other tests compare two servers themselves.

// Meg manages the Arena, and Ann the Bowl.
data Town { ann: TestClient, meg: TestClient, arena: Text, bowl: Text }

// Calls each route, on the secret tour and on one of the outsider's own, for every day of June.
fn Town.probe(self, outsider: TestClient, secret_tour: Str) -> List<Reply> {
  own_tour = add_tour(outsider, "Iron", fleet_of(2))
  var replies: List<Reply> = [
    outsider.post("/tours", tour_json("Steel", fleet_of(1))),
    post_venue(outsider, "Dome", 3),
    outsider.get("/tours"),
    outsider.get("/venues"),
  ]

  for venue in [@arena, @bowl] {
    replies.push(free_in_june(outsider, venue))
    replies.push(outsider.get("/venues/{venue}/holds?{all_june}"))
    for tour in [secret_tour, own_tour] {
      replies.push(set_haul(outsider, tour, haul("depot", venue, 2, 0, 0)))
      for page in ["shows", "itinerary", "hauls", "extra-dates"] {
        replies.push(outsider.get("/tours/{tour}/{page}?{all_june}"))
      }

      replies.push(outsider.get("/tours/{tour}/extra-dates?{all_june}&venue={venue}"))
      for date in 1..=30 {
        replies.push(book(outsider, tour, venue, date))
        replies.push(cancel(outsider, tour, date))
        changes = routing(add: [at(venue, date)])
        replies.push(try_routing(outsider, tour, changes))
        replies.push(post_routing(outsider, tour, changes))
        replies.push(post_routing(outsider, tour, routing(cancel: [on(date)])))
      }
    }

    for number in 1..=30 {
      date = "{june(number)}"
      replies.push(outsider.get("/venues/{venue}/holds?from={date}&through={date}"))
      replies.push(withdraw(outsider, venue, date, date))
      replies.push(offer(outsider, venue, date, date))
    }

    replies.push(promoters_of(outsider, venue))
    replies.push(set_promoters(outsider, venue, true, ["ann"]))
  }

  replies
}

// Ids are random, so this numbers them in the order in which they appear.
fn transcript(replies: [Reply]) -> List<Text> {
  var ids = List<Text>(), lines = List<Text>()
  for reply in replies {
    headers = reply.header_text.lines().filter(header => not header.starts_with("date:"))
    var line = "{reply.status()} {headers} {reply.body}"
    for word in line.split('"') {
      if word.size == 32 and codec.from_hex(word) is not none { _ = ids.push_unique(word) }
    }

    for number, id in ids { line = line.replace(id, "id {number}") }
    lines.push(line)
  }

  lines
}

// Starts a new server, and returns all that the outsider is told after `make_secret` has run. That
// returns the id of a tour to ask about.
fn told_to(outsider: Str, make_secret: fn(Town) -> Text) -> List<Text> {
  var told = List<Text>()
  with_server(() => {
    (ann, meg, _) = (sign_up("ann"), sign_up("meg"), sign_up("bo"))
    town = Town { ann, meg, arena: add_venue(meg, "Arena", 1), bowl: add_venue(ann, "Bowl", 2) }
    secret_tour = make_secret(town)
    told = transcript(town.probe(log_in(outsider), secret_tour))
  })

  told
}

fn first_difference(a: [Text], b: [Text]) -> (Text, Text)? {
  for i, line in a {
    if line != b[i] { return (line, b[i]) }
  }

  none
}

// It holds the Bowl from June 5 to 11, and the Arena from June 17 to 21.
fn Town.add_steel_tour(self) -> Text {
  tour = add_tour(@ann, "Steel", fleet_of(1))
  book_all(@ann, tour, @bowl, [8, 10])
  book_all(@ann, tour, @arena, [20])
  tour
}

test "a tour that has given its days back leaves no trace" {
  outsider = each("meg", "bo")
  told = told_to(outsider, town => {
    tour = town.add_steel_tour()
    for date in [8, 10, 20] { expect cancel(town.ann, tour, date).status() == 204 }

    tour
  })

  expect first_difference(told, told_to(outsider, _ => "0".repeat(32))) is none
}

test "another member learns nothing of a tour but the days that it holds" {
  // The same days are held by two tours, of two promoters, for shows on other dates.
  told = told_to("bo", town => {
    other = Fleet { ..fleet_of(3), build_days: 1, sound_setup_days: 0, dismantle_days: 3 }
    book_all(town.meg, add_tour(town.meg, "Zinc", other), town.bowl, [6, 7, 8])
    tour = add_tour(town.ann, "Brass", other)
    book_all(town.ann, tour, town.arena, [18])
    tour
  })

  expect first_difference(told, told_to("bo", town => town.add_steel_tour())) is none
}

test "a manager also learns its name and its shows at their own venue, but no more" {
  // With another fleet, a slow haul and a third night, the Arena gets a second stage.
  name = each("Steel", "Brass")
  told = told_to("meg", town => {
    other = Fleet { ..fleet_of(3), depot: site(9).place, build_days: 3, sound_setup_days: 0 }
    tour = add_tour(town.ann, name, other)
    expect set_haul(town.ann, tour, haul(town.bowl, town.arena, 9, 0, 0)).status() == 204
    book_all(town.ann, tour, town.bowl, [8, 9, 10])
    expect book(town.ann, tour, town.arena, 20).int_at("stage") == 2
    tour
  })

  difference = first_difference(told, told_to("meg", town => town.add_steel_tour()))
  if name == "Steel" {
    expect difference is none
  } else {
    expect difference?.0.contains(name) == true
  }
}

// Returns all that Bo is told while the Arena has this setting.
fn told_under(is_open: Bool, names: List<Text>) -> List<Text> {
  told_to("bo", town => {
    tour = town.add_steel_tour()
    expect set_promoters(town.meg, town.arena, is_open, names).status() == 204
    tour
  })
}

test "a member learns nothing of a venue's list but whether they may book" {
  (a, b) = if each(false, true) {
    (told_under(true, []), told_under(false, ["ann", "bo"]))
  } else {
    (told_under(false, []), told_under(false, ["ann", "meg"]))
  }

  expect first_difference(a, b) is none
}

// ## Every route

fn set_up_customer(name: Str) -> Customer {
  (owner, spare) = (sign_up(name), log_in(name))
  venue = post_venue(owner, "{name} arena", 0).text_at("id")
  expect offer(owner, venue, "2027-06-01", "2027-06-30").status() == 204
  expect withdraw(owner, venue, "2027-06-30", "2027-06-30").status() == 204
  expect free_in_june(owner, venue).status() == 200
  for is_open in [false, true] {
    expect set_promoters(owner, venue, is_open, [name]).status() == 204
  }

  tour = add_tour(owner, "{name} tour", fleet_of(2))
  book_all(owner, tour, venue, [10, 12, 14, 20])
  expect cancel(owner, tour, 20).status() == 204
  expect owner.get("/venues/{venue}/holds?{all_june}").status() == 200
  expect owner.get("/tours/{tour}/extra-dates?{all_june}").status() == 200
  expect set_haul(owner, tour, haul("depot", venue, 2, 0, 0)).status() == 204
  changes = routing(
    cancel: [on(12), at(venue, 14)],
    add: [at(venue, 22)],
    hauls: [haul(venue, "depot", 3, 1, 1)],
    stages: 3,
  )

  expect try_routing(owner, tour, changes).status() == 200
  expect post_routing(owner, tour, changes).status() == 200
  Customer { people: [owner], leavers: [(spare, spare.new_request("POST", "/logout", ""))] }
}

test "each route keeps customers apart" {
  set_time_limit(5m)

  // Venues and their free days are there for every promoter to see, and to hold.
  access_test.run(with_server, set_up_customer, [
    :shared("GET /venues"),
    :shared("GET /venues/:id/free-days"),
    :shared_table("slots"),
    :shared_input("POST /venues/:id/promoters", ""),  // A list's item, which may name any member.
    :shared_input("POST /tours/:id/hauls", "from"),
    :shared_input("POST /tours/:id/hauls", "to"),
    :shared_reply("GET /tours/:id/extra-dates"),
    :shared_input("GET /tours/:id/extra-dates", "venue"),
    :shared_input("POST /tours/:id/shows", "venue"),
    :shared_input("POST /tours/:id/routing", "venue"),
    :shared_input("POST /tours/:id/routing", "from"),
    :shared_input("POST /tours/:id/routing", "to"),
    :shared_input("POST /tours/:id/routing/trial", "venue"),
    :shared_input("POST /tours/:id/routing/trial", "from"),
    :shared_input("POST /tours/:id/routing/trial", "to"),
  ])
}

test "no sequence of requests breaks a rule" (seed: request_search.Seed) {
  request_search.run(with_server, seed, set_up_customer)
}

// Trying and confirming a routing.
import json
import tasks
import server/scenarios
import ../main { with_server }
import ../samples { fleet_of }
import ./client {
  add_tour, at, book, book_all, close, expect_refusal, haul, june, offer, on, post_routing,
  post_venue, restart, routing, show_json, sign_up, withdraw,
}
import ./season { Season }

with scenarios

test "a routing is confirmed just as its trial said" {
  with_server(() => {
    season = Season()
    season.reroute(routing(add: [at(season.bowl, 16), at(season.arena, 10)]), stages_needed: 1)
    expect season.shows() == ["Arena 10 1 07 11", "Bowl 16 1 13 17"]
  })
}

test "a trial says how many stages would do, and a routing can add them" {
  with_server(() => {
    season = Season()
    Season { ann, tour, arena, bowl, .. } = season
    add = [at(arena, 10), at(bowl, 13)]
    season.expect_problems(routing(add: add), ["no_stage,date:13,venue:Bowl"], 2)
    season.reroute(routing(add: add, stages: 3), stages_needed: 2)

    restart()
    expect ann.get("/tours").int_at("tours.0.fleet.stages") == 3
    expect season.shows() == ["Arena 10 1 07 11", "Bowl 13 2 10 14"]
    expect season.page("itinerary").json_at("stages.2") == `{"stage":3,"visits":[]}`
    for body in [routing(stages: 0), routing(stages: 13)] {
      expect season.trial(body).status() == 400 and post_routing(ann, tour, body).status() == 400
    }

    season.reroute(routing(stages: 12), stages_needed: 2)
  })
}

test "shows can move together where neither could alone, and give back their old days" {
  with_server(() => {
    season = Season([10], [16])
    Season { arena, bowl, .. } = season
    season.expect_problems(
      routing(cancel: [on(10)], add: [at(arena, 11)]),
      ["no_stage,date:16,venue:Bowl"],
      2,
    )
    season.reroute(
      routing(cancel: [on(10), on(16)], add: [at(arena, 11), at(bowl, 17)]),
      stages_needed: 1,
    )
    expect season.held(arena) == [8, 9, 10, 11, 12] and season.held(bowl) == [14, 15, 16, 17, 18]
  })
}

test "a routing's hauls are saved with its shows, or not at all" {
  with_server(() => {
    season = Season([10], [16])
    Season { arena, bowl, .. } = season
    slow = haul(arena, bowl, 4, 1, 1)
    season.expect_problems(
      routing(cancel: [on(16)], add: [at(bowl, 18)], hauls: [slow]),
      ["no_stage,date:18,venue:Bowl"],
      2,
    )
    season.reroute(routing(cancel: [on(16)], add: [at(bowl, 19)], hauls: [slow]), stages_needed: 1)
    expect season.page("hauls").int_at("hauls.0.days.stage") == 4
    visit = season.plain(season.page("itinerary").json_at("stages.0.visits.1"))
    expect visit.contains("sets_out:12,arrives:16")
  })
}

test "the order of a routing's hauls doesn't show in the tour's list" {
  with_server(() => {
    Season { ann, tour, arena, bowl, park, .. } = Season()
    other = add_tour(ann, "Iron", fleet_of(1))
    given = [haul(arena, bowl, 4, 1, 1), haul("depot", park, 2, 1, 1), haul(park, bowl, 3, 1, 1)]
    expect post_routing(ann, tour, routing(hauls: given)).status() == 200
    expect post_routing(ann, other, routing(hauls: given.reversed())).status() == 200
    expect ann.get("/tours/{tour}/hauls").body == ann.get("/tours/{other}/hauls").body
  })
}

test "a stage on the road stays with its show, and a new one sets out no sooner than tomorrow" {
  with_server(() => {
    var season = Season([10], [16])
    season.wait_until(june(12))
    Season { bowl, park, .. } = season
    season.expect_problems(
      routing(cancel: [on(16)], add: [at(bowl, 17)], stages: 2),
      ["too_late"],
      none,
    )
    season.expect_problems(
      routing(add: [at(park, 18)], stages: 2),
      ["sound_cannot_arrive,date:18,venue:Park,days_short:1", "no_stage,date:18,venue:Park"],
      none,
    )

    first = season.page("itinerary").json_at("stages.0")
    season.reroute(routing(add: [at(park, 19)], stages: 2), stages_needed: 2)
    planned = season.page("itinerary")
    expect planned.json_at("stages.0") == first
    expect planned.text_at("stages.1.visits.0.from") == "depot"
    expect planned.text_at("stages.1.visits.0.sets_out") == "2027-06-13"
  })
}

test "at a closed venue a routing can leave a show alone, but can't move it" {
  with_server(() => {
    season = Season([10])
    Season { meg, arena, bowl, .. } = season
    close(meg, arena, [])

    // The second also lacks days, which isn't listed.
    date = each(9, 2)
    moved = routing(cancel: [on(10)], add: [at(arena, date)])
    season.expect_problems(moved, ["not_approved,date:{date.zero_pad(2)},venue:Arena"], 1)
    season.reroute(routing(cancel: [on(10)], add: [at(arena, 10), at(bowl, 16)]), stages_needed: 1)
    expect season.shows() == ["Arena 10 1 07 11", "Bowl 16 1 13 17"]
  })
}

test "a trial lists every problem by date, with the days that are lacking or short" {
  with_server(() => {
    (season, bo) = (Season(), sign_up("bo"))
    Season { meg, arena, bowl, park, .. } = season
    book_all(bo, add_tour(bo, "Iron", fleet_of(1)), park, [20])
    close(meg, bowl, [])
    add = [at(park, 23), at(bowl, 11), at(arena, 10)]
    season.expect_problems(
      routing(add: add),
      problems: [
        "not_approved,date:11,venue:Bowl",
        "band_cannot_arrive,date:11,venue:Bowl,days_short:1",
        "sound_cannot_arrive,date:11,venue:Bowl,days_short:2",
        "no_stage,date:11,venue:Bowl",
        "venue_unavailable,date:23,venue:Park,days:[20,21]",
      ],
      stages_needed: 2,
    )

    before = season.saved()
    expect_refusal(
      post_routing(season.ann, season.tour, routing(add: add, stages: 2)),
      "not_approved",
    )
    expect season.saved() == before
  })
}

test "an empty routing is playable, and two shows on a date stop a trial" {
  with_server(() => {
    season = Season()
    empty = each(routing(), `{"cancel":[],"add":[],"hauls":[]}`)
    expect season.plain(season.trial(empty).body)
      == [
        "\{playable:true,problems:[],stages_needed:1,shows:[],",
        "itinerary:\{stages:[\{stage:1,visits:[]}],sound:[],band:[]}}",
      ].join("")

    both = routing(add: [at(season.arena, 10), at(each(season.bowl, season.arena), 10)])
    season.expect_problems(both, ["date_taken,date:10"], none)
  })
}

test "a single request asks the calendar first, but a routing finds that the date is taken" {
  with_server(() => {
    season = Season([10])
    Season { ann, meg, tour, bowl, .. } = season
    expect withdraw(meg, bowl, "2027-06-08", "2027-06-08").status() == 204
    expect_refusal(book(ann, tour, bowl, 10), "venue_unavailable")
    season.expect_problems(routing(add: [at(bowl, 10)]), ["date_taken,date:10"], none)
  })
}

test "a single request asks the calendar first, but a routing finds that it's too late" {
  with_server(() => {
    var season = Season()
    season.wait_until(june(12))

    // The first needs days in May, which weren't offered.
    for (date, error) in [(2, "venue_unavailable"), (10, "too_late")] {
      expect_refusal(book(season.ann, season.tour, season.arena, date), error)
      season.expect_problems(routing(add: [at(season.arena, date)]), ["too_late"], none)
    }
  })
}

test "a trial of the first or the last date that there is gets an answer" {
  with_server(() => {
    season = Season()
    (date, problem) = each(
      ("0000-01-01", "too_late"),
      (
        "9999-12-31",
        "venue_unavailable,date:9999-12-31,venue:Arena,days:[9999-12-28,9999-12-29,9999-12-30,9999-12-31]",
      ),
    )

    body = routing(add: [at(season.arena, 10)]).replace("2027-06-10", date)
    season.expect_problems(body, [problem], if problem == "too_late" { none } else { 1 })
  })
}

test "a malformed routing gets 400, and one for someone else's tour gets 404" {
  with_server(() => {
    (season, bo) = (Season(at_bowl: [16]), sign_up("bo"))
    Season { ann, tour, arena, bowl, .. } = season
    path = "/tours/{tour}/{each("routing", "routing/trial")}"
    before = season.saved()
    for body in [
      routing(cancel: [on(10)]),
      routing(cancel: [on(16), on(16)]),
      routing(add: [at(arena, 10), at("nowhere", 25)]),
      routing(add: [at("depot", 25)]),
      routing(add: List.filled(201, at(arena, 10))),
      routing(hauls: [haul(arena, bowl, 1, 1, 1), haul(bowl, arena, 1, 1, 1)]),
      routing(hauls: [haul("depot", bowl, 1, 1, 1), haul("depot", bowl, 2, 1, 1)]),
      routing(hauls: [haul(arena, arena, 1, 1, 1)]),
      routing(hauls: [haul(arena, "nowhere", 1, 1, 1)]),
    ] {
      expect ann.post(path, body).status() == 400 and bo.post(path, body).status() == 404
    }

    for body in [
      routing(stages: 0),
      routing(stages: 13),
      `{"cancel":["June"]}`,
      `{"cancel":[{"date":"2027-06-16"}]}`,
      `{"cancel":[{"venue":null,"date":"2027-06-16"}]}`,
      `{"add":[{}]}`,
      `{"move":[]}`,
      `[]`,
    ] {
      expect ann.post(path, body).status() == 400
    }

    expect bo.post(path, routing()).status() == 404
    expect season.saved() == before
  })
}

test "each of a routing's lists has at most 200 entries" {
  with_server(() => {
    Season { ann, meg, tour, arena, .. } = Season()
    expect offer(meg, arena, "2027-06-01", "2028-05-01").status() == 204
    nights = List.filled_by(201, i => june(10).plus_days(i) else panic("it's a date"))
    add = nights.map(date => show_json(arena, date))
    dates = nights.map(date => json.encode(date))
    venues = List.filled_by(21, i => post_venue(meg, "Dome", i).text_at("id"))
    given =
      venues.flat_map(a => venues.filter_map(b => if a < b { haul(a, b, 1, 1, 1) } else { none }))
    for (body, status) in [
      (routing(add: add), 400),
      (routing(hauls: given[..201]), 400),
      (routing(add: add[..200], hauls: given[..200]), 200),
      (routing(add: add[200..]), 200),
      (routing(cancel: dates), 400),
      (routing(cancel: dates[1..]), 200),
    ] {
      expect post_routing(ann, tour, body).status() == status
    }
  })
}

test "of two routings and a manager who all want a day at once, just one gets all it asked for" {
  with_server(() => {
    (season, bo) = (Season([10]), sign_up("bo"))
    Season { ann, meg, tour, arena, bowl, park } = season
    bos = add_tour(bo, "Iron", fleet_of(1))
    statuses = simulate(only: [], () => tasks.map_index(3, i => match i {
      0 => post_routing(
        ann,
        tour,
        routing(cancel: [on(10)], add: [at(bowl, 10), at(park, 20)], stages: 2),
      ).status()
      1 => post_routing(bo, bos, routing(add: [at(bowl, 28), at(park, 21)])).status()
      else => withdraw(meg, park, "2027-06-19", "2027-06-19").status()
    }))

    expect statuses.sorted() == [200, 409, 409] or statuses == [409, 409, 204]
    (is_anns, is_bos) = (statuses[0] == 200, statuses[1] == 200)
    expect season.shows().size == if is_anns { 2 } else { 1 }
    expect ann.get("/tours").int_at("tours.0.fleet.stages") == if is_anns { 2 } else { 1 }
    expect bo.get("/tours/{bos}/shows").int_at("shows.size") == if is_bos { 2 } else { 0 }
    expect season.held(arena).is_empty() == is_anns
    expect season.held(bowl).first() == if is_anns { 7 } else if is_bos { 25 } else { none }
  })
}

test "a routing and a show that are requested at once can't share the only stage" {
  with_server(() => {
    season = Season()
    Season { ann, tour, arena, bowl, park, .. } = season
    statuses = simulate(only: [], () => tasks.map_index(2, i => {
      if i == 0 { return book(ann, tour, park, 20).status() }
      post_routing(ann, tour, routing(add: [at(arena, 10), at(bowl, 16)])).status()
    }))

    expect statuses == [201, 409] or statuses == [409, 200]
    expect season.shows().size == if statuses[0] == 201 { 1 } else { 2 }
  })
}

test "whatever fails, a routing is saved whole or not at all, and a retry confirms it once" {
  with_server(() => {
    season = Season([10], [16])
    Season { ann, tour, arena, bowl, park, .. } = season
    body = routing(
      cancel: [on(10), on(16)],
      add: [at(arena, 11), at(park, 15)],
      hauls: [haul("depot", park, 5, 1, 1)],
      stages: 2,
    )
    (before, keyed) = (season.saved(), ann.with_header("idempotency-key", "k"))
    reply = simulate(() => post_routing(keyed, tour, body))
    after_faults = season.saved()
    expect post_routing(keyed, tour, body).status() == 200
    expect season.shows() == ["Arena 11 1 08 12", "Park 15 2 12 16"]
    expect season.held(bowl).is_empty()
    expect after_faults == season.saved()
      or (after_faults == before and reply.end is not :status(200))
  })
}

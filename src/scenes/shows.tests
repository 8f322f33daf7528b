// Booking and canceling one show at a time, and the days that it holds.
import tasks
import server/scenarios
import ../main { with_server }
import ../samples { fleet_of }
import ./client {
  add_tour, add_venue, all_june, book, book_all, cancel, expect_refusal, free_in_june, in_2027,
  june, log_in, offer, on, restart, routing, sign_up, wait_until, withdraw,
}
import ./season { Season }

with scenarios

test "a show gets a stage, and holds its venue from first delivery to final removal" {
  with_server(() => {
    (meg, ann) = (sign_up("meg"), sign_up("ann"))
    (arena, bowl) = (add_venue(meg, "Arena", 1), add_venue(meg, "Bowl", 3))
    tour = add_tour(ann, "Steel", fleet_of(2))
    first = book(ann, tour, arena, 10)
    expect first.status() == 201 and first.int_at("stage") == 1
    expect first.text_at("held_from") == "2027-06-07"
      and first.text_at("held_through") == "2027-06-11"
    expect_refusal(book(ann, tour, bowl, 12), "sound_cannot_arrive")
    expect book(ann, tour, bowl, 13).int_at("stage") == 2
    expect book(ann, tour, arena, 16).int_at("stage") == 1
    expect book(ann, tour, add_venue(meg, "Dome", 5), 20).int_at("stage") == 2
    expect_refusal(book(ann, tour, add_venue(meg, "Field", -7), 28), "no_stage")

    restart()
    expect ann.get("/tours/{tour}/shows").int_at("shows.size") == 4
    expect free_in_june(meg, arena).int_at("free_days.size") == 20
  })
}

test "a venue has to be free for the building and the dismantling, and stays held" {
  with_server(() => {
    (meg, ann, bo) = (sign_up("meg"), sign_up("ann"), sign_up("bo"))
    arena = add_venue(meg, "Arena", 1)
    (anns, bos) = (add_tour(ann, "Steel", fleet_of(1)), add_tour(bo, "Iron", fleet_of(1)))
    for date in [3, 30] {
      expect_refusal(book(ann, anns, arena, date), "venue_unavailable")
    }

    expect book(ann, anns, "nowhere", 10).text_at("field") == "venue"
    expect book(bo, anns, arena, 10).status() == 404
    expect book(ann, anns, arena, 10).status() == 201

    // The manager can neither take a held day back nor offer it again.
    expect_refusal(withdraw(meg, arena, "2027-06-01", "2027-06-07"), "day_held")
    expect offer(meg, arena, "2027-06-07", "2027-06-30").status() == 204
    expect free_in_june(meg, arena).int_at("free_days.size") == 25
    for date in [6, 14] {
      expect_refusal(book(bo, bos, arena, date), "venue_unavailable")
    }

    book_all(bo, bos, arena, [5, 15])
  })
}

test "a manager sees who holds their venue, and none of the tour's other shows" {
  with_server(() => {
    (meg, ann) = (sign_up("meg"), sign_up("ann"))
    (arena, tour) = (add_venue(meg, "Arena", 1), add_tour(ann, "Steel", fleet_of(2)))
    book_all(ann, tour, arena, [5, 10, 16])
    expect book(ann, tour, add_venue(ann, "Bowl", 2), 13).status() == 201
    path = "/venues/{arena}/holds?from=2027-06-11&through=2027-06-13"
    expect ann.get(path).status() == 403
    expect meg.get(path).json_at("holds")
      == [
        `[{"tour_name":"Steel","held_from":"2027-06-07","held_through":"2027-06-11",`,
        `"shows":["2027-06-10"]},`,
        `{"tour_name":"Steel","held_from":"2027-06-13","held_through":"2027-06-17",`,
        `"shows":["2027-06-16"]}]`,
      ].join("")
  })
}

test "a manager still sees a hold that has passed, though no day around it is free" {
  with_server(() => {
    var season = Season([10])
    path = "/venues/{season.arena}/holds?{all_june}"
    held = season.meg.get(path)
    season.wait_until(in_2027(7, 1))
    meg = season.meg
    expect meg.get(path).body == held.body and held.int_at("holds.size") == 1
    expect free_in_june(meg, season.arena).json_at("free_days") == "[]"
  })
}

test "canceling a show frees its days, but only until its stage sets out" {
  with_server(() => {
    (meg, ann) = (sign_up("meg"), sign_up("ann"))
    (arena, tour) = (add_venue(meg, "Arena", 1), add_tour(ann, "Steel", fleet_of(1)))
    book_all(ann, tour, arena, [10, 13, 16])
    expect free_in_june(meg, arena).int_at("free_days.size") == 19
    expect cancel(meg, tour, 13).status() == 404
    for status in [204, 404] { expect cancel(ann, tour, 13).status() == status }

    expect free_in_june(meg, arena).text_at("free_days.6") == "2027-06-12"

    wait_until(june(6))
    later = log_in("ann")
    expect_refusal(cancel(later, tour, 10), "too_late")
    expect cancel(later, tour, 16).status() == 204
    expect free_in_june(later, arena).int_at("free_days.size") == 20  // June 6, and 12 to 30
  })
}

test "a later night can be canceled, unless the sound would then have been packed already" {
  with_server(() => {
    var season = Season([10, 12, 14], sound_setup_days: 2)
    season.wait_until(june(11))
    expect_refusal(cancel(season.ann, season.tour, 12), "too_late")
    season.expect_problems(routing(cancel: [on(12)]), ["too_late"], none)
    expect cancel(season.ann, season.tour, 14).status() == 204
    expect season.shows() == ["Arena 10 1 06 13", "Arena 12 1 06 13"]
  })
}

test "of two tours and a manager who all want a day at once, just one gets it" {
  with_server(() => {
    (meg, ann, bo) = (sign_up("meg"), sign_up("ann"), sign_up("bo"))
    arena = add_venue(meg, "Arena", 1)
    (anns, bos) = (add_tour(ann, "Steel", fleet_of(1)), add_tour(bo, "Iron", fleet_of(1)))
    statuses = simulate(only: [], () => tasks.map_index(3, i => match i {
      0 => book(ann, anns, arena, 10).status()
      1 => book(bo, bos, arena, 14).status()
      else => withdraw(meg, arena, "2027-06-11", "2027-06-11").status()
    }))

    expect statuses.sorted() == [201, 409, 409] or statuses == [409, 409, 204]
  })
}

test "two shows that are requested at once can't share the only stage" {
  with_server(() => {
    ann = sign_up("ann")
    venues = [add_venue(ann, "Arena", 1), add_venue(ann, "Bowl", 3)]
    tour = add_tour(ann, "Steel", fleet_of(1))
    statuses = simulate(only: [], () => {
      tasks.map_index(2, i => book(ann, tour, venues[i], 10 + 4 * i).status())
    })

    expect statuses.sorted() == [201, 409]
  })
}

test "whatever fails, a confirmed show is kept with its holds, and a retry confirms it once" {
  with_server(() => {
    ann = sign_up("ann")
    (arena, tour) = (add_venue(ann, "Arena", 1), add_tour(ann, "Steel", fleet_of(1)))
    keyed = ann.with_header("idempotency-key", "k")
    reply = simulate(() => book(keyed, tour, arena, 10))
    shows = ann.get("/tours/{tour}/shows").int_at("shows.size")
    if reply.end is :status(201) { expect shows == 1 }
    expect free_in_june(ann, arena).int_at("free_days.size") == 30 - 5 * shows
    expect book(keyed, tour, arena, 10).status() == 201
    expect ann.get("/tours/{tour}/shows").int_at("shows.size") == 1
  })
}

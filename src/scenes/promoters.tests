// A venue's list of the promoters who may book it.
import json
import tasks
import server/scenarios
import ../main { with_old_members, with_server }
import ../samples { fleet_of }
import ./client {
  add_tour, add_venue, all_june, book, book_all, cancel, close, expect_refusal, free_in_june, haul,
  in_2027, june, post_login, promoters_of, restart, set_haul, set_promoters, show_json, sign_up,
}

with scenarios

test "a venue is open until its manager closes it, and only they read or change its list" {
  with_server(() => {
    (meg, ann, _) = (sign_up("meg"), sign_up("ann"), sign_up("bo"))
    arena = add_venue(meg, "Arena", 1)
    expect promoters_of(meg, arena).body.trim() == `{"open":true,"promoters":[]}`
    close(meg, arena, ["ann", "ann"])
    for refusal in [
      promoters_of(ann, arena),
      set_promoters(ann, arena, true, []),
      set_promoters(ann, arena, true, ["nobody"]),
      ann.post("/venues/{arena}/promoters", `{}`),
    ] {
      expect refusal.status() == 403 and refusal.text_at("error") == "not_manager"
    }

    expect set_promoters(meg, arena, false, ["bo", "nobody"]).status() == 400
    for partial in [`{"open":true}`, `{"promoters":[]}`] {
      expect meg.post("/venues/{arena}/promoters", partial).status() == 400
    }

    expect promoters_of(meg, "nowhere").status() == 404
    expect set_promoters(meg, "nowhere", true, []).status() == 404

    restart()
    expect promoters_of(meg, arena).body.trim() == `{"open":false,"promoters":["ann"]}`
    expect set_promoters(meg, arena, true, ["bo"]).status() == 204
    expect promoters_of(meg, arena).body.trim() == `{"open":true,"promoters":["bo"]}`
  })
}

test "a list's names are matched as at login, and read back in order" {
  names: List<Text> = ["zoé", "bo@example.com", "ann", "Cy Young"]
  with_old_members(names, () => {
    meg = sign_up("meg")
    arena = add_venue(meg, "Arena", 1)
    close(meg, arena, names + ["ANN"])
    expect promoters_of(meg, arena).json_at("promoters") == json.encode(names.reversed())

    for typed in [
      "ANN",
      " ann\t",
      "\u{a0}ann",
      "ZOE\u{301}",
      "zoe",
      "Bo@Example.com",
      "cy  young",
      "",
    ] {
      (login, listed) = (post_login("/login", typed), set_promoters(meg, arena, false, [typed]))
      expect listed.status() == if login.status() == 200 { 204 } else { 400 }
      if login.status() == 200 {
        expect promoters_of(meg, arena).text_at("promoters.0") == login.text_at("name")
      }
    }
  })
}

test "a list has at most 100 names" {
  with_server(() => {
    meg = sign_up("meg")
    arena = add_venue(meg, "Arena", 1)
    names = List.filled_by(100, i => "member{i}")
    for name in names { _ = sign_up(name) }
    close(meg, arena, names)
    for extra in ["meg", "member0"] {
      expect set_promoters(meg, arena, false, names + [extra]).status() == 400
    }

    expect promoters_of(meg, arena).json_at("promoters") == json.encode(names.sorted())
  })
}

test "only its manager and the listed members get shows or extra dates at a closed venue" {
  with_server(() => {
    (meg, ann, bo) = (sign_up("meg"), sign_up("ann"), sign_up("bo"))
    (arena, bowl) = (add_venue(meg, "Arena", 1), add_venue(meg, "Bowl", 2))
    bos = add_tour(bo, "Iron", fleet_of(1))
    close(meg, arena, ["ann", "ann"])
    restart()

    // The second isn't offered, the third has passed, and Bo plays the Bowl on the fourth.
    book_all(bo, bos, bowl, [25])
    for date in [june(10), in_2027(7, 10), in_2027(1, 10), june(25)] {
      expect_refusal(bo.post("/tours/{bos}/shows", show_json(arena, date)), "not_approved")
    }

    extra = bo.get("/tours/{bos}/extra-dates?{all_june}")
    expect extra.int_at("venues.size") == 1 and extra.text_at("venues.0.venue") == bowl
    expect bo.get("/tours/{bos}/extra-dates?{all_june}&venue={arena}").int_at("venues.size") == 0
    expect bo.get("/venues").contains(arena)
    expect free_in_june(bo, arena).int_at("free_days.size") == 30

    // While it's open, the list doesn't matter.
    promoter = each(ann, meg, bo)
    if promoter == bo {
      expect set_promoters(meg, arena, true, ["ann"]).status() == 204
    }

    tour = add_tour(promoter, "Steel", fleet_of(1))
    expect promoter.get("/tours/{tour}/extra-dates?{all_june}").int_at("venues.size") == 2
    book_all(promoter, tour, arena, [10])
  })
}

test "closing a venue leaves its shows and their held days, and only stops new ones" {
  with_server(() => {
    (meg, ann) = (sign_up("meg"), sign_up("ann"))
    (arena, bowl) = (add_venue(meg, "Arena", 1), add_venue(meg, "Bowl", 2))
    tour = add_tour(ann, "Steel", fleet_of(1))
    book_all(ann, tour, arena, [10, 25])
    (shows, holds) = ("/tours/{tour}/shows", "/venues/{arena}/holds?{all_june}")
    (confirmed, held) = (ann.get(shows).body, meg.get(holds).body)
    close(meg, arena, [])
    expect ann.get(shows).body == confirmed and meg.get(holds).body == held
    expect_refusal(book(ann, tour, arena, 11), "not_approved")

    book_all(ann, tour, bowl, [16])
    expect set_haul(ann, tour, haul(bowl, arena, 0, 0, 0)).status() == 204
    expect free_in_june(ann, arena).int_at("free_days.size") == 20
    expect cancel(ann, tour, 25).status() == 204
    expect free_in_june(ann, arena).int_at("free_days.size") == 25
    expect_refusal(book(ann, tour, arena, 25), "not_approved")
    expect set_promoters(meg, arena, true, []).status() == 204
    book_all(ann, tour, arena, [25])
  })
}

test "a show that races with the closing of its venue is confirmed before that, or not at all" {
  with_server(() => {
    (meg, ann) = (sign_up("meg"), sign_up("ann"))
    (arena, tour) = (add_venue(meg, "Arena", 1), add_tour(ann, "Steel", fleet_of(1)))
    replies = simulate(only: [], () => tasks.map_index(2, i => {
      if i == 0 { return book(ann, tour, arena, 10) }
      close(meg, arena, [])
      meg.get("/venues/{arena}/holds?{all_june}")
    }))

    holds = replies[1].int_at("holds.size")
    expect replies[0].status() == if holds == 1 { 201 } else { 409 }
    expect ann.get("/tours/{tour}/shows").int_at("shows.size") == holds
  })
}

// Finding more dates that a tour could play.
import json
import server/scenarios { TestClient }
import ../main { with_server }
import ../samples { fleet_of }
import ./client {
  add_tour, add_venue, all_june, book, cancel, june, log_in, post_venue, sign_up, wait_until,
  withdraw,
}

with scenarios

// Books each date that it can, and cancels it again.
fn bookable_in_june(promoter: TestClient, tour: Str, venue: Str) -> List<Text> {
  var confirmed = List<Text>()
  for date in 1..=30 {
    reply = book(promoter, tour, venue, date)
    if reply.status() == 409 { continue }
    confirmed.push(reply.text_at("date"))
    expect cancel(promoter, tour, date).status() == 204
  }

  confirmed
}

test "the extra dates are just those that can be booked" {
  with_server(() => {
    (meg, ann) = (sign_up("meg"), sign_up("ann"))
    (arena, bowl) = (add_venue(meg, "Arena", 1), add_venue(meg, "Bowl", 3))
    _ = add_venue(meg, "Too far", 170)
    expect withdraw(meg, bowl, "2027-06-26", "2027-06-26").status() == 204
    tour = add_tour(ann, "Steel", fleet_of(1))
    expect book(ann, tour, arena, 12).status() == 201

    path = "/tours/{tour}/extra-dates?{all_june}"
    expect ann.get(path).int_at("venues.size") == 2
    expect ann.get("{path}&venue=nowhere").status() == 400
    expect meg.get(path).status() == 404
    venue = each(arena, bowl)
    offered = ann.get("{path}&venue={venue}").json_at("venues.0.dates")
    confirmed = bookable_in_june(ann, tour, venue)

    // At the Bowl, they're June 4, 5 and 19 to 24.
    expect offered == json.encode(confirmed)
      and confirmed.size == if venue == bowl { 8 } else { 25 }
  })
}

test "extra dates leave out what it's too late for, and what another tour holds" {
  with_server(() => {
    (meg, bo) = (sign_up("meg"), sign_up("bo"))
    (arena, tour) = (add_venue(meg, "Arena", 1), add_tour(sign_up("ann"), "Steel", fleet_of(1)))
    expect book(bo, add_tour(bo, "Iron", fleet_of(1)), arena, 24).status() == 201

    // On June 12, the stage can set out on the 13th, and needs three days there before a show.
    wait_until(june(12))
    ann = log_in("ann")
    offered = ann.get("/tours/{tour}/extra-dates?{all_june}").json_at("venues.0.dates")
    expect offered == `["2027-06-17","2027-06-18","2027-06-19","2027-06-29"]`
    expect offered == json.encode(bookable_in_june(ann, tour, arena))
  })
}

test "extra dates come in pages of venues" {
  with_server(() => {
    (meg, ann) = (sign_up("meg"), sign_up("ann"))
    for _ in 0..100 { expect post_venue(meg, "Closed", 1).status() == 201 }
    arena = add_venue(ann, "Arena", 1)
    path = "/tours/{add_tour(ann, "Steel", fleet_of(1))}/extra-dates?{all_june}"
    first = ann.get(path)
    expect first.int_at("venues.size") == 0
    expect ann.get("{path}&cursor={first.text_at("next")}").text_at("venues.0.venue") == arena
  })
}

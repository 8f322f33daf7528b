// Adding venues, and offering and withdrawing their days.
import json
import server/scenarios { anonymous }
import ../main { with_server }
import ./client {
  add_venue, free_in_june, in_2027, log_in, offer, post_venue, restart, sign_up, wait_until,
  withdraw,
}

with scenarios

test "a venue needs a manager, a name and a place on the Earth" {
  with_server(() => {
    meg = sign_up("meg")
    expect post_venue(anonymous(), "Arena", 0).status() == 401
    expect post_venue(meg, " ", 0).status() == 400
    expect post_venue(meg, "Arena", 181).status() == 400
    expect post_venue(meg, "Arena", 180).text_at("name") == "Arena"
  })
}

test "a copy of a venue is accepted, and its manager's name tells it apart" {
  with_server(() => {
    (meg, ann) = (sign_up("meg"), sign_up("ann"))
    arena = post_venue(meg, "Arena", 1).text_at("id")
    _ = sign_up("Zoe")
    twin = post_venue(log_in("ZOE"), "Arena", 1)
    expect twin.status() == 201 and twin.text_at("manager") == "Zoe"
    if each(false, true) { restart() }

    listed = ann.get("/venues")
    expect listed.text_at("venues.0.id") == arena and listed.text_at("venues.0.manager") == "meg"
    expect listed.json_at("venues.1") == twin.body.trim()
  })
}

test "venues come in pages of 100" {
  with_server(() => {
    (meg, ann) = (sign_up("meg"), sign_up("ann"))
    var added = List<Text>()
    for i in 0..101 {
      added.push(post_venue(if i < 2 { meg } else { ann }, "Arena", 1).body.trim())
    }

    first = ann.get("/venues")
    expect first.json_at("venues") == "[{added[..100].join(",")}]"
    last = ann.get("/venues?cursor={first.text_at("next")}")
    expect last.body.trim() == "\{\"venues\":[{added[100]}]}"
    expect last.text_at("venues.0.manager") == "ann"
  })
}

test "a manager offers and withdraws days, which any member can see" {
  with_server(() => {
    (meg, bo) = (sign_up("meg"), sign_up("bo"))
    arena = post_venue(meg, "Arena", 0).text_at("id")
    expect bo.get("/venues").text_at("venues.0.id") == arena
    expect offer(meg, arena, "2027-05-30", "2027-06-04").status() == 204
    expect withdraw(meg, arena, "2027-06-02", "2027-06-03").status() == 204
    expect offer(bo, arena, "2027-06-10", "2027-06-10").status() == 403
    expect withdraw(bo, arena, "2027-06-01", "2027-06-01").status() == 403
    expect free_in_june(bo, arena).json_at("free_days") == `["2027-06-01","2027-06-04"]`
    expect free_in_june(bo, "nowhere").status() == 404
  })
}

test "a day that has passed isn't listed as free, but today is" {
  with_server(() => {
    (meg, ann) = (sign_up("meg"), sign_up("ann"))
    arena = add_venue(meg, "Arena", 1)
    expect offer(meg, arena, "2027-03-01", "2027-03-10").status() == 204
    (today, count) = each((1, 10), (5, 6), (10, 1), (11, 0), (21, 0))
    wait_until(in_2027(3, today))
    reply = ann.get("/venues/{arena}/free-days?from=2027-03-01&through=2027-03-31")
    left = List.filled_by(count, i => in_2027(3, today + i))
    expect reply.status() == 200
    expect reply.body.trim() == json.object().put("free_days", left).finish()
  })
}

// The members' names are alike, and one is an address, which the library treats differently.
type Lister = Int where 0 <= it < 4
const lister_names: List<Text> = ["meg", "Meg B", "meg@example.com", "MEG2"]

test "a venue's manager is the one member who can change its free days" (listers: [Lister; 4]) {
  with_server(() => {
    clients = lister_names.map(name => {
      _ = sign_up(name)
      log_in(name.upper_ascii())
    })

    created = listers.map(lister => post_venue(clients[lister], "Arena", 1))
    for i, client in clients {
      listed = client.get("/venues")
      for row, reply in created {
        expect listed.json_at("venues.{row}") == reply.body.trim()
        venue = listed.text_at("venues.{row}.id")
        status = if listed.text_at("venues.{row}.manager") == lister_names[i] { 204 } else { 403 }
        expect offer(client, venue, "2027-06-01", "2027-06-01").status() == status
        expect withdraw(client, venue, "2027-06-01", "2027-06-01").status() == status
      }
    }
  })
}

test "free days come in periods of up to a year, from today to five years ahead" {
  with_server(() => {
    meg = sign_up("meg")
    arena = post_venue(meg, "Arena", 0).text_at("id")
    expect offer(meg, arena, "2027-03-01", "2028-02-29").status() == 204
    expect offer(meg, arena, "2027-03-01", "2028-03-01").status() == 400
    expect offer(meg, arena, "2027-06-02", "2027-06-01").status() == 400
    expect offer(meg, arena, "2027-02-28", "2027-03-01").status() == 400
    expect offer(meg, arena, "2032-03-01", "2032-03-01").status() == 204
    expect offer(meg, arena, "9999-12-31", "9999-12-31").status() == 400
  })
}

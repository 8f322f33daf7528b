// That a member learns no more of someone else's tour or list than they may. The access test in
// main.tests has to exempt the calendars, which tours share, so these tests cover them.
import codec
import server/scenarios { Reply, TestClient }
import server/two_worlds
import ../fleet { Fleet }
import ../main { with_server }
import ../samples { fleet_of, site }
import ./client {
  add_tour, add_venue, all_june, at, book, book_all, cancel, free_in_june, haul, june, log_in,
  offer, on, post_routing, post_venue, promoters_of, routing, set_haul, set_promoters, sign_up,
  tour_json, try_routing, withdraw,
}

with scenarios

test "no route, even a new one, gives away that there's a tour" {
  set_time_limit(5m)

  // These routes need a venue, so they're left to the next tests.
  need_a_venue = ["POST /tours/:id/shows", "POST /tours/:id/hauls"]
  two_worlds.run(with_server, worlds => {
    (ann, bo) = (sign_up("ann"), sign_up("bo"))
    secret = tour_json("Steel", fleet_of(1))
    _ = worlds.secretly(owner: ann, outsiders: [bo], () => ann.post("/tours", secret))
  }, except: need_a_venue)
}

// two_worlds tries every word that it has seen as each `id`, `from` and `through` together, which
// doesn't finish once there's a calendar. So the other tests compare two servers themselves.

// Meg manages the Arena, and Ann the Bowl.
data Town { ann: TestClient, meg: TestClient, arena: Text, bowl: Text }

// Calls each route, on the secret tour and on one of the outsider's own, for every day of June.
fn Town.probe(self, outsider: TestClient, secret_tour: Str) -> List<Reply> {
  own_tour = add_tour(outsider, "Iron", fleet_of(2))
  var replies: List<Reply> = [
    outsider.post("/tours", tour_json("Steel", fleet_of(1))),
    post_venue(outsider, "Dome", 3),
    outsider.get("/tours"),
    outsider.get("/venues"),
  ]

  for venue in [@arena, @bowl] {
    replies.push(free_in_june(outsider, venue))
    replies.push(outsider.get("/venues/{venue}/holds?{all_june}"))
    for tour in [secret_tour, own_tour] {
      replies.push(set_haul(outsider, tour, haul("depot", venue, 2, 0, 0)))
      for page in ["shows", "itinerary", "hauls", "extra-dates"] {
        replies.push(outsider.get("/tours/{tour}/{page}?{all_june}"))
      }

      replies.push(outsider.get("/tours/{tour}/extra-dates?{all_june}&venue={venue}"))
      for date in 1..=30 {
        replies.push(book(outsider, tour, venue, date))
        replies.push(cancel(outsider, tour, date))
        changes = routing(add: [at(venue, date)])
        replies.push(try_routing(outsider, tour, changes))
        replies.push(post_routing(outsider, tour, changes))
        replies.push(post_routing(outsider, tour, routing(cancel: [on(date)])))
      }
    }

    for number in 1..=30 {
      date = "{june(number)}"
      replies.push(outsider.get("/venues/{venue}/holds?from={date}&through={date}"))
      replies.push(withdraw(outsider, venue, date, date))
      replies.push(offer(outsider, venue, date, date))
    }

    replies.push(promoters_of(outsider, venue))
    replies.push(set_promoters(outsider, venue, true, ["ann"]))
  }

  replies
}

// Ids are random, so this numbers them in the order in which they appear.
fn transcript(replies: [Reply]) -> List<Text> {
  var ids = List<Text>(), lines = List<Text>()
  for reply in replies {
    headers = reply.header_text.lines().filter(header => not header.starts_with("date:"))
    var line = "{reply.status()} {headers} {reply.body}"
    for word in line.split('"') {
      if word.size == 32 and codec.from_hex(word) is not none { _ = ids.push_unique(word) }
    }

    for number, id in ids { line = line.replace(id, "id {number}") }
    lines.push(line)
  }

  lines
}

// Starts a new server, and returns all that the outsider is told after `make_secret` has run. That
// returns the id of a tour to ask about.
fn told_to(outsider: Str, make_secret: fn(Town) -> Text) -> List<Text> {
  var told = List<Text>()
  with_server(() => {
    (ann, meg, _) = (sign_up("ann"), sign_up("meg"), sign_up("bo"))
    town = Town { ann, meg, arena: add_venue(meg, "Arena", 1), bowl: add_venue(ann, "Bowl", 2) }
    secret_tour = make_secret(town)
    told = transcript(town.probe(log_in(outsider), secret_tour))
  })

  told
}

fn first_difference(a: [Text], b: [Text]) -> (Text, Text)? {
  for i, line in a {
    if line != b[i] { return (line, b[i]) }
  }

  none
}

// It holds the Bowl from June 5 to 11, and the Arena from June 17 to 21.
fn Town.add_steel_tour(self) -> Text {
  tour = add_tour(@ann, "Steel", fleet_of(1))
  book_all(@ann, tour, @bowl, [8, 10])
  book_all(@ann, tour, @arena, [20])
  tour
}

test "a tour that has given its days back leaves no trace" {
  outsider = each("meg", "bo")
  told = told_to(outsider, town => {
    tour = town.add_steel_tour()
    for date in [8, 10, 20] { expect cancel(town.ann, tour, date).status() == 204 }

    tour
  })

  expect first_difference(told, told_to(outsider, _ => "0".repeat(32))) is none
}

test "another member learns nothing of a tour but the days that it holds" {
  // The same days are held by two tours, of two promoters, for shows on other dates.
  told = told_to("bo", town => {
    other = Fleet { ..fleet_of(3), build_days: 1, sound_setup_days: 0, dismantle_days: 3 }
    book_all(town.meg, add_tour(town.meg, "Zinc", other), town.bowl, [6, 7, 8])
    tour = add_tour(town.ann, "Brass", other)
    book_all(town.ann, tour, town.arena, [18])
    tour
  })

  expect first_difference(told, told_to("bo", town => town.add_steel_tour())) is none
}

test "a manager also learns its name and its shows at their own venue, but no more" {
  // With another fleet, a slow haul and a third night, the Arena gets a second stage.
  name = each("Steel", "Brass")
  told = told_to("meg", town => {
    other = Fleet { ..fleet_of(3), depot: site(9).place, build_days: 3, sound_setup_days: 0 }
    tour = add_tour(town.ann, name, other)
    expect set_haul(town.ann, tour, haul(town.bowl, town.arena, 9, 0, 0)).status() == 204
    book_all(town.ann, tour, town.bowl, [8, 9, 10])
    expect book(town.ann, tour, town.arena, 20).int_at("stage") == 2
    tour
  })

  difference = first_difference(told, told_to("meg", town => town.add_steel_tour()))
  if name == "Steel" {
    expect difference is none
  } else {
    expect difference?.0.contains(name) == true
  }
}

// Returns all that Bo is told while the Arena has this setting.
fn told_under(is_open: Bool, names: List<Text>) -> List<Text> {
  told_to("bo", town => {
    tour = town.add_steel_tour()
    expect set_promoters(town.meg, town.arena, is_open, names).status() == 204
    tour
  })
}

test "a member learns nothing of a venue's list but whether they may book" {
  (a, b) = if each(false, true) {
    (told_under(true, []), told_under(false, ["ann", "bo"]))
  } else {
    (told_under(false, []), told_under(false, ["ann", "meg"]))
  }

  expect first_difference(a, b) is none
}

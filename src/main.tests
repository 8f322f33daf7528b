// Starts the server for the scenes, and tests all of its routes at once. src/scenes has the tests
// of each subject.
import server/access_test { Customer }
import server/request_search
import server/scenarios { kill, start }
import server/verbs { Verbs }
import ./samples { fleet_of }
import ./scenes/client {
  add_tour, add_venue, all_june, at, book_all, cancel, free_in_june, haul, log_in, on, post_routing,
  routing, set_haul, set_promoters, sign_up, try_routing, withdraw,
}

with scenarios

pub fn with_server(scenario: fn()) { scenarios.run(main, scenario) }

// Signs members up under any name that the library allows, as the server once did.
fn serve_old_sign_ups() {
  with saved_state.Store = database.open() {
    http.serve("127.0.0.1", scenarios.port, http.Config {}, sign_in, http.coded_errors, router => {
      router.write("POST /join", (_: http.Anyone<http.NoLimit>, request: http.Request) => {
        members.sign_up_by_name(request, database)
      })
    }, store: database.upkeep())
  }
}

fn either_server() -> u8 {
  if Env.get("SERVER") != "old" { return main() }
  serve_old_sign_ups() catch _ { return 1 }
  0
}

// Starts the server on data that already has these members.
pub fn with_old_members(names: [Text], scenario: fn()) {
  scenarios.run(either_server, settings: ["SERVER=old"], () => {
    for name in names { _ = sign_up(name) }
    kill()
    start(["SERVER=new"])
    scenario()
  })
}

// ## Every route

fn set_up_customer(name: Str) -> Customer {
  (owner, spare) = (sign_up(name), log_in(name))
  venue = add_venue(owner, "{name} arena", 0)
  expect withdraw(owner, venue, "2027-06-30", "2027-06-30").status() == 204
  expect free_in_june(owner, venue).status() == 200
  for is_open in [false, true] {
    expect set_promoters(owner, venue, is_open, [name]).status() == 204
  }

  tour = add_tour(owner, "{name} tour", fleet_of(2))
  book_all(owner, tour, venue, [10, 12, 14, 20])
  expect cancel(owner, tour, 20).status() == 204
  expect owner.get("/venues/{venue}/holds?{all_june}").status() == 200
  expect owner.get("/tours/{tour}/extra-dates?{all_june}").status() == 200
  expect set_haul(owner, tour, haul("depot", venue, 2, 0, 0)).status() == 204
  changes = routing(
    cancel: [on(12), at(venue, 14)],
    add: [at(venue, 22)],
    hauls: [haul(venue, "depot", 3, 1, 1)],
    stages: 3,
  )

  expect try_routing(owner, tour, changes).status() == 200
  expect post_routing(owner, tour, changes).status() == 200
  Customer { people: [owner], leavers: [(spare, spare.new_request("POST", "/logout", ""))] }
}

test "each route keeps customers apart" {
  set_time_limit(5m)

  // Venues and their free days are there for every promoter to see, and to hold.
  access_test.run(with_server, set_up_customer, [
    :shared("GET /venues"),
    :shared("GET /venues/:id/free-days"),
    :shared_table("slots"),
    :shared_input("POST /venues/:id/promoters", ""),  // A list's item, which may name any member.
    :shared_input("POST /tours/:id/hauls", "from"),
    :shared_input("POST /tours/:id/hauls", "to"),
    :shared_reply("GET /tours/:id/extra-dates"),
    :shared_input("GET /tours/:id/extra-dates", "venue"),
    :shared_input("POST /tours/:id/shows", "venue"),
    :shared_input("POST /tours/:id/routing", "venue"),
    :shared_input("POST /tours/:id/routing", "from"),
    :shared_input("POST /tours/:id/routing", "to"),
    :shared_input("POST /tours/:id/routing/trial", "venue"),
    :shared_input("POST /tours/:id/routing/trial", "from"),
    :shared_input("POST /tours/:id/routing/trial", "to"),
  ])
}

test "no sequence of requests breaks a rule" (seed: request_search.Seed) {
  request_search.run(with_server, seed, set_up_customer)
}

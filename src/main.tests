// These tests run the real server on a simulated network, disk and clock. Each begins on
// 2027-03-01.
import server/access_test { Customer }
import server/request_search
import server/scenarios { Reply, TestClient, anonymous, as_user }

with scenarios

fn with_server(scenario: fn()) { scenarios.run(main, scenario) }

fn sign_up(name: Str) -> TestClient {
  as_user(name).with_login(anonymous().post("/join", "name={name}&password={name}+password", :form))
}

fn log_in(name: Str) -> TestClient {
  as_user(name)
    .with_login(anonymous().post("/login", "name={name}&password={name}+password", :form))
}

// ## Venues

// The tests' places are on the equator, where a degree is a little over 111 km.
fn post_venue(manager: TestClient, name: Str, longitude: Int) -> Reply {
  manager.post(
    "/venues",
    "\{\"name\":\"{name}\",\"place\":\{\"latitude\":0,\"longitude\":{longitude}}}",
  )
}

test "a venue needs a manager, a name and a place on the Earth" {
  with_server(() => {
    meg = sign_up("meg")
    expect post_venue(anonymous(), "Arena", 0).status() == 401
    expect post_venue(meg, " ", 0).status() == 400
    expect post_venue(meg, "Arena", 181).status() == 400
    expect post_venue(meg, "Arena", 180).text_at("name") == "Arena"
  })
}

// ## Every route

fn set_up_customer(name: Str) -> Customer {
  (owner, spare) = (sign_up(name), log_in(name))
  Customer { people: [owner], leavers: [(spare, spare.new_request("POST", "/logout", ""))] }
}

test "each route keeps customers apart" {
  set_time_limit(5m)
  access_test.run(with_server, set_up_customer)
}

test "no sequence of requests breaks a rule" (seed: request_search.Seed) {
  request_search.run(with_server, seed, set_up_customer)
}

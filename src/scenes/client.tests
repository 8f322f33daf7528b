// The requests that the scenes share. A scene runs the real server on a simulated network, disk and
// clock, and begins on 2027-03-01. Its shows are in June, so a plain number is a day of that month.
import json
import time { Date }
import server/scenarios { Reply, TestClient, anonymous, as_user, kill, start, wait }
import ../fleet { Fleet }

// ## Dates and restarts

pub fn in_2027(month: Int, day: Int) -> Date { Date.of(2027, month, day) else panic("it's a date") }

pub fn june(day: Int) -> Date { in_2027(6, day) }

pub const all_june = "from=2027-06-01&through=2027-06-30"

// Lets whole days pass. After a long wait, members have to log in again.
pub fn wait_until(date: Date) {
  wait(24h * (date.day_number() - time.date(Clock.now()).day_number()))
}

pub fn restart() {
  kill()
  start([])
}

// ## Members

// `path` is "/join" or "/login". Every member has the same password.
pub fn post_login(path: Str, name: Str) -> Reply {
  anonymous()
    .post(path, json.object().put("name", name).put("password", "a long password").finish())
}

pub fn sign_up(name: Str) -> TestClient {
  reply = post_login("/join", name)
  expect reply.status() == 200
  as_user(name).with_login(reply)
}

pub fn log_in(name: Str) -> TestClient { as_user(name).with_login(post_login("/login", name)) }

// ## Venues

// The tests' places are on the equator, where a degree is a little over 111 km.
pub fn post_venue(manager: TestClient, name: Str, longitude: Int) -> Reply {
  manager.post(
    "/venues",
    "\{\"name\":\"{name}\",\"place\":\{\"latitude\":0,\"longitude\":{longitude}}}",
  )
}

// Adds a venue that's free for all of June.
pub fn add_venue(manager: TestClient, name: Str, longitude: Int) -> Text {
  venue = post_venue(manager, name, longitude).text_at("id")
  expect offer(manager, venue, "2027-06-01", "2027-06-30").status() == 204
  venue
}

pub fn offer(manager: TestClient, venue: Str, from: Str, through: Str) -> Reply {
  period = json.object().put("from", from).put("through", through).finish()
  manager.post("/venues/{venue}/free-days", period)
}

pub fn withdraw(manager: TestClient, venue: Str, from: Str, through: Str) -> Reply {
  manager.delete("/venues/{venue}/free-days?from={from}&through={through}")
}

pub fn free_in_june(client: TestClient, venue: Str) -> Reply {
  client.get("/venues/{venue}/free-days?{all_june}")
}

pub fn set_promoters(manager: TestClient, venue: Str, is_open: Bool, names: List<Text>) -> Reply {
  setting = json.object().put("open", is_open).put("promoters", names)
  manager.post("/venues/{venue}/promoters", setting.finish())
}

// Closes the venue to all but these members.
pub fn close(manager: TestClient, venue: Str, except: List<Text>) {
  expect set_promoters(manager, venue, false, except).status() == 204
}

pub fn promoters_of(manager: TestClient, venue: Str) -> Reply {
  manager.get("/venues/{venue}/promoters")
}

// ## Tours and shows

pub fn tour_json(name: Str, fleet: Fleet) -> Text {
  json.object().put("name", name).put("fleet", fleet).finish()
}

pub fn add_tour(promoter: TestClient, name: Str, fleet: Fleet) -> Text {
  promoter.post("/tours", tour_json(name, fleet)).text_at("id")
}

pub fn show_json(venue: Str, date: Date) -> Text {
  json.object().put("venue", venue).put("date", date).finish()
}

pub fn book(promoter: TestClient, tour: Str, venue: Str, day_in_june: Int) -> Reply {
  promoter.post("/tours/{tour}/shows", show_json(venue, june(day_in_june)))
}

// Books these shows, and expects each to be confirmed.
pub fn book_all(promoter: TestClient, tour: Str, venue: Str, days_in_june: [Int]) {
  for date in days_in_june { expect book(promoter, tour, venue, date).status() == 201 }
}

pub fn cancel(promoter: TestClient, tour: Str, day_in_june: Int) -> Reply {
  promoter.delete("/tours/{tour}/shows/{june(day_in_june)}")
}

pub fn expect_refusal(reply: Reply, error: Str) {
  expect reply.status() == 409 and reply.text_at("error") == error
}

// ## Hauls and routings

// A haul as JSON, with each convoy's days.
pub fn haul(from: Str, to: Str, stage: Int, sound: Int, band: Int) -> Text {
  days = json.object().put("stage", stage).put("sound", sound).put("band", band)
  json.object().put("from", from).put("to", to).object("days", days).finish()
}

pub fn set_haul(promoter: TestClient, tour: Str, body: Str) -> Reply {
  promoter.post("/tours/{tour}/hauls", body)
}

// A routing as JSON, with just the parts that are given. Its entries come from `on`, `at` and
// `haul`.
pub fn routing(
  cancel: [Text] = [],
  add: [Text] = [],
  hauls: [Text] = [],
  stages: Int? = none,
) -> Text {
  var parts = List<Text>()
  for (name, entries) in [("cancel", cancel), ("add", add), ("hauls", hauls)] {
    if not entries.is_empty() { parts.push("\"{name}\":[{entries.join(",")}]") }
  }

  if stages is some(count) { parts.push("\"stages\":{count}") }
  "\{{parts.join(",")}}"
}

// A bare date to cancel.
pub fn on(day_in_june: Int) -> Text { json.encode(june(day_in_june)) }

// A show to add, or to cancel by its venue.
pub fn at(venue: Str, day_in_june: Int) -> Text { show_json(venue, june(day_in_june)) }

pub fn try_routing(promoter: TestClient, tour: Str, body: Str) -> Reply {
  promoter.post("/tours/{tour}/routing/trial", body)
}

pub fn post_routing(promoter: TestClient, tour: Str, body: Str) -> Reply {
  promoter.post("/tours/{tour}/routing", body)
}

// The tour and the venues that most scenes begin with.
import time { Date }
import server/scenarios { Reply, TestClient }
import ../fleet { Fleet, SetupDays, StageCount }
import ../samples { fleet_of }
import ./client {
  add_tour, add_venue, book_all, expect_refusal, free_in_june, june, log_in, post_routing, sign_up,
  try_routing, wait_until,
}

// Meg manages the Arena, the Bowl and the Park, which are 1, 2 and 3 degrees from the depot, and
// free for all of June. Ann promotes the tour.
pub data Season {
  ann: TestClient,
  meg: TestClient,
  tour: Text,
  arena: Text,
  bowl: Text,
  park: Text,
}

// The tour has these shows at the Arena and the Bowl.
pub fn Season.new(
  at_arena: [Int] = [],
  at_bowl: [Int] = [],
  stages: StageCount = 1,
  sound_setup_days: SetupDays = 1,
) -> Season {
  (meg, ann) = (sign_up("meg"), sign_up("ann"))
  (arena, bowl) = (add_venue(meg, "Arena", 1), add_venue(meg, "Bowl", 2))
  tour = add_tour(ann, "Steel", Fleet { ..fleet_of(stages), sound_setup_days })
  book_all(ann, tour, arena, at_arena)
  book_all(ann, tour, bowl, at_bowl)
  Season { ann, meg, tour, arena, bowl, park: add_venue(meg, "Park", 3) }
}

// Waits, and logs both members in again.
pub fn Season.wait_until(edit self, date: Date) {
  wait_until(date)
  (@ann, @meg) = (log_in("ann"), log_in("meg"))
}

// ## Reading the tour

// Puts the venues' names for their ids, and leaves out the quotes, the year and the month.
pub fn Season.plain(self, text: Str) -> Text {
  named = text.replace(@arena, "Arena").replace(@bowl, "Bowl").replace(@park, "Park")
  named.replace("2027-06-", "").replace("\"", "").trim()
}

pub fn Season.page(self, name: Str) -> Reply { @ann.get("/tours/{@tour}/{name}") }

// Each show's venue, date, stage and held days, as in "Arena 10 1 07 11".
pub fn Season.shows(self) -> List<Text> {
  reply = @page("shows")
  List.filled_by(reply.int_at("shows.size"), i => {
    fields = ["venue", "date", "stage", "held_from", "held_through"]
    fields.map(field => @plain(reply.json_at("shows.{i}.{field}"))).join(" ")
  })
}

// A visit's trip, as in "depot Bowl 08 10". `visit` is its path in the itinerary.
pub fn Season.trip(self, visit: Str) -> Text {
  reply = @page("itinerary")
  fields = ["from", "venue", "sets_out", "arrives"]
  fields.map(field => @plain(reply.json_at("{visit}.{field}"))).join(" ")
}

// The days in June that aren't free.
pub fn Season.held(self, venue: Str) -> List<Int> {
  free = free_in_june(@ann, venue)
  List.filled_by(30, i => i + 1).filter(date => not free.contains("{june(date)}"))
}

// All that a routing could change.
pub fn Season.saved(self) -> List<Text> {
  pages = [@ann.get("/tours"), @page("shows"), @page("itinerary"), @page("hauls")]
  pages.map(page => page.body) + [@arena, @bowl, @park].map(venue => free_in_june(@ann, venue).body)
}

// ## Routings

// Tries a routing, and expects that to change nothing.
pub fn Season.trial(self, body: Str) -> Reply {
  before = @saved()
  reply = try_routing(@ann, @tour, body)
  expect @saved() == before
  reply
}

// Expects a trial to have just these problems, and confirming it to get the first and do nothing.
pub fn Season.expect_problems(self, body: Str, problems: [Str], stages_needed: Int?) {
  reply = @trial(body)
  needed = stages_needed.map(count => ",stages_needed:{count}") else ""
  listed = problems.map(problem => "\{error:{problem}}").join(",")
  expect reply.status() == 200
  expect @plain(reply.body) == "\{playable:false,problems:[{listed}]{needed}}"
  before = @saved()
  expect_refusal(post_routing(@ann, @tour, body), problems[0].cut(',').0)
  expect @saved() == before
}

// Tries a routing and then confirms it, and expects the tour to be as the trial said.
pub fn Season.reroute(self, body: Str, stages_needed: Int) {
  trial = @trial(body)
  expect trial.json_at("playable") == "true" and trial.json_at("problems") == "[]"
  expect trial.int_at("stages_needed") == stages_needed
  confirmed = post_routing(@ann, @tour, body)
  expect confirmed.status() == 200 and confirmed.json_at("shows") == trial.json_at("shows")
  expect @page("shows").body == confirmed.body
  expect @page("itinerary").body.trim() == trial.json_at("itinerary")
}

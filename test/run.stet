// Runs the largest tours, routings and lists through the built server, on real sockets and files,
// and logs how long they take. PROGRAM is the server's path, and URL is its address.
import exec
import json { Json }
import settings
import time { Date }
import unix
import web

data Joined is Json { token: Text }
data Added is Json { id: Text }
data Confirmed is Json { stage: Int }

const venue_count = 46  // That's enough for 1,000 hauls.
const max_shows = 500
const max_hauls = 1_000
const max_names = 100
const max_entries = 200
const max_venues = 100  // for one manager, and on one page

data Show is Json { venue: Text, date: Date }
data HaulDays is Json { stage: Int = 1, sound: Int = 0, band: Int = 0 }
data Haul is Json { from: Text, to: Text, days: HaulDays = HaulDays {} }
data Routing is Json { cancel: List<Show>, add: List<Show>, hauls: List<Haul>, stages: Int? = none }

// Starts the server, and waits until it says that it's ready.
fn start() -> exec.Child {
  program = settings.program("PROGRAM") else panic("PROGRAM isn't set")
  options = exec.Start { output: :pipe, error: :inherit, overrides: exec.any_environment() }
  :started(server) = exec.start(program, options) else panic("the server didn't start")
  if Exec.stream(server, :output)?.next() is none { panic("the server didn't start") }
  server
}

fn later(date: Date, days: Int) -> Date { date.plus_days(days) else panic("it's a date") }

fn after(days: Int) -> Date { later(time.date(Clock.now()), days) }

fn post(api: web.Client, path: Url, body: Str) {
  _ = api.post(path, :bytes("application/json", body))
}

// Reads a path, logs how long that took, and expects a list of this size under `field`.
fn read_list(api: web.Client, path: Url, field: Str, size: Int) {
  began = Clock.monotonic()
  found = json.parse(api.get(path).body).at(field).items().count()
  Log.line("{found} {field} in {Clock.monotonic() - began}")
  if found != size { panic("a list has the wrong size") }
}

// Adds a venue that's free for five years.
fn add_venue(api: web.Client, number: Int) -> Text {
  place = json.object().put("latitude", 50).put("longitude", F64(number) / 10.0)
  venue = json.object().put("name", "Stadium {number}").object("place", place)
  id = api.post_json<Added>("/venues", venue.finish()).id
  for year in 0..5 {
    period =
      json.object().put("from", after(1 + 365 * year)).put("through", after(365 + 365 * year))
    post(api, "/venues/{id}/free-days", period.finish())
  }

  id
}

// Adds a tour with 12 stages, and these days of work.
fn add_tour(api: web.Client, name: Str, build: Int, setup: Int, dismantle: Int) -> Text {
  fleet = json
    .object()
    .object("depot", json.object().put("latitude", 50).put("longitude", 0))
    .put("stages", 12)
    .put("build_days", build)
    .put("sound_setup_days", setup)
    .put("dismantle_days", dismantle)
    .object("km_per_day", json.object().put("stage", 500).put("sound", 700).put("band", 5_000))

  api.post_json<Added>("/tours", json.object().put("name", name).object("fleet", fleet).finish()).id
}

// Closes the venues to all but the longest list of the longest names.
fn close(api: web.Client, venues: [Text]) {
  names = List.filled_by(max_names, i => "{i}".pad_end(64, 'x'))
  for name in names {
    post(api, "/join", json.object().put("name", name).put("password", "a long password").finish())
  }

  setting = json.object().put("open", false).put("promoters", names).finish()
  for venue in venues { post(api, "/venues/{venue}/promoters", setting) }
}

fn hauls_between(venues: [Text], count: Size) -> List<Haul> {
  var hauls = List<Haul>()
  for i, to in venues {
    for from in venues[..i] { hauls.push(Haul { from, to }) }
  }

  hauls.truncate(count)
  hauls
}

// Tries a routing and confirms it, and expects the tour to have this many shows.
fn reroute(api: web.Client, tour: Str, routing: Routing, size: Int) {
  body = json.pretty(json.encode(routing)).replace("  ", "    ")
  paths: List<Url> = ["/tours/{tour}/routing/trial", "/tours/{tour}/routing"]
  for path in paths {
    began = Clock.monotonic()
    found =
      json.parse(api.post(path, :bytes("application/json", body)).body).at("shows").items().count()
    Log.line("a routing of {body.size} bytes left {found} shows in {Clock.monotonic() - began}")
    if found != size { panic("a routing left the wrong number of shows") }
  }
}

// ## The checks, in the order in which `main` runs them

// A tour with as many shows and hauls as there can be.
data FullTour { id: Text, venues: List<Text>, shows: List<Show> }

// Books it a haul and a show at a time, at closed venues.
fn book_full_tour(api: web.Client) -> FullTour {
  var venues = List<Text>()
  for number in 0..venue_count { venues.push(add_venue(api, number)) }
  close(api, venues)

  // With a show every three days, this keeps eleven of the stages busy.
  id = add_tour(api, "Largest", build: 20, setup: 0, dismantle: 10)
  for haul in hauls_between(venues, max_hauls) { post(api, "/tours/{id}/hauls", json.encode(haul)) }

  (began, first_show) = (Clock.monotonic(), after(30))
  shows = List.filled_by(max_shows, i => {
    Show { venue: venues[i % venue_count], date: later(first_show, 3 * i) }
  })

  for show in shows { post(api, "/tours/{id}/shows", json.encode(show)) }
  Log.line("confirmed {max_shows} shows in {Clock.monotonic() - began}")
  FullTour { id, venues, shows }
}

fn FullTour.read_back(self, api: web.Client) {
  read_list(api, "/tours/{@id}/shows", "shows", max_shows)
  read_list(api, "/tours/{@id}/itinerary", "band", max_shows)
  read_list(api, "/tours/{@id}/hauls", "hauls", max_hauls)
  read_list(api, "/venues/{@venues[0]}/promoters", "promoters", max_names)
  read_list(api, "/venues/{@venues[0]}/holds?from={after(1)}&through={after(366)}", "holds", 3)
}

// Moves every other one of the last 400 shows on by a day.
fn FullTour.move_shows(self, api: web.Client, hauls: [Haul]) {
  cancel = List.filled_by(max_entries, i => @shows[max_shows - 2 * max_entries + 2 * i])
  add = cancel.map(show => Show { ..show, date: later(show.date, 1) })
  reroute(api, @id, Routing { cancel, add, hauls: copy hauls }, max_shows)
}

fn FullTour.find_extra_dates(self, api: web.Client) {
  // A full tour has no extra dates, so this makes room for one.
  _ = api.request("/tours/{@id}/shows/{@shows[0].date}", web.Request { method: "DELETE" })
  read_list(api, "/tours/{@id}/extra-dates?from={after(1)}&through={after(366)}", "venues", 3)
}

// Moves as many held days as a routing can, from ten new venues to ten others.
fn move_slowest_tour(api: web.Client, hauls: [Haul]) {
  // Each of its shows holds its venue for 68 days.
  tour = add_tour(api, "Slowest", build: 30, setup: 7, dismantle: 30)
  first_show = after(45)
  var cancel = List<Show>()
  for _ in 0..2 {
    var venues = List<Text>()
    for _ in 0..10 { venues.push(add_venue(api, 0)) }
    add = List.filled_by(max_entries, i => {
      Show { venue: venues[i % 10], date: later(first_show, 8 * i) }
    })

    reroute(api, tour, Routing { cancel, add, hauls: copy hauls }, max_entries)
    cancel = add
  }
}

// Gives back a stage that has all but one of a full tour's shows, and ten idle ones.
fn give_back_stages(api: web.Client, hauls: [Haul]) {
  // Each of its shows holds its venue for 3 days.
  tour = add_tour(api, "Quickest", build: 1, setup: 0, dismantle: 1)
  (opening, residency) = (add_venue(api, 0), add_venue(api, 1))
  first = Show { venue: opening, date: after(28) }
  post(api, "/tours/{tour}/shows", json.encode(first))
  for i in 0..max_shows - 1 {
    show = json.encode(Show { venue: residency, date: after(30 + 3 * i) })
    if api.post_json<Confirmed>("/tours/{tour}/shows", show).stage != 2 {
      panic("the second stage should have the residency")
    }
  }

  routing = Routing { cancel: [first], add: [], hauls: copy hauls, stages: 1 }
  reroute(api, tour, routing, max_shows - 1)
  read_list(api, "/tours/{tour}/itinerary", "stages", 1)
}

// Reads a full page of venues, and the longest period's free days.
fn list_full_pages(api: web.Client) {
  venue = add_venue(api, 0)
  read_list(api, "/venues/{venue}/free-days?from={after(2)}&through={after(367)}", "free_days", 366)
  listed = json.parse(api.get("/venues").body).at("venues").items().count()
  for _ in listed..max_venues { _ = add_venue(api, 0) }
  read_list(api, "/venues", "venues", max_venues)
}

fn main() {
  url = settings.url("URL") else panic("URL isn't set")
  var api = web.Client { site: web.site(url), timeout: 60s }, server = start()
  token = api.post_json<Joined>("/join", `{"name": "ann", "password": "a long password"}`).token
  api.auth = web.bearer_from_secret(copy token, url)

  tour = book_full_tour(api)

  // The shows are really on the disk.
  _ = exec.stop(server, :kill, 0s)
  server = start()
  tour.read_back(api)

  // Each routing has as many hauls as it may.
  hauls = hauls_between(tour.venues, max_entries)
  tour.move_shows(api, hauls)
  tour.find_extra_dates(api)
  move_slowest_tour(api, hauls)
  give_back_stages(api, hauls)
  list_full_pages(api)

  // On Windows, :term is a kill.
  stopped = exec.stop(server, :term, 10s)
  if stopped is not :exited(0) and Process.system() is not :windows {
    panic("the server didn't stop cleanly")
  }
}

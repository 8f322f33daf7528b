// The convoys' itineraries, and which of their trips are only estimated.
import json
import server/scenarios
import ../main { with_server }
import ../samples { fleet_of }
import ./client {
  add_tour, add_venue, book, book_all, haul, in_2027, routing, set_haul, sign_up, try_routing,
}
import ./season { Season }

with scenarios

test "each convoy's itinerary has its hauls, its work and its shows" {
  with_server(() => {
    ann = sign_up("ann")
    (arena, bowl) = (add_venue(ann, "Arena", 1), add_venue(ann, "Bowl", 4))
    tour = add_tour(ann, "Steel", fleet_of(2))
    expect book(ann, tour, bowl, 20).status() == 201
    book_all(ann, tour, arena, [11, 10])
    reply = ann.get("/tours/{tour}/itinerary")

    // The first stage was already going to the Bowl, so the second takes the Arena.
    expect reply.json_at("stages.1.visits").replace(arena, "A")
      == [
        `[{"from":"depot","venue":"A","venue_name":"Arena","km":112,"estimated":true,`,
        `"sets_out":"2027-06-06","arrives":"2027-06-07",`,
        `"build":{"from":"2027-06-07","through":"2027-06-08"},"shows":["2027-06-10","2027-06-11"],`,
        `"dismantle":{"from":"2027-06-12","through":"2027-06-12"}}]`,
      ].join("")

    expect reply.text_at("stages.0.visits.0.sets_out") == "2027-06-13"
    expect reply.json_at("sound.1").replace(arena, "A").replace(bowl, "B")
      == [
        `{"from":"A","venue":"B","venue_name":"Bowl","km":334,"estimated":true,`,
        `"sets_out":"2027-06-17","arrives":"2027-06-19",`,
        `"build":{"from":"2027-06-19","through":"2027-06-19"},"shows":["2027-06-20"]}`,
      ].join("")

    expect reply.json_at("band.2").replace(arena, "A").replace(bowl, "B")
      == [
        `{"from":"A","venue":"B","venue_name":"Bowl","km":334,"estimated":true,`,
        `"sets_out":"2027-06-19","arrives":"2027-06-20","shows":["2027-06-20"]}`,
      ].join("")
  })
}

test "with no days of setting up, the sound is never built, and makes a visit for each night" {
  with_server(() => {
    season = Season([10, 11], sound_setup_days: 0)
    reply = season.page("itinerary")
    expect season.plain(reply.json_at("stages.0.visits"))
      == [
        "[\{from:depot,venue:Arena,venue_name:Arena,km:112,estimated:true,sets_out:07,arrives:08,",
        "build:\{from:08,through:09},shows:[10,11],dismantle:\{from:12,through:12}}]",
      ].join("")

    expect season.plain(reply.json_at("sound"))
      == [
        "[\{from:depot,venue:Arena,venue_name:Arena,km:112,estimated:true,",
        "sets_out:09,arrives:10,shows:[10]},",
        "\{from:Arena,venue:Arena,venue_name:Arena,km:0,estimated:false,",
        "sets_out:11,arrives:11,shows:[11]}]",
      ].join("")
  })
}

// ## Estimates

// Expects each convoy of a tour with one stage to have these for its visits' `estimated`.
fn expect_estimated(itinerary: Str, expected: [Bool]) {
  doc = json.parse(itinerary)
  for visits in [doc.at("stages").item(0).at("visits"), doc.at("sound"), doc.at("band")] {
    expect visits.items().map(visit => visit.at("estimated").bool()) == expected
  }
}

test "a trip is estimated until its haul has the promoter's days, or a trial's" {
  with_server(() => {
    season = Season([10], [16])
    Season { ann, tour, arena, bowl, .. } = season
    expect_estimated(season.page("itinerary").body, [true, true])
    expect set_haul(ann, tour, haul(bowl, arena, 1, 1, 1)).status() == 204
    expect_estimated(season.page("itinerary").body, [true, false])
    trial = season.trial(routing(hauls: [haul("depot", arena, 1, 1, 1)]))
    expect_estimated(trial.json_at("itinerary"), [false, false])
    expect_estimated(season.page("itinerary").body, [true, false])
  })
}

test "a convoy that stays where it is has nothing to estimate" {
  with_server(() => expect_estimated(Season([10, 20]).page("itinerary").body, [true, false]))
}

// The depot, the Arena, the Bowl, and another venue in the Arena's place.
type End = Int where 0 <= it < 4

// Expects a visit to be estimated unless it goes nowhere, or its ends are among those `checked`.
fn expect_guesses_marked(itinerary: Str, checked: [Set<Text>]) {
  doc = json.parse(itinerary)
  stages = doc.at("stages").items().map(stage => stage.at("visits"))
  for visits in stages + [doc.at("sound"), doc.at("band")] {
    for visit in visits.items() {
      ends = Set.of([visit.at("from").text(), visit.at("venue").text()])
      expect visit.at("estimated").bool() == (ends.size == 2 and not checked.has(ends))
    }
  }
}

test "just the trips with no days of the promoter's own are estimated, finished or not" (
  route: [End; 3],
  roads: [(End, End); 3],
  is_over: Bool,
) {
  with_server(() => {
    var season = Season(stages: 2)
    ends: List<Text> = ["depot", season.arena, season.bowl, add_venue(season.meg, "Annex", 1)]
    for i, end in route {
      if end != 0 { book_all(season.ann, season.tour, ends[end], [7 + 9 * i]) }
    }

    if is_over { season.wait_until(in_2027(7, 1)) }

    var checked = List<Set<Text>>()
    for (from, to) in roads.filter(((from, to)) => from != to) {
      expect_guesses_marked(season.page("itinerary").body, checked)
      given = haul(ends[from], ends[to], 2, 1, 1)
      checked.push(Set.of([ends[from], ends[to]]))
      trial = try_routing(season.ann, season.tour, routing(hauls: [given]))
      expect_guesses_marked(trial.json_at("itinerary"), checked)
      expect set_haul(season.ann, season.tour, given).status() == 204
    }

    expect_guesses_marked(season.page("itinerary").body, checked)
  })
}

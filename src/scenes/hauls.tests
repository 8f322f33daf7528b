// A promoter's own days for a haul.
import json
import server/scenarios
import ../main { with_server }
import ../samples { fleet_of }
import ./client {
  add_tour, add_venue, book, book_all, cancel, expect_refusal, haul, june, restart, routing,
  set_haul, sign_up, wait_until,
}
import ./season { Season }

with scenarios

test "a promoter's own travel times count, but can't strand a confirmed show" {
  with_server(() => {
    ann = sign_up("ann")
    (arena, bowl) = (add_venue(ann, "Arena", 1), add_venue(ann, "Bowl", 2))
    tour = add_tour(ann, "Steel", fleet_of(1))
    expect book(ann, tour, arena, 10).status() == 201
    for end in [arena, "nowhere"] {
      expect set_haul(ann, tour, haul(arena, end, 5, 0, 0)).status() == 400
    }

    expect set_haul(ann, tour, haul(bowl, arena, 5, 0, 0)).status() == 204
    expect set_haul(ann, tour, haul("depot", arena, 3, 0, 0)).status() == 204

    restart()
    expect_refusal(book(ann, tour, bowl, 19), "no_stage")
    expect book(ann, tour, bowl, 20).status() == 201
    expect_refusal(set_haul(ann, tour, haul(arena, bowl, 6, 0, 0)), "no_stage")
    expect ann.get("/tours/{tour}/hauls").int_at("hauls.0.days.stage") == 5
    expect ann.get("/tours/{tour}/itinerary").text_at("stages.0.visits.0.sets_out") == "2027-06-04"
  })
}

// In the next tests, one stage plays the Arena on June 10 and the Bowl on June 16. So the stage
// sets out for the Bowl on June 12, the sound on June 14 and the band on June 15, each for a day.

test "a haul that has been driven can be corrected, and the return trip takes the new time" {
  with_server(() => {
    var season = Season([10], [16])
    season.wait_until(june(16))
    Season { ann, tour, arena, bowl, .. } = season
    driven = season.page("itinerary").body
    expect set_haul(ann, tour, haul(arena, bowl, 4, 1, 1)).status() == 204
    to_bowl = `"Bowl","km":112,"estimated":`
    expect season.page("itinerary").body == driven.replace("{to_bowl}true", "{to_bowl}false")
    extra = season.page("extra-dates?from=2027-06-17&through=2027-06-30&venue={arena}")
    expect extra.json_at("venues.0.dates") == json.encode(List.filled_by(5, i => june(25 + i)))
    for date in [22, 24] { expect_refusal(book(ann, tour, arena, date), "no_stage") }

    back = book(ann, tour, arena, 25)
    expect back.text_at("held_from") == "2027-06-22"
      and back.text_at("held_through") == "2027-06-26"
    expect season.trip("stages.0.visits.2") == "Bowl Arena 18 22"

    planned = season.page("itinerary").body
    restart()
    expect season.page("itinerary").body == planned
    expect set_haul(ann, tour, haul(bowl, arena, 2, 1, 1)).status() == 204
    expect season.trip("stages.0.visits.2") == "Bowl Arena 20 22"
    expect season.trip("stages.0.visits.1") == "Arena Bowl 12 13"
  })
}

test "a convoy's days for a haul can't change while it's on that road, but can once it arrives" {
  with_server(() => {
    var season = Season([10], [16])
    season.wait_until(june(12))
    Season { ann, tour, arena, bowl, .. } = season
    expect_refusal(set_haul(ann, tour, haul(arena, bowl, 4, 1, 1)), "too_late")
    expect season.trip("band.1") == "Arena Bowl 15 16"
    wait_until(june(13))
    expect set_haul(ann, tour, haul(arena, bowl, 4, 1, 2)).status() == 204
    expect season.trip("stages.0.visits.1") == "Arena Bowl 12 13"
    expect season.trip("band.1") == "Arena Bowl 14 16"
  })
}

test "a return show has to be canceled before a time that would strand it is accepted" {
  with_server(() => {
    var season = Season([10], [16])
    season.wait_until(june(1))
    book_all(season.ann, season.tour, season.arena, [22])
    season.wait_until(june(16))
    Season { ann, tour, arena, bowl, .. } = season
    (hauls, planned) = (season.page("hauls").body, season.page("itinerary").body)
    expect_refusal(set_haul(ann, tour, haul(arena, bowl, 4, 1, 1)), "no_stage")
    expect season.page("hauls").body == hauls and season.page("itinerary").body == planned
    expect cancel(ann, tour, 22).status() == 204
    expect set_haul(ann, tour, haul(arena, bowl, 4, 1, 1)).status() == 204
  })
}

test "while a stranded show blocks a haul's new days, later shows are judged by the old ones" {
  with_server(() => {
    var season = Season([10], [16])
    season.wait_until(june(12))
    Season { ann, tour, arena, bowl, .. } = season
    slow = haul(arena, bowl, 1, 6, 1)
    expect_refusal(set_haul(ann, tour, slow), "sound_cannot_arrive")
    book_all(ann, tour, arena, [22])
    season.expect_problems(
      routing(hauls: [slow]),
      problems: [
        "sound_cannot_arrive,date:16,venue:Bowl,days_short:4",
        "sound_cannot_arrive,date:22,venue:Arena,days_short:2",
      ],
      stages_needed: 1,
    )

    expect cancel(ann, tour, 22).status() == 204
    wait_until(june(14))
    expect_refusal(set_haul(ann, tour, slow), "too_late")
    wait_until(june(15))
    expect set_haul(ann, tour, slow).status() == 204
    expect_refusal(book(ann, tour, arena, 23), "sound_cannot_arrive")
    book_all(ann, tour, arena, [24])
  })
}

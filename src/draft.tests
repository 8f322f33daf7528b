import ./samples { fleet_of, show, site }

// Plans all of the shows together, as a routing does, on two stages.
fn planned_at_once(shows: [Show]) -> Plan { Plan(fleet_of(2)).replanned(fleet_of(2), shows, 0) }

fn changing(cancel: List<Day>, add: List<Show>) -> Routing { Routing { cancel, add, stages: 2 } }

fn with_haul(take routing: Routing, a: Int, b: Int, days: HaulDays) -> Routing {
  routing.hauls[fleet.ends(site(a).id, site(b).id)] = days
  routing
}

// The problem that stops a trial, if one does.
fn stop(plan: Plan, routing: Routing, today: Day) -> Problem? {
  _ = Draft(plan, routing, today) catch problem { return problem }
  none
}

test "a show that's canceled and added again isn't new, even in the past, but a moved one is" {
  plan = planned_at_once([show(1, 10), show(2, 30), show(3, 40)])
  routing = changing([40, 10, 30], [show(3, 41), show(1, 10), show(4, 30)])
  draft = Draft(plan, routing, 12)
  expect draft.shows == [show(1, 10), show(4, 30), show(3, 41)]
  expect draft.new_shows == [show(4, 30), show(3, 41)]
}

test "the earliest date with two shows comes first, then the limits, and then the past" {
  plan = planned_at_once(List.filled_by(499, i => show(1, 10 + i)))
  var routing = changing([], [show(1, 700), show(2, 5), show(1, 700), show(1, 20)])
  for i in 0..=1_000 {
    routing.hauls[("a", "b{i}")] = HaulDays { stage: 1, sound: 1, band: 1 }
  }

  expect stop(plan, routing, 5) == Problem { refusal: :date_taken, day: 20 }
  routing.cancel.push(20)
  expect stop(plan, routing, 5) == Problem { refusal: :date_taken, day: 700 }
  _ = routing.add.remove(0)
  expect stop(plan, routing, 5) == Problem { refusal: :too_many_shows }
  routing.cancel.push(508)
  expect stop(plan, routing, 5) == Problem { refusal: :too_many_hauls }
  _ = routing.hauls.swap_remove(("a", "b0"))
  expect stop(plan, routing, 5) == Problem { refusal: :too_late }
  expect stop(plan, routing, 4) is none
}

test "it's too late for a show of today's, even one that no convoy would notice" {
  plan = planned_at_once([show(1, 10), show(1, 11), show(1, 13)])
  routing = each(changing([11], []), changing([], [show(1, 12)]))
  day = routing.cancel.first() else 12
  expect stop(plan, routing, day)?.refusal == :too_late
  expect stop(plan, routing, 9) is none
}

test "it's too late to change where a convoy is going, or when it gets there" {
  // From the first show, the stage drives on days 35 and 36, the sound on 38 and the band on 39.
  plan = planned_at_once([show(0, 20), show(2, 40)])
  same = HaulDays { stage: 2, sound: 1, band: 1 }
  (routing, today) = each(
    (changing([40], [show(-2, 40)]), 35),
    (changing([40], [show(2, 41)]), 35),
    (changing([], [show(2, 39)]), 35),
    (with_haul(changing([], []), 0, 2, HaulDays { ..same, stage: 366 }), 35),
    (with_haul(changing([], []), 0, 2, HaulDays { ..same, sound: 0 }), 38),
    (with_haul(changing([], []), 0, 2, HaulDays { ..same, band: 2 }), 39),
    (changing([], [show(9, 39)]), 38),
  )

  expect stop(plan, routing, today) == Problem { refusal: :too_late }
  expect stop(plan, routing, today - 1) is none
}

fn travel(plan: Plan, add: List<Show>, today: Day) -> Travel {
  Draft(plan, changing([], add), today).travel(plan, today)
}

fn short(late: Show, refusal: Refusal, days_short: Int) -> Problem {
  Problem { ..Problem.of(late, refusal), days_short }
}

test "a convoy that should have left by today is short of days, and it isn't too late" {
  new = show(4, 12)  // The band drives for a day, and the sound for two.
  expect travel(planned_at_once([]), [new], 11).problems == [
    short(new, :band_cannot_arrive, 1),
    short(new, :sound_cannot_arrive, 3),
    Problem.of(new, :no_stage),
  ]
}

test "a new show may leave an old one out of reach" {
  former = show(4, 20)
  expect travel(planned_at_once([former]), [show(0, 18)], 0)
    == Travel { problems: [short(former, :sound_cannot_arrive, 2)], stages_needed: 2 }
}

test "a stage that has set out is needed from then on, along with those before it" {
  // The second stage sets out on day 9, and the first has nothing to do.
  plan = planned_at_once([show(1, 10), show(2, 14)]).without_show(10, 0)
  today = each(8, 9, 99)
  expect travel(plan, [], today)
    == Travel { problems: [], stages_needed: if today < 9 { 1 } else { 2 } }
  expect stop(plan, Routing { stages: 1 }, today)
    == if today < 9 { none } else { some(Problem { refusal: :too_late }) }
}

test "the stages that are needed go from 1 up to 12" {
  // Each show needs a stage of its own.
  slow = Plan(Fleet { ..fleet_of(2), build_days: 30, dismantle_days: 30 })
  count = each(0, 1, 3, 12, 13)
  shows = List.filled_by(count, i => show(i, 100 + 3 * i))
  found = travel(slow, shows, 0)
  expect found.stages_needed == if count <= 12 { some(max(count, 1)) } else { none }
  expect found.problems == if count > 2 { [Problem.of(shows[2], :no_stage)] } else { [] }
}

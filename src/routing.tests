import ./samples { fleet_of, site }

fn show(longitude: Int, day: Day) -> Show { Show { site: site(longitude), day } }

fn planned(shows: [Show]) -> Plan { Plan(fleet_of(2)).replanned(fleet_of(2), shows, 0) }

fn changing(cancel: List<Day>, add: List<Show>) -> Routing { Routing { cancel, add, stages: 2 } }

fn with_haul(take routing: Routing, a: Int, b: Int, days: HaulDays) -> Routing {
  routing.hauls[fleet.ends(site(a).id, site(b).id)] = days
  routing
}

// The problem that stops a trial, if one does.
fn stop(plan: Plan, routing: Routing, today: Day) -> Problem? {
  _ = Draft(plan, routing, today) catch problem { return problem }
  none
}

test "a show that's canceled and added again isn't new, even in the past, but a moved one is" {
  plan = planned([show(1, 10), show(2, 30), show(3, 40)])
  routing = changing([40, 10, 30], [show(3, 41), show(1, 10), show(4, 30)])
  draft = Draft(plan, routing, 12)
  expect draft.shows == [show(1, 10), show(4, 30), show(3, 41)]
  expect draft.new_shows == [show(4, 30), show(3, 41)]
}

test "the earliest date with two shows comes first, then the limits, and then the past" {
  plan = planned(List.filled_by(499, i => show(1, 10 + i)))
  var routing = changing([], [show(1, 700), show(2, 5), show(1, 700), show(1, 20)])
  for i in 0..=1_000 {
    routing.hauls[("a", "b{i}")] = HaulDays { stage: 1, sound: 1, band: 1 }
  }

  expect stop(plan, routing, 5) == Problem { refusal: :date_taken, day: 20 }
  routing.cancel.push(20)
  expect stop(plan, routing, 5) == Problem { refusal: :date_taken, day: 700 }
  _ = routing.add.remove(0)
  expect stop(plan, routing, 5) == Problem { refusal: :too_many_shows }
  routing.cancel.push(508)
  expect stop(plan, routing, 5) == Problem { refusal: :too_many_hauls }
  _ = routing.hauls.swap_remove(("a", "b0"))
  expect stop(plan, routing, 5) == Problem { refusal: :too_late }
  expect stop(plan, routing, 4) is none
}

test "it's too late for a show of today's, even one that no convoy would notice" {
  plan = planned([show(1, 10), show(1, 11), show(1, 13)])
  routing = each(changing([11], []), changing([], [show(1, 12)]))
  day = routing.cancel.first() else 12
  expect stop(plan, routing, day)?.refusal == :too_late
  expect stop(plan, routing, 9) is none
}

test "it's too late to change where a convoy is going, or when it gets there" {
  // From the first show, the stage drives on days 35 and 36, the sound on 38 and the band on 39.
  plan = planned([show(0, 20), show(2, 40)])
  same = HaulDays { stage: 2, sound: 1, band: 1 }
  (routing, today) = each(
    (changing([40], [show(-2, 40)]), 35),
    (changing([40], [show(2, 41)]), 35),
    (changing([], [show(2, 39)]), 35),
    (with_haul(changing([], []), 0, 2, HaulDays { ..same, stage: 366 }), 35),
    (with_haul(changing([], []), 0, 2, HaulDays { ..same, sound: 0 }), 38),
    (with_haul(changing([], []), 0, 2, HaulDays { ..same, band: 2 }), 39),
    (changing([], [show(9, 39)]), 38),
  )

  expect stop(plan, routing, today) == Problem { refusal: :too_late }
  expect stop(plan, routing, today - 1) is none
}

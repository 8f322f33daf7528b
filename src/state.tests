// These tests break each rule in `State.rules` on purpose. The routes never do, so nothing else
// would notice if a rule were weakened or removed.
import ./booking
import ./itinerary { Show }
import ./samples { fleet_of }

// Returns whether the rules let `user_id` make this edit to `before`.
fn is_allowed(before: State, user_id: Str, make_edit: fn(edit State)) -> Bool {
  is_allowed_on(0, before, user_id, make_edit)
}

fn is_allowed_on(today: Day, before: State, user_id: Str, make_edit: fn(edit State)) -> Bool {
  var after = copy before, tx = saved_state.fake_tx(user_id, dates.date_of(today).start_of_day())
  make_edit(edit after)
  saved_state.run_rules(before, after, edit tx)
  tx.broken_rule is none
}

fn venue_of(manager: Str, latitude: geography.Latitude = 0.0) -> Venue {
  Venue { manager, name: "Arena", place: Place { latitude, longitude: 0.0 } }
}

// Meg manages the arena.
fn with_arena() -> State {
  var state = State {}
  state.venues.put("arena", venue_of("meg"))
  state
}

test "a venue keeps its place, and whoever added it" {
  before = with_arena()
  expect is_allowed(before, "bo", state => state.venues.put("bowl", venue_of("bo")))
  expect not is_allowed(before, "bo", state => state.venues.put("bowl", venue_of("meg")))
  expect not is_allowed(before, "bo", state => state.venues.put("arena", venue_of("bo")))
  expect not is_allowed(before, "meg", state => state.venues.put("arena", venue_of("meg", 1.0)))
  expect not is_allowed(before, "meg", state => state.venues.remove("arena"))
}

test "a manager has at most 100 venues" {
  count = each(100, 101)
  expect (count == 100) == is_allowed(State {}, "meg", state => {
    for i in 0..count { state.venues.put("{i}", venue_of("meg")) }
  })
}

test "only its manager offers a venue's days" {
  var before = with_arena()
  before.slots.put(("arena", 1), :free)
  user_id = each("meg", "bo")
  is_manager = user_id == "meg"
  expect is_allowed(before, user_id, state => state.slots.put(("arena", 2), :free)) == is_manager
  expect is_allowed(before, user_id, state => state.slots.remove(("arena", 1))) == is_manager
  expect not is_allowed(before, user_id, state => state.slots.put(("nowhere", 2), :free))
}

fn closed_by(owner: Str, promoters: [Text] = []) -> Private<Approval> {
  Private(owner, Approval { is_open: false, promoters: Set.of(promoters) })
}

test "only its manager changes a venue's list, and it stays theirs" {
  var before = with_arena()
  if each(false, true) { before.approvals.put("arena", closed_by("meg", ["bo"])) }
  (user_id, owner, venue_id) = (each("meg", "bo"), each("meg", "bo"), each("arena", "nowhere"))
  expect is_allowed(before, user_id, state => state.approvals.put(venue_id, closed_by(owner)))
    == (user_id == "meg" and owner == "meg" and venue_id == "arena")
  if before.approvals.has("arena") {
    expect not is_allowed(before, "bo", state => state.approvals.remove("arena"))
  }
}

fn tour_of(plan: Plan) -> Tour { Tour { name: "Tour", plan } }

fn new_tour(promoter: Str) -> Private<Tour> { Private(promoter, tour_of(Plan(fleet_of(1)))) }

test "only its promoter changes a tour, and it stays theirs" {
  expect is_allowed(State {}, "ann", state => state.tours.put(("ann", "t"), new_tour("ann")))
  expect not is_allowed(State {}, "ann", state => state.tours.put(("ann", "t"), new_tour("bo")))
  expect not is_allowed(State {}, "bo", state => state.tours.put(("ann", "t"), new_tour("bo")))
}

test "a promoter has at most 1,000 tours" {
  count = each(1_000, 1_001)
  expect (count == 1_000) == is_allowed(State {}, "ann", state => {
    for i in 0..count { state.tours.put(("ann", "{i}"), new_tour("ann")) }
  })
}

const anns_tour: TourKey = ("ann", "t")

// The arena is free on days 1 to 20, but Ann's tour holds days 7 to 11.
fn with_booking() -> State {
  var state = with_arena()
  for day in 1..=20 { state.slots.put(("arena", day), :free) }
  tour = tour_of(Plan(fleet_of(1)))
  booking.save(edit state, anns_tour, tour, plan_for(10))
  state
}

fn plan_for(day: Day) -> Plan {
  site = site_of(with_arena().venues, "arena") else panic("it has an arena")
  Plan(fleet_of(1)).with_show(Show { site, day }, 0)
}

// Gives the promoter a new tour with one show, and holds these days for it, whatever they were.
fn force(edit state: State, promoter: Str, show_day: Day, first: Day, last: Day) {
  key: TourKey = (promoter, "new")
  state.tours.put(key, Private(promoter, tour_of(plan_for(show_day))))
  for day in first..=last { state.slots.put(("arena", day), :held(key)) }
}

test "a day is only held if its manager offered it, and only its holder gives it up" {
  before = with_booking()
  promoter = each("ann", "bo")
  expect is_allowed(before, promoter, state => force(edit state, promoter, 15, 12, 16))
  expect not is_allowed(before, promoter, state => force(edit state, promoter, 14, 11, 15))
  expect not is_allowed(before, promoter, state => force(edit state, promoter, 20, 17, 21))
  expect not is_allowed(before, "meg", state => state.slots.remove(("arena", 7)))
  expect not is_allowed(before, "meg", state => state.slots.put(("arena", 7), :free))
}

test "a tour holds every day that it needs, and no other" {
  before = with_booking()
  expect not is_allowed(before, "bo", state => force(edit state, "bo", 15, 13, 16))
  expect not is_allowed(before, "bo", state => force(edit state, "bo", 15, 12, 17))
  expect not is_allowed(before, "ann", state => state.slots.put(("arena", 11), :free))
  expect not is_allowed(before, "ann", state => state.tours.put(anns_tour, new_tour("ann")))
}

test "what a convoy has done stays done" {
  today = each(6, 7)  // The stage arrives on day 7, from a depot next door.
  tour = tour_of(plan_for(10))
  expect (today == 6) == is_allowed_on(today, with_booking(), "ann", state => {
    booking.save(edit state, anns_tour, tour, Plan(fleet_of(1)))
  })
}

test "a trip isn't finished until it arrives" {
  planned_on = each(5, 6)
  days = fleet.HaulDays { stage: 1, sound: 1, band: 1 }
  plan = plan_for(10).with_haul("a", "b", days, planned_on)
  expect (planned_on == 5) == is_allowed_on(5, with_booking(), "ann", state => {
    state.tours.put(anns_tour, Private("ann", tour_of(plan)))
  })
}

test "a new tour has no past" {
  today = each(11, 12)  // Its stage would arrive on day 12.
  expect (today == 11)
    == is_allowed_on(today, with_booking(), "bo", state => force(edit state, "bo", 15, 12, 16))
}

// Adds the bowl, and returns Ann's plan with a second stage, which sets out for it on day 9.
fn plan_second_stage(edit state: State) -> Plan {
  state.venues.put("bowl", venue_of("meg", 1.0))
  for day in 1..=20 { state.slots.put(("bowl", day), :free) }
  bowl = site_of(state.venues, "bowl") else panic("it has a bowl")
  booked = plan_for(10)
  booked.replanned(fleet_of(2), booked.shows + [Show { site: bowl, day: 13 }], 0)
}

test "an added stage has no past" {
  var before = with_booking()
  (one_stage, two_stages) = (plan_for(10), plan_second_stage(edit before))
  today = each(8, 9)
  expect (today == 8) == is_allowed_on(today, before, "ann", state => {
    booking.save(edit state, anns_tour, tour_of(one_stage), two_stages)
  })
}

test "a stage that's given back has no past" {
  var before = with_booking()
  (one_stage, two_stages) = (plan_for(10), plan_second_stage(edit before))
  booking.save(edit before, anns_tour, tour_of(one_stage), two_stages)
  today = each(8, 9)
  expect (today == 8) == is_allowed_on(today, before, "ann", state => {
    booking.save(edit state, anns_tour, tour_of(two_stages), one_stage)
  })
}

test "a tour keeps its fleet, apart from its own times for hauls and its number of stages" {
  var before = State {}, hauled = fleet_of(2)
  before.tours.put(anns_tour, Private("ann", tour_of(Plan(fleet_of(2)))))
  hauled.known_hauls[("a", "b")] = fleet.HaulDays { stage: 1, sound: 1, band: 1 }
  slower = Fleet { ..fleet_of(each(1, 2, 3)), dismantle_days: 2 }
  changed = each(hauled, fleet_of(3), fleet_of(1), slower)
  expect (changed != slower) == is_allowed(before, "ann", state => {
    state.tours.put(anns_tour, Private("ann", tour_of(Plan(changed))))
  })
}

test "changing a list takes away no show and no day" {
  var before = with_booking()
  force(edit before, "meg", 15, 12, 16)
  (changes_list, cancels) = (each(false, true), each(false, true))
  expect changes_list != is_allowed(before, "meg", state => {
    if changes_list { state.approvals.put("arena", closed_by("meg")) }
    if cancels {
      own = tour_of(plan_for(15))
      booking.save(edit state, ("meg", "new"), own, Plan(fleet_of(1)))
    } else {
      state.slots.remove(("arena", 1))
    }
  })
}

test "a new show is at a venue that allows its promoter, and an old one may stay" {
  var before = with_booking()
  before.approvals.put("arena", closed_by("meg", ["bo"]))
  promoter = each("meg", "bo", "ann", "cy")
  expect is_allowed(before, promoter, state => force(edit state, promoter, 15, 12, 16))
    == (promoter == "meg" or promoter == "bo")

  // Ann's tour can change, but not by another night.
  tour = tour_of(plan_for(10))
  hauled = tour.plan.with_haul("a", "b", fleet.HaulDays { stage: 1, sound: 1, band: 1 }, 0)
  longer = tour.plan.with_show(Show { site: tour.plan.shows[0].site, day: 11 }, 0)
  expect is_allowed(before, "ann", state => booking.save(edit state, anns_tour, tour, hauled))
  expect not is_allowed(before, "ann", state => booking.save(edit state, anns_tour, tour, longer))
}

test "a new show is planned for where its venue is" {
  latitude = each(0.0, 50.0)  // The plan has the arena on the equator.
  var before = with_booking()
  before.venues.put("arena", venue_of("meg", latitude))
  expect (latitude == 0.0) == is_allowed(before, "bo", state => force(edit state, "bo", 15, 12, 16))
}

// The stored data, and the rules that every change to it has to follow.
import server/private_rows { Private, Reader }
import server/saved_state { Tx }
import server/store
import ./dates { Day }
import ./fleet { Fleet, Site }
import ./geography { Place }
import ./past
import ./plan { Plan }

const max_venues_per_manager = 100
const max_tours_per_promoter = 1_000

pub type Name = Text
  where not it.is_blank() and it.char_count() <= 120, "must have 1 to 120 characters"

// Every member may see every venue.
pub data Venue { manager: Text, name: Name, place: Place }

pub data VenueIndexes { manager: store.Index<Text> }

pub VenueIndexes is store.Indexes<Text, Venue> {
  fn add_keys(edit self, _id: Text, venue: Venue) { @manager.add(venue.manager) }
}

pub type Venues = store.Table<Text, Venue, store.InMemory, VenueIndexes>

// Who may book a venue besides its manager: anyone while it's open, and otherwise these members.
pub data Approval { is_open: Bool, promoters: Set<Text> }

// By venue, and owned by its manager. A venue with no row is open.
pub type Approvals = store.Table<Text, Private<Approval>>

pub data Tour { name: Name, plan: Plan }

// A tour's promoter, and its id.
pub type TourKey = (Text, Text)

// A day that a venue's manager has offered. Any other day has no row.
pub type Slot = free | held(TourKey)

// By venue and day.
pub type Slots = store.Table<(Text, Day), Slot>

pub type State {
  pub venues: Venues = store.Table(),
  pub slots: Slots = store.Table(),
  pub tours: store.Table<TourKey, Private<Tour>> = store.Table(),
  pub approvals: Approvals = store.Table(),
}

pub State is store.Tables

pub const database = saved_state.Database<State>.new()

pub fn site_of(venues: Venues, venue_id: Str) -> Site? {
  Site { id: venue_id, place: (try venues.get(venue_id)).place }
}

pub fn venue_name(venues: Venues, venue_id: Str) -> Text {
  venues.get(venue_id)?.name else panic("a venue is never removed")
}

// Whether the venue's manager lets this member have new shows there.
pub fn allows(venues: Venues, approvals: Approvals, venue_id: Str, member: Str) -> Bool {
  claim result == is_allowed_at(venues, approvals, venue_id, member)

  stored = approvals.get(venue_id) else return true
  approval = stored.read(private_rows.read_as(stored.owner)) else panic("its owner can read it")
  approval.is_open or approval.promoters.has(member) or venues.get(venue_id)?.manager == member
}

// Only a closed venue keeps anyone out, and never its manager or a member on its list.
pub spec fn is_allowed_at(
  venues: Venues,
  approvals: Approvals,
  venue_id: Str,
  member: Str,
) -> Bool {
  venues.row(venue_id)?.manager == member or every reader: Reader {
    if approvals.row(venue_id) is some(stored) and stored.read(reader) is some(approval) {
      approval.is_open or approval.promoters.has(member)
    }
  }
}

// ## The rules

pub State is saved_state.Stored {
  keeps_members = true

  // This runs after every change, whichever route made it. If a rule is broken, nothing is saved.
  // Each `proved require` has it proved that no route can break that rule, and has to stay in this
  // function for that.
  fn rules(before: State, after: State, edit tx: Tx) {
    // Only a tour's promoter changes it or its holds, so the rules read the tours as them. Their
    // functions are handed this reader, and make none of their own for a tour.
    reader = private_rows.read_as(tx.user_id)
    today = dates.day_of(tx.now)

    // Venues
    kept_venues = tx.keeps_rule(
      "a venue keeps its place, and whoever added it",
      venues_are_fixed(before, after, tx.user_id),
    )
    proved require kept_venues

    // Who may book
    kept_lists = tx.keeps_rule(
      "only its manager changes a venue's list, and it stays theirs",
      only_own_lists_change(before, after, tx.user_id),
    )
    proved require kept_lists

    kept_bookings = tx.keeps_rule(
      "changing a list takes away no show and no day",
      lists_change_alone(before, after),
    )
    proved require kept_bookings

    kept_allowed = tx.keeps_rule(
      "a new show is at a venue that allows its promoter",
      shows_are_allowed(before, after, reader),
    )
    proved require kept_allowed

    // Days
    kept_days = tx.keeps_rule(
      "a day is only held if its manager offered it, and only its holder gives it up",
      days_change_fairly(before, after, tx.user_id),
    )
    proved require kept_days

    kept_needed = tx.keeps_rule(
      "a tour holds every day that it needs",
      needed_days_are_held(before, after, reader),
    )
    proved require kept_needed

    kept_no_more = tx.keeps_rule(
      "a tour holds no day that it doesn't need",
      held_days_are_needed(before, after, reader),
    )
    proved require kept_no_more

    // Those two rules look at what has changed. This is what they're meant to add up to. The `if`
    // leaves out state.tests, which breaks the rules on purpose. package.stet keeps any route from
    // skipping it.
    if not tx.skips_proof {
      proved require if before.holds_match_plans() { after.holds_match_plans() }
    }

    // Tours
    kept_tours = tx.keeps_rule(
      "only its promoter changes a tour, and it stays theirs",
      only_own_tours_change(before, after, tx.user_id),
    )
    proved require kept_tours

    kept_places = tx.keeps_rule(
      "a new show is planned for where its venue is",
      places_are_real(before, after, reader),
    )
    proved require kept_places

    kept_fleets = tx.keeps_rule(
      "a tour keeps its fleet, but for stages and hauls",
      fleets_are_fixed(before, after, reader),
    )
    proved require kept_fleets

    kept_past = tx.keeps_rule(
      "what a convoy has done stays done",
      past_is_fixed(before, after, reader, today),
    )
    proved require kept_past

    kept_dates = tx.keeps_rule(
      "a trip isn't finished until it arrives",
      none_is_postdated(before, after, reader, today),
    )
    proved require kept_dates

    // Limits, which an honest request may go over
    tx.guard_rule(
      "a promoter has at most 1,000 tours",
      after.tours.count_under(tx.user_id) <= max_tours_per_promoter,
      message: "You have too many tours.",
    )

    tx.guard_rule(
      "a manager has at most 100 venues",
      after.venues.count_by(it => it.manager, tx.user_id) <= max_venues_per_manager,
      message: "You have too many venues.",
    )
  }
}

fn plan_in(stored: Private<Tour>?, reader: Reader) -> Plan? { (try stored).read(reader)?.plan }

// ## Venues

// Confirmed shows depend on where their venues are.
fn venues_are_fixed(before: State, after: State, user_id: Str) -> Bool {
  after.venues.all_old_rows(before.venues, _ => false)
    and after.venues.all_new_values(before.venues, venue => venue.manager, id => id == user_id)
}

// ## Who may book

fn only_own_lists_change(before: State, after: State, user_id: Str) -> Bool {
  after.approvals.all_changes(before.approvals, (venue_id, _, now) => {
    after.venues.get(venue_id)?.manager == user_id and (now is none or now?.owner == user_id)
  })
}

fn lists_change_alone(before: State, after: State) -> Bool {
  after.approvals.all_changes(before.approvals, (_, _, _) => {
    after.tours.all_old_rows(before.tours, _ => false)
      and after.slots.all_old_rows(before.slots, _ => false)
  })
}

fn shows_are_allowed(before: State, after: State, reader: Reader) -> Bool {
  after.tours.all_changes(before.tours, ((promoter, _), was, now) => {
    old_shows = plan_in(was, reader)?.shows else []
    plan_in(now, reader) is some(plan) and plan.shows.all(show => {
      allows(after.venues, after.approvals, show.site.id, promoter) or old_shows.has(show)
    })
  })
}

// ## Days

// Unless this is inline, the prover can't follow it through the loop in `withdraw_days`.
inline fn days_change_fairly(before: State, after: State, user_id: Str) -> Bool {
  State { venues, slots, .. } = after
  slots.all_changes(before.slots, ((venue_id, _), was, now) => match (was, now) {
    (none, some(:free)) | (some(:free), none) => venues.get(venue_id)?.manager == user_id
    (some(:free), some(:held(key))) | (some(:held(key)), some(:free)) => key.0 == user_id
    else => was == now
  })
}

fn needed_days_are_held(before: State, after: State, reader: Reader) -> Bool {
  after.tours.all_changes(before.tours, (key, _, stored) => {
    plan_in(stored, reader) is some(plan)
      and plan.venue_days().all(venue_day => after.slots.get(venue_day) == :held(key))
  })
    and after.slots.all_changes(before.slots, (venue_day, was, now) => match was {
      some(:held(key)) => was == now or not after.tour_needs(reader, key, venue_day)
      else => true
    })
}

fn held_days_are_needed(before: State, after: State, reader: Reader) -> Bool {
  after.slots.all_changes(before.slots, (venue_day, was, now) => match now {
    some(:held(key)) => was == now or after.tour_needs(reader, key, venue_day)
    else => true
  })
    and after.tours.all_changes(before.tours, (key, was, now) => {
      old_plan = plan_in(was, reader) else return true
      needed = plan_in(now, reader)?.venue_days() else return false
      old_plan.venue_days().all(day => needed.has(day) or after.slots.get(day) != :held(key))
    })
}

// A routing may change some 27,000 days, so this mustn't copy the tour, as `get` would.
fn State.tour_needs(self, reader: Reader, key: TourKey, venue_day: (Text, Day)) -> Bool {
  @tours.read(key, stored => {
    stored.read(reader) is some(tour) and tour.plan.needs(venue_day.0, venue_day.1)
  }) == true
}

// Each tour holds just the days that it needs, and no other day is held.
spec fn State.holds_match_plans(self) -> Bool {
  every key: TourKey {
    every reader: Reader {
      every day: (Text, Day) {
        is_needed = plan_in(@tours.row(key), reader) is some(plan) and plan.needs(day.0, day.1)
        if reader.owner == key.0 { (@slots.row(day) == :held(key)) == is_needed }
      }
    }
  }
}

pub proof fn holds_match_plans_at_first() { claim State {}.holds_match_plans() }

// ## Tours

fn only_own_tours_change(before: State, after: State, user_id: Str) -> Bool {
  after.tours.all_changes(before.tours, ((promoter, _), _, stored) => {
    promoter == user_id and stored?.owner == user_id
  })
}

// A plan keeps a copy of each venue's place, from which its travel times come.
fn places_are_real(before: State, after: State, reader: Reader) -> Bool {
  after.tours.all_changes(before.tours, (_, was, now) => {
    old_shows = plan_in(was, reader)?.shows else []
    plan_in(now, reader) is some(plan) and plan.shows.all(show => {
      after.venues.get(show.site.id)?.place == show.site.place or old_shows.has(show)
    })
  })
}

fn fleets_are_fixed(before: State, after: State, reader: Reader) -> Bool {
  after.tours.all_changes(before.tours, (_, was, now) => {
    old_plan = plan_in(was, reader) else return true
    new = plan_in(now, reader)?.fleet else return false
    new == Fleet { ..old_plan.fleet, stages: new.stages, known_hauls: new.known_hauls }
  })
}

// This reads the old itineraries with the new fleet's days of work, so it needs the rule on fleets.
fn past_is_fixed(before: State, after: State, reader: Reader, today: Day) -> Bool {
  after.tours.all_changes(before.tours, (_, was, now) => {
    plan = plan_in(now, reader) else return false
    match plan_in(was, reader) {
      some(old_plan) => past.is_kept(old_plan, plan, today)
      none => plan.shows.is_empty() or past.is_kept(Plan(plan.fleet), plan, today)
    }
  })
}

// A plan's claims on travel times leave out the trips that had arrived by its `as_of`.
fn none_is_postdated(before: State, after: State, reader: Reader, today: Day) -> Bool {
  after.tours.all_changes(before.tours, (_, _, now) => {
    plan_in(now, reader) is some(plan) and plan.as_of <= today
  })
}

// The stored data, and the rules that every change to it has to follow.
import server/private_rows { Private }
import server/saved_state { Tx }
import server/store
import ./dates { Day }
import ./geography { Place }
import ./plan { Plan }

const max_venues_per_manager = 100
const max_tours_per_promoter = 1_000

pub type Name = Text
  where not it.is_blank() and it.char_count() <= 120, "must have 1 to 120 characters"

// Every member may see every venue.
pub data Venue { manager: Text, name: Name, place: Place }

pub data VenueIndexes { manager: store.Index<Text> }

pub VenueIndexes is store.Indexes<Text, Venue> {
  fn add_keys(edit self, _id: Text, venue: Venue) { @manager.add(venue.manager) }
}

pub data Tour { name: Name, plan: Plan }

// A tour's promoter, and its id.
pub type TourKey = (Text, Text)

// A day that a venue's manager has offered. Any other day has no row.
pub type Slot = free

pub type State {
  pub venues: store.Table<Text, Venue, store.InMemory, VenueIndexes> = store.Table(),
  pub slots: store.Table<(Text, Day), Slot> = store.Table(),  // by venue and day
  pub tours: store.Table<TourKey, Private<Tour>> = store.Table(),
}

pub State is store.Tables

pub const database = saved_state.Database<State>.new()

pub State is saved_state.Stored {
  keeps_members = true

  // This runs after every change, whichever route made it. If a rule is broken, nothing is saved.
  fn rules(before: State, after: State, edit tx: Tx) {
    State { venues, slots, tours } = after

    // Confirmed shows depend on where their venues are.
    venues_are_fixed = venues.all_old_rows(before.venues, _ => false)
      and venues.all_new_values(before.venues, venue => venue.manager, id => id == tx.user_id)
    kept_venues = tx.keeps_rule("a venue keeps its place, and whoever added it", venues_are_fixed)
    proved require kept_venues

    offered_by_manager = slots.all_changes(before.slots, ((venue_id, _), _, _) => {
      venues.get(venue_id)?.manager == tx.user_id
    })

    kept_offers = tx.keeps_rule("only its manager offers a venue's days", offered_by_manager)
    proved require kept_offers

    only_own_tours = tours.all_changes(before.tours, ((promoter, _), _, stored) => {
      promoter == tx.user_id and stored?.owner == tx.user_id
    })

    kept_tours =
      tx.keeps_rule("only its promoter changes a tour, and it stays theirs", only_own_tours)
    proved require kept_tours

    tx.guard_rule(
      "a promoter has at most 1,000 tours",
      tours.count_under(tx.user_id) <= max_tours_per_promoter,
      message: "You have too many tours.",
    )

    tx.guard_rule(
      "a manager has at most 100 venues",
      venues.count_by(it => it.manager, tx.user_id) <= max_venues_per_manager,
      message: "You have too many venues.",
    )
  }
}

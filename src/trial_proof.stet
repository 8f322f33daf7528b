// Proves that a trial is playable exactly when confirming it then succeeds, with the same shows and
// itinerary. Nothing calls this code.
import ./access { Viewer }
import ./changes { Changes }
import ./convoys
import ./dates { Day }
import ./routings
import ./shows
import ./state { State }

pub fn trial_foretells_confirmation(
  edit state: State,
  viewer: Viewer,
  id: Str,
  changes: Changes,
  today: Day,
) -> ProofOnly<Bool> fails nothing {
  claim result

  trial = some(routings.trial_for(state, viewer, id, changes, today)) catch _ { none }
  confirmed = routings.confirm(edit state, viewer, id, changes, today) catch _ {
    told = trial else return proof_only(true)
    return proof_only(not told.playable and not told.problems.is_empty())
  }

  told = trial else return proof_only(false)
  saved = shows.list_for(state, viewer, id) catch _ { return proof_only(false) }
  itinerary = convoys.itinerary_for(state, viewer, id) catch _ { return proof_only(false) }
  proof_only(
    told.playable
      and told.problems.is_empty()
      and told.shows == confirmed.shows
      and told.shows == saved.shows
      and told.itinerary == itinerary
  )
}

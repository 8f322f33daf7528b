// Who may do what. Handlers don't test the caller themselves.
import error
import server/private_rows { Reader }
import server/saved_state { Tx }
import ./state { State }

// Who is asking. The field is private, so that handlers can't read a row themselves.
pub check Viewer { reader: Reader }

// Who a change is for, which a handler can't set.
pub fn writer_for(tx: Tx) -> Viewer {
  claim result.reader.owner == tx.user_id

  Viewer { reader: private_rows.read_as(tx.user_id) }
}

pub fn check_manages(state: State, viewer: Viewer, venue_id: Str) {
  if error.found(state.venues.get(venue_id)).manager != viewer.reader.owner {
    fail error.forbidden("Only the venue's manager can do that.", code: "not_manager")
  }
}

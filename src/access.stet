// Who may do what. Handlers don't test the caller themselves.
import error
import server/http
import server/private_rows { Private, Reader }
import server/saved_state { Tx }
import ./dates { Day }
import ./state { allows, Approval, Approvals, is_allowed_at, State, Tour, TourKey, Venues }

// Who is asking. The field is private, so that handlers can't read a row themselves.
pub check Viewer { reader: Reader }

pub fn viewer_for(caller: http.SignedIn<Text>) -> Viewer {
  claim result.reader.owner == caller.id

  Viewer { reader: private_rows.read_as(caller.id) }
}

// Who a change is for, which a handler can't set.
pub fn writer_for(tx: Tx) -> Viewer {
  claim result.reader.owner == tx.user_id

  Viewer { reader: private_rows.read_as(tx.user_id) }
}

pub fn Viewer.id(self) -> Str { @reader.owner }

// The key of one of the viewer's tours.
pub fn Viewer.key(self, tour_id: Str) -> TourKey { (@id(), tour_id) }

// Returns none if the viewer may not see this tour.
pub fn read_tour(viewer: Viewer, stored: Private<Tour>) -> Tour? {
  claim (result is not none) == (stored.owner == viewer.reader.owner)

  stored.read(viewer.reader)
}

// Someone else's tour gets 404, as if it didn't exist.
pub fn tour(state: State, viewer: Viewer, id: Str) -> Tour {
  claim if succeeds {
    state.tours.row(viewer.key(id)) is some(row)
      and identical(row.read(viewer.reader), some(result))
  }

  error.found(read_tour(viewer, error.found(state.tours.get(viewer.key(id)))))
}

pub fn check_manages(state: State, viewer: Viewer, venue_id: Str) {
  claim succeeds == (state.venues.row(venue_id)?.manager == viewer.reader.owner)

  if error.found(state.venues.get(venue_id)).manager != viewer.reader.owner {
    fail error.forbidden("Only the venue's manager can do that.", code: "not_manager")
  }
}

// Only a venue's manager sees who may book it.
pub fn approval(state: State, viewer: Viewer, venue_id: Str) -> Approval {
  claim succeeds == (state.venues.row(venue_id)?.manager == viewer.reader.owner)

  check_manages(state, viewer, venue_id)
  stored = state.approvals.get(venue_id) else return Approval { is_open: true, promoters: Set() }
  stored.read(viewer.reader) else panic("a venue's list is its manager's")
}

// All that anyone else learns of a venue's list.
pub fn may_book(venues: Venues, approvals: Approvals, viewer: Viewer, venue_id: Str) -> Bool {
  claim result == is_allowed_at(venues, approvals, venue_id, viewer.reader.owner)

  allows(venues, approvals, venue_id, viewer.id())
}

// All that a manager learns of a tour.
pub data Hold { tour_name: Text, first_day: Day, last_day: Day, shows: List<Day> }

spec fn Hold.is_about(self, holder: Tour, venue_id: Str) -> Bool {
  @tour_name == holder.name
    and (every day in @first_day..=@last_day { holder.plan.needs(venue_id, day) })
    and every day in @shows {
      any show in holder.plan.shows { show.day == day and show.site.id == venue_id }
    }
}

// Returns the hold that includes this day at one of the viewer's venues, if there is one.
pub fn hold_on(state: State, viewer: Viewer, venue_id: Str, day: Day) -> Hold? {
  claim if succeeds { state.venues.row(venue_id)?.manager == viewer.reader.owner }
  claim if succeeds {
    (result is not none) == (state.slots.row((venue_id, day)) is some(:held(_)))
  }

  // It only names days for which the holder needs this venue, and shows that are at this venue.
  claim if succeeds and result is some(hold) {
    state.slots.row((venue_id, day)) is some(:held(key))
      and state.tours.row(key) is some(stored)
      and every reader: Reader {
        if stored.read(reader) is some(holder) { hold.is_about(holder, venue_id) }
      }
  }

  check_manages(state, viewer, venue_id)
  some(:held(key)) = state.slots.get((venue_id, day)) else return none
  stored = state.tours.get(key) else panic("a tour is never removed")
  holder = stored.read(private_rows.read_as(stored.owner)) else panic("its owner can read it")
  (_, stay) = holder.plan.stage_at(venue_id, day) else panic("a tour needs each day that it holds")
  Hold {
    tour_name: holder.name,
    first_day: stay.first_day,
    last_day: stay.last_day,
    shows: holder.plan.shows_during(stay),
  }
}

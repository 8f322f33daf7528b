// All that new shows for a tour depend on, apart from that tour.
import ./access { Viewer }
import ./state { Approvals, is_allowed_at, Slots, State, TourKey, Venues }

// A promoter who's booking one of their tours. A trial and a search for extra dates take this in
// place of the State, because it has every table but the tours. So they can't give away anyone
// else's, or even that it exists, except through the calendars.
pub data Booker {
  venues: read Venues,
  approvals: read Approvals,
  slots: read Slots,
  viewer: read Viewer,
  key: TourKey,
}

pub fn Booker.new(state: State, viewer: Viewer, tour_id: Str) -> Booker {
  Booker {
    venues: state.venues,
    approvals: state.approvals,
    slots: state.slots,
    viewer,
    key: viewer.key(tour_id),
  }
}

pub fn Booker.may_book(self, venue_id: Str) -> Bool {
  access.may_book(@venues, @approvals, @viewer, venue_id)
}

pub spec fn Booker.is_allowed_at(self, venue_id: Str) -> Bool {
  is_allowed_at(@venues, @approvals, venue_id, @viewer.id())
}

// Why a tour can't make a change, and what the client is told.
import error

// `not_approved` comes from a venue's list, and `venue_unavailable` from its calendar. The others
// are about the tour itself, so they're all that the planner gives.
pub table Refusal     | explanation: error.Sentence {
  not_approved        | "The venue's manager hasn't approved you."
  venue_unavailable   | "The venue isn't free on every day from first delivery to final removal."
  date_taken          | "The tour already has a show on that date."
  too_many_shows      | "The tour has too many shows."
  too_many_hauls      | "The tour has travel times for too many hauls."
  too_late            | "That would change what a convoy does today, or has already done."
  band_cannot_arrive  | "The band couldn't reach every show in time."
  sound_cannot_arrive | "The sound equipment couldn't reach every show in time."
  no_stage            | "The stages couldn't be dismantled, hauled and rebuilt in time."
}

pub fn Refusal.to_error(self) -> error.Error { error.conflict(@explanation, code: "{self}") }

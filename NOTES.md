# Notes

## Open questions about the spec
None.

## Rules that must always hold
1. A show is confirmed only when a stage, the sound equipment and the band can all arrive in time.
   Every trip that isn't finished has all the days that its haul now needs.
2. No stage is ever in two places, and nor is the sound equipment or the band. Two stages are never
   at one venue.
3. A tour holds a venue for every day from first delivery to final removal, and for no other day. A
   day is held only if its manager offered it, and never for two tours.
4. Nobody is told today that a convoy should have done something else yesterday. No trip that has
   set out ever changes its dates.
5. A date that can be played isn't refused to a promoter who may book the venue, and every extra
   date that's offered can be booked. No day before today is ever listed as free.
6. Only the member whom a venue names as its `manager` changes its free days, or sees or changes its
   list of promoters.
7. Only its promoter sees or changes a tour. A manager learns its name, and its held days and shows
   at their own venue, and other members only that the days aren't free. No reply or refusal tells
   them more.
8. A show is only confirmed at a venue whose manager allows that promoter at that moment.
9. A confirmed show or a held day is never lost because a list of promoters changes or a stage is
   given back. A cancellation that names a venue never removes a show at another venue.
10. A routing is confirmed whole or not at all, even in a race or a crash.
11. A trial changes nothing. It's playable exactly when confirming it then would succeed, with the
    same shows and itinerary.
12. If a trial gives `stages_needed`, and no problem but `no_stage` or none at all, the routing is
    playable with that many stages and not with fewer.

## Other rules
### Days and travel
- Time is counted in whole days, and "today" is the date in UTC. A tour has one show a day.
- A stage is built, then the sound is set up, then the show is played. The sound is packed that
  night, and dismantling starts the next day. A stage stays up between two shows at a venue if
  there's no time to dismantle and rebuild it.
- A haul takes whole days, rounded up, on which the convoy does nothing else. So shows in two places
  on consecutive nights need a haul that the promoter has set to 0 days.
- Every convoy starts at the tour's depot, and can't set out before tomorrow. It sets out as late as
  it can, and until then waits on its trucks, outside the last venue. It goes directly, even if a
  way by another venue would be quicker. No trip home is planned.
- A trip is finished once its `arrives` is today or earlier. A promoter's days for a haul hold in
  both directions, for every trip that hasn't set out, and can be changed again. While a convoy is
  on that road, other days for that convoy get `too_late`, even if they'd also strand a show.

### Choosing stages
- The nearest free stage goes to a new show, counting in days on the road. A stage is free if it can
  keep all of its other shows. A later change gives a show another stage only if the shows can't all
  keep theirs, and only until its stage sets out. A confirmed show's date never moves.
- A routing's new shows, and those of a stage that it gives back, get their stages in order of date.
  One passes over the nearest stage if that lets every other show keep its own. The search for that
  stops after 20,000 tries, and those shows may then change stages. That never makes a routing
  unplayable.
- Added stages take the next numbers, and start at the depot.

### Changing a tour
- Even after a stage has set out for a venue, later nights there can be added or canceled until the
  dismantling would have begun. But one can't be canceled if the sound would then have been packed
  already.
- A cancellation or a new travel time is refused if the remaining shows couldn't then be played.
- At a closed venue, even a night beside a confirmed one is a new show, and needs approval.
- A show that a routing cancels and adds again is left alone, even at a closed venue or in the past.
  A show that it moves is a new one, and the days that the tour already holds count as free.
- In a trial, `too_late` is about the trips and stays that have begun. If a convoy that's waiting
  would have had to set out by today, it can't arrive, and `days_short` counts from tomorrow.
- A single request may be refused differently from a routing with the same change. For a new show,
  `not_approved` and then `venue_unavailable` come ahead of any other 409. It may also get
  `too_late` where a trial says that a convoy can't arrive.
- A problem's `days` leave out any after the year 9999.
- Each extra date can be added by itself, and booking one may rule out others. A page of them may
  be empty and still have a `next`.

### Members, venues and tours
- A new member's name is judged as it's sent, so one that isn't printable ASCII gets 400 `bad_name`
  even if an older member has it. One with a NUL can't be read, so its message leaves out the rule.
- A list's names are matched as at login, and a repeated one counts toward its limit. It's read back
  with each name as its member signed up with it, in Unicode's order, so "Zoe" comes before "ann".
- Venues, tours and accounts can't be removed, and a venue's place is fixed. So is a tour's fleet,
  apart from its hauls and its number of stages.

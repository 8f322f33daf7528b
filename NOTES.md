# Notes

## Open questions about the spec
None.

## Rules that must always hold
1. A show is confirmed only when a stage, the sound equipment and the band can all arrive in time.
   Every trip that isn't finished has all the days that its haul now needs.
2. No stage is ever in two places, and nor is the sound equipment or the band. Two stages are never
   at one venue.
3. The venue is held for every day from first delivery to final removal, and for no other day.
4. A venue's day is held only if its manager offered it, and never for two tours.
5. Nobody is told today that a convoy should have done something else yesterday. No trip that has
   set out ever changes its dates.
6. A date that can be played isn't refused to a promoter who may book the venue, and every extra
   date that's offered can be booked.
7. Only its promoter sees or changes a tour, and only its manager changes a venue's free days.
8. A manager sees a tour's name, and its held days and shows at their own venue. Other members only
   see that the days aren't free. No reply or refusal tells them more.
9. A show is only confirmed at a venue whose manager allows that promoter at that moment.
10. Only a venue's manager sees or changes its list of promoters, and changing it never takes away a
    confirmed show or a held day.
11. A routing is confirmed whole or not at all, even in a race or a crash. It keeps every rule that
    single requests keep, and tells a promoter nothing more about other tours.
12. A trial changes nothing. It's playable exactly when confirming it then would succeed, with the
    same shows and itinerary.
13. Giving back a stage never loses a confirmed show or changes a held day, beyond what the routing
    itself cancels and adds.
14. If a trial gives `stages_needed`, and no problem but `no_stage` or none at all, the routing is
    playable with that many stages and not with fewer.
15. A cancellation that names a venue never removes a show at another venue.
16. A venue's `manager` is always the one member who can change its free days.
17. No day before today is ever listed as free.

## Other rules
- Time is counted in whole days, and "today" is the date in UTC. A tour has one show a day.
- A stage is built, then the sound is set up, then the show is played. The sound is packed that
  night, and dismantling starts the next day.
- A haul takes whole days, rounded up, on which the convoy does nothing else. So shows in two places
  on consecutive nights need a haul that the promoter has set to 0 days.
- Every convoy starts at the tour's depot, and can't set out before tomorrow. It sets out as late as
  it can, and until then waits on its trucks, outside the last venue. No trip home is planned.
- A stage stays up between two shows at a venue if there's no time to dismantle and rebuild it.
- The nearest free stage goes to a new show, counting in days on the road. A stage is free if it can
  keep all of its other shows. A later change gives a show another stage only if the shows can't all
  keep theirs, and only until its stage sets out. A confirmed show's date never moves.
- A show can't be canceled once a convoy has set out for it. But later nights on the same stage can
  be added or canceled until the dismantling would have begun.
- A cancellation or a new travel time is refused if the remaining shows couldn't then be played.
- A trip is finished once its `arrives` is today or earlier. A promoter's days for a haul hold in
  both directions, for every trip that hasn't set out, and can be changed again. While a convoy is
  on that road, other days for that convoy get `too_late`, even if they'd also strand a show.
- A convoy goes directly, even if a way by another venue would be quicker.
- A venue is open to every member until its manager closes it. Then only the manager and the listed
  members get new shows or extra dates there, even for a night beside a confirmed one. Confirmed
  shows can still be canceled, and the rest of their tour changed.
- A new member's name is judged as it's sent, so one that isn't printable ASCII gets 400 `bad_name`
  even if an older member has it. One with a NUL can't be read, so its message leaves out the rule.
- A list may have 100 names as it's sent, counting repeats. It's read back with each name as its
  member signed up with it, in Unicode's order, so "Zoe" comes before "ann".
- Each extra date can be added by itself, and booking one may rule out others. A page of them may
  be empty and still have a `next`.
- Only the tour that results from a routing is judged. A show that it cancels and adds again is left
  alone, even at a closed venue or in the past. A show that it moves is a new one, and the days that
  the tour already holds count as free. Its new shows get their stages in order of date.
- A routing's new show passes over the nearest stage if that lets every old show keep its own. The
  search for that stops after 20,000 tries, and old shows may then change stages. That never makes a
  routing unplayable.
- In a trial, `too_late` is about the trips and stays that have begun. If a convoy that's waiting
  would have had to set out by today, it can't arrive, and `days_short` counts from tomorrow. A
  single request for the same show may still get `too_late`.
- A problem's `days` leave out any after the year 9999.
- Venues, tours and accounts can't be removed, and a venue's place is fixed. So is a tour's fleet,
  but a routing may add stages or give them back. Added ones take the next numbers, and start at the
  depot.
- The stages that are given back are those with the highest numbers, and the others keep theirs.
  Their shows get other stages just as a routing's new shows do, but need no fresh approval.
- A period has at most 366 days, and free days go from today to five years ahead.
- A member has at most 100 venues and 1,000 tours. A tour has at most 12 stages, 500 shows and
  1,000 hauls with its own times. Building and dismantling each take 1 to 30 days, setting up the
  sound 0 to 7, and a haul with its own times 0 to 366.

# Notes

## Open questions about the spec
- **Who may book a venue?** The spec has no step in which a manager approves a show. So entering a
  free day offers it to every signed-in promoter, and the first to ask gets it.
- **Where do travel times come from?** They're estimated from the straight line between two places,
  and from how far the promoter says that each convoy gets in a day. The service knows nothing of seas
  or borders, so a promoter has to enter their own days for a haul where the estimate is wrong.
- **Are a tour's stages alike?** They're taken to be, so any stage can serve any show.

## Rules that must always hold
1. A show is confirmed only when a stage, the sound equipment and the band can all arrive in time.
2. No stage is ever in two places, and nor is the sound equipment or the band.
3. The venue is held for every day from first delivery to final removal, and for no other day.
4. A venue's day is held only if its manager offered it, and never for two tours.
5. Nobody is told today that a convoy should have done something else yesterday.
6. A date that can be played isn't refused, and every extra date that's offered can be booked.
7. Only its promoter sees or changes a tour, and only its manager changes a venue's free days.

# Reviews

## 2027-01-08, at f629053
**No bug found.**

### What I tried
- **The planner, over HTTP, against a model of my own.** About 139,000 random bookings,
  cancellations, hauls, routings and searches for extra dates, with up to 12 stages. Some 2,200 gave
  back a stage. What was accepted, `stages_needed`, the extra dates, the trips and the held days all
  agreed, and each trial foretold its confirmation. This used a copy whose only change was that a
  day lasts two seconds, as did gaps 1, 2 and 4 below. The rest used the program as it's committed.
- **Strangers, repeats and races.** Another member's tour and venue, no token, an ended token, and an
  idempotency key sent again with another body, by another member and after a restart. Of 16 tours
  that asked for the same days at once, one got them each time.
- **Edges.** The years 0 and 9999, a pole, the date line, odd names, malformed routings, withdrawing
  a period that's partly held, the 101st venue, the 1,001st tour, every page of tours and of extra
  dates, and README's example.
- **Size.** Twelve tours of 499 shows, regular and scattered. No request took over half a second.
- **Stored data.** A kill during routings lost none and split none. A linked data folder opens, and
  a second server on it is refused. So is a journal that was cut in half after a clean stop. If it's
  cut after a kill, the store's library logs a torn end and starts without the lost writes.

### Gaps for the owner to decide
Each follows from a rule in README.md or NOTES.md. Unless it says otherwise, the tour has one stage,
2 days of building, 1 of setting up the sound and 1 of dismantling. The depot, Arena and Bowl are on
the equator at longitudes 0, 1 and 2. In a day the stage goes 112 km, the sound 224 and the band
1,120. "Arena 10" is a show there on day 10.

1. **A new show can be confirmed by a travel time that the promoter has tried to correct.** Book
   Arena 10 and Bowl 16. On day 12, give the sound 6 days between them, and the others 1. That gets
   `sound_cannot_arrive`, and canceling Bowl 16 gets `too_late`, which is the limit in README. But
   Arena 22 is then confirmed too, with one day for the sound on that same road, so it can't be
   played either. Should there be a way to correct a haul for later trips alone?
2. **A stage that has never left the depot may have to stay rented.** With two stages, book Arena 10
   and Bowl 13, and cancel Arena 10. Stage 1 now has no visits. On day 8 stage 2 sets out, and then
   `{"stages": 1}` gets `too_late` and `stages_needed` is 2. This belongs with the open question in
   NOTES.md. Should an idle stage be able to leave, whatever its number?
3. **One request takes an open venue's whole calendar.** A stranger's tour with 30 days of building,
   7 of setting up and 30 of dismantling added 27 shows by one routing, and held all 1,830 days
   ahead. The manager can't undo it. README warns of this. Should a new venue start out closed?
4. **A later night can't always be canceled while its stage is up,** though NOTES.md's line on later
   nights reads that way. With 2 days of setting up, book Arena 10, 12 and 14. On day 11, canceling
   Arena 12 gets `too_late`, as the sound would then have been packed on day 10. A test expects this,
   by rule 5. Should the sound just stay up, or should that line give the exception?
5. **A routing of 16 shows can make old shows swap stages needlessly.** NOTES.md allows that after
   20,000 tries. It took a tour built for the purpose, and didn't happen in 2,322 random routings
   where every show could keep its stage. No date or held day changes. Is that acceptable?
   - The tour has 4 stages that go 1 km a day, 1 day each of building and dismantling, and none of
     setting up. The sound and the band go 20,000 km a day. Its venues are 10 degrees apart.
   - Its own hauls take 1 day: from the depot to P, Q and M, from P to X, Y and V, from Q to W, and
     from X and Y to V and W. From Q to X a stage takes 2.
   - It has P 1 and V 80 on stage 1, and Q 3 and W 82 on stage 2. Add X 10, Y 70, and 14 shows at M,
     every third day from 13. V and W swap stages. With 13 shows at M, they keep them.

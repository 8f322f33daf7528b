# Reviews

## 2027-01-08, at f629053
**No bug found.**

### What I tried
- **The planner, over HTTP, against a model of my own.** About 139,000 random bookings,
  cancellations, hauls, routings and searches for extra dates, with up to 12 stages. Some 2,200 gave
  back a stage. What was accepted, `stages_needed`, the extra dates, the trips and the held days all
  agreed, and each trial foretold its confirmation. This used a copy whose only change was that a
  day lasts two seconds, as did gaps 1, 2 and 4 below. The rest used the program as it's committed.
- **Strangers, repeats and races.** Another member's tour and venue, no token, an ended token, and an
  idempotency key sent again with another body, by another member and after a restart. Of 16 tours
  that asked for the same days at once, one got them each time.
- **Edges.** The years 0 and 9999, a pole, the date line, odd names, malformed routings, withdrawing
  a period that's partly held, the 101st venue, the 1,001st tour, every page of tours and of extra
  dates, and README's example.
- **Size.** Twelve tours of 499 shows, regular and scattered. No request took over half a second.
- **Stored data.** A kill during routings lost none and split none. A linked data folder opens, and
  a second server on it is refused. So is a journal that was cut in half after a clean stop. If it's
  cut after a kill, the store's library logs a torn end and starts without the lost writes.

### Gaps for the owner to decide
Each follows from a rule in README.md or NOTES.md. Unless it says otherwise, the tour has one stage,
2 days of building, 1 of setting up the sound and 1 of dismantling. The depot, Arena and Bowl are on
the equator at longitudes 0, 1 and 2. In a day the stage goes 112 km, the sound 224 and the band
1,120. "Arena 10" is a show there on day 10.

1. **A new show can be confirmed by a travel time that the promoter has tried to correct.** Book
   Arena 10 and Bowl 16. On day 12, give the sound 6 days between them, and the others 1. That gets
   `sound_cannot_arrive`, and canceling Bowl 16 gets `too_late`, which is the limit in README. But
   Arena 22 is then confirmed too, with one day for the sound on that same road, so it can't be
   played either. Should there be a way to correct a haul for later trips alone?
2. **A stage that has never left the depot may have to stay rented.** With two stages, book Arena 10
   and Bowl 13, and cancel Arena 10. Stage 1 now has no visits. On day 8 stage 2 sets out, and then
   `{"stages": 1}` gets `too_late` and `stages_needed` is 2. This belongs with the open question in
   NOTES.md. Should an idle stage be able to leave, whatever its number?
3. **One request takes an open venue's whole calendar.** A stranger's tour with 30 days of building,
   7 of setting up and 30 of dismantling added 27 shows by one routing, and held all 1,830 days
   ahead. The manager can't undo it. README warns of this. Should a new venue start out closed?
4. **A later night can't always be canceled while its stage is up,** though NOTES.md's line on later
   nights reads that way. With 2 days of setting up, book Arena 10, 12 and 14. On day 11, canceling
   Arena 12 gets `too_late`, as the sound would then have been packed on day 10. A test expects this,
   by rule 5. Should the sound just stay up, or should that line give the exception?
5. **A routing of 16 shows can make old shows swap stages needlessly.** NOTES.md allows that after
   20,000 tries. It took a tour built for the purpose, and didn't happen in 2,322 random routings
   where every show could keep its stage. No date or held day changes. Is that acceptable?
   - The tour has 4 stages that go 1 km a day, 1 day each of building and dismantling, and none of
     setting up. The sound and the band go 20,000 km a day. Its venues are 10 degrees apart.
   - Its own hauls take 1 day: from the depot to P, Q and M, from P to X, Y and V, from Q to W, and
     from X and Y to V and W. From Q to X a stage takes 2.
   - It has P 1 and V 80 on stage 1, and Q 3 and W 82 on stage 2. Add X 10, Y 70, and 14 shows at M,
     every third day from 13. V and W swap stages. With 13 shows at M, they keep them.

## 2027-01-08, at 71d3797
**One small bug found.** This review looked where the one above didn't.

### Bug: a venue's free days include days that have passed
- **Input.** On 2027-03-01, meg offers March 1 to 10 at Arena. On March 21, ann asks for
  `GET /venues/:id/free-days?from=2027-03-01&through=2027-03-31`.
- **The right answer** is `{"free_days": []}`. README.md says that the route "lists the days that
  can still be booked", and NOTES.md that "free days go from today to five years ahead".
- **What it did.** It listed all ten days, and did so again after a restart. Yet ann's request for
  March 7 gets `too_late`, she has no extra dates, and offering those days again gets 400. So the
  calendar is wrong, but no wrong show is confirmed.

I saw this in a scenario test of the committed code, with `wait(480h)`. The built server also lists
today, which no new show can use, since a stage can't set out before tomorrow. That contradicts
README's words too, but NOTES.md counts today as a free day, so only the earlier days are the bug.

### What else I tried
- **Data from older versions.** I built f41fbf8, 4062cf5 and 4b34d21, sent each 3,000 random changes
  to 40 tours, killed it, and opened its data with today's build. The venues, calendars, lists,
  tours, hauls, itineraries and extra dates read the same, and the tokens still worked. After 3,000
  more changes, a kill and a clean stop lost nothing, and the managers' holds matched the shows.
- **The store.** A restart after the journal was rewritten, a routing on a full disk, a power
  failure after giving back a stage, and reading that tour a year later.
- **Names and requests.** A list of promoters matched 21 odd spellings just as login did. I also
  tried garbled and borrowed cursors, odd venue ids, repeated and unknown fields, and one
  idempotency key for another tour, date or query, for a trial and its confirmation, and after a
  refusal.
- **Load.** Three searches at once on tours of 499 shows and 1,000 hauls left other members'
  requests under 10 ms. One member's 1,000 tours with 1,000 hauls each took 180 MB. The slowest page
  of extra dates that I could contrive took 5.3 s, where README's slowest is 3 s. That tour has 499
  shows at 250 venues, and one stage that goes 1 km a day except by its own hauls.

### More gaps for the owner to decide
These are in the same terms as the gaps above, and all were seen in the built server.

6. **A routing can cancel another show than its trial did,** since `cancel` gives only dates. With
   two stages, book Arena 10, and try a routing that cancels day 10 and adds Arena 20. Then, as from
   a second window, replace Arena 10 with Bowl 10. Confirming the first routing gets 200, and
   Bowl 10 is gone. Should a promoter be able to confirm only if the tour is as it was tried?
7. **One stadium can be confirmed to two tours for the same night.** A stranger lists a second Arena
   with the same name and place. ann books day 10 at the real one and bo at the copy, and both get
   201. The real manager sees only ann's hold. README warns of this, but in `GET /venues` the two
   differ only in their ids. Should it name each venue's manager?
8. **Two members' names can look the same.** With "ann" taken, a stranger can join as "аnn", whose
   first letter is Cyrillic (U+0430). If a manager pastes that into their list, it reads back as if
   ann were approved, but the stranger can book and ann gets `not_approved`. Should such names be
   refused?
9. **Trucks are sent straight over the sea, with no sign in the reply.** With the fleet of README's
   example, book Barcelona (41.36, 2.16) on day 30 and Rome (41.93, 12.45) on day 34. Both are
   confirmed, with two days for the sound to cover 857 km that are nearly all water. README names
   this limit. Should the itinerary mark the trips whose days are only estimated?

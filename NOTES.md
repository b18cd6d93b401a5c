# Notes

## Rules that must always hold
1. The crew is never sent farther in a day than they may drive, or along a closed road.
2. No village gets a second show within its waiting period.
3. A firm visit is never moved or canceled by anyone but its distributor, and never changes once the
   van has set out for it.
4. An accepted request is on the itinerary, and never at the cost of a confirmed visit or rest. After
   today, neither a suggested stop nor a rest that the service chose ever costs a firm request or
   visit that changing it would save.
5. The van has one stop for each day of the tour, and the days that have passed never change.
6. A distributor never sees another distributor's visits. These show in only two ways:
   - A refusal says in fixed words that the date is held (`date_taken`), that the village has a show
     too near it (`too_soon`), or that the van can't fit it in (`unreachable`). It says nothing else
     about the visit that's in the way, such as whose it is.
   - They may decide whether the distributor's own visit is `blocked`.

   So someone who asks for many dates may work out where and when the van is booked, but never for
   whom.
7. A confirmed visit or rest is blocked only by a washout report or a change to a road, which includes
   removing a village.
   - A visit is blocked only if the crew halts elsewhere on its day, or the van can no longer make it
     along with the confirmed visits that stay, the limit on work and a rest on each fixed date.
   - No visit is blocked to keep one with a smaller crowd, where keeping it instead would keep as many
     confirmed visits and rests.
8. Today's stop changes only by a washout report that puts it out of reach, names another halt, or
   brings back a show that an earlier report took off today.
   - Once the crew has named today's halt, nothing but another `halt_at` moves it.
   - Once a road has washed out behind the van, today's route changes only if the crew names a halt.
9. A show is suggested only on a market or fair day, and gives that day's largest estimate.
10. No change to the tour's dates takes a visit after today out of the tour, even a blocked one.
11. After today, the van makes no needless halt.
    - It halts only when no show would fit between the stops on either side without breaking the limit
      on work or a fixed rest, even if days have passed without a change.
    - It never drives to a halt if staying put, for that day and any rests that follow it, would keep
      every show, confirmed rest and rule with less driving in all.
12. After today, the crew is never planned to work past the limit, or on a fixed rest's date.
13. Only a planner fixes or removes a rest, and an accepted one is on the itinerary as asked.
14. After today, the van never stops in a removed village or drives through one. No road leads to
    one, and the base is never one.
15. A removal that's refused changes nothing.

## Other rules
These are the ones that neither SPEC.md nor README.md gives.

### Days and tours
- The server's clock is trusted. If it's set back by days, the next change plans those days again.
- The van drives in the morning of each stop, by the quickest open route, and stays the night. A road
  is the same in both directions.
- A tour has to begin after today, but may be any time ahead. While it's under way its base and
  first day are fixed (`under_way`), and its last day can move.
- A change to the tour that would break rule 10 gets `loses_visit`.
- The next tour may start from any base. The drive there isn't planned, or counted as work.
- Suggested stops after today can change with any booking or edit, and when a blocked visit's day
  comes. That's at midnight, or at the next start if the server was stopped. Today's stop stays even
  then, so a server that's down for all of that day can leave a halt on the day that it comes back.
- The van may drive to a halt where staying put would come to the same driving in all.

### Waiting periods
- A waiting period of 7 means seven whole days between shows, so it rules out next week's market.
- Neither halting in a village nor passing through it counts toward its waiting period.
- A longer waiting period that a firm visit or today's show would break is refused (`too_soon`). That
  includes the old visits after today of a removed village that's being added again.

### Visits
- A firm request needs a market or a fair on its date.
- Only its distributor clears a visit, even if they've left, and there's no limit on how many one
  holds.
- A proposed date has to be possible when it's proposed, but isn't held.
- A change to a road is accepted even if it blocks visits.
- A blocked visit holds its date and its waiting period against other requests and suggested shows
  until its day comes, even if its village has been removed. A missed visit holds nothing, and can
  still be moved.
- A visit's crowd is its day's largest estimate as it now is. So if its market is removed, the visit
  stands with a crowd of 0. The crowds of the confirmed visits that stay count before any blocked
  visit that could come back.

### Rests
- A `PUT /tour` without `max_work_days` lifts the limit. If the crew has already reached a new limit,
  tomorrow is a rest, so a confirmed visit tomorrow makes that `loses_visit`.
- A fixed rest with no village is confirmed wherever it's taken, and its replies have no `village`.
- Any fixed rest shows as `blocked` on its own day if the crew's `halt_at` makes that a working day.
- A refused `PUT /rests/:date` leaves the earlier rest for that date as it was. Asking again for a
  blocked rest gets `unreachable`.

### Today
- Today's stop is fixed, since the van may be there already. So a request has to be for tomorrow or
  later, and moving or canceling a visit that the van has set out for gets `begun`.
- Today's suggested stop or rest can be why a request is `unreachable`, or why a reopened road doesn't
  bring a visit back. Today's show can be why a request is `too_soon`, even if it was only suggested.
- A planner's edit that would put today's stop out of reach is refused (`needed_today`).
- With a washout behind the van, today's route stays even if a quicker one opens, and a planner's edit
  that breaks it gets `needed_today`. Reopening the road ends the washout, and today's route is then
  the quickest again.

### Washouts
- A washout on today's route leads to a detour if one fits, and otherwise to another stop. Both are
  measured from last night's village, so a crew that has already driven far should give `halt_at`.
  The route that's shown to that halt is the quickest from there, and may not be the one they took.
- A `halt_at` names today's halt whoever sends it, and even if the van was going there anyway. A later
  report can still change the route that's shown to it, if a detour fits.
- A visit that's blocked for today comes back only if today's stop is chosen again, or the crew halts
  in its village, and only if its show wouldn't be too soon.
- A show that `halt_at` brings back counts toward its waiting period. It's too soon if it's too near
  a past show or a visit after today, even a blocked one. A later report can still bring it back once
  nothing is in its way.
- A road has one washout. A second report keeps its start unless it gives `already_crossed`.
- An end that a second report keeps is checked as if it had been sent. So if a washout ends today, a
  report of `already_crossed` true gets 400, unless it gives a later `through`.

### Villages
- Zero-width spaces count as white space in a name.
- Moving a visit in a removed village, or proposing a date for it, gets 404.
- A removal gets `needed_today` if the van spent last night in that village or stops there today, even
  with no driving or on the tour's last day, or if one of its roads has washed out behind the van. If
  the van only passes through, it takes a detour, and the removal gets `needed_today` if none fits. A
  planner can fix a rest elsewhere to move a parked van.
- The base gets `in_use` even once its tour is over, until the next tour has another.
- A past stop in a removed village keeps the name that it had then, even if the id is used again.
- A village that's added under a removed one's id is the same village. The old shows count toward its
  waiting period, and the old blocked visits and rests come back once the van can reach it.

### Data from an earlier release
- An itinerary that has a needless drive (rule 11) is planned again at the next start.
- A halt that was named today counts only if its report still stands, and its washout didn't begin
  before today.
- A visit that's already outside the tour doesn't stand in the way of a change to the tour.
- A village's blank name stays, but the village can't be edited without giving it another.

# Notes

## Open questions about the spec
- **Should two small visits beat a large one, even when the large one could stay with one of them?**
  Case 6 of the ticket on washout faults blocks b (day 1: 50,000) to keep c (days 2 and 3: 100 each).
  But the van can also go b, a, c, which keeps two visits as well, for 50,100. The case and rule 21
  can't both hold, so for now the rule wins, and only c's visit on day 2 is blocked.

## Rules that must always hold
1. The crew is never sent farther in a day than they may drive, or along a closed road.
2. No village gets a second show within its waiting period.
3. A firm visit is never moved or canceled by anyone but its distributor.
4. A firm request is never refused for the sake of a suggested stop after today, and never accepted
   at the cost of a confirmed visit or rest.
5. The van has one stop for each day of the tour, and the days that have passed never change.
6. A distributor never sees another distributor's visits. These show in only two ways:
   - A refusal says in fixed words that the date is held (`date_taken`), that the village has a show
     too near it (`too_soon`), or that the van can't fit it in (`unreachable`). It says nothing else
     about the visit that's in the way, such as whose it is.
   - They may decide whether the distributor's own visit is `blocked`.

   So someone who asks for many dates may work out where and when the van is booked, but never for
   whom.
7. A confirmed visit is blocked only by a change to a road or a washout report, and only if the van
   can no longer make it along with the confirmed visits that stay, the limit on work and a rest on
   each fixed date, or the crew halts elsewhere on its day.
8. Today's stop changes only by a washout report that puts it out of reach (but see rule 19), names
   another halt, or brings back a show that an earlier report took off today.
9. An accepted request is on the itinerary, and a visit never changes once the van has set out for it.
10. A show is suggested only on a market or fair day, and gives that day's largest estimate.
11. Once a road has washed out behind the van, today's route changes only if the crew names a halt.
12. No change to the tour's dates takes a visit after today out of the tour, even a blocked one.
13. The van halts after today only when no show would fit between the stops on either side without
    breaking the limit on work or a fixed rest, even if days have passed without a change.
14. After today, the crew is never planned to work past the limit, or on a fixed rest's date.
15. A rest that the service chose after today never costs a firm visit that moving it would save.
16. Only a planner fixes or removes a rest. An accepted one is on the itinerary as asked, and is
    blocked only by a change to a road or a washout report.
17. After today, the van never stops in a removed village or drives through one. No road leads to
    one, and the base is never one.
18. A removal that's refused changes nothing.
19. Once the crew has named today's halt, nothing but another `halt_at` moves it.
20. After today, the van never drives to a halt if staying put, for that day and any rests that follow
    it, would keep every show, confirmed rest and rule with less driving in all.
21. No confirmed visit is blocked to keep one with a smaller crowd, where keeping it instead would keep
    as many confirmed visits and rests.

## Other rules
- There's one van. Days are counted in Indian time, by the server's clock, which is trusted. If it's
  set back by days, the next change plans those days again.
- A halt isn't a visit, and doesn't count toward waiting periods.
- Any halt with no driving is a rest, even on a tour with no limit. The drive to the next tour's base
  isn't counted as work.
- A `PUT /tour` without `max_work_days` lifts the limit. If the crew has already reached a new limit,
  tomorrow is a rest, so a confirmed visit tomorrow makes that `loses_visit`.
- A fixed rest with no village is confirmed wherever it's taken, and its replies have no `village`.
  Any fixed rest shows as `blocked` on its own day if the crew's `halt_at` makes that a working day.
- A refused `PUT /rests/:date` leaves the earlier rest for that date as it was. Asking again for a
  blocked rest gets `unreachable`.
- A new tour removes the fixed rests of the last one, so deleting one of those gets 404.
- `date_taken` has the same words for a rest as for a visit, since a distributor can't list rests.
- A waiting period of 7 means seven whole days between shows, so it rules out next week's market.
- A visit that's cut off keeps its date and village, leaves the itinerary, and shows as `blocked`. It
  comes back by itself if the van can reach it again.
- Only its distributor clears a visit, even if they've left, and there's no limit on how many one
  holds.
- The van drives in the morning of each stop, by the quickest open route, and stays the night.
  Passing through a village isn't a visit. A road is the same in both directions.
- A firm request needs a market or a fair too.
- A firm visit stands even if the planner later removes its market.
- Suggested stops after today can change with any booking or edit, and when a blocked visit's day
  comes. That's at midnight, or at the next start if the server was stopped. Today's stop stays even
  then, so a server that's down for all of that day can leave a halt on the day that it comes back.
- The van may still drive to a halt where staying put would come to the same driving in all. An
  itinerary from an earlier release that breaks rule 20 is planned again at the next start.
- Today's stop is fixed, since the van may be there already. So a request has to be for tomorrow or
  later, today's show counts toward its village's waiting period even if it was only suggested, and
  a visit can't be moved or canceled once the van has set out for it (`begun`).
- Today's suggested stop doesn't give way to a request, and nor does today's rest. So either can be
  why one is `unreachable`, or why a reopened road doesn't bring a visit back, and the show can be
  why one is `too_soon`.
- A planner's edit that would put today's stop out of reach is refused (`needed_today`).
- A washout on today's route leads to a detour if one fits, and otherwise to another stop. Both are
  measured from last night's village, so a crew that has already driven far should give `halt_at`.
  The route that's shown to that halt is the quickest from there, and may not be the one they took.
  Reopening the road doesn't bring today's old stop back.
- A `halt_at` names today's halt whoever sends it, and even if the van was going there anyway. A later
  report can still change the route that's shown to it, if a detour fits. One that was named under an
  earlier release counts only if its report still stands, and its washout didn't begin before today.
- With a washout behind the van, today's route stays as it is, even if a quicker one opens. A
  planner's edit that breaks that route gets `needed_today`.
- A visit that's blocked for today comes back only if today's stop is chosen again, or the crew halts
  in its village, and only if its show wouldn't be too soon.
- A show that `halt_at` brings back counts toward its waiting period. It's too soon if it's too near
  a past show or a visit after today, even a blocked one. A later report can still bring it back once
  nothing is in its way. A firm one comes back as `suggested` if its visit was canceled or moved.
- A road has one washout. A second report keeps its start unless it gives `already_crossed`.
- An end that a second report keeps is checked as if it had been sent. So if a washout ends today, a
  report of `already_crossed` true gets 400, unless it gives a later `through`.
- A change to a road is accepted even if it blocks visits. A change to the tour that would block one
  is refused (`loses_visit`). So is a longer waiting period that a firm visit or today's show would
  break (`too_soon`).
- A visit's crowd is its day's largest estimate as it now is, so it's 0 if its market was removed. The
  crowds of the confirmed visits that stay count before any blocked visit that could come back.
- A change that would break rule 12 gets `loses_visit` too. A visit that's already outside the tour,
  in saved data, doesn't stand in its way.
- A blocked visit holds its date and its waiting period against other requests and suggested shows
  until its day comes, and never displaces a confirmed visit or rest. A missed visit holds nothing,
  and can still be moved.
- A proposed date has to be possible when it's proposed, but isn't held.
- A tour has to begin after today, but may be any time ahead. While it's under way its base and
  first day are fixed (`under_way`), and its last day can move. The next tour may start from any
  base, and the drive there isn't planned. Waiting periods carry over.
- Zero-width spaces count as white space in a name. A blank name that's already saved stays, but the
  village can't be edited without giving it another.
- A village with no markets or fairs gets no suggested shows.
- Removing a village is a change to its roads, for rules 7 and 16. Its visits and fixed rests stay, and
  those still to come are blocked. Moving such a visit, or proposing a date for it, gets 404.
- A removal gets `needed_today` if the van spent last night in that village or stops there today, even
  with no driving or on the tour's last day. If the van only passes through, it takes a detour, and the
  removal gets `needed_today` if none fits. A planner can fix a rest elsewhere to move a parked van.
- Deleting a road that has washed out behind the van today gets `needed_today`, and so does removing
  either of its villages, since rule 11 needs that washout. Reopening the road ends the washout, and
  today's route is then the quickest again.
- The base gets `in_use` even once its tour is over, until the next tour has another.
- A past stop in a removed village keeps the name that it had then, even if the id is used again.
- A village that's added under a removed one's id is the same village. The old shows count toward its
  waiting period, and the old blocked visits and rests come back once the van can reach it.
- A visit to a removed village holds its date like any blocked one, until its distributor cancels it.
- Adding a village under a removed one's id gets `too_soon` if one of its old visits after today would
  break the new waiting period.

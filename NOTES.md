# Notes

## Open questions about the spec
- **What if a washout cuts off a firm visit?** The van can't use a closed road, and the visit can't
  move. So it keeps its date and village, leaves the itinerary, and shows as `blocked`. It comes
  back by itself if the van can reach it again, and only its distributor can move or cancel it.
- **Is stopping without a show a visit?** We say no. On a day with no crowd in reach, or on the way
  to a far village, the van makes a `halt`, and halts don't count toward waiting periods. Otherwise
  the van could be trapped for weeks in a valley that has one way out.
- **Does a waiting period of 7 days allow next week's market?** We say no: seven whole days have to
  pass between two shows. A planner who wants every fourth market enters 27.
- **Who can clear the visits of a distributor who has left?** Nobody, as the spec allows no
  exception. They stand until their dates pass, or their distributor cancels them, which needs a role.
  Nothing limits how many dates one distributor holds, so that could be the whole tour.
- **How much may a distributor learn from being refused?** A request can't be refused without showing
  that something is in the way, so we allow what rule 6 lists. Someone who asks for many dates and
  villages can still work out where and when the van is booked, though not for whom. Nothing limits
  such asking. One code for all three refusals would slow that down, but wouldn't stop it.
- **Does today's suggested stop give way to a firm request?** We say no, from midnight on, as the van
  may be there already. So it can be why a request is `unreachable` or `too_soon`, or why a reopened
  road doesn't bring a visit back. The crew could instead report when they set out.
- **Can the crew correct what happened?** Only on the same day, and only with a washout report. After
  midnight the van is taken to be at its planned stop, and the show to have been given. And if a
  report replaces a suggested show that was in fact given, naming its village only makes a halt, so
  the village may get another within its waiting period. A route for the crew's own log would mend both.
- **May a planner end the tour before a blocked visit?** We allow it, though not before a confirmed
  one. The visit then stays blocked when its road reopens. Refusing would let a visit that may never
  be made keep the tour from being shortened.
- **Should the past outlast a wrong clock?** We trust the server's. If it's set back by days, the next
  change plans those days again, and a visit that was done can be canceled. Storing the latest day
  seen would stop that, but then a clock that once ran ahead would freeze the tour.
- **How is a planner or a stolen password shut out?** A planner's role can't be taken away, and a
  password can't be changed or reset. Anyone else can be made a `newcomer`. Letting planners remove
  each other, or reset passwords, would also let one take over.

## Rules that must always hold
1. The crew is never sent farther in a day than they may drive, or along a closed road.
2. No village gets a second show within its waiting period.
3. A firm visit is never moved or canceled by anyone but its distributor.
4. A firm request is never refused for the sake of a suggested stop after today, and never accepted
   at the cost of a confirmed visit.
5. The van has one stop for each day of the tour, and the days that have passed never change.
6. A distributor never sees another distributor's visits. These show in only two ways:
   - A refusal says in fixed words that the date is held (`date_taken`), that the village has a show
     too near it (`too_soon`), or that the van can't fit it in (`unreachable`). It says nothing else
     about the visit that's in the way, such as whose it is.
   - They may decide whether the distributor's own visit is `blocked`.
7. A confirmed visit is blocked only by a change to a road or a washout report, and only if the van
   can no longer make it along with the confirmed visits that stay, or the crew halts elsewhere on
   its day.
8. Today's stop changes only by a washout report that puts it out of reach, or names another halt.
9. An accepted request is on the itinerary, and a visit never changes once the van has set out for it.
10. A show is suggested only on a market or fair day, and gives that day's largest estimate.
11. Once a road has washed out behind the van, today's route changes only if the crew names a halt.

## Other rules
- There's one van. Days are counted in Indian time.
- The van drives in the morning of each stop, by the quickest open route, and stays the night.
  Passing through a village isn't a visit. A road is the same in both directions.
- A firm request needs a market or a fair too. The van halts only on a day when no show would fit
  between the stops on either side.
- A firm visit stands even if the planner later removes its market.
- Suggested stops after today can change with any booking or edit.
- Today's stop is fixed, since the van may be there already. So a request has to be for tomorrow or
  later, today's show counts toward its village's waiting period even if it was only suggested, and
  a visit can't be moved or canceled once the van has set out for it (`begun`).
- A planner's edit that would put today's stop out of reach is refused (`needed_today`).
- A washout on today's route leads to a detour if one fits, and otherwise to another stop. Both are
  measured from last night's village, so a crew that has already driven far should give `halt_at`.
  The route that's shown to that halt is the quickest from there, and may not be the one they took.
  Reopening the road doesn't bring today's old stop back.
- With a washout behind the van, today's route stays as it is, even if a quicker one opens. A
  planner's edit that breaks that route gets `needed_today`.
- A visit that's blocked for today comes back only if today's stop is chosen again, or the crew halts
  in its village, and only if its show wouldn't be too soon.
- A road has one washout. A second report replaces its end, and keeps its start unless it gives
  `already_crossed`.
- A change to a road is accepted even if it blocks visits. A change to the tour that would block one
  is refused (`loses_visit`). So is a longer waiting period that a firm visit or today's show would
  break (`too_soon`).
- A blocked visit holds its date and its waiting period against other requests until its day comes,
  and never displaces a confirmed one. A missed visit holds nothing, and can still be moved.
- A proposed date has to be possible when it's proposed, but isn't held.
- A tour has to begin after today, but may be any time ahead. While it's under way its base and
  first day are fixed (`under_way`), and its last day can move. The next tour may start from any
  base, and the drive there isn't planned. Waiting periods carry over.
- Villages can't be removed. One with no markets or fairs gets no suggested shows.

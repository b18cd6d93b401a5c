# Notes

## Open questions about the spec
- **What if a washout cuts off a firm visit?** The van can't use a closed road, and the visit can't
  move. So it keeps its date and village, leaves the itinerary, and shows as `blocked`. It comes
  back by itself if the van can reach it again, and only its distributor can move or cancel it.
- **Is stopping without a show a visit?** We say no. On a day with no crowd in reach, or on the way
  to a far village, the van makes a `halt`, and halts don't count toward waiting periods. Otherwise
  the van could be trapped for weeks in a valley that has one way out.
- **Does a waiting period of 7 days allow next week's market?** We say no: seven whole days have to
  pass between two shows. A planner who wants every fourth market enters 27.

## Rules that must always hold
1. The crew is never sent farther in a day than they may drive, or along a closed road.
2. No village gets a second show within its waiting period.
3. A firm visit is never moved or canceled by anyone but its distributor.
4. A firm request is never refused for the sake of a suggested stop, and never accepted at the cost
   of another firm visit.
5. The van has one stop for each day of the tour, and the days that have passed never change.
6. A distributor never sees another distributor's visits.

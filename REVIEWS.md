# Reviews
Each review is as it was written. Both bugs have since been fixed, and so have the second review's
first three cases. The owner has decided that a visit to a removed village does hold its date.

## 2027-01-07, at ce0d36b
Two bugs were seen. Day 0 is the day of setting up, and a fair is written as day: crowd.

### Bugs
**1. The crew is sent on long drives for nothing.** A road of 240 minutes joins the base a to b, and
both wait 13 days. a has a fair (2: 100), and b has two (1: 100, and 3: 500). The tour is days 1 to
3, at 240 minutes a day, with no limit on work.
- Right: a rest in a, the show in a, and the show in b. That draws 600 with 240 minutes of driving.
  It's what the program plans without b's first fair, or with `max_work_days` of 13.
- Seen: day 1 is a 240-minute drive to b, for a `halt` with no show. Day 2 drives back to a, and
  day 3 to b again. That's the same 600 for 720 minutes, and the crew loses a day of rest. No written
  rule forbids it, but no owner would want an eight-hour round trip that gains nothing.
- It's common, with a limit on work too. Of 36 random tours of 90 days (30 villages with a weekly
  market and up to two fairs, waiting 13, 27 or 90 days, and no limit or one of 6), 28 had a drive to
  a halt that a rest could replace, with every show kept and less driving. The worst had eight.

**2. Deleting a road that has washed out behind the van changes today's route.** NOTES.md already asks
about this, and it's now been seen. Roads a–b and b–c take 40 minutes, and a–e and e–c take 45. The
van may drive 100, and today's route is a, b, c. Report a–b with `{"already_crossed":true}`, and then,
as a planner, send `DELETE /roads/a/b`.
- Right: today's route stays a, b, c, by rule 11 in NOTES.md. Removing b gets 409 `needed_today` for
  that reason.
- Seen: 200, and the route is a, e, c. It starts from a, on the far side of the washout.

### For the owner to decide
Each of these was seen, and could hurt a user.
- **Two fairs on one day can cost half the crowd.** Roads of 60 minutes join the base a, v and w, which
  all wait 3 days. v has fairs (1: 5,000, and 4: 4,950), and w has one (1: 4,900). An eight-day tour at
  240 minutes gives one show, for 5,000, where w and then v would draw 9,850. On the 36 tours above,
  the crowd was at least 95% of the best that a slower search found.
- **Mending a mistyped id forgets the village's shows.** b waits 13 days, and had a show on day 1. It's
  removed on day 3 and entered again as bb, and gets a show on day 5. The ticket gives this as a use for
  removal. Should there be a way to change an id?
- **A visit to a removed village can hold its date for good.** If its distributor has left, others get
  `date_taken`, ending the tour before it gets `loses_visit`, and the planner gets 403 for canceling
  it. If another village is given that id, the visit is confirmed there, even with no market.
- **Taking back a mistaken washout doesn't bring back today's firm visit.** The crew reports today's
  only road with `{}`, and reopens it at once. The visit stays blocked, today is a rest, and the visit
  is then `missed`. If they did give the show, they can't say so after midnight, and the village got
  another three days later, though it waits 13.
- **A crew that has driven past the daily limit can't say where it is.** A report whose `halt_at` is
  120 minutes from last night's stop, with a limit of 100, gets 409 `unreachable`, and the washout
  isn't saved either. Neither README.md nor NOTES.md gives this rule.

### Also tried
- On the built server: misspelled and repeated fields, odd names, ids, seasons and dates, each role and
  a stranger on another's visit, another's cursor, repeated idempotency keys, twelve requests at once
  for one date, a kill and a restart, and a second server on the same data. The only fault was a 500
  for a tour that ends on 9999-12-31, which no real planner would enter.
- Three maps of 500 villages and about 2,000 roads, with 366 days, 42 visits and a limit of 13. No
  change took over 1.5 s. Eight requests at once took up to 10 s in all, and reads didn't wait.
- About 140,000 random changes, on a copy whose days last half a second, with up to 14 villages, limits
  of up to 13 and waiting periods of up to 27 days. None got a 500, and no refusal changed anything. A
  separate search agreed with about 5,400 answers to requests, and found no blocked visit or rest that
  could have come back. That copy didn't run the midnight job.
- The cases above in which days pass ran as scenes on the committed code.
- Not tried: a data file that's cut short, and data from an earlier release.

## 2027-01-07, a second review, at bed0457
No new bug was seen. The code hasn't changed, so the two above still stand. This review looked where
the first didn't, and ran the built server with its clock moved from outside.

### For the owner to decide
Each of these was seen, and could hurt a user. Roads take 60 minutes, which is also a day's driving,
unless a case says otherwise.
- **A washout can block a fair of 50,000 to keep a show for 100.** Roads join the base a, b and c, and
  a–c takes 30 minutes. On a two-day tour, b (1: 50,000) is booked, and then c (2: 100). On day 0, b–c
  washes out, so only one can be kept. It's c, which saves 30 minutes of driving. Should the larger
  crowd win, or the earlier booking? No rule says.
- **A later report can overrule where the crew said they're stuck.** Roads of 30 minutes are a–b, b–c
  and a–e, and e has a fair today. The route is a, b, c. The crew reports b–c with `halt_at` b, and
  then a–b is reported with `{}`. That gets 200, not `halt_needed`, and today becomes a show in e, so
  the tour goes on from e with the van cut off in b. README.md does warn of leaving out
  `already_crossed`, but a planner who reports a road from the office may not know to send it.
- **A report that only adds `halt_at` closes the road with no end.** On day 1, the crew reports a–b
  through day 2, and a visit to b on day 5 stays confirmed. They then send `{"halt_at":"a"}`, and the
  visit is blocked. NOTES.md gives this rule, but README.md says only that a second report can correct
  the first, and an `already_crossed` that's left out is kept.
- **When a fair moves, its visit stays confirmed for no crowd.** b waits 13 days, and is booked for its
  fair (2: 5,000). The planner moves the fair to day 4. The van still gives the show on day 2, for 0,
  and sits in b on day 4 with no show. Neither the planner's reply nor the visit shows anything amiss.
- **Entering a second tour ahead of time erases the first one's fixed rests.** On day 0, the tour is
  days 1 to 20, with a fixed rest and no visits. A tour of days 100 to 120 gets 200 and replaces it.
  Putting the dates back doesn't bring back the rest. Once a tour is under way, the next can't be
  entered, or booked, until the day after it ends.
- **The crew can't say that they gave a blocked visit's show, if they were resting in its village.**
  The roads are a–b and b–c, the limit on work is 1, and b is booked for day 2. On day 1 the crew
  reports b–c with `halt_at` b, so day 2 is a rest there, and the visit is blocked. The same report on
  day 2 leaves it blocked, and b, which waits 13 days, gets a show at its fair on day 4. Yet sending
  `halt_at` a, and then b, confirms the visit.
- **A page's cursor doesn't remember `from`.** On day 6, with visits on days 1 to 8, a list from day 0
  with `limit=2` gives days 1 and 2. Its `next`, sent without `from`, gives days 6 and 7, with no sign
  that three were skipped.

### Also tried
- Data from five earlier releases (4ed3bee, 20a4889, 84eebcf, 4e8b290 and 8db45f7), after a stop and
  after a kill, in the middle of a tour. It all read the same, and could be changed. A visit that an
  old release had left outside the tour came back with the next tour.
- Data files cut short, damaged or missing, the journal or its folder replaced while in use, and
  the folder reached through a link. Where visits would have been lost, the server refused to start or
  to write, with one exception. A journal that's cut short after a kill looks like an unfinished write,
  so half of one opened with 6 of its 20 visits, and the log spoke only of 14 stray bytes.
- About 95,000 random changes over tours that follow one another, with restarts and up to 220 villages.
  None got a 500, no refusal changed anything, and no past stop changed. A separate search agreed with
  about 10,000 answers on what's `unreachable` and on how many visits and rests can be kept.
- Crowds on 34 maps of 150 to 500 villages with no waiting periods, for 12 or 60 days, with no limit
  and with limits of 3, 6 and 13. Each was within 0.1% of the largest possible.
- Maps of 500 villages built to be slow, 226 visits with 170 blocked, and twelve years of past tours.
  No change that was timed took over 2.4 s. While a distributor sent 60 slow requests at once, the
  crew's report took 1 s.
- The midnight job on the running server, names that look alike or need escaping in a path, a
  distributor whose role changes, and `PLANNER_NAME` set to a member's name. Nothing was amiss.

# Market Day Roadshow

A soap maker sends one demonstration van round Indian villages, where the crowd depends on weekly
markets and occasional fairs. This HTTP service takes bookings for the van and plans its tour, with
one stop for each day. Three kinds of people use it.

- A **planner** enters the villages, their expected crowds, the roads and the dates of the tour, and
  can give the crew days of rest.
- A **distributor** asks for a *firm visit*, which is a show in one village on one date. The service
  accepts it if the van can get there, and fills the other days with *suggested* shows.
- The **crew** reads the itinerary, and reports a *washout* when a road becomes impassable.

After each change, the service plans the rest of the tour again. It keeps each day's drive within a
limit, and leaves each village its *waiting period* between two shows. Days are counted in Indian time.

## Running it
Build the server and start it:

    stet build
    PLANNER_NAME=meera PLANNER_PASSWORD='a long password' tmp/main

That creates the first planner. The server listens on 127.0.0.1:8080 and keeps its data in data/, which
you can change with `HOST`, `PORT` and `DATA`. Other people join by themselves, and see nothing until
a planner gives them a role.

This example books a visit and plans a tour of three days around it. Run it in another shell, against
a server that has no data yet. It needs bash, curl 7.82 or later, and GNU `date` and `sed`.

```sh
token() { curl -s 127.0.0.1:8080/$1 --json "{\"name\":\"$2\",\"password\":\"a long password\"}" | sed 's/.*"token":"\([^"]*\)".*/\1/'; }
call() { curl -s -H "Authorization: Bearer $1" -X $2 127.0.0.1:8080$3 ${4:+--json} ${4:+"$4"}; echo; }
day() { TZ=Asia/Kolkata date -d "+$1 days" +%F; }

# The planner gives Ann and Raj their roles, and enters the map and the tour.
planner=$(token login meera); ann=$(token join ann); raj=$(token join raj)
{
  call $planner PUT /people/ann/role '{"role":"distributor"}'
  call $planner PUT /people/raj/role '{"role":"crew"}'
  call $planner PUT /villages/rampur '{"name":"Rampur","waiting_days":13,"fairs":[{"date":"'$(day 1)'","audience":300}]}'
  call $planner PUT /villages/sonpur '{"name":"Sonpur","waiting_days":27,"fairs":[{"date":"'$(day 2)'","audience":5000}]}'
  call $planner PUT /roads/rampur/sonpur '{"minutes":90}'
  call $planner PUT /tour '{"base":"rampur","first_day":"'$(day 1)'","last_day":"'$(day 3)'","daily_minutes":240}'
} > /dev/null

echo "Ann books Sonpur's fair:"
call $ann POST /visits '{"village":"sonpur","date":"'$(day 2)'"}'
echo "Raj reads the itinerary:"
call $raj GET /itinerary | sed 's/{"date"/\n  &/g'
echo "Raj reports a washout, which blocks Ann's visit:"
call $raj PUT /roads/rampur/sonpur/washout '{}' | sed 's/{"id"/\n  &/g'
```

It prints this, apart from the dates and the visit's id:

```text
Ann books Sonpur's fair:
{"id":"70eb6c9c5e6629c896b2d89267d2e4ae","distributor":"ann","village":"sonpur","date":"2027-01-10","status":"confirmed"}
Raj reads the itinerary:
{"today":"2027-01-08","stops":[
  {"date":"2027-01-09","village":"rampur","name":"Rampur","purpose":"suggested","rest":false,"audience":300,"route":["rampur"],"minutes":0},
  {"date":"2027-01-10","village":"sonpur","name":"Sonpur","purpose":"firm","rest":false,"audience":5000,"route":["rampur","sonpur"],"minutes":90},
  {"date":"2027-01-11","village":"sonpur","name":"Sonpur","purpose":"halt","rest":true,"audience":0,"route":["sonpur"],"minutes":0}],"blocked_visits":[]}
Raj reports a washout, which blocks Ann's visit:
{"road":{"between":["rampur","sonpur"],"minutes":90,"closed":[],"washout":{"from":"2027-01-08"}},"blocked_visits":[
  {"id":"70eb6c9c5e6629c896b2d89267d2e4ae","distributor":"ann","village":"sonpur","date":"2027-01-10","status":"blocked"}]}
```

A village can also have weekly markets, such as `"markets":[{"day":"monday","audience":300}]`. A road
can close for a season each year, as with `"closed":[{"from":"07-01","through":"09-15"}]`.

**A planner's role can't be taken away, and no password can be changed or reset.** So choose planners
with care, and guard their passwords. Anyone else can be shut out by making them a `newcomer`.

## Routes
Bodies are JSON. A planner may do all that the crew may.

| Route | Who | What |
|-|-|-|
| `POST /join`, `/login`, `/logout` | anyone | `name` (with no @) and `password` give a bearer `token` |
| `PUT /people/:name/role` | planner | `role` is `distributor`, `crew`, `planner` or `newcomer` |
| `PUT /villages/:id` | planner | Adds or replaces a village. Its `name` can't be all white space |
| `DELETE /villages/:id` | planner | Removes it with its roads, and lists the `blocked_visits` |
| `PUT`, `DELETE /roads/:one/:other` | planner | A road, with the seasons in which it's `closed` each year |
| `PUT /tour` | planner | The van's base, dates and daily driving, and any `max_work_days` in a row |
| `GET /villages`, `/tour` | any role | Shows the villages, or the tour |
| `POST /visits` | distributor | Requests a firm visit |
| `GET /visits`, `/visits/:id` | any role | A distributor sees their own. The list takes `from`, `limit` and `cursor` (the last page's `next`) |
| `PUT /visits/:id/date` | its distributor | Moves it to `date`, which is also how to agree to a proposal |
| `DELETE /visits/:id` | its distributor | Cancels it |
| `PUT /visits/:id/proposal` | planner | Proposes another `date`, and moves nothing |
| `DELETE /visits/:id/proposal` | either of them | Declines or withdraws that |
| `PUT`, `DELETE /rests/:date` | planner | Fixes a rest, in a `village` or anywhere, or removes it |
| `GET /rests` | crew | The fixed rests, from today |
| `GET /itinerary`, `/roads` | crew | The itinerary has up to 367 stops, from today or `from`, each with its route |
| `PUT /roads/:one/:other/washout` | crew | Closes a road, and plans the rest again |
| `DELETE /roads/:one/:other/washout` | crew | Reopens it |

A write that repeats an `idempotency-key` header isn't done twice.

## Stops and visits
A stop is `firm` if a distributor booked it, `suggested` if the service chose its show, and a `halt`
if it has no show.

A visit is `confirmed` while it's on the itinerary. If a road cuts it off, it keeps its date and its
village but is `blocked`, and it comes back by itself if the van can reach it again. Once its day has
passed, it's `done` or `missed`.

A refused request gets 409, and its `error` is `too_late`, `outside_tour`, `no_market`, `date_taken`,
`too_soon` or `unreachable`.

## Washouts
A washout closes the road from today. Its report may give `through` (the last day that it's closed),
`halt_at` (where the crew is stuck for the night) and `already_crossed`. Send that last one as true
if the van got over the road today, or today's stop may be replaced.

A second report can correct the first. If it gives `halt_at` or `already_crossed` and no `through`,
the washout keeps its end, unless that has passed. A report of `{}` says that the end isn't known.
If `halt_at` names a village whose show an earlier report took off today's itinerary, that show
is back, as `suggested` if its visit has since been canceled or moved. Today is a halt there instead
if the show would now be too soon, or would be suggested with no crowd.
A day can be corrected only until midnight in India, after which its stop is taken to have happened.

Where the service can't tell where the van is, a report without `halt_at` gets 409 `halt_needed`.
That's when the van has crossed a road that isn't on today's route, or has a washout both behind it
and ahead of it, or when the report would put a halt that the crew named today out of reach. A named
halt stands until midnight, even if its road is reopened or reported again.

## Removing a village
Removing a village frees its id and its place, and is like deleting all of its roads at once. Its
visits and fixed rests are blocked, and the days that have passed stay as they were. The tour's base
gets 409 `in_use`, and a village or a road that the van needs today gets 409 `needed_today`. That
includes a road that has washed out behind it.

## Rests
A rest is a day with no show and no driving, so it's a `halt` whose `rest` is true. Days outside a
tour count as rests.

With `max_work_days`, from 1 to 13, no day after today is planned as work if that would make more
working days in a row, counting today and the days gone by. The service puts the rests where they
cost the least crowd that it can find, and moves those after today to make way for a firm request.

That has two limits.
- A day with no show that ends in last night's village is a rest, even if the crew set out and turned
  back. A planner can fix another rest to make up for it.
- When a washout has today's stop chosen again, today may be work past a limit that was set today, but
  only to keep more visits or rests, or visits with a larger crowd.

A planner can also fix a rest, with `{}` or with a `village` that the van has to reach by the night
before. It's `confirmed` if the itinerary has it as asked, and otherwise `blocked`. The refusals, in
order, are 404 for an unknown village, `too_late`, `outside_tour`, `date_taken` (a visit has the
date, even a blocked one) and `unreachable`. Once its day has come, it can't be removed (`too_late`).
- A request, a move or a proposal for its date gets `date_taken`. One of those, or a new fixed rest,
  gets `unreachable` if no tour could keep it along with the limit, all confirmed visits and rests,
  and a rest on each fixed date.
- A change to the tour gets `loses_visit` if it would block a visit, and `loses_rest` if it would
  block only a rest. Fixed rests that its new dates leave out are removed.
- When a road closes, the limit and each fixed date still stand after today. The van keeps as many
  confirmed visits as it can, then as many confirmed rests, and then the visits whose estimates add up
  to most. A blocked rest is taken wherever suits the tour. What's blocked comes back, in that same
  order, when it displaces nothing confirmed.
- `halt_at` is accepted even on a rest day. If the crew has then reached the limit, tomorrow is a
  rest, even if that blocks a visit.

## Limits
There's room for 500 villages (each with 100 fairs), 2,000 roads (each with 12 seasons) and 366
days of a tour still to come. At those sizes a change takes under a second, or a few with a limit on
work or on a map that's built to be slow, and other changes wait for it.

These limits are known, and are meant to stay.
- On a small map with two fairs on one day, the search can miss half the crowd.
- A village that's entered again under a new id forgets its shows, so it may get another too soon.
- Reopening a road doesn't bring back today's visit, or any other stop that a report took off today.
- A crew that's resting in a blocked visit's village can't report its show without naming another halt
  first.
- `halt_at` must be within a day's drive of last night's stop, or the whole report is refused.
- A visit stays confirmed, with no warning, when its fair moves.
- There's one tour at a time. Entering another replaces it, and drops the fixed rests outside its dates.
- A `cursor` needs the same `from` as its first page, or the list may skip visits.
- A tour that ends on 9999-12-31 gets 500.

## Finding your way in the code
SPEC.md is the owner's brief. NOTES.md has the rules that must always hold, and the finer ones that
this page leaves out. A change passes through the code in this order.

1. A route in src/api/ reads the request.
2. A module such as src/booking.stet, src/tour_edits.stet or src/washouts.stet accepts or refuses it,
   and edits the data that src/state.stet declares.
3. src/planning.stet plans the days ahead, using the search in src/search.stet.
4. src/rules.stet checks the result, which is saved only if it passes.

The tests in src/scenes/ play short stories against the real server. Those in src/model/ compare
generated histories with a plain model, and the scripts in test/ run the largest sizes. Run
`stet test --scripts` for the tests, and `stet prove` for the proofs.

## What is proved and what is only tested
What's proved holds for every input, and what's tested holds for the cases that were tried.

The proofs and checks about visits and the itinerary are about what's saved. That a request is saved
as it was meant, and that a reply shows what's saved, is only tested. So is which day and weekday it
is in India.

**Proved for every route**
- Nobody but its distributor books, moves or cancels a visit. A washout or a change to the map can
  still block it.
- When a visit is accepted, its day is after today, and is a firm stop.
- A visit that's on the itinerary can't be moved or canceled once its day has come. It can be if a
  washout report takes it off, even if the van had set out.
- The stop of a day that has passed never changes, by the server's clock.

**Checked on every change, by checks that are proved.** The planning code isn't proved, so a change
is saved only if it passes these checks. src/promises.stet spells them out.

A saved itinerary keeps these promises, and goes on keeping them as the days go by.
- No remaining stop is in a removed village, and after today no route passes through one. No road
  leads to one, and the base isn't one.
- Each remaining day of the tour has one stop, and no other day after today has any.
- Each of those stops has a route from the night before, which fits in the daily limit and uses no
  road in its closed seasons or during its washout.
- No remaining show is within its village's waiting period of any earlier one, on any tour. That
  counts only the shows on the itinerary under the same id. So it misses one that a washout report
  took off, or that was given before the village was entered again under a new id.
- Each remaining firm stop is in the village that a distributor asked for on that date.
- Each remaining show gives its day's largest estimate, and after today none is suggested without a
  crowd.
- No day after today is work if that makes more working days in a row than the limit.
- After today, a fixed rest's date has no show and no driving, even if the rest is blocked.

A change also keeps these promises about the visits after today.
- A change to the tour's dates takes none of them out of the tour, even a blocked one.
- A confirmed visit is blocked only if the van can't make it. That is, no tour from tonight's stop
  could keep it along with the confirmed visits that stay, the limit on work and a rest on each fixed
  date, wherever the other rests were put.

Each check but the last is also proved never to refuse a change that keeps its promise. It's only
tested that the last one doesn't, and that the planning code always finds an itinerary that passes.
A change such as a login skips the checks, as it touches no village, road, tour, stop, visit or fixed
rest. Telling those changes apart is only tested too.

**Checked on every change, by checks that are only tested**
- Only a washout report or a change to a road can block a visit or a fixed rest. Removing a village
  changes its roads. It's proved that the check notices each visit or rest that a change blocks.
- When a visit is blocked, no tour from tonight's stop would keep more confirmed visits after today, or
  as many and more confirmed rests, or as many of both and a larger crowd at those visits.
- A removal leaves each past stop its name.
- A rest is fixed only after today, on a date with no visit, and is then on the itinerary as asked.
- Only a washout report changes today's stop, and only if the stop is out of reach, or the crew names
  another halt or a show that was taken off. It's proved that a stop that's judged out of reach
  really is.
- Once the crew has named today's halt, only another `halt_at` moves it.
- With a washout behind the van, today's route changes only if the crew names a halt. That road can't
  be deleted until the next day, by itself or with a village.
- The van halts after today only when no show would fit between the stops on either side without
  breaking the limit or a fixed rest.
- After today, the van never drives to a halt if staying put, for that day and any rests that follow
  it, would keep every show and confirmed rest with less driving in all.
- Only a planner changes the map, the tour or the fixed rests, or proposes a date.

**Proved about what a distributor is sent.** That each route passes on the real caller, and sends
nothing more, is only tested.
- A visit that's asked for by its id is their own, and so is each one in their list.
- When the booking rules refuse a request or a move, it's with one of the fixed messages in
  src/refusal.stet.
- A new request for a date that's taken gets the same refusal whoever has that date, and wherever,
  and whether it's for a visit or a rest.

**Only tested**
- A request, a move, a proposal, a fixed rest, a planner's edit or removal, or a washout report is
  accepted exactly when the rules allow it, whatever stops and rests the service chose after today,
  and gets the right refusal if not. A closed road or a removal blocks as few confirmed visits as it
  can, then as few confirmed rests, and then as small a crowd. They come back when they can, and the
  larger crowd first. Unless the crew names a halt, today's route agrees with what they say they've
  crossed. A show that was taken off comes back when they name its village. Generated histories
  compare all of that with a plain model, on four villages, with limits of up to 3 days.
- A removal that's refused changes nothing. The store discards a change that fails, and each kind of
  refusal is tried, with a restart after it.
- Other distributors' visits show no more than rule 6 in NOTES.md allows. Some scenes are played
  twice, with only a rival's visit changed, and every reply is compared. Timing isn't.
- The van doesn't go round by several halts where staying put through them would save driving.
- No halt becomes needless as days pass without a change, whether the server was running or stopped.
- The van draws good crowds on random maps. On eight-day tours of up to 20 villages with no waiting
  periods, it draws the largest possible crowd. With waiting periods of up to 3 days and up to 12
  villages, it drew 99% of that over hundreds of tours, and at least 85% on each. Both hold with limits
  on work of up to 4 days too. No test compares longer tours, waiting periods or limits. The 85% is no
  guarantee, as the first of the limits above shows.
- Who may read what, requests at the same time, crashes, and the largest sizes.

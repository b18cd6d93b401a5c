# Market Day Roadshow

An HTTP service that books a demonstration van into villages on their market days, and fills the
dates between firm visits with a tour that the van can drive. A planner enters the map, distributors
request firm visits, and the crew reads the itinerary and reports washouts. Every change plans the
rest of the tour again. NOTES.md has the open questions and the finer rules.

## Running it

    stet build
    PLANNER_NAME=meera PLANNER_PASSWORD='a long password' tmp/main

That creates the first planner, listens on 127.0.0.1:8080 (`HOST`, `PORT`), and keeps its data in
data/ (`DATA`). Others join by themselves, and see nothing until a planner gives them a role. In
another shell, with GNU `date`:

```sh
token() { curl -s 127.0.0.1:8080/$1 --json "{\"name\":\"$2\",\"password\":\"a long password\"}" | sed 's/.*"token":"\([^"]*\)".*/\1/'; }
call() { curl -s -H "Authorization: Bearer $1" -X $2 127.0.0.1:8080$3 ${4:+--json} ${4:+"$4"}; echo; }
day() { TZ=Asia/Kolkata date -d "+$1 days" +%F; }

planner=$(token login meera); ann=$(token join ann); raj=$(token join raj)
call $planner PUT /people/ann/role '{"role":"distributor"}'
call $planner PUT /people/raj/role '{"role":"crew"}'

call $planner PUT /villages/rampur '{"name":"Rampur","waiting_days":13,"markets":[{"day":"monday","audience":300}]}'
call $planner PUT /villages/sonpur '{"name":"Sonpur","waiting_days":27,"fairs":[{"date":"'$(day 3)'","audience":5000}]}'
call $planner PUT /roads/rampur/sonpur '{"minutes":90,"closed":[{"from":"07-01","through":"09-15"}]}'
call $planner PUT /tour '{"base":"rampur","first_day":"'$(day 1)'","last_day":"'$(day 7)'","daily_minutes":240}'

call $ann POST /visits '{"village":"sonpur","date":"'$(day 3)'"}'  # refused in the monsoon
call $raj GET /itinerary
call $raj PUT /roads/rampur/sonpur/washout '{}'                    # Ann's visit is now blocked
```

## Routes
Bodies are JSON. A planner may do all that the crew may.

| Route | Who | What |
|-|-|-|
| `POST /join`, `/login`, `/logout` | anyone | `name` (with no @) and `password` give a bearer `token` |
| `PUT /people/:name/role` | planner | `role` is `distributor`, `crew`, `planner` or `newcomer` |
| `PUT /villages/:id` | planner | Adds or replaces a village |
| `PUT`, `DELETE /roads/:one/:other` | planner | A road, with the seasons in which it's `closed` each year |
| `PUT /tour` | planner | The van's base, dates and daily driving |
| `GET /villages`, `/tour` | any role | |
| `POST /visits` | distributor | Requests a firm visit |
| `GET /visits`, `/visits/:id` | any role | A distributor sees their own. The list takes `from`, `limit` and `cursor` (the last page's `next`) |
| `PUT /visits/:id/date` | its distributor | Moves it to `date`, which is also how to agree to a proposal |
| `DELETE /visits/:id` | its distributor | Cancels it |
| `PUT /visits/:id/proposal` | planner | Proposes another `date`, and moves nothing |
| `DELETE /visits/:id/proposal` | either of them | Declines or withdraws that |
| `GET /itinerary`, `/roads` | crew | The itinerary has up to 367 stops, from today or `from`, each with its route |
| `PUT /roads/:one/:other/washout` | crew | Closes a road, and plans the rest again |
| `DELETE /roads/:one/:other/washout` | crew | Reopens it |

A washout closes the road from today. Its report may give `through` (the last day that it's closed),
`halt_at` (where the crew is stuck for the night) and `already_crossed`. Send that last one as true
if the van got over the road today, or today's stop may be replaced.

A stop is `firm`, `suggested`, or a `halt` with no show. A visit is `confirmed` or `blocked`, and
later `done` or `missed`. A refused request gets 409, and its `error` is `too_late`, `outside_tour`,
`no_market`, `date_taken`, `too_soon` or `unreachable`. A write that repeats an `idempotency-key`
header isn't done twice.

There's room for 500 villages (each with 100 fairs), 2,000 roads (each with 12 seasons) and 366
days ahead. At those sizes a change takes under a second, and other changes wait for it.

## How sure it is
**Proved**
- No route lets anyone but its distributor book, move or cancel a visit.
- No route changes the stop of a day that has passed, by the server's clock.
- A road counts as closed exactly in its seasons and during its washout.
- Two of a village's shows count as too close exactly when fewer whole days lie between them than
  its waiting period. Gathering the shows to compare is only tested.
- A route that passes the driving check joins its two stops, uses only open roads and fits in the
  daily limit. That every remaining day is given to that check is only tested.
- Asking for one visit by its id gives a distributor only their own. The list is only tested.

**Checked on every change,** which isn't saved if a check fails. The planning code itself isn't proved.
- Each remaining day has one stop, within a day's drive of the last one on open roads.
- No remaining show is within its village's waiting period.
- Each remaining firm stop is a visit that was asked for, and only a change to a road can block one.
- Only a washout report changes today's stop, and only a planner changes the map or the tour.

**Only tested**
- A request is accepted exactly when the rules allow it, whatever stops were suggested, and a closed
  road blocks as few confirmed visits as it can. Both are compared with plain models.
- Suggested stops draw good crowds. The search doesn't always find the largest total.
- Who may read what, requests at the same time, crashes, and the largest sizes.

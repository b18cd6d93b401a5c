#!/usr/bin/env python3
"""Each village is a day from the next, so the van halts for most of a year on its way to one visit."""
from roadshow import DATES, VILLAGES, call, log_in, new_road, put_tour, running_server, timings

with running_server():
    planner, ann = log_in()
    visits = {"v1": (DATES[0], 100), "v330": (DATES[-1], 50000)}
    for n in range(VILLAGES):
        fairs = [{"date": str(date), "audience": crowd} for name, (date, crowd) in visits.items() if name == f"v{n}"]
        call(planner, "PUT", f"/villages/v{n}", {"name": "x", "waiting_days": 0, "fairs": fairs})
        for back in range(1, min(n, 4) + 1):
            road = dict(new_road(), minutes=61) if back > 1 else {"minutes": 60}
            call(planner, "PUT", f"/roads/v{n - back}/v{n}", road)

    # This short cut closes after the first day. Once it's the only way, one visit has to go.
    closed = {"from": DATES[1].strftime("%m-%d"), "through": DATES[99].strftime("%m-%d")}
    call(planner, "PUT", "/roads/v0/v3", {"minutes": 60, "closed": [closed]})
    put_tour(planner, 60, max_work_days=13)
    for name, (date, _) in visits.items():
        call(ann, "POST", "/visits", {"village": name, "date": str(date)}, 201)
    blocked = call(planner, "DELETE", "/roads/v1/v2")["blocked_visits"]
    assert [visit["village"] for visit in blocked] == ["v1"]
    stops = call(planner, "GET", "/itinerary")["stops"]
    assert sum(stop["minutes"] for stop in stops) == 328 * 60
    print("the longest drive:", timings())

#!/usr/bin/env python3
"""Plans a year on the map that's slowest to search.

The crowds shrink along a line, so each tour is the nearest yet to all the villages after it.
"""
from roadshow import DATES, FIRST, VILLAGES, WEEKDAYS, call, check_itinerary, log_in, put_tour, running_server, timings

with running_server():
    planner, _ = log_in()
    villages, roads = {}, {}
    for n in range(VILLAGES):
        markets = [{"day": day, "audience": 1000 - n} for day in WEEKDAYS]
        villages[f"v{n}"] = {"name": "x", "waiting_days": 0, "markets": markets}
        call(planner, "PUT", f"/villages/v{n}", villages[f"v{n}"])
        for back, minutes in [(1, 2), (2, 4), (3, 7), (4, 9)][:n]:
            road = roads[frozenset((f"v{n - back}", f"v{n}"))] = {"minutes": minutes, "closed": []}
            call(planner, "PUT", f"/roads/v{n - back}/v{n}", road)
    put_tour(planner, 1440)
    assert all(stop["audience"] == 1000 for stop in check_itinerary(planner, villages, roads, 1440))
    print("the slowest map:", timings())

    # If each day's crowds beat the last, a later rest always costs more. So the search has to keep
    # a tour for every count of days worked.
    put_tour(planner, 1440, last_day=str(FIRST))  # This keeps the edits quick.
    for n in range(VILLAGES):
        dates = list(enumerate(DATES))[n % 4::4]
        villages[f"v{n}"]["fairs"] = [{"date": str(date), "audience": 2000 + 600 * day - n} for day, date in dates]
        call(planner, "PUT", f"/villages/v{n}", villages[f"v{n}"])
    put_tour(planner, 1440, max_work_days=13)
    check_itinerary(planner, villages, roads, 1440, 13)
    print("the slowest map, with a limit on work:", timings())

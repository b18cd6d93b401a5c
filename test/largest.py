#!/usr/bin/env python3
"""Runs the built server at its limits: 500 villages, 2,000 roads and a tour of 366 days.

It checks each itinerary against the map that it sent, and prints how long the slowest calls took.
"""
from roadshow import (
    DATES, ROADS, VILLAGES, WEEKDAYS, call, check_itinerary, log_in, new_road, put_tour, rng, running_server, timings,
)


def new_village():
    return {
        "name": "गाँव" * 25,
        "waiting_days": rng.choice([6, 27, 90, 3660]),
        "markets": [{"day": day, "audience": rng.randint(50, 900)} for day in WEEKDAYS],
        "fairs": [{"date": str(date), "audience": rng.randint(500, 5000)} for date in rng.sample(DATES, 100)],
    }


def enter_map(planner):
    villages = {f"v{n}": new_village() for n in range(VILLAGES)}
    roads = {frozenset((f"v{n - 1}", f"v{n}")): new_road() for n in range(1, VILLAGES)}
    while len(roads) < ROADS:
        one = rng.randrange(VILLAGES)
        roads[frozenset((f"v{one}", f"v{(one + rng.randint(2, 25)) % VILLAGES}"))] = new_road()
    for name, village in villages.items():
        call(planner, "PUT", f"/villages/{name}", village)
    for ends, road in roads.items():
        call(planner, "PUT", "/roads/" + "/".join(ends), road)
    call(planner, "PUT", "/villages/one-more", new_village(), expect=409)
    call(planner, "PUT", "/roads/v0/v250", new_road(), expect=409)
    assert len(call(planner, "GET", "/villages")["villages"]) == VILLAGES
    assert len(call(planner, "GET", "/roads")["roads"]) == ROADS
    return villages, roads


def book_and_wash_out(planner, ann, villages, roads, stops):
    """Any suggested stop can be made firm, and one washout costs none of them."""
    wanted = [stop for stop in stops if stop["purpose"] == "suggested"][::60]
    for stop in wanted:
        visit = call(ann, "POST", "/visits", {"village": stop["village"], "date": stop["date"]}, 201)
    call(planner, "PUT", f"/visits/{visit['id']}/proposal", {"date": str(DATES[-2])})
    call(ann, "PUT", f"/visits/{visit['id']}/date", {"date": str(DATES[-2])})
    call(ann, "DELETE", f"/visits/{visit['id']}", expect=204)
    call(planner, "PUT", "/villages/v7", villages["v7"])

    ends = next(stop["route"][:2] for stop in stops if len(stop["route"]) > 1)
    assert call(planner, "PUT", "/roads/" + "/".join(ends) + "/washout", {})["blocked_visits"] == []
    del roads[frozenset(ends)]
    stops = check_itinerary(planner, villages, roads, 1440)
    assert sum(stop["purpose"] == "firm" for stop in stops) == len(wanted) - 1


def cut_off_last_show(planner, ann, villages, roads):
    """Blocks a visit at the end of the tour, so that the server has to check a whole year for a way to it."""
    stops = check_itinerary(planner, villages, roads, 1440)
    last = [stop for stop in stops if stop["purpose"] == "suggested" and stop["village"] != "v0"][-1]
    visit = call(ann, "POST", "/visits", {"village": last["village"], "date": last["date"]}, 201)
    for ends in [ends for ends in roads if last["village"] in ends]:
        blocked = call(planner, "DELETE", "/roads/" + "/".join(ends))["blocked_visits"]
        del roads[ends]
    assert visit["id"] in [each["id"] for each in blocked]
    check_itinerary(planner, villages, roads, 1440)
    return last["village"]


def plan_with_rests(planner, ann, villages, roads, cut_off):
    """The longest limit gives the search the most tours to keep."""
    put_tour(planner, 1440, max_work_days=13)
    stops = check_itinerary(planner, villages, roads, 1440, 13)
    dates = [stop["date"] for stop in stops if stop["purpose"] == "suggested"][100:102]
    for date in dates:
        assert call(planner, "PUT", f"/rests/{date}", {"village": "v250"})["status"] == "confirmed"
    call(planner, "DELETE", f"/rests/{dates[0]}", expect=204)
    assert [rest["date"] for rest in call(planner, "GET", "/rests")["rests"]] == dates[1:]

    show = [stop for stop in stops if stop["purpose"] == "suggested"][200]
    call(ann, "POST", "/visits", {"village": show["village"], "date": show["date"]}, 201)

    # The blocked visit comes back, and then the server has to check a whole year for a way to it again.
    assert call(planner, "PUT", f"/roads/v0/{cut_off}", {"minutes": 10})["blocked_visits"] == []
    assert len(call(planner, "DELETE", f"/roads/v0/{cut_off}")["blocked_visits"]) == 1

    stops = check_itinerary(planner, villages, roads, 1440, 13)
    assert [(stop["village"], stop["rest"]) for stop in stops if stop["date"] == dates[1]] == [("v250", True)]


def remove_villages(planner, villages, roads):
    """One has a confirmed visit, and the other has a fixed rest."""
    firm = [stop for stop in call(planner, "GET", "/itinerary")["stops"] if stop["purpose"] == "firm"]
    booked = next(stop["village"] for stop in reversed(firm) if stop["village"] not in ("v0", "v250"))
    for name in [booked, "v250"]:
        blocked = call(planner, "DELETE", f"/villages/{name}")["blocked_visits"]
        del villages[name]
        for ends in [ends for ends in roads if name in ends]:
            del roads[ends]
    assert booked in [visit["village"] for visit in blocked]
    assert [rest["status"] for rest in call(planner, "GET", "/rests")["rests"]] == ["blocked"]
    assert {village["id"] for village in call(planner, "GET", "/villages")["villages"]} == set(villages)
    assert all(set(road["between"]) <= set(villages) for road in call(planner, "GET", "/roads")["roads"])
    return check_itinerary(planner, villages, roads, 1440, 13)


with running_server():
    planner, ann = log_in()
    villages, roads = enter_map(planner)
    for minutes in [60, 240, 1440]:
        put_tour(planner, minutes)
        stops = check_itinerary(planner, villages, roads, minutes)

    book_and_wash_out(planner, ann, villages, roads, stops)
    cut_off = cut_off_last_show(planner, ann, villages, roads)
    print("with no limit on work:", timings())

    plan_with_rests(planner, ann, villages, roads, cut_off)
    stops = remove_villages(planner, villages, roads)
    print("with a limit on work:", timings())

# It's all really on the disk.
with running_server() as server:
    assert call(planner, "GET", "/itinerary")["stops"] == stops
    server.terminate()
    assert server.wait(20) == 0

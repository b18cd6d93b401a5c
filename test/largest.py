#!/usr/bin/env python3
"""Runs the built server at its limits: 500 villages, 2,000 roads and a tour of 366 days.

It checks each itinerary against the map that it sent, and prints how long the slowest calls took.
"""
import datetime
import http.client
import json
import os
import random
import subprocess
import tempfile
import time

VILLAGES, ROADS, DAYS = 500, 2000, 366
WEEKDAYS = "monday tuesday wednesday thursday friday saturday sunday".split()
INDIA = datetime.timezone(datetime.timedelta(hours=5, minutes=30))

# The tour starts in two days, so that midnight may pass during the test.
FIRST = datetime.datetime.now(INDIA).date() + datetime.timedelta(days=2)
DATES = [FIRST + datetime.timedelta(days=n) for n in range(DAYS)]

rng = random.Random(1)
slowest = {}


def start(**more_settings):
    settings = dict(os.environ, PLANNER_NAME="meera", PLANNER_PASSWORD="a long password", **more_settings)
    server = subprocess.Popen([os.environ["PROGRAM"]], env=settings, stdout=subprocess.PIPE)
    assert server.stdout.readline(), "the server didn't start"
    return server


def call(token, method, path, body=None, expect=200):
    connection = http.client.HTTPConnection("127.0.0.1", int(os.environ["PORT"]), timeout=60)
    headers = {"content-type": "application/json"}
    if token:
        headers["authorization"] = f"Bearer {token}"
    began = time.monotonic()
    connection.request(method, path, None if body is None else json.dumps(body), headers)
    response = connection.getresponse()
    text = response.read()
    connection.close()
    kind = f"{method} /{path.split('/')[1].split('?')[0]}"
    slowest[kind] = max(slowest.get(kind, 0), time.monotonic() - began)
    assert response.status == expect, (method, path, response.status, text[:300])
    return json.loads(text) if text else None


def timings():
    """Returns the slowest call of each kind since this was last asked."""
    text = ", ".join(f"{kind} {seconds * 1000:.0f} ms" for kind, seconds in slowest.items())
    slowest.clear()
    return text


def new_village():
    return {
        "name": "गाँव" * 25,
        "waiting_days": rng.choice([6, 27, 90, 3660]),
        "markets": [{"day": day, "audience": rng.randint(50, 900)} for day in WEEKDAYS],
        "fairs": [{"date": str(date), "audience": rng.randint(500, 5000)} for date in rng.sample(DATES, 100)],
    }


def new_road():
    days = [date.strftime("%m-%d") for date in rng.sample(DATES, 12)]
    return {"minutes": rng.randint(10, 60), "closed": [{"from": day, "through": day} for day in days]}


def check_itinerary(planner, villages, roads, daily_minutes, max_work_days=DAYS):
    stops = call(planner, "GET", "/itinerary")["stops"]
    assert [stop["date"] for stop in stops] == [str(date) for date in DATES]
    at, last_show, worked = "v0", {}, 0
    for index, stop in enumerate(stops):
        route = stop["route"]
        assert route[0] == at and route[-1] == stop["village"]
        taken = [roads[frozenset(ends)] for ends in zip(route, route[1:])]
        assert sum(road["minutes"] for road in taken) == stop["minutes"] <= daily_minutes
        assert all(season["from"] != stop["date"][5:] for road in taken for season in road["closed"])
        assert stop["rest"] == (stop["purpose"] == "halt" and stop["village"] == at)
        worked = 0 if stop["rest"] else worked + 1
        assert worked <= max_work_days
        at = stop["village"]
        if stop["purpose"] != "halt":
            assert at not in last_show or index - last_show[at] > villages[at]["waiting_days"]
            last_show[at] = index
    shows = sum(stop["purpose"] != "halt" for stop in stops)
    print(f"{daily_minutes} minutes a day: {shows} shows, {sum(s['audience'] for s in stops)} people")
    assert shows >= (DAYS - DAYS // (max_work_days + 1)) * 0.9
    return stops


def enter_map(planner):
    villages = {f"v{n}": new_village() for n in range(VILLAGES)}
    roads = {frozenset((f"v{n - 1}", f"v{n}")): new_road() for n in range(1, VILLAGES)}
    while len(roads) < ROADS:
        one = rng.randrange(VILLAGES)
        roads[frozenset((f"v{one}", f"v{(one + rng.randint(2, 25)) % VILLAGES}"))] = new_road()
    for name, village in villages.items():
        call(planner, "PUT", f"/villages/{name}", village)
    for ends, road in roads.items():
        call(planner, "PUT", "/roads/" + "/".join(ends), road)
    call(planner, "PUT", "/villages/one-more", new_village(), expect=409)
    call(planner, "PUT", "/roads/v0/v250", new_road(), expect=409)
    assert len(call(planner, "GET", "/villages")["villages"]) == VILLAGES
    assert len(call(planner, "GET", "/roads")["roads"]) == ROADS
    return villages, roads


def put_tour(planner, daily_minutes, **more):
    tour = {"base": "v0", "first_day": str(DATES[0]), "last_day": str(DATES[-1])}
    call(planner, "PUT", "/tour", dict(tour, daily_minutes=daily_minutes, **more))


def plan_with_rests(planner, ann, villages, roads, cut_off):
    """The longest limit gives the search the most tours to keep."""
    print("with no limit on work:", timings())
    put_tour(planner, 1440, max_work_days=13)
    stops = check_itinerary(planner, villages, roads, 1440, 13)
    dates = [stop["date"] for stop in stops if stop["purpose"] == "suggested"][100:102]
    for date in dates:
        assert call(planner, "PUT", f"/rests/{date}", {"village": "v250"})["status"] == "confirmed"
    call(planner, "DELETE", f"/rests/{dates[0]}", expect=204)
    assert [rest["date"] for rest in call(planner, "GET", "/rests")["rests"]] == dates[1:]

    show = [stop for stop in stops if stop["purpose"] == "suggested"][200]
    call(ann, "POST", "/visits", {"village": show["village"], "date": show["date"]}, 201)

    # The blocked visit comes back, and then the server has to check a whole year for a way to it again.
    assert call(planner, "PUT", f"/roads/v0/{cut_off}", {"minutes": 10})["blocked_visits"] == []
    assert len(call(planner, "DELETE", f"/roads/v0/{cut_off}")["blocked_visits"]) == 1

    stops = check_itinerary(planner, villages, roads, 1440, 13)
    assert [(stop["village"], stop["rest"]) for stop in stops if stop["date"] == dates[1]] == [("v250", True)]


def cut_off_last_show(planner, ann, villages, roads):
    """Blocks a visit at the end of the tour, so that the server has to check a whole year for a way to it."""
    stops = check_itinerary(planner, villages, roads, 1440)
    last = [stop for stop in stops if stop["purpose"] == "suggested" and stop["village"] != "v0"][-1]
    visit = call(ann, "POST", "/visits", {"village": last["village"], "date": last["date"]}, 201)
    for ends in [ends for ends in roads if last["village"] in ends]:
        blocked = call(planner, "DELETE", "/roads/" + "/".join(ends))["blocked_visits"]
        del roads[ends]
    assert visit["id"] in [each["id"] for each in blocked]
    check_itinerary(planner, villages, roads, 1440)
    return last["village"]


def remove_villages(planner, villages, roads):
    """One has a confirmed visit, and the other has a fixed rest."""
    firm = [stop for stop in call(planner, "GET", "/itinerary")["stops"] if stop["purpose"] == "firm"]
    booked = next(stop["village"] for stop in reversed(firm) if stop["village"] not in ("v0", "v250"))
    for name in [booked, "v250"]:
        blocked = call(planner, "DELETE", f"/villages/{name}")["blocked_visits"]
        del villages[name]
        for ends in [ends for ends in roads if name in ends]:
            del roads[ends]
    assert booked in [visit["village"] for visit in blocked]
    assert [rest["status"] for rest in call(planner, "GET", "/rests")["rests"]] == ["blocked"]
    assert {village["id"] for village in call(planner, "GET", "/villages")["villages"]} == set(villages)
    assert all(set(road["between"]) <= set(villages) for road in call(planner, "GET", "/roads")["roads"])
    return check_itinerary(planner, villages, roads, 1440, 13)


def plan_slowest_map():
    """The crowds shrink along a line, so each tour is the nearest yet to all the villages after it."""
    with tempfile.TemporaryDirectory() as folder:
        server = start(DATA=f"{folder}/data")
        try:
            planner = call(None, "POST", "/login", {"name": "meera", "password": "a long password"})["token"]
            villages, roads = {}, {}
            for n in range(VILLAGES):
                markets = [{"day": day, "audience": 1000 - n} for day in WEEKDAYS]
                villages[f"v{n}"] = {"name": "x", "waiting_days": 0, "markets": markets}
                call(planner, "PUT", f"/villages/v{n}", villages[f"v{n}"])
                for back, minutes in [(1, 2), (2, 4), (3, 7), (4, 9)][:n]:
                    road = roads[frozenset((f"v{n - back}", f"v{n}"))] = {"minutes": minutes, "closed": []}
                    call(planner, "PUT", f"/roads/v{n - back}/v{n}", road)
            put_tour(planner, 1440)
            assert all(stop["audience"] == 1000 for stop in check_itinerary(planner, villages, roads, 1440))
            print("the slowest map:", timings())

            # If each day's crowds beat the last, a later rest always costs more. So the search has to keep
            # a tour for every count of days worked.
            put_tour(planner, 1440, last_day=str(FIRST))  # This keeps the edits quick.
            for n in range(VILLAGES):
                dates = list(enumerate(DATES))[n % 4::4]
                villages[f"v{n}"]["fairs"] = [{"date": str(date), "audience": 2000 + 600 * day - n} for day, date in dates]
                call(planner, "PUT", f"/villages/v{n}", villages[f"v{n}"])
            put_tour(planner, 1440, max_work_days=13)
            check_itinerary(planner, villages, roads, 1440, 13)
            print("the slowest map, with a limit on work:", timings())
        finally:
            server.kill()
            server.wait()


def plan_longest_drive():
    """Each village is a day from the next, so the van halts for most of a year on its way to one visit."""
    with tempfile.TemporaryDirectory() as folder:
        server = start(DATA=f"{folder}/data")
        try:
            planner = call(None, "POST", "/login", {"name": "meera", "password": "a long password"})["token"]
            ann = call(None, "POST", "/join", {"name": "ann", "password": "her own password"})["token"]
            call(planner, "PUT", "/people/ann/role", {"role": "distributor"}, 204)
            visits = {"v1": (DATES[0], 100), "v330": (DATES[-1], 50000)}
            for n in range(VILLAGES):
                fairs = [{"date": str(date), "audience": crowd} for name, (date, crowd) in visits.items() if name == f"v{n}"]
                call(planner, "PUT", f"/villages/v{n}", {"name": "x", "waiting_days": 0, "fairs": fairs})
                for back in range(1, min(n, 4) + 1):
                    road = dict(new_road(), minutes=61) if back > 1 else {"minutes": 60}
                    call(planner, "PUT", f"/roads/v{n - back}/v{n}", road)

            # This short cut closes after the first day. Once it's the only way, one visit has to go.
            closed = {"from": DATES[1].strftime("%m-%d"), "through": DATES[99].strftime("%m-%d")}
            call(planner, "PUT", "/roads/v0/v3", {"minutes": 60, "closed": [closed]})
            put_tour(planner, 60, max_work_days=13)
            for name, (date, _) in visits.items():
                call(ann, "POST", "/visits", {"village": name, "date": str(date)}, 201)
            blocked = call(planner, "DELETE", "/roads/v1/v2")["blocked_visits"]
            assert [visit["village"] for visit in blocked] == ["v1"]
            stops = call(planner, "GET", "/itinerary")["stops"]
            assert sum(stop["minutes"] for stop in stops) == 328 * 60
            print("the longest drive:", timings())
        finally:
            server.kill()
            server.wait()


def main():
    server = start()
    try:
        planner = call(None, "POST", "/login", {"name": "meera", "password": "a long password"})["token"]
        ann = call(None, "POST", "/join", {"name": "ann", "password": "her own password"})["token"]
        call(planner, "PUT", "/people/ann/role", {"role": "distributor"}, 204)
        villages, roads = enter_map(planner)

        for minutes in [60, 240, 1440]:
            put_tour(planner, minutes)
            stops = check_itinerary(planner, villages, roads, minutes)

        # Any suggested stop can be made firm.
        wanted = [stop for stop in stops if stop["purpose"] == "suggested"][::60]
        for stop in wanted:
            visit = call(ann, "POST", "/visits", {"village": stop["village"], "date": stop["date"]}, 201)
        call(planner, "PUT", f"/visits/{visit['id']}/proposal", {"date": str(DATES[-2])})
        call(ann, "PUT", f"/visits/{visit['id']}/date", {"date": str(DATES[-2])})
        call(ann, "DELETE", f"/visits/{visit['id']}", expect=204)
        call(planner, "PUT", "/villages/v7", villages["v7"])

        ends = next(stop["route"][:2] for stop in stops if len(stop["route"]) > 1)
        assert call(planner, "PUT", "/roads/" + "/".join(ends) + "/washout", {})["blocked_visits"] == []
        del roads[frozenset(ends)]
        stops = check_itinerary(planner, villages, roads, 1440)
        assert sum(stop["purpose"] == "firm" for stop in stops) == len(wanted) - 1

        cut_off = cut_off_last_show(planner, ann, villages, roads)
        plan_with_rests(planner, ann, villages, roads, cut_off)
        stops = remove_villages(planner, villages, roads)

        # It's all really on the disk.
        server.kill()
        server.wait()
        server = start()
        assert call(planner, "GET", "/itinerary")["stops"] == stops
        server.terminate()
        assert server.wait(20) == 0
    finally:
        server.kill()
        print(timings())


main()
plan_slowest_map()
plan_longest_drive()

"""What the scripts in this folder share. Each runs the built server, and prints its slowest calls."""
import contextlib
import datetime
import http.client
import json
import os
import random
import subprocess
import time

VILLAGES, ROADS, DAYS = 500, 2000, 366
WEEKDAYS = "monday tuesday wednesday thursday friday saturday sunday".split()
INDIA = datetime.timezone(datetime.timedelta(hours=5, minutes=30))

# The tour starts in two days, so that midnight may pass during the test.
FIRST = datetime.datetime.now(INDIA).date() + datetime.timedelta(days=2)
DATES = [FIRST + datetime.timedelta(days=n) for n in range(DAYS)]

PLANNER = {"name": "meera", "password": "a long password"}

rng = random.Random(1)
slowest = {}


@contextlib.contextmanager
def running_server():
    """Runs the server on this script's data, and kills it at the end."""
    settings = dict(os.environ, PLANNER_NAME=PLANNER["name"], PLANNER_PASSWORD=PLANNER["password"])
    server = subprocess.Popen([os.environ["PROGRAM"]], env=settings, stdout=subprocess.PIPE)
    try:
        assert server.stdout.readline(), "the server didn't start"
        yield server
    finally:
        server.kill()
        server.wait()


def call(token, method, path, body=None, expect=200):
    connection = http.client.HTTPConnection("127.0.0.1", int(os.environ["PORT"]), timeout=60)
    headers = {"content-type": "application/json"}
    if token:
        headers["authorization"] = f"Bearer {token}"
    began = time.monotonic()
    connection.request(method, path, None if body is None else json.dumps(body), headers)
    response = connection.getresponse()
    text = response.read()
    connection.close()
    kind = f"{method} /{path.split('/')[1].split('?')[0]}"
    slowest[kind] = max(slowest.get(kind, 0), time.monotonic() - began)
    assert response.status == expect, (method, path, response.status, text[:300])
    return json.loads(text) if text else None


def timings():
    """Returns the slowest call of each kind since this was last asked."""
    text = ", ".join(f"{kind} {seconds * 1000:.0f} ms" for kind, seconds in slowest.items())
    slowest.clear()
    return text


def log_in():
    """Returns the tokens of the planner and of a new distributor."""
    planner = call(None, "POST", "/login", PLANNER)["token"]
    ann = call(None, "POST", "/join", {"name": "ann", "password": "her own password"})["token"]
    call(planner, "PUT", "/people/ann/role", {"role": "distributor"}, 204)
    return planner, ann


def put_tour(planner, daily_minutes, **more):
    tour = {"base": "v0", "first_day": str(DATES[0]), "last_day": str(DATES[-1])}
    call(planner, "PUT", "/tour", dict(tour, daily_minutes=daily_minutes, **more))


def new_road():
    days = [date.strftime("%m-%d") for date in rng.sample(DATES, 12)]
    return {"minutes": rng.randint(10, 60), "closed": [{"from": day, "through": day} for day in days]}


def check_itinerary(planner, villages, roads, daily_minutes, max_work_days=DAYS):
    stops = call(planner, "GET", "/itinerary")["stops"]
    assert [stop["date"] for stop in stops] == [str(date) for date in DATES]
    at, last_show, worked = "v0", {}, 0
    for index, stop in enumerate(stops):
        route = stop["route"]
        assert route[0] == at and route[-1] == stop["village"]
        taken = [roads[frozenset(ends)] for ends in zip(route, route[1:])]
        assert sum(road["minutes"] for road in taken) == stop["minutes"] <= daily_minutes
        assert all(season["from"] != stop["date"][5:] for road in taken for season in road["closed"])
        assert stop["rest"] == (stop["purpose"] == "halt" and stop["village"] == at)
        worked = 0 if stop["rest"] else worked + 1
        assert worked <= max_work_days
        at = stop["village"]
        if stop["purpose"] != "halt":
            assert at not in last_show or index - last_show[at] > villages[at]["waiting_days"]
            last_show[at] = index
    shows = sum(stop["purpose"] != "halt" for stop in stops)
    print(f"{daily_minutes} minutes a day: {shows} shows, {sum(s['audience'] for s in stops)} people")
    assert shows >= (DAYS - DAYS // (max_work_days + 1)) * 0.9
    return stops

#!/usr/bin/env python3
"""Merges a waypoint that all 1,000 of a sailor's routes use, on the built server."""
import json, random, time

from client import expect, with_server

login = {"name": "ann", "password": "fair winds, following seas"}


def add_waypoints(token, count):
    entry = {"name": "Lizard", "latitude": "49 54.0 N", "longitude": "5 12.0 W"}
    return [json.loads(expect(201, "POST", "/waypoints", token, entry))["id"] for _ in range(count)]


def waits(stops):
    return [{"leg": leg, "wait_minutes": leg} for leg in range(1, len(stops))]


def add_route(token, stops):
    """Its passage overrides every leg, and leaves it with version 2."""
    id = json.loads(expect(201, "POST", "/routes", token, {"name": "Laps", "waypoint_ids": stops}))["id"]
    entry = {"version": 1, "depart": "2027-06-12T06:00:00Z", "speed_kn": 5, "variation": "2 30 W"}
    expect(200, "PUT", f"/routes/{id}/passage", token, {**entry, "overrides": waits(stops)})
    return id


def check_route(token, id, stops, version):
    passage = json.loads(expect(200, "GET", f"/routes/{id}/passage", token))
    assert passage["version"] == version and passage["overrides"] == waits(stops), id
    assert [(leg["from_id"], leg["to_id"]) for leg in passage["legs"]] == list(zip(stops, stops[1:])), id


def wait_for_allowance(changes):
    """A sailor can make 2,000 changes at once, which the routes and their passages use up."""
    time.sleep(3.7 * changes)


def merge_every_route():
    token = json.loads(expect(201, "POST", "/accounts", None, login))["token"]
    duplicate, kept, _ = waypoints = add_waypoints(token, 3)
    wait_for_allowance(3)

    # The first 50 are as long as they can be, and so fill a batch of overrides.
    rng, routes = random.Random(1), {}
    for at in range(1000):
        stops = [duplicate] + rng.choices(waypoints, k=999 if at < 50 else 5)
        routes[add_route(token, stops)] = stops

    wait_for_allowance(1)
    began = time.monotonic()
    merged = json.loads(expect(200, "POST", f"/waypoints/{duplicate}/merge", token, {"into": kept}))
    print(f"a merge in 1,000 routes: {time.monotonic() - began:.2f} s")
    assert merged == {"route_ids": sorted(routes)}
    for id, stops in routes.items():
        check_route(token, id, [kept if stop == duplicate else stop for stop in stops], 3)
    expect(404, "GET", f"/waypoints/{duplicate}", token)


if __name__ == "__main__":
    with_server(merge_every_route)

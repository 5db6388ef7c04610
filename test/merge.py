#!/usr/bin/env python3
"""Merges a waypoint that all 1,000 of a sailor's routes use, on the built server."""
import random, time

from client import expect, expect_json, with_server
from sailor import add_route, add_waypoints, check_route, sign_up


def wait_for_allowance(changes):
    """A sailor can make 2,000 changes at once, which the routes and their passages use up."""
    time.sleep(3.7 * changes)


def merge_every_route():
    token = sign_up()
    duplicate, kept, _ = waypoints = add_waypoints(token, 3)
    wait_for_allowance(3)

    # The first 50 are as long as they can be, and so fill a batch of overrides.
    rng, routes = random.Random(1), {}
    for at in range(1000):
        stops = [duplicate] + rng.choices(waypoints, k=999 if at < 50 else 5)
        routes[add_route(token, stops)] = stops

    wait_for_allowance(1)
    began = time.monotonic()
    merged = expect_json(200, "POST", f"/waypoints/{duplicate}/merge", token, {"into": kept})
    print(f"a merge in 1,000 routes: {time.monotonic() - began:.2f} s")
    assert merged == {"route_ids": sorted(routes)}
    for id, stops in routes.items():
        check_route(token, id, [kept if stop == duplicate else stop for stop in stops], 3)
    expect(404, "GET", f"/waypoints/{duplicate}", token)


with_server(merge_every_route)

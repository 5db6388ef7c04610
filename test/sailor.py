"""What the scripts in test/ and slow/ do as a sailor. This isn't a test."""
from client import expect, expect_json

login = {"name": "ann", "password": "fair winds, following seas"}


def sign_up(name="ann"):
    """Returns the token of the new sailor's first device."""
    return expect_json(201, "POST", "/accounts", None, {**login, "name": name})["token"]


def sign_in(name="ann"):
    """Returns the token of another device."""
    return expect_json(201, "POST", "/sessions", None, {**login, "name": name})["token"]


def add_waypoints(token, count):
    """They're all at one place, so any can be merged into any other."""
    entry = {"name": "Lizard", "latitude": "49 54.0 N", "longitude": "5 12.0 W"}
    return [expect_json(201, "POST", "/waypoints", token, entry)["id"] for _ in range(count)]


def waits(stops):
    return [{"leg": leg, "wait_minutes": leg} for leg in range(1, len(stops))]


def add_route(token, stops):
    """Its passage overrides every leg, and leaves it with version 2."""
    id = expect_json(201, "POST", "/routes", token, {"name": "Laps", "waypoint_ids": stops})["id"]
    entry = {"version": 1, "depart": "2027-06-12T06:00:00Z", "speed_kn": 5, "variation": "2 30 W"}
    expect(200, "PUT", f"/routes/{id}/passage", token, {**entry, "overrides": waits(stops)})
    return id


def check_route(token, id, stops, version):
    passage = expect_json(200, "GET", f"/routes/{id}/passage", token)
    assert passage["version"] == version and passage["overrides"] == waits(stops), id
    assert [(leg["from_id"], leg["to_id"]) for leg in passage["legs"]] == list(zip(stops, stops[1:])), id

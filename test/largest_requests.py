#!/usr/bin/env python3
"""Sends the built server the longest route, passage, coordinate and password, and shuts a tablet out."""
import csv, io, json, math, random, time
from concurrent.futures import ThreadPoolExecutor
from datetime import datetime, timedelta

from client import call, expect, expect_json, with_server
from sailor import login, sign_in, sign_up


def save_longest_route(token, rng):
    """Returns its path, and the body that it was last saved with. It then has version 2."""
    # The names are as many bytes as a name can be.
    name, saved = "🧭" * 100, []
    for _ in range(1000):
        entry = {
            "name": name,
            "latitude": f"{rng.randrange(90):02}°{rng.randrange(600000) / 1e4:07.4f}'{rng.choice('NS')}",
            "longitude": f"{rng.randrange(180):03}°{rng.randrange(600000) / 1e4:07.4f}'{rng.choice('EW')}",
        }
        waypoint = expect_json(201, "POST", "/waypoints", token, entry)
        assert waypoint == {"id": waypoint["id"], "version": 1, **entry}, waypoint
        saved.append(waypoint)
    assert expect_json(200, "GET", "/waypoints", token)["items"] == saved[:500]

    route = {"name": name, "waypoint_ids": [waypoint["id"] for waypoint in saved]}
    path = "/routes/%d" % expect_json(201, "POST", "/routes", token, route)["id"]
    route["waypoint_ids"].reverse()
    with ThreadPoolExecutor(8) as pool:
        saves = pool.map(lambda _: call("PUT", path, token, {**route, "version": 1})[0], range(8))
    assert sorted(saves) == [200] + [409] * 7

    began = time.monotonic()
    plan = expect_json(200, "GET", path, token, parse_float=str)
    rows = list(csv.reader(io.StringIO(expect(200, "GET", path + "/legs.csv", token))))[1:]
    print(f"999 legs, as JSON and then as a spreadsheet: {time.monotonic() - began:.2f} s")
    assert plan["waypoints"] == saved[::-1] and plan["version"] == 2 and len(rows) == 999
    assert [row[7:9] for row in rows] == [[leg["true_course"], leg["distance_nm"]] for leg in plan["legs"]]
    assert rows[-1][9] == plan["distance_nm"]
    return path, route


def check_leg(leg, given, ready):
    """Sails the leg by dead reckoning, and returns when it arrives."""
    depart, arrive = datetime.fromisoformat(leg["depart"]), datetime.fromisoformat(leg["arrive"])
    assert depart == ready + timedelta(minutes=given["wait_minutes"]) and depart <= arrive
    hours = (arrive - depart).total_seconds() / 3600
    runs = [
        (float(leg["true_heading"]), given["speed_kn"] * hours),
        (given["set"], given["drift_kn"] * hours),
        (float(leg["true_course"]), -float(leg["distance_nm"])),
    ]
    miss = math.hypot(*(sum(miles * f(math.radians(to)) for to, miles in runs) for f in (math.sin, math.cos)))
    assert miss <= 0.011 * hours + 0.012, (leg, given, miss)
    return arrive


def plan_fullest_passage(path, token, route, rng):
    """Overrides all of each leg, in a body that's spaced out. The route has version 2."""
    overrides = [
        {
            "leg": leg,
            "speed_kn": rng.randrange(2010, 6001) / 100,
            "variation": f"{rng.randrange(180):03}°{rng.randrange(600000) / 1e4:07.4f}'{rng.choice('EW')}",
            "wait_minutes": rng.randrange(43201),
            "set": rng.randrange(360),
            "drift_kn": rng.randrange(2001) / 100,
        }
        for leg in range(1, 1000)
    ]
    depart = "2027-06-12T06:00:00-09:30"
    entry = {"version": 2, "depart": depart, "speed_kn": 5, "variation": "2 30 W", "overrides": overrides[::-1]}
    with ThreadPoolExecutor(8) as pool:
        saves = pool.map(lambda _: call("PUT", path + "/passage", token, entry)[0], range(8))
    assert sorted(saves) == [200] + [409] * 7

    began = time.monotonic()
    expect(200, "PUT", path + "/passage", token, {**entry, "version": 3})
    body = expect(200, "GET", path + "/passage", token)
    rows = list(csv.reader(io.StringIO(expect(200, "GET", path + "/passage.csv", token))))[1:]
    print(f"999 overrides, saved, read and downloaded: {time.monotonic() - began:.2f} s")
    assert json.loads(body)["overrides"] == overrides

    passage, ready = json.loads(body, parse_float=str), datetime.fromisoformat(depart)
    for leg, given in zip(passage["legs"], overrides):
        ready = check_leg(leg, given, ready)
    assert passage["arrive"] == ready.isoformat()
    figures = ["true_heading", "magnetic_heading", "ground_speed_kn", "depart", "arrive"]
    assert [row[14:19] for row in rows] == [[leg[name] for name in figures] for leg in passage["legs"]]

    # The first stop goes to the end, so each other leg moves up one.
    ids = route["waypoint_ids"]
    expect(200, "PUT", path, token, {**route, "waypoint_ids": ids[1:] + ids[:1]})
    moved = [{**given, "leg": given["leg"] - 1} for given in overrides[1:]]
    assert expect_json(200, "GET", path + "/passage", token)["overrides"] == moved


def save_longest_coordinate(token):
    """A coordinate can be as long as a request."""
    long = {"name": "A", "latitude": "0 0." + "9" * 65000 + " N", "longitude": "0 0 E"}
    assert expect_json(201, "POST", "/waypoints", token, long)["latitude"] == "00°01.0000'N"


def sign_out_tablet(phone, tablet, path):
    sessions = expect_json(200, "GET", "/sessions", phone)["items"]
    [other] = [session["id"] for session in sessions if not session["is_current"]]
    expect(204, "DELETE", f"/sessions/{other}", phone)
    expect(401, "GET", path + "/legs.csv", tablet)


def change_to_longest_password(phone, path, rng):
    """The crew signs in again, so Ann changes her password. Returns her phone's new token."""
    tablet = sign_in()
    longest = "".join(rng.choices("abcdefgh", k=4096))
    change = {"password": login["password"], "new_password": longest}
    phone = expect_json(200, "PUT", "/password", phone, change)["token"]
    expect(401, "GET", path, tablet)
    expect(401, "POST", "/sessions", None, login)
    expect(201, "POST", "/sessions", None, {**login, "password": longest})
    return phone


def send_largest_requests():
    tablet, phone, rng = sign_up(), sign_in(), random.Random(1)
    path, route = save_longest_route(tablet, rng)
    plan_fullest_passage(path, tablet, route, rng)
    save_longest_coordinate(tablet)
    sign_out_tablet(phone, tablet, path)
    phone = change_to_longest_password(phone, path, rng)
    expect(204, "DELETE", path, phone)


with_server(send_largest_requests)

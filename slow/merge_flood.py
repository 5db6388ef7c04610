#!/usr/bin/env python3
"""One stranger and then two keep sending a merge of 750,000 stops, while Ann saves, reads and signs in.

Another sailor imports 1,000 routes as fast as they can meanwhile.

The last check, that no merge got 500, can fail. While several sailors send huge merges, one can run out of
processor time, and get 500 instead of 503. It then changes nothing. README.md gives that as a limit, and
the owner, who saw it in one run of two, wants the check kept.

This takes minutes. Run it as slow/largest_merge.py says.
"""
import itertools, os, sys, threading, time
from collections import Counter
from concurrent.futures import ThreadPoolExecutor

sys.path.insert(0, os.path.join(os.path.dirname(__file__), "..", "test"))
from client import call, expect, with_server
from sailor import add_route, add_waypoints, check_route, login, sign_in, sign_up


class Stranger:
    def __init__(self, name):
        sign_up(name)
        self.tokens = [sign_in(name) for _ in range(20)]
        self.waypoints = add_waypoints(self.tokens[0], 60)
        self.routes = [add_route(self.tokens[0], self.waypoints[:1] * 1000) for _ in range(750)]
        self.statuses = []

    def keep_merging(self, connection, stop):
        while not stop.is_set():
            duplicate, kept = self.waypoints[self.statuses.count(200) :][:2]
            status, _ = call("POST", f"/waypoints/{duplicate}/merge", self.tokens[connection % 20], {"into": kept})
            self.statuses.append(status)
            if status != 200:
                time.sleep(1)

    def check_routes(self):
        merges = self.statuses.count(200)
        for id in self.routes:
            check_route(self.tokens[0], id, [self.waypoints[merges]] * 1000, 2 + merges)


def sail_through_flood(ann, strangers):
    stop, slowest = threading.Event(), Counter()
    kept, other, *duplicates = add_waypoints(ann, 14)
    laps = add_route(ann, [kept, other, kept, other] + duplicates)

    def timed(kind, *request):
        began = time.monotonic()
        expect(*request)
        slowest[kind] = max(slowest[kind], round(time.monotonic() - began, 2))

    with ThreadPoolExecutor(100 * len(strangers)) as pool:
        floods = [pool.submit(each.keep_merging, at, stop) for each in strangers for at in range(100)]
        try:
            until = time.monotonic() + 120
            for turn in itertools.takewhile(lambda _: time.monotonic() < until, itertools.count()):
                time.sleep(1)
                timed("save", 201, "POST", "/routes", ann, {"name": "Hop", "waypoint_ids": [kept, other]})
                timed("read", 200, "GET", f"/routes/{laps}", ann)
                if turn % 4 == 0:
                    timed("sign-in", 201, "POST", "/sessions", None, login)
                if turn == 2:
                    importer = sign_up(f"di{laps}")
                    hop = {"name": "Hop", "waypoint_ids": add_waypoints(importer, 2)}
                    for _ in range(1000):
                        timed("import", 201, "POST", "/routes", importer, hop)
                if turn % 10 == 0:
                    timed("merge", 200, "POST", f"/waypoints/{duplicates.pop()}/merge", ann, {"into": kept})
        finally:
            stop.set()
            print(f"Ann's slowest, in seconds, with {len(strangers)} flooding:", dict(slowest), flush=True)
    for flood in floods:
        flood.result()
    print("their merges so far:", [dict(Counter(each.statuses)) for each in strangers], flush=True)
    assert max(slowest.values()) <= 5


def flood_with_merges():
    ann = sign_up()
    strangers = []
    for name in ["bo", "cy"]:
        strangers.append(Stranger(name))
        sail_through_flood(ann, strangers)
    for stranger in strangers:
        assert set(stranger.statuses) <= {200, 404, 429, 503}
        stranger.check_routes()


with_server(flood_with_merges)

#!/usr/bin/env python3
"""A tablet keeps sending a merge of a million stops and their overrides, and the phone signs it out.

This takes minutes. Run it from the project's top, after `stet build`, with an empty folder in DATA:

    DATA=$(mktemp -d) PROGRAM=$PWD/tmp/main PORT=8090 URL=http://127.0.0.1:8090 \\
      kit/bin/with-database slow/largest_merge.py
"""
import os, sys, time
from concurrent.futures import ThreadPoolExecutor

sys.path.insert(0, os.path.join(os.path.dirname(__file__), "..", "test"))
from client import call, expect, expect_json, with_server
from sailor import add_route, add_waypoints, check_route, sign_in, sign_up


def sign_out_during_merges():
    tablet = sign_up()
    duplicate, kept = add_waypoints(tablet, 2)
    ids = [add_route(tablet, [duplicate] * 1000) for _ in range(1000)]

    def keep_merging(delay):
        time.sleep(delay)
        statuses = []
        while len(statuses) < 6 and 401 not in statuses:
            statuses.append(call("POST", f"/waypoints/{duplicate}/merge", tablet, {"into": kept})[0])
            time.sleep(1)
        return statuses

    with ThreadPoolExecutor(4) as pool:
        sent = pool.map(keep_merging, [0, 3, 6, 9])
        time.sleep(12)
        began = time.monotonic()
        phone = sign_in()
        session = expect_json(200, "GET", "/sessions", phone)["items"][0]["id"]
        expect(204, "DELETE", f"/sessions/{session}", phone)
        print(f"signing in, and signing the tablet out: {time.monotonic() - began:.2f} s")
        statuses = [status for each in sent for status in each]
    print("the merges got", statuses)
    assert statuses.count(401) == 4 and 500 not in statuses

    # Whether one finishes within a request's 30 s depends on the machine.
    is_merged = 200 in statuses
    expect(404 if is_merged else 200, "GET", f"/waypoints/{duplicate}", phone)
    for id in ids:
        check_route(phone, id, [kept if is_merged else duplicate] * 1000, 3 if is_merged else 2)


with_server(sign_out_during_merges)

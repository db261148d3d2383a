#!/usr/bin/env python3
"""Draws sixteen teams on the built server, in a layout that makes the look-ahead search a lot.

Four presses race for each ball, and only one of them may draw a team.
"""
import json
import os
import subprocess
import time
import urllib.error
import urllib.request
import uuid
from concurrent.futures import ThreadPoolExecutor

URL = os.environ["URL"]
ADMIN = {"email": "admin@example.com", "password": "a-long-test-password"}
NORTH, SOUTH, EAST = range(3)

# Each is a pot and a region. Only the eastern team's group can take the last team.
TEAMS = [(0, EAST)] + [(1, SOUTH)] * 7 + [(0, NORTH)] * 7 + [(1, NORTH)]

browser = urllib.request.build_opener(
    urllib.request.ProxyHandler({}), urllib.request.HTTPCookieProcessor()
)


def call(export, **arguments):
    headers = {"Content-Type": "application/json", "Idempotency-Key": str(uuid.uuid4()), "Origin": URL}
    request = urllib.request.Request(f"{URL}/_calls/{export}", json.dumps(arguments).encode(), headers)
    with browser.open(request, timeout=30) as reply:
        return json.loads(reply.read() or "null")


def wait_for_server():
    for _ in range(300):
        try:
            return browser.open(f"{URL}/healthz").close()
        except OSError:
            time.sleep(0.1)
    raise SystemExit("The server didn't start.")


def set_up():
    regions = [{"id": id, "name": name, "limit": 1} for id, name in enumerate(["North", "South", "East"])]
    details = {"title": "Cup", "group_count": 8, "pot_count": 2, "regions": regions}
    cup = call("organizing/create", details=details)
    for number, (pot, region) in enumerate(TEAMS):
        call("entries/enter", id=cup, entry={"name": f"Team {number}", "region_id": region})
        team = call("following/coverage", id=cup)["lineup"]["teams"][-1]
        call("organizing/set_pot", id=cup, seen=team, pot=pot)
    return cup


def press(lineup, number):
    try:
        call("drawing/press", seen=lineup, number=number)
        return True
    except urllib.error.HTTPError as refusal:
        assert b"got there first" in refusal.read()
        return False


def draw(cup):
    lineup = call("following/coverage", id=cup)["lineup"]
    for number in range(1, len(TEAMS) + 1):
        began = time.monotonic()
        with ThreadPoolExecutor(4) as fingers:
            assert sum(fingers.map(press, [lineup] * 4, [number] * 4)) == 1
        seconds = time.monotonic() - began
        print(f"ball {number}: {seconds:.3f} s")
        assert seconds < 5


def check_groups(cup):
    balls = call("following/coverage", id=cup)["balls"]
    for group in range(8):
        first, second = [TEAMS[ball["team"]] for ball in balls if ball["group"] == group]
        assert (first[0], second[0]) == (0, 1) and first[1] != second[1]


settings = {**os.environ, "ADMIN_EMAIL": ADMIN["email"], "ADMIN_PASSWORD": ADMIN["password"]}
server = subprocess.Popen([os.environ["PROGRAM"]], env=settings)
try:
    wait_for_server()
    call("account/sign_in", **ADMIN)
    cup = set_up()
    draw(cup)
    check_groups(cup)
finally:
    server.terminate()
    server.wait()

#!/usr/bin/env python3
"""Draws the largest formats on the built server, in layouts that make the look-ahead search a lot.

Four presses race for each ball, and only one of them may draw a team. Each ball, and each check of
whether the draw can start, has to take less than a second. The downloaded file has to agree with the
balls.
"""
import csv
import json
import math
import os
import subprocess
import time
import urllib.error
import urllib.request
import uuid
from concurrent.futures import ThreadPoolExecutor

URL = os.environ["URL"]
ADMIN = {"email": "admin@example.com", "password": "a-long-test-password"}

# Each has its pots, in which a letter is a team's region, and then the groups that have a bye.
LAYOUTS = [
    ("ennnnnnn sssssssn", ""),  # Only the eastern team's group can take the last team.
    ("nnnnnss wwwwwww nn", "CDEFG"),
    ("nnnnnss wwwwwww nn", "ABCDE"),
    # These were found by searching for slow ones.
    ("ddidbdd igcacig d", "BCDEFG"),
    ("bbediac cdaecda bb", "CDEFG"),
    ("jjaaaaa aaaaaaa aa", "ABCDE"),
    ("hhjgfc ejgfcj hhhh", "EF"),
    ("bjjchj gbbbgg ggbg", "EF"),
    ("dgadc ggggg dcdcc c", "ABCD"),
    ("cfgf cccc cbcb bcb", "D"),
    ("bdj bbd bbb bbb ddd d", "AB"),
]
ROUNDS = 3  # The balls come out in another order each time.

browser = urllib.request.build_opener(
    urllib.request.ProxyHandler({}), urllib.request.HTTPCookieProcessor()
)


def call(export, **arguments):
    headers = {"Content-Type": "application/json", "Idempotency-Key": str(uuid.uuid4()), "Origin": URL}
    request = urllib.request.Request(f"{URL}/_calls/{export}", json.dumps(arguments).encode(), headers)
    with browser.open(request, timeout=30) as reply:
        return json.loads(reply.read() or "null")


def wait_for_server():
    for _ in range(300):
        try:
            return browser.open(f"{URL}/healthz").close()
        except OSError:
            time.sleep(0.1)
    raise SystemExit("The server didn't start.")


def timed(job):
    began = time.monotonic()
    result = job()
    seconds = time.monotonic() - began
    assert seconds < 1, f"That took {seconds:.1f} s."
    return result, seconds


def set_up(title, pots, byes):
    letters, group_count = "".join(pots), len(pots[0])
    regions = [
        {"id": ord(letter), "name": letter, "limit": math.ceil(letters.count(letter) / group_count)}
        for letter in sorted(set(letters))
    ]
    details = {"title": title, "group_count": group_count, "pot_count": len(pots), "regions": regions}
    cup = call("organizing/create", details={**details, "byes": [ord(bye) - ord("A") for bye in byes]})

    # They enter region by region, so that the pots are mixed up.
    teams = sorted((letter, pot) for pot in range(len(pots)) for letter in pots[pot])
    for number, (letter, pot) in enumerate(teams):
        call("entries/enter", id=cup, entry={"name": f"Team {number}", "region_id": ord(letter)})
        team = call("following/coverage", id=cup)["lineup"]["teams"][-1]
        call("organizing/set_pot", id=cup, seen=team, pot=pot)
    return cup


def press(lineup, number):
    try:
        call("drawing/press", seen=lineup, number=number)
        return True
    except urllib.error.HTTPError as refusal:
        assert b"got there first" in refusal.read()
        return False


def draw(cup):
    """Returns how long the slowest step took."""
    coverage, slowest = timed(lambda: call("following/coverage", id=cup))
    assert coverage["obstacles"] == []
    lineup = coverage["lineup"]
    for number in range(1, len(lineup["teams"]) + 1):
        with ThreadPoolExecutor(4) as fingers:
            drawn, seconds = timed(lambda: sum(fingers.map(press, [lineup] * 4, [number] * 4)))
        assert drawn == 1
        slowest = max(slowest, seconds)
    return slowest


def check_groups(cup):
    coverage = call("following/coverage", id=cup)
    details, teams = coverage["lineup"]["details"], coverage["lineup"]["teams"]
    for group in range(details["group_count"]):
        members = [teams[ball["team"]] for ball in coverage["balls"] if ball["group"] == group]
        size = details["pot_count"] - details["byes"].count(group)
        assert [team["pot"] for team in members] == list(range(size))
        for region in details["regions"]:
            assert sum(team["entry"]["region_id"] == region["id"] for team in members) <= region["limit"]


def check_download(cup):
    coverage = call("following/coverage", id=cup)
    details, teams = coverage["lineup"]["details"], coverage["lineup"]["teams"]
    expected = [["ABCDEFGH"[bye], str(details["pot_count"]), "", "", "", ""] for bye in details["byes"]]
    for ball in coverage["balls"]:
        team = teams[ball["team"]]
        name, region = team["entry"]["name"], chr(team["entry"]["region_id"])
        expected.append(["ABCDEFGH"[ball["group"]], str(team["pot"] + 1), name, region, "Admin", ADMIN["email"]])
    sheet, _ = timed(lambda: call("spreadsheet/download", id=cup))
    assert list(csv.reader(sheet["text"].splitlines()))[1:] == sorted(expected)


settings = {**os.environ, "ADMIN_EMAIL": ADMIN["email"], "ADMIN_PASSWORD": ADMIN["password"]}
server = subprocess.Popen([os.environ["PROGRAM"]], env=settings)
try:
    wait_for_server()
    call("account/sign_in", **ADMIN)
    for number, (pots, byes) in enumerate(LAYOUTS * ROUNDS):
        cup = set_up(f"Cup {number}", pots.split(), byes)
        print(f"{pots} with byes in {byes or 'no group'}: {draw(cup):.3f} s at most")
        check_groups(cup)
        check_download(cup)
finally:
    server.terminate()
    server.wait()

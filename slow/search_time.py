#!/usr/bin/env python3
# Times searches of 20,000 requests that each have five messages of 200 characters, for README.md.
# Saving those takes over a minute. After `stet build`, run slow/search_time.py.
import os
import statistics
import sys
import tempfile
import time
from concurrent.futures import ThreadPoolExecutor
from pathlib import Path

PROJECT = Path(__file__).resolve().parent.parent
sys.dont_write_bytecode = True
sys.path.append(str(PROJECT / "test"))
from largest_inputs import ALLOWANCE, add_team, first_page, invite, running_server

REQUESTS = 20_000
PROSE = "The VPN shows an error when I connect from home, though the network downstairs works. " * 3
LETTERS = "etaoinshrdluc"
SEARCHES = [
    ("no search", "", REQUESTS),
    ("a word in every title", "help", REQUESTS),
    ("a word that's nowhere", "printer", 0),
    ("words in every question", "error 809", REQUESTS),
    ("500 bytes of short words", " ".join(a + b for a in LETTERS for b in LETTERS), 0),
]


def fill_desk(admin):
    team_id = add_team(admin, "Computing", admin)
    askers = [invite(admin, f"asker{i}@example.com") for i in range(REQUESTS // ALLOWANCE)]

    def converse(number):
        question = {"title": "Help", "text": f"Code 809. {PROSE}"[:200], "is_urgent": False}
        id = askers[number // ALLOWANCE].call("requests/send", team_id=team_id, **question)
        for opening in ["Hello.", "Try the café.", "Any luck?", "Try Zürich."]:
            admin.call("conversation/reply", id=id, text=f"{opening} {PROSE}"[:200])

    with ThreadPoolExecutor(32) as pool:
        list(pool.map(converse, range(REQUESTS)))
    return team_id


def seconds_for(admin, team_id, search, total):
    start = time.monotonic()
    found = admin.read("lists/page", shelf="held", team_id=team_id, query=first_page(search))
    assert found["total"] == total
    return time.monotonic() - start


os.environ.setdefault("PROGRAM", str(PROJECT / "tmp/main"))
os.environ.setdefault("PORT", "8089")
with tempfile.TemporaryDirectory() as folder:
    os.chdir(folder)
    with running_server() as admin:
        team_id = fill_desk(admin)
        for name, search, total in SEARCHES:
            times = [seconds_for(admin, team_id, search, total) for _ in range(5)]
            print(f"{statistics.median(times):.2f} s for {name}")

#!/usr/bin/env python3
# Piles up data on the built server, and checks that the screens still open promptly.
import http.client
import json
import os
import re
import subprocess
import threading
import time
from concurrent.futures import ThreadPoolExecutor
from contextlib import contextmanager
from pathlib import Path

ALLOWANCE = 200
PASSWORD = "a-long-password"
LOG = Path("server.log")
per_thread = threading.local()


class Person:
    def __init__(self, email):
        self.cookie = ""
        response, _ = self.post("account/sign_in", email=email, password=PASSWORD)
        self.cookie = response.getheader("set-cookie").split(";")[0]
        self.id = response.getheader("stet-signed-in")

    def post(self, export, **arguments):
        if not hasattr(per_thread, "connection"):
            per_thread.connection = http.client.HTTPConnection("127.0.0.1", os.environ["PORT"], 60)
        headers = {"content-type": "application/json", "cookie": self.cookie}
        body = json.dumps(arguments, ensure_ascii=False).encode()
        per_thread.connection.request("POST", f"/_calls/{export}", body, headers)
        response = per_thread.connection.getresponse()
        answer = response.read()
        assert response.status == 200, f"{export} got {response.status}: {answer}"
        return response, json.loads(answer)

    def call(self, export, **arguments):
        return self.post(export, **arguments)[1]

    def repeat(self, times, export, **arguments):
        with ThreadPoolExecutor(32) as pool:
            list(pool.map(lambda _: self.call(export, **arguments), range(times)))

    # Each of these reads takes under a tenth of a second on an idle machine.
    def read(self, export, **arguments):
        start = time.monotonic()
        answer = self.call(export, **arguments)
        seconds = time.monotonic() - start
        assert seconds < 5, f"{export} took {seconds:.1f} s"
        return answer


def invite(admin, email):
    logged = len(LOG.read_text())
    admin.call("people/invite", name="Eve", email=email, role="member")
    for _ in range(300):
        if link := re.search(r"/reset#([\w.~-]+)", LOG.read_text()[logged:]):
            admin.call("reset/set_password", code=link[1], password=PASSWORD)
            return Person(email)
        time.sleep(0.1)
    raise AssertionError("no invitation was mailed")


def add_team(admin, name, agent):
    team_id = admin.call("teams/add", details={"name": name, "remit": ""})
    admin.call("teams/add_agent", id=team_id, user_id=agent.id)
    return team_id


def first_page(search=""):
    return {"search": search, "filter": "", "sort": "", "page": 1, "page_size": 25}


def check_long_conversation(asker, agent, team_id):
    id = asker.call("requests/send", team_id=team_id, title="Help", text="Help", is_urgent=False)
    agent.repeat(10_000, "conversation/reply", id=id, text="😀" * 4_000)

    desk = agent.read("lists/page", shelf="held", team_id=team_id, query=first_page())
    assert [row["summary"]["id"] for row in desk["rows"]] == [id]
    assert asker.read("lists/all", shelf="asked", team_id="") == desk["rows"]
    assert asker.read("requests/one", id=id)["summary"]["holder"] == "Facilities"
    return id


def check_long_handover(id, agent, team_id, next_agent, next_team_id):
    last_page = agent.read("requests/one", id=id)["posts"]
    agent.call("moves/offer", id=id, seen=0, team_id=next_team_id, reason="Yours")
    next_agent.call("moves/accept", id=id, seen=1)
    next_agent.repeat(10_000, "conversation/reply", id=id, text="Later")

    assert agent.read("requests/one", id=id)["posts"] == last_page
    desk = agent.read("lists/page", shelf="handled", team_id=team_id, query=first_page())
    assert [row["reply"] for row in desk["rows"]] == ["😀" * 200]

    # The first of these goes through 160 MB, so it has the server's own limit of 30 s.
    later = first_page("later")
    assert agent.call("lists/page", shelf="handled", team_id=team_id, query=later)["total"] == 0
    desk = next_agent.read("lists/page", shelf="held", team_id=next_team_id, query=later)
    assert [row["excerpt"]["text"] for row in desk["rows"]] == ["Later"]
    desk = next_agent.read("lists/page", shelf="held", team_id=next_team_id, query=first_page("😀"))
    assert [row["excerpt"]["text"] for row in desk["rows"]] == ["😀" * 120]


def check_long_search(askers, agent, team_id):
    title = "".join(chr(ord("一") + i) for i in range(100))
    request = {"team_id": team_id, "title": title, "text": "Help", "is_urgent": False}
    for asker in askers:
        asker.repeat(ALLOWANCE, "requests/send", **request)

    # Every word is in every title, so no row is ruled out early.
    words = [title[start:end] for start in range(100) for end in range(start + 1, 101)]
    desk = {"shelf": "held", "team_id": team_id}
    found = agent.read("lists/page", **desk, query=first_page(" ".join(words)))
    assert found["total"] == 5_000
    found = agent.read("lists/page", **desk, query=first_page("e" * 1_900_000))
    assert found["total"] == 0


def check_flood(asker, team_id):
    def is_saved(_):
        try:
            asker.call("requests/send", team_id=team_id, title="Help", text="😀" * 4_000, is_urgent=False)
        except AssertionError as refusal:
            assert "limit of 200 requests and replies" in str(refusal)
            return False
        return True

    with ThreadPoolExecutor(32) as pool:
        assert sum(pool.map(is_saved, range(1_000))) == ALLOWANCE


# Gives its admin.
@contextmanager
def running_server():
    settings = {"ADMIN_EMAIL": "admin@example.com", "ADMIN_PASSWORD": PASSWORD, "SMTP": "log"}
    server = subprocess.Popen(
        os.environ["PROGRAM"],
        env=os.environ | settings | {"DATA": "data"},
        stdout=subprocess.PIPE,
        stderr=LOG.open("w"),
    )
    try:
        assert server.stdout.readline().startswith(b"ready"), LOG.read_text()
        yield Person("admin@example.com")
    finally:
        server.terminate()
        server.wait()


def main():
    with running_server() as admin:
        asker, flooder, pat = [invite(admin, f"{it}@example.com") for it in ["ann", "eve", "pat"]]
        crowd = [invite(admin, f"asker{i}@example.com") for i in range(5_000 // ALLOWANCE)]
        facilities, payroll = add_team(admin, "Facilities", admin), add_team(admin, "Payroll", pat)
        id = check_long_conversation(asker, admin, facilities)
        check_long_handover(id, admin, facilities, pat, payroll)
        check_flood(flooder, payroll)
        check_long_search(crowd, admin, facilities)


if __name__ == "__main__":
    main()

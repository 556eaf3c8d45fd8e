#!/usr/bin/env python3
"""Runs a whole inventory of 20,000 packages through the built server, and prints what was slow."""
import http.client
import json
import os
import pathlib
import re
import subprocess
import time

SHELVES, PER_SHELF = 200, 100
PASSWORD = "a-long-test-password"
PORT = int(os.environ["PORT"])
LOG = pathlib.Path("server.log")
slowest = {}


class Person:
    def __init__(self):
        self.cookies = ""

    def call(self, route, **arguments):
        connection = http.client.HTTPConnection("127.0.0.1", PORT, timeout=60)
        headers = {"Content-Type": "application/json", "Cookie": self.cookies, "Origin": os.environ["URL"]}
        started = time.monotonic()
        connection.request("POST", f"/_calls/{route}", json.dumps(arguments), headers)
        reply = connection.getresponse()
        body = reply.read()
        slowest[route] = max(slowest.get(route, 0), time.monotonic() - started)
        assert reply.status == 200, (route, reply.status, body[:300])
        if cookies := reply.headers.get_all("Set-Cookie"):
            self.cookies = "; ".join(cookie.split(";")[0] for cookie in cookies)
        return json.loads(body)


def signed_in(email):
    person = Person()
    person.call("account/sign_in", email=email, password=PASSWORD)
    return person


def wait_for(attempt):
    for _ in range(300):
        try:
            if found := attempt():
                return found
        except ConnectionError:
            pass
        time.sleep(0.1)
    raise TimeoutError(LOG.read_text()[-2000:])


def label(shelf, position):
    return f"EV-{shelf * PER_SHELF + position:06}"


def invite_counter(admin, name):
    email, since = f"{name.lower()}@example.com", len(LOG.read_text())
    admin.call("people/invite", name=name, email=email, role="counter")
    code = wait_for(lambda: re.search(r"/reset#([\w-]+)", LOG.read_text()[since:]))[1]
    Person().call("reset/set_password", code=code, password=PASSWORD)
    return signed_in(email), next(it["id"] for it in admin.call("assigning/counters") if it["name"] == name)


def hand_in(counter, shelf, typed):
    for one in typed:
        counter.call("counting/add_label", inventory=1, shelf=f"S-{shelf}", label=one)
    counter.call("counting/hand_in", inventory=1, shelf=f"S-{shelf}", seen=typed, remarks="")


def registered_shelves(admin):
    return {it["details"]["label"]: it["details"]["shelf"] for it in admin.call("register/list")}


def run_inventory():
    admin = wait_for(lambda: signed_in("admin@example.com"))
    ann, ann_id = invite_counter(admin, "Ann")
    bo, bo_id = invite_counter(admin, "Bo")
    rows = [
        f"{label(shelf, position)},S-{shelf},Sealed bag with a phone and its charger,CR-26-{position}"
        for shelf in range(SHELVES)
        for position in range(PER_SHELF)
    ]
    admin.call("importing/add_all", text="\n".join(rows))
    again = admin.call("importing/add_all", text="\n".join(["Label,Shelf,Description,Case,Officer"] + rows))
    assert again == {"added": 0, "already_there": len(rows), "new_shelves": 0, "left_out": ["Officer"]}, again
    assert len(admin.call("register/list")) == SHELVES * PER_SHELF
    admin.call("inventories/start", title="Large")
    admin.call("assigning/share_out", inventory=1, counter_ids=[ann_id])

    # On each shelf Ann finds two packages, mistypes a third, and finds one of the next shelf's. The
    # rest are missing, which gives the search for near matches the most to do.
    strays = [label((shelf + 1) % SHELVES, 3) for shelf in range(SHELVES)]
    for shelf in range(SHELVES):
        hand_in(ann, shelf, [label(shelf, 0), label(shelf, 1), label(shelf, 2).replace("-", ""), strays[shelf]])

    # Bo recounts half of the shelves, and overlooks a package on each, which a check then finds.
    for shelf in range(SHELVES // 2):
        admin.call("assigning/assign", inventory=1, shelf=f"S-{shelf}", turn=2, counter_id=bo_id)
        hand_in(bo, shelf, [label(shelf, 0), label(shelf, 2).replace("-", ""), strays[shelf]])
    assert admin.call("overview/of", inventory=1)["unanswered_disputes"] == 100
    for it in admin.call("results/of", inventory=1)["disputes"]:
        admin.call(
            "checking/answer", inventory=1, shelf=it["shelf"], label=it["label"], seen_turn=it["turn"], is_there=True
        )

    overview = admin.call("overview/of", inventory=1)
    expected = {"found": 400, "misplaced": 200, "possibly_mistyped": 200, "missing": 19_200, "not_counted": 0}
    assert overview["tally"] == expected, overview["tally"]
    results = admin.call("results/of", inventory=1)["packages"]
    assert any("(suggested for " in result["explanation"] for result in results)
    admin.call("ending/close", inventory=1, revision=overview["revision"], remarks="")
    assert admin.call("results/of", inventory=1)["packages"] == results
    assert admin.call("results/of", inventory=1)["reliance"].startswith("100 packages rest on a check")
    assert admin.call("inventories/list")[0]["status"] == "closed"

    assert [it["label"] for it in admin.call("moving/list", inventory=1)] == sorted(strays)
    shelves = registered_shelves(admin)

    # A label that's repeated is moved once, so this is as long a request as the largest report's.
    assert admin.call("moving/move_all", inventory=1, ticked=strays * 1_200) == SHELVES
    assert registered_shelves(admin) == shelves | {one: f"S-{shelf}" for shelf, one in enumerate(strays)}


settings = {"ADMIN_EMAIL": "admin@example.com", "ADMIN_PASSWORD": PASSWORD, "SMTP": "log"}
with LOG.open("w") as log:
    server = subprocess.Popen([os.environ["PROGRAM"]], env=os.environ | settings, stdout=log, stderr=log)
try:
    run_inventory()
finally:
    server.terminate()
    server.wait()

for route, seconds in slowest.items():
    print(f"{route}: {seconds * 1000:.0f} ms")

#!/usr/bin/env python3
"""Runs the built server at the size of a large town hall, kills it, and reads its counts back."""
import http.client
import json
import os
import re
import socket
import subprocess
import tempfile
import time
from pathlib import Path

DESKS, FORMS = 40, 2000
PASSWORD = "a-password"


def wait_for(find):
    for _ in range(600):
        if found := find():
            return found
        time.sleep(0.1)
    raise TimeoutError("the server took over a minute")


class Server:
    def __init__(self, folder):
        self.folder, self.log = folder, folder / "log"
        self.port = int(os.environ["PORT"])

    def __enter__(self):
        settings = {"PORT": str(self.port), "DATA": str(self.folder / "data"), "SMTP": "log",
                    "ADMIN_EMAIL": "admin@example.com", "ADMIN_PASSWORD": PASSWORD}
        with self.log.open("a") as log:
            self.process = subprocess.Popen([os.environ["PROGRAM"]], env=settings, stdout=log, stderr=log)

    def __exit__(self, *_):
        self.process.kill()
        self.process.wait()

    def is_listening(self):
        with socket.socket() as probe:
            return probe.connect_ex(("127.0.0.1", self.port)) == 0

    def mailed_code(self):
        return wait_for(lambda: re.search(r"/reset#([\w.-]+)", self.log.read_text()))[1]


class Client:
    def __init__(self, server, name=None):
        wait_for(server.is_listening)
        self.connection = http.client.HTTPConnection("127.0.0.1", server.port, timeout=60)
        self.headers = {"content-type": "application/json", "origin": f"http://127.0.0.1:{server.port}"}
        if name:
            self.call("account/sign_in", email=f"{name}@example.com", password=PASSWORD)

    def call(self, export, **arguments):
        self.connection.request("POST", f"/_calls/{export}", json.dumps(arguments), self.headers)
        reply = self.connection.getresponse()
        body = reply.read()
        assert reply.status == 200, (export, reply.status, body)
        if cookies := reply.headers.get_all("set-cookie"):
            self.headers["cookie"] = "; ".join(cookie.split(";")[0] for cookie in cookies)
        return json.loads(body)


def seat_one_clerk(server, admin, desks):
    admin.call("people/invite", name="田中", email="tanaka@example.com", role="clerk")
    Client(server).call("reset/set_password", code=server.mailed_code(), password=PASSWORD)
    [person] = admin.call("seats/candidates")
    for desk in desks:
        admin.call("seats/give", desk_id=desk, person_id=person["id"])
    return Client(server, "tanaka")


def fill(server):
    admin = Client(server, "admin")
    desks = [admin.call("desks/add", name=f"第{number}課") for number in range(DESKS)]
    clerk = seat_one_clerk(server, admin, desks)
    reason = {"own_reason": {"ground": "town_rule", "words": "会計規則第42条"}}
    for number in range(FORMS):
        first, second = desks[number % DESKS], desks[(number + 1 + number % 7) % DESKS]
        form = admin.call("forms/add", details={"title": f"申請書 {number}"}, desk_ids=[first, second])

        # Half of the forms get a circle, a quarter a reason, and a quarter a silent desk.
        last = [{"because_of": first}, {"because_of": first}, reason, "unanswered"][number % 4]
        for desk, answer in [(first, {"because_of": second}), (second, last)]:
            change = {"was": "unanswered", "now": answer}
            clerk.call("answering/save", form_id=form, desk_id=desk, change=change)


def read_back(server):
    clerk = Client(server, "tanaka")
    started = time.monotonic()
    summary = clerk.call("overview/summary")
    assert [share["forms"] for share in summary["shares"]] == [1000, 500, 500, 0]
    assert (len(summary["circles"]), len(summary["objections"])) == (1000, 500)
    assert len(clerk.call("register/rows")) == FORMS
    assert sum(tally["unanswered"] for tally in clerk.call("workload/tallies")) == 500
    assert sum(len(pair["forms"]) for pair in clerk.call("referrals/all")) == 3000
    print(f"The four largest queries took {time.monotonic() - started:.2f} seconds in all.")


with tempfile.TemporaryDirectory() as temporary:
    town_hall = Server(Path(temporary))
    with town_hall:
        fill(town_hall)
    with town_hall:
        read_back(town_hall)

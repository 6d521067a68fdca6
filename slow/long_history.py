#!/usr/bin/env python3
"""Has one clerk save 40,000 of the longest reasons on one form, whose screen then has to open."""
import subprocess
import sys
import tempfile
import time
from pathlib import Path

PROJECT = Path(__file__).resolve().parent.parent
sys.path.insert(0, str(PROJECT / "test"))
from built_server import Client, Server, free_port, seat_one_clerk

DESKS, REASONS = 40, 40_000


def fill(server):
    admin = Client(server, "admin")
    desks = [admin.call("desks/add", name=f"第{number}課") for number in range(DESKS)]
    clerk = seat_one_clerk(server, admin, desks[:2])
    form = admin.call("forms/add", details={"title": "Refund"}, desk_ids=desks)
    clerk.call("answering/save", form_id=form, desk_id=desks[0], change={"was": "unanswered", "now": "no_need"})
    was = "unanswered"
    for number in range(REASONS):
        now = {"own_reason": {"ground": "other", "words": str(number).ljust(1000, "𠮷")}}
        was = clerk.call("answering/save", form_id=form, desk_id=desks[1], change={"was": was, "now": now})
    return form


def read_back(server, form):
    admin = Client(server, "admin")
    started = time.monotonic()
    review = admin.call("review/of_form", id=form)
    print(f"The form's screen took {time.monotonic() - started:.3f} seconds.")
    assert review["version"]["revision"] == REASONS + 2
    assert review["positions"][0]["given"]["words"] == "answered that 第0課 has no need of the stamp"
    lines, cursor = 0, ""
    while cursor is not None:
        page = admin.call("history/of_form", id=form, cursor=cursor)["page"]
        lines, cursor = lines + len(page["lines"]), page.get("earlier")
    assert lines == REASONS + 2


subprocess.run(["stet", "build"], cwd=PROJECT, check=True)
with tempfile.TemporaryDirectory() as temporary:
    town_hall = Server(PROJECT / "tmp/main", free_port(), Path(temporary))
    with town_hall:
        form_id = fill(town_hall)
    with town_hall:
        read_back(town_hall, form_id)

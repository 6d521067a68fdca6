#!/usr/bin/env python3
"""Has one clerk save 40,000 of the longest reasons on one form, which then has to open and be deleted."""
import subprocess
import sys
import tempfile
import time
from pathlib import Path

PROJECT = Path(__file__).resolve().parent.parent
sys.path.insert(0, str(PROJECT / "test"))
from built_server import Client, Server, free_port, seat_one_clerk

DESKS, REASONS = 40, 40_000


def fill(server):
    admin = Client(server, "admin")
    desks = [admin.call("desks/add", name=f"第{number}課") for number in range(DESKS)]
    clerk = seat_one_clerk(server, admin, desks[:2])
    form = admin.call("forms/add", details={"title": "Refund"}, desk_ids=desks)
    clerk.call("answering/save", form_id=form, desk_id=desks[0], change={"was": "unanswered", "now": "no_need"})
    was = "unanswered"
    for number in range(REASONS):
        now = {"own_reason": {"ground": "other", "words": str(number).ljust(1000, "𠮷")}}
        was = clerk.call("answering/save", form_id=form, desk_id=desks[1], change={"was": was, "now": now})
    admin.call("desks/rename", id=desks[0], change={"was": "第0課", "now": "Tax"})
    return form


def read_back(server, form):
    admin = Client(server, "admin")
    started = time.monotonic()
    review = admin.call("review/of_form", id=form)
    print(f"The form's screen took {time.monotonic() - started:.3f} seconds.")
    assert review["version"]["revision"] == REASONS + 2
    assert review["positions"][0]["given"]["words"] == "answered that 第0課 has no need of the stamp"
    assert review["positions"][0]["answered_as"] == "第0課"
    lines, cursor = 0, ""
    while cursor is not None:
        page = admin.call("history/of_form", id=form, cursor=cursor)["page"]
        lines, cursor = lines + len(page["lines"]), page.get("earlier")
    assert lines == REASONS + 2


def delete(server, form):
    admin, clerk = Client(server, "admin"), Client(server, "tanaka")
    for position in admin.call("review/of_form", id=form)["positions"][:2]:
        change = {"was": position["answer"], "now": "unanswered"}
        clerk.call("answering/save", form_id=form, desk_id=position["desk_id"], change=change)
    started = time.monotonic()
    admin.call("forms/delete", seen=admin.call("review/of_form", id=form)["version"], why="𠮷" * 1000)
    print(f"Deleting it took {time.monotonic() - started:.3f} seconds.")
    assert admin.call("deleted/forms")[0]["deletion"]["words"] == f"deleted the form “Refund”: “{'𠮷' * 1000}”"


subprocess.run(["stet", "build"], cwd=PROJECT, check=True)
with tempfile.TemporaryDirectory() as temporary:
    town_hall = Server(PROJECT / "tmp/main", free_port(), Path(temporary))
    with town_hall:
        form_id = fill(town_hall)
    with town_hall:
        read_back(town_hall, form_id)
        delete(town_hall, form_id)

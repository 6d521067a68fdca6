#!/usr/bin/env python3
"""Runs the built server at the size of a large town hall, kills it, and reads its counts back."""
import csv
import os
import tempfile
import time
from pathlib import Path

from built_server import Client, Server, seat_one_clerk

DESKS, FORMS, RESEATINGS, RENAMES = 40, 2000, 500, 1000


def fill(server):
    admin = Client(server, "admin")
    desks = [admin.call("desks/add", name=f"第{number}課") for number in range(DESKS)]
    clerk = seat_one_clerk(server, admin, desks)
    reason = {"own_reason": {"ground": "town_rule", "words": "会計規則第42条"}}
    for number in range(FORMS):
        first, second = desks[number % DESKS], desks[(number + 1 + number % 7) % DESKS]
        form = admin.call("forms/add", details={"title": f"申請書 {number}"}, desk_ids=[first, second])

        # Half of the forms get a circle, a quarter a reason, and a quarter a silent desk.
        last = [{"because_of": first}, {"because_of": first}, reason, "unanswered"][number % 4]
        for desk, answer in [(first, {"because_of": second}), (second, last)]:
            change = {"was": "unanswered", "now": answer}
            clerk.call("answering/save", form_id=form, desk_id=desk, change=change)

    [person] = admin.call("seats/candidates")
    for _ in range(RESEATINGS):
        for export in ["seats/take_away", "seats/give"]:
            admin.call(export, desk_id=desks[0], person_id=person["id"])

    names = ["第1課"] + [str(number).rjust(40, "𠮷") for number in range(RENAMES)]
    for was, now in zip(names, names[1:]):
        admin.call("desks/rename", id=desks[1], change={"was": was, "now": now})
    return desks


def read_back(server, desks):
    clerk = Client(server, "tanaka")
    started = time.monotonic()
    summary = clerk.call("overview/summary")
    assert [share["forms"] for share in summary["shares"]] == [1000, 500, 500, 0]
    assert (len(summary["circles"]), len(summary["objections"])) == (1000, 500)
    assert len(clerk.call("register/rows")) == FORMS
    assert sum(tally["unanswered"] for tally in clerk.call("workload/tallies")) == 500
    assert sum(len(pair["forms"]) for pair in clerk.call("referrals/all")) == 3000
    print(f"The four largest queries took {time.monotonic() - started:.2f} seconds in all.")
    lines = [line["words"] for line in clerk.call("desk_history/of_desk", desk_id=desks[0])]
    assert lines == ["seated 田中", "unseated 田中"] * RESEATINGS + ["seated 田中"]
    assert len(clerk.call("desk_history/of_desk", desk_id=desks[1])) == RENAMES + 1

    started = time.monotonic()
    rows = list(csv.DictReader(clerk.download("/answers.csv").splitlines()))
    print(f"The spreadsheet took {time.monotonic() - started:.2f} seconds.")
    assert len(rows) == 2 * FORMS
    for row in rows:
        is_renamed = row["Desk"].startswith("𠮷") and row["Answer"] != "Yet to answer"
        assert row["Answered as"] == ("第1課" if is_renamed else "")
    assert any(row["Answered as"] for row in rows)


with tempfile.TemporaryDirectory() as temporary:
    town_hall = Server(os.environ["PROGRAM"], int(os.environ["PORT"]), Path(temporary))
    with town_hall:
        desk_ids = fill(town_hall)
    with town_hall:
        read_back(town_hall, desk_ids)

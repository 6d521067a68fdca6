#!/usr/bin/env python3
"""Runs README.md's release command on a fresh copy of what's committed, and starts the release,
both on an empty folder and on what an earlier build saved."""
import re
import subprocess
import sys
import tempfile
from pathlib import Path

PROJECT = Path(__file__).resolve().parent.parent
sys.path.insert(0, str(PROJECT / "test"))
from built_server import Client, Server, free_port, seat_one_clerk

EARLIER = "b46a4fb"  # The last commit that saved no seat changes, and no explanations for removals.


def fresh_copy(folder):
    subprocess.run(["git", "clone", "--quiet", PROJECT, folder], check=True)
    return folder


def release(project):
    instructions = (project / "README.md").read_text().split("## Putting it online")[1]
    command = re.search(r"`(stet release[^`]*)`", instructions)[1]
    subprocess.run(command.split(), cwd=project, check=True)
    return project / "out/main"


def build_earlier(project):
    subprocess.run(["git", "checkout", "--quiet", EARLIER], cwd=project, check=True)
    subprocess.run(["stet", "build"], cwd=project, check=True)
    return project / "tmp/main"


def start_empty(program, folder):
    folder.mkdir()
    server = Server(program, free_port(), folder)
    with server:
        assert Client(server, "admin").call("account/is_admin")


def save_a_review(server):
    admin = Client(server, "admin")
    tax, water = (admin.call("desks/add", name=name) for name in ["Tax", "Water"])
    clerk = seat_one_clerk(server, admin, [tax])
    forms = []
    reason = {"own_reason": {"ground": "town_rule", "words": "Article 9"}}
    for title, answer in [("Refund", reason), ("Moving in", "no_need")]:
        form = admin.call("forms/add", details={"title": title}, desk_ids=[tax, water])
        admin.call("forms/remove_desk", id=form, desk_id=water)
        clerk.call("answering/save", form_id=form, desk_id=tax, change={"was": "unanswered", "now": answer})
        forms.append(form)

    admin.call("retiring/retire", seen=admin.call("review/of_form", id=forms[1])["version"])
    return tax, forms


def shown(server, desk, forms):
    clerk = Client(server, "tanaka")
    return clerk.call("seats/at_desk", desk_id=desk), [clerk.call("review/of_form", id=form) for form in forms]


def start_on_earlier_data(earlier, program, folder):
    folder.mkdir()
    server = Server(earlier, free_port(), folder)
    with server:
        tax, forms = save_a_review(server)
        [seat], reviews = shown(server, tax, forms)
        assert [(it["standing"], len(it["history"])) for it in reviews] == [("objected", 3), ("retired", 4)]

    server = Server(program, free_port(), folder)
    with server:
        assert shown(server, tax, forms) == ([seat], reviews)
        admin = Client(server, "admin")
        assert admin.call("desk_history/of_desk", desk_id=tax) == []
        admin.call("seats/take_away", desk_id=tax, person_id=seat["id"])
        assert [line["words"] for line in admin.call("desk_history/of_desk", desk_id=tax)] == ["unseated 田中"]


with tempfile.TemporaryDirectory() as temporary:
    top = Path(temporary)
    released = release(fresh_copy(top / "project"))
    start_empty(released, top / "empty")
    start_on_earlier_data(build_earlier(fresh_copy(top / "earlier")), released, top / "saved")
    print("The release was built, and it starts on an empty folder and on earlier data.")

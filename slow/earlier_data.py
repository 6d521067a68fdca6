#!/usr/bin/env python3
"""Has earlier builds save what today's would refuse, and starts today's build on that."""
import subprocess
import sys
import tempfile
from pathlib import Path

PROJECT = Path(__file__).resolve().parent.parent
sys.path.insert(0, str(PROJECT / "test"))
from built_server import Client, Server, effects_of, expect_refusal, free_port, seat_one_clerk

SEATS_THE_DISABLED = "7f514f8"
FORGETS_DELETED_DESKS = "43b86dd"  # It also takes invisible texts, and names that look alike.
LETS_NAMESAKES_IN = "4e00215"  # It also keeps no renames, and deletes a form with no explanation.
TAKES_UNSEEN_CHARACTERS = "26346f6"  # U+FFFC, the hair space and the direction controls

BACKWARDS = "\u202eesaeL\u202c"
ODD_NAMES = ["Abe", "Abe\ufffc", "Ab\u200ae", "\ufffc", "\u202eadaW\u202c"]


def build(project):
    subprocess.run(["stet", "build"], cwd=project, check=True)
    return project / "tmp/main"


def build_at(commit, top):
    subprocess.run(["git", "clone", "--quiet", PROJECT, top / commit], check=True)
    subprocess.run(["git", "checkout", "--quiet", commit], cwd=top / commit, check=True)
    return build(top / commit)


def seat_someone_disabled(server):
    admin = Client(server, "admin")
    seat_one_clerk(server, admin, [])
    [person] = admin.call("seats/candidates")
    tax = admin.call("desks/add", name="Tax")
    admin.call("people/set_disabled", id=person["id"], is_disabled=True)
    admin.call("seats/give", desk_id=tax, person_id=person["id"])
    return tax, person["id"]


def save_odd_rows(server, tax):
    admin = Client(server, "admin")
    twins = [admin.call("desks/add", name=name) for name in ["Elderly Care", "Elderly  Care"]]
    for title in ["Refund", "\u200b", "Refund\u200b"]:
        form = admin.call("forms/add", details={"title": title}, desk_ids=[tax, *twins])
    admin.call("forms/remove_desk", id=form, desk_id=tax, why="\u200b")

    gone = admin.call("desks/add", name="Gone")
    admin.call("people/invite", name="Ann", email="ann@example.com", role="clerk")
    admin.call("seats/give", desk_id=gone, person_id=admin.call("seats/candidates")[0]["id"])
    admin.call("desks/delete", seen=admin.call("desks/one", id=gone))
    return form


def use_odd_rows(admin, form):
    assert (len(admin.call("desks/list")), len(admin.call("register/rows"))) == (3, 3)
    was = admin.call("review/of_form", id=form)["details"]
    admin.call("forms/update", id=form, change={"was": was, "now": {**was, "note": "The green one."}})
    [gone] = admin.call("deleted/desks")
    assert "name" not in gone
    assert [line["words"] for line in gone["history"]] == ["unseated Ann", "seated Ann"]


def enable(admin, tax, person):
    admin.call("people/set_disabled", id=person, is_disabled=False)
    assert admin.call("seats/at_desk", desk_id=tax) == [], "enabling an account gave it a seat"
    assert [line["words"] for line in admin.call("desk_history/of_desk", desk_id=tax)] == ["unseated 田中"]


def save_untraced_changes(server):
    admin = Client(server, "admin")
    water = admin.call("desks/add", name="Wells")
    admin.call("desks/rename", id=water, change={"was": "Wells", "now": "Water"})
    clerk = seat_one_clerk(server, admin, [water])
    meter, dog = (admin.call("forms/add", details={"title": it}, desk_ids=[water]) for it in ["Meter", "Dog"])
    clerk.call("answering/save", form_id=meter, desk_id=water, change={"was": "unanswered", "now": "no_need"})
    admin.call("retiring/retire", seen=admin.call("review/of_form", id=meter)["version"])
    admin.call("forms/delete", seen=admin.call("review/of_form", id=dog)["version"])
    invite_namesakes(admin)
    return water, meter


def invite_namesakes(admin):
    for address in ["ann", "amy"]:
        admin.call("people/invite", name="Ann", email=f"{address}@example.com", role="clerk")


def use_untraced_changes(admin, water, meter):
    invite_namesakes(admin)
    assert sorted(it["name"] for it in admin.call("people/list")) == ["Admin", "Ann", "Ann", "田中"]
    assert [it["deletion"]["words"] for it in admin.call("deleted/forms")] == ["deleted the form “Dog”"]
    assert "answered_as" not in admin.call("review/of_form", id=meter)["positions"][0]
    admin.call("desks/rename", id=water, change={"was": "Water", "now": "Tax"})
    assert admin.call("review/of_form", id=meter)["positions"][0]["answered_as"] == "Water"


def invite_under_odd_names(admin):
    for number, name in enumerate(ODD_NAMES):
        admin.call("people/invite", name=name, email=f"odd{number}@example.com", role="clerk")


def save_unseen_characters(server):
    admin = Client(server, "admin")
    desks = [admin.call("desks/add", name=name) for name in ODD_NAMES]
    clerk = seat_one_clerk(server, admin, desks[:1])
    invite_under_odd_names(admin)
    form = admin.call("forms/add", details={"title": BACKWARDS}, desk_ids=desks[:1])
    reason = {"own_reason": {"ground": "town_rule", "words": "\ufffc"}}
    clerk.call("answering/save", form_id=form, desk_id=desks[0], change={"was": "unanswered", "now": reason})
    return admin.call("review/of_form", id=form)


def use_unseen_characters(admin, review):
    form = review["version"]["id"]
    assert admin.call("review/of_form", id=form) == review and review["standing"] == "objected"
    expect_refusal("reason", admin, "retiring/retire", seen=review["version"])
    invite_under_odd_names(admin)
    assert sorted(it["name"] for it in admin.call("people/list")) == sorted(ODD_NAMES + ["Admin", "田中"])
    desks = admin.call("desks/list")
    assert sorted(it["name"] for it in desks) == sorted(ODD_NAMES)
    for desk in desks:
        admin.call("desks/rename", id=desk["id"], change={"was": desk["name"], "now": desk["name"]})

    was = review["details"]
    admin.call("forms/update", id=form, change={"was": was, "now": {**was, "note": "Blue paper"}})
    paste = f"Form\tDesk\tNote\n{BACKWARDS}\tAbe\ufffc\tGreen paper"
    shown = effects_of(admin.call("importing/preview", paste=paste))
    assert admin.call("importing/confirm", paste=paste, shown=shown) == {"saved": 1}
    updated = admin.call("review/of_form", id=form)
    assert updated["details"] == {**was, "note": "Green paper"}
    assert sorted(it["desk"] for it in updated["positions"]) == ["Abe", "Abe\ufffc"]


with tempfile.TemporaryDirectory() as temporary:
    top = Path(temporary)
    town_hall = Server(build_at(SEATS_THE_DISABLED, top), free_port(), top)
    with town_hall:
        tax_id, person_id = seat_someone_disabled(town_hall)
    town_hall.program = build_at(FORGETS_DELETED_DESKS, top)
    with town_hall:
        form_id = save_odd_rows(town_hall, tax_id)
    town_hall.program = build(PROJECT)
    with town_hall:
        use_odd_rows(Client(town_hall, "admin"), form_id)
        enable(Client(town_hall, "admin"), tax_id, person_id)

    (top / "later").mkdir()
    later_hall = Server(build_at(LETS_NAMESAKES_IN, top), free_port(), top / "later")
    with later_hall:
        water_id, meter_id = save_untraced_changes(later_hall)
    later_hall.program = town_hall.program
    with later_hall:
        use_untraced_changes(Client(later_hall, "admin"), water_id, meter_id)

    (top / "latest").mkdir()
    latest_hall = Server(build_at(TAKES_UNSEEN_CHARACTERS, top), free_port(), top / "latest")
    with latest_hall:
        saved_review = save_unseen_characters(latest_hall)
    latest_hall.program = town_hall.program
    with latest_hall:
        use_unseen_characters(Client(latest_hall, "admin"), saved_review)
    print("Today's build works on what earlier ones saved.")

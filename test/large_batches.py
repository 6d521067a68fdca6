#!/usr/bin/env python3
"""Takes 1,000 forms through the built server a batch at a time, first with short texts and then
with the longest. It updates as many from a paste, and tries the most awkward pastes that fit."""
import os
import tempfile
import time
from pathlib import Path

from built_server import Client, Server, effects_of, expect_refusal, seat_one_clerk

FORMS, MAX_PASTE = 1000, 2_000_000


def timed(what, client, export, **arguments):
    started = time.monotonic()
    result = client.call(export, **arguments)
    seconds = time.monotonic() - started
    print(f"{what} took {seconds:.2f} seconds.")
    assert seconds < 5, what
    return result


def paste_of(titles, note=""):
    return "Form\tDesk\tDesk\tNote\n" + "".join(f"{title}\tTax\tWater\t{note}\n" for title in titles)


def import_all(admin, paste, changed=FORMS):
    rows = timed("The preview", admin, "importing/preview", paste=paste)
    shown = effects_of(rows)
    assert sum(row["verdict"] == "already_listed" for row in rows) == len(rows) - len(shown)
    assert timed("The import", admin, "importing/confirm", paste=paste, shown=shown) == {"saved": changed}


def answer_all(clerk, desk, answer):
    rows = timed("The desk's list", clerk, "workload/with_answers", desk_id=desk)
    ticks = [{"version": {"id": row["duty"]["form_id"], "revision": row["revision"]},
              "title": row["duty"]["title"], "answer": row["answer"]} for row in rows]
    batch = {"desk_id": desk, "answer": answer}
    expect_refusal("up to 1,000 forms", clerk, "batch_answering/save", ticks=ticks + ticks[:1], **batch)
    assert timed("Answering", clerk, "batch_answering/save", ticks=ticks, **batch) == {"saved": FORMS}


def retire_all(admin):
    ticks = [{"version": {"id": row["id"], "revision": row["revision"]}, "title": row["title"]}
             for row in admin.call("register/rows") if row["standing"] == "ready"]
    expect_refusal("up to 1,000 forms", admin, "retiring/retire_all", ticks=ticks + ticks[:1])
    assert timed("Retiring", admin, "retiring/retire_all", ticks=ticks) == {"saved": FORMS}


def review_short_forms(server):
    admin = Client(server, "admin")
    desks = [admin.call("desks/add", name=name) for name in ["Tax", "Water"]]
    clerk = seat_one_clerk(server, admin, desks)
    titles = [f"申請書 {number}" for number in range(FORMS + 1)]
    expect_refusal("up to 1,000 forms", admin, "importing/preview", paste=paste_of(titles))
    expect_refusal("up to 1,000 forms", admin, "importing/confirm", paste=paste_of(titles), shown=[])
    import_all(admin, paste_of(titles[:FORMS]))
    for desk in desks:
        answer_all(clerk, desk, "no_need")
    retire_all(admin)
    return desks


def read_back(admin):
    rows = admin.call("register/rows")
    assert len(rows) == FORMS
    for row in rows:
        review = admin.call("review/of_form", id=row["id"])
        assert review["standing"] == "retired"
        assert [line["words"] for line in review["history"]] == [
            "retired the stamp", "answered that Water has no need of the stamp",
            "answered that Tax has no need of the stamp", "added the form, and asked Tax, Water"]


def review_longest_forms(admin, clerk, desks):
    import_all(admin, paste_of([str(number).rjust(120, "𠮷") for number in range(FORMS)], "𠮷" * 1000))
    for answer in [{"own_reason": {"ground": "town_rule", "words": "𠮷" * 1000}}, "no_need"]:
        for desk in desks:
            answer_all(clerk, desk, answer)
    retire_all(admin)


def put_off_the_day(admin):
    titles = [f"届 {number}" for number in range(1500)]
    import_all(admin, paste_of(titles[:FORMS]))
    import_all(admin, paste_of(titles[FORMS:]), 500)
    paste = "Form\tDesk\tAnswer by\n" + "".join(
        f"{title}\tTax\t{'2099/4/1' if number % 3 else ''}\n" for number, title in enumerate(titles))
    shown = effects_of(admin.call("importing/preview", paste=paste))
    too_many = paste + "Parking\tTax\n"
    expect_refusal("up to 1,000 forms", admin, "importing/preview", paste=too_many)
    expect_refusal("up to 1,000 forms", admin, "importing/confirm", paste=too_many, shown=shown)
    import_all(admin, paste)
    import_all(admin, paste, 0)
    saved = {row["title"]: (row["revision"], row.get("answer_by")) for row in admin.call("register/rows")}
    assert "Parking" not in saved
    assert [saved[title] for title in titles] == [(1, None), (2, "2099-04-01"), (2, "2099-04-01")] * 500


def update_longest_forms(admin):
    """Each form's longest note is replaced with another, and it gains 30 desks. JSON writes U+0001
    in six bytes, and the paste is padded to its limit with that."""
    names = [f"課 {number}" for number in range(30)]
    for name in names:
        admin.call("desks/add", name=name)
    titles = [str(number).rjust(120, "𠀋") for number in range(FORMS)]
    import_all(admin, paste_of(titles, "a".ljust(1000, "\x01")))
    cells = "\t".join(["b".ljust(1000, "\x01")] + names)
    paste = "Form\tNote" + "\tDesk" * len(names) + "\n" + "".join(f"{title}\t{cells}\n" for title in titles)
    import_all(admin, paste.ljust(MAX_PASTE, "\x01"))
    assert sum(row["revision"] == 2 + len(names) for row in admin.call("register/rows")) == FORMS


def try_awkward_pastes(admin):
    def filled(start, piece):
        return start + piece * ((MAX_PASTE - len(start)) // len(piece))

    headings = "Form" + "\tDesk" * 900 + "\n"
    unknown_desks = "".join(f"\t{chr(0x4e00 + number)}" for number in range(900))
    pastes = {
        "One long title": filled("Desk\tForm\nTax\t", "\ufdfa"),  # Its key is 18 times as long.
        "One long desk": filled("Form\tDesk\nA\t", "\ufdfa"),
        "Many long names": "Form\tDesk\n" + ("\ufdfa" * 990 + "\t" + "\ufdfa" * 990 + "\n") * FORMS,
        "Circled numbers": "Form\tDesk\n" + ("㊿" * 990 + "\t" + "㎯" * 990 + "\n") * FORMS,
        "Commas": filled("Form\tDesk\tForms a year\nA\tTax\t1", ",000"),
        "Empty cells": filled("Form\tDesk\nA\tTax", "\t"),
        "Empty rows": filled("Form\tDesk\nA\tTax", "\n"),
        "Quotes": filled("Form\tDesk\nA\tT", '"'),
        "Unknown desks": headings + "".join(f"{number}{unknown_desks}\n" for number in range(FORMS)),
        "Listed rows": paste_of(["申請書 1"] * 10_000),
    }
    for what, paste in pastes.items():
        assert timed(what, admin, "importing/preview", paste=paste)
    expect_refusal("stray quote", admin, "importing/preview", paste=filled("Form\tDesk\n", '"\t"\t'))
    expect_refusal("2,000,000 characters", admin, "importing/preview", paste="税" * (MAX_PASTE + 1))


with tempfile.TemporaryDirectory() as temporary:
    town_hall = Server(os.environ["PROGRAM"], int(os.environ["PORT"]), Path(temporary))
    with town_hall:
        desk_ids = review_short_forms(town_hall)
    with town_hall:
        kondo = Client(town_hall, "admin")
        read_back(kondo)
        review_longest_forms(kondo, Client(town_hall, "tanaka"), desk_ids)
        put_off_the_day(kondo)
        update_longest_forms(kondo)
        try_awkward_pastes(kondo)

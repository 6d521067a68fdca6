fn saved(event: Event) -> Entry { entry_for(event, "kondo", Moment.epoch()) }

fn line(words: Str) -> Entry { Entry { author_id: "kondo", at: Moment.epoch(), words } }

test "a saved line is read back as the kind that it was" (event: Event) {
  expect kind_of(saved(event)) == match event {
    :retired => :retirement
    :edited(was, now) if now.title != was.title => :retitling
    :took_off(desk_id, _, _) => :removal(desk_id)
    else => :other
  }
}

test "nothing that's typed makes a line pass for a retirement or a retitling" {
  typed = each("retired the stamp", "changed the title")
  event = each<Event>(
    :added([typed]),
    :edited(Details { title: typed }, Details { title: typed, note: typed }),
    :asked(typed),
    :answered("tax", typed, :because_of("water"), typed),
    :brought_in(typed),
    :took_off("tax", typed, typed),
    :brought_back(typed),
    :deleted(typed, typed),
  )
  expect kind_of(saved(event)) is :removal(_) | :other
}

// These are written out as they're found in saved data, so that a rewording is noticed.
test "the lines that earlier builds saved are still recognized" {
  expect kind_of(line("retired the stamp")) is :retirement
  expect kind_of(line("changed the title from “A” to “B” and the note")) is :retitling
  expect kind_of(line("changed the note")) is :other
}

test "each explanation is saved where it always was, and they're all shown alike" {
  (took_off, deleted, brought_back) = (
    saved(:took_off("tax", "Tax", "A slip")),
    saved(:deleted("Refund", "A slip")),
    saved(:brought_back("A slip")),
  )
  expect took_off == Entry {
    ..line("took Tax off the form, without an answer from it"),
    removal: Removal { desk_id: "tax", why: "A slip" },
  }

  expect deleted == Entry { ..line("deleted the form “Refund”"), why_deleted: "A slip" }
  expect brought_back == line("brought the stamp back: “A slip”")
  expect [took_off, deleted, brought_back].all(entry => words_of(entry).ends_with(": “A slip”"))
}

// A coordinator adds or updates many forms at once, from a spreadsheet. They preview what
// import_plan.stet makes of their paste, and it's only saved if it would still do just that.
must only panic explicitly

import calls { Edit }
import server/backend { Now, Staff, Tx }
import ../share/answers { Answer }
import ../share/batches { Outcome, Stop }
import ./access
import ./corrections { Correction }
import ./forms
import ./import_plan { NewForm, Row, Update, plan }
import ./naming { Named }
import ./saved_form { Form }
import ./state { Entry, State }
import ./wording

export query preview(_: Staff, db: State, now: Now, paste: Text) -> List<Row> {
  plan(db, now, paste)
}

// A form that the preview said would be added or updated, and the desks that it said would be
// asked. A new form's other details depend on the paste alone.
pub data Shown {
  number: Int,
  title: Text,
  desk_ids: List<Text>,
  update: (Text, Correction)? = none,  // with the id of its form
}

spec fn is_as_shown(form: Form, shown: Shown) -> Bool {
  shown.update is none
    and form.details.title == shown.title
    and every desk_id: Text { form.answers.has(desk_id) == shown.desk_ids.has(desk_id) }
}

// Whether the form had the old values that were shown and now has the new ones, and those desks
// have been put on it, silent. All else about it is as it was.
spec fn is_updated_as_shown(db: State, before: State, id: Text, shown: Shown) -> Bool {
  shown.update is some((form_id, correction))
    and form_id == id
    and before.forms.row(id) is some(was)
    and db.forms.row(id) is some(now)
    and not was.is_retired
    and not now.is_retired
    and db.line_count(id) > before.line_count(id)
    and correction.starts_from(was.details)
    and now.details == correction.applied_to(was.details)
    and every desk_id: Text {
      if shown.desk_ids.has(desk_id) {
        before.desks.row(desk_id) is not none
          and not was.answers.has(desk_id)
          and now.answers.get(desk_id) is some(:unanswered)
      } else {
        now.answers.get(desk_id) == was.answers.get(desk_id)
      }
    }
}

spec fn is_newly_added(db: State, before: State, id: Text, shown: [Shown]) -> Bool {
  before.forms.row(id) is none
    and db.line_count(id) == before.line_count(id) + 1
    and db.forms.row(id) is some(form)
    and form.answers.all((desk_id, _) => before.desks.row(desk_id) is not none)
    and wording.is_visible(form.details.title)
    and not wording.has_direction_control(form.details.title)
    and not form.has_an_answer()
    and not form.is_retired
    and any previewed in shown { is_as_shown(form, previewed) }
}

// The proofs of `State.rules` know `confirm` by its claims, so they need this of its history too.
spec fn only_adds_plain_lines(db: State, before: State, tx: Tx) -> Bool {
  every key: (Text, Text) {
    identical(db.history.row(key), before.history.row(key))
      or (before.history.row(key) is none
        and db.history.row(key) is some(line)
        and line == Entry { author_id: tx.user_id, at: tx.now, words: line.words })
  }
}

spec fn adds_as(form: NewForm, shown: Shown) -> Bool {
  shown.update is none and form.details.title == shown.title and every desk_id: Text {
    form.desks.any(desk => desk.id == desk_id) == shown.desk_ids.has(desk_id)
  }
}

spec fn updates_as(update: Update, shown: Shown) -> Bool {
  shown.update == (update.form_id, update.correction) and every desk_id: Text {
    update.desks.any(desk => desk.id == desk_id) == shown.desk_ids.has(desk_id)
  }
}

// Each change goes through a mutation of forms.stet, so a batch can do nothing that those can't.
export mutation confirm(
  staff: Staff,
  edit db: State,
  edit tx: Tx,
  paste: Text,
  shown: List<Shown>,
) -> Outcome {
  // A saved form only changes as the preview showed, and each new one has a title and the desks
  // that it showed.
  claim if succeeds {
    every id: Text {
      db.keeps_form(old db, id)
        or is_newly_added(db, old db, id, shown)
        or any previewed in shown { is_updated_as_shown(db, old db, id, previewed) }
    }
  }

  // Nothing that it showed is left out.
  claim if succeeds and result is :saved(count) {
    count == shown.size
      and db.forms.size() == (old db).forms.size() + shown.count(it => it.update is none)
      and every previewed in shown {
        if previewed.update is some((id, _)) { is_updated_as_shown(db, old db, id, previewed) }
      }
  }

  // No paste costs a desk its answer or its place, or touches a title or a retired stamp.
  claim if succeeds {
    every id: Text {
      if (old db).forms.row(id) is some(was) {
        db.forms.row(id) is some(now)
          and now.details.title == was.details.title
          and (if was.is_retired { db.keeps_form(old db, id) })
          and every desk_id, answer in was.answers { now.answers.get(desk_id) == answer }
      }
    }
  }

  claim if succeeds and result is :refused(_) { identical(db, old db) }
  claim if succeeds { only_adds_plain_lines(db, old db, tx) }
  claim identical(db.desks, (old db).desks)

  rows = plan(db, tx.now, paste)
  by_number = Map.of(shown, it => (it.number, copy it))
  stops = rows.filter_map(row => {
    was = by_number.get(row.number)
    title = if was is some(it) and it.update is not none { it.title } else { row.title }
    some(Stop { id: "{row.number}", title, why: try obstacle(row, was) })
  })

  if not stops.is_empty() { return :refused(stops) }

  added = rows.filter_map(row => if row.verdict is :add(form) { some(copy form) } else { none })
  updates = rows.filter_map(row => if row.verdict is :update(it) { some(copy it) } else { none })
  by_form = Map.of(updates, it => (it.form_id, copy it))
  if added.size + by_form.size != shown.size
      or added.size != shown.count(it => it.update is none)
      or not shown.all(it => it.update is none or is_planned(by_form, it)) {
    fail calls.invalid("That isn't the paste that was previewed.")
  }

  prove every form in added {
    any previewed in shown { adds_as(form, previewed) }
  }

  prove every id, update in by_form {
    update.form_id == id
      and update.fits(db)
      and any previewed in shown { updates_as(update, previewed) }
  }

  for done, form in added {
    invariant identical(db.desks, (old db).desks)
    invariant only_adds_plain_lines(db, old db, tx)
    invariant db.forms.size() == (old db).forms.size() + done
    invariant every id: Text {
      db.keeps_form(old db, id) or is_newly_added(db, old db, id, shown)
    }

    new_id = forms.add(staff, edit db, edit tx, form.details, form.desks.map(desk => desk.id))
    prove db.forms.row(new_id) is some(new) and every previewed in shown {
      if adds_as(form, previewed) { is_as_shown(new, previewed) }
    }

    prove is_newly_added(db, old db, new_id, shown)
  }

  spec after_adding = db
  for _, update in by_form {
    invariant identical(db.desks, (old db).desks)
    invariant only_adds_plain_lines(db, old db, tx)
    invariant db.forms.size() == after_adding.forms.size()
    invariant every id: Text {
      if by_form.get(id) is some(done) and not _rest.has(id) {
        every previewed in shown {
          if updates_as(done, previewed) { is_updated_as_shown(db, old db, id, previewed) }
        }
      } else {
        db.keeps_form(after_adding, id)
      }
    }

    apply(staff, edit db, edit tx, update)
  }

  :saved(shown.size)
}

fn apply(staff: Staff, edit db: State, edit tx: Tx, update: Update) {
  claim if succeeds and update.fits(old db) {
    every shown: Shown {
      if updates_as(update, shown) { is_updated_as_shown(db, old db, update.form_id, shown) }
    }
  }

  claim if succeeds {
    db.forms.size() == (old db).forms.size()
      and every id: Text { id == update.form_id or db.keeps_form(old db, id) }
  }

  claim if succeeds { only_adds_plain_lines(db, old db, tx) }
  claim identical(db.desks, (old db).desks)

  saved = access.form(db, update.form_id).details
  change = Edit.of(saved, update.correction.applied_to(saved))
  _ = forms.update(staff, edit db, edit tx, update.form_id, change)
  spec (id, edited) = (update.form_id, db)
  for done, desk in update.desks {
    invariant identical(db.desks, (old db).desks) and db.forms.size() == (old db).forms.size()
    invariant only_adds_plain_lines(db, old db, tx)
    invariant every other: Text { other == id or db.keeps_form(old db, other) }
    invariant db.line_count(id) >= edited.line_count(id)
    invariant if done > 0 and update.fits(old db) { db.line_count(id) > edited.line_count(id) }
    invariant update.desks[..done].all(it => db.desks.row(it.id) is not none)
    invariant edited.forms.row(id) is some(was)
      and db.forms.row(id) is some(now)
      and now.details == was.details
      and not now.is_retired
      and every desk_id: Text {
        now.answers.get(desk_id)
          == if not was.answers.has(desk_id) and update.desks[..done].any(it => it.id == desk_id) {
            some(Answer.unanswered)
          } else {
            was.answers.get(desk_id)
          }
      }

    forms.add_desk(staff, edit db, edit tx, update.form_id, desk.id)
  }
}

fn is_planned(by_form: Map<Text, Update>, shown: Shown) -> Bool {
  (form_id, _) = shown.update else return false
  by_form.get(form_id) is some(update) and update_obstacle(update, shown) is none
}

fn obstacle(row: Row, shown: Shown?) -> Text? {
  claim if result is none and row.verdict is :add(form) {
    shown is some(was) and adds_as(form, was)
  }

  claim if result is none and row.verdict is :update(update) {
    shown is some(was) and updates_as(update, was)
  }

  if row.verdict is :problems(found) { return found.join(" ") }
  was = shown else return match row.verdict {
    :add(_) => "The preview skipped it, but it's no longer listed."
    :update(_) => "The preview skipped it, but it would now be updated."
    else => none
  }

  match (row.verdict, was.update) {
    (:add(form), none) if form.details.title != was.title =>
      "The preview had another title in its row."
    (:add(form), none) => desks_obstacle(form.desks, was)
    (_, none) => "A form whose title looks like it has been listed since the preview."
    (:update(update), _) => update_obstacle(update, was)
    (:add(_), _) => "It's no longer listed under that title."
    (:retired, _) => "Its stamp has been retired."
    else => "Its row would no longer change anything."
  }
}

fn update_obstacle(update: Update, shown: Shown) -> Text? {
  claim (result is none) == updates_as(update, shown)

  if shown.update?.0 != update.form_id { return "Another form now has its title." }
  if shown.update?.1 != update.correction { return "Its details have changed since the preview." }
  desks_obstacle(update.desks, shown)
}

fn desks_obstacle(to_ask: [Named], shown: Shown) -> Text? {
  has_same_desks = to_ask.all(desk => shown.desk_ids.has(desk.id))
    and shown.desk_ids.all(id => to_ask.any(desk => desk.id == id))
  if has_same_desks { none } else { "Its desks would differ from those in the preview." }
}

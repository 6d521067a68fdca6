// A coordinator adds or updates many forms at once, from a spreadsheet. They preview what
// import_plan.stet makes of their paste, and it's only saved if it would still do just that.
must only panic explicitly

import calls { Edit }
import server/backend { Now, Staff, Tx }
import ../share/answers { Answer }
import ../share/batches { Outcome, Stop }
import ../share/imports { Effect, Row, Verdict }
import ./access
import ./forms
import ./import_plan { fits_its_form, plan }
import ./saved_form { Form }
import ./state { Entry, State }
import ./wording

export query preview(_: Staff, db: State, now: Now, paste: Text) -> List<Row> {
  plan(db, now, paste)
}

spec fn is_as_shown(form: Form, shown: Effect) -> Bool {
  shown.update is none
    and form.details.title == shown.title
    and every desk_id: Text { form.answers.has(desk_id) == shown.desk_ids.has(desk_id) }
}

// Whether the form had the old values that were shown and now has the new ones, and those desks
// have been put on it, silent. All else about it is as it was.
spec fn is_updated_as_shown(db: State, before: State, id: Text, shown: Effect) -> Bool {
  shown.update is some(update)
    and update.form_id == id
    and before.forms.row(id) is some(was)
    and db.forms.row(id) is some(now)
    and not was.is_retired
    and not now.is_retired
    and db.line_count(id) > before.line_count(id)
    and update.correction.starts_from(was.details)
    and now.details == update.correction.applied_to(was.details)
    and every desk_id: Text {
      if shown.desk_ids.has(desk_id) {
        before.desks.row(desk_id) is not none
          and not was.answers.has(desk_id)
          and now.answers.get(desk_id) is some(:unanswered)
      } else {
        now.answers.get(desk_id) == was.answers.get(desk_id)
      }
    }
}

spec fn is_newly_added(db: State, before: State, id: Text, shown: [Effect]) -> Bool {
  before.forms.row(id) is none
    and db.line_count(id) == before.line_count(id) + 1
    and db.forms.row(id) is some(form)
    and form.answers.all((desk_id, _) => before.desks.row(desk_id) is not none)
    and wording.is_visible(form.details.title)
    and not wording.has_direction_control(form.details.title)
    and not form.has_an_answer()
    and not form.is_retired
    and any previewed in shown { is_as_shown(form, previewed) }
}

// The proofs of `State.rules` know `confirm` by its claims, so they need this of its history too.
spec fn only_adds_plain_lines(db: State, before: State, tx: Tx) -> Bool {
  every key: (Text, Text) {
    identical(db.history.row(key), before.history.row(key))
      or (before.history.row(key) is none
        and db.history.row(key) is some(line)
        and line == Entry { author_id: tx.user_id, at: tx.now, words: line.words })
  }
}

// Whether the two would save the same. Their desks may come in another order, and an updated form
// may have been respelled.
spec fn is_as(effect: Effect, shown: Effect) -> Bool {
  effect.update == shown.update
    and (if effect.update is none { effect.title == shown.title })
    and every desk_id: Text { effect.desk_ids.has(desk_id) == shown.desk_ids.has(desk_id) }
}

// Each change goes through a mutation of forms.stet, so a batch can do nothing that those can't.
export mutation confirm(
  staff: Staff,
  edit db: State,
  edit tx: Tx,
  paste: Text,
  shown: List<Effect>,
) -> Outcome {
  // A saved form only changes as the preview showed, and each new one has a title and the desks
  // that it showed.
  claim if succeeds {
    every id: Text {
      db.keeps_form(old db, id)
        or is_newly_added(db, old db, id, shown)
        or any previewed in shown { is_updated_as_shown(db, old db, id, previewed) }
    }
  }

  // Nothing that it showed is left out.
  claim if succeeds and result is :saved(count) {
    count == shown.size
      and db.forms.size() == (old db).forms.size() + shown.count(it => it.update is none)
      and every previewed in shown {
        if previewed.update is some(update) {
          is_updated_as_shown(db, old db, update.form_id, previewed)
        }
      }
  }

  // No paste costs a desk its answer or its place, or touches a title or a retired stamp.
  claim if succeeds {
    every id: Text {
      if (old db).forms.row(id) is some(was) {
        db.forms.row(id) is some(now)
          and now.details.title == was.details.title
          and (if was.is_retired { db.keeps_form(old db, id) })
          and every desk_id, answer in was.answers { now.answers.get(desk_id) == answer }
      }
    }
  }

  claim if succeeds and result is :refused(_) { identical(db, old db) }
  claim if succeeds { only_adds_plain_lines(db, old db, tx) }
  claim identical(db.desks, (old db).desks)

  rows = plan(db, tx.now, paste)
  by_number = Map.of(shown, it => (it.number, copy it))
  stops = rows.filter_map(row => {
    was = by_number.get(row.number)
    title = if was is some(it) and it.update is not none { it.title } else { row.title }
    some(Stop { id: "{row.number}", title, why: try obstacle(row.verdict, was) })
  })

  if not stops.is_empty() { return :refused(stops) }

  planned = rows.filter_map(row => if row.verdict is :save(it) { some(copy it) } else { none })
  added = planned.filter(it => it.effect.update is none)
  updates = planned.filter_map(it => some(((try it.effect.update).form_id, copy it.effect)))
  by_form = Map.of(updates, it => copy it)
  if added.size + by_form.size != shown.size
      or added.size != shown.count(it => it.update is none)
      or not shown.all(it => it.update is none or is_planned(by_form, it)) {
    fail calls.invalid("That isn't the paste that was previewed.")
  }

  prove every form in added {
    any previewed in shown { is_as(form.effect, previewed) }
  }

  prove every id, update in by_form {
    update.update?.form_id == id
      and fits_its_form(db, update)
      and any previewed in shown { is_as(update, previewed) }
  }

  for done, form in added {
    invariant identical(db.desks, (old db).desks)
    invariant only_adds_plain_lines(db, old db, tx)
    invariant db.forms.size() == (old db).forms.size() + done
    invariant every id: Text {
      db.keeps_form(old db, id) or is_newly_added(db, old db, id, shown)
    }

    details = form.new_details else panic("a new form has details")
    new_id = forms.add(staff, edit db, edit tx, details, form.effect.desk_ids)
    prove db.forms.row(new_id) is some(new) and every previewed in shown {
      if is_as(form.effect, previewed) { is_as_shown(new, previewed) }
    }

    prove is_newly_added(db, old db, new_id, shown)
  }

  spec after_adding = db
  for form_id, update in by_form {
    invariant identical(db.desks, (old db).desks)
    invariant only_adds_plain_lines(db, old db, tx)
    invariant db.forms.size() == after_adding.forms.size()
    invariant every id: Text {
      if by_form.get(id) is some(done) and not _rest.has(id) {
        every previewed in shown {
          if is_as(done, previewed) { is_updated_as_shown(db, old db, id, previewed) }
        }
      } else {
        db.keeps_form(after_adding, id)
      }
    }

    apply(staff, edit db, edit tx, form_id, update)
  }

  :saved(shown.size)
}

fn apply(staff: Staff, edit db: State, edit tx: Tx, id: Text, effect: Effect) {
  proved require effect.update?.form_id == id
  claim if succeeds and fits_its_form(old db, effect) {
    every shown: Effect {
      if is_as(effect, shown) { is_updated_as_shown(db, old db, id, shown) }
    }
  }

  claim if succeeds {
    db.forms.size() == (old db).forms.size()
      and every other: Text { other == id or db.keeps_form(old db, other) }
  }

  claim if succeeds { only_adds_plain_lines(db, old db, tx) }
  claim identical(db.desks, (old db).desks)

  update = effect.update else panic("it has a form")
  saved = access.form(db, id).details
  change = Edit.of(saved, update.correction.applied_to(saved))
  _ = forms.update(staff, edit db, edit tx, id, change)
  spec edited = db
  for done, asked in effect.desk_ids {
    invariant identical(db.desks, (old db).desks) and db.forms.size() == (old db).forms.size()
    invariant only_adds_plain_lines(db, old db, tx)
    invariant every other: Text { other == id or db.keeps_form(old db, other) }
    invariant db.line_count(id) >= edited.line_count(id)
    invariant if done > 0 and fits_its_form(old db, effect) {
      db.line_count(id) > edited.line_count(id)
    }

    invariant effect.desk_ids[..done].all(it => db.desks.row(it) is not none)
    invariant edited.forms.row(id) is some(was)
      and db.forms.row(id) is some(now)
      and now.details == was.details
      and not now.is_retired
      and every desk_id: Text {
        now.answers.get(desk_id)
          == if not was.answers.has(desk_id) and effect.desk_ids[..done].has(desk_id) {
            some(Answer.unanswered)
          } else {
            was.answers.get(desk_id)
          }
      }

    forms.add_desk(staff, edit db, edit tx, id, asked)
  }
}

// Why a row can't be saved as it was previewed. `shown` is none if the preview skipped it.
fn obstacle(verdict: Verdict, shown: Effect?) -> Text? {
  claim if result is none and verdict is :save(planned) {
    shown is some(was) and is_as(planned.effect, was)
  }

  match (verdict, shown) {
    (:problems(found), _) => found.join(" ")
    (:save(planned), some(was)) => difference(planned.effect, was)
    (:save(planned), none) if planned.effect.update is none =>
      "The preview skipped it, but it's no longer listed."
    (:save(_), none) => "The preview skipped it, but it would now be updated."
    (_, none) => none
    (_, some(was)) if was.update is none => newly_listed
    (:retired, _) => "Its stamp has been retired."
    (:already_listed, _) => "Its row would no longer change anything."
  }
}

const newly_listed = "A form whose title looks like it has been listed since the preview."

fn difference(effect: Effect, shown: Effect) -> Text? {
  claim (result is none) == is_as(effect, shown)

  match (effect.update, shown.update) {
    (some(_), none) => return newly_listed
    (none, some(_)) => return "It's no longer listed under that title."
    (none, none) => if effect.title != shown.title {
      return "The preview had another title in its row."
    }
    (some(now), some(was)) => {
      if now.form_id != was.form_id { return "Another form now has its title." }
      if now.correction != was.correction { return "Its details have changed since the preview." }
    }
  }

  has_same_desks = effect.desk_ids.all(id => shown.desk_ids.has(id))
    and shown.desk_ids.all(id => effect.desk_ids.has(id))
  if has_same_desks { none } else { "Its desks would differ from those in the preview." }
}

fn is_planned(by_form: Map<Text, Effect>, shown: Effect) -> Bool {
  update = shown.update else return false
  by_form.get(update.form_id) is some(effect) and difference(effect, shown) is none
}

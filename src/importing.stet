// A coordinator adds or updates many forms at once, from a spreadsheet. They preview what
// import_plan.stet makes of their paste, and it's only saved if it would still do just that.
must only panic explicitly

import calls { Edit }
import server/backend { Now, Staff, Tx }
import ../share/answers { Answer }
import ../share/batches { Outcome, Stop }
import ../share/imports { Effect, Planned, Row, Verdict }
import ./access
import ./forms
import ./import_plan { fits_its_form, plan }
import ./importing_spec {
  is_added_as_shown, is_among, is_as, is_updated_as_shown, only_adds_plain_lines,
}
import ./state { State }

export query preview(_: Staff, db: State, now: Now, paste: Text) -> List<Row> {
  plan(db, now, paste)
}

// Each change goes through a mutation of forms.stet, so a batch can do nothing that those can't.
export mutation confirm(
  staff: Staff,
  edit db: State,
  edit tx: Tx,
  paste: Text,
  shown: List<Effect>,
) -> Outcome {
  // A saved form only changes as the preview showed, and each new one has a title and the desks
  // that it showed.
  claim if succeeds {
    every id: Text {
      db.keeps_form(old db, id)
        or any previewed in shown { is_added_as_shown(db, old db, id, previewed) }
        or any previewed in shown { is_updated_as_shown(db, old db, id, previewed) }
    }
  }

  // Nothing that it showed is left out.
  claim if succeeds and result is :saved(count) {
    count == shown.size
      and db.forms.size() == (old db).forms.size() + shown.count(it => it.update is none)
      and every previewed in shown {
        if previewed.update is some(update) {
          is_updated_as_shown(db, old db, update.form_id, previewed)
        }
      }
  }

  // No paste costs a desk its answer or its place, or touches a title or a retired stamp.
  claim if succeeds {
    every id: Text {
      if (old db).forms.row(id) is some(was) {
        db.forms.row(id) is some(now)
          and now.details.title == was.details.title
          and (if was.is_retired { db.keeps_form(old db, id) })
          and every desk_id, answer in was.answers { now.answers.get(desk_id) == answer }
      }
    }
  }

  claim if succeeds and result is :refused(_) { identical(db, old db) }
  claim if succeeds { only_adds_plain_lines(db, old db, tx) }
  claim identical(db.desks, (old db).desks)

  rows = plan(db, tx.now, paste)
  stops = find_stops(rows, shown)
  if not stops.is_empty() { return :refused(stops) }

  batch = batch_of(rows)
  if not batch.accounts_for(shown) {
    fail calls.invalid("That isn't the paste that was previewed.")
  }

  // The two calls below say what they did with the batch. The steps carry that over to `shown`.
  prove every it in batch.new_forms { is_among(it.effect, shown) }
  prove every _, effect in batch.updates { is_among(effect, shown) }

  add_forms(staff, edit db, edit tx, batch.new_forms)
  prove every id: Text {
    db.keeps_form(old db, id)
      or any previewed in shown { is_added_as_shown(db, old db, id, previewed) }
  }

  prove every id, _ in batch.updates { db.keeps_form(old db, id) }
  spec after_adding = db
  update_forms(staff, edit db, edit tx, batch.updates)
  prove every id, effect in batch.updates {
    every previewed in shown {
      if is_as(effect, previewed) { is_updated_as_shown(db, old db, id, previewed) }
    }
  } by {
    importing_spec.update_counts_from_start(old db, after_adding, db, id, effect)
  }

  :saved(shown.size)
}

// The rows that have a problem, or wouldn't do what the preview showed.
fn find_stops(rows: [Row], shown: [Effect]) -> List<Stop> {
  claim if result.is_empty() {
    every row in rows {
      if row.verdict is :save(planned) { is_among(planned.effect, shown) }
    }
  }

  by_number = Map.of(shown, it => (it.number, copy it))
  rows.filter_map(row => {
    was = by_number.get(row.number)
    title = if was is some(it) and it.update is not none { it.title } else { row.title }
    some(Stop { id: "{row.number}", title, why: try obstacle(row.verdict, was) })
  })
}

// Why a row can't be saved as it was previewed. `shown` is none if the preview skipped it.
fn obstacle(verdict: Verdict, shown: Effect?) -> Text? {
  claim if result is none and verdict is :save(planned) {
    shown is some(was) and is_as(planned.effect, was)
  }

  match (verdict, shown) {
    (:problems(found), _) => found.join(" ")
    (:save(planned), some(was)) => difference(planned.effect, was)
    (:save(planned), none) if planned.effect.update is none =>
      "The preview skipped it, but it's no longer listed."
    (:save(_), none) => "The preview skipped it, but it would now be updated."
    (_, none) => none
    (_, some(was)) if was.update is none => newly_listed
    (:retired, _) => "Its stamp has been retired."
    (:already_listed, _) => "Its row would no longer change anything."
  }
}

const newly_listed = "A form whose title looks like it has been listed since the preview."

fn difference(effect: Effect, shown: Effect) -> Text? {
  claim (result is none) == is_as(effect, shown)

  match (effect.update, shown.update) {
    (some(_), none) => return newly_listed
    (none, some(_)) => return "It's no longer listed under that title."
    (none, none) => if effect.title != shown.title {
      return "The preview had another title in its row."
    }
    (some(now), some(was)) => {
      if now.form_id != was.form_id { return "Another form now has its title." }
      if now.correction != was.correction { return "Its details have changed since the preview." }
    }
  }

  has_same_desks = effect.desk_ids.all(id => shown.desk_ids.has(id))
    and shown.desk_ids.all(id => effect.desk_ids.has(id))
  if has_same_desks { none } else { "Its desks would differ from those in the preview." }
}

// The rows that are to be saved. The updates are by their form's id.
data Batch { new_forms: List<Planned>, updates: Map<Text, Effect> }

fn batch_of(take rows: List<Row>) -> Batch {
  var batch = Batch { new_forms: [], updates: Map() }
  for row in take rows {
    :save(planned) = take row.verdict else continue
    if planned.effect.update?.form_id is some(id) {
      batch.updates[id] = planned.effect
    } else {
      batch.new_forms.push(planned)
    }
  }

  batch
}

// `find_stops` only goes through the paste's rows. So it misses an effect that has no row there, or
// is sent twice, and the reply would count that as saved. This catches both. The page sends
// neither.
fn Batch.accounts_for(self, shown: [Effect]) -> Bool {
  @new_forms.size + @updates.size == shown.size
    and @new_forms.size == shown.count(it => it.update is none)
    and shown.all(previewed => {
      update = previewed.update else return true
      @updates.get(update.form_id) is some(effect) and difference(effect, previewed) is none
    })
}

fn add_forms(staff: Staff, edit db: State, edit tx: Tx, new_forms: [Planned]) {
  proved require new_forms.all(
    it => it.effect.update is none and it.new_details?.title == it.effect.title
  )
  claim if succeeds {
    db.forms.size() == (old db).forms.size() + new_forms.size and every id: Text {
      db.keeps_form(old db, id)
        or any it in new_forms { is_added_as_shown(db, old db, id, it.effect) }
    }
  }

  claim if succeeds { only_adds_plain_lines(db, old db, tx) }
  claim identical(db.desks, (old db).desks)

  for done, planned in new_forms {
    invariant identical(db.desks, (old db).desks)
    invariant only_adds_plain_lines(db, old db, tx)
    invariant db.forms.size() == (old db).forms.size() + done
    invariant every id: Text {
      db.keeps_form(old db, id)
        or any it in new_forms { is_added_as_shown(db, old db, id, it.effect) }
    }

    details = planned.new_details else panic("a new form has details")
    new_id = forms.add(staff, edit db, edit tx, details, planned.effect.desk_ids)
    prove is_added_as_shown(db, old db, new_id, planned.effect)
  }
}

fn update_forms(staff: Staff, edit db: State, edit tx: Tx, updates: Map<Text, Effect>) {
  proved require every id, effect in updates {
    effect.update?.form_id == id and fits_its_form(db, effect)
  }

  claim if succeeds {
    db.forms.size() == (old db).forms.size() and every id: Text {
      if updates.get(id) is some(effect) {
        is_updated_as_shown(db, old db, id, effect)
      } else {
        db.keeps_form(old db, id)
      }
    }
  }

  claim if succeeds { only_adds_plain_lines(db, old db, tx) }
  claim identical(db.desks, (old db).desks)

  for form_id, effect in updates { update_form(staff, edit db, edit tx, form_id, effect) }
}

fn update_form(staff: Staff, edit db: State, edit tx: Tx, id: Text, effect: Effect) {
  proved require effect.update?.form_id == id and fits_its_form(db, effect)
  claim if succeeds { is_updated_as_shown(db, old db, id, effect) }
  claim if succeeds {
    db.forms.size() == (old db).forms.size()
      and every other: Text { other == id or db.keeps_form(old db, other) }
  }

  claim if succeeds { only_adds_plain_lines(db, old db, tx) }
  claim identical(db.desks, (old db).desks)

  update = effect.update else panic("only an update is passed here")
  saved = access.form(db, id).details
  change = Edit.of(saved, update.correction.applied_to(saved))
  _ = forms.update(staff, edit db, edit tx, id, change)
  spec edited = db
  for done, asked in effect.desk_ids {
    invariant identical(db.desks, (old db).desks) and db.forms.size() == (old db).forms.size()
    invariant every other: Text { other == id or db.keeps_form(old db, other) }
    invariant db.line_count(id) >= edited.line_count(id)
    invariant if done > 0 { db.line_count(id) > edited.line_count(id) }
    invariant effect.desk_ids[..done].all(it => db.desks.row(it) is not none)
    invariant edited.forms.row(id) is some(was)
      and db.forms.row(id) is some(now)
      and now.details == was.details
      and not now.is_retired
      and every desk_id: Text {
        now.answers.get(desk_id)
          == if not was.answers.has(desk_id) and effect.desk_ids[..done].has(desk_id) {
            some(Answer.unanswered)
          } else {
            was.answers.get(desk_id)
          }
      }

    forms.add_desk(staff, edit db, edit tx, id, asked)
  }
}

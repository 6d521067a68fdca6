// A coordinator retires a stamp, or brings it back.
import calls { Seen }
import server/backend { Staff, Tx }
import ../share/words { Explanation }
import ./access
import ./desks
import ./history { Version }
import ./saved_form { Form }
import ./state { State }

export mutation retire(_: Staff, edit db: State, edit tx: Tx, seen: Seen<Version>) {
  // The rules would all hold if every retirement were refused, so this says just when one isn't.
  claim succeeds
    == ((old db).forms.row(seen.value.id) is some(saved)
      and not saved.is_retired
      and every _, answer in saved.answers { answer is :no_need | :because_of(_) }
      and seen.value.revision == (old db).history.count_under(seen.value.id))
  claim if succeeds { db.forms.row(seen.value.id)?.is_retired == true }

  id = seen.value.id
  form = access.open_form(db, id)

  // This comes first, so that someone on an older screen is told what has stopped them.
  check_nobody_needs(db, form)
  seen.check_unchanged(history.version(db, id))

  db.forms.put(id, Form { ..form, is_retired: true })
  history.record(edit db, edit tx, id, "retired the stamp")
}

fn check_nobody_needs(db: State, form: Form) {
  match form.standing() {
    :objected => {
      objectors = desks.names_with(db, form, :own_reason).join(", ")
      fail calls.invalid("The stamp wasn't retired. A reason for it has been saved by {objectors}.")
    }
    :waiting => {
      silent = desks.names_with(db, form, :unanswered).join(", ")
      fail calls.invalid("The stamp wasn't retired. It still needs an answer from {silent}.")
    }
    :ready | :retired => {}
  }
}

export mutation bring_back(
  _: Staff,
  edit db: State,
  edit tx: Tx,
  seen: Seen<Version>,
  why: Explanation,
) {
  id = seen.value.id
  form = access.form(db, id)
  if not form.is_retired { fail calls.invalid("This stamp is already under review.") }
  seen.check_unchanged(history.version(db, id))

  db.forms.put(id, Form { ..form, is_retired: false })
  history.record(edit db, edit tx, id, "brought the stamp back: “{why}”")
}

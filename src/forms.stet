// How a coordinator puts forms under review, and corrects them.
must only panic explicitly

import calls { Edit, Seen }
import time
import server/backend { Staff, Tx }
import ../share/answers { Answer }
import ../share/details { Details, why_title_is_fixed }
import ../share/words { Explanation }
import ./access
import ./calendar
import ./desks { Desk }
import ./events
import ./history { Version }
import ./naming
import ./saved_form { Form }
import ./state { Removal, State }
import ./wording

export query desks_to_ask(_: Staff, db: State) -> List<Desk> { desks.by_name(db) }

export mutation add(
  _: Staff,
  edit db: State,
  edit tx: Tx,
  details: Details,
  desk_ids: List<Text>,
) -> Text {
  // Each desk that was chosen is asked, or the stamp could go without its being heard.
  claim if succeeds {
    db.forms.row(result) is some(added) and added.details == details and every desk_id: Text {
      added.answers.get(desk_id)
        == if desk_ids.has(desk_id) { some(Answer.unanswered) } else { none }
    }
  }

  // It's a new form, with one line, and no other form changes.
  claim if succeeds {
    (old db).forms.row(result) is none
      and db.forms.row(result)?.is_retired == false
      and wording.is_visible(details.title)
      and not wording.has_direction_control(details.title)
      and desk_ids.all(desk_id => (old db).desks.row(desk_id) is not none)
      and db.line_count(result) == (old db).line_count(result) + 1
      and every other: Text { other == result or db.keeps_form(old db, other) }
  }

  if desk_ids.is_empty() { fail calls.invalid("Choose at least one desk.") }

  id = tx.new_id()
  naming.check_new(db, :form, id, details.title)
  check_day(details.answer_by, tx.now)

  answers = Map.of(desk_ids, desk_id => (desk_id, Answer.unanswered))
  desk_names = answers.keys().map(desk_id => Text(access.desk(db, desk_id).name))
  db.forms.insert(id, Form(details, answers))
  events.record(edit db, edit tx, id, :added(desk_names))
  id
}

export mutation update(
  _: Staff,
  edit db: State,
  edit tx: Tx,
  id: Text,
  change: Edit<Details>,
) -> Details {
  // What was typed is saved, and only over the details that the coordinator saw.
  claim if succeeds {
    (old db).forms.row(id) is some(was)
      and was.details == change.stand_in().was
      and result == change.stand_in().now
      and db.forms.row(id) == Form { ..was, details: result }
  }

  claim db.keeps_other_forms(old db, id)

  form = access.open_form(db, id)
  details = change.over(form.details)
  if details == form.details { return details }
  if details.title != form.details.title {
    if form.has_an_answer() {
      fail calls.invalid("Nothing was saved. {why_title_is_fixed}")
    }

    naming.check_new(db, :form, id, details.title)
  }

  if details.answer_by != form.details.answer_by { check_day(details.answer_by, tx.now) }

  db.forms.put(id, Form { ..form, details })
  events.record(edit db, edit tx, id, :edited(form.details, details))
  details
}

// Whether every desk but this one is on the form just if it was, with the answer that it had.
spec fn keeps_other_desks(before: State, after: State, id: Text, desk_id: Text) -> Bool {
  before.forms.row(id) is some(was) and after.forms.row(id) is some(now) and every other: Text {
    other == desk_id or now.answers.get(other) == was.answers.get(other)
  }
}

export mutation add_desk(_: Staff, edit db: State, edit tx: Tx, id: Text, desk_id: Text) {
  claim succeeds
    == ((old db).forms.row(id)?.is_retired == false and (old db).desks.row(desk_id) is not none)
  claim if succeeds {
    db.forms.row(id)?.answers.has(desk_id) == true and keeps_other_desks(old db, db, id, desk_id)
  }

  claim db.keeps_other_forms(old db, id)

  (form, desk) = (access.open_form(db, id), access.desk(db, desk_id))
  if form.answers.has(desk_id) { return }

  var answers = copy form.answers
  answers[desk_id] = :unanswered
  db.forms.put(id, form.with_answers(answers))
  events.record(edit db, edit tx, id, :asked(desk.name))
}

export mutation remove_desk(
  _: Staff,
  edit db: State,
  edit tx: Tx,
  id: Text,
  desk_id: Text,
  why: Explanation,
) {
  claim if succeeds {
    db.forms.row(id)?.answers.has(desk_id) == false and keeps_other_desks(old db, db, id, desk_id)
  }

  claim db.keeps_other_forms(old db, id)

  // The history has the coordinator's own explanation.
  claim if succeeds and (old db).forms.row(id)?.answers.has(desk_id) == true {
    any line_id: Text {
      db.history.row((id, line_id))?.removal == Removal { desk_id, why }
        and (old db).history.row((id, line_id)) is none
    }
  }

  (form, desk) = (access.open_form(db, id), access.desk(db, desk_id))
  if not form.answers.has(desk_id) { return }
  if form.why_desk_stays(desk_id) is some(obstacle) {
    fail calls.invalid("{desk.name} can't be taken off, since {obstacle}.")
  }

  wording.check_visible(why)

  var answers = copy form.answers
  answers.retain((other_id, _) => other_id != desk_id)
  db.forms.put(id, form.with_answers(answers))
  events.record(edit db, edit tx, id, :took_off(desk_id, desk.name, why))
}

export mutation delete(
  _: Staff,
  edit db: State,
  edit tx: Tx,
  seen: Seen<Version>,
  why: Explanation,
) {
  // The history has the coordinator's own explanation.
  claim if succeeds {
    db.forms.row(seen.value.id) is none and any line_id: Text {
      db.history.row((seen.value.id, line_id))?.why_deleted == why
        and (old db).history.row((seen.value.id, line_id)) is none
    }
  }

  claim db.keeps_other_forms(old db, seen.value.id)

  id = seen.value.id
  form = access.open_form(db, id)
  if form.has_an_answer() {
    fail calls.invalid("This form can't be deleted, since a desk has answered.")
  }

  wording.check_visible(why)
  seen.check_unchanged(history.version(db, id))

  db.forms.remove(id)
  events.record(edit db, edit tx, id, :deleted(form.details.title, why))
}

pub fn check_day(answer_by: time.Date?, now: Moment) {
  if answer_by is some(day) and day < calendar.day_of(now) {
    fail calls.invalid("The day to answer by has already passed.")
  }
}

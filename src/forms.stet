// How a coordinator puts forms under review, and corrects them.
must only panic explicitly

import calls { Edit, Seen }
import server/backend { Staff, Tx }
import ../share/answers { Answer }
import ../share/details { Details }
import ./access
import ./calendar
import ./desks { Desk }
import ./history { Version }
import ./saved_form { Form }
import ./state { State, name_key }

export query desks_to_ask(_: Staff, db: State) -> List<Desk> { desks.by_name(db) }

export mutation add(
  _: Staff,
  edit db: State,
  edit tx: Tx,
  details: Details,
  desk_ids: List<Text>,
) -> Text {
  if desk_ids.is_empty() { fail calls.invalid("Choose at least one desk.") }

  id = tx.new_id()
  check_title_is_free(db, id, details.title)
  check_day(details, tx.now)

  answers = Map.of(desk_ids, desk_id => (desk_id, Answer.unanswered))
  desk_names = answers.keys().map(desk_id => Text(access.desk(db, desk_id).name))
  db.forms.insert(id, Form { details, answers })
  history.record(edit db, edit tx, id, "added the form, and asked {desk_names.join(", ")}")
  id
}

export mutation update(
  _: Staff,
  edit db: State,
  edit tx: Tx,
  id: Text,
  change: Edit<Details>,
) -> Details {
  form = access.open_form(db, id)
  details = change.over(form.details)
  if details == form.details { return details }
  check_title_is_free(db, id, details.title)
  if details.answer_by != form.details.answer_by { check_day(details, tx.now) }

  db.forms.put(id, Form { ..form, details })
  history.record(edit db, edit tx, id, describe_change(form.details, details))
  details
}

fn describe_change(was: Details, now: Details) -> Text {
  var parts = List<Text>()
  if now.title != was.title { parts.push("the title from “{was.title}” to “{now.title}”") }
  if now.note != was.note { parts.push("the note") }
  if now.yearly_count != was.yearly_count { parts.push("the number a year") }
  if now.answer_by != was.answer_by { parts.push("the day to answer by") }
  "changed {parts.join(" and ")}"
}

export mutation add_desk(_: Staff, edit db: State, edit tx: Tx, id: Text, desk_id: Text) {
  (form, desk) = (access.open_form(db, id), access.desk(db, desk_id))
  if form.answers.has(desk_id) { return }

  var answers = copy form.answers
  answers[desk_id] = :unanswered
  db.forms.put(id, Form { ..form, answers })
  history.record(edit db, edit tx, id, "asked {desk.name} too")
}

export mutation remove_desk(_: Staff, edit db: State, edit tx: Tx, id: Text, desk_id: Text) {
  (form, desk) = (access.open_form(db, id), access.desk(db, desk_id))
  if not form.answers.has(desk_id) { return }
  if form.why_desk_stays(desk_id) is some(why) {
    fail calls.invalid("{desk.name} can't be taken off, since {why}.")
  }

  var answers = copy form.answers
  answers.retain((other_id, _) => other_id != desk_id)
  db.forms.put(id, Form { ..form, answers })
  history.record(edit db, edit tx, id, "took {desk.name} off the form, without an answer from it")
}

export mutation delete(_: Staff, edit db: State, edit tx: Tx, seen: Seen<Version>) {
  id = seen.value.id
  form = access.open_form(db, id)
  if form.has_an_answer() {
    fail calls.invalid("This form can't be deleted, since a desk has answered.")
  }

  seen.check_unchanged(history.version(db, id))

  db.forms.remove(id)
  history.record(edit db, edit tx, id, "deleted the form “{form.details.title}”")
}

fn check_title_is_free(db: State, id: Str, title: Str) {
  if db.forms.find(it => it.title, name_key(title)) is some((other_id, other)) and other_id != id {
    fail calls.invalid("There's already a form called {other.details.title}.")
  }
}

fn check_day(details: Details, now: Moment) {
  if details.answer_by is some(day) and day < calendar.day_of(now) {
    fail calls.invalid("The day to answer by has already passed.")
  }
}

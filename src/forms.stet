// How a coordinator puts forms under review.
import calls
import server/backend { Staff, Tx }
import ../share/answers { Answer }
import ../share/details { Details }
import ./access
import ./calendar
import ./desks { Desk }
import ./history
import ./saved_form { Form }
import ./state { State, name_key }

export query desks_to_ask(_: Staff, db: State) -> List<Desk> { desks.by_name(db) }

export mutation add(
  _: Staff,
  edit db: State,
  edit tx: Tx,
  details: Details,
  desk_ids: List<Text>,
) -> Text {
  if desk_ids.is_empty() { fail calls.invalid("Choose at least one desk.") }

  id = tx.new_id()
  check_title_is_free(db, id, details.title)
  check_day(details, tx.now)

  answers = Map.of(desk_ids, desk_id => (desk_id, Answer.unanswered))
  desk_names = answers.keys().map(desk_id => Text(access.desk(db, desk_id).name))
  db.forms.insert(id, Form { details, answers })
  history.record(edit db, edit tx, id, "added the form, and asked {desk_names.join(", ")}")
  id
}

fn check_title_is_free(db: State, id: Str, title: Str) {
  if db.forms.find(it => it.title, name_key(title)) is some((other_id, other)) and other_id != id {
    fail calls.invalid("There's already a form called {other.details.title}.")
  }
}

fn check_day(details: Details, now: Moment) {
  if details.answer_by is some(day) and day < calendar.day_of(now) {
    fail calls.invalid("The day to answer by has already passed.")
  }
}

// The list of all the forms.
import fields
import time
import server/backend { Now, User }
import ../share/answers { Kind, Standing }
import ./desks
import ./history
import ./saved_form { Form }
import ./state { State }

pub data Mark { key desk: Text, kind: Kind }

pub data Row {
  key id: Text,
  revision: Int,
  title: Text,
  standing: Standing,
  desk_names: Text,
  marks: List<Mark>,
  yearly_count: Int?,
  answer_by: time.Date?,
  is_overdue: Bool,
}

pub Mark is fields.Fields
pub Row is fields.Fields

export query rows(_: User, db: State, now: Now) -> List<Row> {
  db.forms.all_by(it => it.title).map(row => row_for(db, row.key(), row.value(), now))
}

fn row_for(db: State, id: Str, form: Form, now: Moment) -> Row {
  marks = form.answers.map((desk_id, answer) => Mark {
    desk: desks.name_of(db, desk_id),
    kind: answer.kind(),
  })

  Row {
    id,
    revision: history.version(db, id).revision,
    title: form.details.title,
    standing: form.standing(),
    desk_names: marks.map(mark => mark.desk).join(", "),
    marks,
    yearly_count: form.details.yearly_count,
    answer_by: form.details.answer_by,
    is_overdue: form.is_overdue(now),
  }
}

// All that's shown about one form.
import server/backend { Now, User }
import ../share/answers { Answer, Standing }
import ../share/details { Details }
import ../share/trails { Ending }
import ./access
import ./desks
import ./history { Line, Version }
import ./saved_form { Form }
import ./state { State }

// Where one desk stands. `leads_to` names the desks that its referral passes, in order, and
// `given` says who last set its answer.
pub data Position {
  key desk_id: Text,
  desk: Text,
  answer: Answer,
  leads_to: List<Text>,
  ending: Ending,
  given: Line?,
  answered_as: Text?,  // The desk's name when it answered, unless that's still its name.
  may_answer: Bool,
  may_remove: Bool,
}

pub data Review {
  version: Version,
  details: Details,
  standing: Standing,
  is_overdue: Bool,
  positions: List<Position>,
  history: List<Line>,  // The newest lines. There are `version.revision` in all.
  may_edit: Bool,
  may_delete: Bool,
}

export query of_form(user: User, db: State, now: Now, id: Text) -> Review {
  claim succeeds == (db.forms.row(id) is not none)

  // A coordinator decides on this, so it has the saved answers, and the revision that they belong
  // to.
  claim if succeeds {
    result.version.id == id and result.version.revision == db.line_count(id)
  }

  claim if succeeds and db.forms.row(id) is some(saved) {
    result.positions.map(it => it.desk_id) == saved.answers.keys()
      and result.positions.all(it => saved.answers.get(it.desk_id) == it.answer)
      and result.positions.all(it => db.desks.row(it.desk_id)?.name == it.desk)
      and (result.standing is :ready) == (saved.nobody_needs_stamp() and not saved.is_retired)
      and (result.standing is :retired) == saved.is_retired
  }

  // A clerk can make the history as long as they like, and this still has to open.
  claim if succeeds { result.history.size <= 100 }

  form = access.form(db, id)
  Review {
    version: history.version(db, id),
    details: form.details,
    standing: form.standing(),
    is_overdue: form.is_overdue(now),
    positions: positions(db, user, id, form),
    history: history.page(db, id).lines,
    may_edit: access.may_edit(user, form),
    may_delete: access.may_edit(user, form) and not form.has_an_answer(),
  }
}

fn positions(db: State, user: User, form_id: Str, form: Form) -> List<Position> {
  form.answers.map((desk_id, answer) => {
    trail = trails.follow(form.answers, desk_id)
    Position {
      desk_id,
      desk: desks.name_of(db, desk_id),
      answer,
      leads_to: trail.desks[1..].map(id => desks.name_of(db, id)),
      ending: trail.ending,
      given: history.last_answer(db, form_id, desk_id),
      answered_as: history.answered_as(db, form_id, desk_id, answer),
      may_answer: access.may_answer(db, user, desk_id) and not form.is_retired,
      may_remove: access.may_edit(user, form) and form.why_desk_stays(desk_id) is none,
    }
  })
}

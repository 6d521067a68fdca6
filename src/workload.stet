// What each desk has answered, and what it still has to. Retired stamps are left out.
import fields
import time
import server/backend { Now, User }
import ../share/answers { Answer, Kind }
import ../share/trails
import ./access
import ./desks
import ./history
import ./saved_form { Form }
import ./state { State }

pub data Tally {
  key desk_id: Text,
  desk: Text,
  is_mine: Bool,
  has_clerks: Bool,
  answered: Int,
  unanswered: Int,
  overdue: Int,
}

export query tallies(user: User, db: State, now: Now) -> List<Tally> {
  desks.by_name(db).map(desk => {
    forms = open_forms(db, desk.id)
    unanswered = forms.filter((_, form) => form.answers.get(desk.id) is some(:unanswered))
    Tally {
      desk_id: desk.id,
      desk: desk.name,
      is_mine: access.may_answer(db, user, desk.id),
      has_clerks: db.seats.count_under(desk.id) > 0,
      answered: forms.size - unanswered.size,
      unanswered: unanswered.size,
      overdue: unanswered.count((_, form) => form.is_overdue(now)),
    }
  })
}

fn open_forms(db: State, desk_id: Str) -> Map<Text, Form> {
  db.forms.all_with_key(it => it.desk, desk_id).to_map().filter((_, form) => not form.is_retired)
}

// A form, from one desk's side. `waiting` names the desks whose referrals end at this one.
pub data Duty {
  form_id: Text,
  title: Text,
  kind: Kind,
  waiting: List<Text>,
  answer_by: time.Date?,
  is_overdue: Bool,
}

// The earliest due come first, and then those that the most desks wait on.
export query of_desk(_: User, db: State, now: Now, desk_id: Text) -> List<Duty> {
  duties = open_forms(db, desk_id).map((form_id, form) => Duty {
    form_id,
    title: form.details.title,
    kind: (form.answers.get(desk_id) else panic("the index found this desk on it")).kind(),
    waiting: waiting_on(form, desk_id).map(id => desks.name_of(db, id)),
    answer_by: form.details.answer_by,
    is_overdue: form.is_overdue(now),
  })

  duties.sorted_by(urgency)
}

// A row on a desk's page. `words` are those of the desk's reason, for the search to find, and
// `named` is the desk in its referral.
pub data Answered { duty: Duty, revision: Int, answer: Answer, words: Text, named: Text? }

pub Duty is fields.Fields
pub Answered is fields.Fields

// Those that the desk has yet to answer come first.
export query with_answers(user: User, db: State, now: Now, desk_id: Text) -> List<Answered> {
  rows = of_desk(user, db, now, desk_id).map(duty => {
    answer = db.forms.get(duty.form_id)?.answers.get(desk_id) else panic("this desk is on it")
    Answered {
      duty,
      revision: history.version(db, duty.form_id).revision,
      answer,
      words: if answer is :own_reason(reason) { reason.words } else { "" },
      named: if answer is :because_of(id) { desks.name_of(db, id) } else { none },
    }
  })

  rows.sorted_by(row => row.answer is not :unanswered)
}

fn urgency(duty: Duty) -> (Bool, Text, Int) {
  day = duty.answer_by.map(it => "{it}")
  (day is none, day else "", -duty.waiting.size)
}

fn waiting_on(form: Form, desk_id: Str) -> List<Text> {
  for group in trails.groups(form.answers) {
    if group.ending is not :circle and group.heads.has(desk_id) {
      return group.followers.map(follower => follower.desk)
    }
  }

  []
}

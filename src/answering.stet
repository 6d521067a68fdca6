// A desk gives, changes or takes back its answer.
must only panic explicitly

import calls { Edit }
import server/backend { Tx, User }
import ../share/answers { Answer }
import ./access
import ./events
import ./state { State }
import ./wording

// The Edit keeps a clerk from overwriting what a colleague has saved meanwhile.
export mutation save(
  user: User,
  edit db: State,
  edit tx: Tx,
  form_id: Text,
  desk_id: Text,
  change: Edit<Answer>,
) -> Answer {
  spec sent = change.stand_in()  // `was` is what the clerk saw, and `now` is what they chose.

  // The rules would all hold if every answer were refused, so this says just when one isn't.
  claim succeeds
    == ((old db).desks.row(desk_id) is not none
      and (old db).seats.row((desk_id, user.id)) is not none
      and (old db).forms.row(form_id) is some(was)
      and not was.is_retired
      and was.answers.get(desk_id) == sent.was
      and (if sent.now != sent.was and sent.now is :own_reason(reason) {
        wording.is_visible(reason.words)
      })
      and if sent.now != sent.was and sent.now is :because_of(named) {
        named != desk_id and (old db).desks.row(named) is not none
      })

  // The form holds the clerk's own choice, and that's what they're sent back.
  claim if succeeds { result == sent.now }
  claim if succeeds {
    db.forms.row(form_id) is some(now) and now.answers.get(desk_id) == result and not now.is_retired
  }

  // No other answer changes, not even that of another desk where they sit.
  claim if succeeds {
    (old db).forms.row(form_id) is some(was)
      and db.forms.row(form_id) is some(now)
      and now.details == was.details
      and every other: Text {
        other == desk_id
          or now.answers.get(other) == was.answers.get(other)
          or (sent.now == :because_of(other)
            and not was.answers.has(other)
            and now.answers.get(other) is some(:unanswered))
      }
  }

  // The form gains a line just if its answer changes, and no other form changes or gains one.
  claim if succeeds {
    if sent.now == sent.was {
      identical(db, old db)
    } else {
      db.line_count(form_id) > (old db).line_count(form_id)
    }
  }

  claim every other: Text { other == form_id or db.keeps_form(old db, other) }

  desk = access.own_desk(db, user, desk_id)
  form = access.open_form(db, form_id)
  saved = form.answers.get(desk_id) else fail calls.invalid("{desk.name} isn't on this form.")
  answer = change.over(saved)
  if answer == saved { return answer }
  if answer is :own_reason(reason) { wording.check_visible(reason.words) }

  var answers = copy form.answers
  answers[desk_id] = answer
  named: Text = if answer is :because_of(id) { access.desk(db, id).name } else { "" }
  events.record(edit db, edit tx, form_id, :answered(desk_id, desk.name, answer, named))

  if answer is :because_of(named_id) {
    if named_id == desk_id { fail calls.invalid("Name a desk other than your own.") }

    // The desk that's said to need the stamp has to be heard before it can go.
    if not answers.has(named_id) {
      answers[named_id] = :unanswered
      events.record(edit db, edit tx, form_id, :brought_in(named))
    }
  }

  db.forms.put(form_id, form.with_answers(answers))
  answer
}

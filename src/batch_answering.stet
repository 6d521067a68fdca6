// A desk gives one answer on many forms, or takes its answers back.
must only panic explicitly

import calls { Edit }
import server/backend { Tx, User }
import ../share/answers { Answer }
import ../share/batches { Outcome, Stop }
import ./access
import ./answering
import ./events
import ./history { Version }
import ./state { State }

export query is_offered(user: User, db: State, desk_id: Text) -> Bool {
  access.may_answer(db, user, desk_id)
}

// A form, and the desk's answer on it, as they were when it was ticked.
pub data Tick { version: Version, title: Text, answer: Answer }

spec fn is_as_ticked(db: State, desk_id: Text, tick: Tick) -> Bool {
  db.forms.row(tick.version.id) is some(form)
    and not form.is_retired
    and form.details.title == tick.title
    and form.answers.get(desk_id) == tick.answer
}

// Whether the desk's answer has changed to this one, with a line, and all else is as it was. The
// exception is a desk that the answer names, which may have been brought in.
spec fn is_newly_answered(
  db: State,
  before: State,
  id: Text,
  desk_id: Text,
  answer: Answer,
) -> Bool {
  before.forms.row(id) is some(was)
    and db.forms.row(id) is some(now)
    and db.line_count(id) > before.line_count(id)
    and now.details == was.details
    and not now.is_retired
    and was.answers.get(desk_id) != answer
    and now.answers.get(desk_id) == answer
    and every other: Text {
      other == desk_id
        or now.answers.get(other) == was.answers.get(other)
        or (answer == :because_of(other)
          and before.desks.row(other) is not none
          and not was.answers.has(other)
          and now.answers.get(other) is some(:unanswered))
    }
}

// Each answer goes through `answering.save`, so a batch can do nothing that that can't.
export mutation save(
  user: User,
  edit db: State,
  edit tx: Tx,
  desk_id: Text,
  ticks: List<Tick>,
  answer: Answer,
) -> Outcome {
  // So no reason goes that the confirmation didn't quote.
  claim if succeeds and result is :saved(_) {
    ticks.size <= 1_000 and every tick in ticks { is_as_ticked(old db, desk_id, tick) }
  }

  claim if succeeds and result is :saved(_) {
    every tick in ticks {
      db.forms.row(tick.version.id)?.answers.get(desk_id) == answer
    }
  }

  // A form is left alone unless it was ticked with another answer.
  claim if succeeds {
    every id: Text {
      db.keeps_form(old db, id)
        or (ticks.any(tick => tick.version.id == id and tick.answer != answer)
          and is_newly_answered(db, old db, id, desk_id, answer))
    }
  }

  // A refusal changes nothing, and names each form that isn't as it was ticked.
  claim if succeeds and result is :refused(stops) {
    identical(db, old db) and every tick in ticks {
      is_as_ticked(db, desk_id, tick) or stops.any(stop => stop.id == tick.version.id)
    }
  }

  // Nor is a batch refused for forms to which nothing has happened.
  claim if succeeds and result is :refused(_) {
    any tick in ticks {
      not is_as_ticked(db, desk_id, tick) or tick.version.revision != db.line_count(tick.version.id)
    }
  }

  desk = access.own_desk(db, user, desk_id)
  batches.check_size(ticks.size)
  stops = ticks.filter_map(tick => {
    why = try obstacle(db, desk_id, desk.name, tick)
    some(Stop { id: tick.version.id, title: tick.title, why })
  })

  if not stops.is_empty() { return :refused(stops) }

  prove every tick in ticks { is_as_ticked(db, desk_id, tick) }
  for done, tick in ticks {
    invariant every id: Text {
      db.keeps_form(old db, id)
        or (ticks.any(it => it.version.id == id and it.answer != answer)
          and is_newly_answered(db, old db, id, desk_id, answer))
    }

    invariant every earlier in ticks[..done] {
      db.forms.row(earlier.version.id)?.answers.get(desk_id) == answer
    }

    change = Edit.of(tick.answer, answer)
    _ = answering.save(user, edit db, edit tx, tick.version.id, desk_id, change)
  }

  :saved(ticks.count(tick => tick.answer != answer))
}

fn obstacle(db: State, desk_id: Str, desk: Str, tick: Tick) -> Text? {
  form = db.forms.get(tick.version.id) else return "It has been deleted."
  if form.is_retired { return "Its stamp has been retired." }
  if form.details.title != tick.title { return "It has been retitled “{form.details.title}”." }
  saved = form.answers.get(desk_id) else return "{desk} has been taken off it."
  if saved != tick.answer { return "The answer of {desk} on it has changed." }
  undone_change(db, desk_id, desk, tick.version)
}

// The form looks as it did, but these stop a batch even once they've been undone.
fn undone_change(db: State, desk_id: Str, desk: Str, seen: Version) -> Text? {
  for entry in history.since(db, seen) {
    match events.kind_of(entry) {
      :retirement => return "Its stamp was retired, and brought back."
      :retitling => return "It was retitled, and changed back."
      :removal(id) if id == desk_id => return "{desk} was taken off it, and put back."
      :removal(_) | :other => {}
    }
  }

  none
}

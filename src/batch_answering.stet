// A desk gives one answer on many forms, or takes its answers back.
must only panic explicitly

import calls { Edit }
import server/backend { Tx, User }
import ../share/answers { Answer }
import ../share/batches { Outcome, Stop }
import ./access
import ./answering
import ./history { Version }
import ./state { State }

export query is_offered(user: User, db: State, desk_id: Text) -> Bool {
  access.may_answer(db, user, desk_id)
}

// A form, and the desk's answer on it, as they were when it was ticked.
pub data Tick { version: Version, title: Text, answer: Answer }

// Each answer goes through `answering.save`, so a batch can do nothing that that can't.
export mutation save(
  user: User,
  edit db: State,
  edit tx: Tx,
  desk_id: Text,
  ticks: List<Tick>,
  answer: Answer,
) -> Outcome {
  desk = access.own_desk(db, user, desk_id)
  batches.check_size(ticks.size)
  stops = ticks.filter_map(tick => {
    why = try obstacle(db, desk_id, desk.name, tick)
    some(Stop { id: tick.version.id, title: tick.title, why })
  })

  if not stops.is_empty() { return :refused(stops) }

  for tick in ticks {
    change = Edit.of(tick.answer, answer)
    _ = answering.save(user, edit db, edit tx, tick.version.id, desk_id, change)
  }

  :saved(ticks.count(tick => tick.answer != answer))
}

fn obstacle(db: State, desk_id: Str, desk: Str, tick: Tick) -> Text? {
  form = db.forms.get(tick.version.id) else return "It has been deleted."
  if form.is_retired { return "Its stamp has been retired." }
  if form.details.title != tick.title { return "It has been retitled “{form.details.title}”." }
  saved = form.answers.get(desk_id) else return "{desk} has been taken off it."
  if saved != tick.answer { return "The answer of {desk} on it has changed." }
  undone_change(db, desk_id, desk, tick.version)
}

// The form looks as it did, but these stop a batch even once they've been undone.
fn undone_change(db: State, desk_id: Str, desk: Str, seen: Version) -> Text? {
  for entry in history.since(db, seen) {
    if entry.words == history.retired { return "Its stamp was retired, and brought back." }
    if entry.words.starts_with(history.retitled) { return "It was retitled, and changed back." }
    if entry.removal?.desk_id == desk_id { return "{desk} was taken off it, and put back." }
  }

  none
}

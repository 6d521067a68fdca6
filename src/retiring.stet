// A coordinator retires a stamp or a batch of them, or brings one back.
must only panic explicitly

import calls { Edit, Seen }
import server/backend { Staff, Tx, User }
import ../share/answers { Answer }
import ../share/batches { Outcome, Stop }
import ../share/words { Explanation }
import ./access
import ./answering
import ./desks
import ./events
import ./history { Version }
import ./saved_form { Form }
import ./state { State }
import ./wording

export mutation retire(_: Staff, edit db: State, edit tx: Tx, seen: Seen<Version>) {
  // The rules would all hold if every retirement were refused, so this says just when one isn't.
  claim succeeds
    == ((old db).forms.row(seen.value.id) is some(saved)
      and not saved.is_retired
      and every _, answer in saved.answers { answer is :no_need | :because_of(_) }
      and seen.value.revision == (old db).line_count(seen.value.id))
  claim if succeeds { is_newly_retired(db, old db, seen.value.id) }
  claim every other: Text { other == seen.value.id or db.keeps_form(old db, other) }

  id = seen.value.id
  form = access.open_form(db, id)

  // This comes first, so that someone on an older screen is told what has stopped them.
  check_nobody_needs(db, form)
  seen.check_unchanged(history.version(db, id))

  db.forms.put(id, Form { ..form, is_retired: true })
  events.record(edit db, edit tx, id, :retired)
}

fn check_nobody_needs(db: State, form: Form) {
  match form.standing() {
    :objected => {
      objectors = desks.names_with(db, form, :own_reason).join(", ")
      fail calls.invalid("The stamp wasn't retired. A reason for it has been saved by {objectors}.")
    }
    :waiting => {
      silent = desks.names_with(db, form, :unanswered).join(", ")
      fail calls.invalid("The stamp wasn't retired. It still needs an answer from {silent}.")
    }
    :ready | :retired => {}
  }
}

// A ready form, as it was when it was ticked.
pub data Tick { version: Version, title: Text }

spec fn may_go(db: State, seen: Version) -> Bool {
  db.forms.row(seen.id) is some(saved)
    and not saved.is_retired
    and saved.nobody_needs_stamp()
    and seen.revision == db.line_count(seen.id)
}

spec fn is_newly_retired(db: State, before: State, id: Text) -> Bool {
  before.forms.row(id) is some(was)
    and db.forms.row(id) is some(now)
    and identical(now, Form { ..was, is_retired: true })
    and db.line_count(id) == before.line_count(id) + 1
}

// Each stamp goes through `retire`, so a batch can do nothing that that can't.
export mutation retire_all(
  staff: Staff,
  edit db: State,
  edit tx: Tx,
  ticks: List<Tick>,
) -> Outcome {
  claim (succeeds and result is :saved(_))
    == (ticks.size <= 1_000
      and ticks.all_distinct(tick => tick.version.id)
      and every tick in ticks { may_go(old db, tick.version) })

  // Each ticked stamp is retired, with one new line, and no other form changes.
  claim if succeeds and result is :saved(count) {
    count == ticks.size and every tick in ticks { is_newly_retired(db, old db, tick.version.id) }
  }

  claim every id: Text {
    ticks.any(tick => tick.version.id == id) or db.keeps_form(old db, id)
  }

  // A refusal changes nothing, and names each form that couldn't go.
  claim if succeeds and result is :refused(stops) {
    identical(db, old db) and every tick in ticks {
      may_go(db, tick.version) or stops.any(stop => stop.id == tick.version.id)
    }
  }

  batches.check_size(ticks.size)
  stops = ticks.filter_map(tick => {
    some(Stop { id: tick.version.id, title: tick.title, why: try obstacle(db, tick.version) })
  })

  if not stops.is_empty() { return :refused(stops) }

  prove every tick in ticks { may_go(db, tick.version) }
  for done, tick in ticks {
    invariant every id: Text {
      if ticks[..done].any(it => it.version.id == id) {
        is_newly_retired(db, old db, id)
      } else {
        db.keeps_form(old db, id)
      }
    }

    invariant ticks[..done].all_distinct(it => it.version.id)

    retire(staff, edit db, edit tx, Seen.of(tick.version))
  }

  :saved(ticks.size)
}

fn obstacle(db: State, seen: Version) -> Text? {
  claim (result is none) == may_go(db, seen)

  form = db.forms.get(seen.id) else return "It has been deleted."
  match form.standing() {
    :retired => "Its stamp has already been retired."
    :objected => quote_reasons(db, form)
    :waiting =>
      "It still needs an answer from {desks.names_with(db, form, :unanswered).join(", ")}."
    :ready if seen != history.version(db, seen.id) => "It has changed since it was ticked."
    :ready => none
  }
}

fn quote_reasons(db: State, form: Form) -> Text {
  var quotes = List<Text>()
  for desk_id, answer in form.answers {
    if answer is :own_reason(reason) {
      quotes.push("{desks.name_of(db, desk_id)} has given a reason: “{reason.words}”")
    }
  }

  quotes.join(" ")
}

// Once a clerk has been told that their reason is saved, a retirement that comes next is refused,
// whichever revision it's sent with. Nothing calls this, which is only here to be proved.
pub fn reason_stops_retirement(
  clerk: User,
  coordinator: Staff,
  edit db: State,
  edit clerk_tx: Tx,
  edit coordinator_tx: Tx,
  desk_id: Text,
  change: Edit<Answer>,
  seen: Seen<Version>,
) -> Bool fails nothing {
  claim result

  if change.stand_in().now is not :own_reason(_) { return true }
  _ = answering.save(clerk, edit db, edit clerk_tx, seen.value.id, desk_id, change) catch _ {
    return true
  }

  retire(coordinator, edit db, edit coordinator_tx, seen) catch _ { return true }
  false
}

export mutation bring_back(
  _: Staff,
  edit db: State,
  edit tx: Tx,
  seen: Seen<Version>,
  why: Explanation,
) {
  claim succeeds
    == ((old db).forms.row(seen.value.id)?.is_retired == true
      and wording.is_visible(why)
      and seen.value.revision == (old db).line_count(seen.value.id))

  // The stamp is under review again, and the details and answers stand as they were.
  claim if succeeds {
    (old db).forms.row(seen.value.id) is some(was)
      and db.forms.row(seen.value.id) == Form { ..was, is_retired: false }
  }

  claim db.keeps_other_forms(old db, seen.value.id)

  // The history says why.
  claim if succeeds {
    any line_id: Text {
      db.history.row((seen.value.id, line_id))?.words == "brought the stamp back: “{why}”"
        and (old db).history.row((seen.value.id, line_id)) is none
    }
  }

  id = seen.value.id
  form = access.form(db, id)
  if not form.is_retired { fail calls.invalid("This stamp is already under review.") }
  wording.check_visible(why)
  seen.check_unchanged(history.version(db, id))

  db.forms.put(id, Form { ..form, is_retired: false })
  events.record(edit db, edit tx, id, :brought_back(why))
}

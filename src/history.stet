// What has happened to each form.
import server/backend { Tx }
import ./account
import ./state { Entry, Removal, State }

// `words` go on from the person's name, as in "retired the stamp".
pub fn record(
  edit db: State,
  edit tx: Tx,
  form_id: Str,
  words: Str,
  answered_for: Text? = none,
  removal: Removal? = none,
) {
  entry = Entry { author_id: tx.user_id, at: tx.now, words, answered_for, removal }
  db.history.insert((form_id, tx.new_id()), entry)
}

// A form as someone saw it. Each change adds to its history, whose length is the revision.
pub data Version { key id: Text, revision: Int }

pub fn version(db: State, form_id: Str) -> Version {
  Version { id: form_id, revision: db.history.count_under(form_id) }
}

pub data Line { author: Text, at: Moment, words: Text }

fn shown(db: State, entry: Entry) -> Line {
  words = if entry.removal is some(removal) {
    "{entry.words}: “{removal.why}”"
  } else {
    entry.words
  }

  Line { author: account.name_of(db, entry.author_id), at: entry.at, words }
}

// The newest line comes first.
pub fn of_form(db: State, form_id: Str) -> List<Line> {
  db.history.all().under(form_id).reversed().map(row => shown(db, row.value()))
}

pub fn last_answer(db: State, form_id: Str, desk_id: Str) -> Line? {
  for row in db.history.all().under(form_id).reversed() {
    if row.value().answered_for == desk_id { return shown(db, row.value()) }
  }

  none
}

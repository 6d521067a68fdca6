// What has happened to each form.
import server/backend { Tx }
import ./state { Entry, State }

// `words` go on from the person's name, as in "retired the stamp".
pub fn record(edit db: State, edit tx: Tx, form_id: Str, words: Str, answered_for: Text? = none) {
  entry = Entry { author_id: tx.user_id, at: tx.now, words, answered_for }
  db.history.insert((form_id, tx.new_id()), entry)
}

// What has happened to each form. events.stet writes the lines, and knows their kinds.
import calls
import server/backend { User }
import ../share/answers { Answer }
import ./account
import ./events
import ./state { Entry, State }

// A form as someone saw it. Each change adds to its history, whose length is the revision.
pub data Version { key id: Text, revision: Int }

pub fn version(db: State, form_id: Str) -> Version {
  Version { id: form_id, revision: db.history.count_under(form_id) }
}

// The lines that a form has gained since it was seen.
pub fn since(db: State, seen: Version) -> List<Entry> {
  count = db.history.count_under(seen.id)
  if seen.revision < 0 or seen.revision > count { fail calls.invalid("There's no such revision.") }
  db.history.all().under(seen.id).reversed().limit(count - seen.revision).values()
}

pub data Line { author: Text, at: Moment, words: Text }

pub fn shown(db: State, entry: Entry) -> Line {
  Line { author: account.name_of(db, entry.author_id), at: entry.at, words: events.words_of(entry) }
}

// `earlier` is the cursor of the lines that came before these, if any did.
pub data Page { lines: List<Line>, earlier: Text? }

// The newest line comes first, and the first cursor is "". A history can grow without limit, so no
// reply has all of it.
pub fn page(db: State, form_id: Str, cursor: Str = "") -> Page {
  newest_first = db.history.all().under(form_id).reversed()
  found = newest_first.page(cursor, 100, (_, entry) => some(shown(db, entry)))
  Page { lines: found.items, earlier: found.next }
}

// A deleted form has no title.
pub data FormHistory { title: Text?, page: Page }

export query of_form(_: User, db: State, id: Text, cursor: Text) -> FormHistory {
  if db.history.count_under(id) == 0 { fail calls.not_found("There's no such form.") }
  FormHistory { title: db.forms.get(id)?.details.title, page: page(db, id, cursor) }
}

pub fn last_answer(db: State, form_id: Str, desk_id: Str) -> Line? {
  last_answer_row(db, form_id, desk_id).map(((_, entry)) => shown(db, entry))
}

// The name that the desk had when it saved this answer, unless that's its name today.
pub fn answered_as(db: State, form_id: Str, desk_id: Str, answer: Answer) -> Text? {
  if answer is :unanswered { return none }
  ((_, line_id), _) = try last_answer_row(db, form_id, desk_id)

  // Ids are in the order that they were made, which times aren't if the clock is set back.
  later_renames = db.renames.all().under(desk_id).after((desk_id, line_id))
  name = (try later_renames.limit(1).values().first()).old_name
  if db.desks.get(desk_id)?.name == name { none } else { name }
}

fn last_answer_row(db: State, form_id: Str, desk_id: Str) -> ((Text, Text), Entry)? {
  db.history.all_with_key(it => it.answer, (form_id, desk_id)).reversed().limit(1).to_list().first()
}

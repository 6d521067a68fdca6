// A coordinator adds many forms at once, from a spreadsheet.
must only panic explicitly

import calls
import server/backend { Now, Staff, Tx }
import ../share/batches { Outcome, Stop }
import ../share/details { Details, Note, Title, YearlyCount }
import ./desks { Desk }
import ./forms
import ./pasting
import ./saved_form { Form }
import ./state { Entry, State }
import ./wording { name_key }

pub data NewForm { details: Details, desks: List<Desk> }

pub type Verdict = add(NewForm) | already_listed | problems(List<Text>)

// What would become of one row. `number` is the one that it has in the spreadsheet.
pub data Row { key number: Int, title: Text, verdict: Verdict }

export query preview(_: Staff, db: State, now: Now, paste: Text) -> List<Row> {
  plan(db, now, paste)
}

fn plan(db: State, now: Moment, paste: Str) -> List<Row> {
  var rows = List<Row>(), first_rows = Map<Text, Int>(), batch_size = 0
  for row in pasting.read(paste) {
    title_key = key_of(row.title)
    if not row.title.is_empty() and db.forms.count_by(it => it.title, title_key) > 0 {
      rows.push(Row { number: row.number, title: row.title, verdict: :already_listed })
      continue
    }

    batch_size += 1
    batches.check_size(batch_size)
    verdict = judge(db, now, row, first_rows.get(title_key))
    rows.push(Row { number: row.number, title: row.title, verdict })
    if not row.title.is_empty() { _ = first_rows.get_or_insert(title_key, row.number) }
  }

  rows
}

// A cell that's far longer than any name looks like none. Its key could take more memory than a
// request has.
fn key_of(cell: Str) -> Text {
  if cell.char_count() > 1_000 { cell } else { name_key(cell) }
}

// `earlier_row` is the first whose title looks like this one's.
fn judge(db: State, now: Moment, row: pasting.Row, earlier_row: Int?) -> Verdict {
  var problems = List<Text>()
  if earlier_row is some(number) {
    problems.push("Its title looks like the one in row {number}.")
  }

  found = find_desks(db, row.desks, edit problems)
  details = read_details(row, now, edit problems)
  if row.has_stray_cell {
    problems.push("It has something in a column with no heading.")
  }

  if details is some(valid) and problems.is_empty() {
    :add(NewForm { details: valid, desks: found })
  } else {
    :problems(problems)
  }
}

fn find_desks(db: State, names: [Text], edit problems: List<Text>) -> List<Desk> {
  if names.is_empty() { problems.push("It needs at least one desk.") }
  var found = List<Desk>()
  for name in Set.of(names) {
    alike = db.desks
      .all_with_key(it => it.name, key_of(name))
      .to_list()
      .map(((id, desk)) => Desk { id, name: desk.name })

    // An earlier build let in desks whose names look alike.
    if alike.first_where(desk => alike.size == 1 or desk.name == name) is some(desk) {
      if not found.has(desk) { found.push(desk) }
    } else if alike.is_empty() {
      problems.push("There's no desk called {name}.")
    } else {
      problems.push("More than one desk looks like {name}. Give its exact name.")
    }
  }

  found
}

fn read_details(row: pasting.Row, now: Moment, edit problems: List<Text>) -> Details? {
  (title, note) = (Title.of(row.title), Note.of(row.note))
  if title is none { problems.push("It needs a title of up to 120 characters.") }
  if note is none { problems.push("Its note is over 1,000 characters.") }

  yearly_count = if pasting.read_number(row.yearly_count) is some(n) {
    YearlyCount.of(n)
  } else {
    none
  }

  if yearly_count is none and not row.yearly_count.is_empty() {
    problems.push("“{row.yearly_count}” isn't a whole number from 0 to 10,000,000.")
  }

  answer_by = pasting.read_day(row.answer_by)
  if answer_by is none and not row.answer_by.is_empty() {
    problems.push("“{row.answer_by}” isn't a day such as 2027-03-01 or 2027/3/1.")
  }

  forms.check_day(answer_by, now) catch e { problems.push(e.message) }
  Details { title: try title, note: try note, yearly_count, answer_by }
}

// A form that the preview said would be added. Its other details depend on the paste alone.
pub data Shown { number: Int, title: Text, desk_ids: List<Text> }

spec fn is_as_shown(form: Form, shown: Shown) -> Bool {
  form.details.title == shown.title
    and every desk_id: Text { form.answers.has(desk_id) == shown.desk_ids.has(desk_id) }
}

spec fn is_newly_added(db: State, before: State, id: Text, shown: [Shown]) -> Bool {
  before.forms.row(id) is none
    and db.line_count(id) == before.line_count(id) + 1
    and db.forms.row(id) is some(form)
    and form.answers.all((desk_id, _) => before.desks.row(desk_id) is not none)
    and wording.is_visible(form.details.title)
    and not form.has_an_answer()
    and not form.is_retired
    and any previewed in shown { is_as_shown(form, previewed) }
}

// The proofs of `State.rules` know `confirm` by its claims, so they need this of its history too.
spec fn only_adds_plain_lines(db: State, before: State, tx: Tx) -> Bool {
  every key: (Text, Text) {
    identical(db.history.row(key), before.history.row(key))
      or (before.history.row(key) is none
        and db.history.row(key) is some(line)
        and line == Entry { author_id: tx.user_id, at: tx.now, words: line.words })
  }
}

spec fn NewForm.is_as(self, shown: Shown) -> Bool {
  @details.title == shown.title and every desk_id: Text {
    @desks.any(desk => desk.id == desk_id) == shown.desk_ids.has(desk_id)
  }
}

// Each form goes through `forms.add`, so a batch can do nothing that that can't.
export mutation confirm(
  staff: Staff,
  edit db: State,
  edit tx: Tx,
  paste: Text,
  shown: List<Shown>,
) -> Outcome {
  // No saved form changes, and each new one has a title and the desks that the preview showed.
  claim if succeeds {
    every id: Text {
      db.keeps_form(old db, id) or is_newly_added(db, old db, id, shown)
    }
  }

  claim if succeeds and result is :saved(count) {
    count == shown.size and db.forms.size() == (old db).forms.size() + count
  }

  claim if succeeds and result is :refused(_) { identical(db, old db) }
  claim if succeeds { only_adds_plain_lines(db, old db, tx) }
  claim identical(db.desks, (old db).desks)

  rows = plan(db, tx.now, paste)
  by_number = Map.of(shown, it => (it.number, copy it))
  stops = rows.filter_map(row => {
    some(Stop {
      id: "{row.number}",
      title: row.title,
      why: try obstacle(row, by_number.get(row.number)),
    })
  })

  if not stops.is_empty() { return :refused(stops) }

  added = rows.filter_map(row => if row.verdict is :add(form) { some(copy form) } else { none })
  if added.size != shown.size {
    fail calls.invalid("That isn't the paste that was previewed.")
  }

  prove every form in added {
    any previewed in shown { form.is_as(previewed) }
  }

  for done, form in added {
    invariant identical(db.desks, (old db).desks)
    invariant only_adds_plain_lines(db, old db, tx)
    invariant db.forms.size() == (old db).forms.size() + done
    invariant every id: Text {
      db.keeps_form(old db, id) or is_newly_added(db, old db, id, shown)
    }

    new_id = forms.add(staff, edit db, edit tx, form.details, form.desks.map(desk => desk.id))
    prove db.forms.row(new_id) is some(new) and every previewed in shown {
      if form.is_as(previewed) { is_as_shown(new, previewed) }
    }

    prove is_newly_added(db, old db, new_id, shown)
  }

  :saved(added.size)
}

fn obstacle(row: Row, shown: Shown?) -> Text? {
  claim if result is none and row.verdict is :add(form) { shown is some(was) and form.is_as(was) }

  match row.verdict {
    :problems(found) => found.join(" ")
    :already_listed if shown is none => none
    :already_listed => "A form whose title looks like it has been listed since the preview."
    :add(form) => {
      was = shown else return "The preview skipped it, but it's no longer listed."
      if form.details.title != was.title { return "The preview had another title in its row." }
      has_same_desks = form.desks.all(desk => was.desk_ids.has(desk.id))
        and was.desk_ids.all(id => form.desks.any(desk => desk.id == id))
      if has_same_desks { none } else { "Its desks would differ from those in the preview." }
    }
  }
}

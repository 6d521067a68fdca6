// A coordinator adds or updates many forms at once, from a spreadsheet.
must only panic explicitly

import calls { Edit }
import time
import server/backend { Now, Staff, Tx }
import ../share/answers { Answer }
import ../share/batches { Outcome, Stop }
import ../share/details { Details, Note, Title, YearlyCount }
import ./access
import ./corrections { Correction }
import ./forms
import ./naming { Cell, Found, Named }
import ./pasting
import ./saved_form { Form }
import ./state { Entry, State }
import ./wording

pub data NewForm { details: Details, desks: List<Named> }

// `title` is the saved one, and `desks` are those to be asked, which aren't on the form yet.
pub data Update { form_id: Text, title: Text, correction: Correction, desks: List<Named> }

// Whether it starts from its form as that's saved, and would change it.
spec fn Update.fits(self, db: State) -> Bool {
  db.forms.row(@form_id) is some(form)
    and @correction.starts_from(form.details)
    and @desks.all(desk => not form.answers.has(desk.id))
    and (@correction.applied_to(form.details) != form.details or not @desks.is_empty())
}

pub type Verdict =
  | add(NewForm)
  | update(Update)
  | already_listed
  | retired  // The row differs from its form, which can't change while its stamp is retired.
  | problems(List<Text>)

// What would become of one row. `number` is the one that it has in the spreadsheet.
pub data Row { key number: Int, title: Text, verdict: Verdict }

export query preview(_: Staff, db: State, now: Now, paste: Text) -> List<Row> {
  plan(db, now, paste)
}

fn plan(db: State, now: Moment, paste: Str) -> List<Row> {
  claim if succeeds {
    every row in result {
      if row.verdict is :update(update) { update.fits(db) }
    }
  }

  var rows = List<Row>(), first_rows = Map<Text, Int>(), batch_size = 0
  for row in pasting.read(paste) {
    invariant every earlier in rows {
      if earlier.verdict is :update(update) { update.fits(db) }
    }

    title = Cell(row.title)
    listed = naming.find(db, :form, title)
    verdict = judge(db, now, row, listed, first_rows.get(title.key))
    if listed is :nothing or verdict is :update(_) { batch_size += 1 }
    batches.check_size(batch_size)
    rows.push(Row { number: row.number, title: row.title, verdict })
    if not row.title.is_empty() { _ = first_rows.get_or_insert(title.key, row.number) }
  }

  rows
}

// `listed` is what the row's title finds, and `earlier_row` is the first row with a title like it.
fn judge(db: State, now: Moment, row: pasting.Row, listed: Found, earlier_row: Int?) -> Verdict {
  var problems = title_problems(row.title, listed, earlier_row)
  if listed is :nothing and row.desks.is_empty() { problems.push("It needs at least one desk.") }
  desks = find_desks(db, row.desks, edit problems)
  saved = if listed is :one(it) { db.forms.get(it.id) } else { none }
  details = read_details(row, now, saved?.details.answer_by, edit problems)
  if row.has_stray_cell {
    problems.push("It has something in a column with no heading.")
  }

  valid = details else return :problems(problems)
  if not problems.is_empty() { return :problems(problems) }
  if listed is :one(it) and saved is some(form) { return compare(it.id, form, valid, desks) }
  :add(NewForm { details: valid, desks })
}

fn title_problems(title: Str, listed: Found, earlier_row: Int?) -> List<Text> {
  var problems = List<Text>()
  if earlier_row is some(number) {
    problems.push("Its title looks like the one in row {number}.")
  }

  if listed is :several {
    problems.push("More than one form looks like it. Give its exact title.")
  }

  if naming.needs_retyping(title, listed) {
    problems.push("Its title has an invisible character. Type it afresh.")
  }

  problems
}

fn compare(form_id: Str, form: Form, pasted: Details, pasted_desks: [Named]) -> Verdict {
  correction = corrections.between(form.details, pasted)
  to_ask = pasted_desks.filter(desk => not form.answers.has(desk.id))
  if correction.is_empty() and to_ask.is_empty() { return :already_listed }
  if form.is_retired {
    :retired
  } else {
    :update(Update { form_id, title: form.details.title, correction, desks: to_ask })
  }
}

fn find_desks(db: State, names: [Text], edit problems: List<Text>) -> List<Named> {
  var found = List<Named>()
  for name in Set.of(names) {
    match naming.find(db, :desk, Cell(name)) {
      :one(desk) => if not found.has(desk) { found.push(desk) }
      :nothing => problems.push("There's no desk called {name}.")
      :several => problems.push("More than one desk looks like {name}. Give its exact name.")
    }
  }

  found
}

fn read_details(
  row: pasting.Row,
  now: Moment,
  saved_day: time.Date?,
  edit problems: List<Text>,
) -> Details? {
  (title, note) = (Title.of(row.title), Note.of(row.note))
  if title is none { problems.push("It needs a title of up to 120 characters.") }
  if note is none { problems.push("Its note is over 1,000 characters.") }

  yearly_count = if pasting.read_number(row.yearly_count) is some(n) {
    YearlyCount.of(n)
  } else {
    none
  }

  if yearly_count is none and not row.yearly_count.is_empty() {
    problems.push("“{row.yearly_count}” isn't a whole number from 0 to 10,000,000.")
  }

  answer_by = pasting.read_day(row.answer_by)
  if answer_by is none and not row.answer_by.is_empty() {
    problems.push("“{row.answer_by}” isn't a day such as 2027-03-01 or 2027/3/1.")
  }

  if answer_by != saved_day {
    forms.check_day(answer_by, now) catch e { problems.push(e.message) }
  }

  Details { title: try title, note: try note, yearly_count, answer_by }
}

// A form that the preview said would be added or updated, and the desks that it said would be
// asked. A new form's other details depend on the paste alone.
pub data Shown {
  number: Int,
  title: Text,
  desk_ids: List<Text>,
  update: (Text, Correction)? = none,  // with the id of its form
}

spec fn is_as_shown(form: Form, shown: Shown) -> Bool {
  shown.update is none
    and form.details.title == shown.title
    and every desk_id: Text { form.answers.has(desk_id) == shown.desk_ids.has(desk_id) }
}

// Whether the form had the old values that were shown and now has the new ones, and those desks
// have been put on it, silent. All else about it is as it was.
spec fn is_updated_as_shown(db: State, before: State, id: Text, shown: Shown) -> Bool {
  shown.update is some((form_id, correction))
    and form_id == id
    and before.forms.row(id) is some(was)
    and db.forms.row(id) is some(now)
    and not was.is_retired
    and not now.is_retired
    and db.line_count(id) > before.line_count(id)
    and correction.starts_from(was.details)
    and now.details == correction.applied_to(was.details)
    and every desk_id: Text {
      if shown.desk_ids.has(desk_id) {
        before.desks.row(desk_id) is not none
          and not was.answers.has(desk_id)
          and now.answers.get(desk_id) is some(:unanswered)
      } else {
        now.answers.get(desk_id) == was.answers.get(desk_id)
      }
    }
}

spec fn is_newly_added(db: State, before: State, id: Text, shown: [Shown]) -> Bool {
  before.forms.row(id) is none
    and db.line_count(id) == before.line_count(id) + 1
    and db.forms.row(id) is some(form)
    and form.answers.all((desk_id, _) => before.desks.row(desk_id) is not none)
    and wording.is_visible(form.details.title)
    and not wording.has_direction_control(form.details.title)
    and not form.has_an_answer()
    and not form.is_retired
    and any previewed in shown { is_as_shown(form, previewed) }
}

// The proofs of `State.rules` know `confirm` by its claims, so they need this of its history too.
spec fn only_adds_plain_lines(db: State, before: State, tx: Tx) -> Bool {
  every key: (Text, Text) {
    identical(db.history.row(key), before.history.row(key))
      or (before.history.row(key) is none
        and db.history.row(key) is some(line)
        and line == Entry { author_id: tx.user_id, at: tx.now, words: line.words })
  }
}

spec fn NewForm.is_as(self, shown: Shown) -> Bool {
  shown.update is none and @details.title == shown.title and every desk_id: Text {
    @desks.any(desk => desk.id == desk_id) == shown.desk_ids.has(desk_id)
  }
}

spec fn Update.is_as(self, shown: Shown) -> Bool {
  shown.update == (@form_id, @correction) and every desk_id: Text {
    @desks.any(desk => desk.id == desk_id) == shown.desk_ids.has(desk_id)
  }
}

// Each change goes through a mutation of forms.stet, so a batch can do nothing that those can't.
export mutation confirm(
  staff: Staff,
  edit db: State,
  edit tx: Tx,
  paste: Text,
  shown: List<Shown>,
) -> Outcome {
  // A saved form only changes as the preview showed, and each new one has a title and the desks
  // that it showed.
  claim if succeeds {
    every id: Text {
      db.keeps_form(old db, id)
        or is_newly_added(db, old db, id, shown)
        or any previewed in shown { is_updated_as_shown(db, old db, id, previewed) }
    }
  }

  // Nothing that it showed is left out.
  claim if succeeds and result is :saved(count) {
    count == shown.size
      and db.forms.size() == (old db).forms.size() + shown.count(it => it.update is none)
      and every previewed in shown {
        if previewed.update is some((id, _)) { is_updated_as_shown(db, old db, id, previewed) }
      }
  }

  // No paste costs a desk its answer or its place, or touches a title or a retired stamp.
  claim if succeeds {
    every id: Text {
      if (old db).forms.row(id) is some(was) {
        db.forms.row(id) is some(now)
          and now.details.title == was.details.title
          and (if was.is_retired { db.keeps_form(old db, id) })
          and every desk_id, answer in was.answers { now.answers.get(desk_id) == answer }
      }
    }
  }

  claim if succeeds and result is :refused(_) { identical(db, old db) }
  claim if succeeds { only_adds_plain_lines(db, old db, tx) }
  claim identical(db.desks, (old db).desks)

  rows = plan(db, tx.now, paste)
  by_number = Map.of(shown, it => (it.number, copy it))
  stops = rows.filter_map(row => {
    was = by_number.get(row.number)
    title = if was is some(it) and it.update is not none { it.title } else { row.title }
    some(Stop { id: "{row.number}", title, why: try obstacle(row, was) })
  })

  if not stops.is_empty() { return :refused(stops) }

  added = rows.filter_map(row => if row.verdict is :add(form) { some(copy form) } else { none })
  updates = rows.filter_map(row => if row.verdict is :update(it) { some(copy it) } else { none })
  by_form = Map.of(updates, it => (it.form_id, copy it))
  if added.size + by_form.size != shown.size
      or added.size != shown.count(it => it.update is none)
      or not shown.all(it => it.update is none or is_planned(by_form, it)) {
    fail calls.invalid("That isn't the paste that was previewed.")
  }

  prove every form in added {
    any previewed in shown { form.is_as(previewed) }
  }

  prove every id, update in by_form {
    update.form_id == id and update.fits(db) and any previewed in shown { update.is_as(previewed) }
  }

  for done, form in added {
    invariant identical(db.desks, (old db).desks)
    invariant only_adds_plain_lines(db, old db, tx)
    invariant db.forms.size() == (old db).forms.size() + done
    invariant every id: Text {
      db.keeps_form(old db, id) or is_newly_added(db, old db, id, shown)
    }

    new_id = forms.add(staff, edit db, edit tx, form.details, form.desks.map(desk => desk.id))
    prove db.forms.row(new_id) is some(new) and every previewed in shown {
      if form.is_as(previewed) { is_as_shown(new, previewed) }
    }

    prove is_newly_added(db, old db, new_id, shown)
  }

  spec after_adding = db
  for _, update in by_form {
    invariant identical(db.desks, (old db).desks)
    invariant only_adds_plain_lines(db, old db, tx)
    invariant db.forms.size() == after_adding.forms.size()
    invariant every id: Text {
      if by_form.get(id) is some(done) and not _rest.has(id) {
        every previewed in shown {
          if done.is_as(previewed) { is_updated_as_shown(db, old db, id, previewed) }
        }
      } else {
        db.keeps_form(after_adding, id)
      }
    }

    apply(staff, edit db, edit tx, update)
  }

  :saved(shown.size)
}

fn apply(staff: Staff, edit db: State, edit tx: Tx, update: Update) {
  claim if succeeds and update.fits(old db) {
    every shown: Shown {
      if update.is_as(shown) { is_updated_as_shown(db, old db, update.form_id, shown) }
    }
  }

  claim if succeeds {
    db.forms.size() == (old db).forms.size()
      and every id: Text { id == update.form_id or db.keeps_form(old db, id) }
  }

  claim if succeeds { only_adds_plain_lines(db, old db, tx) }
  claim identical(db.desks, (old db).desks)

  saved = access.form(db, update.form_id).details
  change = Edit.of(saved, update.correction.applied_to(saved))
  _ = forms.update(staff, edit db, edit tx, update.form_id, change)
  spec (id, edited) = (update.form_id, db)
  for done, desk in update.desks {
    invariant identical(db.desks, (old db).desks) and db.forms.size() == (old db).forms.size()
    invariant only_adds_plain_lines(db, old db, tx)
    invariant every other: Text { other == id or db.keeps_form(old db, other) }
    invariant db.line_count(id) >= edited.line_count(id)
    invariant if done > 0 and update.fits(old db) { db.line_count(id) > edited.line_count(id) }
    invariant update.desks[..done].all(it => db.desks.row(it.id) is not none)
    invariant edited.forms.row(id) is some(was)
      and db.forms.row(id) is some(now)
      and now.details == was.details
      and not now.is_retired
      and every desk_id: Text {
        now.answers.get(desk_id)
          == if not was.answers.has(desk_id) and update.desks[..done].any(it => it.id == desk_id) {
            some(Answer.unanswered)
          } else {
            was.answers.get(desk_id)
          }
      }

    forms.add_desk(staff, edit db, edit tx, update.form_id, desk.id)
  }
}

fn is_planned(by_form: Map<Text, Update>, shown: Shown) -> Bool {
  (form_id, _) = shown.update else return false
  by_form.get(form_id) is some(update) and update_obstacle(update, shown) is none
}

fn obstacle(row: Row, shown: Shown?) -> Text? {
  claim if result is none and row.verdict is :add(form) { shown is some(was) and form.is_as(was) }
  claim if result is none and row.verdict is :update(update) {
    shown is some(was) and update.is_as(was)
  }

  if row.verdict is :problems(found) { return found.join(" ") }
  was = shown else return match row.verdict {
    :add(_) => "The preview skipped it, but it's no longer listed."
    :update(_) => "The preview skipped it, but it would now be updated."
    else => none
  }

  match (row.verdict, was.update) {
    (:add(form), none) if form.details.title != was.title =>
      "The preview had another title in its row."
    (:add(form), none) => desks_obstacle(form.desks, was)
    (_, none) => "A form whose title looks like it has been listed since the preview."
    (:update(update), _) => update_obstacle(update, was)
    (:add(_), _) => "It's no longer listed under that title."
    (:retired, _) => "Its stamp has been retired."
    else => "Its row would no longer change anything."
  }
}

fn update_obstacle(update: Update, shown: Shown) -> Text? {
  claim (result is none) == update.is_as(shown)

  if shown.update?.0 != update.form_id { return "Another form now has its title." }
  if shown.update?.1 != update.correction { return "Its details have changed since the preview." }
  desks_obstacle(update.desks, shown)
}

fn desks_obstacle(to_ask: [Named], shown: Shown) -> Text? {
  has_same_desks = to_ask.all(desk => shown.desk_ids.has(desk.id))
    and shown.desk_ids.all(id => to_ask.any(desk => desk.id == id))
  if has_same_desks { none } else { "Its desks would differ from those in the preview." }
}

// Works out what each pasted row would do, or what's wrong with it. Nothing here saves anything.
must only panic explicitly

import time
import ../share/batches
import ../share/corrections
import ../share/details { Details, Note, Title, YearlyCount }
import ../share/imports { Effect, Planned, Row, Update, Verdict }
import ./forms
import ./naming { Cell, Found, Named }
import ./pasting
import ./saved_form { Form }
import ./state { State }

// Whether it's an update that starts from its form as that's saved, and would change it.
pub spec fn fits_its_form(db: State, effect: Effect) -> Bool {
  effect.update is some(update)
    and db.forms.row(update.form_id) is some(form)
    and update.correction.starts_from(form.details)
    and effect.desk_ids.all(id => not form.answers.has(id))
    and (update.correction.applied_to(form.details) != form.details
      or not effect.desk_ids.is_empty())
}

// Whether a new form has its details, or an update fits its form.
pub spec fn is_sound(db: State, planned: Planned) -> Bool {
  if planned.effect.update is none {
    planned.new_details?.title == planned.effect.title
  } else {
    fits_its_form(db, planned.effect)
  }
}

pub fn plan(db: State, now: Moment, paste: Str) -> List<Row> {
  claim if succeeds {
    every row in result {
      if row.verdict is :save(planned) { is_sound(db, planned) }
    }
  }

  var rows = List<Row>(), first_rows = Map<Text, Int>(), batch_size = 0
  for row in pasting.read(paste) {
    invariant every earlier in rows {
      if earlier.verdict is :save(planned) { is_sound(db, planned) }
    }

    title = Cell(row.title)
    listed = naming.find(db, :form, title)
    verdict = judge(db, now, row, listed, first_rows.get(title.key))
    if listed is :nothing or verdict is :save(_) { batch_size += 1 }
    batches.check_size(batch_size)
    rows.push(Row { number: row.number, title: row.title, verdict })
    if not row.title.is_empty() { _ = first_rows.get_or_insert(title.key, row.number) }
  }

  rows
}

// `listed` is what the row's title finds, and `earlier_row` is the first row with a title like it.
fn judge(db: State, now: Moment, row: pasting.Row, listed: Found, earlier_row: Int?) -> Verdict {
  var problems = title_problems(row.title, listed, earlier_row)
  if listed is :nothing and row.desks.is_empty() { problems.push("It needs at least one desk.") }
  desks = find_desks(db, row.desks, edit problems)
  saved = if listed is :one(it) { db.forms.get(it.id) } else { none }
  details = read_details(row, now, saved?.details.answer_by, edit problems)
  if row.has_stray_cell {
    problems.push("It has something in a column with no heading.")
  }

  valid = details else return :problems(problems)
  if not problems.is_empty() { return :problems(problems) }
  if listed is :one(it) and saved is some(form) {
    return compare(row.number, it.id, form, valid, desks)
  }

  effect = Effect { number: row.number, title: row.title, desk_ids: desks.map(desk => desk.id) }
  :save(Planned { effect, desk_names: desks.map(desk => desk.name), new_details: valid })
}

fn title_problems(title: Str, listed: Found, earlier_row: Int?) -> List<Text> {
  var problems = List<Text>()
  if earlier_row is some(number) {
    problems.push("Its title looks like the one in row {number}.")
  }

  if listed is :several {
    problems.push("More than one form looks like it. Give its exact title.")
  }

  if naming.needs_retyping(title, listed) {
    problems.push("Its title has an invisible character. Type it afresh.")
  }

  problems
}

// What a row with no problem would do to the form that it found.
fn compare(
  number: Int,
  form_id: Str,
  form: Form,
  pasted: Details,
  pasted_desks: [Named],
) -> Verdict {
  correction = corrections.between(form.details, pasted)
  to_ask = pasted_desks.filter(desk => not form.answers.has(desk.id))
  if correction.is_empty() and to_ask.is_empty() { return :already_listed }
  if form.is_retired { return :retired }

  effect = Effect {
    number,
    title: form.details.title,
    desk_ids: to_ask.map(desk => desk.id),
    update: Update { form_id, correction },
  }

  :save(Planned { effect, desk_names: to_ask.map(desk => desk.name) })
}

fn find_desks(db: State, names: [Text], edit problems: List<Text>) -> List<Named> {
  var found = List<Named>()
  for name in Set.of(names) {
    match naming.find(db, :desk, Cell(name)) {
      :one(desk) => if not found.has(desk) { found.push(desk) }
      :nothing => problems.push("There's no desk called {name}.")
      :several => problems.push("More than one desk looks like {name}. Give its exact name.")
    }
  }

  found
}

fn read_details(
  row: pasting.Row,
  now: Moment,
  saved_day: time.Date?,
  edit problems: List<Text>,
) -> Details? {
  (title, note) = (Title.of(row.title), Note.of(row.note))
  if title is none { problems.push("It needs a title of up to 120 characters.") }
  if note is none { problems.push("Its note is over 1,000 characters.") }

  yearly_count = if pasting.read_number(row.yearly_count) is some(n) {
    YearlyCount.of(n)
  } else {
    none
  }

  if yearly_count is none and not row.yearly_count.is_empty() {
    problems.push("“{row.yearly_count}” isn't a whole number from 0 to 10,000,000.")
  }

  answer_by = pasting.read_day(row.answer_by)
  if answer_by is none and not row.answer_by.is_empty() {
    problems.push("“{row.answer_by}” isn't a day such as 2027-03-01 or 2027/3/1.")
  }

  if answer_by != saved_day {
    forms.check_day(answer_by, now) catch e { problems.push(e.message) }
  }

  Details { title: try title, note: try note, yearly_count, answer_by }
}

// Where a coordinator pastes forms from a spreadsheet.
import fields
import locale
import router
import time
import extra/data_table { DataTable, FilterOption, column }
import widgets/toasts
import ../../share/batches { Stop }
import ../../share/corrections { Correction }
import ../../share/imports { Planned, Row }
import ../../src/forms
import ../../src/importing
import ./layout { Shell }
import ./ticking { Refusal, form_count }

data Preview { paste: Text, rows: List<Row> }

view ImportScreen() at "/forms/import" in Shell {
  live all_desks = await Server.forms.desks_to_ask()
  var paste = ""
  var preview: Preview? = none
  var stops = List<Stop>()

  fn show_preview() {
    (@preview, @stops) = (none, [])
    sent = copy @paste
    batches.check_paste_size(sent)
    rows = await Server.importing.preview(sent)
    @preview = Preview { paste: sent, rows }
  }

  fn confirm(seen: Preview) {
    shown = imports.effects_of(seen.rows)
    match await Server.importing.confirm(seen.paste, shown) {
      :saved(changed) => {
        updated = shown.count(it => it.update is not none)
        @paste = ""
        toasts.show(
          "{form_count(changed - updated)} added, and {locale.number(updated)} updated.",
          kind: :success,
        )
        router.push("/forms")
      }
      :refused(found) => (@preview, @stops) = (none, found)
    }
  }

  <title>"Import forms"</title>
  <hgroup>
    <h1>"Import forms"</h1>
    <p>
      "Copy rows from a spreadsheet, with their headings: Form, one or more of Desk, and if you like Note, Forms a year and Answer by. A row updates its form if that's already listed, and an empty cell changes nothing."
    </p>
  </hgroup>
  if @all_desks.is_empty() {
    <p class="alert">"An import creates no desks. " <a href="/desks">"Add the desks first."</a></p>
  }
  <form class="card" on.submit={await show_preview()}>
    <div>
      <label>
        "Pasted rows"
        <textarea value={edit @paste} wrap="off" spellcheck="false" required></textarea>
      </label>
    </div>
    <Refusal
      stops={@stops}
      next="These forms stopped it. Preview again to see what would be saved now."
    />
    <footer><button>"Preview"</button></footer>
  </form>

  // A preview goes as soon as its paste is edited.
  if @preview is some(seen) and seen.paste == @paste {
    <PreviewSection rows={seen.rows} on.confirm={await confirm(seen)}/>
  }
}

table Fate       | label: Str       | tone: Literal {
  add            | "To be added"    | "success"
  update         | "To be updated"  | "warning"
  already_listed | "Already listed" | "primary"
  problem        | "Has a problem"  | "danger"
}

// If a detail is to be replaced, its `old_` field has the words for what's saved now.
data TableRow {
  number: Int,
  title: Text,
  pasted_title: Text? = none,  // if the row updates a form whose title is spelled differently
  fate: Fate,
  desks: Text = "",
  note: Text = "",
  yearly_count: Int? = none,
  answer_by: time.Date? = none,
  old_note: Text? = none,
  old_yearly_count: Text? = none,
  old_answer_by: Text? = none,
}

TableRow is fields.Fields

fn table_row(row: Row) -> TableRow {
  match row.verdict {
    :already_listed => TableRow { number: row.number, title: row.title, fate: :already_listed }
    :retired => TableRow {
      number: row.number,
      title: row.title,
      fate: :already_listed,
      note: "Its stamp is retired, so this row's changes won't be made.",
    }
    :problems(_) => TableRow { number: row.number, title: row.title, fate: :problem }
    :save(planned) => if planned.effect.update is some(update) {
      updated_row(row, planned, update.correction)
    } else {
      added_row(row, planned)
    }
  }
}

fn added_row(row: Row, planned: Planned) -> TableRow {
  details = planned.new_details else panic("a new form has details")
  TableRow {
    number: row.number,
    title: row.title,
    fate: :add,
    desks: planned.desk_names.join(", "),
    note: details.note,
    yearly_count: details.yearly_count,
    answer_by: details.answer_by,
  }
}

fn updated_row(row: Row, planned: Planned, correction: Correction) -> TableRow {
  (title, to_ask) = (planned.effect.title, planned.desk_names)
  (note, count, day) = (correction.note, correction.yearly_count, correction.answer_by)
  TableRow {
    number: row.number,
    title,
    pasted_title: if row.title == title { none } else { row.title },
    fate: :update,
    desks: if to_ask.is_empty() { "" } else { "{to_ask.join(", ")} will be asked" },
    note: note?.now else "",
    yearly_count: count?.now,
    answer_by: day?.now,
    old_note: note.map(it => if it.was.is_empty() { "None" } else { "“{it.was}”" }),
    old_yearly_count: count.map(it => it.was.map(n => locale.number(n)) else "None"),
    old_answer_by: day.map(it => it.was.map(date => locale.date(date)) else "None"),
  }
}

fn confirm_label(adding: Int, updating: Int) -> Text {
  if updating == 0 { return "Add {form_count(adding)}" }
  if adding == 0 { return "Update {form_count(updating)}" }
  "Add {form_count(adding)} and update {updating.with_commas()}"
}

view PreviewSection(rows: List<Row>, on.confirm) {
  live table_rows = rows.map(table_row)
  live adding = @table_rows.count(row => row.fate is :add)
  live updating = @table_rows.count(row => row.fate is :update)
  live skipped = @table_rows.count(row => row.fate is :already_listed)
  live is_blocked = @table_rows.any(row => row.fate is :problem)
  live fates = Fate.all.map(it => FilterOption { value: it.name, label: it.label })
  live columns = [
    column("title", "Form", cell_class: "wrap", also_shows: ["pasted_title", "note", "old_note"]),
    column("number", "Row"),
    column("fate", "Status", options: @fates),
    column("desks", "Desks", cell_class: "wrap"),
    column("answer_by", "Answer by"),
    column("yearly_count", "Forms a year"),
  ]
  live table =
    data_table.table(@table_rows, row => "{row.number}", @columns, default_sort: "number")

  <section class="stack preview">
    <header>
      <hgroup>
        <h2>"Preview"</h2>
        <p role="status">
          "{form_count(@adding)} to add, {locale.number(@updating)} to update, and {locale.number(@skipped)} already listed. Nothing has been saved yet."
        </p>
      </hgroup>
      <button
        class="primary"
        disabled={@is_blocked or @adding + @updating == 0}
        on.click={await on.confirm()}
      >
        {confirm_label(@adding, @updating)}
      </button>
    </header>
    if @is_blocked { <Problems rows={rows}/> }
    <DataTable table={@table} label="Preview">
      view cell(row, field) {
        match field {
          "title" => {
            <strong class="typed">{row.title}</strong>
            if row.pasted_title is some(pasted) {
              <small class="muted second-line typed">"Pasted as “{pasted}”"</small>
            }
            if row.old_note is some(was) {
              <small class="second-line typed new-note">
                "Note: "<Was words={was}/>"“{row.note}”"
              </small>
            } else if not row.note.is_empty() {
              <small class="muted second-line typed">{row.note}</small>
            }
          }
          "fate" => <span class="badge {row.fate.tone}">{row.fate.label}</span>
          "number" => "{row.number}"
          "desks" => "{row.desks}"
          "answer_by" => if row.answer_by is some(day) {
            <Was words={row.old_answer_by}/>{locale.date(day)}
          }
          else => if row.yearly_count is some(count) {
            <Was words={row.old_yearly_count}/>{locale.number(count)}
          }
        }
      }
    </DataTable>
  </section>
}

// Goes before the value that will replace it.
view Was(words: Text?) {
  if words is some(old_value) { <span class="muted">"{old_value} → "</span> }
}

view Problems(rows: List<Row>) {
  <div class="refusal" role="alert">
    <p><strong class="danger">"Nothing can be saved until these are mended."</strong></p>
    <ul class="batch" tabindex="0" aria-label="Problems">
      for row in rows {
        :problems(found) = row.verdict else continue
        <li><strong>"Row {row.number}: "</strong>{found.join(" ")}</li>
      }
    </ul>
  </div>
}

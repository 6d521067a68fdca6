// Where a coordinator pastes forms from a spreadsheet.
import fields
import locale
import router
import time
import extra/data_table { DataTable, FilterOption, column }
import widgets/toasts
import ../../share/batches { Stop }
import ../../src/forms
import ../../src/importing { Row, Shown }
import ./layout { Shell }
import ./ticking { Refusal, form_count }

data Preview { paste: Text, rows: List<Row> }

view ImportScreen() at "/forms/import" in Shell {
  live all_desks = await Server.forms.desks_to_ask()
  var paste = ""
  var preview: Preview? = none
  var stops = List<Stop>()

  fn show_preview() {
    (@preview, @stops) = (none, [])
    sent = copy @paste
    batches.check_paste_size(sent)
    rows = await Server.importing.preview(sent)
    @preview = Preview { paste: sent, rows }
  }

  fn confirm(seen: Preview) {
    match await Server.importing.confirm(seen.paste, to_add(seen.rows)) {
      :saved(added) => {
        @paste = ""
        toasts.show("{form_count(added)} added.", kind: :success)
        router.push("/forms")
      }
      :refused(found) => (@preview, @stops) = (none, found)
    }
  }

  <title>"Import forms"</title>
  <hgroup>
    <h1>"Import forms"</h1>
    <p>
      "Copy rows from a spreadsheet, with their headings: Form, one or more of Desk, and if you like Note, Forms a year and Answer by."
    </p>
  </hgroup>
  if @all_desks.is_empty() {
    <p class="alert">"An import creates no desks. " <a href="/desks">"Add the desks first."</a></p>
  }
  <form class="card" on.submit={await show_preview()}>
    <div>
      <label>
        "Pasted rows"
        <textarea value={edit @paste} wrap="off" spellcheck="false" required></textarea>
      </label>
    </div>
    <Refusal
      stops={@stops}
      next="These forms stopped it. Preview again to see what would be added now."
    />
    <footer><button>"Preview"</button></footer>
  </form>

  // A preview goes as soon as its paste is edited.
  if @preview is some(seen) and seen.paste == @paste {
    <PreviewSection rows={seen.rows} on.confirm={await confirm(seen)}/>
  }
}

fn to_add(rows: [Row]) -> List<Shown> {
  rows.filter_map(row => {
    :add(new) = row.verdict else return none
    Shown { number: row.number, title: row.title, desk_ids: new.desks.map(desk => desk.id) }
  })
}

table Fate       | label: Str       | tone: Literal {
  add            | "To be added"    | "success"
  already_listed | "Already listed" | "primary"
  problem        | "Has a problem"  | "danger"
}

data TableRow {
  number: Int,
  title: Text,
  fate: Fate,
  desks: Text = "",
  note: Text = "",
  yearly_count: Int? = none,
  answer_by: time.Date? = none,
}

TableRow is fields.Fields

fn table_row(row: Row) -> TableRow {
  match row.verdict {
    :already_listed => TableRow { number: row.number, title: row.title, fate: :already_listed }
    :problems(_) => TableRow { number: row.number, title: row.title, fate: :problem }
    :add(new) => TableRow {
      number: row.number,
      title: row.title,
      fate: :add,
      desks: new.desks.map(desk => Text(desk.name)).join(", "),
      note: new.details.note,
      yearly_count: new.details.yearly_count,
      answer_by: new.details.answer_by,
    }
  }
}

view PreviewSection(rows: List<Row>, on.confirm) {
  live table_rows = rows.map(table_row)
  live adding = @table_rows.count(row => row.fate is :add)
  live skipped = @table_rows.count(row => row.fate is :already_listed)
  live is_blocked = @table_rows.any(row => row.fate is :problem)
  live fates = Fate.all.map(it => FilterOption { value: it.name, label: it.label })
  live columns = [
    column("title", "Form", cell_class: "wrap", also_shows: ["note"]),
    column("number", "Row"),
    column("fate", "Status", options: @fates),
    column("desks", "Desks", cell_class: "wrap"),
    column("answer_by", "Answer by"),
    column("yearly_count", "Forms a year"),
  ]
  live table =
    data_table.table(@table_rows, row => "{row.number}", @columns, default_sort: "number")

  <section class="stack preview">
    <header>
      <hgroup>
        <h2>"Preview"</h2>
        <p role="status">
          "{form_count(@adding)} to add, and {locale.number(@skipped)} already listed. Nothing has been saved yet."
        </p>
      </hgroup>
      <button class="primary" disabled={@is_blocked or @adding == 0} on.click={await on.confirm()}>
        "Add {form_count(@adding)}"
      </button>
    </header>
    if @is_blocked { <Problems rows={rows}/> }
    <DataTable table={@table} label="Preview">
      view cell(row, field) {
        match field {
          "title" => {
            <strong class="typed">{row.title}</strong>
            if not row.note.is_empty() { <small class="muted second-line typed">{row.note}</small> }
          }
          "fate" => <span class="badge {row.fate.tone}">{row.fate.label}</span>
          "number" => "{row.number}"
          "desks" => "{row.desks}"
          "answer_by" => if row.answer_by is some(day) { {locale.date(day)} }
          else => if row.yearly_count is some(count) { {locale.number(count)} }
        }
      }
    </DataTable>
  </section>
}

view Problems(rows: List<Row>) {
  <div class="refusal" role="alert">
    <p><strong class="danger">"Nothing can be added until these are mended."</strong></p>
    <ul class="batch" tabindex="0" aria-label="Problems">
      for row in rows {
        :problems(found) = row.verdict else continue
        <li><strong>"Row {row.number}: "</strong>{found.join(" ")}</li>
      }
    </ul>
  </div>
}

// Reads the rows that a coordinator has copied from a spreadsheet.
import calls
import csv
import time
import unicode
import ../share/batches
import ./wording { is_visible }

// This is over a batch's limit, since the rows that are already listed don't count toward that.
const max_rows = 10_000

table Heading  | label: Str {
  form         | "Form"
  desk         | "Desk"
  note         | "Note"
  yearly_count | "Forms a year"
  answer_by    | "Answer by"
}

// `number` is the one that the spreadsheet shows beside the row. A cell that's empty is "".
pub data Row {
  number: Int,
  title: Text = "",
  desks: List<Text> = [],
  note: Text = "",
  yearly_count: Text = "",
  answer_by: Text = "",
  has_stray_cell: Bool = false,  // Whether it has something that's under no heading.
}

// Returns the rows below the headings, apart from the empty ones.
pub fn read(paste: Str) -> List<Row> {
  batches.check_paste_size(paste)

  // A spreadsheet only adds quotes round a cell that has a line break, so others can be anywhere.
  leniency = csv.Leniency { quotes: :allow_stray, trim_around_quotes: true }
  strict = csv.repair(paste.strip_prefix("\u{feff}") else paste, '\t', leniency)
  var reader = csv.reader_with_blank_lines(strict, '\t')
  var headings: List<Heading?>? = none, rows = List<Row>(), number = 0
  loop {
    number += 1
    has_row = reader.next() catch _ {
      fail calls.invalid("Row {number} can't be read. Look for a quote that isn't closed.")
    }

    if not has_row { break }

    // Two stray quotes, such as ditto marks, make one cell of all the cells and rows between them.
    if reader.row.any(cell => cell.has('\t')) {
      fail calls.invalid("Row {number} has a tab inside a cell. Look for a stray quote.")
    }

    if not reader.row.any(cell => is_visible(cell)) { continue }
    if headings is some(found) {
      rows.push(read_row(number, found, reader.row))
    } else {
      headings = read_headings(reader.row)
    }

    if rows.size > max_rows {
      fail calls.invalid(
        "That's too much to paste at once. The limit is {max_rows.with_commas()} rows."
      )
    }
  }

  if rows.is_empty() {
    fail calls.invalid("Paste a row of headings, and a row for each form.")
  }

  rows
}

// A column whose first cell is empty has no heading.
fn read_headings(cells: [Text]) -> List<Heading?> {
  headings =
    cells.map(cell => if is_visible(cell) { some(read_heading(unicode.trim(cell))) } else { none })
  for heading in Heading.all {
    count = headings.count(it => it == heading)
    if count == 0 and heading is :form | :desk {
      fail calls.invalid("The first row needs the heading {heading.label}.")
    }

    if count > 1 and heading is not :desk {
      fail calls.invalid("The first row can only have the heading {heading.label} once.")
    }
  }

  headings
}

fn read_heading(cell: Str) -> Heading {
  Heading.all.first_where(heading => heading.label == cell) else {
    known = Heading.all.map(heading => heading.label).join(", ")
    fail calls.invalid("“{cell.first_bytes(200)}” isn't one of the headings, which are {known}.")
  }
}

fn read_row(number: Int, headings: [Heading?], cells: [Text]) -> Row {
  var row = Row { number }
  for column, untrimmed in cells {
    if not is_visible(untrimmed) { continue }
    cell = unicode.trim(untrimmed).replace("\r\n", "\n")
    some(some(heading)) = headings.get(column) else {
      row.has_stray_cell = true
      continue
    }

    match heading {
      :form => row.title = cell.replace("\n", " ")  // A title's own field has just one line.
      :desk => row.desks.push(cell)
      :note => row.note = cell
      :yearly_count => row.yearly_count = cell
      :answer_by => row.answer_by = cell
    }
  }

  row
}

// Reads a whole number, which may have commas between its thousands. Any other comma, as in 1,5 or
// 0,800, may be a decimal point.
pub fn read_number(cell: Str) -> Int? {
  groups = narrowed(cell).split(',').list().map(group => Text(group))
  if groups.size > 1 {
    starts_well = groups[0].size <= 3 and (try groups[0].parse_digits(10)) > 0
    if not starts_well or groups[1..].any(group => group.size != 3) { return none }
  }

  groups.join("").parse_digits(10)
}

// Reads 2027-03-01 or 2027/3/1.
pub fn read_day(cell: Str) -> time.Date? {
  text = narrowed(cell)
  [year, month, day] = text.split(if text.has('/') { '/' } else { '-' }).list() else return none
  if year.size != 4 or month.size > 2 or day.size > 2 { return none }
  time.Date.of(try year.parse_digits(10), try month.parse_digits(10), try day.parse_digits(10))
}

// Makes wide digits and punctuation plain. It leaves the rest, where `nfkc` would read 10² as 102.
fn narrowed(cell: Str) -> Text {
  var plain = ""
  for c in cell.chars {
    if c is '，'..='９' { plain.add(unicode.nfkc("{c}")) } else { plain.push_char(c) }
  }

  plain
}

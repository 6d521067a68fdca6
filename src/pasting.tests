import test_tabs { css }
import server/scenarios
import ../share/details { YearlyCount }
import ./importing
import ./main { play }
import ./town { open_town, pasted, show_preview }

test "cells are found by their headings, and a row has its number in the spreadsheet" {
  ending = each("\n", "\r\n")
  lines: [Str] = [
    "",
    " Desk |Form|Forms a year|Desk|Answer by|Note|",
    "Tax|Refund|1,800|ｗａｔｅｒ|2099/3/1|\"First line",
    "second \"\"line\"\"\"",
    "|||\u{3000}||",
    "",
    "Water|The \"blue\" form|４０",
    "|\u{3000}Dog licence ||Tax|||",
    "Tax|\"Blue\" form|||||stray",
    "Tax| \"Two",
    "lines\" ",
    "",
  ]
  expect read(each("", "\u{feff}") + pasted(lines).replace("\n", ending)) == [
    Row {
      number: 3,
      title: "Refund",
      desks: ["Tax", "ｗａｔｅｒ"],
      note: "First line\nsecond \"line\"",
      yearly_count: "1,800",
      answer_by: "2099/3/1",
    },
    Row { number: 6, title: `The "blue" form`, desks: ["Water"], yearly_count: "４０" },
    Row { number: 7, title: "Dog licence", desks: ["Tax"] },
    Row { number: 8, title: `"Blue" form`, desks: ["Tax"], has_stray_cell: true },
    Row { number: 9, title: "Two lines", desks: ["Tax"] },
  ]
}

test "a paste that can't be read is refused in plain words" {
  (text, message) = each(
    (
      "Form|Desk|Desk 2\nA|Tax|",
      "“Desk 2” isn't one of the headings, which are Form, Desk, Note, Forms a year, Answer by.",
    ),
    ("Form|Note\nA|B", "The first row needs the heading Desk."),
    ("Desk\nTax", "The first row needs the heading Form."),
    ("Form|Desk|Note|Note\nA|Tax", "The first row can only have the heading Note once."),
    (
      "Form|Desk\n\"A\nB\"|Tax\n\"C|Tax\nD|Tax",
      "Row 3 can't be read. Look for a quote that isn't closed.",
    ),
    ("Form|\"|\"|Desk\nA||Tax", "Row 1 has a tab inside a cell. Look for a stray quote."),
    (
      "Form|Desk\n\"A\nB\"|Tax\n\n\"|\"\nC|Tax",
      "Row 4 has a tab inside a cell. Look for a stray quote.",
    ),
    ("Form|Desk\n\"A|B\" form|Tax", "Row 2 has a tab inside a cell. Look for a stray quote."),
    ("Form|Desk\n", "Paste a row of headings, and a row for each form."),
    ("", "Paste a row of headings, and a row for each form."),
  )
  expect read(pasted([text])) fails e and e.message == message
}

test "a paste can have 2,000,000 characters and 10,000 rows, and no more" {
  longest = "Form\tDesk\nA\t" + "税".repeat(2_000_000 - 12)
  expect read(longest).size == 1
  expect read(longest + "税") fails e and e.message.ends_with("The limit is 2,000,000 characters.")
  tallest = "Form\tDesk\n" + "A\tTax\n\n".repeat(10_000)
  expect read(tallest).size == 10_000
  expect read(tallest + "B") fails e and e.message.ends_with("The limit is 10,000 rows.")
}

type Piece = letter | kanji | space | quote | tab | line_break

table Piece.text(self) -> Str {
  :letter     => "a"
  :kanji      => "税"
  :space      => " "
  :quote      => "\""
  :tab        => "\t"
  :line_break => "\n"
}

test "any notes come back as a spreadsheet copied them, unless one has a tab" (
  notes: List<List<Piece>>,
) {
  drawn = notes.map(pieces => "<{pieces.map(piece => piece.text()).join("")}>") + ["last"]
  texts = each(drawn, drawn.map(text => text.replace("\t", "")))
  cells = texts.map(text => {
    if text.has('\n') or text.has('\t') { "\"{text.replace("\"", "\"\"")}\"" } else { text }
  })

  paste = "Note\tForm\tDesk\n" + cells.map(cell => "{cell}\tA\tTax\n").join("")
  if texts.find_where(text => text.has('\t')) is some(index) {
    expect read(paste) fails e and e.message.starts_with("Row {index + 2} has a tab inside a cell.")
    return
  }

  found = read(paste)
  expect found.map(row => row.note) == texts
  for index, row in found { expect row.number == index + 2 and row.desks == ["Tax"] }
}

// What someone might put in a cell. A quote at its start that it doesn't close is stray.
table Typed    | text: Str  | is_stray: Bool {
  empty        | ""         | false
  word         | "a"        | false
  inches       | `5"`       | false
  quoted       | `"a"`      | false
  quoted_start | `"a" b`    | false
  two_lines    | "\"a\nb\"" | false
  ditto        | `"`        | true
  spaced_ditto | ` " `      | true
  unclosed     | `"a`       | true
}

test "whatever quotes a paste has, it's refused or each form keeps its own row and cells" (
  sheet: List<(Typed, Typed)>,
) {
  typed = sheet + [(Typed.word, Typed.word)]
  var text = "Form|Note|Desk|Forms a year\n"
  for index, (note, desk) in typed { text.add("F{index}|{note.text}|{desk.text}|{index}\n") }
  found = read(pasted([text])) catch e {
    first = typed.find_where(((note, desk)) => note.is_stray or desk.is_stray)
    expect first is some(index) and e.message.starts_with("Row {index + 2} ")
    return
  }

  expect found.map(row => (row.number, row.title, row.yearly_count))
    == List.filled_by(typed.size, index => (index + 2, "F{index}", "{index}"))
  expect found.all(row => not row.has_stray_cell)
}

const dittoed = pasted([
  "Form|Note|Desk|Forms a year",
  "Refund|Blue paper|Tax|1800",
  "Lease|\"|Housing|12",
  "Parking|\"|Water|40",
])

test "nothing is saved from a paste in which stray quotes put a tab inside a cell" with scenarios {
  play(() => {
    town = open_town()
    if each(false, true) {
      for title in ["Refund", "Lease", "Parking"] { _ = town.add_form(title, ["Tax"]) }
    }

    before = town.listed()
    pastes = [
      (dittoed, 3),
      (pasted(["Form|Desk|Desk|Desk", "Refund|Tax|Housing|", `Lease|"|"|Water`]), 3),
      (pasted(["Form|Desk|Note", `Refund|Tax|"Blue paper`, `Lease|Water|seal 1/2"`]), 2),
      (pasted(["Form|Desk", `"Blue form|Tax`, `Next 5"|Water`]), 2),
    ]
    for (paste, number) in pastes {
      message = "Row {number} has a tab inside a cell. Look for a stray quote."
      expect town.previewed(paste) fails e and e.message == message
      expect town.coordinator.send(Server.importing.confirm(paste, [])) fails e
        and e.message == message
    }

    expect town.listed() == before
  })
}

test "the page says where the stray quote is, and takes the paste once it's mended"
    with scenarios, test_tabs {
  play(() => {
    town = open_town()
    tab = town.coordinator.open_tab("/forms/import")
    show_preview(tab, dittoed)
    expect tab.has_text(css("form"), "Row 3 has a tab inside a cell. Look for a stray quote.")
    expect tab.count(css(".preview")) == 0

    show_preview(tab, dittoed.replace("\"", "Blue paper"))
    tab.click("Add 3 forms")
    expect town.titles() == ["Lease", "Parking", "Refund"]
    lease = town.review(town.listed()[0].id)
    expect lease.details.yearly_count == 12 and lease.positions.map(it => it.desk) == ["Housing"]
  })
}

test "a note can still have two lines, or end in a quote" with scenarios {
  play(() => {
    town = open_town()
    paste = pasted(["Form|Desk|Note", `Refund|Tax|"First`, `Second"`, `Lease|Water|seal 1/2"`])
    expect town.coordinator.send(town.importing(paste)) == :saved(2)
    expect town.listed().map(row => Text(town.review(row.id).details.note))
      == [`seal 1/2"`, "First\nSecond"]
  })
}

expect read_number(each("1800", "1,800", "１，８００", "0１8００")) == 1_800

expect read_number(each("", ",", "1,", "1,,800", "-5", "+5", "1.5", "1 800", "10²", "9".repeat(30)))
  is none

test "a number is only read with no commas, or with just those that it's printed with" (
  count: YearlyCount,
) {
  digits = "{count}"
  for places in 0..1 << digits.size {
    var cell = ""
    for index, digit in digits.bytes {
      if places & (1 << index) != 0 { cell.push(',') }
      cell.push(digit)
    }

    is_fair = cell == digits or cell == count.with_commas()
    expect read_number(cell) == if is_fair { some(count) } else { none }
    expect read_number(cell.replace(",", "，")) == read_number(cell)
  }
}

expect read_number(each("0,800", "000,800", "1,800,", "1,+80")) is none

test "a comma that isn't between thousands is its row's problem" with scenarios {
  play(() => {
    town = open_town()
    refund = town.add_form("Refund", ["Tax", "Water"], 1_800, "2099-03-01")
    before = town.review(refund)
    for cell in ["1,5", "1,80", "12,3456", "1800,000"] {
      paste = pasted(["Form|Desk|Forms a year", "Refund||{cell}"])
      expect town.previewed(paste) == ["2 “{cell}” isn't a whole number from 0 to 10,000,000."]
      expect town.coordinator.send(town.importing(paste)) is :refused(_)
    }

    expect town.review(refund) == before
    for (cell, count) in [
      ("1,234,567", 1_234_567), ("1800", 1_800), ("1,800", 1_800), ("１，８００", 1_800),
    ] {
      _ = town.coordinator.send(town.importing(pasted([
        "Form|Desk|Forms a year",
        "Refund||{cell}",
      ])))
      expect town.review(refund).details.yearly_count == count
    }
  })
}

expect read_day(each("2027-03-01", "2027/3/1", "2027/03/01", "２０２７\u{ff0f}３\u{ff0f}１"))
  == time.Date.of(2027, 3, 1)

expect read_day(each("", "27/3/1", "3/1/2027", "2027-3/1", "2027/2/30", "2027/3", "2027/3/1/1"))
  is none

import server/scenarios
import ../share/answers { Answer }
import ./main { play }
import ./town { open_town, pasted }

with scenarios

test "a row shows all of its problems, and the longest details are taken" {
  play(() => {
    town = open_town()
    paste = pasted([
      "Form|Desk|Desk|Note|Forms a year|Answer by",
      "{"税".repeat(121)}|Roads|Parks|{"税".repeat(1_001)}|10,000,001|2027/2/30|x",
      "\u{200b}|Tax",
      "|Tax",
      "{"税".repeat(120)}|Tax||{"税".repeat(1_000)}|10,000,000|2027/3/1",
    ])
    first_row: [Str] = [
      "2 There's no desk called Roads. There's no desk called Parks.",
      "It needs a title of up to 120 characters. Its note is over 1,000 characters.",
      "“10,000,001” isn't a whole number from 0 to 10,000,000.",
      "“2027/2/30” isn't a day such as 2027-03-01 or 2027/3/1.",
      "It has something in a column with no heading.",
    ]
    expect town.previewed(paste) == [
      first_row.join(" "),
      "3 It needs a title of up to 120 characters.",
      "4 It needs a title of up to 120 characters.",
      "5 for Tax",
    ]
  })
}

test "a title's problems come before those of its desks and its number" {
  play(() => {
    town = open_town()
    _ = town.add_form("Refund", ["Tax"])
    paste = pasted([
      "Form|Desk|Forms a year",
      "Refund|Tax|",
      "Refund\u{200e}|Roads|1,5",
      "Lease\u{200e}||",
    ])
    second_refund: [Str] = [
      "3 Its title looks like the one in row 2.",
      "Its title has an invisible character. Type it afresh.",
      "There's no desk called Roads.",
      "“1,5” isn't a whole number from 0 to 10,000,000.",
    ]
    expect town.previewed(paste) == [
      "2 listed",
      second_refund.join(" "),
      "4 Its title has an invisible character. Type it afresh. It needs at least one desk.",
    ]
  })
}

test "a row that would change nothing doesn't count toward the limit" {
  play(() => {
    town = open_town()
    paste = "Form\tDesk\n" + List.filled_by(1_001, n => "Form {n}\tTax\n").join("")
    expect town.previewed(paste) fails e and e.message.ends_with("up to 1,000 forms.")
    _ = town.add_form("Form 7", ["Tax"])
    expect town.previewed(paste).count(row => row.ends_with("for Tax")) == 1_000
  })
}

test "of two desks that an earlier build let look alike, only the exact name finds one" {
  var db = State {}, problems = List<Text>()
  for (id, name) in [("a", "Tax"), ("b", "ｔａｘ")] { db.desks.insert(id, state.Desk { name }) }
  expect find_desks(db, ["ｔａｘ", "TAX"], edit problems).map(desk => desk.id) == ["b"]
  expect problems == ["More than one desk looks like TAX. Give its exact name."]
}

test "of two forms that an earlier build let look alike, only the exact title finds one" {
  var db = State {}
  for (id, title) in [("a", "Lease"), ("b", "ｌｅａｓｅ")] {
    db.forms.insert(
      id,
      Form(Details { title }, Map.of(["tax"], desk => (Text(desk), Answer.unanswered))),
    )
  }

  [exact] =
    plan(db, Clock.now(), pasted(["Form|Desk|Note", "ｌｅａｓｅ||Blue"])) else panic("one row")
  expect exact.verdict is :save(planned) and planned.effect.update?.form_id == "b"
  expect plan(db, Clock.now(), pasted(["Form|Desk|Note", "LEASE||Blue"]))[0].verdict
    == :problems(["More than one form looks like it. Give its exact title."])
}

test "a pasted title can only have a direction control if it's exactly a saved one" {
  var db = State {}
  reversed = "\u{202e}esaeL\u{202c}"
  for title in [reversed, "Refund"] {
    answers = Map.of(["tax"], desk => (Text(desk), Answer.unanswered))
    db.forms.insert(title, Form(Details { title }, answers))
  }

  exact = plan(db, Clock.now(), pasted(["Form|Desk|Note", "{reversed}||Blue"]))
  expect exact[0].verdict is :save(planned) and planned.effect.update?.form_id == reversed
  title = each("\u{202e}ESAEL\u{202c}", "\u{202e}esaeL", "Refund\u{200e}")
  expect plan(db, Clock.now(), pasted(["Form|Desk|Note", "{title}||Blue"]))[0].verdict
    == :problems(["Its title has an invisible character. Type it afresh."])
}

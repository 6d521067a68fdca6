// The three kinds of batch together.
import test_tabs { BrowserTab, css }
import server/scenarios
import ../share/answers { Answer, Standing }
import ../share/details { Details }
import ./forms
import ./main { play }
import ./town { Town, open_town, reason, show_preview }

with scenarios

fn paste_of(forms: Int) -> Text {
  "Form\tDesk\tDesk\n" + List.filled_by(forms, n => "Form {n}\tTax\tWater\n").join("")
}

fn shows_limit(tab: BrowserTab) -> Bool {
  tab.has_text(css("body"), "Nothing was saved. A batch can have up to 1,000 forms.")
}

test "the pages take 1,000 forms through the review, and refuse 1,001" with test_tabs {
  set_time_limit(5m)
  play(() => {
    town = open_town()
    tab = town.coordinator.open_tab("/forms/import")
    show_preview(tab, "税".repeat(2_000_001))
    expect tab.has_text(css(".form-error"), "The limit is 2,000,000 characters.")
    show_preview(tab, paste_of(1_001))
    expect shows_limit(tab)
    show_preview(tab, paste_of(1_000))
    tab.click("Add 1,000 forms")

    extra = town.add_form("Extra", ["Tax", "Water"])
    for desk in ["Tax", "Water"] {
      town.answer(extra, desk, :no_need)
      desk_tab = town.clerk(desk).open_tab("/desks/{town.id(desk)}")
      desk_tab.click("Tick all that match")
      desk_tab.click("We have no need of it")
      desk_tab.click("Answer the ticked forms")
      expect shows_limit(desk_tab)
      desk_tab.type("Search", "extra")
      test_tabs.wait(1s)
      desk_tab.click("Tick Extra")
      desk_tab.click("Answer the ticked forms")
      expect desk_tab.count(css("dialog li")) == 1_000
      desk_tab.click("Save for 1,000 forms")
      expect desk_tab.is_visible("1,000 forms changed.")
      desk_tab.close()
    }

    tab.reload()
    tab.click("Tick all the ready ones that match")
    tab.click("Retire the ticked stamps")
    expect shows_limit(tab)
    tab.click("Tick Extra")
    tab.click("Retire the ticked stamps")
    tab.click("Retire them")
    expect tab.is_visible("1,000 forms retired.")
    rows = town.listed()
    expect rows.count(row => row.standing is :retired and row.revision == 4) == 1_000
    expect town.review(extra).standing is :ready
  })
}

test "a paste of 1,500 listed forms updates 1,000, and is refused with one new form too"
    with test_tabs {
  set_time_limit(5m)
  play(() => {
    town = open_town()
    for forms in [1_000, 1_500] { _ = town.coordinator.send(town.importing(paste_of(forms))) }
    rows = List.filled_by(1_500, n => "Form {n}\tTax\t{if n < 1_000 { "2099/4/1" } else { "" }}\n")
    paste = "Form\tDesk\tAnswer by\n" + rows.join("")

    tab = town.coordinator.open_tab("/forms/import")
    show_preview(tab, paste + "Parking\tTax")
    expect shows_limit(tab)
    show_preview(tab, paste)
    tab.click("Update 1,000 forms")
    expect tab.is_visible("0 forms added, and 1,000 updated.")
    saved = town.listed()
    expect saved.count(row => row.answer_by is not none and row.revision == 2) == 1_000
    expect saved.count(row => row.answer_by is none and row.revision == 1) == 500
  })
}

type Desk = tax | water
type Choice = silence | no_need | own_reason | refer
type Action = answer(Desk, Choice) | retire | update(Desk, count: u8?, has_note: Bool)
data Batch { action: Action, has_form: [Bool; 3] }
type Batches = List<Batch> where it.size <= 10

table Desk.title(self) -> Str {
  :tax   => "Tax"
  :water => "Water"
}

fn answer_for(town: Town, desk: Desk, choice: Choice) -> Answer {
  match choice {
    :silence => :unanswered
    :no_need => :no_need
    :own_reason => reason("Article 9")
    :refer => :because_of(town.id(if desk is :tax { "Water" } else { "Tax" }))
  }
}

// Each form has a twin, on which the same person takes the same steps singly.
test "batches leave the same details, answers and lines as single saves" (sent: Batches) {
  set_time_limit(5m)
  play(() => {
    town = open_town()
    _ = town.coordinator.send(
      town.importing("Form\tDesk\tDesk\nA\tTax\nB\tWater\tTax\nC\tTax\tWater")
    )
    ids = town.listed().map(row => row.id)
    twins = [
      town.add_form("D", ["Tax"]),
      town.add_form("E", ["Water", "Tax"]),
      town.add_form("F", ["Tax", "Water"]),
    ]

    // Generated answers would seldom get as far as a retirement.
    start = Desk.all.map(desk => Batch {
      action: :answer(desk, :no_need),
      has_form: [desk is :tax, true, true],
    })

    for batch in start + sent {
      chosen = [0, 1, 2].filter(index => batch.has_form[index])
      (forms, their_twins) = (chosen.map(index => ids[index]), chosen.map(index => twins[index]))
      match batch.action {
        :answer(desk, choice) => {
          (name, answer) = (desk.title(), answer_for(town, desk, choice))
          outcome = town.clerk(name).send(town.answering_all(forms, name, answer))
          expect (outcome is :saved(_)) == their_twins.all(twin => {
            town.review(twin).standing is not :retired and town.answer_of(twin, name) is not none
          })

          if outcome is :saved(changed) {
            expect changed == their_twins.count(twin => town.answer_of(twin, name) != answer)
            for twin in their_twins { town.answer(twin, name, answer) }
          }
        }
        :retire => {
          is_saved = town.coordinator.send(town.retiring_all(forms)) == :saved(forms.size)
          expect is_saved == their_twins.all(twin => town.review(twin).standing is :ready)
          if is_saved {
            for twin in their_twins { town.retire(twin) }
          }
        }
        :update(desk, count, has_note) => {
          if forms.is_empty() { continue }
          cells =
            "{desk.title()}\t{count.map(n => "{n}") else ""}\t{if has_note { "Blue" } else { "" }}"
          rows = forms.map(form => "{town.review(form).details.title}\t{cells}\n")
          paste = "Form\tDesk\tForms a year\tNote\n" + rows.join("")
          changed = their_twins.count(twin => update_singly(town, twin, desk, count, has_note))
          expect town.coordinator.send(town.importing(paste)) == :saved(changed)
          expect town.coordinator.send(town.importing(paste)) == :saved(0)
        }
      }

      for index, id in ids { expect outline(town, id) == outline(town, twins[index]) }
    }
  })
}

// Returns whether the form changed.
fn update_singly(town: Town, form: Str, desk: Desk, count: u8?, has_note: Bool) -> Bool {
  before = town.review(form)
  if before.standing is :retired { return false }
  var details = copy before.details
  if count is some(n) { details.yearly_count = Int(n) }
  if has_note { details.note = "Blue" }
  town.edit_details(form, details)
  town.coordinator.send(Server.forms.add_desk(form, town.id(desk.title())))
  town.review(form) != before
}

fn outline(town: Town, form: Str) -> (Standing, Details, List<(Text, Answer, Text?)>, List<Text>) {
  review = town.review(form)
  (
    review.standing,
    Details { ..review.details, title: "Twin" },
    review.positions.map(it => (it.desk, it.answer, it.given?.words)),
    town.lines(form),
  )
}

// Pasting the list again, which updates the forms that are already listed.
import test_tabs { css }
import time
import server/scenarios { wait }
import ../share/details { Details }
import ./importing { pasted, previewed, show_preview, titles }
import ./main { play }
import ./town { Town, open_town, stops }
import ./forms
import ./register

with scenarios

const refund_details = Details {
  title: "Refund",
  note: "Blue paper",
  yearly_count: 1_800,
  answer_by: time.Date.of(2099, 3, 1),
}

// Returns the town, and the ids of Refund and Lease.
fn with_two_forms() -> (Town, Text, Text) {
  town = open_town()
  refund =
    town.coordinator.send(Server.forms.add(refund_details, [town.id("Tax"), town.id("Water")]))
  lease = town.add_form("Lease", ["Housing"])
  (town, refund, lease)
}

fn desks_on(town: Town, form: Str) -> List<Text> { town.review(form).positions.map(it => it.desk) }

const corrected_list = pasted([
  "Form|Desk|Forms a year|Answer by|Note",
  "REFUND|Tax|2,000|2099/4/1|",
  "Lease|Housing|||",
  "Parking|Tax|40||",
])

test "a paste updates one form and adds another, and then has nothing left to do" with test_tabs {
  play(() => {
    (town, refund, lease) = with_two_forms()
    tab = town.coordinator.open_tab("/forms/import")
    show_preview(tab, corrected_list)
    expect tab.texts(css(".preview tbody td")) == [
      "Refund", "2", "To be updated", "", "Mar 1, 2099 → Apr 1, 2099", "1,800 → 2,000",
      "Lease", "3", "Already listed", "", "", "",
      "Parking", "4", "To be added", "Tax", "", "40",
    ]
    expect tab.is_visible(
      "1 form to add, 1 to update, and 1 already listed. Nothing has been saved yet."
    )
    expect town.review(refund).details == refund_details

    tab.click("Add 1 form and update 1")
    expect tab.is_visible("1 form added, and 1 updated.")
    expect titles(town) == ["Lease", "Parking", "Refund"]
    expect town.review(refund).details
      == Details { ..refund_details, yearly_count: 2_000, answer_by: time.Date.of(2099, 4, 1) }
    expect desks_on(town, refund) == ["Tax", "Water"]
    expect town.lines(refund)[1..] == ["Kondo changed the number a year and the day to answer by"]
    expect town.lines(lease).size == 1

    saved = town.coordinator.send(Server.register.rows())
    tab.click("Import forms")
    show_preview(tab, corrected_list)
    expect tab.texts(css(".preview .badge")) == List.filled(3, Text("Already listed"))
    expect tab.is_disabled("Add 0 forms")
    expect town.coordinator.send(town.importing(corrected_list)) == :saved(0)
    expect town.coordinator.send(Server.register.rows()) == saved
  })
}

test "a desk that's new to a row is asked, and the answers stand" with test_tabs {
  play(() => {
    (town, refund, _) = with_two_forms()
    for desk in ["Tax", "Water"] { town.answer(refund, desk, :no_need) }
    expect town.review(refund).standing is :ready

    tab = town.coordinator.open_tab("/forms/import")
    show_preview(tab, pasted(["Form|Desk|Desk|Note", "Refund|Tax|housing|Green paper"]))
    expect tab.texts(css(".preview tbody td")) == [
      "Refund Note: “Blue paper” → “Green paper”",
      "2",
      "To be updated",
      "Housing will be asked",
      "",
      "",
    ]
    tab.click("Update 1 form")
    expect tab.is_visible("0 forms added, and 1 updated.")

    review = town.review(refund)
    expect review.positions.map(it => (it.desk, it.answer))
      == [("Tax", :no_need), ("Water", :no_need), ("Housing", :unanswered)]
    expect review.standing is :waiting
    expect review.details == Details { ..refund_details, note: "Green paper" }
    expect town.lines(refund)[3..] == ["Kondo changed the note", "Kondo asked Housing too"]
  })
}

test "the preview says so where a form had no such detail" with test_tabs {
  play(() => {
    (town, _, _) = with_two_forms()
    tab = town.coordinator.open_tab("/forms/import")
    show_preview(tab, pasted(["Form|Desk|Note|Answer by|Forms a year", "Lease||A4|2099/4/1|0"]))
    expect tab.texts(css(".preview tbody td"))
      == ["Lease Note: None → “A4”", "2", "To be updated", "", "None → Apr 1, 2099", "None → 0"]
  })
}

test "a listed form's row is checked like a new one, but needn't name a desk" {
  play(() => {
    (town, _, lease) = with_two_forms()
    headings = "Form|Desk|Forms a year"
    faulty = pasted([headings, "Refund|Roads|", "Lease||many", "lease||12"])
    expect previewed(town, faulty) == [
      "2 There's no desk called Roads.",
      "3 “many” isn't a whole number from 0 to 10,000,000.",
      "4 Its title looks like the one in row 3.",
    ]
    expect stops(town.coordinator.send(town.importing(faulty))).size == 3
    expect town.review(lease).details == Details { title: "Lease" }

    for count in [12, 0] {
      expect town.coordinator.send(town.importing(pasted([headings, "lease||{count}"])))
        == :saved(1)
      expect town.review(lease).details == Details { title: "Lease", yearly_count: count }
      expect desks_on(town, lease) == ["Housing"]
    }
  })
}

test "a day that has passed is only a problem if it differs from the saved day" {
  play(() => {
    town = open_town()
    refund = town.add_form("Refund", ["Tax"], 1_800, "2027-03-01")
    wait(55h)
    headings = "Form|Desk|Forms a year|Answer by"
    for day in ["2027/2/28", "2027/3/2"] {
      expect previewed(town, pasted([headings, "Refund||2,000|{day}"]))
        == ["2 The day to answer by has already passed."]
    }

    same_day = pasted([headings, "Refund||2,000|2027/3/1"])
    expect town.coordinator.send(town.importing(same_day)) == :saved(1)
    expect town.review(refund).details
      == Details { title: "Refund", yearly_count: 2_000, answer_by: time.Date.of(2027, 3, 1) }
    expect town.lines(refund)[1..] == ["Kondo changed the number a year"]
  })
}

test "a retired form stays as it is, and its row blocks nothing unless it has a problem"
    with test_tabs {
  play(() => {
    (town, refund, _) = with_two_forms()
    for desk in ["Tax", "Water"] { town.answer(refund, desk, :no_need) }
    town.retire(refund)
    before = town.review(refund)
    expect previewed(town, pasted(["Form|Desk", "Refund|Housing"])) == ["2 retired"]
    expect previewed(town, pasted(["Form|Desk", "Refund|Roads"]))
      == ["2 There's no desk called Roads."]

    tab = town.coordinator.open_tab("/forms/import")
    show_preview(tab, corrected_list)
    expect tab.texts(css(".preview tbody td"))[..3] == [
      "REFUND Its stamp is retired, so this row's changes won't be made.",
      "2",
      "Already listed",
    ]
    tab.click("Add 1 form")
    expect titles(town).has("Parking") and town.review(refund) == before
  })
}

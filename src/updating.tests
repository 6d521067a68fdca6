// Pasting the list again, which updates the forms that are already listed.
import tasks
import test_tabs { css }
import time
import server/scenarios { kill, start, wait }
import ../share/details { Details }
import ./main { play }
import ./town { Town, open_town, pasted, reason, show_preview, stops }
import ./forms
import ./retiring

with scenarios

const refund_details = Details {
  title: "Refund",
  note: "Blue paper",
  yearly_count: 1_800,
  answer_by: time.Date.of(2099, 3, 1),
}

// Returns the town, and the ids of Refund and Lease.
fn with_two_forms() -> (Town, Text, Text) {
  town = open_town()
  refund =
    town.coordinator.send(Server.forms.add(refund_details, [town.id("Tax"), town.id("Water")]))
  lease = town.add_form("Lease", ["Housing"])
  (town, refund, lease)
}

fn desks_on(town: Town, form: Str) -> List<Text> { town.review(form).positions.map(it => it.desk) }

const corrected_list = pasted([
  "Form|Desk|Forms a year|Answer by|Note",
  "REFUND|Tax|2,000|2099/4/1|",
  "Lease|Housing|||",
  "Parking|Tax|40||",
])

test "a paste updates one form and adds another, and then has nothing left to do" with test_tabs {
  play(() => {
    (town, refund, lease) = with_two_forms()
    tab = town.coordinator.open_tab("/forms/import")
    show_preview(tab, corrected_list)
    expect tab.texts(css(".preview tbody td")) == [
      "Refund Pasted as “REFUND”", "2", "To be updated", "", "Mar 1, 2099 → Apr 1, 2099",
      "1,800 → 2,000",
      "Lease", "3", "Already listed", "", "", "",
      "Parking", "4", "To be added", "Tax", "", "40",
    ]
    expect tab.is_visible(
      "1 form to add, 1 to update, and 1 already listed. Nothing has been saved yet."
    )
    expect town.review(refund).details == refund_details

    tab.click("Add 1 form and update 1")
    expect tab.is_visible("1 form added, and 1 updated.")
    expect town.titles() == ["Lease", "Parking", "Refund"]
    expect town.review(refund).details
      == Details { ..refund_details, yearly_count: 2_000, answer_by: time.Date.of(2099, 4, 1) }
    expect desks_on(town, refund) == ["Tax", "Water"]
    expect town.lines(refund)[1..] == ["Kondo changed the number a year and the day to answer by"]
    expect town.lines(lease).size == 1

    saved = town.listed()
    tab.click("Import forms")
    show_preview(tab, corrected_list)
    expect tab.texts(css(".preview .badge")) == List.filled(3, Text("Already listed"))
    expect tab.is_disabled("Add 0 forms")
    expect town.coordinator.send(town.importing(corrected_list)) == :saved(0)
    expect town.listed() == saved
  })
}

test "a desk that's new to a row is asked, and the answers stand" with test_tabs {
  play(() => {
    (town, refund, _) = with_two_forms()
    for desk in ["Tax", "Water"] { town.answer(refund, desk, :no_need) }
    expect town.review(refund).standing is :ready

    tab = town.coordinator.open_tab("/forms/import")
    show_preview(tab, pasted(["Form|Desk|Desk|Note", "Refund|Tax|housing|Green paper"]))
    expect tab.texts(css(".preview tbody td")) == [
      "Refund Note: “Blue paper” → “Green paper”",
      "2",
      "To be updated",
      "Housing will be asked",
      "",
      "",
    ]
    tab.click("Update 1 form")
    expect tab.is_visible("0 forms added, and 1 updated.")

    review = town.review(refund)
    expect review.positions.map(it => (it.desk, it.answer))
      == [("Tax", :no_need), ("Water", :no_need), ("Housing", :unanswered)]
    expect review.standing is :waiting
    expect review.details == Details { ..refund_details, note: "Green paper" }
    expect town.lines(refund)[3..] == ["Kondo changed the note", "Kondo asked Housing too"]
  })
}

test "the preview says so where a form had no such detail" with test_tabs {
  play(() => {
    (town, _, _) = with_two_forms()
    tab = town.coordinator.open_tab("/forms/import")
    show_preview(tab, pasted(["Form|Desk|Note|Answer by|Forms a year", "Lease||A4|2099/4/1|0"]))
    expect tab.texts(css(".preview tbody td"))
      == ["Lease Note: None → “A4”", "2", "To be updated", "", "None → Apr 1, 2099", "None → 0"]
  })
}

test "a listed form's row is checked like a new one, but needn't name a desk" {
  play(() => {
    (town, _, lease) = with_two_forms()
    headings = "Form|Desk|Forms a year"
    faulty = pasted([headings, "Refund|Roads|", "Lease||many", "lease||12"])
    expect town.previewed(faulty) == [
      "2 There's no desk called Roads.",
      "3 “many” isn't a whole number from 0 to 10,000,000.",
      "4 Its title looks like the one in row 3.",
    ]
    expect stops(town.coordinator.send(town.importing(faulty))).size == 3
    expect town.review(lease).details == Details { title: "Lease" }

    for count in [12, 0] {
      expect town.coordinator.send(town.importing(pasted([headings, "lease||{count}"])))
        == :saved(1)
      expect town.review(lease).details == Details { title: "Lease", yearly_count: count }
      expect desks_on(town, lease) == ["Housing"]
    }
  })
}

test "a day that has passed is only a problem if it differs from the saved day" {
  play(() => {
    town = open_town()
    refund = town.add_form("Refund", ["Tax"], 1_800, "2027-03-01")
    wait(55h)
    headings = "Form|Desk|Forms a year|Answer by"
    for day in ["2027/2/28", "2027/3/2"] {
      expect town.previewed(pasted([headings, "Refund||2,000|{day}"]))
        == ["2 The day to answer by has already passed."]
    }

    same_day = pasted([headings, "Refund||2,000|2027/3/1"])
    expect town.coordinator.send(town.importing(same_day)) == :saved(1)
    expect town.review(refund).details
      == Details { title: "Refund", yearly_count: 2_000, answer_by: time.Date.of(2027, 3, 1) }
    expect town.lines(refund)[1..] == ["Kondo changed the number a year"]
  })
}

test "a retired form stays as it is, and its row blocks nothing unless it has a problem"
    with test_tabs {
  play(() => {
    (town, refund, _) = with_two_forms()
    for desk in ["Tax", "Water"] { town.answer(refund, desk, :no_need) }
    town.retire(refund)
    before = town.review(refund)
    expect town.previewed(pasted(["Form|Desk", "Refund|Housing"])) == ["2 retired"]
    expect town.previewed(pasted(["Form|Desk", "Refund|Roads"]))
      == ["2 There's no desk called Roads."]

    tab = town.coordinator.open_tab("/forms/import")
    show_preview(tab, corrected_list)
    expect tab.texts(css(".preview tbody td"))[..3] == [
      "REFUND Its stamp is retired, so this row's changes won't be made.",
      "2",
      "Already listed",
    ]
    tab.click("Add 1 form")
    expect town.titles().has("Parking") and town.review(refund) == before
  })
}

test "confirming is refused if it would replace a different old value" with test_tabs {
  play(() => {
    (town, refund, _) = with_two_forms()
    tab = town.coordinator.open_tab("/forms/import")
    show_preview(tab, corrected_list)
    edited = Details { ..refund_details, yearly_count: 1_900 }
    town.as_kato().edit_details(refund, edited)
    wait(5s)

    tab.click("Add 1 form and update 1")
    expect tab.texts(css(".refusal li")) == ["Refund: Its details have changed since the preview."]
    expect town.titles() == ["Lease", "Refund"] and town.review(refund).details == edited
    expect tab.value("Pasted rows") == corrected_list

    tab.click("Preview")
    expect tab.has_text(css(".preview tbody"), "1,900 → 2,000")
  })
}

test "a note or a reason that's saved after the preview stands, and doesn't stop it"
    with test_tabs {
  play(() => {
    (town, refund, _) = with_two_forms()
    tab = town.coordinator.open_tab("/forms/import")
    show_preview(tab, corrected_list)
    town.as_kato().edit_details(refund, Details { ..refund_details, note: "Red paper" })
    town.answer(refund, "Tax", reason("Article 9"))
    wait(5s)

    tab.click("Add 1 form and update 1")
    expect town.titles().has("Parking") and town.answer_of(refund, "Tax") == reason("Article 9")
    expect town.review(refund).details == Details {
      title: "Refund",
      note: "Red paper",
      yearly_count: 2_000,
      answer_by: time.Date.of(2099, 4, 1),
    }
  })
}

test "confirming is refused if any row would now do something else" {
  play(() => {
    town = open_town()
    ids = Map.of(
      ["A", "B", "C", "D", "E", "F", "G", "H", "I"],
      title => (Text(title), town.add_form(title, ["Tax", "Water"], 1)),
    )
    batch = town.importing(pasted([
      "Form|Desk|Forms a year|Note",
      "a|Tax|1",
      "b|Housing|2",
      "c|Water|2",
      "d|Tax|1|Blue",
      "e|Tax|2",
      "f|Tax|2",
      "g|Tax|2",
      "h|Tax|2",
      "i|Tax|2",
    ]))

    town.edit_details(ids["A"], Details { title: "A", yearly_count: 3 })
    town.refer(ids["B"], "Tax", "Housing")
    town.coordinator.send(Server.forms.remove_desk(ids["C"], town.id("Water"), "A slip"))
    town.edit_details(ids["D"], Details { title: "D", yearly_count: 3 })
    town.edit_details(ids["E"], Details { title: "E", yearly_count: 2 })
    for desk in ["Tax", "Water"] { town.answer(ids["F"], desk, :no_need) }
    town.retire(ids["F"])
    for title in ["G", "H"] {
      town.coordinator.send(Server.forms.delete(town.seen(ids[title]), "A slip"))
    }

    _ = town.add_form("H", ["Tax", "Water"], 1)

    // This one is changed back, so its row does just what the preview showed.
    for count in [3, 1] {
      town.edit_details(ids["I"], Details { title: "I", yearly_count: count })
    }

    before = town.listed()
    expect stops(town.coordinator.send(batch)) == [
      "a: The preview skipped it, but it would now be updated.",
      "B: Its desks would differ from those in the preview.",
      "C: Its desks would differ from those in the preview.",
      "D: Its details have changed since the preview.",
      "E: Its row would no longer change anything.",
      "F: Its stamp has been retired.",
      "G: It's no longer listed under that title.",
      "H: Another form now has its title.",
    ]
    expect town.listed() == before
  })
}

test "confirming is refused if a skipped row's stamp has been brought back" {
  play(() => {
    town = open_town()
    refund = town.add_form("Refund", ["Tax"], 1_800)
    town.answer(refund, "Tax", :no_need)
    town.retire(refund)
    paste = pasted(["Form|Desk|Forms a year", "refund||2,000", "Parking|Tax|40"])
    expect town.previewed(paste) == ["2 retired", "3 for Tax"]
    batch = town.importing(paste)

    town.coordinator.send(Server.retiring.bring_back(town.seen(refund), "Too soon"))
    expect stops(town.coordinator.send(batch))
      == ["refund: The preview skipped it, but it would now be updated."]
    expect town.titles() == ["Refund"]

    expect town.coordinator.send(town.importing(paste)) == :saved(2)
    expect town.listed().map(row => (row.title, row.yearly_count))
      == [("Parking", some(40)), ("Refund", some(2_000))]
  })
}

test "when two imports update the same detail, just one of them is saved" {
  set_time_limit(2m)
  play(() => {
    (town, refund, _) = with_two_forms()
    towns = [copy town, town.as_kato()]
    sent = [corrected_list, pasted(["Form|Desk|Forms a year", "Refund|Housing|1,900"])].map(
      it => town.importing(it)
    )
    simulate(only: [], () => {
      are_saved =
        tasks.map_index(2, index => towns[index].coordinator.send(sent[index]) is :saved(_))
      expect are_saved[0] != are_saved[1]
      expect town.review(refund).details.yearly_count == if are_saved[0] { 2_000 } else { 1_900 }
      expect town.titles().has("Parking") == are_saved[0]
      expect desks_on(town, refund).has("Housing") == are_saved[1]
    })
  })
}

test "a crash or a disk's failure leaves all of an import's changes made, or none" {
  set_time_limit(2m)
  play(() => {
    (town, _, _) = with_two_forms()
    batch =
      town.importing(pasted(["Form|Desk|Note", "Refund|Housing|Green", "Parking|Tax", "Lease|Tax"]))
    reply = simulate(() => town.coordinator.post_call(batch))
    kill()
    start([])
    revisions = town.listed().map(row => row.revision)
    expect revisions == [2, 1, 3] or (revisions == [1, 1] and reply.end is not :status(200))
  })
}

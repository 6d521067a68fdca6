import tasks
import test_tabs { css }
import time
import server/scenarios { kill, start, wait }
import ../share/details { Details }
import ./main { play }
import ./town { Town, open_town, pasted, show_preview, stops }

with scenarios

const three_forms = pasted([
  "Desk|Form|Forms a year|Desk|Answer by|Note",
  "Tax|Refund|1,800|ｗａｔｅｒ|2099/3/1|\"First line",
  "second line\"",
  "|||||",
  "Water|The \"blue\" form|４０|Water||",
  "Tax| Dog licence ||||",
])

const two_forms = pasted(["Form|Desk", "Leak report|Water", "Parking|Tax"])

test "a coordinator imports forms, which are then as if each had been added singly" {
  play(() => {
    town = open_town()
    expect town.previewed(three_forms) == ["2 for Tax, Water", "4 for Water", "5 for Tax"]
    (batch, clerk) = (town.importing(three_forms), town.clerk("Tax"))
    expect clerk.send(Server.importing.preview(three_forms)) fails e and e.kind is :forbidden
    expect clerk.send(batch) fails e and e.kind is :forbidden
    expect town.titles().is_empty()

    expect town.coordinator.send(batch) == :saved(3)
    reviews = town.listed().map(row => town.review(row.id))
    expect reviews.map(it => it.details) == [
      Details { title: "Dog licence" },
      Details {
        title: "Refund",
        note: "First line\nsecond line",
        yearly_count: 1_800,
        answer_by: time.Date.of(2099, 3, 1),
      },
      Details { title: `The "blue" form`, yearly_count: 40 },
    ]
    expect reviews.map(it => it.positions.map(at => at.desk))
      == [["Tax"], ["Tax", "Water"], ["Water"]]
    expect reviews.all(it => it.positions.all(at => at.answer is :unanswered))
    expect reviews.map(it => town.lines(it.version.id)) == [
      ["Kondo added the form, and asked Tax"],
      ["Kondo added the form, and asked Tax, Water"],
      ["Kondo added the form, and asked Water"],
    ]
  })
}

const with_problems: List<Str> = [
  "Form|Desk|Answer by",
  "REFUND|Tax|",
  "Leak report|Roads|",
  "Meter change|Water|",
  "meter change|Tax|",
  "Bus pass||",
  "Parking|Tax|2020-01-01",
]

test "any problem blocks an import, and a row that would change nothing is skipped" {
  play(() => {
    town = open_town()
    refund = town.add_form("Refund", ["Tax"])
    if each(false, true) {
      town.answer(refund, "Tax", :no_need)
      town.retire(refund)
    }

    before = town.review(refund)
    expect town.previewed(pasted(with_problems)) == [
      "2 listed",
      "3 There's no desk called Roads.",
      "4 for Water",
      "5 Its title looks like the one in row 4.",
      "6 It needs at least one desk.",
      "7 The day to answer by has already passed.",
    ]
    expect stops(town.coordinator.send(town.importing(pasted(with_problems)))).size == 4
    expect town.titles() == ["Refund"]

    mended = pasted([0, 1, 3].map(index => with_problems[index]))
    expect town.coordinator.send(town.importing(mended)) == :saved(1)
    expect town.titles() == ["Meter change", "Refund"] and town.review(refund) == before
  })
}

fn swap_tax_and_water(town: Town) {
  for (desk, name) in [("Tax", "Spare"), ("Water", "Tax"), ("Tax", "Water")] {
    town.rename(desk, name)
  }
}

test "confirming is refused if the forms to be added, or their desks, would differ" {
  play(() => {
    town = open_town()
    (skipped, differs) =
      (town.add_form("Old", ["Tax"]), "Its desks would differ from those in the preview.")
    batch = town.importing(pasted([
      "Form|Desk|Desk|Answer by",
      "A|Water",
      "B|Tax||2027/3/1",
      "C|Tax|Water",
      "D|Housing",
      "old|Tax",
      "E|Accounts",
    ]))
    swap_tax_and_water(town)
    town.rename("Housing", "HOUSING")
    town.edit_details(skipped, Details { title: "e" })
    wait(7h)
    expect stops(town.coordinator.send(batch)) == [
      "A: {differs}",
      "B: The day to answer by has already passed.",
      "old: The preview skipped it, but it's no longer listed.",
      "E: A form whose title looks like it has been listed since the preview.",
    ]
    expect town.titles() == ["e"]
  })
}

test "nor is a paste imported under another's preview" {
  play(() => {
    town = open_town()
    shown = [(2, "A"), (3, "B")].map(((number, title)) => Effect {
      number,
      title,
      desk_ids: [town.id("Tax")],
    })

    retitled = Server.importing.confirm(pasted(["Form|Desk", "A|Tax", "C|Tax"]), shown)
    expect stops(town.coordinator.send(retitled))
      == ["C: The preview had another title in its row."]
    shorter = Server.importing.confirm(pasted(["Form|Desk", "A|Tax"]), shown)
    expect town.coordinator.send(shorter) fails e and e.kind is :invalid
    expect town.titles().is_empty()
  })
}

test "an effect that's sent twice, or has no row in the paste, refuses the import" {
  play(() => {
    town = open_town()
    _ = town.add_form("Refund", ["Tax"])
    lines: List<Str> = ["Form|Desk", "Parking|Tax", "Refund|Water"]
    [add, update] = imports.effects_of(
      town.coordinator.send(Server.importing.preview(pasted(lines)))
    ) else panic("two rows")
    before = town.listed()
    for (rows, shown) in [
      (2, List<Effect>() + [add, update]),
      (3, List<Effect>() + [add, add, update]),
      (3, List<Effect>() + [add, update, update]),
    ] {
      expect town.coordinator.send(Server.importing.confirm(pasted(lines[..rows]), shown)) fails e
        and e.message == "That isn't the paste that was previewed."
    }

    expect town.listed() == before
    expect town.coordinator.send(Server.importing.confirm(pasted(lines), [update, add]))
      == :saved(2)
  })
}

test "when two imports share a title, just one of them is saved" {
  set_time_limit(2m)
  play(() => {
    town = open_town()
    senders = [copy town.coordinator, town.as_kato().coordinator]
    sent = [two_forms, pasted(["Form|Desk", "Bus pass|Tax", "parking|Tax"])].map(
      it => town.importing(it)
    )
    simulate(only: [], () => {
      are_saved = tasks.map_index(2, index => senders[index].send(sent[index]) is :saved(_))
      expect are_saved[0] != are_saved[1]
      expect town.titles()
        == if are_saved[0] { ["Leak report", "Parking"] } else { ["Bus pass", "parking"] }
    })
  })
}

test "a crash or a disk's failure leaves all of an import's forms added, or none" {
  set_time_limit(2m)
  play(() => {
    town = open_town()
    batch = town.importing(three_forms)
    reply = simulate(() => town.coordinator.post_call(batch))
    kill()
    start([])
    revisions = town.listed().map(row => row.revision)
    expect revisions == [1, 1, 1] or (revisions.is_empty() and reply.end is not :status(200))
  })
}

test "the page previews each form with its desks and details, and then adds them" with test_tabs {
  play(() => {
    town = open_town()
    clerk_tab = town.clerk("Tax").open_tab("/forms")
    expect not clerk_tab.is_visible("Import forms")
    clerk_tab.visit("/forms/import")
    expect not clerk_tab.is_visible("Pasted rows")

    tab = town.coordinator.open_tab("/forms")
    tab.click("Import forms")
    show_preview(tab, three_forms)
    expect tab.texts(css(".preview tbody td")) == [
      "Refund First line second line", "2", "To be added", "Tax, Water", "Mar 1, 2099", "1,800",
      `The "blue" form`, "4", "To be added", "Water", "", "40",
      "Dog licence", "5", "To be added", "Tax", "", "",
    ]
    expect town.titles().is_empty()
    tab.click("Add 3 forms")
    expect tab.is_visible("3 forms added, and 0 updated.")
    expect tab.texts(css("tbody a")) == ["Dog licence", "Refund", `The "blue" form`]
  })
}

test "the page shows every problem by its row, and only confirms the paste that it previewed"
    with test_tabs {
  play(() => {
    town = open_town()
    _ = town.add_form("Refund", ["Tax"])
    tab = town.coordinator.open_tab("/forms/import")
    show_preview(tab, pasted(with_problems))
    expect tab.texts(css(".refusal li")) == [
      "Row 3: There's no desk called Roads.",
      "Row 5: Its title looks like the one in row 4.",
      "Row 6: It needs at least one desk.",
      "Row 7: The day to answer by has already passed.",
    ]
    expect tab.texts(css(".preview .badge"))[..3]
      == ["Already listed", "Has a problem", "To be added"]
    expect tab.is_disabled("Add 1 form")

    show_preview(tab, pasted(["Form|Desk|Desk 2", "Parking|Tax|Water"]))
    expect tab.has_text(css("form"), "“Desk 2” isn't one of the headings")
    show_preview(tab, two_forms)
    expect tab.is_enabled("Add 2 forms")
    tab.type("Pasted rows", pasted([0, 1, 3].map(index => with_problems[index])))
    expect tab.count(css(".preview")) == 0
    tab.click("Preview")
    expect tab.is_visible(
      "1 form to add, 0 to update, and 1 already listed. Nothing has been saved yet."
    )
    tab.click("Add 1 form")
    expect town.titles() == ["Meter change", "Refund"]
  })
}

test "a refused confirmation names its forms, and leaves the paste there" with test_tabs {
  play(() => {
    town = open_town()
    tab = town.coordinator.open_tab("/forms/import")
    show_preview(tab, two_forms)
    is_swapped = each(false, true)
    if is_swapped {
      swap_tax_and_water(town)
    } else {
      _ = town.as_kato().add_form("leak report", ["Water"])
    }

    wait(5s)
    tab.click("Add 2 forms")
    expect tab.texts(css(".refusal li strong"))
      == if is_swapped { ["Leak report:", "Parking:"] } else { ["Leak report:"] }
    expect not town.titles().has("Parking") and tab.value("Pasted rows") == two_forms

    tab.click("Preview")
    tab.click(if is_swapped { "Add 2 forms" } else { "Add 1 form" })
    expect town.titles().has("Parking")
  })
}

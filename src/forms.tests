import calls { Edit }
import tasks
import test_tabs { css }
import server/scenarios { wait }
import ./main { play }
import ./town { open_town, reason }

with scenarios

test "a coordinator adds a form, once it has a desk" with test_tabs {
  play(() => {
    tab = open_town().coordinator.open_tab("/forms")
    expect tab.is_visible("No forms are under review yet.")
    tab.click("Add a form")
    tab.type("Title", "Moving in")
    tab.type("Forms a year (optional)", "1200")
    tab.click("Add form")
    expect tab.is_visible("Choose at least one desk.")

    for desk in ["Water", "Tax"] {
      tab.type("Desks that handle it", desk)
      tab.press("down")
      tab.press("enter")
    }

    tab.press("escape")
    tab.click("Add form")
    tab.visit("/forms")
    expect tab.texts(css("tbody a, tbody small, tbody .badge, .marks"))
      == ["Moving in", "Water, Tax", "Awaiting answers", "0 of 2"]
    expect tab.is_visible("1,200")
  })
}

test "a form can't have another's title, or a desk that isn't there" {
  play(() => {
    town = open_town()
    _ = town.add_form("Moving in", ["Tax", "Tax"])
    expect town.add_form("moving IN", ["Tax"]) fails e
      and e.message == "There's already a form called Moving in."
    expect town.coordinator.send(Server.forms.add(Details { title: "Other" }, ["gone"])) fails e
      and e.kind is :not_found
    expect town.listed().map(row => row.desk_names) == ["Tax"]
  })
}

test "the day to answer by is Japan's, and can't have passed" {
  play(() => {
    town = open_town()  // It's 18:00 on March 1 in Japan.
    _ = town.add_form("Moving in", ["Tax"], answer_by: "2027-03-01")
    wait(5h)
    expect not town.listed()[0].is_overdue
    wait(1h)
    expect town.listed()[0].is_overdue
    expect town.add_form("Moving out", ["Tax"], answer_by: "2027-03-01") fails e
      and e.message == "The day to answer by has already passed."
  })
}

test "a coordinator corrects an overdue form and its desks, and the history says how"
    with test_tabs {
  play(() => {
    town = open_town()
    form = town.add_form("Moving in", ["Tax"], answer_by: "2027-03-01")
    wait(7h)
    tab = town.coordinator.open_tab("/forms/{form}")
    for label in ["Change this form", "Edit details"] { tab.click(label) }
    tab.type("Title", "Moving out")
    tab.type("Note for the desks (optional)", "The green one.")
    tab.click("Save")
    for label in ["Change this form", "Ask another desk", "Water"] { tab.click(label) }
    tab.click("Take Tax off")
    tab.type("Why?", "Water handles it.")
    tab.click("Take it off")
    expect tab.texts(css("h1, .positions a")) == ["Moving out", "Water"]
    expect tab.is_visible("The green one.")
    expect tab.texts(css(".history p")) == [
      "Kondo took Tax off the form, without an answer from it: “Water handles it.”",
      "Kondo asked Water too",
      "Kondo changed the title from “Moving in” to “Moving out” and the note",
      "Kondo added the form, and asked Tax",
    ]

    for label in ["Change this form", "Delete form"] { tab.click(label) }
    tab.type("Why?", "Listed twice")
    tab.click("Delete")
    expect tab.is_visible("No forms are under review yet.")
    tab.visit("/forms/{form}")
    expect tab.is_visible("There's no such form. It may have been deleted.")
  })
}

test "a coordinator has no way to get rid of a desk's reason" with test_tabs {
  play(() => {
    town = open_town()
    (form, tax, kondo) =
      (town.add_form("Refund", ["Tax", "Water"]), town.id("Tax"), copy town.coordinator)
    town.answer(form, "Tax", reason("Article 9"))
    tab = kondo.open_tab("/forms/{form}")
    expect tab.is_visible("Take Water off") and not tab.is_visible("Take Tax off")
    tab.click("Change this form")
    expect not tab.is_visible("Delete form")

    expect kondo.send(Server.forms.remove_desk(form, tax, "A mistake")) fails e
      and e.message == "Tax can't be taken off, since it has answered."
    expect kondo.send(Server.forms.delete(town.seen(form), "A mistake")) fails e
      and e.message == "This form can't be deleted, since a desk has answered."
    expect kondo.send(Server.desks.delete(Seen.of(Desk { id: tax, name: "Tax" }))) fails e
      and e.message == "This desk can't be deleted, since it's on 1 form."
    kondo.send(Server.forms.add_desk(form, tax))
    expect town.answer_of(form, "Tax") == reason("Article 9")
  })
}

test "a silent desk stays on a form if it's the only one, or if another names it" {
  play(() => {
    town = open_town()
    (form, kondo) = (town.add_form("Refund", ["Tax"]), copy town.coordinator)
    expect kondo.send(Server.forms.remove_desk(form, town.id("Tax"), "A mistake")) fails e
      and e.message == "Tax can't be taken off, since it's the form's only desk."
    town.refer(form, "Tax", "Water")
    expect kondo.send(Server.forms.remove_desk(form, town.id("Water"), "A mistake")) fails e
      and e.message == "Water can't be taken off, since another desk names it."
  })
}

test "an edit from an older screen doesn't undo a newer one" {
  play(() => {
    town = open_town()
    form = town.add_form("Refund", ["Tax"])
    seen = town.review(form).details
    _ = town.coordinator.send(Server.forms.update(form, Edit.of(seen, Details { title: "First" })))
    late = Server.forms.update(form, Edit.of(seen, Details { title: "Second" }))
    expect town.coordinator.send(late) fails e and e.code == "changed_elsewhere"
  })
}

test "a clerk can't change a form, and nor can anyone once it's retired" with test_tabs {
  play(() => {
    town = open_town()
    form = town.add_form("Refund", ["Tax"])
    town.answer(form, "Tax", :no_need)
    is_retired = each(false, true)
    if is_retired { town.retire(form) }
    person = if is_retired { copy town.coordinator } else { town.clerk("Tax") }
    kind: calls.CallErrorKind = if is_retired { :invalid } else { :forbidden }

    expect not person.open_tab("/forms/{form}").is_visible("Change this form")
    change = Edit.of(town.review(form).details, Details { title: "Other" })
    expect person.send(Server.forms.update(form, change)) fails e and e.kind == kind
    expect person.send(Server.forms.add_desk(form, town.id("Water"))) fails e and e.kind == kind
    expect person.send(Server.forms.remove_desk(form, town.id("Tax"), "A mistake")) fails e
      and e.kind == kind
    expect person.send(Server.forms.delete(town.seen(form), "A mistake")) fails e and e.kind == kind
  })
}

test "a clerk can't add a form" with test_tabs {
  play(() => {
    town = open_town()
    expect not town.clerk("Tax").open_tab("/forms").is_visible("Add a form")
    adding = Server.forms.add(Details { title: "Moving in" }, [town.id("Tax")])
    expect town.clerk("Tax").send(adding) fails e and e.kind is :forbidden
  })
}

const title_is_fixed = """
  Nothing was saved. The title is fixed, since a desk has answered. A correction can go in the note.
  """

test "a title is fixed until every answer is taken back, and the other details aren't" {
  play(() => {
    town = open_town()
    form = town.add_form("Bulky waste", ["Tax", "Water"])
    town.edit_details(form, Details { title: "Bulky refuse" })
    town.answer(
      form,
      "Water",
      each(Answer.no_need, reason("Article 9"), :because_of(town.id("Tax"))),
    )
    before = town.review(form)
    expect before.details.title == "Bulky refuse"

    expect town.edit_details(form, Details { title: "Refund", note: "The green one." }) fails e
      and e.message == title_is_fixed
    expect town.review(form) == before

    corrected = Details { title: "Bulky refuse", note: "The green one.", yearly_count: 40 }
    town.edit_details(form, corrected)
    expect town.review(form).details == corrected

    town.answer(form, "Water", :unanswered)
    town.edit_details(form, Details { title: "Refund" })
    expect town.review(form).details.title == "Refund"
  })
}

test "a reason that's saved while the edit dialog is open stops a new title" with test_tabs {
  play(() => {
    town = open_town()
    form = town.add_form("Refund", ["Tax", "Water"])
    tab = town.coordinator.open_tab("/forms/{form}")
    for label in ["Change this form", "Edit details"] { tab.click(label) }
    tab.type("Title", "Refund (old)")
    tab.type("Note for the desks (optional)", "The green one.")
    town.answer(form, "Tax", reason("Article 9"))
    wait(each(0s, 5s))  // The dialog may or may not have heard of the reason.
    tab.click("Save")
    expect tab.is_visible(title_is_fixed)
    expect town.review(form).details == Details { title: "Refund" }

    tab.type("Title", "Refund")
    tab.click("Save")
    expect town.review(form).details == Details { title: "Refund", note: "The green one." }
  })
}

test "the edit dialog says beforehand that the title is fixed, and still saves a note"
    with test_tabs {
  play(() => {
    (town, is_answered) = (open_town(), each(false, true))
    form = town.add_form("Refund", ["Tax", "Water"])
    if is_answered { town.answer(form, "Water", :no_need) }
    tab = town.coordinator.open_tab("/forms/{form}")
    for label in ["Change this form", "Edit details"] { tab.click(label) }
    warning = "The title is fixed, since a desk has answered. A correction can go in the note."
    expect tab.is_visible(warning) == is_answered
    expect (tab.attribute("Title", "readonly") is not none) == is_answered

    tab.type("Note for the desks (optional)", "It's the tax refund.")
    tab.click("Save")
    expect town.review(form).details == Details { title: "Refund", note: "It's the tax refund." }
  })
}

test "when a new title and an answer cross, the title is only saved if it came first" {
  set_time_limit(2m)
  play(() => {
    town = open_town()
    form = town.add_form("Refund", ["Tax"])
    answering = town.answering(form, "Tax", :no_need)
    retitling = Edit.of(Details { title: "Refund" }, Details { title: "Rebate" })
    simulate(only: [], () => {
      statuses = tasks.map_index(2, index => {
        if index == 0 { return town.clerk("Tax").post_call(answering).status() }
        town.coordinator.post_call(Server.forms.update(form, retitling)).status()
      })

      review = town.review(form)
      expect review.history[0].words == "answered that Tax has no need of the stamp"
      expect statuses == [200, if review.details.title == "Rebate" { 200 } else { 400 }]
    })
  })
}

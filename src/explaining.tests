// A coordinator has to say why they take a desk off, delete a form or bring a stamp back.
import test_tabs { css }
import server/scenarios { wait }
import ./forms
import ./main { play }
import ./retiring
import ./town { Town, open_town }

with scenarios

test "a coordinator has to say why they take a silent desk off, and the history shows it"
    with test_tabs {
  play(() => {
    var town = open_town()
    town.add_desk("Welfare", "Watanabe")
    form = town.add_form("Refund", ["Tax", "Welfare"])
    town.answer(form, "Tax", :no_need)
    tab = town.coordinator.open_tab("/forms/{form}")
    tab.click("Take Welfare off")
    for why in ["", "   "] {
      tab.type("Why?", why)
      tab.click("Take it off")
      expect town.review(form).standing is :waiting
      expect town.answer_of(form, "Welfare") is some(:unanswered)
    }

    expect tab.is_visible("Say why, in up to 1,000 characters.")
    tab.type("Why?", "Listed by mistake")
    tab.click("Take it off")
    expect tab.texts(css(".history p"))[0]
      == "Kondo took Welfare off the form, without an answer from it: “Listed by mistake”"
    for label in ["Retire the stamp", "Retire it"] { tab.click(label) }
    expect town.review(form).standing is :retired
  })
}

test "a coordinator has to say why they delete a form, and a clerk sees that" with test_tabs {
  play(() => {
    town = open_town()
    form = town.add_form("Dog licence", ["Tax", "Water"])
    office = town.coordinator.open_tab("/forms/{form}")
    for label in ["Change this form", "Delete form"] { office.click(label) }
    office.type("Why?", "\u{3000}")
    office.click("Delete")
    expect office.is_visible("Say why, in up to 1,000 characters.")
    office.type("Why?", "Listed twice")
    office.click("Delete")
    expect office.is_visible("No forms are under review yet.")

    tab = town.clerk("Tax").open_tab("/forms")
    line = "Kondo deleted the form “Dog licence”: “Listed twice”"
    for label in ["Deleted forms", line] { tab.click(label) }
    expect tab.texts(css(".history p")) == [line, "Kondo added the form, and asked Tax, Water"]
  })
}

fn add_retired_form(town: Town) -> Text {
  form = town.add_form("Refund", ["Tax"])
  town.answer(form, "Tax", :no_need)
  town.retire(form)
  form
}

test "a coordinator has to say why they bring a stamp back, and Cancel forgets it" with test_tabs {
  play(() => {
    town = open_town()
    form = add_retired_form(town)
    tab = town.coordinator.open_tab("/forms/{form}")
    tab.click("Bring it back")
    for (why, message) in [
      ("\u{3000}", "Say why, in up to 1,000 characters."),
      ("\u{200b}", "That's blank. Type something that can be seen."),
    ] {
      tab.type("Why?", why)
      tab.click("Bring back")
      expect tab.has_text(css("dialog"), message)
    }

    tab.click("Cancel")
    expect town.review(form).standing is :retired
    tab.click("Bring it back")
    expect tab.value("Why?") == ""
    tab.type("Why?", "Too soon")
    tab.click("Bring back")
    expect not tab.is_visible("Why?") and town.review(form).standing is :ready
    expect tab.texts(css(".history p"))[0] == "Kondo brought the stamp back: “Too soon”"
  })
}

test "the server itself refuses an explanation that's missing, blank or too long" {
  play(() => {
    town = open_town()
    form = town.add_form("Refund", ["Tax", "Water"])
    (why, is_fair) = each<(Text, Bool)>(
      ("null", false),
      (`""`, false),
      (`"   "`, false),
      ("\"\u{3000}\"", false),
      ("\"{"印".repeat(1_001)}\"", false),
      ("\"{"印".repeat(1_000)}\"", true),
    )
    body = "\{\"id\": \"{form}\", \"desk_id\": \"{town.id("Water")}\", \"why\": {why}}"
    expect town.coordinator.post("/_calls/forms/remove_desk", body).status()
      == if is_fair { 200 } else { 400 }
    expect (town.answer_of(form, "Water") is none) == is_fair
    expect town.review(form).history.size == if is_fair { 2 } else { 1 }
  })
}

test "an explanation that nobody can see doesn't take a desk off" {
  play(() => {
    town = open_town()
    form = town.add_form("Refund", ["Tax", "Water"])
    taking_off = Server.forms.remove_desk(form, town.id("Water"), "\u{200b}")
    expect town.coordinator.send(taking_off) fails e and e.kind is :invalid
    expect town.answer_of(form, "Water") is some(:unanswered)
  })
}

test "a form isn't deleted without an explanation that can be seen, of up to 1,000 characters" {
  play(() => {
    town = open_town()
    form = town.add_form("Dog licence", ["Tax", "Water"])
    (why, is_fair) = each<(Text?, Bool)>(
      (none, false),
      (some(""), false),
      (some("\u{3000}"), false),
      (some("\u{200b}"), false),
      (some("印".repeat(1_001)), false),
      (some("印".repeat(1_000)), true),
    )
    field = why.map(it => ", \"why\": \"{it}\"") else ""
    body = "\{\"seen\": \{\"id\": \"{form}\", \"revision\": 1}{field}}"
    expect town.coordinator.post("/_calls/forms/delete", body).status()
      == if is_fair { 200 } else { 400 }
    expect town.listed().is_empty() == is_fair
  })
}

test "a change while the coordinator is explaining stops the deletion once" with test_tabs {
  play(() => {
    town = open_town()
    form = town.add_form("Dog licence", ["Tax"])
    tab = town.coordinator.open_tab("/forms/{form}")
    for label in ["Change this form", "Delete form"] { tab.click(label) }
    tab.type("Why?", "Listed twice")
    town.coordinator.send(Server.forms.add_desk(form, town.id("Water")))
    wait(5s)
    tab.click("Delete")
    expect tab.has_text(css("body"), "has changed since") and town.review(form).positions.size == 2
    tab.click("Delete")
    expect tab.is_visible("No forms are under review yet.")
  })
}

test "a change from before its dialog opened doesn't stop a deletion" with test_tabs {
  play(() => {
    town = open_town()
    form = town.add_form("Dog licence", ["Tax"])
    tab = town.coordinator.open_tab("/forms/{form}")
    town.coordinator.send(Server.forms.add_desk(form, town.id("Water")))
    wait(5s)
    for label in ["Change this form", "Delete form"] { tab.click(label) }
    tab.type("Why?", "Listed twice")
    tab.click("Delete")
    expect town.titles().is_empty()
  })
}

test "a change while the coordinator is explaining doesn't stop a desk being taken off"
    with test_tabs {
  play(() => {
    town = open_town()
    form = town.add_form("Refund", ["Tax", "Housing"])
    tab = town.coordinator.open_tab("/forms/{form}")
    tab.click("Take Housing off")
    tab.type("Why?", "Listed by mistake")
    town.answer(form, "Tax", :no_need)
    wait(each(0s, 5s))  // The page may or may not have heard of the answer.
    tab.click("Take it off")
    expect town.answer_of(form, "Housing") is none and not tab.is_visible("Why?")
  })
}

test "any change since the page opened stops a stamp being brought back, once" with test_tabs {
  play(() => {
    town = open_town()
    (form, is_explaining) = (add_retired_form(town), each(false, true))
    tab = town.coordinator.open_tab("/forms/{form}")
    if is_explaining { tab.click("Bring it back") }
    town.coordinator.send(Server.retiring.bring_back(town.seen(form), "A slip"))
    town.retire(form)
    wait(5s)
    if not is_explaining { tab.click("Bring it back") }
    tab.type("Why?", "Too soon")
    tab.click("Bring back")
    expect tab.has_text(css("body"), "has changed since") and town.review(form).standing is :retired
    tab.click("Bring back")
    expect town.review(form).standing is :ready
  })
}

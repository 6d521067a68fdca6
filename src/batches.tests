// The three kinds of batch together.
import test_tabs { BrowserTab, css }
import server/scenarios
import ./main { play }
import ./register
import ./town { open_town }

with scenarios

fn paste_of(forms: Int) -> Text {
  "Form\tDesk\tDesk\n" + List.filled_by(forms, n => "Form {n}\tTax\tWater\n").join("")
}

fn preview(tab: BrowserTab, paste: Str) {
  tab.type("Pasted rows", "")
  tab.paste("Pasted rows", paste)
  tab.click("Preview")
}

fn shows_limit(tab: BrowserTab) -> Bool {
  tab.has_text(css("body"), "Nothing was saved. A batch can have up to 1,000 forms.")
}

test "the pages take 1,000 forms through the review, and refuse 1,001" with test_tabs {
  set_time_limit(5m)
  play(() => {
    town = open_town()
    tab = town.coordinator.open_tab("/forms/import")
    preview(tab, "税".repeat(2_000_001))
    expect tab.has_text(css(".form-error"), "The limit is 2,000,000 characters.")
    preview(tab, paste_of(1_001))
    expect shows_limit(tab)
    preview(tab, paste_of(1_000))
    tab.click("Add 1,000 forms")

    extra = town.add_form("Extra", ["Tax", "Water"])
    for desk in ["Tax", "Water"] {
      town.answer(extra, desk, :no_need)
      desk_tab = town.clerk(desk).open_tab("/desks/{town.id(desk)}")
      desk_tab.click("Tick all that match")
      desk_tab.click("We have no need of it")
      desk_tab.click("Answer the ticked forms")
      expect shows_limit(desk_tab)
      desk_tab.type("Search", "extra")
      test_tabs.wait(1s)
      desk_tab.click("Tick Extra")
      desk_tab.click("Answer the ticked forms")
      expect desk_tab.count(css("dialog li")) == 1_000
      desk_tab.click("Save for 1,000 forms")
      expect desk_tab.is_visible("1,000 forms changed.")
      desk_tab.close()
    }

    tab.reload()
    tab.click("Tick all the ready ones that match")
    tab.click("Retire the ticked stamps")
    expect shows_limit(tab)
    tab.click("Tick Extra")
    tab.click("Retire the ticked stamps")
    tab.click("Retire them")
    expect tab.is_visible("1,000 forms retired.")
    rows = town.coordinator.send(Server.register.rows())
    expect rows.count(row => row.standing is :retired and row.revision == 4) == 1_000
    expect town.review(extra).standing is :ready
  })
}

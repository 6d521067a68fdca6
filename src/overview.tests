import test_tabs { css }
import server/scenarios { wait }
import ./account { signed_in }
import ./busy_town { busy_town }
import ./main { play }
import ./town { open_town }

with scenarios

test "the overview counts the forms, and each count leads to its own" with test_tabs {
  play(() => {
    town = busy_town()
    _ = town.add_form("Dog license", ["Water"], 77)
    town.retire(town.coordinator.send(Server.overview.summary()).ready[0].id)
    tab = town.coordinator.open_tab("/")

    // That's 4,200 changes of address, 2,600 for water, and 1,800 refunds.
    expect tab.is_visible("3 of 9 stamps retired, which spares residents 8,600 stampings a year.")
    expect tab.texts(css(".shares strong")) == ["1", "3", "2", "3"]
    expect (tab.attribute(css(".bar .waiting"), "style") else "").replace(";", "").ends_with(" 3")
    tab.click(css(".shares a.objected"))
    expect tab.texts(css("tbody a")) == ["Direct debit request", "Public housing lease"]
    expect tab.texts(css(".marks")) == ["4 of 4", "5 of 6"]
  })
}

test "the overview tells real objections from empty circles" with test_tabs {
  play(() => {
    tab = busy_town().coordinator.open_tab("/")
    expect tab.texts(css(".ready-forms a")) == ["Overpaid tax refund", "Bus pass for seniors"]
    expect tab.texts(css(".circles a, .circles p, .circles .badge")) == [
      "Overpaid tax refund", "Tax → Accounts → Residents → Tax", "Ready to retire",
      "Public housing lease", "Accounts → Residents → Accounts", "Real objection",
    ]
    expect tab.texts(css(".objections a, .objections .ground, .objections small")) == [
      "Direct debit request",
      "An outside body asks for it:",
      "Accounts, with 3 desks waiting on it",
      "Public housing lease",
      "National law:",
      "Housing, with 2 desks waiting on it",
    ]
  })
}

test "the overview says which desks are behind, and points a clerk to their own" with test_tabs {
  play(() => {
    town = busy_town()
    wait(7h)
    tab = town.clerk("Water").open_tab("/")
    expect tab.texts(css(".silent-desks a, .silent-desks li > span")).join("; ")
      == "Tax; 1 overdue; 2 forms; Childcare; 2 forms; Water; 1 form"
    expect tab.texts(css(".own-desk strong")) == ["Water has 1 form to answer."]
    tab.click("Go to your desk")
    expect tab.texts(css("h1")) == ["Water"]
  })
}

test "a long list shows its busiest five forms, and the rest when it's asked to" with test_tabs {
  play(() => {
    town = open_town()
    for count in 1..=6 {
      town.answer(town.add_form("{count}", ["Tax"], count), "Tax", :no_need)
    }

    tab = town.coordinator.open_tab("/")
    expect tab.texts(css(".ready-forms a")).join("") == "65432"
    tab.click("Show all 6")
    expect tab.texts(css(".ready-forms a")).join("") == "654321"
  })
}

test "a new town hall is told where to begin" with test_tabs {
  play(() => {
    tab = signed_in("admin").open_tab("/")
    expect tab.is_visible("No forms are under review yet.")
    tab.click("Add the desks")
    expect tab.address() == "/desks"
  })
}

import test_tabs { css }
import server/scenarios { wait }
import ./busy_town { busy_town }
import ./main { play }
import ./town { open_town }

with scenarios

test "each desk's tile counts its forms, apart from the retired ones" with test_tabs {
  play(() => {
    town = busy_town()
    _ = town.coordinator.send(Server.desks.add("Library"))
    wait(7h)
    tab = town.clerk("Tax").open_tab("/desks")
    expect tab.texts(css(".tiles h2, .tiles p, .tiles .badge")).join("; ")
      == [
        "Tax; 3 of 5 answered; Your desk; 1 overdue",
        "Accounts; 3 of 3 answered",
        "Childcare; 1 of 3 answered",
        "Elderly Care; 2 of 2 answered",
        "Housing; 2 of 2 answered",
        "Library; No forms under review; Nobody sits here",
        "National Health Insurance; 1 of 1 answered",
        "Residents; 3 of 3 answered",
        "Water; 1 of 2 answered",
      ].join("; ")
  })
}

test "a desk's page lists its forms, the most urgent first, with who waits on it" with test_tabs {
  play(() => {
    town = busy_town()
    tab = town.coordinator.open_tab("/desks/{town.id("Tax")}")
    expect tab.texts(css(".duties tbody a, .duties tbody small")) == [
      "Child allowance claim",
      "Waiting on this desk: Childcare",
      "After-school club application",
      "Overpaid tax refund",
      "Public housing lease",
      "Direct debit request",
    ]
    expect tab.is_visible("This desk has 2 forms to answer.")
    tab.visit("/desks/{town.id("Housing")}")
    expect tab.is_visible("Nothing is waiting for this desk.")
    expect tab.texts(css(".duties tbody a, .duties tbody small, .desk-answer p")) == [
      "Public housing lease",
      "Waiting on this desk: Tax and Water",
      "Has its own reason",
      "National law: The guarantor's registered seal is checked against their certificate.",
      "Overpaid tax refund",
      "Only because Tax does",
    ]
  })
}

test "a desk's forms are searched by title or by its reason, and narrowed by answer"
    with test_tabs {
  play(() => {
    town = busy_town()
    tab = town.clerk("Tax").open_tab("/desks/{town.id("Accounts")}")
    searches: List<(Str, List<Text>)> = [
      ("REFUND", ["Overpaid tax refund"]),
      ("bank compares", ["Direct debit request"]),
      ("guarantor", []),  // That's in another desk's reason.
      ("own reason", []),
    ]
    for (search, titles) in searches {
      tab.type("Search", search)
      wait(1s)
      expect tab.texts(css(".duties tbody a")) == titles
    }

    tab.visit("/desks/{town.id("Accounts")}?filter=duty.kind:referral")
    expect tab.texts(css(".duties tbody a")) == ["Overpaid tax refund", "Public housing lease"]
  })
}

test "a clerk works through their forms one after another" with test_tabs {
  play(() => {
    town = busy_town()
    tab = town.clerk("Childcare").open_tab("/desks/{town.id("Childcare")}")
    expect tab.texts(css(".duties tr:has(.unanswered) a"))
      == ["After-school club application", "Public housing lease"]
    for link in ["After-school club application", "Next: Public housing lease"] {
      tab.click(link)
      expect not tab.is_checked("We have no need of it")
      tab.click("We have no need of it")
      tab.click("Save answer")
    }

    expect tab.is_visible("Your desk has answered every form.")
  })
}

test "a form that's due sooner comes first, even if it was added later" {
  play(() => {
    town = open_town()
    for (title, day) in [("Whenever", ""), ("Later", "2027-10-01"), ("Sooner", "2027-09-30")] {
      _ = town.add_form(title, ["Tax"], answer_by: day)
    }

    duties = town.coordinator.send(Server.workload.of_desk(town.id("Tax")))
    expect duties.map(duty => duty.title) == ["Sooner", "Later", "Whenever"]
  })
}

import test_tabs { css }
import server/scenarios { wait }
import ./busy_town { busy_town }
import ./main { play }

with scenarios

test "a form's row and its page agree on its answers, day and number" with test_tabs {
  play(() => {
    town = busy_town()
    wait(7h)
    tab = town.clerk("Water").open_tab("/forms?search=allowance")
    expect tab.texts(css("tbody a, tbody .badge, .marks"))
      == ["Child allowance claim", "Awaiting answers", "2 of 3"]
    expect tab.is_visible("Mar 1, 2027 (overdue)") and tab.is_visible("950")
    expect tab.name_of(css(".mark.referral")) == "Childcare: Only because of another desk"
    expect tab.name_of(css(".mark.unanswered")) == "Tax: Yet to answer"
    expect tab.name_of(css(".mark.no_need")) == "Residents: No need"

    tab.click("Child allowance claim")
    expect tab.texts(css(".facts > span"))
      == ["2 of 3 desks answered", "950 handed in a year", "Answer by Mar 1, 2027 (overdue)"]
  })
}

test "a search finds forms by their desks too" with test_tabs {
  play(() => {
    tab = busy_town().coordinator.open_tab("/forms")
    expect tab.count(css("tbody a")) == 8
    tab.type("Search", "elderly")
    wait(1s)
    expect tab.texts(css("tbody a")) == ["Bus pass for seniors", "Direct debit request"]
  })
}

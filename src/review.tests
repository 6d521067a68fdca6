import test_tabs { BrowserTab, css }
import server/scenarios { wait }
import ./main { play }
import ./town { open_town, reason }

with scenarios

// Whether that arrow's tip touches the seal of the desk that's named.
pub fn points_at(tab: BrowserTab, desk: Str, named: Str) -> Bool {
  head = tab.attribute(css("[aria-label='{desk} names {named}'] .head"), "d") else return false
  tip = head.split(' ').list().filter_map(word => word.to_float())
  seal = css("foreignObject", text: named)
  corner = ["x", "y"].filter_map(axis => (try tab.attribute(seal, axis)).to_float())
  (tip[0] - corner[0] - 50.0).hypot(tip[1] - corner[1] - 50.0) < 55.0
}

test "the drawing shows who is waiting on whom, and follows each new answer" with test_tabs {
  play(() => {
    town = open_town()
    form = town.add_form("Refund", ["Accounts", "Housing", "Tax", "Water"])
    referrals = [("Housing", "Tax"), ("Tax", "Water"), ("Water", "Tax")]
    for (desk, named) in referrals { town.refer(form, desk, named) }
    tab = town.coordinator.open_tab("/forms/{form}")
    expect tab.texts(css("figcaption > *")) == [
      "An empty circle",
      "Tax and Water only point at each other. 1 desk waits on them.",
      "No answer yet",
      "Nobody waits on this desk.",
    ]
    expect tab.texts(css(".ends-in-circle .seal.referral span")) == ["Housing", "Tax", "Water"]
    expect tab.texts(css(".lone li")) == ["Accounts"]
    expect tab.count(css(".arrow")) == 3
    for (desk, named) in referrals { expect points_at(tab, desk, named) }

    town.answer(form, "Water", reason("Article 9"))
    town.answer(form, "Accounts", :no_need)
    wait(5s)
    expect tab.texts(css("figcaption > *")) == [
      "A real reason",
      "Water needs the stamp. 2 desks wait on them.",
      "No need",
      "Accounts can do without it.",
    ]
    expect tab.texts(css(".seal.own_reason span")) == ["Water"]
    expect tab.count(css(".arrow")) == 2
    expect points_at(tab, "Housing", "Tax") and points_at(tab, "Tax", "Water")
  })
}

test "the silent desks that nobody waits on share one card" with test_tabs {
  play(() => {
    town = open_town()
    form = town.add_form("Refund", ["Accounts", "Housing", "Tax", "Water"])
    tab = town.coordinator.open_tab("/forms/{form}")
    expect tab.texts(css("figcaption > *")) == ["No answer yet", "Nobody waits on these desks."]
    expect tab.texts(css(".lone li")) == ["Accounts", "Housing", "Tax", "Water"]
    expect tab.count(css(".seal")) == 0

    town.refer(form, "Tax", "Housing")
    wait(5s)
    expect tab.texts(css("figcaption > span"))
      == ["Housing has yet to answer. 1 desk waits on them.", "Nobody waits on these desks."]
    expect tab.texts(css(".seal.unanswered span")) == ["Housing"]
    expect tab.texts(css(".lone li")) == ["Accounts", "Water"]
  })
}

import test_tabs { css }
import server/scenarios
import ./account { signed_in }
import ./busy_town { busy_town }
import ./main { play }
import ./review { points_at }

test "the map has every referral but the retired ones, or just one desk's"
    with scenarios, test_tabs {
  play(() => {
    tab = busy_town().clerk("Tax").open_tab("/map")

    // Of the 12 referrals, two go from Tax to Accounts, and two from Accounts to Residents.
    expect tab.count(css(".arrow")) == 10 and tab.count(css(".seal")) == 8
    expect tab.texts(css(".arrow text")) == ["2", "2"]
    expect tab.texts(css(".reliances strong"))[..2] == ["Accounts → Residents", "Tax → Accounts"]

    tab.type("Desk", "Housing")
    expect tab.count(css(".arrow")) == 2
    expect tab.texts(css(".seal:not(.faded) span")) == ["Housing", "Tax"]
    expect tab.texts(css(".reliances strong, .instance > *")).join("; ")
      == "Housing → Tax; Overpaid tax refund; An empty circle; Tax → Housing; Public housing lease; A real reason"

    tab.type("Desk", "Water")
    expect tab.count(css(".arrow")) == 1 and points_at(tab, "Water", "Tax")
  })
}

test "the map says so if there's nothing to draw" with scenarios, test_tabs {
  play(() => {
    tab = signed_in("admin").open_tab("/map")
    expect tab.is_visible("No desk is keeping a stamp for another's sake.")
  })
}

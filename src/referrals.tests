import test_tabs { css }
import server/scenarios
import ./account { signed_in }
import ./busy_town { busy_town, crowded_town, name_one_desk, town_of_32_desks }
import ./main { play }
import ./review { points_at }

test "the map has every referral but the retired ones, or just one desk's"
    with scenarios, test_tabs {
  play(() => {
    tab = busy_town().clerk("Tax").open_tab("/map")

    // Of the 12 referrals, two go from Tax to Accounts, and two from Accounts to Residents.
    expect tab.count(css(".arrow")) == 10 and tab.count(css(".seal")) == 8
    expect tab.texts(css(".arrow text")) == ["2", "2"]
    expect tab.texts(css(".reliances strong"))[..2] == ["Accounts → Residents", "Tax → Accounts"]
    expect tab.texts(css(".reliances .count"))[..3] == ["2 forms", "2 forms", "1 form"]

    tab.type("Desk", "Housing")
    expect tab.count(css(".arrow")) == 2
    expect tab.texts(css(".seal:not(.faded) span")) == ["Housing", "Tax"]
    expect tab.texts(css(".reliances strong, .instance > *")).join("; ")
      == "Housing → Tax; Overpaid tax refund; An empty circle; Tax → Housing; Public housing lease; A real reason"

    tab.type("Desk", "Water")
    expect tab.count(css(".arrow")) == 1 and points_at(tab, "Water", "Tax")
  })
}

test "the map says so if there's nothing to draw" with scenarios, test_tabs {
  play(() => {
    tab = signed_in("admin").open_tab("/map")
    expect tab.is_visible("No desk is keeping a stamp for another's sake.")
  })
}

test "with 32 desks, each name is drawn full size beside its own arrows, even on a phone"
    with scenarios, test_tabs {
  set_time_limit(2m)
  play(() => {
    tab = crowded_town().coordinator.open_tab("/map")
    for (width, picture) in [(1280, ".roomy"), (390, ".tight")] {
      tab.resize(width, 800)
      tab.type("Desk", "All desks")

      // This comes first, since it moves the test to Chromium, which shows just one of the
      // pictures.
      names = tab.bounding_boxes(css(".facing span"))
      expect [".roomy", ".tight"].filter(it => tab.is_visible(css(it))) == [picture]
      expect tab.count(css("{picture} .arrow")) == 64
      expect names.size == 32 and not tab.overflows_horizontally(css("html"))
      for index, box in names {
        expect box.height >= 14.0 and not names[..index].any(other => other.overlaps(box))
      }

      tab.type("Desk", "Tax 3")
      expect tab.texts(css(".facing li:not(.faded)"))
        == ["Elderly Care 4", "Tax 2", "Tax 3", "Tax 4", "Water 2"]
      for named in ["Elderly Care 4", "Tax 4"] {
        head = tab.bounding_box(css("{picture} [aria-label='Tax 3 names {named}'] .head"))
        row = tab.bounding_box(css(".facing li", text: named))
        expect row.y < head.y + head.height / 2.0 < row.y + row.height
        expect row.x - 50.0 < head.x < row.x + row.width + 50.0
      }
    }
  })
}

// Only the desks that refer or are named are drawn, so these make a ring unless there are others.
test "when eight of 32 desks name Tax on four forms each, no count covers another"
    with scenarios, test_tabs {
  set_time_limit(2m)
  play(() => {
    is_crowded = each(false, true)
    town = if is_crowded { crowded_town() } else { town_of_32_desks() }
    desks = List.filled_by(8, n => "Elderly Care {n + 1}")
    name_one_desk(town, desks.map(desk => desk[..]), "Tax 5")
    tab = town.coordinator.open_tab("/map")
    tab.click(css(".reliances .more"))
    expect tab.texts(css(".reliances strong"))[..8] == desks.map(desk => "{desk} → Tax 5")
    expect tab.texts(css(".reliances .count"))[..8] == List.filled(8, Text("4 forms"))
    expect tab.texts(css(".arrow text")) == List.filled(if is_crowded { 0 } else { 8 }, Text("4"))
    if is_crowded { return }

    discs = tab.bounding_boxes(css(".arrow circle"))
    for index, disc in discs { expect not discs[..index].any(other => other.overlaps(disc)) }
  })
}

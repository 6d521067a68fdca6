import tasks
import test_tabs { css }
import server/scenarios { wait }
import ./account { signed_in }
import ./main { play }
import ./people { id_of }
import ./town { open_town, reason }
import ./seats

with scenarios

const positions_shown = ".positions p"

test "three desks give the three answers, and each referral is followed" with test_tabs {
  play(() => {
    town = open_town()
    address = "/forms/{town.add_form("Refund", ["Housing", "Tax", "Accounts", "Water"])}"
    for (desk, named) in [("Housing", "Tax"), ("Tax", "Accounts")] {
      tab = town.clerk(desk).open_tab(address)
      tab.click("Only because another desk does")
      tab.type("Which desk?", named)
      tab.click("Save answer")
    }

    water = town.clerk("Water").open_tab(address)
    water.click("We have no need of it")
    water.click("Save answer")

    accounts = town.clerk("Accounts").open_tab(address)
    expect accounts.is_visible("Tax would keep it only for your sake.")
    expect accounts.is_visible("3 of 4 desks answered")
    accounts.click("We have a reason of our own")
    accounts.type("What does it rest on?", "Town ordinance or rule")
    accounts.type("Your reason", "会計規則 第42条")
    accounts.click("Save answer")
    expect accounts.texts(css(positions_shown)) == [
      "Needs it only because of Tax, which names Accounts, which has a reason of its own.",
      "Needs it only because of Accounts, which has a reason of its own.",
      "Town ordinance or rule: 会計規則 第42条",
      "Has no need of the stamp.",
    ]
    expect accounts.texts(css(".positions small"))
      == ["Hara, now", "Tanaka, now", "Abe, now", "Wada, now"]
  })
}

test "an answer has to be chosen, and a reason can't be blank" with test_tabs {
  play(() => {
    town = open_town()
    form = town.add_form("Refund", ["Tax"])
    tab = town.clerk("Tax").open_tab("/forms/{form}")
    tab.click("Save answer")
    expect not tab.is_visible("Saved for Tax.")
    tab.click("We have a reason of our own")
    tab.type("What does it rest on?", "National law")
    tab.type("Your reason", "\u{3000}")
    tab.click("Save answer")
    expect tab.is_visible("Say why, in up to 1,000 characters.")
    expect town.answer_of(form, "Tax") is some(:unanswered)
  })
}

test "a desk takes back its answer, and the history keeps both steps" with test_tabs {
  play(() => {
    town = open_town()
    form = town.add_form("Refund", ["Tax"])
    town.answer(form, "Tax", reason("Article 9"))
    town.answer(form, "Tax", reason("Article 9"))
    tab = town.clerk("Tax").open_tab("/forms/{form}")
    tab.click("Take back our answer")
    tab.click("Save answer")
    expect tab.texts(css(positions_shown)) == ["Has yet to answer."]
    expect tab.texts(css(".history p")) == [
      "Tanaka took back the answer of Tax",
      "Tanaka gave a reason for Tax (National law): “Article 9”",
      "Kondo added the form, and asked Tax",
    ]
  })
}

test "naming a desk that isn't on the form brings it in, and it has to answer too" {
  play(() => {
    town = open_town()
    form = town.add_form("Refund", ["Tax"])
    town.refer(form, "Tax", "Accounts")
    expect town.answer_of(form, "Accounts") is some(:unanswered)
    expect town.review(form).standing is :waiting
    expect town.review(form).history[0].words == "brought in Accounts, by naming it"
  })
}

test "a desk can't name itself or a desk that isn't there, or answer a form that it isn't on" {
  play(() => {
    town = open_town()
    form = town.add_form("Refund", ["Tax"])
    expect town.refer(form, "Tax", "Tax") fails e
      and e.message == "Name a desk other than your own."
    expect town.answer(form, "Tax", :because_of("gone")) fails e and e.kind is :not_found
    expect town.answer(form, "Water", :no_need) fails e and e.message == "Water isn't on this form."
    expect town.review(form).history.size == 1
  })
}

test "nobody else changes a desk's answer, not even an admin or its former clerk" with test_tabs {
  play(() => {
    town = open_town()
    form = town.add_form("Refund", ["Tax", "Water"])
    town.answer(form, "Tax", reason("Article 9"))
    town.coordinator.send(Server.seats.take_away(town.id("Tax"), id_of(town.coordinator, "Tanaka")))
    for other in [
      town.clerk("Water"),
      town.clerk("Tax"),
      copy town.coordinator,
      signed_in("admin"),
    ] {
      expect not other.open_tab("/forms/{form}").is_visible("Does Tax need this stamp?")
      expect other.send(town.answering(form, "Tax", :no_need)) fails e
        and e.message == "Only someone who sits at Tax can change its answer."
    }
  })
}

test "a clerk doesn't overwrite a reason that their colleague has just saved" with test_tabs {
  play(() => {
    town = open_town()
    form = town.add_form("Refund", ["Tax"])
    tab = town.seat("Tax", "Toda").open_tab("/forms/{form}")
    tab.click("We have no need of it")
    tab.set_network(:late_request(2s))
    tab.click("Save answer")
    town.answer(form, "Tax", reason("Article 9"))
    wait(10s)
    expect town.answer_of(form, "Tax") == reason("Article 9")
    expect tab.has_text(css(".answer-form"), "while you were editing")
  })
}

test "an answer is saved once, whatever the network does" with test_tabs {
  play(() => {
    town = open_town()
    form = town.add_form("Refund", ["Tax"])
    tab = town.clerk("Tax").open_tab("/forms/{form}")
    tab.click("We have no need of it")
    tab.set_network(each(:lost_request(1), :lost_reply(1), :repeat(5s)))
    tab.click("Save answer")
    wait(45s)
    expect tab.texts(css(positions_shown)) == ["Has no need of the stamp."]
    expect town.review(form).history.size == 2
  })
}

test "someone who sits at two desks answers for each by itself" with test_tabs {
  play(() => {
    town = open_town()
    form = town.add_form("Refund", ["Tax", "Water"])
    town.coordinator.send(Server.seats.give(town.id("Water"), id_of(town.coordinator, "Tanaka")))
    town.answer(form, "Tax", reason("Article 9"))
    tab = town.clerk("Tax").open_tab("/forms/{form}")
    tab.click(css("[aria-label='Answer for Water'] [value=no_need]"))
    tab.click(css("[aria-label='Answer for Water'] button"))
    expect tab.texts(css(positions_shown))
      == ["National law: Article 9", "Has no need of the stamp."]
    expect tab.value("Your reason") == "Article 9"
  })
}

test "desks that answer at the same time are all heard" {
  play(() => {
    town = open_town()
    names: [Str] = ["Housing", "Tax", "Water"]
    form = town.add_form("Refund", names)
    referrals = names.map(desk => town.answering(form, desk, :because_of(town.id("Accounts"))))
    simulate(only: [], () => {
      _ = tasks.map_index(names.size, index => town.clerk(names[index]).send(referrals[index]))
      kinds = town.review(form).positions.map(position => position.answer.kind())
      expect kinds == [:referral, :referral, :referral, :unanswered]
    })
  })
}

test "an answer is shown under the name of the clerk who last changed it" with test_tabs {
  play(() => {
    town = open_town()
    form = town.add_form("Refund", ["Tax"])
    town.answer(form, "Tax", reason("Article 9"))
    _ = town.seat("Tax", "Toda").send(town.answering(form, "Tax", :no_need))
    expect town.coordinator.open_tab("/forms/{form}").texts(css(".positions small"))
      == ["Toda, now"]
  })
}

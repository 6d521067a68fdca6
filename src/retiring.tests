import tasks
import test_tabs { css }
import server/scenarios { kill, start, wait }
import ./main { play }
import ./town { Town, open_town, reason }

with scenarios

const verdict = ".verdict h2, .verdict p"
const stopped_by_tax = "The stamp wasn't retired. A reason for it has been saved by Tax."

// Tax and Water each need this form's stamp only because the other does.
fn add_circle(town: Town) -> Text {
  form = town.add_form("Refund", ["Tax", "Water"])
  town.refer(form, "Tax", "Water")
  town.refer(form, "Water", "Tax")
  form
}

test "a coordinator retires a stamp that only a circle held, and brings it back" with test_tabs {
  play(() => {
    town = open_town()
    form = add_circle(town)
    tab = town.coordinator.open_tab("/forms/{form}")
    tab.click("Retire the stamp")
    tab.click("Cancel")
    expect town.review(form).standing is :ready
    tab.click("Retire the stamp")
    tab.click("Retire it")
    expect tab.texts(css(verdict))
      == ["Retired", "Residents no longer stamp this form. Kondo retired it on Mar 1, 2027."]

    expect not town.clerk("Tax").open_tab("/forms/{form}").is_visible("Save answer")
    expect town.answer(form, "Tax", reason("Article 9")) fails e
      and e.message == "This stamp has already been retired. A coordinator can bring it back."

    tab.click("Bring it back")
    tab.type("Why?", "Tax has found a law.")
    tab.click("Bring back")
    expect tab.texts(css(".history p"))[0] == "Kondo brought the stamp back: “Tax has found a law.”"
    town.answer(form, "Tax", reason("Article 9"))
    wait(5s)
    expect tab.texts(css(verdict))
      == ["Real objection", "The stamp stays for as long as it's needed by Tax."]
    expect not tab.is_visible("Retire the stamp")
    expect town.retire(form) fails e and e.message == stopped_by_tax
  })
}

test "a silent desk blocks a retirement, even once its answer is overdue" with test_tabs {
  play(() => {
    town = open_town()
    form = town.add_form("Refund", ["Housing", "Tax", "Water"], answer_by: "2027-03-01")
    town.answer(form, "Tax", :no_need)
    wait(7h)
    tab = town.coordinator.open_tab("/forms/{form}")
    expect tab.is_visible("Answer by Mar 1, 2027 (overdue)")
    expect tab.has_text(css(".verdict"), "We have yet to hear from Housing and Water.")
    expect not tab.is_visible("Retire the stamp")
    expect town.retire(form) fails e and e.message.ends_with("an answer from Housing, Water.")

    for desk in ["Housing", "Water"] { town.answer(form, desk, :no_need) }
    town.retire(form)
    expect not town.review(form).is_overdue
  })
}

test "a clerk can't retire a stamp or bring one back" with test_tabs {
  play(() => {
    town = open_town()
    (form, clerk) = (add_circle(town), town.clerk("Tax"))
    expect not clerk.open_tab("/forms/{form}").is_visible("Retire the stamp")
    expect clerk.send(Server.retiring.retire(town.seen(form))) fails e and e.kind is :forbidden
    town.retire(form)
    expect not clerk.open_tab("/forms/{form}").is_visible("Bring it back")
    expect clerk.send(Server.retiring.bring_back(town.seen(form), "Why not")) fails e
      and e.kind is :forbidden
  })
}

test "a newly saved reason stops a retirement from an older screen" with test_tabs {
  play(() => {
    town = open_town()
    form = add_circle(town)
    tab = town.coordinator.open_tab("/forms/{form}")
    tab.click("Retire the stamp")
    tab.set_network(:late_request(2s))
    tab.click("Retire it")
    town.answer(form, "Tax", reason("Article 9"))
    expect test_tabs.becomes_true(10s, () => tab.has_text(css("body"), stopped_by_tax))
    expect town.review(form).standing is :objected
  })
}

test "a reason that comes in while the coordinator is confirming takes the question away"
    with test_tabs {
  play(() => {
    town = open_town()
    form = add_circle(town)
    tab = town.coordinator.open_tab("/forms/{form}")
    tab.click("Retire the stamp")
    town.answer(form, "Tax", reason("Article 9"))
    wait(5s)
    expect not tab.is_visible("Retire it") and tab.is_visible("Real objection")
    expect town.review(form).standing is :objected
  })
}

test "any other new answer stops the retirement once" with test_tabs {
  play(() => {
    town = open_town()
    form = add_circle(town)
    tab = town.coordinator.open_tab("/forms/{form}")
    tab.click("Retire the stamp")
    town.answer(form, "Tax", :no_need)
    wait(5s)
    tab.click("Retire it")
    expect tab.has_text(css("body"), "has changed since") and town.review(form).standing is :ready
    tab.click("Retire the stamp")
    tab.click("Retire it")
    expect town.review(form).standing is :retired
  })
}

test "a late retirement doesn't undo a stamp's being brought back, or the other way round" {
  play(() => {
    town = open_town()
    form = add_circle(town)
    retiring = Server.retiring.retire(town.seen(form))
    town.coordinator.send(retiring)
    bringing_back = Server.retiring.bring_back(town.seen(form), "Let's ask again.")
    town.coordinator.send(bringing_back)
    expect town.coordinator.send(retiring) fails e and e.code == "changed_elsewhere"
    town.retire(form)
    expect town.coordinator.send(bringing_back) fails e and e.code == "changed_elsewhere"
  })
}

test "a stamp that's under review can't be brought back" {
  play(() => {
    town = open_town()
    form = add_circle(town)
    expect town.coordinator.send(Server.retiring.bring_back(town.seen(form), "Why not")) fails e
      and e.message == "This stamp is already under review."
    expect town.review(form).history.size == 3
  })
}

test "when a reason races a retirement, just one of them is saved" {
  set_time_limit(2m)
  play(() => {
    town = open_town()
    form = add_circle(town)
    objecting = town.answering(form, "Tax", reason("Article 9"))
    retiring = Server.retiring.retire(town.seen(form))
    simulate(only: [], () => {
      are_saved = tasks.map_index(2, index => {
        reply = if index == 0 {
          town.clerk("Tax").post_call(objecting)
        } else {
          town.coordinator.post_call(retiring)
        }

        reply.status() == 200
      })

      expect are_saved[0] != are_saved[1]
      expect town.review(form).standing == if are_saved[0] { :objected } else { :retired }
    })
  })
}

test "a saved reason still stops a retirement after a crash or a disk's failure" {
  set_time_limit(2m)
  play(() => {
    town = open_town()
    form = add_circle(town)
    retiring = Server.retiring.retire(town.seen(form))
    objecting = town.answering(form, "Tax", reason("Article 9"))
    same_call = town.clerk("Tax").with_header("idempotency-key", "objection")
    _ = simulate(() => same_call.post_call(objecting))
    _ = same_call.send(objecting)
    kill()
    start([])
    expect town.coordinator.send(retiring) fails e and e.message == stopped_by_tax
    expect town.review(form).history.size == 4
  })
}

import tasks
import test_tabs { css }
import server/scenarios { kill, start, wait }
import ../share/answers { Standing }
import ../share/details { Details }
import ./forms
import ./history { Version }
import ./main { play }
import ./retiring { Tick }
import ./town { Town, open_town, reason, stops }

with scenarios

// A and C are ready, since no desk needs them, and so is B, which has a circle. Water is silent on
// D.
fn add_four_forms(town: Town) -> List<Text> {
  counts: List<(Str, Int?)> = [("A", 100), ("B", 250), ("C", none), ("D", 7)]
  ids = counts.map(((title, count)) => town.add_form(title, ["Tax", "Water"], count))
  for form in [ids[0], ids[2], ids[3]] { town.answer(form, "Tax", :no_need) }
  for form in [ids[0], ids[2]] { town.answer(form, "Water", :no_need) }
  town.refer(ids[1], "Tax", "Water")
  town.refer(ids[1], "Water", "Tax")
  ids
}

fn standings(town: Town, ids: [Text]) -> List<Standing> { ids.map(id => town.review(id).standing) }

test "a batch retires just the ticked stamps, each with the usual line" {
  play(() => {
    town = open_town()
    ids = add_four_forms(town)
    expect town.clerk("Tax").send(town.retiring_all(ids[..2])) fails e and e.kind is :forbidden
    expect town.coordinator.send(town.retiring_all(ids[..2])) == :saved(2)
    expect standings(town, ids) == [:retired, :retired, :ready, :waiting]
    for id in ids[..2] { expect town.lines(id)[3..] == ["Kondo retired the stamp"] }
  })
}

test "a refused batch names each form that stopped it, and retires none" {
  play(() => {
    town = open_town()
    ids = add_four_forms(town)
    (gone, kept) = (town.add_form("E", ["Tax"]), town.add_form("F", ["Tax"]))
    town.answer(kept, "Tax", :no_need)
    batch = town.retiring_all(ids + [gone, kept])
    town.edit_details(ids[0], Details { title: "A", yearly_count: 101 })
    town.answer(ids[1], "Tax", reason("Article 9"))
    town.retire(ids[2])
    town.coordinator.send(Server.forms.delete(town.seen(gone), "Listed twice"))
    expect stops(town.coordinator.send(batch)) == [
      "A: It has changed since it was ticked.",
      "B: Tax has given a reason: “Article 9”",
      "C: Its stamp has already been retired.",
      "D: It still needs an answer from Water.",
      "E: It has been deleted.",
    ]
    expect standings(town, ids + [kept]) == [:ready, :objected, :retired, :waiting, :ready]
  })
}

test "a batch is refused if it has over 1,000 forms, or one of them twice" {
  play(() => {
    town = open_town()
    ids = add_four_forms(town)
    expect town.coordinator.send(town.retiring_all([ids[0], ids[0]])) fails e and e.kind is :invalid
    ticks =
      List.filled_by(1_001, n => Tick { version: Version { id: "{n}", revision: 1 }, title: "" })
    expect town.coordinator.send(Server.retiring.retire_all(ticks)) fails e
      and e.message == "Nothing was saved. A batch can have up to 1,000 forms."
    expect stops(town.coordinator.send(Server.retiring.retire_all(ticks[1..]))).size == 1_000
    expect town.review(ids[0]).standing is :ready
  })
}

test "when a reason races a batch, either it's saved or every stamp goes" {
  set_time_limit(2m)
  play(() => {
    town = open_town()
    ids = add_four_forms(town)[..3]
    (objecting, batch) =
      (town.answering(ids[1], "Tax", reason("Article 9")), town.retiring_all(ids))
    simulate(only: [], () => {
      are_saved = tasks.map_index(2, index => {
        if index == 0 {
          return town.clerk("Tax").post_call(objecting).status() == 200
        }

        town.coordinator.send(batch) is :saved(_)
      })

      expect are_saved[0] != are_saved[1]
      expect standings(town, ids)
        == if are_saved[0] { [:ready, :objected, :ready] } else { [:retired, :retired, :retired] }
    })
  })
}

test "a crash or a disk's failure leaves all of a batch's stamps retired, or none" {
  set_time_limit(2m)
  play(() => {
    town = open_town()
    ids = add_four_forms(town)[..3]
    batch = town.retiring_all(ids)
    reply = simulate(() => town.coordinator.post_call(batch))
    kill()
    start([])
    found = ids.map(id => (town.review(id).standing, Int(town.lines(id).size)))
    is_saved = reply.end is :status(200) or found[0].0 is :retired
    expect found.all(it => it == if is_saved { (:retired, 4) } else { (:ready, 3) })
  })
}

test "a change since a form was ticked refuses the batch, and the rest can then go" with test_tabs {
  play(() => {
    town = open_town()
    ids = add_four_forms(town)

    // Under the filter, B leaves the list once it has a reason, and D joins it.
    (address, is_changed_back) = (each("/forms", "/forms?filter=standing:ready"), each(false, true))
    tab = town.coordinator.open_tab(address)
    if address == "/forms" {
      expect tab.is_disabled("Tick D") and tab.is_enabled("Tick A")
    }

    tab.click("Tick all the ready ones that match")
    tab.click("Retire the ticked stamps")
    expect tab.texts(css("dialog p, dialog li")) == [
      "Residents will no longer have to stamp 3 forms, with 350 handed in a year. That leaves out 1 form with no number.",
      "A 100 a year",
      "B 250 a year",
      "C",
    ]

    town.answer(ids[1], "Tax", reason("Article 9"))
    if is_changed_back { town.refer(ids[1], "Tax", "Water") }
    town.answer(ids[3], "Water", :no_need)
    wait(5s)
    tab.click("Retire them")
    why = if is_changed_back {
      "It has changed since it was ticked."
    } else {
      "Tax has given a reason: “Article 9”"
    }

    expect tab.texts(css(".refusal li")) == ["B: {why}"]
    expect not standings(town, ids).has(:retired)

    tab.click("Retire the ticked stamps")
    expect tab.texts(css("dialog li strong")) == ["A", "C"]
    tab.click("Retire them")
    expect tab.is_visible("2 forms retired.") and tab.is_visible("0 forms ticked")
    expect tab.count(css(".refusal")) == 0
    expect standings(town, ids).map(it => it is :retired) == [true, false, true, false]
  })
}

test "a coordinator ticks the ready forms that match on every page, or one at a time"
    with test_tabs {
  play(() => {
    town = open_town()
    ids = add_four_forms(town)
    permits = List.filled_by(12, n => town.add_form("Permit {n}", ["Housing"]))
    for form in permits[1..] { town.answer(form, "Housing", :no_need) }
    expect town.clerk("Tax").open_tab("/forms").count(css("tbody input, .tick-bar")) == 0

    tab = town.coordinator.open_tab("/forms?page_size=10")
    expect tab.is_disabled("Retire the ticked stamps")
    tab.click("Tick A")
    tab.click("Untick all")
    tab.click("Tick B")
    tab.type("Search", "permit")
    wait(1s)
    expect tab.count(css("tbody a")) == 10
    tab.click("Tick all the ready ones that match")
    tab.click("Tick Permit 1")
    expect tab.is_visible("11 forms ticked")
    tab.click("Retire the ticked stamps")
    tab.click("Retire them")
    expect (ids + permits).filter(id => town.review(id).standing is :retired)
      == [ids[1]] + permits[2..]
  })
}

import tasks
import test_tabs { BrowserTab, css }
import server/scenarios { kill, start, wait }
import ../share/details { Details }
import ./account { signed_in }
import ./forms
import ./main { play }
import ./retiring
import ./town { Town, open_town, pasted, reason, stops }

with scenarios

fn add_forms(town: Town, titles: [Str], desks: [Str]) -> List<Text> {
  titles.map(title => town.add_form(title, desks))
}

fn tax_answers(town: Town, ids: [Text]) -> List<Answer> {
  ids.filter_map(id => town.answer_of(id, "Tax"))
}

test "a batch leaves the lines that single answers would, and none where nothing changes" {
  play(() => {
    town = open_town()
    ids = add_forms(town, ["A", "B", "C"], ["Tax"])
    town.refer(ids[0], "Tax", "Water")
    town.answer(ids[1], "Tax", reason("Article 9"))
    before = ids.map(id => town.lines(id))
    batch = town.answering_all(ids, "Tax", :because_of(town.id("Water")))
    for outsider in [town.clerk("Water"), copy town.coordinator, signed_in("admin")] {
      expect outsider.send(batch) fails e and e.kind is :forbidden
    }

    expect town.clerk("Tax").send(batch) == :saved(2)
    gained: List<Text> = [
      "Tanaka answered that Tax needs it only because Water does",
      "Tanaka brought in Water, by naming it",
    ]
    expect ids.map(id => town.lines(id)) == [before[0], before[1] + gained, before[2] + gained]
    expect ids.all(id => town.answer_of(id, "Water") is some(:unanswered))

    expect town.clerk("Tax").send(town.answering_all(ids[1..], "Tax", :unanswered)) == :saved(2)
    expect tax_answers(town, ids) == [:because_of(town.id("Water")), :unanswered, :unanswered]
  })
}

fn retitle(town: Town, form: Str, title: Str) {
  town.edit_details(form, Details { title, note: "Once {title}" })
}

test "a refused batch names each form that stopped it, even if the change was undone" {
  play(() => {
    town = open_town()
    (kondo, is_undone) = (copy town.coordinator, each(false, true))
    ids = add_forms(town, ["A", "B", "C", "D", "E", "F"], ["Tax", "Water"])
    for desk in ["Tax", "Water"] { town.answer(ids[1], desk, :no_need) }
    batch = town.answering_all(ids, "Tax", reason("Article 9"))

    town.answer(ids[0], "Water", :no_need)
    town.retire(ids[1])
    kondo.send(Server.forms.delete(town.seen(ids[2]), "Listed twice"))
    retitle(town, ids[3], "G")
    kondo.send(Server.forms.remove_desk(ids[4], town.id("Tax"), "A mistake"))
    town.answer(ids[5], "Tax", :no_need)
    if is_undone {
      kondo.send(Server.retiring.bring_back(town.seen(ids[1]), "Too soon"))
      retitle(town, ids[3], "D")
      kondo.send(Server.forms.add_desk(ids[4], town.id("Tax")))
      town.answer(ids[5], "Tax", :unanswered)
    }

    expected: List<Text> = if is_undone {
      [
        "B: Its stamp was retired, and brought back.",
        "C: It has been deleted.",
        "D: It was retitled, and changed back.",
        "E: Tax was taken off it, and put back.",
      ]
    } else {
      [
        "B: Its stamp has been retired.",
        "C: It has been deleted.",
        "D: It has been retitled “G”.",
        "E: Tax has been taken off it.",
        "F: The answer of Tax on it has changed.",
      ]
    }

    expect stops(town.clerk("Tax").send(batch)) == expected
    expect town.answer_of(ids[0], "Tax") is some(:unanswered)
  })
}

test "no other change stops a batch, and nor does one from before the tick" {
  play(() => {
    town = open_town()
    form = town.add_form("A", ["Housing", "Tax", "Water"])
    retitle(town, form, "B")
    batch = town.answering_all([form], "Tax", :no_need)
    town.edit_details(form, Details { title: "B", note: "changed the title" })
    town.coordinator.send(Server.forms.remove_desk(form, town.id("Housing"), "A mistake"))
    town.answer(form, "Water", reason("retired the stamp"))
    town.rename("Tax", "Revenue")
    expect town.clerk("Tax").send(batch) == :saved(1)
  })
}

test "after a restart, a retitling among other edits stops a batch, and typed words don't" {
  play(() => {
    town = open_town()
    [refund, lease] = add_forms(town, ["Refund", "Lease"], ["Tax", "Water"]) else panic("two forms")
    batch = town.answering_all([refund, lease], "Tax", :no_need)
    town.edit_details(refund, Details { title: "Rebate", note: "Blue paper" })
    town.edit_details(refund, Details { title: "Refund", note: "Blue paper", yearly_count: 5 })
    town.coordinator.send(Server.forms.remove_desk(lease, town.id("Water"), "retired the stamp"))
    paste = pasted(["Form|Desk|Note", "Lease|Water|changed the title"])
    expect town.coordinator.send(town.importing(paste)) == :saved(1)

    kill()
    start([])
    expect stops(town.clerk("Tax").send(batch)) == ["Refund: It was retitled, and changed back."]
    expect town.lines(refund).last()
      == "Kondo changed the title from “Rebate” to “Refund” and the number a year"
  })
}

test "a batch is refused whole for an answer that a single form wouldn't take" {
  play(() => {
    town = open_town()
    ids = add_forms(town, ["A", "B"], ["Tax"])
    for answer in [reason("\u{200b}"), :because_of(town.id("Tax")), :because_of("nowhere")] {
      expect town.clerk("Tax").send(town.answering_all(ids, "Tax", answer)) fails e
        and e.kind is :invalid | :not_found
    }

    expect town.clerk("Tax").send(town.answering_all(ids + ids, "Tax", :no_need)) fails e
      and e.kind is :invalid
    tick = Tick { version: town.review(ids[0]).version, title: "A", answer: :unanswered }
    too_many = Server.batch_answering.save(town.id("Tax"), List.filled(1_001, tick), :no_need)
    expect town.clerk("Tax").send(too_many) fails e and e.message.ends_with("up to 1,000 forms.")
    expect ids.all(id => town.lines(id).size == 1)
  })
}

test "when two colleagues' batches overlap, just one is saved, and another desk's is too" {
  set_time_limit(2m)
  play(() => {
    town = open_town()
    ids = add_forms(town, ["A", "B", "C"], ["Tax", "Water"])
    senders = [town.clerk("Tax"), town.seat("Tax", "Toda"), town.clerk("Water")]
    sent = [
      town.answering_all(ids[..2], "Tax", :no_need),
      town.answering_all(ids[1..], "Tax", reason("Article 9")),
      town.answering_all(ids, "Water", :no_need),
    ]
    simulate(only: [], () => {
      are_saved = tasks.map_index(3, index => senders[index].send(sent[index]) is :saved(_))
      expect are_saved[0] != are_saved[1] and are_saved[2]
      expect tax_answers(town, ids)
        == if are_saved[0] {
          [:no_need, :no_need, :unanswered]
        } else {
          [:unanswered, reason("Article 9"), reason("Article 9")]
        }
    })
  })
}

test "a crash or a disk's failure leaves all of a batch's answers saved, or none" {
  set_time_limit(2m)
  play(() => {
    town = open_town()
    ids = add_forms(town, ["A", "B", "C"], ["Tax"])
    (clerk, batch) = (town.clerk("Tax"), town.answering_all(ids, "Tax", :no_need))
    reply = simulate(() => clerk.post_call(batch))
    kill()
    start([])
    found = ids.map(id => (town.review(id).standing, Int(town.lines(id).size)))
    is_saved = reply.end is :status(200) or found[0].0 is :ready
    expect found.all(it => it == if is_saved { (:ready, 2) } else { (:waiting, 1) })
  })
}

fn open_tax_desk(town: Town) -> BrowserTab { town.clerk("Tax").open_tab("/desks/{town.id("Tax")}") }

const confirmation = "dialog form > p, dialog li strong:not(.ground), dialog li p"

test "the confirmation quotes each reason that would go, and the count leaves out the unchanged"
    with test_tabs {
  play(() => {
    town = open_town()
    ids = add_forms(town, ["A", "B", "C"], ["Tax"])
    town.refer(ids[0], "Tax", "Water")
    town.answer(ids[1], "Tax", reason("Article 9"))
    for outsider in [town.clerk("Water"), copy town.coordinator] {
      seen = outsider.open_tab("/desks/{town.id("Tax")}")
      expect seen.count(css("tbody a")) == 3 and seen.count(css("tbody input, .answer-form")) == 0
    }

    tab = open_tax_desk(town)
    expect tab.is_disabled("Answer the ticked forms")
    for title in ["A", "B", "C"] { tab.click("Tick {title}") }
    tab.click("Only because another desk does")
    tab.type("Which desk?", "Water")
    tab.click("Answer the ticked forms")
    expect tab.texts(css(confirmation)) == [
      "Tax needs the stamp only because Water does, which will be asked too wherever it isn't yet.",
      "B",
      "This reason would be replaced:",
      "National law: Article 9",
      "A",
      "Already has this answer.",
      "C",
    ]
    tab.click("Save for 3 forms")
    expect tab.is_visible("2 forms changed.") and tab.is_visible("0 forms ticked")
    expect tax_answers(town, ids).all(it => it == :because_of(town.id("Water")))
  })
}

test "when a rule is repealed, a search finds the forms that rested on it" with test_tabs {
  play(() => {
    town = open_town()
    ids = List.filled_by(30, n => town.add_form("Permit {n}", ["Tax"]))
    other = town.add_form("Direct debit", ["Tax"])
    town.answer(other, "Tax", reason("The bank asks"))
    tab = open_tax_desk(town)
    tab.visit("/desks/{town.id("Tax")}?filter=duty.kind:unanswered")
    tab.click("Tick all that match")
    tab.click("We have a reason of our own")
    tab.type("What does it rest on?", "National law")
    tab.type("Your reason", "Accounting rule 42")
    tab.click("Answer the ticked forms")
    tab.click("Save for 30 forms")
    expect tax_answers(town, ids) == List.filled(30, reason("Accounting rule 42"))

    tab.visit("/desks/{town.id("Tax")}")
    tab.type("Search", "rule 42")
    wait(1s)
    tab.click("Tick all that match")
    tab.click("We have no need of it")
    tab.click("Answer the ticked forms")
    expect tab.count(css("dialog li p", text: "National law: Accounting rule 42")) == 30
    tab.click("Save for 30 forms")
    expect tab.is_visible("30 forms changed.")
    for id in ids {
      expect town.lines(id)[2..] == ["Tanaka answered that Tax has no need of the stamp"]
    }

    expect tax_answers(town, ids + [other])
      == List.filled(30, Answer.no_need) + [reason("The bank asks")]
  })
}

test "the forms that stop a batch lose their ticks, and the rest can be sent again" with test_tabs {
  play(() => {
    town = open_town()
    ids = add_forms(town, ["A", "B", "C"], ["Tax", "Water"])
    (colleague, tab) = (town.seat("Tax", "Toda"), open_tax_desk(town))
    for title in ["A", "B", "C"] { tab.click("Tick {title}") }
    town.answer(ids[0], "Water", :no_need)
    _ = colleague.send(town.answering(ids[1], "Tax", reason("Article 9")))
    retitle(town, ids[2], "D")
    wait(5s)
    tab.click("We have no need of it")
    tab.click("Answer the ticked forms")
    tab.click("Save for 3 forms")
    expect tab.texts(css(".refusal li"))
      == ["B: The answer of Tax on it has changed.", "C: It has been retitled “D”."]
    expect tax_answers(town, ids) == [:unanswered, reason("Article 9"), :unanswered]
    expect ["A", "B", "D"].map(title => tab.is_checked("Tick {title}")) == [true, false, false]

    tab.click("Answer the ticked forms")
    tab.click("Save for 1 form")
    expect tab.is_visible("1 form changed.")
    expect tax_answers(town, ids) == [:no_need, reason("Article 9"), :unanswered]
  })
}

test "a form that has left the list still stops the batch, and a typed reason stays"
    with test_tabs {
  play(() => {
    town = open_town()
    ids = add_forms(town, ["A", "B"], ["Tax"])
    town.answer(ids[1], "Tax", :no_need)
    tab = open_tax_desk(town)
    tab.click("Tick all that match")
    tab.click("We have a reason of our own")
    tab.type("What does it rest on?", "National law")
    tab.type("Your reason", "Article 9")
    town.retire(ids[1])
    wait(5s)
    tab.click("Answer the ticked forms")
    tab.click("Save for 2 forms")
    expect tab.texts(css(".refusal li")) == ["B: Its stamp has been retired."]
    expect tab.value("Your reason") == "Article 9"

    // A reply that's lost doesn't turn a saved batch into a refused one.
    tab.click("Answer the ticked forms")
    tab.set_network(:lost_reply(1))
    tab.click("Save for 1 form")
    expect test_tabs.becomes_true(10s, () => tab.is_visible("1 form changed."))
    expect not tab.is_checked("We have a reason of our own") and tab.count(css("#notices *")) == 0

    tab.click("Tick A")
    tab.click("Take back our answers")
    tab.click("Answer the ticked forms")
    expect tab.texts(css(confirmation)) == [
      "Tax takes its answers back.",
      "A",
      "This reason would be taken back:",
      "National law: Article 9",
    ]
    tab.click("Save for 1 form")
    expect tax_answers(town, ids) == [:unanswered, :no_need] and town.lines(ids[0]).size == 3
  })
}

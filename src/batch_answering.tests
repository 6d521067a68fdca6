import tasks
import server/scenarios { kill, start }
import ../share/details { Details }
import ./account { signed_in }
import ./forms
import ./main { play }
import ./retiring
import ./town { Town, open_town, reason, stops }

with scenarios

fn add_forms(town: Town, titles: [Str], desks: [Str]) -> List<Text> {
  titles.map(title => town.add_form(title, desks))
}

fn tax_answers(town: Town, ids: [Text]) -> List<Answer> {
  ids.filter_map(id => town.answer_of(id, "Tax"))
}

test "a batch leaves the lines that single answers would, and none where nothing changes" {
  play(() => {
    town = open_town()
    ids = add_forms(town, ["A", "B", "C"], ["Tax"])
    town.refer(ids[0], "Tax", "Water")
    town.answer(ids[1], "Tax", reason("Article 9"))
    before = ids.map(id => town.lines(id))
    batch = town.answering_all(ids, "Tax", :because_of(town.id("Water")))
    for outsider in [town.clerk("Water"), copy town.coordinator, signed_in("admin")] {
      expect outsider.send(batch) fails e and e.kind is :forbidden
    }

    expect town.clerk("Tax").send(batch) == :saved(2)
    gained: List<Text> = [
      "Tanaka answered that Tax needs it only because Water does",
      "Tanaka brought in Water, by naming it",
    ]
    expect ids.map(id => town.lines(id)) == [before[0], before[1] + gained, before[2] + gained]
    expect ids.all(id => town.answer_of(id, "Water") is some(:unanswered))

    expect town.clerk("Tax").send(town.answering_all(ids[1..], "Tax", :unanswered)) == :saved(2)
    expect tax_answers(town, ids) == [:because_of(town.id("Water")), :unanswered, :unanswered]
  })
}

fn retitle(town: Town, form: Str, title: Str) {
  town.edit_details(form, Details { title, note: "Once {title}" })
}

test "a refused batch names each form that stopped it, even if the change was undone" {
  play(() => {
    town = open_town()
    (kondo, is_undone) = (copy town.coordinator, each(false, true))
    ids = add_forms(town, ["A", "B", "C", "D", "E", "F"], ["Tax", "Water"])
    for desk in ["Tax", "Water"] { town.answer(ids[1], desk, :no_need) }
    batch = town.answering_all(ids, "Tax", reason("Article 9"))

    town.answer(ids[0], "Water", :no_need)
    town.retire(ids[1])
    kondo.send(Server.forms.delete(town.seen(ids[2]), "Listed twice"))
    retitle(town, ids[3], "G")
    kondo.send(Server.forms.remove_desk(ids[4], town.id("Tax"), "A mistake"))
    town.answer(ids[5], "Tax", :no_need)
    if is_undone {
      kondo.send(Server.retiring.bring_back(town.seen(ids[1]), "Too soon"))
      retitle(town, ids[3], "D")
      kondo.send(Server.forms.add_desk(ids[4], town.id("Tax")))
      town.answer(ids[5], "Tax", :unanswered)
    }

    expected: List<Text> = if is_undone {
      [
        "B: Its stamp was retired, and brought back.",
        "C: It has been deleted.",
        "D: It was retitled, and changed back.",
        "E: Tax was taken off it, and put back.",
      ]
    } else {
      [
        "B: Its stamp has been retired.",
        "C: It has been deleted.",
        "D: It has been retitled “G”.",
        "E: Tax has been taken off it.",
        "F: The answer of Tax on it has changed.",
      ]
    }

    expect stops(town.clerk("Tax").send(batch)) == expected
    expect town.answer_of(ids[0], "Tax") is some(:unanswered)
  })
}

test "no other change stops a batch, and nor does one from before the tick" {
  play(() => {
    town = open_town()
    form = town.add_form("A", ["Housing", "Tax", "Water"])
    retitle(town, form, "B")
    batch = town.answering_all([form], "Tax", :no_need)
    town.edit_details(form, Details { title: "B", note: "changed the title" })
    town.coordinator.send(Server.forms.remove_desk(form, town.id("Housing"), "A mistake"))
    town.answer(form, "Water", reason("retired the stamp"))
    town.rename("Tax", "Revenue")
    expect town.clerk("Tax").send(batch) == :saved(1)
  })
}

test "a batch is refused whole for an answer that a single form wouldn't take" {
  play(() => {
    town = open_town()
    ids = add_forms(town, ["A", "B"], ["Tax"])
    for answer in [reason("\u{200b}"), :because_of(town.id("Tax")), :because_of("nowhere")] {
      expect town.clerk("Tax").send(town.answering_all(ids, "Tax", answer)) fails e
        and e.kind is :invalid | :not_found
    }

    expect town.clerk("Tax").send(town.answering_all(ids + ids, "Tax", :no_need)) fails e
      and e.kind is :invalid
    tick = Tick { version: town.review(ids[0]).version, title: "A", answer: :unanswered }
    too_many = Server.batch_answering.save(town.id("Tax"), List.filled(1_001, tick), :no_need)
    expect town.clerk("Tax").send(too_many) fails e and e.message.ends_with("up to 1,000 forms.")
    expect ids.all(id => town.lines(id).size == 1)
  })
}

test "when two colleagues' batches overlap, just one is saved, and another desk's is too" {
  set_time_limit(2m)
  play(() => {
    town = open_town()
    ids = add_forms(town, ["A", "B", "C"], ["Tax", "Water"])
    senders = [town.clerk("Tax"), town.seat("Tax", "Toda"), town.clerk("Water")]
    sent = [
      town.answering_all(ids[..2], "Tax", :no_need),
      town.answering_all(ids[1..], "Tax", reason("Article 9")),
      town.answering_all(ids, "Water", :no_need),
    ]
    simulate(only: [], () => {
      are_saved = tasks.map_index(3, index => senders[index].send(sent[index]) is :saved(_))
      expect are_saved[0] != are_saved[1] and are_saved[2]
      expect tax_answers(town, ids)
        == if are_saved[0] {
          [:no_need, :no_need, :unanswered]
        } else {
          [:unanswered, reason("Article 9"), reason("Article 9")]
        }
    })
  })
}

test "a crash or a disk's failure leaves all of a batch's answers saved, or none" {
  set_time_limit(2m)
  play(() => {
    town = open_town()
    ids = add_forms(town, ["A", "B", "C"], ["Tax"])
    (clerk, batch) = (town.clerk("Tax"), town.answering_all(ids, "Tax", :no_need))
    reply = simulate(() => clerk.post_call(batch))
    kill()
    start([])
    found = ids.map(id => (town.review(id).standing, Int(town.lines(id).size)))
    is_saved = reply.end is :status(200) or found[0].0 is :ready
    expect found.all(it => it == if is_saved { (:ready, 2) } else { (:waiting, 1) })
  })
}

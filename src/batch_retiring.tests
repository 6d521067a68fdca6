import tasks
import server/scenarios { kill, start }
import ../share/answers { Standing }
import ../share/details { Details }
import ./forms
import ./history { Version }
import ./main { play }
import ./retiring { Tick }
import ./town { Town, open_town, reason, stops }

with scenarios

// A and C are ready, since no desk needs them, and so is B, which has a circle. Water is silent on
// D.
fn add_four_forms(town: Town) -> List<Text> {
  counts: List<(Str, Int?)> = [("A", 100), ("B", 250), ("C", none), ("D", 7)]
  ids = counts.map(((title, count)) => town.add_form(title, ["Tax", "Water"], count))
  for form in [ids[0], ids[2], ids[3]] { town.answer(form, "Tax", :no_need) }
  for form in [ids[0], ids[2]] { town.answer(form, "Water", :no_need) }
  town.refer(ids[1], "Tax", "Water")
  town.refer(ids[1], "Water", "Tax")
  ids
}

fn standings(town: Town, ids: [Text]) -> List<Standing> { ids.map(id => town.review(id).standing) }

test "a batch retires just the ticked stamps, each with the usual line" {
  play(() => {
    town = open_town()
    ids = add_four_forms(town)
    expect town.clerk("Tax").send(town.retiring_all(ids[..2])) fails e and e.kind is :forbidden
    expect town.coordinator.send(town.retiring_all(ids[..2])) == :saved(2)
    expect standings(town, ids) == [:retired, :retired, :ready, :waiting]
    for id in ids[..2] { expect town.lines(id)[3..] == ["Kondo retired the stamp"] }
  })
}

test "a refused batch names each form that stopped it, and retires none" {
  play(() => {
    town = open_town()
    ids = add_four_forms(town)
    (gone, kept) = (town.add_form("E", ["Tax"]), town.add_form("F", ["Tax"]))
    town.answer(kept, "Tax", :no_need)
    batch = town.retiring_all(ids + [gone, kept])
    town.edit_details(ids[0], Details { title: "A", yearly_count: 101 })
    town.answer(ids[1], "Tax", reason("Article 9"))
    town.retire(ids[2])
    town.coordinator.send(Server.forms.delete(town.seen(gone), "Listed twice"))
    expect stops(town.coordinator.send(batch)) == [
      "A: It has changed since it was ticked.",
      "B: Tax has given a reason: “Article 9”",
      "C: Its stamp has already been retired.",
      "D: It still needs an answer from Water.",
      "E: It has been deleted.",
    ]
    expect standings(town, ids + [kept]) == [:ready, :objected, :retired, :waiting, :ready]
  })
}

test "a batch is refused if it has over 1,000 forms, or one of them twice" {
  play(() => {
    town = open_town()
    ids = add_four_forms(town)
    expect town.coordinator.send(town.retiring_all([ids[0], ids[0]])) fails e and e.kind is :invalid
    ticks =
      List.filled_by(1_001, n => Tick { version: Version { id: "{n}", revision: 1 }, title: "" })
    expect town.coordinator.send(Server.retiring.retire_all(ticks)) fails e
      and e.message == "Nothing was saved. A batch can have up to 1,000 forms."
    expect stops(town.coordinator.send(Server.retiring.retire_all(ticks[1..]))).size == 1_000
    expect town.review(ids[0]).standing is :ready
  })
}

test "when a reason races a batch, either it's saved or every stamp goes" {
  set_time_limit(2m)
  play(() => {
    town = open_town()
    ids = add_four_forms(town)[..3]
    (objecting, batch) =
      (town.answering(ids[1], "Tax", reason("Article 9")), town.retiring_all(ids))
    simulate(only: [], () => {
      are_saved = tasks.map_index(2, index => {
        if index == 0 {
          return town.clerk("Tax").post_call(objecting).status() == 200
        }

        town.coordinator.send(batch) is :saved(_)
      })

      expect are_saved[0] != are_saved[1]
      expect standings(town, ids)
        == if are_saved[0] { [:ready, :objected, :ready] } else { [:retired, :retired, :retired] }
    })
  })
}

test "a crash or a disk's failure leaves all of a batch's stamps retired, or none" {
  set_time_limit(2m)
  play(() => {
    town = open_town()
    ids = add_four_forms(town)[..3]
    batch = town.retiring_all(ids)
    reply = simulate(() => town.coordinator.post_call(batch))
    kill()
    start([])
    found = ids.map(id => (town.review(id).standing, Int(town.lines(id).size)))
    is_saved = reply.end is :status(200) or found[0].0 is :retired
    expect found.all(it => it == if is_saved { (:retired, 4) } else { (:ready, 3) })
  })
}

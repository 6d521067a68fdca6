import calls { Seen }
import tasks
import test_tabs { css }
import server/scenarios { TestClient }
import ./account { signed_in }
import ./desks { Desk }
import ./main { play }
import ./people { id_of, invited }
import ./workload

with scenarios

fn own_desks(clerk: TestClient) -> List<Text> {
  clerk.send(Server.workload.tallies()).filter(tally => tally.is_mine).map(tally => tally.desk)
}

test "a coordinator seats a clerk at a desk, and later takes the seat away" with test_tabs {
  play(() => {
    (admin, (ann, _)) = (signed_in("admin"), invited("ann"))
    (tax, _) = (admin.send(Server.desks.add("Tax")), admin.send(Server.desks.add("Water")))
    tab = admin.open_tab("/desks/{tax}")
    tab.type("Someone to seat", "ann (ann@example.com)")
    tab.click("Seat")
    expect tab.texts(css(".clerks strong")) == ["ann"] and tab.is_visible("Seated by Admin")
    expect own_desks(ann) == ["Tax"]

    tab.click("Unseat ann")
    expect own_desks(ann).is_empty()
  })
}

test "nobody seats themselves, and a clerk changes no seats" with test_tabs {
  play(() => {
    (admin, (ann, ann_id), (_, bo_id)) = (signed_in("admin"), invited("ann"), invited("bo"))
    tax = admin.send(Server.desks.add("Tax"))
    expect admin.send(Server.seats.give(tax, id_of(admin, "admin"))) fails e
      and e.message == "You can't seat yourself. Ask another coordinator to."
    expect admin.send(Server.seats.give(tax, "nobody")) fails e and e.kind is :not_found

    admin.send(Server.seats.give(tax, bo_id))
    tab = ann.open_tab("/desks/{tax}")
    expect not tab.is_visible("Seat") and not tab.is_visible("Unseat bo")
    expect ann.send(Server.seats.give(tax, ann_id)) fails e and e.kind is :forbidden
    expect ann.send(Server.seats.take_away(tax, bo_id)) fails e and e.kind is :forbidden
  })
}

test "a seat goes when its clerk is uninvited or disabled, or its desk is deleted" {
  play(() => {
    admin = signed_in("admin")
    admin.send(Server.people.invite("ann", "ann@example.com", :clerk))
    (tax, ann_id) = (admin.send(Server.desks.add("Tax")), id_of(admin, "ann"))
    admin.send(Server.seats.give(tax, ann_id))
    admin.send(
      each(
        Server.people.withdraw(ann_id),
        Server.people.set_disabled(ann_id, true),
        Server.desks.delete(Seen.of(Desk { id: tax, name: "Tax" })),
      )
    )
    expect admin.send(Server.seats.at_desk(tax)).is_empty()
  })
}

test "someone who is disabled can't be seated until they're enabled" {
  play(() => {
    (admin, (_, ann_id)) = (signed_in("admin"), invited("ann"))
    tax = admin.send(Server.desks.add("Tax"))
    admin.send(Server.people.set_disabled(ann_id, true))
    expect admin.send(Server.seats.give(tax, ann_id)) fails e
      and e.message == "That person's account is disabled."
    expect not admin.send(Server.workload.tallies())[0].has_clerks

    admin.send(Server.people.set_disabled(ann_id, false))
    admin.send(Server.seats.give(tax, ann_id))
    expect own_desks(signed_in("ann")) == ["Tax"]
  })
}

test "when a seat is given as its clerk is disabled, they end up without it" {
  set_time_limit(2m)
  play(() => {
    (admin, (_, ann_id), (bo, _)) =
      (signed_in("admin"), invited("ann"), invited("bo", :coordinator))
    tax = admin.send(Server.desks.add("Tax"))
    simulate(only: [], () => {
      _ = tasks.map_index(2, index => {
        if index == 0 { return admin.send(Server.people.set_disabled(ann_id, true)) }
        bo.send(Server.seats.give(tax, ann_id)) catch e {
          expect e.message == "That person's account is disabled."
        }
      })

      expect admin.send(Server.seats.at_desk(tax)).is_empty()
    })
  })
}

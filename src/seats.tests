import calls { Seen }
import tasks
import test_tabs { css, role }
import server/scenarios { TestClient, wait }
import ./account { signed_in }
import ./desk_history
import ./desks { Desk }
import ./main { play }
import ./people { id_of, invited }
import ./town { open_town }
import ./workload

with scenarios

fn own_desks(clerk: TestClient) -> List<Text> {
  clerk.send(Server.workload.tallies()).filter(tally => tally.is_mine).map(tally => tally.desk)
}

fn lines_at(reader: TestClient, desk_id: Str) -> List<Text> {
  reader.send(Server.desk_history.of_desk(desk_id)).map(line => "{line.author} {line.words}")
}

test "a coordinator seats a clerk at a desk, and later takes the seat away" with test_tabs {
  play(() => {
    (admin, (ann, _)) = (signed_in("admin"), invited("ann"))
    (tax, _) = (admin.send(Server.desks.add("Tax")), admin.send(Server.desks.add("Water")))
    tab = admin.open_tab("/desks/{tax}")
    tab.type("Someone to seat", "ann (ann@example.com)")
    tab.click("Seat")
    expect tab.texts(css(".clerks strong")) == ["ann"] and tab.is_visible("Seated by Admin")
    expect own_desks(ann) == ["Tax"]

    tab.click("Unseat ann")
    expect own_desks(ann).is_empty()
  })
}

test "a desk's page shows anyone each seat that was given or lost there, newest first"
    with test_tabs {
  play(() => {
    town = open_town()
    (kondo, (_, ann_id)) = (copy town.coordinator, invited("Ann"))
    desk = kondo.send(Server.desks.add("Welfare"))
    tab = town.clerk("Water").open_tab("/desks/{desk}")
    expect tab.texts(css(".history p")) == ["None have been recorded."]

    for _ in 0..2 { kondo.send(Server.seats.give(desk, ann_id)) }
    wait(2h)
    for _ in 0..2 { kondo.send(Server.seats.take_away(desk, ann_id)) }
    wait(5m)
    expect tab.texts(css(".history p, .history time"))
      == ["Kondo unseated Ann", "5 minutes ago", "Kondo seated Ann", "2 hours ago"]
  })
}

test "nobody seats themselves, and a clerk changes no seats" with test_tabs {
  play(() => {
    (admin, (ann, ann_id), (_, bo_id)) = (signed_in("admin"), invited("ann"), invited("bo"))
    tax = admin.send(Server.desks.add("Tax"))
    expect admin.send(Server.seats.give(tax, id_of(admin, "admin"))) fails e
      and e.message == "You can't seat yourself. Ask another coordinator to."
    expect admin.send(Server.seats.give(tax, "nobody")) fails e and e.kind is :not_found

    admin.send(Server.seats.give(tax, bo_id))
    tab = ann.open_tab("/desks/{tax}")
    expect not tab.is_visible(role(:button, "Seat")) and not tab.is_visible("Unseat bo")
    expect ann.send(Server.seats.give(tax, ann_id)) fails e and e.kind is :forbidden
    expect ann.send(Server.seats.take_away(tax, bo_id)) fails e and e.kind is :forbidden
    expect lines_at(ann, tax) == ["Admin seated bo"]
  })
}

test "a seat goes when its clerk is uninvited or disabled, or its desk is deleted" {
  play(() => {
    admin = signed_in("admin")
    admin.send(Server.people.invite("ann", "ann@example.com", :clerk))
    (tax, ann_id) = (admin.send(Server.desks.add("Tax")), id_of(admin, "ann"))
    admin.send(Server.seats.give(tax, ann_id))
    admin.send(
      each(
        Server.people.withdraw(ann_id),
        Server.people.set_disabled(ann_id, true),
        Server.desks.delete(Seen.of(Desk { id: tax, name: "Tax" })),
      )
    )
    expect admin.send(Server.seats.at_desk(tax)).is_empty()
    expect lines_at(admin, tax) == ["Admin unseated ann", "Admin seated ann"]
  })
}

test "someone who is disabled can't be seated until they're enabled" {
  play(() => {
    (admin, (_, ann_id)) = (signed_in("admin"), invited("ann"))
    tax = admin.send(Server.desks.add("Tax"))
    admin.send(Server.people.set_disabled(ann_id, true))
    expect admin.send(Server.seats.give(tax, ann_id)) fails e
      and e.message == "That person's account is disabled."
    expect not admin.send(Server.workload.tallies())[0].has_clerks

    admin.send(Server.people.set_disabled(ann_id, false))
    admin.send(Server.seats.give(tax, ann_id))
    expect own_desks(signed_in("ann")) == ["Tax"]
  })
}

test "enabling an account that's already enabled, as from an older screen, leaves its seats" {
  play(() => {
    town = open_town()
    town.coordinator.send(Server.people.set_disabled(id_of(town.coordinator, "Tanaka"), false))
    expect own_desks(town.clerk("Tax")) == ["Tax"]
  })
}

test "when a seat is given as its clerk is disabled, they end up without it" {
  set_time_limit(2m)
  play(() => {
    (admin, (_, ann_id), (bo, _)) =
      (signed_in("admin"), invited("ann"), invited("bo", :coordinator))
    tax = admin.send(Server.desks.add("Tax"))
    simulate(only: [], () => {
      were_given = tasks.map_index(2, index => {
        if index == 0 {
          admin.send(Server.people.set_disabled(ann_id, true))
          return false
        }

        bo.send(Server.seats.give(tax, ann_id)) catch e {
          expect e.message == "That person's account is disabled."
          return false
        }

        true
      })

      expect admin.send(Server.seats.at_desk(tax)).is_empty()
      expected: List<Text> = if were_given[1] {
        ["Admin unseated ann", "bo seated ann"]
      } else {
        []
      }

      expect lines_at(admin, tax) == expected
    })
  })
}

test "disabling an account leaves a line at each of its desks, and enabling it leaves none" {
  play(() => {
    (admin, (kondo, _), (_, ann_id)) =
      (signed_in("admin"), invited("Kondo", :coordinator), invited("Ann"))
    desk_ids = ["Tax", "Welfare"].map(name => kondo.send(Server.desks.add(name)))
    for desk in desk_ids { kondo.send(Server.seats.give(desk, ann_id)) }
    for is_disabled in [true, true, false] {
      admin.send(Server.people.set_disabled(ann_id, is_disabled))
      for desk in desk_ids {
        expect lines_at(kondo, desk) == ["Admin unseated Ann", "Kondo seated Ann"]
      }
    }
  })
}

test "a line keeps its name when the invitation is withdrawn" {
  play(() => {
    (kondo, _) = invited("Kondo", :coordinator)
    tax = kondo.send(Server.desks.add("Tax"))
    kondo.send(Server.people.invite("Ann", "ann@example.com", :clerk))
    ann_id = id_of(kondo, "ann")
    kondo.send(Server.seats.give(tax, ann_id))
    if each(false, true) {
      expect kondo.send(Server.people.invite("Amy", "ann@example.com", :clerk)) fails e
        and e.kind is :invalid
    }

    kondo.send(Server.people.withdraw(ann_id))
    expect lines_at(kondo, tax) == ["Kondo unseated Ann", "Kondo seated Ann"]
  })
}

test "a coordinator can't seat themselves, nor a clerk a colleague, and neither adds a line" {
  play(() => {
    town = open_town()
    (kondo, tax) = (copy town.coordinator, town.id("Tax"))
    (caller, name) = each((copy kondo, "Kondo"), (town.clerk("Tax"), "Wada"))
    expect caller.send(Server.seats.give(tax, id_of(kondo, name))) fails e and e.kind is :forbidden
    expect lines_at(kondo, tax) == ["Kondo seated Tanaka"]
  })
}

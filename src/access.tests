import calls { Edit, Seen }
import server/access_test { Customer }
import server/request_search
import server/scenarios { TestClient, anonymous }
import server/two_worlds
import ../share/answers { Answer }
import ../share/details { Details }
import ./account { signed_in }
import ./answering
import ./desks
import ./forms
import ./main { play }
import ./people { id_of, invited }
import ./retiring
import ./seats
import ./town { Town, reason }

// The whole town hall works on the same forms, so this only keeps the roles apart. It finds each
// export by itself.
test "each route refuses those who may not use it" with scenarios {
  set_time_limit(5m)
  access_test.run(play, set_up_users, [:shared("/*")])
}

// The test above lets a `:shared` route send anything. This one plays a scene twice, changing only
// a secret, and fails if any route then sends an outsider something different.
test "only a coordinator can tell what a colleague's email address is" with scenarios {
  set_time_limit(5m)
  two_worlds.run(play, worlds => {
    (admin, (bo, _)) = (signed_in("admin"), invited("bo"))
    desk = admin.send(Server.desks.add("Tax"))
    _ = worlds.secretly_either(
      owner: admin,
      outsiders: [bo, anonymous()],
      () => admin.post_call(Server.people.invite("Ann", "ann@example.com", :clerk)),
      () => admin.post_call(Server.people.invite("Ann", "amy@example.com", :clerk)),
    )

    // Until she has a seat, no clerk's screen mentions her.
    ann = admin.send(Server.seats.candidates()).first_where(it => it.name == "Ann")
    admin.send(Server.seats.give(desk, ann?.id else panic("she was invited")))
    _ = admin.send(Server.forms.add(Details { title: "Refund" }, [desk]))

    // The test finds no arguments for this one by itself.
    importing = Town { coordinator: admin }.importing("Form\tDesk\nParking\tTax")
    for outsider in [copy bo, anonymous()] { expect outsider.post_call(importing).status() >= 400 }
  })
}

// This sends made-up requests as each person, and fails if one breaks a rule or gets no proper
// refusal.
test "no request breaks a rule" (seed: request_search.Seed) with scenarios {
  set_time_limit(10m)
  request_search.run(play, seed, set_up_users, requests: 250)
}

// List what a lower role may use after `except`, so that a route that's added later is refused too.
const only_for_coordinators: List<Text> = [
  "/_calls/people/*",
  "/_calls/forms/*",
  "/_calls/importing/*",
  "/_calls/retiring/*",
  "/_calls/desks/* except /_calls/desks/list /_calls/desks/one",
  "/_calls/seats/* except /_calls/seats/at_desk",
]

const only_for_admins = """
  /_calls/people/* except /_calls/people/list /_calls/people/invite /_calls/people/withdraw
  /_calls/people/set_disabled
  """

const needs_account =
  "/* except /_calls/account/sign_in /_calls/reset/* /_calls/session /_calls/sign_out"

// This is called for each of two users, on one server. If the test can't make an export work, it
// prints a line to add here, and a release waits for that.
fn set_up_users(name: Str) -> Customer {
  (user, signed_out, admin) = (invited(name).0, invited("old-{name}").0, signed_in("admin"))
  expect signed_out.post("/_calls/sign_out", "").status() == 204
  (coordinator, _) = invited("coordinator-{name}", :coordinator)
  (leaver, leaver_id) = invited("left-{name}", :coordinator)
  admin.send(Server.people.set_disabled(leaver_id, true))
  review_a_form(coordinator, user, name)
  correct_mistakes(coordinator, name)
  Customer {
    people: [user],
    staff: [admin, copy coordinator],
    staff_only: only_for_coordinators,
    refused: [(signed_out, needs_account), (leaver, needs_account), (coordinator, only_for_admins)],
  }
}

// The tests copy the requests below, where they can't find one that works by themselves.
fn review_a_form(coordinator: TestClient, clerk: TestClient, name: Str) {
  desk_ids = ["Tax", "Water"].map(desk => coordinator.send(Server.desks.add("{desk} {name}")))
  form = coordinator.send(Server.forms.add(Details { title: "Form {name}" }, desk_ids))
  for index, desk in desk_ids {
    coordinator.send(Server.seats.give(desk, id_of(coordinator, name)))
    referral = Answer.because_of(desk_ids[1 - index])
    _ = clerk.send(Server.answering.save(form, desk, Edit.of(Answer.unanswered, reason(name))))
    _ = clerk.send(Server.answering.save(form, desk, Edit.of(reason(name), referral)))
  }

  var town = Town { coordinator }
  town.retire(form)
  coordinator.send(Server.retiring.bring_back(town.seen(form), "Asked by {name}"))
  _ = coordinator.send(town.retiring_all([form]))
  coordinator.send(Server.retiring.bring_back(town.seen(form), "Asked again by {name}"))
  town.desk_ids["Tax"] = desk_ids[0]
  _ = clerk.send(town.answering_all([form], "Tax", :no_need))
  _ = coordinator.send(town.importing("Form\tDesk\nImported {name}\tTax {name}"))
}

fn correct_mistakes(coordinator: TestClient, name: Str) {
  desk = coordinator.send(Server.desks.add("Spare {name}"))
  _ = coordinator.send(Server.desks.rename(desk, Edit.of("Spare {name}", "Extra {name}")))
  form = coordinator.send(Server.forms.add(Details { title: "Spare {name}" }, [desk]))
  Town { coordinator }.edit_details(form, Details { title: "Extra {name}" })
  other_desk = coordinator.send(Server.desks.add("Other {name}"))
  coordinator.send(Server.forms.add_desk(form, other_desk))
  coordinator.send(Server.forms.remove_desk(form, other_desk, "Listed by {name}"))
  coordinator.send(Server.forms.delete(Town { coordinator }.seen(form), "Listed by {name}"))

  coordinator.send(Server.people.invite("spare-{name}", "spare-{name}@example.com", :clerk))
  invitee = id_of(coordinator, "spare-{name}")
  coordinator.send(Server.seats.give(desk, invitee))
  coordinator.send(Server.seats.take_away(desk, invitee))
  coordinator.send(Server.people.withdraw(invitee))
  coordinator.send(Server.desks.delete(Seen.of(coordinator.send(Server.desks.one(desk)))))
}

import tasks
import test_tabs { open_tab }
import server/scenarios { TestClient, anonymous, checkpoint, start, wait }
import ./account { mailed_code, signed_in }
import ./desks
import ./main { play }
import ./people
import ./reset
import ./roles { Role }
import ./seats

// Returns someone whom the admin has invited, and their account's id.
pub fn invited(name: Str, role: Role = :clerk) -> (TestClient, Text) {
  (admin, since) = (signed_in("admin"), checkpoint())
  admin.send(Server.people.invite(name, "{name.lower_ascii()}@example.com", role))
  anonymous().send(Server.reset.set_password(mailed_code(name, since), "a-password"))
  (signed_in(name), id_of(admin, name))
}

pub fn id_of(staff: TestClient, name: Str) -> Text {
  everyone = staff.send(Server.people.list())
  copy (everyone.first_where(it => it.email == "{name.lower_ascii()}@example.com")
    else panic("not listed")).id
}

test "an admin invites someone as a coordinator, demotes them, and disables them"
    with scenarios, test_tabs {
  play(() => {
    (office, since) = (signed_in("admin").open_tab("/"), checkpoint())
    office.click("People")
    office.click("Invite someone")
    office.type("Their name", "ann")
    office.type("Their email", "ann@example.com")
    office.type("Their role", "coordinator")
    office.click("Invite")
    anonymous().send(Server.reset.set_password(mailed_code("ann", since), "a-password"))

    ann = signed_in("ann")
    expect ann.send(Server.people.list()).size == 2
    office.click("Change ann@example.com")
    office.click("Make clerk")
    expect ann.send(Server.people.list()) fails e and e.kind is :forbidden
    office.click("Change ann@example.com")
    office.click("Disable")
    expect ann.send(Server.people.list()) fails e and e.kind is :signed_out
  })
}

test "a coordinator can't give a role, or change their equals or an admin" with scenarios {
  play(() => {
    ((ann, _), _) = (invited("ann", :coordinator), invited("bo", :coordinator))
    inviting = Server.people.invite("cy", "cy@example.com", :coordinator)
    expect ann.send(inviting) fails e and e.kind is :forbidden
    for person in ann.send(Server.people.list()) {
      expect ann.send(Server.people.set_disabled(person.id, true)) fails e and e.kind is :forbidden
    }
  })
}

test "an admin can disable another, even the first, but not themselves" with scenarios {
  play(() => {
    ((ann, ann_id), first) = (invited("ann", :admin), signed_in("admin"))
    ann.send(Server.people.set_disabled(id_of(ann, "admin"), true))
    expect first.send(Server.people.list()) fails e and e.kind is :signed_out
    expect ann.send(Server.people.set_disabled(ann_id, true)) fails e and e.kind is :forbidden
  })
}

fn names_seen_by(staff: TestClient) -> List<Text> {
  staff.send(Server.people.list()).map(person => person.name).sorted()
}

const abe_is_taken = "There's already someone called Abe. Add something, as in “Sato (Tax)”."

type Account = invitee | clerk | disabled

test "nobody is invited under a name that looks like another account's" with scenarios {
  play(() => {
    ((kondo, _), account) = (invited("Kondo", :coordinator), each(Account.all))
    if account is :invitee {
      kondo.send(Server.people.invite("Abe", "abe@example.com", :clerk))
    } else {
      kondo.send(Server.people.set_disabled(invited("Abe").1, account is :disabled))
    }

    since = checkpoint()
    for name in ["Abe", "abe", "Ａｂｅ"] {
      expect kondo.send(Server.people.invite(name, "other@example.com", :clerk)) fails e
        and e.message == abe_is_taken
    }

    wait(1m)
    expect since.outgoing_calls("MAIL other@example.com").is_empty()
    expect names_seen_by(kondo) == ["Abe", "Admin", "Kondo"]

    kondo.send(Server.people.invite("Abe (Tax)", "other@example.com", :clerk))
    _ = mailed_code("other", since)
    expect names_seen_by(kondo) == ["Abe", "Abe (Tax)", "Admin", "Kondo"]
  })
}

test "an admin who is added at a start gets in, under the first name that's free" with scenarios {
  play(() => {
    signed_in("admin").send(Server.people.invite("ａｄｍｉｎ  3", "ann@example.com", :clerk))
    for (address, name) in [("second", "Admin 2"), ("third", "Admin 4"), ("admin", "Admin")] {
      start(["ADMIN_EMAIL={address}@example.com"])
      expect signed_in(address).send(Server.account.my_name()) == name
      expect signed_in(address).send(Server.account.is_admin())
    }
  })
}

test "when two coordinators invite someone of one name at once, just one is invited"
    with scenarios {
  set_time_limit(2m)
  play(() => {
    staff = [signed_in("admin"), invited("Kondo", :coordinator).0]
    simulate(only: [], () => {
      statuses = tasks.map_index(2, index => {
        inviting = Server.people.invite("Abe", "abe{index}@example.com", :clerk)
        staff[index].post_call(inviting).status()
      })

      expect statuses.sorted() == [200, 400]
      expect names_seen_by(staff[0]) == ["Abe", "Admin", "Kondo"]
    })
  })
}

// Kondo has invited Ann, and seated her at Tax.
data Invitee { kondo: TestClient, tax: Text, code: Text }

fn seat_invitee() -> Invitee {
  ((kondo, _), since) = (invited("Kondo", :coordinator), checkpoint())
  tax = kondo.send(Server.desks.add("Tax"))
  kondo.send(Server.people.invite("Ann", "ann@example.com", :clerk))
  kondo.send(Server.seats.give(tax, id_of(kondo, "ann")))
  Invitee { kondo, tax, code: mailed_code("ann", since) }
}

test "an address is only invited again under the same name, and keeps its seat" with scenarios {
  play(() => {
    Invitee { kondo, tax, code } = seat_invitee()
    since = checkpoint()
    kondo.send(Server.people.invite("Ann", "ann@example.com", :clerk))
    last_code = mailed_code("ann", since)
    expect last_code != code

    address = each("ann@example.com", "ANN@example.com")
    for name in ["Tanaka", "Kondo", "ANN"] {
      expect kondo.send(Server.people.invite(name, address, :clerk)) fails e
        and e.message
          == "That address was invited as Ann. To use another name, withdraw the invitation first."
    }

    wait(1m)
    expect since.outgoing_calls("MAIL ann@example.com").size == 1
    anonymous().send(Server.reset.set_password(last_code, "a-password"))
    expect signed_in("ann").send(Server.seats.at_desk(tax)).map(clerk => clerk.name) == ["Ann"]
  })
}

test "someone who has signed in can't be withdrawn or invited again, and keeps their name"
    with scenarios {
  play(() => {
    (admin, (_, abe_id)) = (signed_in("admin"), invited("Abe"))
    admin.send(Server.people.set_disabled(abe_id, each(false, true)))
    expect admin.post_call(Server.people.withdraw(abe_id)).status() == 409
    expect admin.post_call(Server.people.invite("Sato", "abe@example.com", :clerk)).status() == 409
    expect names_seen_by(admin) == ["Abe", "Admin"]
  })
}

test "withdrawing an invitation frees its address and its name" with scenarios {
  play(() => {
    Invitee { kondo, tax, .. } = seat_invitee()
    kondo.send(Server.people.withdraw(id_of(kondo, "ann")))
    kondo.send(Server.people.invite("Tanaka", "ann@example.com", :clerk))
    kondo.send(Server.people.invite("Ann", "other@example.com", :clerk))
    expect names_seen_by(kondo) == ["Admin", "Ann", "Kondo", "Tanaka"]
    expect kondo.send(Server.seats.at_desk(tax)).is_empty()
  })
}

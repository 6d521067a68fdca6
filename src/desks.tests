import test_tabs { css }
import server/scenarios
import ./account { joined, signed_in }
import ./main { play }

with scenarios

test "desks are added, and listed by name" with test_tabs {
  play(() => {
    tab = signed_in("admin").open_tab("/desks")
    expect tab.is_visible("There are no desks yet.")
    for name in ["Tax", "Residents"] {
      tab.type("New desk", name)
      tab.click("Add desk")
    }

    expect tab.texts(css("main li h2")) == ["Residents", "Tax"]
  })
}

test "a desk is renamed, but not to another's name, and then deleted" with test_tabs {
  play(() => {
    admin = signed_in("admin")
    (tax, _) = (admin.send(Server.desks.add("Tax")), admin.send(Server.desks.add("Water")))
    tab = admin.open_tab("/desks/{tax}")
    tab.click("Change this desk")
    tab.click("Rename")
    tab.type("Name", "water")
    tab.click("Save")
    expect tab.is_visible("There's already a desk called Water.")
    tab.type("Name", "TAX")
    tab.click("Save")
    expect tab.texts(css("h1")) == ["TAX"]

    tab.click("Change this desk")
    tab.click("Delete desk")
    tab.click("Delete")
    expect tab.texts(css("main li h2")) == ["Water"]
  })
}

test "no two desks have the same name, however it's typed" {
  play(() => {
    admin = signed_in("admin")
    _ = admin.send(Server.desks.add("Tax"))
    for name in ["Tax", " tax ", "Ｔａｘ"] {
      expect admin.send(Server.desks.add(name)) fails e
        and e.message == "There's already a desk called Tax."
    }
  })
}

test "a doubled space or a pasted zero-width one doesn't make a second desk of the same name" {
  play(() => {
    admin = signed_in("admin")
    _ = admin.send(Server.desks.add("Elderly Care"))
    expect admin.send(Server.desks.add(each("Elderly  Care", "Elderly Care\u{200b}"))) fails e
      and e.message == "There's already a desk called Elderly Care."
  })
}

test "a clerk can't add a desk" with test_tabs {
  play(() => {
    clerk = joined("ann")
    expect not clerk.open_tab("/desks").is_visible("Add desk")
    expect clerk.send(Server.desks.add("Tax")) fails e and e.kind is :forbidden
  })
}

import test_tabs { css }
import server/scenarios
import ./account { joined, signed_in }
import ./main { play }

with scenarios

test "desks are added, and listed by name" with test_tabs {
  play(() => {
    tab = signed_in("admin").open_tab("/desks")
    expect tab.is_visible("There are no desks yet.")
    for name in ["Tax", "Residents"] {
      tab.type("New desk", name)
      tab.click("Add desk")
    }

    expect tab.texts(css("main li h2")) == ["Residents", "Tax"]
  })
}

test "no two desks have the same name, however it's typed" {
  play(() => {
    admin = signed_in("admin")
    _ = admin.send(Server.desks.add("Tax"))
    for name in ["Tax", " tax ", "Ｔａｘ"] {
      expect admin.send(Server.desks.add(name)) fails e
        and e.message == "There's already a desk called Tax."
    }
  })
}

test "a clerk can't add a desk" with test_tabs {
  play(() => {
    clerk = joined("ann")
    expect not clerk.open_tab("/desks").is_visible("Add desk")
    expect clerk.send(Server.desks.add("Tax")) fails e and e.kind is :forbidden
  })
}

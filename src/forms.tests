import test_tabs { css }
import server/scenarios { wait }
import ./main { play }
import ./town { open_town }
import ./register

with scenarios

test "a coordinator adds a form, once it has a desk" with test_tabs {
  play(() => {
    tab = open_town().coordinator.open_tab("/forms")
    expect tab.is_visible("No forms are under review yet.")
    tab.click("Add a form")
    tab.type("Title", "Moving in")
    tab.type("Forms a year (optional)", "1200")
    tab.click("Add form")
    expect tab.is_visible("Choose at least one desk.")

    for desk in ["Water", "Tax"] {
      tab.type("Desks that handle it", desk)
      tab.press("down")
      tab.press("enter")
    }

    tab.press("escape")
    tab.click("Add form")
    tab.visit("/forms")
    expect tab.texts(css("tbody a, tbody small, tbody .badge, .marks"))
      == ["Moving in", "Water, Tax", "Awaiting answers", "0 of 2"]
    expect tab.is_visible("1,200")
  })
}

test "a form can't have another's title, or a desk that isn't there" {
  play(() => {
    town = open_town()
    _ = town.add_form("Moving in", ["Tax", "Tax"])
    expect town.add_form("moving IN", ["Tax"]) fails e
      and e.message == "There's already a form called Moving in."
    expect town.coordinator.send(Server.forms.add(Details { title: "Other" }, ["gone"])) fails e
      and e.kind is :not_found
    expect town.coordinator.send(Server.register.rows()).map(row => row.desk_names) == ["Tax"]
  })
}

test "the day to answer by is Japan's, and can't have passed" {
  play(() => {
    town = open_town()  // It's 18:00 on March 1 in Japan.
    _ = town.add_form("Moving in", ["Tax"], answer_by: "2027-03-01")
    wait(5h)
    expect not town.coordinator.send(Server.register.rows())[0].is_overdue
    wait(1h)
    expect town.coordinator.send(Server.register.rows())[0].is_overdue
    expect town.add_form("Moving out", ["Tax"], answer_by: "2027-03-01") fails e
      and e.message == "The day to answer by has already passed."
  })
}

test "a clerk can't add a form" with test_tabs {
  play(() => {
    town = open_town()
    expect not town.clerk("Tax").open_tab("/forms").is_visible("Add a form")
    adding = Server.forms.add(Details { title: "Moving in" }, [town.id("Tax")])
    expect town.clerk("Tax").send(adding) fails e and e.kind is :forbidden
  })
}

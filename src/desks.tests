import test_tabs { css }
import server/scenarios { kill, start, wait }
import ./account { signed_in }
import ./main { play }
import ./people { invited }
import ./town { Town, open_town }

with scenarios

test "desks are added, and listed by name" with test_tabs {
  play(() => {
    tab = signed_in("admin").open_tab("/desks")
    expect tab.is_visible("There are no desks yet.")
    for name in ["Tax", "Residents"] {
      tab.type("New desk", name)
      tab.click("Add desk")
    }

    expect tab.texts(css("main li h2")) == ["Residents", "Tax"]
  })
}

test "a desk is renamed, but not to another's name, and then deleted" with test_tabs {
  play(() => {
    admin = signed_in("admin")
    (tax, _) = (admin.send(Server.desks.add("Tax")), admin.send(Server.desks.add("Water")))
    tab = admin.open_tab("/desks/{tax}")
    tab.click("Change this desk")
    tab.click("Rename")
    tab.type("Name", "water")
    tab.click("Save")
    expect tab.is_visible("There's already a desk called Water.")
    tab.type("Name", "TAX")
    tab.click("Save")
    expect tab.texts(css("h1")) == ["TAX"]

    tab.click("Change this desk")
    tab.click("Delete desk")
    tab.click("Delete")
    expect tab.texts(css("main li h2")) == ["Water"]
  })
}

test "a clerk can't add a desk" with test_tabs {
  play(() => {
    clerk = invited("ann").0
    expect not clerk.open_tab("/desks").is_visible("Add desk")
    expect clerk.send(Server.desks.add("Tax")) fails e and e.kind is :forbidden
  })
}

// What the form's page says of each desk's name.
fn cards(town: Town, form: Str) -> List<Text> {
  town.clerk("Housing").open_tab("/forms/{form}").texts(css(".positions a, .answered-as"))
}

// The spreadsheet's form, desk and last column.
fn sheet(town: Town) -> List<Text> {
  town.clerk("Housing").get("/answers.csv").body.replace("\u{feff}", "").lines().map(line => {
    cells = line.split(',').list()
    "{cells[0]}|{cells[2]}|{cells[cells.size - 1]}"
  })
}

// Water has no need of the stamp on Meter change, which is retired. Water then takes Tax's name.
fn pass_water_off_as_tax(town: Town) -> Text {
  meter = town.add_form("Meter change", ["Water"])
  town.answer(meter, "Water", :no_need)
  town.retire(meter)
  town.rename("Tax", "Revenue")
  town.rename("Water", "Tax")
  meter
}

test "a rename is listed, and a retired stamp says what its desk answered as" with test_tabs {
  play(() => {
    town = open_town()
    meter = pass_water_off_as_tax(town)
    wait(2h)
    town.rename("Water", "Tax")  // That's the name that it has.
    if each(false, true) {
      kill()
      start([])
    }

    tab = town.clerk("Housing").open_tab("/desks/{town.id("Water")}")
    expect tab.texts(css(".history p"))
      == ["Kondo renamed the desk from “Water” to “Tax”", "Kondo seated Wada"]
    expect tab.texts(css(".history time"))[0] == "2 hours ago"
    expect town.review(meter).standing is :retired and town.review(meter).history.size == 3
    expect cards(town, meter) == ["Tax", "answered as Water"]
    expect sheet(town) == ["Form|Desk|Answered as", "Meter change|Tax|Water"]
  })
}

test "an answer only shows the name that it was saved under while that isn't today's"
    with test_tabs {
  play(() => {
    town = open_town()
    meter = pass_water_off_as_tax(town)
    leak = town.add_form("Leak report", ["Water", "Tax"])
    town.answer(leak, "Water", :no_need)
    expect cards(town, leak) == ["Tax", "Revenue"]
    expect sheet(town)[1..]
      == ["Leak report|Tax|", "Leak report|Revenue|", "Meter change|Tax|Water"]

    town.rename("Water", "Water")
    expect cards(town, meter) == ["Water"]
    expect cards(town, leak) == ["Water", "answered as Tax", "Revenue"]
    expect sheet(town)[1..]
      == ["Leak report|Water|Tax", "Leak report|Revenue|", "Meter change|Water|"]
  })
}

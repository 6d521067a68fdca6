import calls { Edit, Seen }
import test_tabs { BrowserTab, css }
import server/scenarios { wait }
import ./main { play }
import ./people { invited }
import ./town { Town, open_town, reason }
import ./forms
import ./desks
import ./seats

with scenarios

test "deleting a desk and its form doesn't hide how its reason was got rid of" with test_tabs {
  play(() => {
    town = open_town()
    (kondo, tax) = (copy town.coordinator, town.id("Tax"))
    form = town.add_form("Refund", ["Tax"])
    town.answer(form, "Tax", reason("Article 9"))
    _ = town.seat("Tax", "Toda").send(town.answering(form, "Tax", :unanswered))
    kondo.send(Server.forms.delete(town.seen(form), "A mistake"))
    kondo.send(Server.desks.delete(Seen.of(kondo.send(Server.desks.one(tax)))))
    _ = kondo.send(Server.desks.add("Tax"))

    tab = town.clerk("Tax").open_tab("/desks")
    tab.click("Deleted desks")
    expect tab.texts(css(".history h2, .history p")) == [
      "Seat changes at Tax",
      "Kondo unseated Toda",
      "Kondo unseated Tanaka",
      "Kondo seated Toda",
      "Kondo seated Tanaka",
    ]

    for label in ["Forms", "Deleted forms", "Kondo deleted the form “Refund”: “A mistake”"] {
      tab.click(label)
    }

    expect tab.texts(css(".history p")) == [
      "Kondo deleted the form “Refund”: “A mistake”",
      "Toda took back the answer of Tax",
      "Tanaka gave a reason for Tax (National law): “Article 9”",
      "Kondo added the form, and asked Tax",
    ]
  })
}

test "a deleted desk keeps its renames, even if nobody ever sat there" with test_tabs {
  play(() => {
    var town = open_town()
    kondo = copy town.coordinator
    town.desk_ids["Parks"] = kondo.send(Server.desks.add("Parks"))
    for desk in ["Parks", "Water"] {
      town.rename(desk, "Old {desk}")
      kondo.send(Server.desks.delete(Seen.of(kondo.send(Server.desks.one(town.id(desk))))))
    }

    expect town.clerk("Tax").open_tab("/desks/deleted").texts(css(".history h2, .history p")) == [
      "Seat changes at Old Parks",
      "Kondo renamed the desk from “Parks” to “Old Parks”",
      "Seat changes at Old Water",
      "Kondo unseated Wada",
      "Kondo renamed the desk from “Water” to “Old Water”",
      "Kondo seated Wada",
    ]
  })
}

// Every line of a history or of seat changes that can be reached by following links, and pressing
// "Show all".
fn reachable_lines(tab: BrowserTab) -> List<Text> {
  var to_visit: List<Text> = ["/desks", "/forms"], visited = Set<Text>(), lines = List<Text>()
  while to_visit.pop() is some(address) {
    if address == "/answers.csv" or not visited.add(address) { continue }
    tab.visit(address)
    show_all = css("button.more[aria-expanded=false]")
    while tab.count(show_all) > 0 { tab.click(show_all) }
    lines.append(tab.texts(css(".history li p")))
    for label in tab.texts(css("main a")) {
      link = css("main a", text: label)
      if tab.count(link) == 1 and tab.attribute(link, "href") is some(href) { to_visit.push(href) }
    }
  }

  lines
}

// `open` adds a desk with a clerk and a form. The others are about the oldest that's left.
type Step = open | unseat | rename | delete_form | delete_desk
type Steps = List<Step> where it.size <= 7

fn expect_every_line_found(steps: [Step]) {
  play(() => {
    ((kondo, _), (ann, ann_id)) = (invited("Kondo", :coordinator), invited("Ann"))
    var town = Town { coordinator: copy kondo }, written = List<Text>()
    var desks_left = List<Text>(), forms_left = List<(Text, Text)>(), is_seated = true
    for index, step in [Step.open] + steps {
      if step is :open {
        name = "No. {index}"
        town.desk_ids[name] = kondo.send(Server.desks.add(name))
        kondo.send(Server.seats.give(town.id(name), ann_id))
        desks_left.push(town.id(name))
        forms_left.push((town.add_form("Form {index}", [name]), "Form {index}"))
        written += ["Kondo seated Ann", "Kondo added the form, and asked {name}"]
      } else if step is :delete_form and not forms_left.is_empty() {
        (id, title) = forms_left.remove(0)
        kondo.send(Server.forms.delete(town.seen(id), "A mistake"))
        written.push("Kondo deleted the form “{title}”: “A mistake”")
      } else if step is :unseat and not desks_left.is_empty() {
        kondo.send(Server.seats.take_away(desks_left[0], ann_id))
        if replace(edit is_seated, false) { written.push("Kondo unseated Ann") }
      } else if step is :rename and not desks_left.is_empty() {
        was = kondo.send(Server.desks.one(desks_left[0])).name
        _ = kondo.send(Server.desks.rename(desks_left[0], Edit.of(was, "No. {index}")))
        written.push("Kondo renamed the desk from “{was}” to “No. {index}”")
      } else if step is :delete_desk and desks_left.size > forms_left.size {
        desk = kondo.send(Server.desks.one(desks_left.remove(0)))
        kondo.send(Server.desks.delete(Seen.of(desk)))
        if replace(edit is_seated, true) { written.push("Kondo unseated Ann") }
      }
    }

    expect reachable_lines(ann.open_tab("/")).sorted() == written.sorted()
  })
}

test "whatever is deleted, a clerk can still find every line" (steps: Steps) with test_tabs {
  set_time_limit(5m)
  expect_every_line_found(steps)
}

test "a clerk finds every line of a desk that has more than fit in its short list" with test_tabs {
  deletions = each<List<Step>>([], [:delete_form, :delete_desk])
  expect_every_line_found(List.filled(5, Step.rename) + deletions)
}

import calls { Seen }
import test_tabs { css }
import server/scenarios
import ./main { play }
import ./town { open_town, reason }
import ./forms
import ./desks

with scenarios

test "deleting a desk and its form doesn't hide how its reason was got rid of" with test_tabs {
  play(() => {
    town = open_town()
    (kondo, tax) = (copy town.coordinator, town.id("Tax"))
    form = town.add_form("Refund", ["Tax"])
    town.answer(form, "Tax", reason("Article 9"))
    _ = town.seat("Tax", "Toda").send(town.answering(form, "Tax", :unanswered))
    kondo.send(Server.forms.delete(town.seen(form)))
    kondo.send(Server.desks.delete(Seen.of(kondo.send(Server.desks.one(tax)))))
    _ = kondo.send(Server.desks.add("Tax"))

    tab = town.clerk("Tax").open_tab("/desks")
    tab.click("Deleted desks")
    expect tab.texts(css(".history h2, .history p")) == [
      "Seat changes at Tax",
      "Kondo unseated Toda",
      "Kondo unseated Tanaka",
      "Kondo seated Toda",
      "Kondo seated Tanaka",
    ]

    for label in ["Forms", "Deleted forms", "Kondo deleted the form “Refund”"] { tab.click(label) }
    expect tab.texts(css(".history p")) == [
      "Kondo deleted the form “Refund”",
      "Toda took back the answer of Tax",
      "Tanaka gave a reason for Tax (National law): “Article 9”",
      "Kondo added the form, and asked Tax",
    ]
  })
}

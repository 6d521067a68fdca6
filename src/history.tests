import calls { Edit }
import test_tabs { css }
import server/scenarios { TestClient }
import ./main { play }
import ./town { Town, open_town, reason }
import ./overview
import ./referrals
import ./register
import ./review
import ./desk_history
import ./workload
import ../share/answers { Answer }
import ./answering
import ./deleted

with scenarios

type Choice = silence | no_need | own_reason | referral

// Tax's clerk changes its answer this many times.
fn dither(town: Town, form: Str, choice: Choice, times: Int) {
  other: Answer = match choice {
    :silence => :unanswered
    :no_need => :no_need
    :own_reason => reason("Article 1")
    :referral => :because_of(town.id("Water"))
  }

  var was = town.answer_of(form, "Tax") else :unanswered
  for index in 0..times {
    now = if index % 2 == 0 { reason("Article 9") } else { other }
    was = town.clerk("Tax").send(Server.answering.save(form, town.id("Tax"), Edit.of(was, now)))
  }
}

// The size of each reply that a screen or a download needs.
fn reply_sizes(reader: TestClient, form: Str, desk: Str) -> List<Int> {
  replies = [
    reader.post_call(Server.review.of_form(form)),
    reader.post_call(Server.history.of_form(form, "")),
    reader.post_call(Server.deleted.forms()),
    reader.post_call(Server.overview.summary()),
    reader.post_call(Server.referrals.all()),
    reader.post_call(Server.register.rows()),
    reader.post_call(Server.workload.tallies()),
    reader.post_call(Server.workload.of_desk(desk)),
    reader.post_call(Server.desk_history.of_desk(desk)),
    reader.get("/answers.csv"),
  ]
  expect replies.all(reply => reply.status() == 200)
  replies.map(reply => Int(reply.body.size))
}

test "no reply keeps growing as a clerk keeps changing their answer" {
  set_time_limit(2m)
  play(() => {
    (town, choice) = (open_town(), each(Choice.all))
    form = town.add_form("Refund", ["Tax", "Water"])
    dither(town, form, choice, 100)
    before = reply_sizes(town.coordinator, form, town.id("Tax"))
    dither(town, form, choice, 50)
    for index, size in reply_sizes(town.coordinator, form, town.id("Tax")) {
      expect size <= before[index] + 100  // A time may be written with more digits.
    }
  })
}

test "a long history is read a page at a time, and an old answer keeps its author" with test_tabs {
  set_time_limit(2m)
  play(() => {
    town = open_town()
    form = town.add_form("Refund", ["Tax", "Water"])
    town.answer(form, "Water", :no_need)
    dither(town, form, :no_need, 98)
    tab = town.clerk("Housing").open_tab("/forms/{form}")
    expect tab.is_visible("Show all 100") and not tab.is_visible("The whole history")

    dither(town, form, :silence, 3)
    tab.reload()
    expect tab.texts(css(".positions small")) == ["Tanaka, now", "Wada, now"]
    tab.click("The whole history")
    newest = tab.texts(css(".history p"))
    expect newest.size == 100 and newest[1] == "Tanaka took back the answer of Tax"
    tab.click("Earlier lines")
    expect tab.texts(css(".history p")) == [
      "Tanaka gave a reason for Tax (National law): “Article 9”",
      "Wada answered that Water has no need of the stamp",
      "Kondo added the form, and asked Tax, Water",
    ]
    expect not tab.is_visible("Earlier lines")
  })
}

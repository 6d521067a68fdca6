import server/scenarios { anonymous }
import ./main { play }
import ./town { open_town, reason }

test "the spreadsheet has each desk's answer, and isn't for visitors" with scenarios {
  play(() => {
    town = open_town()
    form = town.add_form("還付請求書", ["Tax", "Water", "Housing"])
    town.answer(form, "Tax", reason("Article 9"))
    town.refer(form, "Water", "Tax")
    town.answer(form, "Housing", :no_need)
    town.answer(form, "Housing", :unanswered)
    expect town.clerk("Tax").get("/answers.csv").body.replace("\"", "").lines()[1..] == [
      "還付請求書,Real objection,Tax,Has its own reason,National law: Article 9,Tanaka,2027-03-01,",
      "還付請求書,Real objection,Water,Only because of another desk,Tax,Wada,2027-03-01,",
      "還付請求書,Real objection,Housing,Yet to answer,,,,",
    ]
    expect anonymous().get("/answers.csv").status() == 401
  })
}

// The review as a spreadsheet, with a row for each desk on each form.
import csv
import server/backend
import server/http { Request, SignedIn }
import server/sheets
import server/verbs { Verbs }
import ../share/answers { Answer }
import ./calendar
import ./desks
import ./history
import ./state { database, State }

const headings: List<Text> = [
  "Form", "Stamp", "Desk", "Answer", "Detail", "Given by", "Given on", "Answered as",
]

pub fn add_route(edit router: backend.Router) {
  router.read("GET /answers.csv", (_: SignedIn<Text>, request: Request) => {
    database.read(request, db => sheets.download("answers.csv", sheet_of(db)))
  })
}

fn sheet_of(db: State) -> csv.Writer {
  var sheet =
    csv.Writer.for_people(',', [:words, :words, :words, :words, :words, :words, :general, :words])
  sheet.write_row(headings)
  for row in db.forms.all_by(it => it.title) {
    form = row.value()
    for desk_id, answer in form.answers {
      given = if answer is :unanswered { none } else { history.last_answer(db, row.key(), desk_id) }
      sheet.write_row([
        form.details.title,
        form.standing().label,
        desks.name_of(db, desk_id),
        answer.kind().label,
        detail(db, answer),
        given?.author else "",
        given.map(line => "{calendar.day_of(line.at)}") else "",
        history.answered_as(db, row.key(), desk_id, answer) else "",
      ])
    }
  }

  sheet
}

fn detail(db: State, answer: Answer) -> Text {
  match answer {
    :own_reason(reason) => "{reason.ground.label}: {reason.words}"
    :because_of(named_id) => desks.name_of(db, named_id)
    :unanswered | :no_need => ""
  }
}

// A small town hall for the scenes to play in, and the helpers that they share.
import calls { Edit, ExportCall, Seen }
import test_tabs { BrowserTab }
import time
import server/scenarios { Reply, TestClient }
import ../share/answers { Answer, Reason }
import ../share/batches { Outcome }
import ../share/details { Details }
import ../share/imports
import ./answering
import ./batch_answering
import ./desks
import ./forms
import ./history { Version }
import ./importing
import ./people { invited }
import ./register
import ./retiring
import ./review { Review }
import ./seats

// `desk_ids` and `clerks` are by the desk's name.
pub data Town {
  coordinator: TestClient,
  desk_ids: Map<Text, Text> = Map(),
  clerks: Map<Text, TestClient> = Map(),
}

// Kondo coordinates. Each desk has one clerk, whose name begins with the same letter as the desk's.
pub fn open_town() -> Town {
  var town = Town { coordinator: invited("Kondo", :coordinator).0 }
  town.add_desk("Accounts", "Abe")
  town.add_desk("Housing", "Hara")
  town.add_desk("Tax", "Tanaka")
  town.add_desk("Water", "Wada")
  town
}

pub fn Town.add_desk(edit self, name: Str, clerk_name: Str) {
  @desk_ids[name] = @coordinator.send(Server.desks.add(name))
  @clerks[name] = @seat(name, clerk_name)
}

// The town's other helpers go on knowing the desk by its first name.
pub fn Town.rename(self, desk: Str, name: Str) {
  was = @coordinator.send(Server.desks.one(@id(desk))).name
  _ = @coordinator.send(Server.desks.rename(@id(desk), Edit.of(was, name)))
}

// Invites someone, and seats them at that desk.
pub fn Town.seat(self, desk: Str, name: Str) -> TestClient {
  (clerk, id) = invited(name)
  @coordinator.send(Server.seats.give(@id(desk), id))
  clerk
}

// The same town, where another coordinator does the coordinator's part.
pub fn Town.as_kato(self) -> Town {
  Town { ..self, coordinator: invited("Kato", :coordinator).0 }
}

pub fn Town.id(self, desk: Str) -> Text { @desk_ids.get(desk) else panic("no such desk") }
pub fn Town.clerk(self, desk: Str) -> TestClient { @clerks.get(desk) else panic("no such desk") }

pub fn Town.add_form(
  self,
  title: Str,
  desks: [Str],
  yearly_count: Int? = none,
  answer_by: Str = "",
) -> Text {
  details = Details { title, yearly_count, answer_by: time.Date.parse(answer_by) }
  @coordinator.send(Server.forms.add(details, desks.map(desk => @id(desk))))
}

// The list of forms, in the order of their titles.
pub fn Town.listed(self) -> List<register.Row> { @coordinator.send(Server.register.rows()) }

pub fn Town.titles(self) -> List<Text> { @listed().map(row => row.title) }

pub fn Town.review(self, form: Str) -> Review { @coordinator.send(Server.review.of_form(form)) }

pub fn Town.edit_details(self, form: Str, details: Details) {
  _ = @coordinator.send(Server.forms.update(form, Edit.of(@review(form).details, details)))
}

// Tries each of the five ways to give a name. `name` goes to an invitee at amy@example.com, a new
// desk and a new form. `renamed` goes to the desk Housing and to this form.
pub fn Town.name_everything(self, form: Str, name: Str, renamed: Str) -> List<Reply> {
  retitling = Edit.of(@review(form).details, Details { title: renamed })
  [
    @coordinator.post_call(Server.people.invite(name, "amy@example.com", :clerk)),
    @coordinator.post_call(Server.desks.add(name)),
    @coordinator.post_call(Server.desks.rename(@id("Housing"), Edit.of("Housing", renamed))),
    @coordinator.post_call(Server.forms.add(Details { title: name }, [@id("Tax")])),
    @coordinator.post_call(Server.forms.update(form, retitling)),
  ]
}

pub fn Town.answer_of(self, form: Str, desk: Str) -> Answer? {
  @review(form).positions.first_where(position => position.desk_id == @id(desk))?.answer
}

// The call that a screen which is up to date would make.
pub fn Town.answering(self, form: Str, desk: Str, answer: Answer) -> ExportCall<Answer> {
  Server.answering.save(form, @id(desk), Edit.of(@answer_of(form, desk) else :unanswered, answer))
}

pub fn Town.answer(self, form: Str, desk: Str, answer: Answer) {
  _ = @clerk(desk).send(@answering(form, desk, answer))
}

// The first desk says that it needs the stamp only because the second does.
pub fn Town.refer(self, form: Str, desk: Str, named: Str) {
  @answer(form, desk, :because_of(@id(named)))
}

pub fn Town.seen(self, form: Str) -> Seen<Version> { Seen.of(@review(form).version) }
pub fn Town.retire(self, form: Str) { @coordinator.send(Server.retiring.retire(@seen(form))) }

// Each row's number, and what the preview says of it.
pub fn Town.previewed(self, paste: Str) -> List<Text> {
  @coordinator.send(Server.importing.preview(paste)).map(row => match row.verdict {
    :save(it) if it.effect.update is none => "{row.number} for {it.desk_names.join(", ")}"
    :save(it) => "{row.number} updates {it.effect.title}"
    :already_listed => "{row.number} listed"
    :retired => "{row.number} retired"
    :problems(found) => "{row.number} {found.join(" ")}"
  })
}

// The call that a coordinator would make, who previewed this just now.
pub fn Town.importing(self, paste: Str) -> ExportCall<Outcome> {
  rows = @coordinator.send(Server.importing.preview(paste))
  Server.importing.confirm(paste, imports.effects_of(rows))
}

pub fn Town.tick(self, form: Str, desk: Str) -> batch_answering.Tick {
  (review, answer) = (@review(form), @answer_of(form, desk) else :unanswered)
  batch_answering.Tick { version: review.version, title: review.details.title, answer }
}

// The call that someone at this desk would make, who ticked these forms just now.
pub fn Town.answering_all(self, forms: [Text], desk: Str, answer: Answer) -> ExportCall<Outcome> {
  Server.batch_answering.save(@id(desk), forms.map(form => @tick(form, desk)), answer)
}

// The call that a coordinator would make, who ticked these forms just now.
pub fn Town.retiring_all(self, forms: [Text]) -> ExportCall<Outcome> {
  ticks = forms.map(form => {
    review = @review(form)
    retiring.Tick { version: review.version, title: review.details.title }
  })

  Server.retiring.retire_all(ticks)
}

// A form's history, oldest first.
pub fn Town.lines(self, form: Str) -> List<Text> {
  @review(form).history.map(line => "{line.author} {line.words}").reversed()
}

// Each form that stopped a batch, and why.
pub fn stops(outcome: Outcome) -> List<Text> {
  :refused(found) = outcome else return []
  found.map(stop => "{stop.title}: {stop.why}")
}

pub fn reason(words: Str) -> Answer { :own_reason(Reason { ground: :national_law, words }) }

// Rows as a spreadsheet copies them. In `lines`, | stands for a tab.
pub fn pasted(lines: [Str]) -> Text { lines.join("\n").replace("|", "\t") }

// Pastes over whatever is on the import screen, and presses Preview.
pub fn show_preview(tab: BrowserTab, paste: Str) {
  tab.type("Pasted rows", "")
  tab.paste("Pasted rows", paste)
  tab.click(test_tabs.role(:button, "Preview"))
}

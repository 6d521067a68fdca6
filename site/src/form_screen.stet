// One form, with what each desk says about its stamp.
import locale
import ../../src/account
import ../../src/desks
import ../../src/review { Review }
import ./answer_form { AnswerForm }
import ./drawing { Drawing }
import ./form_menu { FormMenu }
import ./layout { Shell }
import ./parts { DueDay, History }
import ./positions { PositionRow }
import ./verdict { Verdict }

view FormScreen(id: Text) at "/forms/{id}" in Shell {
  live form = await Server.review.of_form(id)
  live all_desks = await Server.desks.list()
  live is_coordinator = await Server.account.is_coordinator()

  <title>{@form.details.title}</title>
  <header>
    <hgroup><h1>{@form.details.title}</h1><Facts form={@form}/></hgroup>
    if @form.may_edit { <FormMenu review={@form} all_desks={@all_desks}/> }
  </header>
  if not @form.details.note.is_blank() { <p class="typed">{@form.details.note}</p> }
  <Verdict review={@form} is_coordinator={@is_coordinator}/>
  <div class="with-aside">
    <div class="sections">
      <section class="stack">
        <h2>"Who is waiting on whom"</h2>
        <Drawing positions={@form.positions}/>
      </section>
      <section class="stack">
        <h2>"What each desk says"</h2>
        <ul class="list positions">
          for position in @form.positions { <PositionRow form_id={id} position={position}/> }
        </ul>
      </section>
    </div>
    <aside class="sections">
      for position in @form.positions if position.may_answer {
        <AnswerForm form_id={id} own={position} positions={@form.positions} all_desks={@all_desks}/>
      }
      if @form.history.size == @form.version.revision {
        <History title="History" lines={@form.history}/>
      } else {
        <History title="Recent history" lines={@form.history}/>
        <a href="/forms/{id}/history">"The whole history"</a>
      }
    </aside>
  </div>
}

view Facts(form: Review) {
  <p class="facts">
    answered = form.positions.count(position => position.answer is not :unanswered)
    <span>"{answered} of {form.positions.size.with_noun("desk", "desks")} answered"</span>
    if form.details.yearly_count is some(count) {
      <span>"{locale.number(count)} handed in a year"</span>
    }
    if form.details.answer_by is some(day) {
      <span>"Answer by " <DueDay day={day} is_overdue={form.is_overdue}/></span>
    }
  </p>
}

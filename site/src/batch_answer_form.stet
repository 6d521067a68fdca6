// Where a clerk gives one answer on all the forms that they've ticked.
import editing { Draft }
import ../../share/answers { Answer }
import ../../share/batches
import ../../src/batch_answering { Tick }
import ../../src/desks { Desk }
import ../../src/history { Version }
import ../../src/workload { Answered }
import ./answer_form { AnswerFields }
import ./parts { DialogButtons, TitledDialog }
import ./positions { ReasonQuote }
import ./ticking { Refusal, form_count, ticks }

pub view BatchAnswerForm(desk: Desk, all_desks: List<Desk>, ticks: ticks<Answered>) {
  var draft = Draft<Answer>.blank()
  var to_confirm: Answer? = none

  fn ask(answer: Answer) {
    batches.check_size(ticks.rows.size)
    @to_confirm = answer
  }

  <form
    class="card answer-form"
    aria-label="Answer for {desk.name}"
    edits={edit @draft}
    key={desk.id}
    on.submit={ask(form)}
  >
    <h2>"Does {desk.name} need the ticked stamps?"</h2>
    <AnswerFields draft={edit @draft} take_back="Take back our answers">
      for other in all_desks if other.id != desk.id {
        <option value={other.id}>{other.name}</option>
      }
    </AnswerFields>
    <Refusal stops={ticks.stops}/>
    <footer>
      <button class="primary" disabled={ticks.rows.is_empty()}>"Answer the ticked forms"</button>
    </footer>
  </form>
  if @to_confirm is some(answer) {
    <TitledDialog title="Save this for each form?" on.close={@to_confirm = none}>
      <form
        on.submit={
          outcome = await Server.batch_answering.save(desk.id, ticks.rows.map(tick_of), answer)
          ticks.settle(outcome, "changed")
          if outcome is :saved(_) { @draft = Draft<Answer>.blank() }
          @to_confirm = none
        }
      >
        <p>{summary(desk.name, answer, all_desks)}</p>
        if answer is :own_reason(reason) { <ReasonQuote reason={reason}/> }
        <ul class="batch" tabindex="0" aria-label="Forms in the batch">
          // The reasons come first, so that one isn't missed among a thousand forms.
          rows = ticks.rows.sorted_by(it => it.answer is not :own_reason(_) or it.answer == answer)
          for row in rows key row.duty.form_id { <Effect row={row} answer={answer}/> }
        </ul>
        <DialogButtons
          accept="Save for {form_count(ticks.rows.size)}"
          on.cancel={@to_confirm = none}
        />
      </form>
    </TitledDialog>
  }
}

fn tick_of(row: Answered) -> Tick {
  version = Version { id: row.duty.form_id, revision: row.revision }
  Tick { version, title: row.duty.title, answer: row.answer }
}

fn summary(desk: Str, answer: Answer, all_desks: [Desk]) -> Text {
  match answer {
    :unanswered => "{desk} takes its answers back."
    :no_need => "{desk} has no need of the stamp."
    :own_reason(_) => "{desk} has a reason of its own."
    :because_of(id) => {
      named = all_desks.first_where(other => other.id == id)?.name else "a deleted desk"
      "{desk} needs the stamp only because {named} does, which will be asked too wherever it isn't yet."
    }
  }
}

view Effect(row: Answered, answer: Answer) {
  <li>
    <strong>{row.duty.title}</strong>
    if row.answer == answer {
      <p class="muted">
        if answer is :unanswered {
          "Has no answer to take back."
        } else {
          "Already has this answer."
        }
      </p>
    } else if row.answer is :own_reason(reason) {
      <p class="muted">
        "This reason would be {if answer is :unanswered { "taken back" } else { "replaced" }}:"
      </p>
      <ReasonQuote reason={reason}/>
    }
  </li>
}

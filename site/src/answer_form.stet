// Where a clerk answers for their desk.
import editing { Draft }
import locale
import widgets/toasts
import ../../share/answers { Answer, Ground, Reason }
import ../../src/answering
import ../../src/desks { Desk }
import ../../src/review { Position }
import ./duties { NextDuty }

pub view AnswerForm(
  form_id: Text,
  own: Position,
  positions: List<Position>,
  all_desks: List<Desk>,
) {
  var draft = Draft.of(own.answer)
  live naming_us = positions.filter(it => it.answer == :because_of(own.desk_id)).map(it => it.desk)

  <form
    class="card answer-form"
    aria-label="Answer for {own.desk}"
    edits={edit @draft}
    key="{form_id} {own.desk_id}"
    on.submit={
      await Server.answering.save(form_id, own.desk_id, form)
      toasts.show("Saved for {own.desk}.", kind: :success)
    }
  >
    <h2>"Does {own.desk} need this stamp?"</h2>
    if not @naming_us.is_empty() {
      <p class="muted">"{locale.list(@naming_us)} would keep it only for your sake."</p>
    }
    <AnswerFields
      draft={edit @draft}
      take_back={if own.answer is not :unanswered { "Take back our answer" } else { none }}
    >
      others = all_desks.filter(desk => desk.id != own.desk_id)
      on_form = positions.map(it => it.desk_id)
      <DeskOptions label="On this form" offered={others.filter(desk => on_form.has(desk.id))}/>
      <DeskOptions
        label="Not yet on this form, and would be asked too"
        offered={others.filter(desk => not on_form.has(desk.id))}
      />
    </AnswerFields>
    <footer><button class="primary">"Save answer"</button></footer>
    if own.answer is not :unanswered { <NextDuty desk_id={own.desk_id}/> }
  </form>
}

// `children` are the desks that can be named, and `take_back` labels that choice if it's offered.
pub view AnswerFields(edit draft: Draft<Answer>, take_back: Str?, children: view()) {
  <div class="choices" role="radiogroup" aria-label="Your answer">
    <label>
      <input type="radio" name="answer" value="no_need" checked={edit @draft} required/>
      "We have no need of it"
    </label>
    <label>
      <input type="radio" name="answer" value="because_of" checked={edit @draft}/>
      "Only because another desk does"
    </label>
    <label>
      <input type="radio" name="answer" value="own_reason" checked={edit @draft}/>
      "We have a reason of our own"
    </label>
    if take_back is some(words) {
      <label>
        <input type="radio" name="answer" value="unanswered" checked={edit @draft}/>
        {words}
      </label>
    }
  </div>
  if @draft.because_of.is_on() {
    <div>
      <label>
        "Which desk?"
        <select value={edit @draft.because_of} required>
          <option value="">"Choose a desk"</option>
          children()
        </select>
      </label>
    </div>
  }
  if @draft.own_reason.is_on() { <ReasonFields reason={edit @draft.own_reason}/> }
}

pub view DeskOptions(label: Str, offered: List<Desk>) {
  if not offered.is_empty() {
    <optgroup label={label}>
      for desk in offered { <option value={desk.id}>{desk.name}</option> }
    </optgroup>
  }
}

view ReasonFields(edit reason: Draft<Reason>) {
  <div>
    <label>
      "What does it rest on?"
      <select value={edit @reason.ground} required>
        <option value="">"Choose a ground"</option>
        for ground in Ground.all { <option value={ground.name}>{ground.label}</option> }
      </select>
    </label>
  </div>
  <div>
    <label>
      "Your reason"
      <textarea
        value={edit @reason.words}
        placeholder="Name the rule, or say what would go wrong without the stamp."
        required
      ></textarea>
    </label>
  </div>
}

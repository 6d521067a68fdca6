// What one desk says about a form, in words.
import ../../share/answers { Reason }
import ../../share/trails { Ending }
import ../../src/forms
import ../../src/review { Position }
import ./parts { ExplanationDialog, When }

pub view PositionRow(form_id: Text, position: Position) {
  var is_taking_off = false

  <li>
    <span class="mark {position.answer.kind().name}"></span>
    <div>
      <a href="/desks/{position.desk_id}">{position.desk}</a>
      if position.answered_as is some(name) {
        " " <span class="answered-as warning">"answered as {name}"</span>
      }
      match position.answer {
        :unanswered => <p>"Has yet to answer."</p>
        :no_need => <p>"Has no need of the stamp."</p>
        :own_reason(reason) => <ReasonQuote reason={reason}/>
        :because_of(_) => <p>{trail_words(position.leads_to, position.ending)}</p>
      }
      if position.given is some(line) and position.answer is not :unanswered {
        <small>"{line.author}, " <When at={line.at}/></small>
      }
    </div>
    if position.may_remove {
      <button
        class="ghost small"
        aria-label="Take {position.desk} off"
        on.click={@is_taking_off = true}
      >
        "Take off"
      </button>
    }
    if @is_taking_off {
      <ExplanationDialog
        title="Take {position.desk} off this form"
        hint="Do this only if it doesn't handle the form, since the stamp could then go without its answer."
        accept="Take it off"
        on.explain={
          await Server.forms.remove_desk(form_id, position.desk_id, value)
          @is_taking_off = false
        }
        on.close={@is_taking_off = false}
      />
    }
  </li>
}

pub view ReasonQuote(reason: Reason) {
  <p class="typed"><strong class="ground">"{reason.ground.label}: "</strong>{reason.words}</p>
}

fn trail_words(leads_to: [Text], ending: Ending) -> Text {
  "Needs it only because of {leads_to.join(", which names ")}, which {ending_words(ending)}."
}

table ending_words(ending: Ending) -> Str {
  :reason  => "has a reason of its own"
  :circle  => "closes an empty circle"
  :silence => "has yet to answer"
  :no_need => "has no need of it"
}

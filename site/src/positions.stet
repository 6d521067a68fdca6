// What one desk says about a form, in words.
import ../../share/answers { Reason }
import ../../share/trails { Ending }
import ../../src/review { Position }
import ./parts { When }

pub view PositionRow(position: Position) {
  <li>
    <span class="mark {position.answer.kind().name}"></span>
    <div>
      <a href="/desks/{position.desk_id}">{position.desk}</a>
      match position.answer {
        :unanswered => <p>"Has yet to answer."</p>
        :no_need => <p>"Has no need of the stamp."</p>
        :own_reason(reason) => <ReasonQuote reason={reason}/>
        :because_of(_) => <p>{trail_words(position.leads_to, position.ending)}</p>
      }
      if position.given is some(line) and position.answer is not :unanswered {
        <small>"{line.author}, " <When at={line.at}/></small>
      }
    </div>
  </li>
}

pub view ReasonQuote(reason: Reason) {
  <p class="typed"><strong class="ground">"{reason.ground.label}: "</strong>{reason.words}</p>
}

fn trail_words(leads_to: [Text], ending: Ending) -> Text {
  "Needs it only because of {leads_to.join(", which names ")}, which {ending_words(ending)}."
}

table ending_words(ending: Ending) -> Str {
  :reason  => "has a reason of its own"
  :circle  => "closes an empty circle"
  :silence => "has yet to answer"
  :no_need => "has no need of it"
}

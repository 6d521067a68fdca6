// Where a form's stamp stands, and what a coordinator can do about it.
import calls
import icons { Icon }
import locale
import widgets/dialog
import ../../share/answers { Kind }
import ../../src/retiring
import ../../src/review { Review }
import ./parts { ExplanationDialog }

pub view Verdict(review: Review, is_coordinator: Bool) {
  live decision = calls.deciding_on(review.version)
  var is_bringing_back = false

  action retire() {
    skip if running

    detail = "Residents will no longer have to stamp “{review.details.title}”."
    if await dialog.confirm("Retire this stamp?", detail, accept: "Retire it") {
      await Server.retiring.retire(@decision.seen)
    }
  }

  <div class="verdict {review.standing.name}" tabindex="-1">
    match review.standing {
      :ready => <Icon name={icons.circle_check}/>
      :waiting => <Icon name={icons.hourglass}/>
      :objected => <Icon name={icons.stamp}/>
      :retired => <Icon name={icons.archive}/>
    }
    <div role="status"><h2>{review.standing.label}</h2><p>{explain(review)}</p></div>
    if is_coordinator and review.standing is :ready {
      <button class="primary" on.click={retire()}>"Retire the stamp"</button>
    }
    if is_coordinator and review.standing is :retired {
      <button on.click={@is_bringing_back = true}>"Bring it back"</button>
    }
  </div>
  if @is_bringing_back {
    <ExplanationDialog
      title="Bring this stamp back"
      hint="The desks' answers will stand, and each can change its own again."
      accept="Bring back"
      on.explain={
        await Server.retiring.bring_back(@decision.seen, value)
        @is_bringing_back = false
      }
      on.close={@is_bringing_back = false}
    />
  }
}

fn explain(review: Review) -> Text {
  match review.standing {
    :ready => "Every desk has answered, and none has a reason of its own."
    :waiting => "Nobody has given a reason so far. We have yet to hear from {desks_with(review, :unanswered)}."
    :objected => "The stamp stays for as long as it's needed by {desks_with(review, :own_reason)}."
    :retired => {
      // Nothing happens to a form once it's retired, so that's the newest line of its history.
      line = review.history[0]
      "Residents no longer stamp this form. {line.author} retired it on {locale.moment_date(line.at)}."
    }
  }
}

fn desks_with(review: Review, kind: Kind) -> Text {
  locale.list(review.positions.filter(it => it.answer.kind() == kind).map(it => it.desk))
}

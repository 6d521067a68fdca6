// The overview's four lists.
import icons { Icon }
import locale
import ../../src/overview { Circle, Heading, Objection }
import ../../src/workload { Tally }
import ./parts { Shortlist, StandingBadge }
import ./positions { ReasonQuote }

pub view ReadyForms(forms: List<Heading>) {
  <section class="card stack ready-forms">
    <h2><Icon name={icons.circle_check}/>"Stamps that nobody needs"</h2>
    <Shortlist items={forms} empty="None is ready to retire just now.">
      view row(heading) {
        <div><FormLink heading={heading}/></div>
        if heading.yearly_count is some(count) {
          <span class="muted">"{locale.number(count)} a year"</span>
        }
      }
    </Shortlist>
  </section>
}

pub view Circles(circles: List<Circle>) {
  <section class="card stack circles">
    <h2><Icon name={icons.refresh_cw}/>"Empty circles"</h2>
    <Shortlist items={circles} empty="No desks are just pointing at each other.">
      view row(circle) {
        <div>
          <FormLink heading={circle.form}/>
          <p class="round">"{circle.desks.join(" → ")} → {circle.desks[0]}"</p>
        </div>
        <StandingBadge standing={circle.form.standing}/>
      }
    </Shortlist>
  </section>
}

pub view Objections(objections: List<Objection>) {
  <section class="card stack objections">
    <h2><Icon name={icons.stamp}/>"Real objections"</h2>
    <Shortlist items={objections} empty="No desk has given a reason of its own.">
      view row(objection) {
        <div>
          <FormLink heading={objection.form}/>
          <ReasonQuote reason={objection.reason}/>
          <small>
            {objection.desk}
            if objection.followers > 0 {
              ", with {objection.followers.with_noun("desk", "desks")} waiting on it"
            }
          </small>
        </div>
      }
    </Shortlist>
  </section>
}

pub view SilentDesks(tallies: List<Tally>) {
  live behind =
    tallies.filter(it => it.unanswered > 0).sorted_by(it => (-it.overdue, -it.unanswered))

  <section class="card stack silent-desks">
    <h2><Icon name={icons.hourglass}/>"Desks we're waiting on"</h2>
    <Shortlist items={@behind} empty="Every desk has answered.">
      view row(tally) {
        <div><a href="/desks/{tally.desk_id}">{tally.desk}</a></div>
        if not tally.has_clerks { <span class="badge warning">"Nobody sits here"</span> }
        if tally.overdue > 0 { <span class="badge danger">"{tally.overdue} overdue"</span> }
        <span class="muted">{tally.unanswered.with_noun("form", "forms")}</span>
      }
    </Shortlist>
  </section>
}

view FormLink(heading: Heading) { <a href="/forms/{heading.id}">{heading.title}</a> }

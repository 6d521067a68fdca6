// The first screen: how far the review has got, and what's holding the other stamps.
import locale
import ../../src/account
import ../../src/overview { Share }
import ../../src/workload { Tally }
import ./findings { Circles, Objections, ReadyForms, SilentDesks }
import ./layout { Shell }

view OverviewScreen() at "/" in Shell {
  live summary = await Server.overview.summary()
  live tallies = await Server.workload.tallies()
  live is_coordinator = await Server.account.is_coordinator()

  <title>"Overview"</title>
  <header>
    <hgroup><h1>"The stamp review"</h1><p>{progress_words(@summary.shares)}</p></hgroup>
  </header>
  for tally in @tallies if tally.is_mine { <OwnDesk tally={tally}/> }
  if @summary.shares.all(share => share.forms == 0) {
    if @is_coordinator { <FirstSteps/> }
  } else {
    <Progress shares={@summary.shares}/>
    <div class="findings">
      <div class="sections">
        <ReadyForms forms={@summary.ready}/><Circles circles={@summary.circles}/>
      </div>
      <div class="sections">
        <Objections objections={@summary.objections}/><SilentDesks tallies={@tallies}/>
      </div>
    </div>
  }
}

fn progress_words(shares: [Share]) -> Text {
  total = shares.sum(share => share.forms)
  if total == 0 { return "No forms are under review yet." }
  retired = shares.first_where(share => share.standing is :retired) else panic("each has a share")
  start = "{retired.forms} of {total.with_noun("stamp", "stamps")} retired"
  if retired.yearly_count == 0 { return "{start}." }
  "{start}, which spares residents {retired.yearly_count.with_noun("stamping", "stampings")} a year."
}

view OwnDesk(tally: Tally) {
  <div class="card row own-desk">
    <strong>
      if tally.unanswered == 0 {
        "{tally.desk} has nothing to answer."
      } else {
        "{tally.desk} has {tally.unanswered.with_noun("form", "forms")} to answer."
      }
    </strong>
    if tally.overdue > 0 { <span class="badge danger">"{tally.overdue} overdue"</span> }
    <a class="button end" class.primary={tally.unanswered > 0} href="/desks/{tally.desk_id}">
      "Go to your desk"
    </a>
  </div>
}

view Progress(shares: List<Share>) {
  <div class="bar" aria-hidden="true">
    for share in shares if share.forms > 0 {
      <span class={share.standing.name} style.flex-grow={share.forms}></span>
    }
  </div>
  <nav class="shares" aria-label="Forms by where they stand">
    for share in shares {
      <a class={share.standing.name} href="/forms?filter=standing:{share.standing.name}">
        <strong>{locale.number(share.forms)}</strong>" "<span>{share.standing.label}</span>
      </a>
    }
  </nav>
}

view FirstSteps() {
  <ol class="first-steps">
    <li class="card">
      <a href="/desks">"Add the desks"</a>
      <p>"List each counter and office that handles residents' forms."</p>
    </li>
    <li class="card">
      <a href="/people">"Invite their clerks"</a>
      <p>"Then seat each on their desk's page, since only they can answer for it."</p>
    </li>
    <li class="card">
      <a href="/forms/new">"Add the forms"</a>
      <p>"Each desk on a form is asked whether it needs the stamp."</p>
    </li>
  </ol>
}

// Every desk in the town hall.
import ../../src/account
import ../../src/desks
import ../../src/workload { Tally }
import ./layout { Shell }

view DesksScreen() at "/desks" in Shell {
  live tallies = await Server.workload.tallies()
  live is_coordinator = await Server.account.is_coordinator()

  <title>"Desks"</title>
  <header>
    <hgroup><h1>"Desks"</h1><p>"How far each has got with the forms under review."</p></hgroup>
    if @is_coordinator { <NewDeskForm/> }
  </header>
  if @tallies.is_empty() { <p class="empty">"There are no desks yet."</p> }
  <ul class="tiles">
    for tally in @tallies.sorted_by(it => not it.is_mine) { <DeskTile tally={tally}/> }
  </ul>
  <p><a href="/desks/deleted">"Deleted desks"</a></p>
}

view DeskTile(tally: Tally) {
  live total = tally.answered + tally.unanswered

  <li class="card">
    <h2><a href="/desks/{tally.desk_id}">{tally.desk}</a></h2>
    <p class="muted">
      if @total == 0 { "No forms under review" } else { "{tally.answered} of {@total} answered" }
    </p>
    if @total > 0 {
      <progress aria-label="Answered" max={@total} value={tally.answered}></progress>
    }
    <div class="row">
      if tally.is_mine { <span class="badge primary">"Your desk"</span> }
      if tally.overdue > 0 { <span class="badge danger">"{tally.overdue} overdue"</span> }
      if not tally.has_clerks { <span class="badge warning">"Nobody sits here"</span> }
    </div>
  </li>
}

view NewDeskForm() {
  <form
    class="row"
    on.submit={
      _ = await Server.desks.add(form)
      form.reset()
    }
  >
    <div><input name="name" aria-label="New desk" placeholder="Name of a new desk" required/></div>
    <button class="primary">"Add desk"</button>
  </form>
}

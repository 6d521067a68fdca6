// The records of the forms and desks that have been deleted.
import ../../src/deleted
import ./layout { Shell }
import ./parts { History, When }

view DeletedFormsScreen() at "/forms/deleted" in Shell {
  live forms = await Server.deleted.forms()

  <title>"Deleted forms"</title>
  <header><hgroup><h1>"Deleted forms"</h1><p>"Each keeps its history."</p></hgroup></header>
  if @forms.is_empty() { <p class="empty">"No form has been deleted."</p> }
  <ul class="list">
    for form in @forms {
      <li>
        <div>
          <a href="/forms/{form.id}/history">"{form.deletion.author} {form.deletion.words}"</a>
          <small><When at={form.deletion.at}/></small>
        </div>
      </li>
    }
  </ul>
}

view DeletedDesksScreen() at "/desks/deleted" in Shell {
  live desks = await Server.deleted.desks()

  <title>"Deleted desks"</title>
  <header>
    <hgroup><h1>"Deleted desks"</h1><p>"Each keeps its seat changes and renames."</p></hgroup>
  </header>
  if @desks.is_empty() {
    <p class="empty">"No desk that had a clerk or was renamed has been deleted."</p>
  }
  <div class="sections">
    for desk in @desks {
      name = desk.name else "a desk whose name wasn't kept"
      <History title="Seat changes at {name}" lines={desk.history}/>
    }
  </div>
}

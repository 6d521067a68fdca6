// Every desk in the town hall.
import ../../src/account
import ../../src/desks
import ./layout { Shell }

view DesksScreen() at "/desks" in Shell {
  live all_desks = await Server.desks.list()
  live is_coordinator = await Server.account.is_coordinator()

  <title>"Desks"</title>
  <header>
    <h1>"Desks"</h1>
    if @is_coordinator { <NewDeskForm/> }
  </header>
  if @all_desks.is_empty() { <p class="empty">"There are no desks yet."</p> }
  <ul class="tiles">
    for desk in @all_desks {
      <li class="card"><h2><a href="/desks/{desk.id}">{desk.name}</a></h2></li>
    }
  </ul>
}

view NewDeskForm() {
  <form
    class="row"
    on.submit={
      _ = await Server.desks.add(form)
      form.reset()
    }
  >
    <div><input name="name" aria-label="New desk" placeholder="Name of a new desk" required/></div>
    <button class="primary">"Add desk"</button>
  </form>
}

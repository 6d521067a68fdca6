// The people who sit at a desk.
import avatar { Avatar }
import icons { Icon }
import text_search
import widgets/combobox { Option, SearchableSelect }
import ../../src/seats { Clerk }

pub view Clerks(desk_id: Text, clerks: List<Clerk>, may_change: Bool) {
  <aside class="card stack clerks">
    <h2>"Who answers for it"</h2>
    if clerks.is_empty() {
      <p class="muted">"Nobody sits here yet, so this desk can't answer."</p>
    }
    <ul class="list">
      for clerk in clerks {
        <li>
          <Avatar name={clerk.name}/>
          <div><strong>{clerk.name}</strong><small>"Seated by {clerk.seated_by}"</small></div>
          if may_change {
            <button
              class="ghost icon small"
              aria-label="Unseat {clerk.name}"
              data-tip="Unseat"
              on.click={await Server.seats.take_away(desk_id, clerk.id)}
            >
              <Icon name={icons.x}/>
            </button>
          }
        </li>
      }
    </ul>
    if may_change { <SeatForm desk_id={desk_id} clerks={clerks}/> }
  </aside>
}

view SeatForm(desk_id: Text, clerks: List<Clerk>) {
  var search = ""
  live candidates = Server.seats.candidates()
  live options = @candidates.map(
    everyone => everyone
      .filter(person => not clerks.any(clerk => clerk.id == person.id))
      .map(person => Option { value: person.id, label: "{person.name} ({person.email})" })
      .filter(option => text_search.contains(option.label, @search))
  )

  <form
    class="picker"
    on.submit={
      // allow(unchecked-edit): This only adds a seat, and its field starts out empty.
      await Server.seats.give(desk_id, form)
      form.reset()
      @search = ""
    }
  >
    <div>
      <SearchableSelect
        name="person_id"
        aria-label="Someone to seat"
        placeholder="Someone to seat"
        options={@options}
        on.search={@search = value}
        required
      />
    </div>
    <button>"Seat"</button>
  </form>
}

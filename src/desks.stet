// The town hall's desks.
import calls
import server/backend { Staff, Tx, User }
import ../share/words { DeskName }
import ./state { State, name_key }

pub data Desk { key id: Text, name: DeskName }

export query list(_: User, db: State) -> List<Desk> {
  db.desks.all_by(it => it.name).map(row => Desk { id: row.key(), name: row.value().name })
}

export mutation add(_: Staff, edit db: State, edit tx: Tx, name: DeskName) -> Text {
  id = tx.new_id()
  check_name_is_free(db, id, name)
  db.desks.insert(id, state.Desk { name })
  id
}

fn check_name_is_free(db: State, id: Str, name: Str) {
  if db.desks.find(it => it.name, name_key(name)) is some((other_id, other)) and other_id != id {
    fail calls.invalid("There's already a desk called {other.name}.")
  }
}

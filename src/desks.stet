// The town hall's desks.
import calls { Edit, Seen }
import server/backend { Staff, Tx, User }
import ../share/answers { Kind }
import ../share/words { DeskName }
import ./access
import ./account
import ./naming
import ./saved_form { Form }
import ./seats
import ./state { Rename, State }

pub data Desk { key id: Text, name: DeskName }

pub fn name_of(db: State, id: Str) -> Text {
  db.desks.get(id)?.name else panic("a desk that's on a form isn't deleted")
}

// The names of the form's desks that give this kind of answer.
pub fn names_with(db: State, form: Form, kind: Kind) -> List<Text> {
  form.answers.filter((_, answer) => answer.kind() == kind).map((id, _) => name_of(db, id))
}

pub fn by_name(db: State) -> List<Desk> {
  db.desks.all_by(it => it.name).map(row => Desk { id: row.key(), name: row.value().name })
}

export query list(_: User, db: State) -> List<Desk> { by_name(db) }

export query one(_: User, db: State, id: Text) -> Desk {
  Desk { id, name: access.desk(db, id).name }
}

export mutation add(_: Staff, edit db: State, edit tx: Tx, name: DeskName) -> Text {
  id = tx.new_id()
  naming.check_new(db, :desk, id, name)
  db.desks.insert(id, state.Desk { name })
  id
}

export mutation rename(
  _: Staff,
  edit db: State,
  edit tx: Tx,
  id: Text,
  change: Edit<DeskName>,
) -> DeskName {
  // No form gets a new revision, so a rename stops no retirement.
  claim identical(db.forms, (old db).forms) and identical(db.history, (old db).history)

  old_name = access.desk(db, id).name
  name = change.over(old_name)
  if name == old_name { return name }
  naming.check_new(db, :desk, id, name)

  db.desks.put(id, state.Desk { name })
  line = Rename {
    author_id: tx.user_id,
    author: account.name_of(db, tx.user_id),
    at: tx.now,
    old_name,
    new_name: name,
  }

  db.renames.insert((id, tx.new_id()), line)
  name
}

export mutation delete(_: Staff, edit db: State, edit tx: Tx, seen: Seen<Desk>) {
  id = seen.value.id
  saved = access.desk(db, id)
  seen.check_unchanged(Desk { id, name: saved.name })
  count = db.forms.count_by(it => it.desk, id)
  if count > 0 {
    fail calls.invalid(
      "This desk can't be deleted, since it's on {count.with_noun("form", "forms")}."
    )
  }

  seats.vacate(edit db, edit tx, db.seats.all().under(id).keys())
  db.desks.remove(id)
  db.deleted_desks.insert(id, saved)
}

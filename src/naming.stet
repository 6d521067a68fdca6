// Keeps the names of people and desks and the titles of forms apart, and finds things by them.
// wording.stet says which names look alike.
//
// Earlier builds saved names that would now be refused, such as two that look alike or one with a
// direction control. Those still work when they're typed exactly, which `find`, `needs_retyping`
// and `check_same_invitee` allow for.
import calls
import ./state { State }
import ./wording { name_key }

pub type Kind = person | desk | form

// A form's name is its title.
pub data Named { id: Text, name: Text }

// A person counts even if they're only invited or are disabled, and a form even if it's retired.
fn with_key(db: State, kind: Kind, take key: Text) -> List<Named> {
  match kind {
    :person =>
      db.names.all_with_key(it => it.name, key).to_list().map(((id, name)) => Named { id, name })
    :desk => db.desks
      .all_with_key(it => it.name, key)
      .map(row => Named { id: row.key(), name: row.value().name })
    :form => db.forms
      .all_with_key(it => it.title, key)
      .map(row => Named { id: row.key(), name: row.read(form => Text(form.details.title)) })
  }
}

// The saved name that this one looks like, unless that only belongs to `id`.
pub fn look_alike(db: State, kind: Kind, id: Str, name: Str) -> Text? {
  with_key(db, kind, name_key(name)).first_where(other => other.id != id)?.name
}

// Refuses a name that `id` can't be given.
pub fn check_new(db: State, kind: Kind, id: Str, name: Str) {
  wording.check_name(name)
  taken = look_alike(db, kind, id, name) else return
  fail calls.invalid(match kind {
    :person => "There's already someone called {taken}. Add something, as in “Sato (Tax)”."
    :desk => "There's already a desk called {taken}."
    :form => "There's already a form called {taken}."
  })
}

// An address is only invited again under the name that it has, which isn't checked as a new one.
pub fn check_same_invitee(saved: Str, name: Str) {
  if name == saved { return }
  wording.check_name(name)
  fail calls.invalid(
    "That address was invited as {saved}. To use another name, withdraw the invitation first."
  )
}

// A name in a pasted cell, which can be of any length. Two that look alike have the same key.
pub data Cell { text: Str, key: Text }

pub fn Cell.new(text: Str) -> Cell {
  // One that's far longer than any name looks like none. Its key could take more memory than a
  // request has.
  if text.char_count() > 1_000 { return Cell { text, key: text } }
  Cell { text, key: name_key(text) }
}

pub type Found = nothing | one(Named) | several

// Finds the only one whose name looks like the cell, or else the one that has exactly that name.
pub fn find(db: State, kind: Kind, take cell: Cell) -> Found {
  if cell.text.is_empty() { return :nothing }  // It would look like a name that's invisible.
  var alike = with_key(db, kind, cell.key)
  if alike.is_empty() { return :nothing }
  meant = alike.find_where(it => alike.size == 1 or it.name == cell.text) else return :several
  :one(alike.swap_remove(meant))
}

// Whether a pasted name has a direction control, and isn't exactly the one that it found.
pub fn needs_retyping(name: Str, found: Found) -> Bool {
  wording.has_direction_control(name) and not (found is :one(it) and it.name == name)
}

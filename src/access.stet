// Who may do what. Everyone who is signed in may read the whole review, and an export that takes
// `Staff` is only for coordinators. The other tests of who is calling are here.
import calls
import server/backend { User }
import ./roles { Role }
import ./saved_form { Form }
import ./state { Desk, State }

pub fn desk(db: State, id: Str) -> Desk {
  db.desks.get(id) else fail calls.not_found("There's no such desk. It may have been deleted.")
}

pub fn form(db: State, id: Str) -> Form {
  db.forms.get(id) else fail calls.not_found("There's no such form. It may have been deleted.")
}

// Returns the form if it may still be changed.
pub fn open_form(db: State, id: Str) -> Form {
  saved = form(db, id)
  if saved.is_retired {
    fail calls.invalid("This stamp has already been retired. A coordinator can bring it back.")
  }

  saved
}

pub fn may_edit(user: User, saved: Form) -> Bool {
  user.role >= Role.coordinator.rank() and not saved.is_retired
}

// No role counts here, not even an admin's.
pub fn may_answer(db: State, user: User, desk_id: Str) -> Bool { db.sits_at(desk_id, user.id) }

pub fn own_desk(db: State, user: User, id: Str) -> Desk {
  saved = desk(db, id)
  if not may_answer(db, user, id) {
    fail calls.forbidden("Only someone who sits at {saved.name} can change its answer.")
  }

  saved
}

// Otherwise a coordinator could sit down at a desk that objects, and change its answer.
pub fn check_may_seat(coordinator_id: Str, person_id: Str) {
  if person_id == coordinator_id {
    fail calls.forbidden("You can't seat yourself. Ask another coordinator to.")
  }
}

// Who may do what. Everyone who is signed in may read the whole review, and an export that takes
// `Staff` is only for coordinators. The other tests of who is calling are here.
import calls
import ./state { Desk, State }

pub fn desk(db: State, id: Str) -> Desk {
  db.desks.get(id) else fail calls.not_found("There's no such desk. It may have been deleted.")
}

// Otherwise a coordinator could sit down at a desk that objects, and change its answer.
pub fn check_may_seat(coordinator_id: Str, person_id: Str) {
  if person_id == coordinator_id {
    fail calls.forbidden("You can't seat yourself. Ask another coordinator to.")
  }
}

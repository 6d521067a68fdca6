// What's left of the desks and forms that have been deleted. The most recently added come first.
import server/backend { User }
import ./desk_history
import ./history { Line }
import ./state { State }

// An earlier build didn't keep the name of a desk that it deleted.
pub data DeletedDesk { key id: Text, name: Text?, history: List<Line> }

// Only those that were renamed, or where someone once sat.
export query desks(_: User, db: State) -> List<DeletedDesk> {
  seated = db.seat_changes.all().keys().map(key => key.0)
  renamed = db.renames.all().keys().map(key => key.0)
  ids = Set.of(seated + renamed).keys().sorted().reversed()
  ids.filter(id => not db.desks.has(id)).map(id => DeletedDesk {
    id,
    name: db.deleted_desks.get(id)?.name,
    history: desk_history.lines(db, id),
  })
}

// `deletion` is the last line of its history.
pub data DeletedForm { key id: Text, deletion: Line }

export query forms(_: User, db: State) -> List<DeletedForm> {
  var found = List<DeletedForm>(), passed: Text? = none

  // This reads just the last line of each history, however long that is.
  while db.history.all().before(passed).reversed().limit(1).to_list() is [((id, _), entry)] {
    if not db.forms.has(id) {
      found.push(DeletedForm { id, deletion: history.shown(db, entry) })
    }

    passed = id
  }

  found
}

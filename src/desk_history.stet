// What has happened at each desk: the seats that were given or lost there, and its renames. The
// page lists both under "Seat changes".
import server/backend { User }
import server/members
import ./history { Line }
import ./state { State }

export query of_desk(_: User, db: State, desk_id: Text) -> List<Line> {
  // A clerk can call this, and an account has an email address.
  claim never uses members.Members.get
  claim never uses members.Members.list

  lines(db, desk_id)
}

// The newest comes first.
pub fn lines(db: State, desk_id: Str) -> List<Line> {
  seatings = db.seat_changes.all().under(desk_id).to_list().map(((key, change)) => {
    words = if change.is_given { "seated {change.holder}" } else { "unseated {change.holder}" }
    (key.2, Line { author: change.author, at: change.at, words })
  })

  renames = db.renames.all().under(desk_id).to_list().map(((key, rename)) => {
    words = "renamed the desk from “{rename.old_name}” to “{rename.new_name}”"
    (key.1, Line { author: rename.author, at: rename.at, words })
  })

  (seatings + renames).sorted_by(((id, _)) => id).reversed().map(((_, line)) => line)
}

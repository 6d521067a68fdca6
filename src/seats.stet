// Who sits at each desk, and so may answer for it.
import calls
import server/backend { Staff, Tx, User }
import server/members
import ./access
import ./account
import ./state { Seat, SeatChange, State }

pub data Clerk { key id: Text, name: Text, seated_by: Text }
pub data Candidate { key id: Text, name: Text, email: Text }

export query at_desk(_: User, db: State, desk_id: Text) -> List<Clerk> {
  // A clerk can call this, and an account has an email address.
  claim never uses members.Members.get
  claim never uses members.Members.list

  db.seats.all().under(desk_id).map(row => Clerk {
    id: row.key().1,
    name: account.name_of(db, row.key().1),
    seated_by: account.name_of(db, row.value().given_by),
  })
}

// The people whom this coordinator could seat. The address tells apart any namesakes that an
// earlier build let in.
export query candidates(staff: Staff) -> List<Candidate> {
  others = state.database.members().list().items.filter(it => it.id != staff.id and not it.disabled)
  others.map(member => Candidate {
    id: member.id,
    name: account.name_of(state.database.state(), member.id),
    email: member.name,
  })
}

export mutation give(_: Staff, edit db: State, edit tx: Tx, desk_id: Text, person_id: Text) {
  claim succeeds
    == ((old db).desks.row(desk_id) is not none
      and person_id != (old tx).user_id
      and (old tx).members.get(person_id)?.disabled == false)
  claim if succeeds { db.sits_at(desk_id, person_id) }
  claim db.keeps_other_seats(old db, (desk_id, person_id))

  _ = access.desk(db, desk_id)
  access.check_may_seat(tx.user_id, person_id)
  person = tx.members.get(person_id) else fail calls.not_found("That person has no account.")
  if person.disabled { fail calls.invalid("That person's account is disabled.") }
  if db.sits_at(desk_id, person_id) { return }
  db.seats.insert((desk_id, person_id), Seat { given_by: tx.user_id })
  db.seat_changes.insert(
    (desk_id, person_id, tx.new_id()),
    change_of(db, tx, person_id, is_given: true),
  )
}

export mutation take_away(_: Staff, edit db: State, edit tx: Tx, desk_id: Text, person_id: Text) {
  claim succeeds and not db.sits_at(desk_id, person_id)
  claim db.keeps_other_seats(old db, (desk_id, person_id))

  vacate(edit db, edit tx, [(desk_id, person_id)])
}

pub fn vacate_all(edit db: State, edit tx: Tx, person_id: Str) {
  claim every key: (Text, Text) {
    db.seats.row(key) == if key.1 == person_id { none } else { (old db).seats.row(key) }
  }

  claim every key: (Text, Text) {
    db.seats.row(key) == (old db).seats.row(key) or db.traces_seat(old db, key)
  }

  vacate(edit db, edit tx, db.seats.all().keys().filter(key => key.1 == person_id))
}

// Frees those of these seats that are held. Each key is a desk's id and a person's.
pub fn vacate(edit db: State, edit tx: Tx, keys: [(Text, Text)]) {
  line_id = tx.new_id()
  for done, key in keys {
    invariant every seat: (Text, Text) {
      db.seats.row(seat) == if keys[..done].has(seat) { none } else { (old db).seats.row(seat) }
    }

    invariant every seat: (Text, Text) {
      line = (seat.0, seat.1, line_id)
      if db.seats.row(seat) == (old db).seats.row(seat) {
        db.seat_changes.row(line) == (old db).seat_changes.row(line)
      } else {
        db.seat_changes.row(line) is not none and (old db).seat_changes.row(line) is none
      }
    }

    if not db.seats.has(key) { continue }
    db.seats.remove(key)
    db.seat_changes.insert((key.0, key.1, line_id), change_of(db, tx, key.1, is_given: false))
  }
}

fn change_of(db: State, tx: Tx, person_id: Str, is_given: Bool) -> SeatChange {
  SeatChange {
    author_id: tx.user_id,
    author: account.name_of(db, tx.user_id),
    at: tx.now,
    holder: account.name_of(db, person_id),
    is_given,
  }
}

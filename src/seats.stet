// Who sits at each desk, and so may answer for it.
import calls
import server/backend { Staff, Tx, User }
import server/members
import ./access
import ./account
import ./state { Seat, State }

pub data Clerk { key id: Text, name: Text, seated_by: Text }
pub data Candidate { key id: Text, name: Text, email: Text }

export query at_desk(_: User, db: State, desk_id: Text) -> List<Clerk> {
  // A clerk can call this, and an account has an email address.
  claim never uses members.Members.get
  claim never uses members.Members.list

  db.seats.all().under(desk_id).map(row => Clerk {
    id: row.key().1,
    name: account.name_of(db, row.key().1),
    seated_by: account.name_of(db, row.value().given_by),
  })
}

// The people whom this coordinator could seat. The address tells namesakes apart.
export query candidates(staff: Staff) -> List<Candidate> {
  others = state.database.members().list().items.filter(it => it.id != staff.id and not it.disabled)
  others.map(member => Candidate {
    id: member.id,
    name: account.name_of(state.database.state(), member.id),
    email: member.name,
  })
}

export mutation give(_: Staff, edit db: State, edit tx: Tx, desk_id: Text, person_id: Text) {
  claim succeeds
    == ((old db).desks.row(desk_id) is not none
      and person_id != (old tx).user_id
      and (old tx).members.get(person_id)?.disabled == false)
  claim if succeeds { db.sits_at(desk_id, person_id) }
  claim db.keeps_other_seats(old db, (desk_id, person_id))

  _ = access.desk(db, desk_id)
  access.check_may_seat(tx.user_id, person_id)
  person = tx.members.get(person_id) else fail calls.not_found("That person has no account.")
  if person.disabled { fail calls.invalid("That person's account is disabled.") }
  if db.sits_at(desk_id, person_id) { return }
  db.seats.insert((desk_id, person_id), Seat { given_by: tx.user_id })
}

export mutation take_away(_: Staff, edit db: State, desk_id: Text, person_id: Text) {
  claim succeeds and not db.sits_at(desk_id, person_id)
  claim db.keeps_other_seats(old db, (desk_id, person_id))

  db.seats.remove((desk_id, person_id))
}

pub fn vacate_all(edit db: State, person_id: Str) {
  claim every key: (Text, Text) {
    db.seats.row(key) == if key.1 == person_id { none } else { (old db).seats.row(key) }
  }

  for key in db.seats.all().keys() {
    if key.1 == person_id { db.seats.remove(key) }
  }
}

// What coordinators and admins do to other people's accounts. Each can change those of a lower
// rank, and admins can also demote or disable each other. Nobody can change their own, so an admin
// is always left.
//
// Nothing here sets a password or an address, since whoever can do that can sign in as anyone, and
// read what's private to them. People choose their own passwords, by a link that's mailed to them.
import calls
import fields
import server/backend { After, Staff, Tx }
import server/members
import server/password_reset
import ../share/words { UserName }
import ./account
import ./account_mail
import ./naming
import ./roles
import ./roles { Role }
import ./seats
import ./state { database, State }
import ./wording

// The first admin comes from the settings, since there's nobody to invite them. If no admin can
// sign in, a new ADMIN_EMAIL adds another, who can then disable the old ones.
pub fn add_first_admin() {
  members.add_admin_from_env_with(
    "ADMIN_EMAIL",
    "ADMIN_PASSWORD",
    database,
    Role.admin.rank(),
    (draft, admin) => {
      draft.state.names.insert(admin.id, free_admin_name(draft.state, admin.id))
    },
  )
}

// The first of Admin, Admin 2 and so on that looks like nobody's name.
fn free_admin_name(db: State, admin_id: Str) -> UserName {
  var name: UserName = "Admin", number = 1
  while naming.look_alike(db, :person, admin_id, name) is not none {
    invariant wording.is_visible(name)

    number += 1
    name = "Admin {number}"
  }

  name
}

pub data Person {
  key id: Text,
  name: Text,
  email: Text,
  role: Role,
  is_invited: Bool,
  is_disabled: Bool,
  may_change: Bool,
}

pub Person is fields.Fields

export query list(staff: Staff) -> List<Person> {
  database.members().list().items.map(member => Person {
    id: member.id,
    name: account.name_of(database.state(), member.id),
    email: member.name,
    role: roles.with_rank(member.role),
    is_invited: member.invited,
    is_disabled: member.disabled,
    may_change: member.role < staff.role
      or (member.role == staff.role and staff.role >= Role.admin.rank() and member.id != staff.id),
  })
}

// Adds a member, and mails them a link. Until they've used it, inviting them again sends a new one.
// Checking the mail settings needs a port, which a transaction can't use. So this returns `After`,
// and Invitation's `save` is the transaction.
export mutation invite(_: Staff, name: UserName, email: Text, role: Role) -> After<Invitation, ()> {
  account_mail.check_can_send()
  After(Invitation { name, email, role })
}

data Invitation { name: UserName, email: Text, role: Role }

Invitation is backend.Change {
  fn save(self, staff: Staff, edit db: State, edit tx: Tx) {
    if @role is not :clerk { roles.check_at_least(staff.role, :admin) }
    member = password_reset.invite(edit tx, @email, members.as_staff(staff), database)
    members.set_role(edit tx, member.id, @role.rank(), members.as_staff(staff), database)

    if db.names.get(member.id) is some(saved) {
      naming.check_same_invitee(saved, @name)
    } else {
      naming.check_new(db, :person, member.id, @name)
      db.names.insert(member.id, @name)
    }
  }
}

// Removes someone who hasn't accepted, which ends their link and frees their address and name.
export mutation withdraw(staff: Staff, edit db: State, edit tx: Tx, id: Text) {
  claim if succeeds {
    every desk_id: Text { not db.sits_at(desk_id, id) }
  }

  members.withdraw_invitation(edit tx, id, members.as_staff(staff), database)
  seats.vacate_all(edit db, edit tx, id)  // This comes first, since its lines need the name.

  // A name may only go with its account, and the library doesn't tell the prover that it has gone.
  if tx.members.get(id) is not none { panic("withdrawing an invitation removes its account") }
  db.names.remove(id)
}

export mutation set_role(staff: Staff, edit _db: State, edit tx: Tx, id: Text, role: Role) {
  roles.check_at_least(staff.role, :admin)
  members.set_role(edit tx, id, role.rank(), members.as_staff(staff), database)
}

// For someone who has left. They're signed out and can't sign in, and they lose their seats. Their
// answers stay.
export mutation set_disabled(
  staff: Staff,
  edit db: State,
  edit tx: Tx,
  id: Text,
  is_disabled: Bool,
) {
  claim before members.disable(id: disabled_id) { is_disabled and disabled_id == id }

  // Whatever was saved before, an account has no seat once it's disabled, or newly enabled.
  claim if succeeds and (is_disabled or (old tx).members.get(id)?.disabled == true) {
    every desk_id: Text { not db.sits_at(desk_id, id) }
  }

  was_disabled = tx.members.get(id)?.disabled == true
  if is_disabled {
    members.disable(edit tx, id, members.as_staff(staff), database)
  } else {
    members.enable(edit tx, id, members.as_staff(staff), database)
  }

  // An earlier build could seat someone who was disabled.
  if is_disabled or was_disabled { seats.vacate_all(edit db, edit tx, id) }
}

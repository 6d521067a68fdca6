// What the server saves, and the rules that it follows. Rows are held in memory, and each change is
// synced to a log on disk before the reply is sent.
import unicode
import server/members
import server/saved_state
import server/store
import ../share/words { DeskName, UserName }
import ./roles { Role }

pub data Desk { name: DeskName }

// Two names have the same key if a reader would take them for the same, as with Tax and ｔａｘ.
pub fn name_key(name: Str) -> Text { unicode.name_key(unicode.nfkc(name)) }

pub data DeskIndexes { name: store.Index<Text> }

pub DeskIndexes is store.Indexes<Text, Desk> {
  fn add_keys(edit self, _id: Text, desk: Desk) { @name.add_unique(name_key(desk.name)) }
}

// A person's right to answer for a desk, and the id of the coordinator who gave it.
pub data Seat { given_by: Text }

// Everyone who is signed in may see all of these rows.
pub type State {
  // By user id. Show these to others, and not email addresses.
  pub names: store.Table<Text, UserName> = store.Table(),
  pub desks: store.Table<Text, Desk, store.InMemory, DeskIndexes> = store.Table(),
  pub seats: store.Table<(Text, Text), Seat> = store.Table(),  // by desk id and user id
}

pub State is store.Tables

pub fn State.sits_at(self, desk_id: Str, user_id: Str) -> Bool { @seats.has((desk_id, user_id)) }

pub const database = saved_state.Database<State>.new()

// Users sign in with an email address that they've shown is theirs. Their session is in a cookie.
pub const store_options: saved_state.Options = saved_state.Options {
  members: members.Options {
    token_transport: :cookie,
    names: :confirmed_emails,
    // So that an admin who leaves can be removed by another. Any admin can then demote or disable
    // the rest, so say that in your README.
    top_role: Role.admin.rank(),
  },
}

pub State is saved_state.Stored {
  keeps_members = true
  keeps_jobs = true
  staff_role = Role.coordinator.rank()  // The lowest rank for an export that takes `Staff`.

  // This runs after every change, whichever mutation, job or sign-up made it. If a rule is broken,
  // nothing is saved. To add a rule, copy one of these, and test it in state.tests.
  fn rules(before: State, after: State, edit tx: saved_state.Tx) {
    // A new table won't compile until it's listed here. Give it a rule, or write `name: _`.
    State { names, desks, seats } = after

    only_own_name = names.all_changes(before.names, (member_id, _, _) => member_id == tx.user_id)
    tx.guard_rule(
      "only a coordinator can set someone else's name",
      only_own_name or tx.role >= Role.coordinator.rank(),
    )

    is_coordinator = tx.role >= Role.coordinator.rank()
    same_desks = desks.all_changes(before.desks, (_, _, _) => false)
      and seats.all_changes(before.seats, (_, _, _) => false)
    kept_desks = tx.keeps_rule(
      "only a coordinator changes the desks and their seats",
      is_coordinator or same_desks,
    )
    proved require kept_desks

    seated_by_another = seats.all_changes(before.seats, (key, _, new_seat) => {
      seat = new_seat else return true
      seat.given_by == tx.user_id and key.1 != tx.user_id
    })

    kept_seats = tx.keeps_rule("nobody seats themselves", seated_by_another)
    proved require kept_seats
  }
}

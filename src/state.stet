// What the server saves. Rows are held in memory, and each change is synced to a log on disk before
// the reply is sent. rules.stet says how they may change.
import server/members
import server/saved_state
import server/store
import ../share/words { DeskName, Explanation, UserName }
import ./roles { Role }
import ./saved_form { Form }
import ./wording { has_direction_control, is_visible, name_key }

part rules

// An earlier build let in some names and titles that look alike. So a rule keeps new ones apart,
// and not a unique index, which would refuse that data.
pub data NameIndexes { name: store.Index<Text> }

pub NameIndexes is store.Indexes<Text, UserName> {
  fn add_keys(edit self, _user_id: Text, name: UserName) { @name.add(name_key(name)) }
}

pub data Desk { name: DeskName }

pub data DeskIndexes { name: store.Index<Text> }

pub DeskIndexes is store.Indexes<Text, Desk> {
  fn add_keys(edit self, _id: Text, desk: Desk) { @name.add(name_key(desk.name)) }
}

// A person's right to answer for a desk, and the id of the coordinator who gave it.
pub data Seat { given_by: Text }

// A seat that was given or lost. It has the names that both people had then, since an invitation
// can be withdrawn.
pub data SeatChange { author_id: Text, author: Text, at: Moment, holder: Text, is_given: Bool }

pub data Rename {
  author_id: Text,
  author: Text,
  at: Moment,
  old_name: DeskName,
  new_name: DeskName,
}

pub data FormIndexes { title: store.Index<Text>, desk: store.Index<Text> }

pub FormIndexes is store.Indexes<Text, Form> {
  fn add_keys(edit self, _id: Text, form: Form) {
    @title.add(name_key(form.details.title))
    for desk_id, _ in form.answers { @desk.add(desk_id) }
  }
}

// One line of a form's history. It's saved in words, so that it still says what happened after a
// desk has been renamed or deleted. events.stet says what each kind of line puts in these fields.
pub data Entry {
  author_id: Text,
  at: Moment,
  words: Text,
  answered_for: Text? = none,  // a desk's id
  removal: Removal? = none,
  why_deleted: Explanation? = none,
}

// Which desk was taken off the form, and why.
pub data Removal { desk_id: Text, why: Explanation }

// The lines about each desk's answer, by form id and desk id.
pub data EntryIndexes { answer: store.Index<(Text, Text)> }

pub EntryIndexes is store.Indexes<(Text, Text), Entry> {
  fn add_keys(edit self, key: (Text, Text), entry: Entry) {
    if entry.answered_for is some(desk_id) { @answer.add((key.0, desk_id)) }
  }
}

// Everyone who is signed in may see all of these rows.
pub type State {
  // By user id. Show these to others, and not email addresses.
  pub names: store.Table<Text, UserName, store.InMemory, NameIndexes> = store.Table(),
  pub desks: store.Table<Text, Desk, store.InMemory, DeskIndexes> = store.Table(),
  pub deleted_desks: store.Table<Text, Desk> = store.Table(),  // to name their histories by
  pub seats: store.Table<(Text, Text), Seat> = store.Table(),  // by desk id and user id
  // By desk id and user id, and then in order. These stay when their desk is deleted.
  pub seat_changes: store.Table<(Text, Text, Text), SeatChange> = store.Table(),
  // By desk id, and then in order. These stay too.
  pub renames: store.Table<(Text, Text), Rename> = store.Table(),
  pub forms: store.Table<Text, Form, store.InMemory, FormIndexes> = store.Table(),
  // By form id, and then in order.
  pub history: store.Table<(Text, Text), Entry, store.InMemory, EntryIndexes> = store.Table(),
}

pub State is store.Tables

pub fn State.sits_at(self, desk_id: Str, user_id: Str) -> Bool {
  // The rules and the mutations both call this, so only this claim would notice a mistake in it.
  claim result == (@seats.row((desk_id, user_id)) is not none)

  @seats.has((desk_id, user_id))
}

// Whether this seat has gained a line.
pub fn State.traces_seat(self, before: State, seat: (Text, Text)) -> Bool {
  claim result == any line_id: Text {
    line = (seat.0, seat.1, line_id)
    @seat_changes.row(line) is not none and before.seat_changes.row(line) is none
  }

  @seat_changes.all().under(seat).keys().any(line => not before.seat_changes.has(line))
}

// Whether every form but this one is as it was.
pub spec fn State.keeps_other_forms(self, before: State, form_id: Str) -> Bool {
  every id: Text {
    id == form_id or identical(@forms.row(id), before.forms.row(id))
  }
}

// The length of the form's history, which is its revision.
pub spec fn State.line_count(self, form_id: Text) -> Int { @history.count_in(:under(form_id)) }

// Whether this form is as it was, and its history has gained no line.
pub spec fn State.keeps_form(self, before: State, form_id: Text) -> Bool {
  identical(@forms.row(form_id), before.forms.row(form_id))
    and @line_count(form_id) == before.line_count(form_id)
}

pub spec fn State.keeps_other_seats(self, before: State, seat: (Text, Text)) -> Bool {
  every key: (Text, Text) { key == seat or @seats.row(key) == before.seats.row(key) }
}

pub const database = saved_state.Database<State>.new()

// Users sign in with an email address that they've shown is theirs. Their session is in a cookie.
pub const store_options: saved_state.Options = saved_state.Options {
  members: members.Options {
    token_transport: :cookie,
    names: :confirmed_emails,
    // So that an admin who leaves can be removed by another.
    top_role: Role.admin.rank(),
  },
}

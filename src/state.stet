// What the server saves, and the rules that it follows. Rows are held in memory, and each change is
// synced to a log on disk before the reply is sent.
import server/members
import server/saved_state
import server/store
import ../share/words { DeskName, Explanation, UserName }
import ./roles { Role }
import ./saved_form { Form }
import ./wording { has_direction_control, is_visible, name_key }

// An earlier build let in some names and titles that look alike. So a rule keeps new ones apart,
// and not a unique index, which would refuse that data.
pub data NameIndexes { name: store.Index<Text> }

pub NameIndexes is store.Indexes<Text, UserName> {
  fn add_keys(edit self, _user_id: Text, name: UserName) { @name.add(name_key(name)) }
}

pub data Desk { name: DeskName }

pub data DeskIndexes { name: store.Index<Text> }

pub DeskIndexes is store.Indexes<Text, Desk> {
  fn add_keys(edit self, _id: Text, desk: Desk) { @name.add(name_key(desk.name)) }
}

// A person's right to answer for a desk, and the id of the coordinator who gave it.
pub data Seat { given_by: Text }

// A seat that was given or lost. It has the names that both people had then, since an invitation
// can be withdrawn.
pub data SeatChange { author_id: Text, author: Text, at: Moment, holder: Text, is_given: Bool }

pub data Rename {
  author_id: Text,
  author: Text,
  at: Moment,
  old_name: DeskName,
  new_name: DeskName,
}

pub data FormIndexes { title: store.Index<Text>, desk: store.Index<Text> }

pub FormIndexes is store.Indexes<Text, Form> {
  fn add_keys(edit self, _id: Text, form: Form) {
    @title.add(name_key(form.details.title))
    for desk_id, _ in form.answers { @desk.add(desk_id) }
  }
}

// One line of a form's history. It's saved in words, so that it still says what happened after a
// desk has been renamed or deleted. events.stet says what each kind of line puts in these fields.
pub data Entry {
  author_id: Text,
  at: Moment,
  words: Text,
  answered_for: Text? = none,  // a desk's id
  removal: Removal? = none,
  why_deleted: Explanation? = none,
}

// Which desk was taken off the form, and why.
pub data Removal { desk_id: Text, why: Explanation }

// The lines about each desk's answer, by form id and desk id.
pub data EntryIndexes { answer: store.Index<(Text, Text)> }

pub EntryIndexes is store.Indexes<(Text, Text), Entry> {
  fn add_keys(edit self, key: (Text, Text), entry: Entry) {
    if entry.answered_for is some(desk_id) { @answer.add((key.0, desk_id)) }
  }
}

// Everyone who is signed in may see all of these rows.
pub type State {
  // By user id. Show these to others, and not email addresses.
  pub names: store.Table<Text, UserName, store.InMemory, NameIndexes> = store.Table(),
  pub desks: store.Table<Text, Desk, store.InMemory, DeskIndexes> = store.Table(),
  pub deleted_desks: store.Table<Text, Desk> = store.Table(),  // to name their histories by
  pub seats: store.Table<(Text, Text), Seat> = store.Table(),  // by desk id and user id
  // By desk id and user id, and then in order. These stay when their desk is deleted.
  pub seat_changes: store.Table<(Text, Text, Text), SeatChange> = store.Table(),
  // By desk id, and then in order. These stay too.
  pub renames: store.Table<(Text, Text), Rename> = store.Table(),
  pub forms: store.Table<Text, Form, store.InMemory, FormIndexes> = store.Table(),
  // By form id, and then in order.
  pub history: store.Table<(Text, Text), Entry, store.InMemory, EntryIndexes> = store.Table(),
}

pub State is store.Tables

pub fn State.sits_at(self, desk_id: Str, user_id: Str) -> Bool {
  // The rules and the mutations both call this, so only this claim would notice a mistake in it.
  claim result == (@seats.row((desk_id, user_id)) is not none)

  @seats.has((desk_id, user_id))
}

// Whether this seat has gained a line.
pub fn State.traces_seat(self, before: State, seat: (Text, Text)) -> Bool {
  claim result == any line_id: Text {
    line = (seat.0, seat.1, line_id)
    @seat_changes.row(line) is not none and before.seat_changes.row(line) is none
  }

  @seat_changes.all().under(seat).keys().any(line => not before.seat_changes.has(line))
}

// Whether the form's history has gained such a line.
fn State.gains_line(self, before: State, form_id: Str, fits: fn(Entry) -> Bool) -> Bool {
  @history.all().under(form_id).keys().any(key => {
    not before.history.has(key) and @history.get(key) is some(entry) and fits(entry)
  })
}

// Whether every form but this one is as it was.
pub spec fn State.keeps_other_forms(self, before: State, form_id: Str) -> Bool {
  every id: Text {
    id == form_id or identical(@forms.row(id), before.forms.row(id))
  }
}

pub spec fn State.line_count(self, form_id: Text) -> Int { @history.count_in(:under(form_id)) }

// Whether this form is as it was, and its history has gained no line.
pub spec fn State.keeps_form(self, before: State, form_id: Text) -> Bool {
  identical(@forms.row(form_id), before.forms.row(form_id))
    and @line_count(form_id) == before.line_count(form_id)
}

pub spec fn State.keeps_other_seats(self, before: State, seat: (Text, Text)) -> Bool {
  every key: (Text, Text) { key == seat or @seats.row(key) == before.seats.row(key) }
}

pub const database = saved_state.Database<State>.new()

// Users sign in with an email address that they've shown is theirs. Their session is in a cookie.
pub const store_options: saved_state.Options = saved_state.Options {
  members: members.Options {
    token_transport: :cookie,
    names: :confirmed_emails,
    // So that an admin who leaves can be removed by another.
    top_role: Role.admin.rank(),
  },
}

pub State is saved_state.Stored {
  keeps_members = true
  keeps_jobs = true
  staff_role = Role.coordinator.rank()  // The lowest rank for an export that takes `Staff`.

  // This runs after every change, whichever mutation or job made it. If a rule is broken,
  // nothing is saved. state.tests breaks each on purpose.
  fn rules(before: State, after: State, edit tx: saved_state.Tx) {
    State { names, desks, deleted_desks, seats, seat_changes, renames, forms, history } = after
    is_coordinator = tx.role >= Role.coordinator.rank()

    only_own_name = names.all_changes(before.names, (member_id, _, _) => member_id == tx.user_id)
    kept_names = tx.keeps_rule(
      "only a coordinator can set someone else's name",
      only_own_name or is_coordinator,
    )
    proved require kept_names

    // A history finds its authors' names here. The only account that's ever removed is one whose
    // invitation is withdrawn (main.stet), which has never signed in.
    names_stay = names.all_changes(before.names, (member_id, old_name, new_name) => {
      old_name is none or (new_name is none and tx.members.get(member_id) is none)
    })

    kept_fixed = tx.keeps_rule("a name never changes, and only goes with its account", names_stay)
    proved require kept_fixed

    people_apart = names.all_new_values(
      before.names,
      name => name,
      name => names.count_by(it => it.name, name_key(name)) == 1,
    )
    kept_apart = tx.keeps_rule("nobody's new name looks like another's", people_apart)
    proved require kept_apart

    // This one is only checked. No proof of it was found, even for a change that sets no role.
    only_clerks = tx.members.new_roles().all(it => it.role == Role.clerk.rank())
    tx.guard_rule("only an admin promotes", only_clerks or tx.role >= Role.admin.rank())

    same_desks = desks.all_changes(before.desks, (_, _, _) => false)
      and seats.all_changes(before.seats, (_, _, _) => false)
    kept_desks = tx.keeps_rule(
      "only a coordinator changes the desks and their seats",
      is_coordinator or same_desks,
    )
    proved require kept_desks

    is_remembered = deleted_desks.all_old_rows(before.deleted_desks, _ => false)
      and desks.all_changes(before.desks, (id, old_desk, new_desk) => {
        new_desk is not none or deleted_desks.get(id) == old_desk
      })

    kept_remembered = tx.keeps_rule("a deleted desk's name is kept", is_remembered)
    proved require kept_remembered

    has_rename_line = desks.all_changes(before.desks, (id, old_desk, new_desk) => {
      (some(was), some(now)) = (old_desk, new_desk) else return true
      now.name == was.name or renames.count_under(id) > before.renames.count_under(id)
    })

    kept_renames = tx.keeps_rule("every rename of a desk has a line", has_rename_line)
    proved require kept_renames

    is_true_rename = renames.all_changes(before.renames, (key, old_line, new_line) => {
      (none, some(line)) = (old_line, new_line) else return false
      line.author_id == tx.user_id
        and line.author == (before.names.get(tx.user_id) else "")
        and line.at == tx.now
        and before.desks.get(key.0)?.name == line.old_name
        and desks.get(key.0)?.name == line.new_name
        and line.new_name != line.old_name
    })

    kept_true_rename =
      tx.keeps_rule("a rename's line says what happened, and never changes", is_true_rename)
    proved require kept_true_rename

    seated_by_another = seats.all_changes(before.seats, (key, _, new_seat) => {
      seat = new_seat else return true
      seat.given_by == tx.user_id and key.1 != tx.user_id
    })

    kept_seats = tx.keeps_rule("nobody seats themselves", seated_by_another)
    proved require kept_seats

    seated_can_answer = seats.all_changes(before.seats, (key, _, new_seat) => {
      new_seat is none or tx.members.get(key.1)?.disabled == false
    })

    kept_enabled = tx.keeps_rule("a seat only goes to an account that's enabled", seated_can_answer)
    proved require kept_enabled

    is_traced = seats.all_changes(before.seats, (key, _, _) => after.traces_seat(before, key))
    kept_trace = tx.keeps_rule("every seat that's given or lost has a line", is_traced)
    proved require kept_trace

    is_true_trace = seat_changes.all_changes(before.seat_changes, (key, old_line, new_line) => {
      (none, some(line)) = (old_line, new_line) else return false
      (desk_id, holder_id, _) = key
      line.author_id == tx.user_id
        and line.author == (before.names.get(tx.user_id) else "")
        and line.holder == (before.names.get(holder_id) else "")
        and line.at == tx.now
        and line.is_given == after.sits_at(desk_id, holder_id)
        and line.is_given != before.sits_at(desk_id, holder_id)
    })

    kept_true = tx.keeps_rule("a seat's line says what happened, and never changes", is_true_trace)
    proved require kept_true

    only_own_answers = forms.all_changes(before.forms, (_, old_form, new_form) => {
      saved_form.changes_only_own(old_form, new_form, desk => before.sits_at(desk, tx.user_id))
    })

    kept_answers = tx.keeps_rule("only a desk changes its answer", only_own_answers)
    proved require kept_answers

    only_answered = forms.all_changes(before.forms, (_, old_form, new_form) => {
      saved_form.differs_only_in_answers(old_form, new_form)
    })

    kept_forms =
      tx.keeps_rule("only a coordinator does more than answer", is_coordinator or only_answered)
    proved require kept_forms

    was_ready = forms.all_changes(before.forms, (_, old_form, new_form) => {
      saved_form.retires_only_as_it_stood(old_form, new_form)
    })

    kept_ready = tx.keeps_rule("a stamp is only retired if it was already ready", was_ready)
    proved require kept_ready

    stays_retired = forms.all_changes(before.forms, (_, old_form, new_form) => {
      saved_form.respects_retirement(old_form, new_form)
    })

    kept_retired = tx.keeps_rule("a form doesn't change while its stamp is retired", stays_retired)
    proved require kept_retired

    keeps_title = forms.all_changes(before.forms, (_, old_form, new_form) => {
      saved_form.retitles_only_in_silence(old_form, new_form)
    })

    kept_title = tx.keeps_rule("a title doesn't change while an answer stands", keeps_title)
    proved require kept_title

    is_recorded = forms.all_changes(before.forms, (id, _, _) => {
      history.count_under(id) > before.history.count_under(id)
    })

    kept_record = tx.keeps_rule("every change to a form is recorded", is_recorded)
    proved require kept_record

    is_explained = forms.all_changes(before.forms, (id, old_form, new_form) => {
      was = old_form else return true
      now = new_form else return after.gains_line(before, id, line => line.why_deleted is not none)
      was.answers.all((desk, _) => {
        now.answers.has(desk) or after.gains_line(before, id, line => line.removal?.desk_id == desk)
      })
    })

    kept_explained = tx.keeps_rule(
      "a desk is only taken off, or a form deleted, with an explanation",
      is_explained,
    )
    proved require kept_explained

    is_truthful = history.all_old_rows(before.history, _ => false)
      and history.all_new_values(before.history, entry => entry.author_id, id => id == tx.user_id)
    kept_history = tx.keeps_rule("the history is only added to, in one's own name", is_truthful)
    proved require kept_history

    // A screen says who gave a desk's answer, and when, from these.
    is_credited = history.all_changes(before.history, (_, _, new_entry) => {
      entry = new_entry else return true
      entry.at == tx.now
        and (entry.answered_for.map(desk => before.sits_at(desk, tx.user_id)) else true)
    })

    kept_credit =
      tx.keeps_rule("a line has the time, and only speaks for one's own desk", is_credited)
    proved require kept_credit

    can_be_read = names.all_new_values(before.names, name => name, name => is_visible(name))
      and desks.all_new_values(before.desks, desk => desk.name, name => is_visible(name))
      and forms.all_new_values(before.forms, form => form.details.title, title => is_visible(title))
      and forms.all_changes(before.forms, (_, old_form, new_form) => {
        saved_form.has_visible_new_reasons(old_form, new_form)
      })
      and history.all_changes(before.history, (_, _, new_entry) => {
        entry = new_entry else return true
        (entry.removal.map(removal => is_visible(removal.why)) else true)
          and (entry.why_deleted.map(why => is_visible(why)) else true)
      })

    kept_readable = tx.keeps_rule("no new name, title or reason is invisible", can_be_read)
    proved require kept_readable

    // `name_key` takes a name's letters in the order that they were typed.
    reads_as_typed = names.all_new_values(
      before.names,
      name => name,
      name => not has_direction_control(name),
    )
      and desks.all_new_values(
        before.desks,
        desk => desk.name,
        name => not has_direction_control(name),
      )
      and forms.all_new_values(
        before.forms,
        form => form.details.title,
        title => not has_direction_control(title),
      )

    kept_order = tx.keeps_rule("no new name or title has a direction control", reads_as_typed)
    proved require kept_order

    // This one is only checked.
    names_apart = desks.all_new_values(
      before.desks,
      desk => desk.name,
      name => desks.count_by(it => it.name, name_key(name)) == 1,
    )
    titles_apart = forms.all_new_values(
      before.forms,
      form => form.details.title,
      title => forms.count_by(it => it.title, name_key(title)) == 1,
    )
    tx.guard_rule("no new name or title looks like another", names_apart and titles_apart)
  }

  // These are true of the rows themselves, so a release also tests the rows that it starts with.
  fn invariants(before: State, after: State, edit checks: saved_state.Checks) {
    State { desks, forms, .. } = after

    only_unneeded = forms.all_changes(before.forms, (_, _, new_form) => {
      form = new_form else return true
      not form.is_retired or form.nobody_needs_stamp()
    })

    kept_needed = checks.keeps_rule("no stamp is retired over a silence or a reason", only_unneeded)
    proved require kept_needed

    // This tests each desk as it's put on a form, and the next rule keeps it from then on.
    desks_exist = forms.all_changes(before.forms, (_, old_form, new_form) => {
      form = new_form else return true
      form.answers.all((id, _) => desks.has(id) or old_form?.answers.has(id) == true)
    })

    kept_desks = checks.keeps_rule("a form's desks exist", desks_exist)
    proved require kept_desks

    none_orphaned = desks.all_changes(before.desks, (id, _, _) => {
      desks.has(id) or forms.count_by(it => it.desk, id) == 0
    })

    kept_used = checks.keeps_rule("a desk that's on a form isn't deleted", none_orphaned)
    proved require kept_used
  }
}

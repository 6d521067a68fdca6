// The rules that every change has to pass, by subject. If one is broken, nothing is saved. A rule
// that has a `proved require` is also proved of every route. state.tests breaks each on purpose.
part of state

pub State is saved_state.Stored {
  keeps_members = true
  keeps_jobs = true
  staff_role = Role.coordinator.rank()  // The lowest rank for an export that takes `Staff`.

  // This runs after every change, whichever mutation or job made it.
  fn rules(before: State, after: State, edit tx: saved_state.Tx) {
    // A new table won't compile until it's listed here, as a reminder to give it rules.
    State {
      desks,
      seats,
      forms,
      names: _,
      deleted_desks: _,
      seat_changes: _,
      renames: _,
      history: _,
    } = after

    rules_about_names(before, after, edit tx)
    rules_about_desks(before, after, edit tx)
    rules_about_seats(before, after, edit tx)
    rules_about_forms(before, after, edit tx)
    rules_about_history(before, after, edit tx)

    // The rules about roles stay here. This function needs a `proved require` of its own, or it
    // wouldn't pass the others on to the routes.
    is_coordinator = tx.role >= Role.coordinator.rank()

    // This one is only checked. No proof of it was found, even for a change that sets no role.
    tx.guard_rule(
      "only an admin promotes",
      tx.members.new_roles().all(it => it.role == Role.clerk.rank())
        or tx.role >= Role.admin.rank(),
    )

    clerks_leave_desks_alone = tx.keeps_rule(
      "only a coordinator changes the desks and their seats",
      is_coordinator
        or (desks.all_changes(before.desks, (_, _, _) => false)
          and seats.all_changes(before.seats, (_, _, _) => false)),
    )
    proved require clerks_leave_desks_alone

    clerks_only_answer = tx.keeps_rule(
      "only a coordinator does more than answer",
      is_coordinator or forms.all_changes(before.forms, (_, old_form, new_form) => {
        saved_form.differs_only_in_answers(old_form, new_form)
      }),
    )
    proved require clerks_only_answer
  }

  // These are true of the rows themselves, so a release also tests the rows that it starts with.
  fn invariants(before: State, after: State, edit checks: saved_state.Checks) {
    State { desks, forms, .. } = after

    nobody_needs_a_retired_stamp = checks.keeps_rule(
      "no stamp is retired over a silence or a reason",
      forms.all_changes(before.forms, (_, _, new_form) => {
        form = new_form else return true
        not form.is_retired or form.nobody_needs_stamp()
      }),
    )
    proved require nobody_needs_a_retired_stamp

    // This tests each desk as it's put on a form, and the next rule keeps it from then on.
    asked_desks_exist = checks.keeps_rule(
      "a form's desks exist",
      forms.all_changes(before.forms, (_, old_form, new_form) => {
        form = new_form else return true
        form.answers.all((id, _) => desks.has(id) or old_form?.answers.has(id) == true)
      }),
    )
    proved require asked_desks_exist

    asked_desks_stay = checks.keeps_rule(
      "a desk that's on a form isn't deleted",
      desks.all_changes(before.desks, (id, _, _) => {
        desks.has(id) or forms.count_by(it => it.desk, id) == 0
      }),
    )
    proved require asked_desks_stay
  }
}

// The names of people and desks, and the titles of forms.
fn rules_about_names(before: State, after: State, edit tx: saved_state.Tx) {
  State { names, desks, forms, history, .. } = after

  clerks_name_nobody_else = tx.keeps_rule(
    "only a coordinator can set someone else's name",
    tx.role >= Role.coordinator.rank()
      or names.all_changes(before.names, (member_id, _, _) => member_id == tx.user_id),
  )
  proved require clerks_name_nobody_else

  // A history finds its authors' names here. The only account that's ever removed is one whose
  // invitation is withdrawn (main.stet), which has never signed in.
  people_keep_their_names = tx.keeps_rule(
    "a name never changes, and only goes with its account",
    names.all_changes(before.names, (member_id, old_name, new_name) => {
      old_name is none or (new_name is none and tx.members.get(member_id) is none)
    }),
  )
  proved require people_keep_their_names

  people_have_no_namesakes = tx.keeps_rule(
    "nobody's new name looks like another's",
    names.all_new_values(
      before.names,
      name => name,
      name => names.count_by(it => it.name, name_key(name)) == 1,
    ),
  )
  proved require people_have_no_namesakes

  // This one is only checked.
  tx.guard_rule(
    "no new name or title looks like another",
    desks.all_new_values(
      before.desks,
      desk => desk.name,
      name => desks.count_by(it => it.name, name_key(name)) == 1,
    )
      and forms.all_new_values(
        before.forms,
        form => form.details.title,
        title => forms.count_by(it => it.title, name_key(title)) == 1,
      ),
  )

  // `name_key` takes a name's letters in the order that they were typed.
  names_read_as_typed = tx.keeps_rule(
    "no new name or title has a direction control",
    all_new_names(before, after, name => not has_direction_control(name)),
  )
  proved require names_read_as_typed

  new_text_can_be_seen = tx.keeps_rule(
    "no new name, title or reason is invisible",
    all_new_names(before, after, name => is_visible(name))
      and forms.all_changes(before.forms, (_, old_form, new_form) => {
        saved_form.has_visible_new_reasons(old_form, new_form)
      })
      and history.all_changes(before.history, (_, _, new_entry) => {
        entry = new_entry else return true
        (entry.removal.map(removal => is_visible(removal.why)) else true)
          and (entry.why_deleted.map(why => is_visible(why)) else true)
      }),
  )
  proved require new_text_can_be_seen
}

fn all_new_names(before: State, after: State, fits: fn(Str) -> Bool) -> Bool {
  after.names.all_new_values(before.names, name => name, name => fits(name))
    and after.desks.all_new_values(before.desks, desk => desk.name, name => fits(name))
    and after.forms.all_new_values(before.forms, form => form.details.title, title => fits(title))
}

// What's kept when a desk is renamed or deleted.
fn rules_about_desks(before: State, after: State, edit tx: saved_state.Tx) {
  State { desks, deleted_desks, renames, .. } = after

  deleted_desks_keep_their_names = tx.keeps_rule(
    "a deleted desk's name is kept",
    deleted_desks.all_old_rows(before.deleted_desks, _ => false)
      and desks.all_changes(before.desks, (id, old_desk, new_desk) => {
        new_desk is not none or deleted_desks.get(id) == old_desk
      }),
  )
  proved require deleted_desks_keep_their_names

  each_rename_has_a_line = tx.keeps_rule(
    "every rename of a desk has a line",
    desks.all_changes(before.desks, (id, old_desk, new_desk) => {
      (some(was), some(now)) = (old_desk, new_desk) else return true
      now.name == was.name or renames.count_under(id) > before.renames.count_under(id)
    }),
  )
  proved require each_rename_has_a_line

  rename_lines_are_true = tx.keeps_rule(
    "a rename's line says what happened, and never changes",
    renames.all_changes(before.renames, (key, old_line, new_line) => {
      (none, some(line)) = (old_line, new_line) else return false
      line.author_id == tx.user_id
        and line.author == (before.names.get(tx.user_id) else "")
        and line.at == tx.now
        and before.desks.get(key.0)?.name == line.old_name
        and desks.get(key.0)?.name == line.new_name
        and line.new_name != line.old_name
    }),
  )
  proved require rename_lines_are_true
}

// Who can be given a seat, and the line that each seat leaves.
fn rules_about_seats(before: State, after: State, edit tx: saved_state.Tx) {
  State { seats, seat_changes, .. } = after

  nobody_seats_themselves = tx.keeps_rule(
    "nobody seats themselves",
    seats.all_changes(before.seats, (key, _, new_seat) => {
      seat = new_seat else return true
      seat.given_by == tx.user_id and key.1 != tx.user_id
    }),
  )
  proved require nobody_seats_themselves

  only_the_enabled_are_seated = tx.keeps_rule(
    "a seat only goes to an account that's enabled",
    seats.all_changes(before.seats, (key, _, new_seat) => {
      new_seat is none or tx.members.get(key.1)?.disabled == false
    }),
  )
  proved require only_the_enabled_are_seated

  each_seat_change_has_a_line = tx.keeps_rule(
    "every seat that's given or lost has a line",
    seats.all_changes(before.seats, (key, _, _) => after.traces_seat(before, key)),
  )
  proved require each_seat_change_has_a_line

  seat_lines_are_true = tx.keeps_rule(
    "a seat's line says what happened, and never changes",
    seat_changes.all_changes(before.seat_changes, (key, old_line, new_line) => {
      (none, some(line)) = (old_line, new_line) else return false
      (desk_id, holder_id, _) = key
      line.author_id == tx.user_id
        and line.author == (before.names.get(tx.user_id) else "")
        and line.holder == (before.names.get(holder_id) else "")
        and line.at == tx.now
        and line.is_given == after.sits_at(desk_id, holder_id)
        and line.is_given != before.sits_at(desk_id, holder_id)
    }),
  )
  proved require seat_lines_are_true
}

// A form's answers, and its retirement. `invariants`, above, has three more rules about forms.
fn rules_about_forms(before: State, after: State, edit tx: saved_state.Tx) {
  State { forms, .. } = after

  only_a_desk_changes_its_answer = tx.keeps_rule(
    "only a desk changes its answer",
    forms.all_changes(before.forms, (_, old_form, new_form) => {
      saved_form.changes_only_own(old_form, new_form, desk => before.sits_at(desk, tx.user_id))
    }),
  )
  proved require only_a_desk_changes_its_answer

  answers_fix_the_title = tx.keeps_rule(
    "a title doesn't change while an answer stands",
    forms.all_changes(before.forms, (_, old_form, new_form) => {
      saved_form.retitles_only_in_silence(old_form, new_form)
    }),
  )
  proved require answers_fix_the_title

  only_ready_stamps_are_retired = tx.keeps_rule(
    "a stamp is only retired if it was already ready",
    forms.all_changes(before.forms, (_, old_form, new_form) => {
      saved_form.retires_only_as_it_stood(old_form, new_form)
    }),
  )
  proved require only_ready_stamps_are_retired

  retired_forms_stay_as_they_are = tx.keeps_rule(
    "a form doesn't change while its stamp is retired",
    forms.all_changes(before.forms, (_, old_form, new_form) => {
      saved_form.respects_retirement(old_form, new_form)
    }),
  )
  proved require retired_forms_stay_as_they_are
}

// What a form's history has to record.
fn rules_about_history(before: State, after: State, edit tx: saved_state.Tx) {
  State { forms, history, .. } = after

  each_form_change_has_a_line = tx.keeps_rule(
    "every change to a form is recorded",
    forms.all_changes(before.forms, (id, _, _) => {
      history.count_under(id) > before.history.count_under(id)
    }),
  )
  proved require each_form_change_has_a_line

  removals_are_explained = tx.keeps_rule(
    "a desk is only taken off, or a form deleted, with an explanation",
    forms.all_changes(before.forms, (id, old_form, new_form) => {
      was = old_form else return true
      now = new_form else return gains_line(before, after, id, line => line.why_deleted is not none)
      was.answers.all((desk, _) => {
        now.answers.has(desk)
          or gains_line(before, after, id, line => line.removal?.desk_id == desk)
      })
    }),
  )
  proved require removals_are_explained

  lines_are_only_added = tx.keeps_rule(
    "the history is only added to, in one's own name",
    history.all_old_rows(before.history, _ => false)
      and history.all_new_values(before.history, entry => entry.author_id, id => id == tx.user_id),
  )
  proved require lines_are_only_added

  // A screen says who gave a desk's answer, and when, from these.
  lines_credit_the_right_desk = tx.keeps_rule(
    "a line has the time, and only speaks for one's own desk",
    history.all_changes(before.history, (_, _, new_entry) => {
      entry = new_entry else return true
      entry.at == tx.now
        and (entry.answered_for.map(desk => before.sits_at(desk, tx.user_id)) else true)
    }),
  )
  proved require lines_credit_the_right_desk
}

// Whether the form's history has gained such a line.
fn gains_line(before: State, after: State, form_id: Str, fits: fn(Entry) -> Bool) -> Bool {
  claim result == any line_id: Text {
    before.history.row((form_id, line_id)) is none
      and after.history.row((form_id, line_id)) is some(entry)
      and fits(entry)
  }

  after.history.all().under(form_id).keys().any(key => {
    not before.history.has(key) and after.history.get(key) is some(entry) and fits(entry)
  })
}

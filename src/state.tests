// These tests break each rule in `State.rules` on purpose. The mutations never do, so nothing else
// would notice if a rule were weakened or removed.

import ../share/answers { Answer, Reason, by_law, lettered }
import ../share/details { Details }

const coordinator = Role.coordinator.rank()

// Ann sits at the desk a. Nobody sits at b, c or tax.
fn sample_state() -> State {
  var sample = State {}
  for id in ["a", "b", "c", "tax"] { sample.desks.insert(id, Desk { name: id }) }
  sample.seats.insert(("a", "ann"), Seat { given_by: "bo" })
  sample.forms.insert("old", form_with([:no_need], title: "An old form"))
  sample.history.insert(("old", "1"), entry_by("bo"))
  sample
}

fn form_with(given: [Answer], is_retired: Bool = false, title: Str = "A form") -> Form {
  Form { details: Details { title }, answers: lettered(given), is_retired }
}

fn with_note(form: Form) -> Form {
  Form { ..form, details: Details { ..form.details, note: "The green one." } }
}

fn entry_by(author_id: Str) -> Entry { Entry { author_id, at: Moment.epoch(), words: "did it" } }

fn removal_by(author_id: Str, desk_id: Str) -> Entry {
  Entry { ..entry_by(author_id), removal: Removal { desk_id, why: "A mistake" } }
}

fn deletion_by(author_id: Str, why: Str = "Listed twice") -> Entry {
  Entry { ..entry_by(author_id), why_deleted: why }
}

// Returns whether the rules let `user_id` make this edit.
fn is_allowed(
  user_id: Str,
  role: Int = 0,
  before: State = sample_state(),
  make_edit: fn(edit State),
) -> Bool {
  var after = copy before, tx = saved_state.fake_tx(user_id, Moment.epoch(), role)
  make_edit(edit after)
  saved_state.run_rules(before, after, edit tx)
  tx.broken_rule is none  // It's an Error, whose text() is the rule's message, or else its name.
}

// The same for a change to one form, which is duly recorded and explained.
fn may_change(user_id: Str, role: Int, from: Form?, to: Form?) -> Bool {
  var before = sample_state()
  if from is some(form) { before.forms.insert("f", form) }
  is_allowed(user_id, role, before, current => {
    if to is some(form) { current.forms.put("f", form) } else { current.forms.remove("f") }
    if to is none { current.history.insert(("f", "z"), deletion_by(user_id)) }
    for desk in ["a", "b", "c"] {
      current.history.insert(("f", desk), removal_by(user_id, desk))
    }
  })
}

test "only a coordinator can set someone else's name" {
  expect is_allowed("ann", current => current.names.put("ann", "Ann"))
  expect not is_allowed("bo", current => current.names.put("ann", "Ann"))
  expect is_allowed("bo", coordinator, current => current.names.put("ann", "Ann"))
}

test "nobody's name changes, whoever asks" {
  (user_id, role) = each(("ann", 0), ("bo", coordinator), ("bo", Role.admin.rank()))
  name = each("Amy", "ANN")
  expect not is_allowed(user_id, role, named_state(), current => current.names.put("ann", name))
}

test "a name is only removed along with its account" {
  var tx = saved_state.fake_tx("bo", Moment.epoch(), Role.admin.rank())
  cy = members.add_account(edit tx, "cy", members.no_password(), database).to_member().id
  is_removed = each(false, true)
  if is_removed {
    members.remove_account(edit tx, cy, members.allowed_by_app(), database)
  }

  var before = State {}
  before.names.insert(cy, "Cy")
  var after = copy before
  after.names.remove(cy)
  saved_state.run_rules(before, after, edit tx)
  expect (tx.broken_rule is none) == is_removed
}

test "nobody's new name looks like another's, but an earlier pair may stay" {
  var before = named_state()
  before.names.insert("twin", "ANN")
  (name, is_fair) = each(("Cy", true), ("Bo", false), ("ｂｏ", false), ("Ann", false))
  expect is_allowed("bo", coordinator, before, current => current.names.insert("cy", name))
    == is_fair
  expect is_allowed("bo", coordinator, before, current => current.names.put("twin", "ANN"))
}

test "only an admin promotes" {
  (giver, given) = (each(Role.coordinator, :admin), each(Role.clerk, :coordinator, :admin))
  var tx = saved_state.fake_tx("bo", Moment.epoch(), giver.rank())
  cy = members.add_account(edit tx, "cy", members.no_password(), database).to_member().id
  members.set_role(edit tx, cy, given.rank(), members.allowed_by_app(), database)
  saved_state.run_rules(State {}, State {}, edit tx)
  expect (tx.broken_rule is none) == (giver is :admin or given is :clerk)
}

fn delete_desk(edit current: State, id: Str, kept_name: Str) {
  current.desks.remove(id)
  current.deleted_desks.insert(id, Desk { name: kept_name })
}

test "a deleted desk's name is kept, and never changed" {
  expect not is_allowed("bo", coordinator, current => current.desks.remove("tax"))
  expect not is_allowed("bo", coordinator, current => delete_desk(edit current, "tax", "water"))

  var before = sample_state()
  delete_desk(edit before, "tax", "tax")
  expect not is_allowed("bo", coordinator, before, current => current.deleted_desks.remove("tax"))
}

test "only a coordinator can change the desks" {
  expect is_allowed("bo", coordinator, current => delete_desk(edit current, "tax", "tax"))
  expect not is_allowed("ann", current => delete_desk(edit current, "tax", "tax"))
  expect not is_allowed("ann", current => current.desks.put("new", Desk { name: "X" }))
  expect is_allowed("bo", coordinator, current => rename_desk(edit current, "bo", "X"))
  expect not is_allowed("ann", current => rename_desk(edit current, "ann", "X"))
}

// Renames the desk tax, with its line.
fn rename_desk(edit current: State, author_id: Str, name: Str) {
  current.desks.put("tax", Desk { name })
  line = Rename { author_id, author: "", at: Moment.epoch(), old_name: "tax", new_name: name }
  current.renames.insert(("tax", "1"), line)
}

type Holder = colleague | giver | disabled | no_account

// Returns whether the rules let Bo, who has this role, give a seat to that holder.
fn may_seat(role: Int, holder: Holder, given_by: Text? = none, is_recorded: Bool = true) -> Bool {
  var setup = saved_state.fake_tx("", Moment.epoch())
  bo = members.add_account(edit setup, "bo", members.no_password(), database).to_member().id
  cy = members.add_account(edit setup, "cy", members.no_password(), database).to_member().id
  if holder is :disabled {
    members.disable(edit setup, cy, members.allowed_by_app(), database)
  }

  holder_id: Text = match holder {
    :colleague | :disabled => cy
    :giver => bo
    :no_account => "nobody"
  }

  before = sample_state()
  var after = copy before, tx = saved_state.fake_tx(bo, Moment.epoch(), role)
  tx.members = setup.members
  after.seats.put(("tax", holder_id), Seat { given_by: given_by else bo })
  line = SeatChange { author_id: bo, author: "", at: Moment.epoch(), holder: "", is_given: true }
  if is_recorded { after.seat_changes.insert(("tax", holder_id, "1"), line) }
  saved_state.run_rules(before, after, edit tx)
  tx.broken_rule is none
}

test "only a coordinator gives a seat, in their own name, and not to themselves" {
  expect may_seat(coordinator, :colleague)
  expect not may_seat(0, :colleague)
  expect not may_seat(coordinator, :giver)
  expect not may_seat(coordinator, :colleague, given_by: "di")
}

test "a seat only goes to an account that's enabled" {
  expect not may_seat(coordinator, each(Holder.disabled, :no_account))
}

const unseating = SeatChange {
  author_id: "bo",
  author: "Bo",
  at: Moment.epoch(),
  holder: "Ann",
  is_given: false,
}

// Ann lost her seat once before, and has been given it again.
fn named_state() -> State {
  var sample = sample_state()
  for (id, name) in [("ann", "Ann"), ("bo", "Bo")] { sample.names.insert(id, name) }
  sample.seat_changes.insert(("a", "ann", "1"), unseating)
  sample
}

// Returns whether the rules let Bo take Ann's seat away, with this line at this desk.
fn may_unseat(line: SeatChange?, desk_id: Str = "a") -> Bool {
  is_allowed("bo", coordinator, named_state(), current => {
    current.seats.remove(("a", "ann"))
    if line is some(written) { current.seat_changes.insert((desk_id, "ann", "2"), written) }
  })
}

test "no seat is given or lost without a new line at its desk" {
  expect not may_seat(coordinator, :colleague, is_recorded: false)
  expect may_unseat(unseating) and not may_unseat(none) and not may_unseat(unseating, desk_id: "b")
}

test "a seat's line says who did what to whom, and when" {
  expect not may_unseat(
    each(
      SeatChange { ..unseating, author_id: "cy" },
      SeatChange { ..unseating, author: "Cy" },
      SeatChange { ..unseating, at: Moment.epoch() + 1h },
      SeatChange { ..unseating, holder: "" },
      SeatChange { ..unseating, is_given: true },
    )
  )
}

test "not even an admin makes a seat's line up, changes one or removes one" {
  line = SeatChange { ..unseating, is_given: each(false, true) }
  (key, new_line) = each<((Text, Text, Text), SeatChange?)>(
    (("a", "ann", "2"), some(line)),
    (("a", "ann", "1"), some(SeatChange { ..line, holder: "Amy" })),
    (("a", "ann", "1"), none),
  )
  expect not is_allowed("bo", Role.admin.rank(), named_state(), current => {
    if new_line is some(written) {
      current.seat_changes.put(key, written)
    } else {
      current.seat_changes.remove(key)
    }
  })
}

const renaming = Rename {
  author_id: "bo",
  author: "Bo",
  at: Moment.epoch(),
  old_name: "tax",
  new_name: "Revenue",
}

// Returns whether the rules let Bo give the desk tax this name, and put this line under this key.
// It has been renamed like that once before, and back.
fn may_rename(name: Str, line: Rename?, key: (Text, Text) = ("tax", "2")) -> Bool {
  var before = named_state()
  before.renames.insert(("tax", "1"), renaming)
  is_allowed("bo", Role.admin.rank(), before, current => {
    current.desks.put("tax", Desk { name })
    if line is some(written) {
      current.renames.put(key, written)
    } else {
      current.renames.remove(key)
    }
  })
}

test "no desk is renamed without a new line of its own" {
  expect may_rename("Revenue", renaming) and may_rename("tax", none)
  expect not may_rename("Revenue", none)
  expect not may_rename("Revenue", renaming, key: each(("a", "2"), ("tax", "1")))
}

test "a rename's line says who did it, when, and both names" {
  expect not may_rename(
    "Revenue",
    each(
      Rename { ..renaming, author_id: "cy" },
      Rename { ..renaming, author: "Cy" },
      Rename { ..renaming, at: Moment.epoch() + 1h },
      Rename { ..renaming, old_name: "Water" },
      Rename { ..renaming, new_name: "Water" },
    ),
  )
}

test "not even an admin makes a rename's line up, changes one or removes one" {
  expect not may_rename("tax", each(renaming, Rename { ..renaming, new_name: "tax" }))
  expect not may_rename(
    "tax",
    each(none, some(Rename { ..renaming, author: "Cy" })),
    key: ("tax", "1"),
  )
}

test "only a desk gives, changes or takes back its answer" {
  (was, now) =
    each((Answer.unanswered, Answer.no_need), (by_law, Answer.no_need), (by_law, Answer.unanswered))
  expect may_change("ann", 0, form_with([was]), form_with([now]))
  expect not may_change("ann", 0, form_with([:no_need, was]), form_with([:no_need, now]))
  expect not may_change("bo", Role.admin.rank(), form_with([was]), form_with([now]))
}

test "an answer can't come or go along with its desk or its form" {
  answer = each(Answer.unanswered, by_law)
  (with_it, without) =
    (form_with([:unanswered, answer]), each(none, some(form_with([:unanswered]))))
  expect may_change("bo", coordinator, with_it, without) == (answer is :unanswered)
  expect may_change("bo", coordinator, without, with_it) == (answer is :unanswered)
}

test "only a coordinator retires, retitles or deletes a form, or takes a desk off it" {
  (from, to) = each<(Form, Form?)>(
    (form_with([:no_need]), some(form_with([:no_need], is_retired: true))),
    (form_with([:no_need], is_retired: true), some(form_with([:no_need]))),
    (form_with([:unanswered]), some(form_with([:unanswered], title: "Another"))),
    (form_with([:no_need]), some(with_note(form_with([:no_need])))),
    (form_with([:no_need, :unanswered]), some(form_with([:no_need]))),
    (form_with([:unanswered]), none),
  )
  expect may_change("bo", coordinator, from, to) and not may_change("ann", 0, from, to)
}

test "a clerk only puts a desk on a form by naming it" {
  (was, naming_b) = (form_with([:unanswered]), Answer.because_of("b"))
  expect may_change("ann", 0, was, form_with([naming_b, :unanswered]))

  with_stray_desk = each(
    form_with([:unanswered, :unanswered]),
    form_with([:no_need, :unanswered]),
    form_with([naming_b, :unanswered, :unanswered]),
  )
  expect not may_change("ann", 0, was, with_stray_desk)
  expect may_change("ann", coordinator, was, with_stray_desk)
}

test "a clerk can't put their own desk on a form, to object to its retirement" {
  now = form_with([by_law, :no_need])
  was = Form { ..now, answers: now.answers.filter((desk, _) => desk != "a") }
  expect not may_change("ann", 0, was, now) and may_change("ann", coordinator, was, now)
}

test "no stamp is retired over a silence or a reason, but one is over a circle" {
  answer = each(Answer.unanswered, by_law, :because_of("a"))
  given: List<Answer> = [:because_of("b"), answer]
  is_retired = may_change("bo", coordinator, form_with(given), form_with(given, is_retired: true))
  expect is_retired == (answer is :because_of(_))
}

test "the change that retires a stamp can't also clear the way for it" {
  from = each<Form?>(
    some(form_with([:no_need, :unanswered])),  // A silent desk is taken off.
    some(form_with([:unanswered])),            // Ann answers for her own desk.
    some(form_with([by_law])),
    some(with_note(form_with([:no_need]))),
    none,
  )
  expect may_change("ann", coordinator, from, form_with([:no_need]))
  expect not may_change("ann", coordinator, from, form_with([:no_need], is_retired: true))
}

test "a form doesn't change while its stamp is retired" {
  retired = form_with([:because_of("b"), :no_need], is_retired: true)
  expect not may_change("ann", 0, retired, form_with([:no_need, :no_need], is_retired: true))
  retitled = Form { ..retired, details: Details { title: "X" } }
  expect not may_change("bo", coordinator, retired, each(retitled, with_note(retired)))
}

test "a title doesn't change while an answer stands, nor as one is given or taken back" {
  answers = [Answer.unanswered, :no_need, by_law, :because_of("b")]
  (was, now) = (each(answers), each(answers))
  (from, to) = (form_with([was, :unanswered]), form_with([now, :unanswered], title: "Another"))
  expect may_change("ann", Role.admin.rank(), from, to)
    == (was is :unanswered and now is :unanswered)
}

test "every change to a form is recorded, and the history is only added to, in one's own name" {
  edited = with_note(form_with([:no_need], title: "An old form"))
  expect not is_allowed("bo", coordinator, current => current.forms.put("old", edited))
  expect not is_allowed("bo", coordinator, current => current.history.remove(("old", "1")))
  reworded = Entry { ..entry_by("bo"), words: "didn't" }
  expect not is_allowed("bo", coordinator, current => current.history.put(("old", "1"), reworded))
  expect not is_allowed("bo", current => current.history.insert(("old", "2"), entry_by("ann")))
}

test "a desk is only taken off with a new explanation, for that desk and on that form" {
  var before = sample_state()
  before.forms.insert("f", form_with([:no_need, :unanswered]))
  before.history.insert(("f", "1"), removal_by("bo", "b"))  // It was taken off once before.
  (form_id, entry, is_fair) = each(
    ("f", removal_by("bo", "b"), true),
    ("f", entry_by("bo"), false),
    ("f", removal_by("bo", "a"), false),
    ("old", removal_by("bo", "b"), false),
  )
  expect is_fair == is_allowed("bo", coordinator, before, current => {
    current.forms.put("f", form_with([:no_need]))
    current.history.insert(("f", "2"), entry_by("bo"))
    current.history.insert((form_id, "3"), entry)
  })
}

test "a form is only deleted with a new explanation for that, in its own history" {
  var before = sample_state()
  before.forms.insert("f", form_with([:unanswered]))
  before.history.insert(("f", "1"), deletion_by("bo"))
  (form_id, entry, is_fair) = each(
    ("f", deletion_by("bo"), true),
    ("f", deletion_by("bo", why: "\u{200b}"), false),
    ("f", entry_by("bo"), false),
    ("f", removal_by("bo", "a"), false),
    ("old", deletion_by("bo"), false),
  )
  expect is_fair == is_allowed("bo", coordinator, before, current => {
    current.forms.remove("f")
    current.history.insert(("f", "2"), entry_by("bo"))
    current.history.insert((form_id, "3"), entry)
  })
}

test "a line has the time, and only speaks for one's own desk" {
  (entry, is_fair) = each(
    (entry_by("ann"), true),
    (Entry { ..entry_by("ann"), answered_for: "a" }, true),
    (Entry { ..entry_by("ann"), answered_for: "b" }, false),
    (Entry { ..entry_by("ann"), at: Moment.epoch() + 1h }, false),
  )
  expect is_allowed("ann", current => current.history.insert(("old", "2"), entry)) == is_fair
}

test "no new name, title or reason is invisible" {
  (text, is_fair) = each(("X", true), ("\u{200b}", false))
  objection = Answer.own_reason(Reason { ground: :other, words: text })
  removal = Entry { ..entry_by("bo"), removal: Removal { desk_id: "b", why: text } }
  verdicts = [
    is_allowed("ann", current => current.names.put("ann", text)),
    is_allowed("bo", coordinator, current => rename_desk(edit current, "bo", text)),
    may_change("bo", coordinator, none, form_with([:unanswered], title: text)),
    may_change("ann", 0, form_with([by_law]), form_with([objection])),
    is_allowed("bo", coordinator, current => current.history.insert(("old", "2"), removal)),
  ]
  expect verdicts.all(it => it == is_fair)

  // What an earlier build saved doesn't stop another desk from answering.
  (was, now) = (
    form_with([:unanswered, objection], title: text),
    form_with([:no_need, objection], title: text),
  )
  expect may_change("ann", 0, was, now)
}

test "no new name or title has a direction control, but earlier ones may stay" {
  (text, is_fair) = each(("X", true), ("אב", true), ("X\u{200b}", true), ("X\u{202e}", false))
  verdicts = [
    is_allowed("ann", current => current.names.put("ann", text)),
    is_allowed("bo", coordinator, current => rename_desk(edit current, "bo", text)),
    may_change("bo", coordinator, none, form_with([:unanswered], title: text)),
    may_change("bo", coordinator, form_with([:unanswered]), form_with([:unanswered], title: text)),
  ]
  expect verdicts.all(it => it == is_fair)

  earlier = form_with([:unanswered], title: text)
  expect may_change("bo", coordinator, earlier, with_note(earlier))
}

test "no new name or title looks like another, but earlier ones may stay" {
  expect not is_allowed("bo", coordinator, current => rename_desk(edit current, "bo", "C"))
  twin = form_with([:unanswered], title: "An  old form")
  expect not may_change("bo", coordinator, each(none, some(form_with([:unanswered]))), twin)
  expect may_change("ann", 0, twin, Form { ..twin, answers: lettered([:no_need]) })
}

test "a form's desks exist" {
  with_d = form_with(List.filled(4, Answer.unanswered))
  expect not is_allowed("bo", coordinator, current => delete_desk(edit current, "a", "a"))
  expect not may_change("bo", coordinator, none, with_d)
  expect not may_change("bo", coordinator, form_with([:unanswered]), with_d)
}

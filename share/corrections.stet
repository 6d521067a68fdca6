// What a pasted row changes in the details of a form that's already listed.
must only panic explicitly

import time
import ../share/details { Details, Note, YearlyCount }

pub data Change<T> { was: T, now: T }

// A detail that stays as it is isn't mentioned, so someone else may change it meanwhile.
pub data Correction {
  note: Change<Note>? = none,
  yearly_count: Change<YearlyCount?>? = none,
  answer_by: Change<time.Date?>? = none,
}

// In `pasted`, a detail is empty if its cell is, or if there's no such column.
pub fn between(saved: Details, pasted: Details) -> Correction {
  // A filled cell replaces what's saved, an empty one leaves it, and the title stays.
  claim result.applied_to(saved) == Details {
    title: saved.title,
    note: if pasted.note == "" { saved.note } else { pasted.note },
    yearly_count: if pasted.yearly_count is none {
      saved.yearly_count
    } else {
      pasted.yearly_count
    },
    answer_by: if pasted.answer_by is none { saved.answer_by } else { pasted.answer_by },
  }

  claim result.starts_from(saved)
  claim result.is_empty() == (result.applied_to(saved) == saved)

  var correction = Correction {}
  if not pasted.note.is_empty() and pasted.note != saved.note {
    correction.note = Change { was: saved.note, now: pasted.note }
  }

  if pasted.yearly_count is not none and pasted.yearly_count != saved.yearly_count {
    correction.yearly_count = Change { was: saved.yearly_count, now: pasted.yearly_count }
  }

  if pasted.answer_by is not none and pasted.answer_by != saved.answer_by {
    correction.answer_by = Change { was: saved.answer_by, now: pasted.answer_by }
  }

  correction
}

// Whether each old value is the saved one.
pub spec fn Correction.starts_from(self, saved: Details) -> Bool {
  (if @note is some(note) { note.was == saved.note })
    and (if @yearly_count is some(count) { count.was == saved.yearly_count })
    and (if @answer_by is some(day) { day.was == saved.answer_by })
}

pub fn Correction.is_empty(self) -> Bool { self == Correction {} }

pub fn Correction.applied_to(self, saved: Details) -> Details {
  var details = copy saved
  if @note is some(note) { details.note = note.now }
  if @yearly_count is some(count) { details.yearly_count = count.now }
  if @answer_by is some(day) { details.answer_by = day.now }
  details
}

pub proof fn nothing_is_left_to_correct(saved: Details, pasted: Details) {
  claim between(between(saved, pasted).applied_to(saved), pasted).is_empty()
}

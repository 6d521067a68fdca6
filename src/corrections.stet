// What a pasted row changes in the details of a form that's already listed.
must only panic explicitly

import time
import ../share/details { Details, Note, YearlyCount }

pub data Change<T> { was: T, now: T }

// A detail that stays as it is isn't mentioned, so someone else may change it meanwhile.
pub data Correction {
  note: Change<Note>? = none,
  yearly_count: Change<YearlyCount?>? = none,
  answer_by: Change<time.Date?>? = none,
}

// In `pasted`, a detail is empty if its cell is, or if there's no such column.
pub fn between(saved: Details, pasted: Details) -> Correction {
  var correction = Correction {}
  if not pasted.note.is_empty() and pasted.note != saved.note {
    correction.note = Change { was: saved.note, now: pasted.note }
  }

  if pasted.yearly_count is not none and pasted.yearly_count != saved.yearly_count {
    correction.yearly_count = Change { was: saved.yearly_count, now: pasted.yearly_count }
  }

  if pasted.answer_by is not none and pasted.answer_by != saved.answer_by {
    correction.answer_by = Change { was: saved.answer_by, now: pasted.answer_by }
  }

  correction
}

pub fn Correction.is_empty(self) -> Bool { self == Correction {} }

pub fn Correction.applied_to(self, saved: Details) -> Details {
  var details = copy saved
  if @note is some(note) { details.note = note.now }
  if @yearly_count is some(count) { details.yearly_count = count.now }
  if @answer_by is some(day) { details.answer_by = day.now }
  details
}

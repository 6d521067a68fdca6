// A form as it's saved, and the tests that `State.rules` makes of a change to one. In those, a form
// is none before it's added and after it's deleted.
import ../share/answers { Answers, Standing, standing }
import ../share/details { Details }
import ./calendar
import ./wording { is_visible }

// The `where` is checked on every change. To have it proved too, set `answers` through the two
// functions below. A `must` line can't do that, since a release won't let it rest on claims in a
// file that the page imports.
pub data Form { details: Details, answers: Answers, is_retired: Bool = false }
  where answers.size > 0 and referrals_stay_on_form(answers)

pub fn Form.new(take details: Details, take answers: Answers) -> Form {
  proved require answers.size > 0 and referrals_stay_on_form(answers)

  Form { details, answers }
}

pub fn Form.with_answers(self, take answers: Answers) -> Form {
  proved require answers.size > 0 and referrals_stay_on_form(answers)

  Form { ..self, answers }
}

fn referrals_stay_on_form(answers: Answers) -> Bool {
  answers.all((desk, answer) => match answer {
    :because_of(named) => named != desk and answers.has(named)
    else => true
  })
}

pub fn Form.standing(self) -> Standing {
  if @is_retired { :retired } else { standing(@answers) }
}

pub fn Form.is_overdue(self, now: Moment) -> Bool {
  day = @details.answer_by else return false
  day < calendar.day_of(now) and @answers.any((_, answer) => answer is :unanswered)
}

pub fn Form.has_an_answer(self) -> Bool { @answers.any((_, answer) => answer is not :unanswered) }

// Returns none if that desk can be taken off the form.
pub fn Form.why_desk_stays(self, desk_id: Str) -> Str? {
  if @answers.get(desk_id) is not some(:unanswered) { return "it has answered" }
  if @answers.any((_, answer) => answer == :because_of(desk_id)) { return "another desk names it" }
  if @answers.size == 1 { return "it's the form's only desk" }
  none
}

// This is the spec's own test. It's kept apart from `answers.standing`, which it judges.
pub fn Form.nobody_needs_stamp(self) -> Bool {
  @answers.all((_, answer) => answer is not :unanswered and answer is not :own_reason(_))
}

// Whether every answer is as it was, apart from those of the desks that `is_own` picks. One
// direction finds an answer that was changed or lost, and the other one that was made up.
pub fn changes_only_own(old_form: Form?, new_form: Form?, is_own: fn(Str) -> Bool) -> Bool {
  has_others_answers(old_form, new_form, is_own) and has_others_answers(new_form, old_form, is_own)
}

fn has_others_answers(from: Form?, to: Form?, is_own: fn(Str) -> Bool) -> Bool {
  form = from else return true
  form.answers.all((desk, answer) => {
    answer is :unanswered
      or is_own(desk)
      or (to is some(other) and other.answers.get(desk) == answer)
  })
}

// Whether the form is as it was, apart from its answers and any desk that a referral has brought.
pub fn differs_only_in_answers(old_form: Form?, new_form: Form?) -> Bool {
  (some(was), some(now)) = (old_form, new_form) else return false
  was.details == now.details
    and was.is_retired == now.is_retired
    and was.answers.all((desk, _) => now.answers.has(desk))
    and now.answers.all((desk, _) => was.answers.has(desk) or is_named_and_silent(now, desk))
}

fn is_named_and_silent(form: Form, desk: Str) -> Bool {
  form.answers.get(desk) is some(:unanswered)
    and form.answers.any((_, answer) => answer == :because_of(desk))
}

// A retirement is judged by the form as it was, and changes nothing else. Otherwise one change
// could take a silent desk off a form, and retire a stamp that nobody had seen was ready.
pub fn retires_only_as_it_stood(old_form: Form?, new_form: Form?) -> Bool {
  now = new_form else return true
  if not now.is_retired { return true }
  was = old_form else return false
  was.is_retired
    or (was.nobody_needs_stamp() and now.details == was.details and now.answers == was.answers)
}

// All that may happen to a retired stamp is that it's brought back.
pub fn respects_retirement(old_form: Form?, new_form: Form?) -> Bool {
  was = old_form else return true
  not was.is_retired
    or (new_form is some(now) and now.details == was.details and now.answers == was.answers)
}

// An answer is about the title that its desk saw. So no change both retitles a form and gives or
// takes back an answer, either.
pub fn retitles_only_in_silence(old_form: Form?, new_form: Form?) -> Bool {
  (some(was), some(now)) = (old_form, new_form) else return true
  now.details.title == was.details.title or (is_silent(was) and is_silent(now))
}

// This is kept apart from `has_an_answer`, which it judges.
fn is_silent(form: Form) -> Bool { form.answers.all((_, answer) => answer is :unanswered) }

pub fn has_visible_new_reasons(old_form: Form?, new_form: Form?) -> Bool {
  now = new_form else return true
  now.answers.all((desk, answer) => match answer {
    :own_reason(reason) =>
      is_visible(reason.words) or (old_form is some(was) and was.answers.get(desk) == answer)
    else => true
  })
}

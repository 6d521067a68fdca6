// What the claims about an import mean. This is kept apart from importing.stet, which it judges.
import server/backend { Tx }
import ../share/imports { Effect }
import ./state { Entry, State }
import ./wording

// Whether the two would save the same. Their desks may come in another order, and an updated form
// may have been respelled.
pub spec fn is_as(effect: Effect, shown: Effect) -> Bool {
  effect.update == shown.update
    and (if effect.update is none { effect.title == shown.title })
    and every desk_id: Text { effect.desk_ids.has(desk_id) == shown.desk_ids.has(desk_id) }
}

pub spec fn is_among(effect: Effect, shown: [Effect]) -> Bool {
  any previewed in shown { is_as(effect, previewed) }
}

// Whether this is a new form, with one line. It has the title and the desks that were shown, and
// they're all silent.
pub spec fn is_added_as_shown(db: State, before: State, id: Text, shown: Effect) -> Bool {
  shown.update is none
    and before.forms.row(id) is none
    and db.line_count(id) == before.line_count(id) + 1
    and db.forms.row(id) is some(form)
    and form.details.title == shown.title
    and form.answers.all((desk_id, _) => before.desks.row(desk_id) is not none)
    and wording.is_visible(form.details.title)
    and not wording.has_direction_control(form.details.title)
    and not form.has_an_answer()
    and not form.is_retired
    and every desk_id: Text { form.answers.has(desk_id) == shown.desk_ids.has(desk_id) }
}

// Whether the form had the old values that were shown and now has the new ones, and those desks
// have been put on it, silent. All else about it is as it was.
pub spec fn is_updated_as_shown(db: State, before: State, id: Text, shown: Effect) -> Bool {
  shown.update is some(update)
    and update.form_id == id
    and before.forms.row(id) is some(was)
    and db.forms.row(id) is some(now)
    and not was.is_retired
    and not now.is_retired
    and db.line_count(id) > before.line_count(id)
    and update.correction.starts_from(was.details)
    and now.details == update.correction.applied_to(was.details)
    and every desk_id: Text {
      if shown.desk_ids.has(desk_id) {
        before.desks.row(desk_id) is not none
          and not was.answers.has(desk_id)
          and now.answers.get(desk_id) is some(:unanswered)
      } else {
        now.answers.get(desk_id) == was.answers.get(desk_id)
      }
    }
}

// The proofs of `State.rules` know `confirm` by its claims, so they need this of its history too.
pub spec fn only_adds_plain_lines(db: State, before: State, tx: Tx) -> Bool {
  every key: (Text, Text) {
    identical(db.history.row(key), before.history.row(key))
      or (before.history.row(key) is none
        and db.history.row(key) is some(line)
        and line == Entry { author_id: tx.user_id, at: tx.now, words: line.words })
  }
}

// An update that comes after the new forms were added is also one of the form as it first was.
pub proof fn update_counts_from_start(
  start: State,
  middle: State,
  end: State,
  id: Text,
  effect: Effect,
) {
  require middle.keeps_form(start, id) and identical(middle.desks, start.desks)
  require is_updated_as_shown(end, middle, id, effect)
  claim every shown: Effect {
    if is_as(effect, shown) { is_updated_as_shown(end, start, id, shown) }
  }
}

// The kinds of line in a form's history: how each is saved, and how it's read back.
//
// A line is an Entry, and never changes once it's saved. Earlier builds settled its layout, so the
// kinds aren't all marked in the same way:
//
//   Line                 Told apart by        A coordinator's explanation is in
//   an answer            `answered_for`
//   a desk taken off     `removal`            `removal.why`
//   a deletion           `why_deleted`        `why_deleted`
//   a retirement         its words
//   a retitling          how its words begin
//   a stamp brought back                      its words
//
// No line's words begin with anything that a person has typed, so nobody can pass one kind off as
// another.
import server/backend { Tx }
import ../share/answers { Answer }
import ../share/details { Details }
import ../share/words { Explanation }
import ./state { Entry, Removal, State }

// `desk` is a desk's name at the time, and so is `named`, if the answer is a referral.
pub type Event =
  | added(desks: List<Text>)
  | edited(was: Details, now: Details)
  | asked(desk: Text)
  | answered(desk_id: Text, desk: Text, answer: Answer, named: Text)
  | brought_in(desk: Text)
  | took_off(desk_id: Text, desk: Text, why: Explanation)
  | retired
  | brought_back(why: Explanation)
  | deleted(title: Text, why: Explanation)

pub fn record(edit db: State, edit tx: Tx, form_id: Str, event: Event) {
  db.history.insert((form_id, tx.new_id()), entry_for(event, tx.user_id, tx.now))
}

fn entry_for(event: Event, author_id: Str, at: Moment) -> Entry {
  var entry = Entry { author_id, at, words: words_for(event) }
  match event {
    :answered(desk_id, _, _, _) => entry.answered_for = desk_id
    :took_off(desk_id, _, why) => entry.removal = Removal { desk_id, why }
    :deleted(_, why) => entry.why_deleted = why
    else => {}
  }

  entry
}

// Saved lines are recognized by these, so they can't be reworded.
const retirement_words = "retired the stamp"
const retitling_words = "changed the title"

// These go on from the author's name.
fn words_for(event: Event) -> Text {
  match event {
    :added(desks) => "added the form, and asked {desks.join(", ")}"
    :edited(was, now) => describe_edit(was, now)
    :asked(desk) => "asked {desk} too"
    :answered(_, desk, answer, named) => describe_answer(desk, answer, named)
    :brought_in(desk) => "brought in {desk}, by naming it"
    :took_off(_, desk, _) => "took {desk} off the form, without an answer from it"
    :retired => retirement_words
    :brought_back(why) => explained("brought the stamp back", why)
    :deleted(title, _) => "deleted the form “{title}”"
  }
}

fn describe_edit(was: Details, now: Details) -> Text {
  var others = List<Text>()
  if now.note != was.note { others.push("the note") }
  if now.yearly_count != was.yearly_count { others.push("the number a year") }
  if now.answer_by != was.answer_by { others.push("the day to answer by") }
  if now.title == was.title { return "changed {others.join(" and ")}" }

  rest = others.map(detail => " and {detail}").join("")
  "{retitling_words} from “{was.title}” to “{now.title}”{rest}"
}

fn describe_answer(desk: Str, answer: Answer, named: Str) -> Text {
  match answer {
    :unanswered => "took back the answer of {desk}"
    :no_need => "answered that {desk} has no need of the stamp"
    :own_reason(reason) => "gave a reason for {desk} ({reason.ground.label}): “{reason.words}”"
    :because_of(_) => "answered that {desk} needs it only because {named} does"
  }
}

fn explained(words: Str, why: Str) -> Text { "{words}: “{why}”" }

// A saved line's words as they're shown, with any explanation after them.
pub fn words_of(entry: Entry) -> Text {
  explanation = entry.removal?.why else entry.why_deleted
  if explanation is some(why) { explained(entry.words, why) } else { entry.words }
}

// The saved lines that can stop a batch of answers, and the rest. A removal has its desk's id.
pub type Kind = retirement | retitling | removal(Text) | other

pub fn kind_of(entry: Entry) -> Kind {
  if entry.words == retirement_words { return :retirement }
  if entry.words.starts_with(retitling_words) { return :retitling }
  if entry.removal is some(removal) { :removal(removal.desk_id) } else { :other }
}

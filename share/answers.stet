// What the desks say about a form's stamp, and what that adds up to.
import ./words { Explanation }

// What a desk's own reason rests on. It tells a coordinator who could lift it.
pub table Ground | label: Str {
  national_law   | "National law"
  town_rule      | "Town ordinance or rule"
  outside_body   | "An outside body asks for it"
  identity       | "Proof of identity or consent"
  other          | "Something else"
}

pub data Reason { ground: Ground, words: Explanation }

// A referral, `because_of`, holds the id of the desk that it names.
pub type Answer = unanswered | no_need | own_reason(Reason) | because_of(Text)

pub table Kind | label: Str {
  own_reason   | "Has its own reason"
  referral     | "Only because of another desk"
  no_need      | "No need"
  unanswered   | "Yet to answer"
}

pub table Answer.kind(self) -> Kind {
  :own_reason(_) => :own_reason
  :because_of(_) => :referral
  :no_need       => :no_need
  :unanswered    => :unanswered
}

// Each desk that handles a form, by its id, with its answer.
pub type Answers = Map<Text, Answer>

pub table Standing | label: Str {
  ready            | "Ready to retire"
  waiting          | "Awaiting answers"
  objected         | "Real objection"
  retired          | "Retired"
}

// Where a stamp that's still in use stands. Referrals needn't be followed for this, since any
// reason or silence that one leads to is on the same form, and counts by itself.
pub fn standing(answers: Answers) -> Standing {
  claim (result is :ready) == every _, answer in answers { answer is :no_need | :because_of(_) }
  claim (result is :objected) == any _, answer in answers { answer is :own_reason(_) }
  claim result is not :retired

  if answers.any((_, answer) => answer is :own_reason(_)) { return :objected }
  if answers.any((_, answer) => answer is :unanswered) { :waiting } else { :ready }
}

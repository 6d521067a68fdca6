// Follows the referrals on one form, to find who is waiting on whom.
import ./answers { Answers }

// Where a trail of referrals leads.
pub type Ending = reason | circle | silence | no_need

// The desks that are passed on the way, each once, beginning with the one that was asked.
pub data Trail { desks: List<Text>, ending: Ending }

pub fn follow(answers: Answers, start: Str) -> Trail {
  claim result.desks.first() == start
  claim every i in 1..result.desks.size {
    answers.get(result.desks[i - 1]) == some(:because_of(result.desks[i]))
  }

  claim result.desks.last() is some(last) and match answers.get(last) {
    some(:own_reason(_)) => result.ending is :reason
    some(:no_need) => result.ending is :no_need
    some(:because_of(named)) => result.ending is :circle and result.desks.has(named)
    else => result.ending is :silence
  }

  // A desk that has a reason, or has yet to speak, is never passed off as part of an empty circle.
  claim if result.ending is :circle {
    every desk in result.desks { answers.get(desk) is some(:because_of(_)) }
  }

  var desks: List<Text> = [start]
  loop {
    match answers.get(desks[desks.size - 1]) {
      some(:because_of(named)) => {
        if desks.has(named) { return Trail { desks, ending: :circle } }
        desks.push(named)
      }
      some(:own_reason(_)) => return Trail { desks, ending: :reason }
      some(:no_need) => return Trail { desks, ending: :no_need }
      else => return Trail { desks, ending: :silence }
    }
  }
}

pub data Referral { desk: Text, named: Text }

// The desks whose trails all end in the same place. `heads` is that place: one desk, or a circle in
// the order of its referrals. `followers` has the referral of each desk on the way there.
pub data Group { ending: Ending, heads: List<Text>, followers: List<Referral> = [] }

// Puts each desk in one group. The groups are in the order of Ending's cases.
pub fn groups(answers: Answers) -> List<Group> {
  var found = List<Group>()
  for desk, _ in answers {
    trail = follow(answers, desk)
    heads = heads_of(answers, trail)
    at = found.find_where(group => group.heads.has(heads[0])) else found.size
    if at == found.size { found.push(Group { ending: trail.ending, heads }) }
    if not heads.has(desk) {
      found[at].followers.push(Referral { desk, named: trail.desks[1] })
    }
  }

  found.sorted_by(group => Int(group.ending))
}

fn heads_of(answers: Answers, trail: Trail) -> List<Text> {
  last = trail.desks[trail.desks.size - 1]
  some(:because_of(named)) = answers.get(last) else return [last]
  start = trail.desks.find(named) else panic("a circle leads back to a desk on its trail")
  trail.desks[start..]
}

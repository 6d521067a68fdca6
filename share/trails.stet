// Follows the referrals on one form, to find who is waiting on whom.
part proofs/trails

import ./answers { Answers }

// Where a trail of referrals leads.
pub type Ending = reason | circle | silence | no_need

// The desks that are passed on the way, each once, beginning with the one that was asked.
pub data Trail { desks: List<Text>, ending: Ending }

pub fn follow(answers: Answers, start: Str) -> Trail {
  claim result.desks.first() == start and result.desks.all_distinct(desk => desk)
  claim every i in 1..result.desks.size {
    answers.get(result.desks[i - 1]) == some(:because_of(result.desks[i]))
  }

  claim result.desks.last() is some(last) and match answers.get(last) {
    some(:own_reason(_)) => result.ending is :reason
    some(:no_need) => result.ending is :no_need
    some(:because_of(named)) => result.ending is :circle and result.desks.has(named)
    else => result.ending is :silence
  }

  // A desk that has a reason, or has yet to speak, is never passed off as part of an empty circle.
  claim if result.ending is :circle {
    every desk in result.desks { answers.get(desk) is some(:because_of(_)) }
  }

  var desks: List<Text> = [start]
  loop {
    match answers.get(desks[desks.size - 1]) {
      some(:because_of(named)) => {
        if desks.has(named) { return Trail { desks, ending: :circle } }
        desks.push(named)
      }
      some(:own_reason(_)) => return Trail { desks, ending: :reason }
      some(:no_need) => return Trail { desks, ending: :no_need }
      else => return Trail { desks, ending: :silence }
    }
  }
}

pub data Referral { desk: Text, named: Text }

// The desks whose trails all end in the same place. `heads` is that place: one desk, or a circle in
// the order of its referrals. `followers` has the referral of each desk on the way there.
pub data Group { ending: Ending, heads: List<Text>, followers: List<Referral> = [] }

pub spec fn names(answers: Answers, desk: Str, named: Str) -> Bool {
  answers.get(desk) is some(:because_of(other)) and other == named
}

// Whether each of these desks names the next.
pub spec fn is_chain(answers: Answers, desks: [Text]) -> Bool {
  desks.size > 0 and every i in 1..desks.size { names(answers, desks[i - 1], desks[i]) }
}

// Whether the last of them also names the first, and none comes twice.
pub spec fn is_circle(answers: Answers, desks: [Text]) -> Bool {
  is_chain(answers, desks)
    and names(answers, desks[desks.size - 1], desks[0])
    and desks.all_distinct(desk => desk)
}

// Whether a trail that gets to these desks has that ending.
pub spec fn is_end(answers: Answers, heads: [Text], ending: Ending) -> Bool {
  match ending {
    :circle => is_circle(answers, heads)
    :reason => heads.size == 1 and answers.get(heads[0]) is some(:own_reason(_))
    :no_need => heads.size == 1 and answers.get(heads[0]) is some(:no_need)
    :silence => heads.size == 1 and answers.get(heads[0]) is none | some(:unanswered)
  }
}

// Whether this chain of referrals goes from that desk to one of those.
pub spec fn goes(answers: Answers, chain: [Text], desk: Str, heads: [Text]) -> Bool {
  is_chain(answers, chain) and chain[0] == desk and heads.has(chain[chain.size - 1])
}

pub spec fn leads_to(answers: Answers, desk: Str, heads: [Text]) -> Bool {
  any chain: List<Text> { goes(answers, chain, desk, heads) }
}

// Whether this is a desk's own referral, by which it waits on those others.
pub spec fn waits_on(answers: Answers, follower: Referral, heads: [Text]) -> Bool {
  names(answers, follower.desk, follower.named)
    and leads_to(answers, follower.desk, heads)
    and not heads.has(follower.desk)
}

pub spec fn Group.has(self, desk: Text) -> Bool {
  @heads.has(desk) or any follower in @followers { follower.desk == desk }
}

pub spec fn are_apart(heads: [Text], others: [Text]) -> Bool {
  every desk in heads { not others.has(desk) }
}

// Puts each desk in one group. The groups are in the order of Ending's cases.
pub fn groups(answers: Answers) -> List<Group> {
  // What's shown as a reason or a circle is one, and those who are shown waiting on it do.
  claim every group in result { is_end(answers, group.heads, group.ending) }
  claim every group in result {
    group.followers.all(it => waits_on(answers, it, group.heads))
  }

  // No desk is left out, and no group has one twice or shares a head with another.
  claim every desk, _ in answers {
    any group in result { group.has(desk) }
  }

  claim every group in result { group.followers.all_distinct(it => it.desk) }
  claim every i in 0..result.size {
    every j in 0..result.size { i == j or are_apart(result[i].heads, result[j].heads) }
  }

  // So no reason and no circle is hidden among another group's followers.
  claim every desk, answer in answers {
    if answer is :own_reason(_) {
      any group in result { group.ending is :reason and group.heads[0] == desk }
    }
  }

  claim every desks: List<Text> {
    if is_circle(answers, desks) {
      any group in result { group.ending is :circle and group.heads.has(desks[0]) }
    }
  }

  claim every i in 1..result.size { Int(result[i - 1].ending) <= Int(result[i].ending) }

  var found = List<Group>()
  for desk, _ in answers {
    invariant every group in found { is_end(answers, group.heads, group.ending) }
    invariant every group in found {
      group.followers.all(it => waits_on(answers, it, group.heads))
    }

    invariant every done, _ in answers {
      _rest.has(done) or any group in found { group.has(done) }
    }

    invariant every group in found { group.followers.all(it => not _rest.has(it.desk)) }
    invariant every group in found { group.followers.all_distinct(it => it.desk) }
    invariant every i in 0..found.size {
      every j in 0..found.size { i == j or are_apart(found[i].heads, found[j].heads) }
    }

    trail = follow(answers, desk)
    heads = heads_of(answers, trail)
    prove is_end(answers, heads, trail.ending) and heads.has(trail.desks[trail.desks.size - 1])
    prove every group in found { are_same_or_apart(group.heads, heads) } by {
      ends_are_same_or_apart(answers, group.heads, group.ending, heads, trail.ending)
    }

    at = found.find_where(group => group.heads.has(heads[0])) else found.size
    if at == found.size { found.push(Group { ending: trail.ending, heads }) }
    if not heads.has(desk) {
      prove waits_on(answers, Referral { desk, named: trail.desks[1] }, found[at].heads)
      found[at].followers.push(Referral { desk, named: trail.desks[1] })
    }

    prove found[at].has(desk)
  }

  prove every desk, answer in answers {
    if answer is :own_reason(_) {
      any group in found { group.ending is :reason and group.heads[0] == desk }
    }
  } by {
    reason_is_grouped(answers, found, desk)
  }

  prove every desks: List<Text> {
    if is_circle(answers, desks) {
      any group in found { group.ending is :circle and group.heads.has(desks[0]) }
    }
  } by {
    circle_is_grouped(answers, found, desks)
  }

  found.sorted_by(group => Int(group.ending))
}

// Nor do two such groups share any other desk.
pub proof fn no_desk_is_in_two(answers: Answers, group: Group, other: Group, desk: Text) {
  require is_end(answers, group.heads, group.ending) and is_end(answers, other.heads, other.ending)
  require group.followers.all(it => waits_on(answers, it, group.heads))
  require other.followers.all(it => waits_on(answers, it, other.heads))
  require are_apart(group.heads, other.heads)
  claim not (group.has(desk) and other.has(desk))

  if group.has(desk) and other.has(desk) {
    member_leads_to_heads(answers, group, desk)
    member_leads_to_heads(answers, other, desk)
    leads_to_one_end(answers, desk, group.heads, group.ending, other.heads, other.ending)
  }
}

fn heads_of(answers: Answers, trail: Trail) -> List<Text> {
  last = trail.desks[trail.desks.size - 1]
  some(:because_of(named)) = answers.get(last) else return [last]
  start = trail.desks.find(named) else panic("a circle leads back to a desk on its trail")
  trail.desks[start..]
}

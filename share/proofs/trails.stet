// Why `groups` can tell that two trails end in the same place by looking for just one desk.
part of trails

spec fn are_same_or_apart(heads: [Text], others: [Text]) -> Bool {
  (are_apart(heads, others) and are_apart(others, heads))
    or (heads.all(desk => others.has(desk)) and others.all(desk => heads.has(desk)))
}

// No referral leads out of an end.
proof fn end_is_closed(answers: Answers, heads: [Text], ending: Ending, desk: Text, named: Text) {
  require is_end(answers, heads, ending) and heads.has(desk) and names(answers, desk, named)
  claim heads.has(named)

  if heads.find(desk) is some(at) {
    prove named == if at + 1 < heads.size { heads[at + 1] } else { heads[0] }
  }
}

// So a chain that has got to an end stays there.
proof fn chain_stays(answers: Answers, heads: [Text], ending: Ending, chain: [Text], from: Int) {
  require is_end(answers, heads, ending) and is_chain(answers, chain)
  require 0 <= from < chain.size and heads.has(chain[from])
  decreases chain.size - from
  claim every i in from..chain.size { heads.has(chain[i]) }

  if from + 1 < chain.size {
    end_is_closed(answers, heads, ending, chain[from], chain[from + 1])
    chain_stays(answers, heads, ending, chain, from + 1)
  }
}

// An end that has one desk of another has the rest, by going once round the other.
proof fn end_has_all_or_none(
  answers: Answers,
  heads: [Text],
  ending: Ending,
  others: [Text],
  other_ending: Ending,
) {
  require is_end(answers, heads, ending) and is_end(answers, others, other_ending)
  claim are_apart(others, heads) or others.all(desk => heads.has(desk))

  if other_ending is :circle and others.find_where(desk => heads.has(desk)) is some(at) {
    chain_stays(answers, heads, ending, others, at)
    end_is_closed(answers, heads, ending, others[others.size - 1], others[0])
    chain_stays(answers, heads, ending, others, 0)
  }
}

proof fn ends_are_same_or_apart(
  answers: Answers,
  heads: [Text],
  ending: Ending,
  others: [Text],
  other_ending: Ending,
) {
  require is_end(answers, heads, ending) and is_end(answers, others, other_ending)
  claim are_same_or_apart(heads, others)

  end_has_all_or_none(answers, heads, ending, others, other_ending)
  end_has_all_or_none(answers, others, other_ending, heads, ending)
}

// A desk names at most one other, so two chains from it go the same way.
proof fn chains_agree(answers: Answers, chain: [Text], other: [Text], at: Int) {
  require is_chain(answers, chain) and is_chain(answers, other) and chain[0] == other[0]
  require 0 <= at < chain.size and at < other.size
  claim chain[at] == other[at]

  if at > 0 { chains_agree(answers, chain, other, at - 1) }
}

proof fn member_leads_to_heads(answers: Answers, group: Group, desk: Text) {
  require group.followers.all(it => waits_on(answers, it, group.heads)) and group.has(desk)
  claim leads_to(answers, desk, group.heads)

  alone: List<Text> = [desk]
  prove is_chain(answers, alone)
}

proof fn leads_to_one_end(
  answers: Answers,
  desk: Text,
  heads: [Text],
  ending: Ending,
  others: [Text],
  other_ending: Ending,
) {
  require is_end(answers, heads, ending) and is_end(answers, others, other_ending)
  require leads_to(answers, desk, heads) and leads_to(answers, desk, others)
  claim not are_apart(heads, others)

  prove every chain: List<Text> {
    if goes(answers, chain, desk, heads) { not are_apart(heads, others) }
  } by {
    prove every other: List<Text> {
      if goes(answers, other, desk, others) { not are_apart(heads, others) }
    } by {
      chains_agree(answers, chain, other, min(chain.size, other.size) - 1)
      if chain.size <= other.size {
        chain_stays(answers, heads, ending, other, chain.size - 1)
      } else {
        chain_stays(answers, others, other_ending, chain, other.size - 1)
      }
    }
  }
}

// A desk with a reason names nobody, so it can only be its group's one head.
proof fn reason_is_grouped(answers: Answers, found: [Group], desk: Text) {
  require every group in found { is_end(answers, group.heads, group.ending) }
  require every group in found {
    group.followers.all(it => waits_on(answers, it, group.heads))
  }

  require answers.get(desk) is some(:own_reason(_)) and any group in found { group.has(desk) }
  claim any group in found { group.ending is :reason and group.heads[0] == desk }

  if found.first_where(it => it.has(desk)) is some(group) and group.heads.find(desk) is some(at) {
    prove if group.ending is :circle and at + 1 < group.heads.size {
      names(answers, desk, group.heads[at + 1])
    }
  }
}

// A desk in a circle leads nowhere else, so it can only be among its group's heads.
proof fn circle_is_grouped(answers: Answers, found: [Group], desks: [Text]) {
  require every group in found { is_end(answers, group.heads, group.ending) }
  require every group in found {
    group.followers.all(it => waits_on(answers, it, group.heads))
  }

  require every desk, _ in answers {
    any group in found { group.has(desk) }
  }

  require is_circle(answers, desks)
  claim any group in found { group.ending is :circle and group.heads.has(desks[0]) }

  prove names(answers, desks[0], desks[min(1, desks.size - 1)])

  if found.first_where(it => it.has(desks[0])) is some(group) {
    alone: List<Text> = [desks[0]]
    prove goes(answers, alone, desks[0], desks)
    member_leads_to_heads(answers, group, desks[0])
    leads_to_one_end(answers, desks[0], desks, :circle, group.heads, group.ending)
    end_has_all_or_none(answers, group.heads, group.ending, desks, :circle)
  }
}

// Why the votes give the right policy.
part of proposals

spec fn has_won(need: Need, votes: Map<Need, Votes>, site: Site) -> Bool {
  votes.get(need) is some(voters)
    and voters.size >= site.bar.fronts
    and is_permitted(need.kind, need.pattern, site)
}

spec fn is_list_of(list: [Pattern], kind: Kind, entries: [Entry]) -> Bool {
  every pattern: Pattern {
    list.has(pattern) == (pattern is :site or entries.has(Entry { kind, pattern }))
  }
}

spec fn is_vote(votes: Map<Need, Votes>, need: Need, front: Front, support: Support) -> Bool {
  votes.get(need) is some(voters) and voters.get(front) is some(own) and identical(own, support)
}

// Each vote is an earlier one, or is one of the front's new ones.
spec fn are_taken_from(
  votes: Map<Need, Votes>,
  earlier: Map<Need, Votes>,
  front: Front,
  added: Map<Need, Support>,
) -> Bool {
  every need, voters in votes {
    every voter, support in voters {
      is_vote(earlier, need, voter, support)
        or (voter == front and added.get(need) is some(own) and identical(own, support))
    }
  }
}

proof fn count_voters(
  need: Need,
  votes: Map<Need, Votes>,
  fronts: Set<Front>,
  is_voter: fn(Front) -> Bool,
) {
  require every front: Front {
    has_vote(votes, need, front) == (fronts.has(front) and is_voter(front))
  }

  claim (votes.get(need)?.size else 0) == fronts.items().count(front => is_voter(front.key))

  voting = fronts.items().filter(front => is_voter(front.key))
  if votes.get(need) is some(voters) {
    pigeonhole(voting, front => front.key, voters.entry_list().map(vote => vote.key))
    pigeonhole(voters.entry_list(), vote => vote.key, voting.map(front => front.key))
  }
}

// What the number of fronts that vouch says about whether a need has earned a place.
spec fn suits_vouchers(
  need: Need,
  retained: [Retained],
  rulings: [Ruling],
  fronts: Set<Front>,
  site: Site,
) -> Bool {
  count = vouchers(need, retained, fronts, site)
  if is_earned(need, retained, rulings, fronts, site) {
    count >= (if ballots.is_wildcard(need.pattern) { site.bar.fronts } else { 1 })
      or replaces_wildcard(need, retained, rulings, fronts, site)
  } else {
    count < site.bar.fronts or not is_permitted(need.kind, need.pattern, site)
  }
}

// If enough fronts backed a host that none vouches for, its wildcard has enough votes.
proof fn compare_with_vouchers(
  need: Need,
  retained: [Retained],
  rulings: [Ruling],
  fronts: Set<Front>,
  site: Site,
) {
  claim suits_vouchers(need, retained, rulings, fronts, site)
}

proof fn same_vote(front: Front, need: Need, a: [Retained], b: [Retained], site: Site) {
  require sent_the_same(front, a, b)
  claim vouches(front, need, a, site) == vouches(front, need, b, site)
  claim has_two_browsers(front, need, a, site) == has_two_browsers(front, need, b, site)

  ballots.only_reports_matter(
    a.filter(row => row.front == front),
    b.filter(row => row.front == front),
    need,
    site,
  )
}

proof fn same_vouchers(need: Need, a: [Retained], b: [Retained], fronts: Set<Front>, site: Site) {
  require every front in fronts { sent_the_same(front, a, b) }
  claim vouchers(need, a, fronts, site) == vouchers(need, b, fronts, site)

  prove every front in fronts {
    vouches(front, need, a, site) == vouches(front, need, b, site)
  } by {
    same_vote(front, need, a, b, site)
  }
}

proof fn same_support(
  front: Front,
  need: Need,
  a: [Retained],
  b: [Retained],
  rulings: [Ruling],
  fronts: Set<Front>,
  site: Site,
) {
  require fronts.has(front), every other in fronts { sent_the_same(other, a, b) }
  claim supports(front, need, a, rulings, fronts, site)
    == supports(front, need, b, rulings, fronts, site)

  same_vote(front, need, a, b, site)
  if ballots.wildcard_over(need, site) is some(wildcard) {
    same_vouchers(wildcard, a, b, fronts, site)
    same_vouchers(need, a, b, fronts, site)
    prove every host: Need {
      vouches(front, host, a, site) == vouches(front, host, b, site)
    } by {
      same_vote(front, host, a, b, site)
    }
  }
}

// ## Why a rejection lets nothing new load

spec fn has_place_for(
  kind: Kind,
  source: Source,
  retained: [Retained],
  rulings: [Ruling],
  page: Page?,
  fronts: Set<Front>,
  site: Site,
) -> Bool {
  any pattern: Pattern {
    has_place(kind, pattern, retained, rulings, page, fronts, site)
      and pattern.allows(source, site.origin)
  }
}

proof fn find_earlier_entry(
  kind: Kind,
  pattern: Pattern,
  source: Source,
  retained: [Retained],
  before: [Ruling],
  after: [Ruling],
  page: Page?,
  fronts: Set<Front>,
  site: Site,
) {
  require keeps(:rejected, before, after), keeps(:accepted, after, before)
  claim if has_place(kind, pattern, retained, after, page, fronts, site)
      and pattern.allows(source, site.origin) {
    has_place_for(kind, source, retained, before, page, fronts, site)
  }

  prove every need: Need {
    if is_for(need, kind, pattern, page) and is_earned(need, retained, after, fronts, site) {
      is_earned(need, retained, before, fronts, site)
        or (is_covered(need, retained, before, fronts, site)
          and ballots.wildcard_over(need, site) is some(wildcard)
          and has_place(kind, wildcard.pattern, retained, before, page, fronts, site))
    }
  } by {
    earned_or_covered(need, retained, before, after, fronts, site)
  }
}

// The need is for a host whose wildcard is proposed on the same page type.
spec fn is_covered(
  need: Need,
  retained: [Retained],
  rulings: [Ruling],
  fronts: Set<Front>,
  site: Site,
) -> Bool {
  ballots.wildcard_over(need, site) is some(wildcard)
    and wildcard.kind == need.kind
    and wildcard.page == need.page
    and is_earned(wildcard, retained, rulings, fronts, site)
    and not is_withheld(wildcard.kind, wildcard.pattern, rulings, site)
    and every source: Source {
      if need.pattern.allows(source, site.origin) { wildcard.pattern.allows(source, site.origin) }
    }
}

// Backing starts to count only for the hosts of a wildcard that was proposed.
proof fn earned_or_covered(
  need: Need,
  retained: [Retained],
  before: [Ruling],
  after: [Ruling],
  fronts: Set<Front>,
  site: Site,
) {
  claim if is_earned(need, retained, after, fronts, site) {
    is_earned(need, retained, before, fronts, site)
      or is_covered(need, retained, before, fronts, site)
  }

  // If the wildcard wasn't proposed before, every front's backing counted then too.
  prove every front in fronts {
    if supports(front, need, retained, after, fronts, site) {
      supports(front, need, retained, before, fronts, site)
        or is_covered(need, retained, before, fronts, site)
    }
  }
}

// ## Why one sender is never enough

spec fn rests_on_others(
  policy: Policy,
  retained: [Retained],
  rulings: [Ruling],
  page: Page?,
  site: Site,
  front: Front,
  browser: Browser,
) -> Bool {
  every kind, list in policy.lists {
    every pattern in list {
      pattern is :site or is_accepted(kind, pattern, page, rulings) or any row in retained {
        row.front != front
          and row.report.browser != browser
          and row.report.kind == kind
          and pattern.allows(row.report.source, site.origin)
      }
    }
  }
}

proof fn find_other_senders(
  votes: Map<Need, Votes>,
  retained: [Retained],
  rulings: [Ruling],
  fronts: Set<Front>,
  site: Site,
  front: Front,
  browser: Browser,
) {
  require every need: Need, voter: Front {
    if has_vote(votes, need, voter) { supports(voter, need, retained, rulings, fronts, site) }
  }

  claim every need, voters in votes {
    if voters.size >= 2 { has_other_sender(need, retained, site, front, browser) }
  } by {
    if voters.size >= 2 {
      find_other_sender(need, voters, retained, rulings, fronts, site, front, browser)
    }
  }
}

spec fn has_other_sender(
  need: Need,
  retained: [Retained],
  site: Site,
  front: Front,
  browser: Browser,
) -> Bool {
  any row in retained {
    row.front != front and row.report.browser != browser and ballots.shows(row.report, need, site)
  }
}

// Of any two voters, one isn't the flooding front, and it has two browsers.
proof fn find_other_sender(
  need: Need,
  voters: Votes,
  retained: [Retained],
  rulings: [Ruling],
  fronts: Set<Front>,
  site: Site,
  front: Front,
  browser: Browser,
) {
  require voters.size >= 2
  require every voter, _ in voters { supports(voter, need, retained, rulings, fronts, site) }
  claim has_other_sender(need, retained, site, front, browser)

  other_front = voters.key_at(if voters.key_at(0) == front { 1 } else { 0 })
  ballots.find_other_browser(retained.filter(row => row.front == other_front), need, site, browser)
}

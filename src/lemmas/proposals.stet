// Why the votes give the right policy.
part of proposals

spec fn is_accepted(need: Need, votes: Map<Need, Votes>, site: Site) -> Bool {
  votes.get(need) is some(voters) and voters.size >= site.bar.fronts and is_permitted(need, site)
}

spec fn is_list_of(list: [Pattern], kind: Kind, needs: [Need]) -> Bool {
  every pattern: Pattern {
    list.has(pattern)
      == (pattern is :site or any need in needs { need.kind == kind and need.pattern == pattern })
  }
}

proof fn count_voters(
  need: Need,
  votes: Map<Need, Votes>,
  retained: [Retained],
  fronts: Set<Front>,
  site: Site,
) {
  require every front: Front {
    has_vote(votes, need, front) == (fronts.has(front) and vouches(front, need, retained, site))
  }

  claim is_accepted(need, votes, site) == is_earned(need, retained, fronts, site)

  vouching = fronts.items().filter(front => vouches(front.key, need, retained, site))
  if votes.get(need) is some(voters) {
    pigeonhole(vouching, front => front.key, voters.entry_list().map(vote => vote.key))
    pigeonhole(voters.entry_list(), vote => vote.key, vouching.map(front => front.key))
  }
}

proof fn same_vote(front: Front, need: Need, a: [Retained], b: [Retained], site: Site) {
  require sent_the_same(front, a, b)
  claim vouches(front, need, a, site) == vouches(front, need, b, site)

  ballots.only_reports_matter(
    a.filter(row => row.front == front),
    b.filter(row => row.front == front),
    need,
    site,
  )
}

// ## Why one sender is never enough

spec fn rests_on_others(
  policy: Policy,
  retained: [Retained],
  site: Site,
  front: Front,
  browser: Browser,
) -> Bool {
  every kind, list in policy.lists {
    every pattern in list {
      pattern is :site or any row in retained {
        row.front != front
          and row.report.browser != browser
          and row.report.kind == kind
          and pattern.allows(row.report.source, site.origin)
      }
    }
  }
}

proof fn find_other_senders(
  votes: Map<Need, Votes>,
  policy: Policy,
  retained: [Retained],
  fronts: Set<Front>,
  site: Site,
  front: Front,
  browser: Browser,
) {
  require every need, voters in votes { are_witnessed(need, voters, retained, fronts, site) }
  require every kind, list in policy.lists { is_elected(kind, list, votes, site) }
  claim rests_on_others(policy, retained, site, front, browser)

  prove every need, voters in votes {
    if voters.size >= 2 { has_other_sender(need, retained, site, front, browser) }
  } by {
    if voters.size >= 2 {
      find_other_sender(need, voters, retained, fronts, site, front, browser)
    }
  }
}

spec fn has_other_sender(
  need: Need,
  retained: [Retained],
  site: Site,
  front: Front,
  browser: Browser,
) -> Bool {
  any row in retained {
    row.front != front and row.report.browser != browser and ballots.shows(row.report, need, site)
  }
}

// Of any two voters, one isn't the flooding front, and of any two of its browsers, one isn't the
// flooding browser.
proof fn find_other_sender(
  need: Need,
  voters: Votes,
  retained: [Retained],
  fronts: Set<Front>,
  site: Site,
  front: Front,
  browser: Browser,
) {
  require voters.size >= 2, are_witnessed(need, voters, retained, fronts, site)
  claim has_other_sender(need, retained, site, front, browser)

  other_front = voters.key_at(if voters.key_at(0) == front { 1 } else { 0 })
  prove other_front != front and voters.has(other_front)
  browsers = voters[other_front].browsers
  other_browser = browsers.key_at(if browsers.key_at(0) == browser { 1 } else { 0 })
  prove other_browser != browser and browsers.has(other_browser)
}

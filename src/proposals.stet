// Combines the front servers' ballots into a proposed policy.
import ./audience { Support }
import ./ballots { Need }
import ./patterns { Origins, Pattern }
import ./permits { Permit }
import ./policies { Policy }
import ./reports { Browser, Front, Page, Retained }
import ./site { Site }
import ./sources { Kind }

// The fronts that vouch for a need, each with its evidence.
pub type Votes = Map<Front, Support>

// `votes` are for the whole site, and include those that weren't enough.
pub data Proposal { policy: Policy, votes: Map<Need, Votes> }

// Proposes a policy for one page type, or with none for the whole site.
pub fn propose(retained: [Retained], page: Page?, fronts: Set<Front>, site: Site) -> Proposal {
  // **Floods.** Whichever front and whichever browser are flooding, and whatever the settings, each
  // entry but 'self' allows something that another browser reported through another front.
  claim every front: Front, browser: Browser {
    rests_on_others(result.policy, retained, site, front, browser)
  } by {
    find_other_senders(result.votes, result.policy, retained, fronts, site, front, browser)
  }

  // **The bar.** Each entry has the votes of enough fronts, and each vote has enough browsers.
  claim every kind, list in result.policy.lists { is_elected(kind, list, result.votes, site) }
  claim every need, voters in result.votes { are_backed(need, voters, retained, fronts, site) }

  // **Wildcards.** No kind is left open, and whatever is broader than one HTTPS origin is something
  // that the owner listed for that kind.
  claim result.policy.lists.get(:script) is some(list) and is_narrow(list, site.permits.script)
  claim result.policy.lists.get(:font) is some(list) and is_narrow(list, site.permits.font)
  claim result.policy.lists.get(:image) is some(list) and is_narrow(list, site.permits.image)

  votes = count_votes(retained, fronts, site)
  Proposal { policy: policy_for(votes, page, site), votes }
}

// Only `fronts` vote. Otherwise a front that was renamed would vote twice, and one that was removed
// for lying would still be believed.
fn count_votes(retained: [Retained], fronts: Set<Front>, site: Site) -> Map<Need, Votes> {
  claim every need, voters in result { are_backed(need, voters, retained, fronts, site) }

  var votes = Map<Need, Votes>()
  for front in fronts {
    invariant every need, voters in votes { are_backed(need, voters, retained, fronts, site) }

    for need, support in ballots.cast(retained.filter(row => row.front == front), site) {
      invariant every other, voters in votes { are_backed(other, voters, retained, fronts, site) }

      votes.get_or_insert(need, Votes()).set(front, support)
    }
  }

  votes
}

// Each vote is by a configured front, and rests on that front's own reports.
spec fn are_backed(
  need: Need,
  voters: Votes,
  retained: [Retained],
  fronts: Set<Front>,
  site: Site,
) -> Bool {
  every front, support in voters {
    fronts.has(front)
      and ballots.is_backed(need, support, retained.filter(row => row.front == front), site)
  }
}

// The needs that earn a place in the policy.
pub fn accepted(votes: Map<Need, Votes>, site: Site) -> Map<Need, Votes> {
  votes.filter(
    (need, voters) => voters.size >= site.bar.fronts
      and site.permits.let_in(need.kind, need.pattern)
  )
}

fn policy_for(votes: Map<Need, Votes>, page: Page?, site: Site) -> Policy {
  claim every kind: Kind {
    result.lists.get(kind) is some(list) and is_narrow(list, site.permits.for_kind(kind))
  }

  claim every kind, list in result.lists { is_elected(kind, list, votes, site) }

  needs = accepted(votes, site).keys().filter(need => reports.is_in_scope(need.page, page))
  prove every need in needs { site.permits.let_in(need.kind, need.pattern) }

  var lists = Map<Kind, List<Pattern>>()
  for kind in Kind.all {
    invariant every done, list in lists { is_narrow(list, site.permits.for_kind(done)) }

    invariant every done, list in lists { is_elected(done, list, votes, site) }

    lists[kind] = list_for(kind, needs)
  }

  Policy { lists }
}

spec fn is_narrow(list: [Pattern], permitted: [Permit]) -> Bool {
  every pattern in list {
    pattern is :site | :origins(Origins { protocol: :https, hosts: :one(_), port: some(_) })
      or any permit in permitted { permit == pattern }
  }
}

spec fn is_elected(kind: Kind, list: [Pattern], votes: Map<Need, Votes>, site: Site) -> Bool {
  every pattern in list {
    pattern is :site or any need, voters in votes {
      need.kind == kind and need.pattern == pattern and voters.size >= site.bar.fronts
    }
  }
}

fn list_for(kind: Kind, needs: [Need]) -> List<Pattern> {
  claim every pattern in result {
    pattern is :site or any need in needs { need.kind == kind and need.pattern == pattern }
  }

  wanted = Set.of(needs.filter(need => need.kind == kind).map(need => need.pattern))
  [Pattern.site] + wanted.keys().sorted_by(pattern => "{pattern}")
}

// ## Why one sender is never enough

spec fn rests_on_others(
  policy: Policy,
  retained: [Retained],
  site: Site,
  front: Front,
  browser: Browser,
) -> Bool {
  every kind, list in policy.lists {
    every pattern in list {
      pattern is :site or any row in retained {
        row.front != front
          and row.report.browser != browser
          and row.report.kind == kind
          and pattern.allows(row.report.source, site.origin)
      }
    }
  }
}

proof fn find_other_senders(
  votes: Map<Need, Votes>,
  policy: Policy,
  retained: [Retained],
  fronts: Set<Front>,
  site: Site,
  front: Front,
  browser: Browser,
) {
  require every need, voters in votes { are_backed(need, voters, retained, fronts, site) }
  require every kind, list in policy.lists { is_elected(kind, list, votes, site) }
  claim rests_on_others(policy, retained, site, front, browser)

  prove every need, voters in votes {
    if voters.size >= 2 { has_other_sender(need, retained, site, front, browser) }
  } by {
    if voters.size >= 2 {
      find_other_sender(need, voters, retained, fronts, site, front, browser)
    }
  }
}

spec fn has_other_sender(
  need: Need,
  retained: [Retained],
  site: Site,
  front: Front,
  browser: Browser,
) -> Bool {
  any row in retained {
    row.front != front and row.report.browser != browser and ballots.backs(row.report, need, site)
  }
}

// Of any two voters, one isn't the flooding front, and of any two of its browsers, one isn't the
// flooding browser.
proof fn find_other_sender(
  need: Need,
  voters: Votes,
  retained: [Retained],
  fronts: Set<Front>,
  site: Site,
  front: Front,
  browser: Browser,
) {
  require voters.size >= 2, are_backed(need, voters, retained, fronts, site)
  claim has_other_sender(need, retained, site, front, browser)

  other_front = voters.key_at(if voters.key_at(0) == front { 1 } else { 0 })
  prove other_front != front and voters.has(other_front)
  browsers = voters[other_front].browsers
  other_browser = browsers.key_at(if browsers.key_at(0) == browser { 1 } else { 0 })
  prove other_browser != browser and browsers.has(other_browser)
}

// Combines the front servers' ballots into a proposed policy.
import ./audience { Support }
import ./ballots { Need }
import ./patterns { Origins, Pattern }
import ./permits { Permit }
import ./policies { Policy }
import ./reports { Front, Page, Retained }
import ./site { Site }
import ./sources { Kind }

// The fronts that vouch for a need, each with its evidence.
pub type Votes = Map<Front, Support>

// Only `fronts` vote. Otherwise a front that was renamed would vote twice, and one that was removed
// for lying would still be believed.
pub fn count_votes(retained: [Retained], fronts: Set<Front>, site: Site) -> Map<Need, Votes> {
  var votes = Map<Need, Votes>()
  for front in fronts {
    for need, support in ballots.cast(retained.filter(row => row.front == front), site) {
      votes.get_or_insert(need, Votes()).set(front, support)
    }
  }

  votes
}

// The needs that earn a place in the policy.
pub fn accepted(votes: Map<Need, Votes>, site: Site) -> Map<Need, Votes> {
  votes.filter(
    (need, voters) => voters.size >= site.bar.fronts
      and site.permits.let_in(need.kind, need.pattern)
  )
}

// The policy for one page type, or with none for the whole site.
pub fn policy_for(votes: Map<Need, Votes>, page: Page?, site: Site) -> Policy {
  // **Wildcards.** No kind is left open, and all that's broader than one HTTPS origin is something
  // that the owner listed for that kind.
  claim result.lists.get(:script) is some(list) and is_narrow(list, site.permits.script)
  claim result.lists.get(:font) is some(list) and is_narrow(list, site.permits.font)
  claim result.lists.get(:image) is some(list) and is_narrow(list, site.permits.image)

  needs = accepted(votes, site).keys().filter(need => reports.is_in_scope(need.page, page))
  prove every need in needs { site.permits.let_in(need.kind, need.pattern) }

  var lists = Map<Kind, List<Pattern>>()
  for kind in Kind.all {
    invariant every done, list in lists { is_narrow(list, site.permits.for_kind(done)) }

    lists[kind] = list_for(kind, needs)
  }

  Policy { lists }
}

spec fn is_narrow(list: [Pattern], permitted: [Permit]) -> Bool {
  every pattern in list {
    pattern is :site | :origins(Origins { protocol: :https, hosts: :one(_), port: some(_) })
      or any permit in permitted { permit == pattern }
  }
}

fn list_for(kind: Kind, needs: [Need]) -> List<Pattern> {
  claim every pattern in result {
    pattern is :site or any need in needs { need.kind == kind and need.pattern == pattern }
  }

  wanted = Set.of(needs.filter(need => need.kind == kind).map(need => need.pattern))
  [Pattern.site] + wanted.keys().sorted_by(pattern => "{pattern}")
}

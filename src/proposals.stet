// Combines the front servers' ballots into a proposed policy.
import ./audience { Support }
import ./ballots { Need }
import ./patterns { Pattern }
import ./policies { Policy }
import ./reports { Front, Page, Retained }
import ./site { Site }
import ./sources { Kind }

// The fronts that vouch for a need, each with its evidence.
pub type Votes = Map<Front, Support>

// Only `fronts` vote. Otherwise a front that was renamed would vote twice, and one that was removed
// for lying would still be believed.
pub fn count_votes(retained: [Retained], fronts: Set<Front>, site: Site) -> Map<Need, Votes> {
  var votes = Map<Need, Votes>()
  for front in fronts {
    for need, support in ballots.cast(retained.filter(row => row.front == front), site) {
      votes.get_or_insert(need, Votes()).set(front, support)
    }
  }

  votes
}

// The needs that earn a place in the policy.
pub fn accepted(votes: Map<Need, Votes>, site: Site) -> Map<Need, Votes> {
  votes.filter(
    (need, voters) => voters.size >= site.bar.fronts
      and site.permits.let_in(need.kind, need.pattern)
  )
}

// The policy for one page type, or with none for the whole site.
pub fn policy_for(needs: [Need], page: Page?) -> Policy {
  var lists = Map<Kind, List<Pattern>>()
  for kind in Kind.all {
    wanted = needs.filter(need => need.kind == kind and reports.is_in_scope(need.page, page))
    list = Set.of(wanted.map(need => need.pattern)).into_list().sorted_by(pattern => "{pattern}")
    lists[kind] = [Pattern.site] + list
  }

  Policy { lists }
}

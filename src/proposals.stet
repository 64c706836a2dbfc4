// Combines the front servers' ballots and the developers' rulings into a proposed policy.
part backing, guarantees, lemmas/backing, lemmas/proposals

import ./audience { Support }
import ./ballots { Need }
import ./patterns { Origins, Pattern }
import ./permits { Permit }
import ./policies { Entry, Policy }
import ./renaming
import ./reports { Browser, Front, Page, Retained }
import ./rule
import ./rulings {
  Decision, Ruling, is_accepted, is_rejected, is_withheld, lists_withheld, withheld_entries,
}
import ./site { Bar, Site }
import ./sources { Kind, Origin, Source }

// The fronts that are for a need, each with its evidence.
pub type Votes = Map<Front, Support>

// Both maps are for the whole site, and include the needs that had too few fronts.
pub data Proposal {
  policy: Policy,
  unrejected: Policy,  // This allows just what the policy would if nothing were rejected.
  withheld: Set<Entry>,
  votes: Map<Need, Votes>,  // The fronts that vouch.
  tally: Map<Need, Votes>,  // Those, and the fronts whose backing counts.
}

// Proposes a policy for one page type, or with none for the whole site.
pub fn propose(
  retained: [Retained],
  rulings: [Ruling],
  page: Page?,
  fronts: Set<Front>,
  site: Site,
) -> Proposal {
  // **Floods.** Whichever front and whichever browser are flooding, and whatever the settings, each
  // entry but 'self' was accepted by a developer, or allows something that another browser
  // reported through another front.
  claim every front: Front, browser: Browser {
    rests_on_others(result.policy, retained, rulings, page, site, front, browser)
  } by {
    find_other_senders(result.tally, retained, rulings, fronts, site, front, browser)
  }

  // **Needs.** Besides 'self', the policy has all that has earned a place or was accepted within
  // the permits, unless it's withheld, and nothing else.
  claim every kind: Kind, pattern: Pattern {
    has_entry(result.policy, kind, pattern)
      == has_place(kind, pattern, retained, rulings, page, fronts, site)
  }

  // **Votes.** A front's vote, and the numbers that are shown for it, come from its own reports.
  claim every need: Need, front: Front {
    has_vote(result.votes, need, front)
      == (fronts.has(front) and vouches(front, need, retained, site))
  }

  claim are_exact(result.votes, retained, site)

  // **Backing.** The tally has each front that vouches or whose backing counts, with its numbers.
  claim every need: Need, front: Front {
    has_vote(result.tally, need, front)
      == (fronts.has(front) and supports(front, need, retained, rulings, fronts, site))
  }

  claim are_exact(result.tally, retained, site)

  // **Wildcards.** No kind is left open, and whatever is broader than one HTTPS origin is something
  // that the owner listed for that kind.
  claim result.policy.lists.get(:script) is some(list) and is_narrow(list, site.permits.script)
  claim result.policy.lists.get(:font) is some(list) and is_narrow(list, site.permits.font)
  claim result.policy.lists.get(:image) is some(list) and is_narrow(list, site.permits.image)

  withheld = withheld_entries(rulings, site)
  votes = count_votes(retained, fronts, site)
  tally = with_backing(votes, withheld, retained, proof_only(rulings), fronts, site)
  prove every need: Need {
    has_won(need, tally, site) == is_earned(need, retained, rulings, fronts, site)
  } by {
    count_voters(
      need,
      tally,
      fronts,
      front => supports(front, need, retained, rulings, fronts, site),
    )
  }

  wanted = wanted_entries(tally, rulings, page, site)

  // Without this step, the claim about needs takes a long search.
  prove every kind: Kind, pattern: Pattern {
    has_place(kind, pattern, retained, rulings, page, fronts, site)
      == (pattern is :site
        or (wanted.has(Entry { kind, pattern }) and not withheld.has(Entry { kind, pattern })))
  }

  policy = policy_of(wanted.filter(entry => not withheld.has(entry)))

  // The tally may have more hosts than it would with nothing rejected, but their wildcards are
  // wanted too.
  Proposal { policy, unrejected: policy_of(wanted), withheld, votes, tally }
}

// Only `fronts` vote. Otherwise a front that was renamed would vote twice, and one that was removed
// for lying would still be believed.
fn count_votes(retained: [Retained], fronts: Set<Front>, site: Site) -> Map<Need, Votes> {
  claim are_exact(result, retained, site)
  claim every need: Need, front: Front {
    has_vote(result, need, front) == (fronts.has(front) and vouches(front, need, retained, site))
  }

  var votes = Map<Need, Votes>()
  for front in fronts {
    invariant every need: Need, done: Front {
      has_vote(votes, need, done)
        == (fronts.has(done) and not _rest.has(done) and vouches(done, need, retained, site))
    }

    ballot = ballots.cast(retained.filter(row => row.front == front), site)
    prove every need: Need { ballot.has(need) == vouches(front, need, retained, site) }
    add_votes(edit votes, front, ballot)
  }

  votes
}

// A front counts once for a need, even if it both vouches for it and backs it.
fn add_votes(edit votes: Map<Need, Votes>, front: Front, added: Map<Need, Support>) {
  claim every need: Need, voter: Front {
    has_vote(votes, need, voter)
      == (has_vote(old votes, need, voter) or (voter == front and added.has(need)))
  }

  claim are_taken_from(votes, old votes, front, added)

  for need, support in added {
    invariant are_taken_from(votes, old votes, front, added)
    invariant every done: Need, voter: Front {
      has_vote(votes, done, voter)
        == (has_vote(old votes, done, voter)
          or (voter == front and added.has(done) and not _rest.has(done)))
    }

    votes.get_or_insert(need, Votes()).set(front, support)
  }
}

// The needs that earn a place in the policy, unless they're withheld.
pub fn winners(votes: Map<Need, Votes>, site: Site) -> Map<Need, Votes> {
  votes.filter(
    (need, voters) => voters.size >= site.bar.fronts
      and site.permits.let_in(need.kind, need.pattern)
  )
}

// The entries that have won the vote, and those that a developer has accepted.
fn wanted_entries(
  tally: Map<Need, Votes>,
  rulings: [Ruling],
  page: Page?,
  site: Site,
) -> List<Entry> {
  claim every kind: Kind, pattern: Pattern {
    result.has(Entry { kind, pattern })
      == (is_granted(kind, pattern, rulings, page, site) or any need: Need {
        is_for(need, kind, pattern, page) and has_won(need, tally, site)
      })
  }

  needs = winners(tally, site).keys().filter(need => reports.is_in_scope(need.page, page))
  prove every need: Need {
    needs.has(need) == (has_won(need, tally, site) and (page is none or page == need.page))
  }

  needs.map(need => need.entry()) + granted_entries(rulings, page, site)
}

fn granted_entries(rulings: [Ruling], page: Page?, site: Site) -> List<Entry> {
  claim every entry: Entry {
    result.has(entry) == is_granted(entry.kind, entry.pattern, rulings, page, site)
  }

  rulings
    .filter(ruling => ruling.accepts_for(page))
    .map(ruling => ruling.entry())
    .filter(entry => site.permits.let_in(entry.kind, entry.pattern))
}

fn policy_of(entries: [Entry]) -> Policy {
  claim every kind: Kind { result.lists.has(kind) }
  claim every kind: Kind, pattern: Pattern {
    has_entry(result, kind, pattern) == (pattern is :site or entries.has(Entry { kind, pattern }))
  }

  var lists = Map<Kind, List<Pattern>>()
  for kind in Kind.all { lists[kind] = list_for(kind, entries) }

  Policy { lists }
}

fn list_for(kind: Kind, entries: [Entry]) -> List<Pattern> {
  claim is_list_of(result, kind, entries)

  wanted = Set.of(entries.filter(entry => entry.kind == kind).map(entry => entry.pattern))
  [Pattern.site] + wanted.keys().sorted_by(pattern => "{pattern}")
}

spec fn is_narrow(list: [Pattern], permitted: [Permit]) -> Bool {
  every pattern in list {
    pattern is :site | :origins(Origins { protocol: :https, hosts: :one(_), port: some(_) })
      or any permit in permitted { permit == pattern }
  }
}

// ## What earns a place

spec fn has_place(
  kind: Kind,
  pattern: Pattern,
  retained: [Retained],
  rulings: [Ruling],
  page: Page?,
  fronts: Set<Front>,
  site: Site,
) -> Bool {
  opaque
  pattern is :site
    or (not is_withheld(kind, pattern, rulings, site)
      and (is_granted(kind, pattern, rulings, page, site) or any need: Need {
        is_for(need, kind, pattern, page) and is_earned(need, retained, rulings, fronts, site)
      }))
}

// Enough fronts vouch for the need or back it, and it's one HTTPS origin or the owner permits it.
spec fn is_earned(
  need: Need,
  retained: [Retained],
  rulings: [Ruling],
  fronts: Set<Front>,
  site: Site,
) -> Bool {
  opaque
  fronts.items().count(front => supports(front.key, need, retained, rulings, fronts, site))
      >= site.bar.fronts
    and is_permitted(need.kind, need.pattern, site)
}

// A developer has accepted the entry, and it's one HTTPS origin or the owner permits it.
spec fn is_granted(
  kind: Kind,
  pattern: Pattern,
  rulings: [Ruling],
  page: Page?,
  site: Site,
) -> Bool {
  opaque
  is_accepted(kind, pattern, page, rulings) and is_permitted(kind, pattern, site)
}

spec fn is_permitted(kind: Kind, pattern: Pattern, site: Site) -> Bool {
  pattern is :origins(Origins { protocol: :https, hosts: :one(_), port: some(_) })
    or any permit in site.permits.for_kind(kind) { permit == pattern }
}

spec fn vouches(front: Front, need: Need, retained: [Retained], site: Site) -> Bool {
  opaque
  ballots.vouches(retained.filter(row => row.front == front), need, site)
}

spec fn is_for(need: Need, kind: Kind, pattern: Pattern, page: Page?) -> Bool {
  need.kind == kind and need.pattern == pattern and (page is none or page == need.page)
}

spec fn has_entry(policy: Policy, kind: Kind, pattern: Pattern) -> Bool {
  policy.lists.get(kind) is some(list) and list.has(pattern)
}

spec fn has_vote(votes: Map<Need, Votes>, need: Need, front: Front) -> Bool {
  votes.get(need) is some(voters) and voters.has(front)
}

spec fn are_exact(votes: Map<Need, Votes>, retained: [Retained], site: Site) -> Bool {
  every need, voters in votes {
    every front, support in voters {
      ballots.is_exact(need, support, retained.filter(row => row.front == front), site)
    }
  }
}

// A busy front can vouch for a service's hosts while a quiet one vouches for their wildcard. The
// quiet one then backs those hosts, so that the two don't split the vote.
part of proposals

// Adds the fronts whose backing counts to those that vouch.
fn with_backing(
  votes: Map<Need, Votes>,
  withheld: Set<Entry>,
  retained: [Retained],
  rulings: ProofOnly<List<Ruling>>,
  fronts: Set<Front>,
  site: Site,
) -> Map<Need, Votes> {
  proved require are_exact(votes, retained, site), lists_withheld(withheld, rulings, site)
  proved require every need: Need, front: Front {
    has_vote(votes, need, front) == (fronts.has(front) and vouches(front, need, retained, site))
  }

  claim are_exact(result, retained, site)
  claim every need: Need, front: Front {
    has_vote(result, need, front)
      == (fronts.has(front) and supports(front, need, retained, rulings, fronts, site))
  }

  prove every need: Need {
    (votes.get(need)?.size else 0) == vouchers(need, retained, fronts, site)
  } by {
    count_voters(need, votes, fronts, front => vouches(front, need, retained, site))
  }

  var tally = copy votes
  for front in fronts {
    invariant are_exact(tally, retained, site)
    invariant every need: Need, done: Front {
      has_vote(tally, need, done)
        == (has_vote(votes, need, done)
          or (fronts.has(done)
            and not _rest.has(done)
            and supports(done, need, retained, rulings, fronts, site)))
    }

    lost = lost_wildcards(front, votes, withheld, site)
    if lost.is_empty() { continue }
    hosts = ballots.back_hosts(retained.filter(row => row.front == front), lost, site)
    add_ballot(edit tally, front, hosts)
  }

  tally
}

// A front's votes for wildcards that too few others vouch for, or that are withheld.
fn lost_wildcards(
  front: Front,
  votes: Map<Need, Votes>,
  withheld: Set<Entry>,
  site: Site,
) -> Ballot {
  claim every need: Need {
    result.has(need) == is_lost_wildcard(need, front, votes, withheld, site)
  }

  claim every need, support in result { is_vote(votes, need, front, support) }

  var lost = Ballot()
  for need, voters in votes {
    invariant every done: Need {
      lost.has(done)
        == (not _rest.has(done) and is_lost_wildcard(done, front, votes, withheld, site))
    }

    if need.pattern is :origins(Origins { hosts: :subdomains_of(_), .. })
        and (voters.size < site.bar.fronts or withheld.has(need.entry()))
        and voters.get(front) is some(support) {
      lost[need] = support
    }
  }

  lost
}

// ## When backing counts

// The front vouches for the need, or backs it where its wildcard has too few votes or is withheld.
spec fn supports(
  front: Front,
  need: Need,
  retained: [Retained],
  rulings: [Ruling],
  fronts: Set<Front>,
  site: Site,
) -> Bool {
  opaque
  vouches(front, need, retained, site)
    or (backs(front, need, retained, site)
      and ballots.wildcard_over(need, site) is some(wildcard)
      and (vouchers(wildcard, retained, fronts, site) < site.bar.fronts
        or is_withheld(wildcard.kind, wildcard.pattern, rulings, site)))
}

spec fn backs(front: Front, need: Need, retained: [Retained], site: Site) -> Bool {
  ballots.wildcard_over(need, site) is some(wildcard)
    and vouches(front, wildcard, retained, site)
    and has_two_browsers(front, need, retained, site)
}

spec fn has_two_browsers(front: Front, need: Need, retained: [Retained], site: Site) -> Bool {
  opaque
  ballots.has_two_browsers(retained.filter(row => row.front == front), need, site)
}

// How many fronts vouch for the need.
spec fn vouchers(need: Need, retained: [Retained], fronts: Set<Front>, site: Site) -> Int {
  opaque
  fronts.items().count(front => vouches(front.key, need, retained, site))
}

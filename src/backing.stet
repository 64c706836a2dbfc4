// A busy front can vouch for a service's hosts while a quiet one vouches for their wildcard, or for
// just some of them. The quiet one then backs the hosts, so that the two don't split the vote.
part of proposals

// Adds the fronts whose backing counts to those that vouch.
fn with_backing(
  votes: Map<Need, Votes>,
  withheld: Set<Entry>,
  retained: [Retained],
  rulings: ProofOnly<List<Ruling>>,
  fronts: Set<Front>,
  site: Site,
) -> Map<Need, Votes> {
  proved require are_exact(votes, retained, site), lists_withheld(withheld, rulings, site)
  proved require every need: Need, front: Front {
    has_vote(votes, need, front) == (fronts.has(front) and vouches(front, need, retained, site))
  }

  claim are_exact(result, retained, site)
  claim every need: Need, front: Front {
    has_vote(result, need, front)
      == (fronts.has(front) and supports(front, need, retained, rulings, fronts, site))
  }

  prove every need: Need {
    (votes.get(need)?.size else 0) == vouchers(need, retained, fronts, site)
  } by {
    count_voters(need, votes, fronts, front => vouches(front, need, retained, site))
  }

  var tally = copy votes
  for front in fronts {
    invariant are_exact(tally, retained, site)
    invariant every need: Need, done: Front {
      has_vote(tally, need, done)
        == (has_vote(votes, need, done)
          or (fronts.has(done)
            and not _rest.has(done)
            and supports(done, need, retained, rulings, fronts, site)))
    }

    add_votes(edit tally, front, backed_hosts(front, votes, withheld, retained, site))
  }

  tally
}

// The hosts that a front backs, where that counts. Each takes two of its browsers, and has to be
// under one of `wildcards` or be one of `neighbours`, which are README.md's two conditions.
fn backed_hosts(
  front: Front,
  votes: Map<Need, Votes>,
  withheld: Set<Entry>,
  retained: [Retained],
  site: Site,
) -> Map<Need, Support> {
  spec own = retained.filter(row => row.front == front)

  proved require are_exact(votes, retained, site)

  claim every host: Need {
    result.has(host)
      == (may_back(front, host, votes, withheld, site)
        and ballots.has_two_browsers(own, host, site))
  } by {
    ballots.has_evidence(own, host, site)
  }

  claim every host, support in result { ballots.is_exact(host, support, own, site) }

  wildcards = own_wildcards(front, votes, withheld, site)
  neighbours = neighbours_of_own_hosts(front, votes, withheld, site)
  var backed = Map<Need, Support>()
  if wildcards.is_empty() and neighbours.is_empty() { return backed }

  out_of = browsers_by_page(front, votes)
  rows = retained.filter(row => row.front == front)
  by_need = rows.group_by(row => ballots.need_in(row.report))
  for host, sightings in by_need {
    invariant every done, support in backed {
      may_back(front, done, votes, withheld, site)
        and ballots.has_two_browsers(own, done, site)
        and ballots.is_exact(done, support, own, site)
    }

    invariant every done, _ in by_need {
      _rest.has(done)
        or backed.has(done)
        or not may_back(front, done, votes, withheld, site)
        or not ballots.has_two_browsers(own, done, site)
    }

    wildcard = host.wildcard(site) else continue
    if not wildcards.has(wildcard) and not neighbours.has(host) { continue }
    browsers = Set.of(sightings.map(row => row.report.browser))
    proof count_backers(browsers, sightings, own, host, site)
    if browsers.size >= 2 {
      prove out_of.has(host.page)  // Either condition takes a vote on this page type.
      backed[host] = Support { browsers: browsers.size, out_of: out_of[host.page] }
    }
  }

  backed
}

// The first condition: the front vouches for the host's wildcard.
fn own_wildcards(
  front: Front,
  votes: Map<Need, Votes>,
  withheld: Set<Entry>,
  site: Site,
) -> Set<Need> {
  claim every need: Need {
    result.has(need)
      == (ballots.is_wildcard(need.pattern)
        and has_vote(votes, need, front)
        and backing_counts(need, votes, withheld, site))
  }

  Set.of(vouched_needs(front, votes).filter(need => {
    need.pattern is :origins(Origins { hosts: :subdomains_of(_), .. })
      and backing_counts(need, votes, withheld, site)
  }))
}

// The second condition: the front vouches for a different host that counts toward the same
// wildcard, and some other front vouches for this one.
fn neighbours_of_own_hosts(
  front: Front,
  votes: Map<Need, Votes>,
  withheld: Set<Entry>,
  site: Site,
) -> Set<Need> {
  claim every host: Need {
    result.has(host)
      == (ballots.wildcard_over(host, site) is some(wildcard)
        and is_neighbour(front, host, wildcard, votes, site)
        and backing_counts(wildcard, votes, withheld, site))
  }

  others = votes.filter_map((host, voters) => {
    if voters.is_empty() or voters.has(front) { return none }
    wildcard = try host.wildcard(site)
    if backing_counts(wildcard, votes, withheld, site) { (host, wildcard) } else { none }
  })

  prove every host: Need, wildcard: Need {
    others.has((host, wildcard))
      == (is_vouched_by_others(front, host, votes)
        and ballots.wildcard_over(host, site) == wildcard
        and backing_counts(wildcard, votes, withheld, site))
  }

  // Finding a wildcard takes a pass over the permits, and fronts mostly agree.
  if others.is_empty() { return Set() }

  over_own = Set.of(vouched_needs(front, votes).filter_map(need => need.wildcard(site)))
  prove every wildcard: Need {
    over_own.has(wildcard) == has_vote_under(wildcard, front, votes, site)
  }

  Set.of(others.filter(((_, wildcard)) => over_own.has(wildcard)).map(((host, _)) => host))
}

// Backing counts for nothing where the wildcard is itself proposed by the votes.
fn backing_counts(
  wildcard: Need,
  votes: Map<Need, Votes>,
  withheld: Set<Entry>,
  site: Site,
) -> Bool {
  (votes.get(wildcard)?.size else 0) < site.bar.fronts or withheld.has(wildcard.entry())
}

fn vouched_needs(front: Front, votes: Map<Need, Votes>) -> List<Need> {
  claim every need: Need { result.has(need) == has_vote(votes, need, front) }

  votes.filter_map((need, voters) => if voters.has(front) { need } else { none })
}

// How many browsers the front saw on each page type where it has a vote.
fn browsers_by_page(front: Front, votes: Map<Need, Votes>) -> Map<Page, Int> {
  claim are_out_of(result, front, votes)
  claim every need: Need {
    if has_vote(votes, need, front) { result.has(need.page) }
  }

  var out_of = Map<Page, Int>()
  for need, voters in votes {
    if voters.get(front) is some(support) { out_of[need.page] = support.out_of }
  }

  out_of
}

// ## When backing counts

// The front vouches for the need, or backs it where its wildcard has too few votes or is withheld.
spec fn supports(
  front: Front,
  need: Need,
  retained: [Retained],
  rulings: [Ruling],
  fronts: Set<Front>,
  site: Site,
) -> Bool {
  opaque
  vouches(front, need, retained, site)
    or (backs(front, need, retained, fronts, site)
      and ballots.wildcard_over(need, site) is some(wildcard)
      and (vouchers(wildcard, retained, fronts, site) < site.bar.fronts
        or is_withheld(wildcard.kind, wildcard.pattern, rulings, site)))
}

// The other host needn't differ, since a front that vouches for this one counts once anyway.
spec fn backs(
  front: Front,
  need: Need,
  retained: [Retained],
  fronts: Set<Front>,
  site: Site,
) -> Bool {
  ballots.wildcard_over(need, site) is some(wildcard)
    and has_two_browsers(front, need, retained, site)
    and (vouches(front, wildcard, retained, site)
      or (vouchers(need, retained, fronts, site) > 0
        and vouches_under(front, wildcard, retained, site)))
}

// The front vouches for some host that counts toward the wildcard, on the same page type.
spec fn vouches_under(front: Front, wildcard: Need, retained: [Retained], site: Site) -> Bool {
  opaque
  any host: Need {
    ballots.wildcard_over(host, site) == wildcard and vouches(front, host, retained, site)
  }
}

spec fn has_two_browsers(front: Front, need: Need, retained: [Retained], site: Site) -> Bool {
  opaque
  ballots.has_two_browsers(retained.filter(row => row.front == front), need, site)
}

// How many fronts vouch for the need.
spec fn vouchers(need: Need, retained: [Retained], fronts: Set<Front>, site: Site) -> Int {
  opaque
  fronts.items().count(front => vouches(front.key, need, retained, site))
}

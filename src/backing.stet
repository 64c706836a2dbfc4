// A busy front can vouch for a service's hosts while a quiet one vouches for their wildcard, or for
// just some of them. The quiet one then backs the hosts, so that the two don't split the vote.
part of proposals

// Adds the fronts whose backing counts to those that vouch.
fn with_backing(
  votes: Map<Need, Votes>,
  withheld: Set<Entry>,
  retained: [Retained],
  rulings: ProofOnly<List<Ruling>>,
  fronts: Set<Front>,
  site: Site,
) -> Map<Need, Votes> {
  proved require are_exact(votes, retained, site), lists_withheld(withheld, rulings, site)
  proved require every need: Need, front: Front {
    has_vote(votes, need, front) == (fronts.has(front) and vouches(front, need, retained, site))
  }

  claim are_exact(result, retained, site)
  claim every need: Need, front: Front {
    has_vote(result, need, front)
      == (fronts.has(front) and supports(front, need, retained, rulings, fronts, site))
  }

  prove every need: Need {
    (votes.get(need)?.size else 0) == vouchers(need, retained, fronts, site)
  } by {
    count_voters(need, votes, fronts, front => vouches(front, need, retained, site))
  }

  var tally = copy votes
  for front in fronts {
    invariant are_exact(tally, retained, site)
    invariant every need: Need, done: Front {
      has_vote(tally, need, done)
        == (has_vote(votes, need, done)
          or (fronts.has(done)
            and not _rest.has(done)
            and supports(done, need, retained, rulings, fronts, site)))
    }

    backable = backable_by(front, votes, withheld, site)
    if backable.is_empty() { continue }
    hosts = ballots.back_hosts(retained.filter(row => row.front == front), backable, site)
    add_ballot(edit tally, front, hosts)
  }

  tally
}

// A front's lost wildcards, and the hosts that it has missed beside one that it vouches for.
fn backable_by(
  front: Front,
  votes: Map<Need, Votes>,
  withheld: Set<Entry>,
  site: Site,
) -> Backable {
  claim every need: Need {
    result.has(need) == is_backable(need, front, votes, withheld, site)
  }

  claim are_out_of(result, front, votes)

  var backable = Backable()
  var missed = Map<Need, Need>()  // Each host that only other fronts vouch for, with its wildcard.
  for need, voters in votes {
    invariant every done: Need {
      backable.has(done)
        == (not _rest.has(done) and is_lost_wildcard(done, front, votes, withheld, site))
    }

    invariant every done: Need {
      missed.has(done)
        == (not _rest.has(done) and is_missed_host(done, front, votes, withheld, site))
    }

    invariant every host, wildcard in missed { ballots.wildcard_over(host, site) == wildcard }
    invariant are_out_of(backable, front, votes)

    if voters.get(front) is some(support) {
      if need.pattern is :origins(Origins { hosts: :subdomains_of(_), .. })
          and is_lost(need, votes, withheld, site) {
        backable[need] = support.out_of
      }
    } else if not voters.is_empty()
        and need.wildcard(site) is some(wildcard)
        and is_lost(wildcard, votes, withheld, site) {
      missed[need] = wildcard
    }
  }

  if missed.is_empty() { return backable }
  in_use = wildcards_in_use(front, votes, site)
  for host, wildcard in missed {
    invariant every done: Need {
      backable.has(done)
        == (not _rest.has(done) and is_backable(done, front, votes, withheld, site))
    }

    invariant are_out_of(backable, front, votes)

    if in_use.get(wildcard) is some(out_of) { backable[host] = out_of }
  }

  backable
}

// The wildcards over the hosts that a front vouches for, each with its page type's browsers.
fn wildcards_in_use(front: Front, votes: Map<Need, Votes>, site: Site) -> Map<Need, Int> {
  claim every wildcard: Need {
    result.has(wildcard) == has_vote_under(wildcard, front, votes, site)
  }

  claim are_out_of(result, front, votes)

  var in_use = Map<Need, Int>()
  for need, voters in votes {
    invariant every wildcard, _ in in_use { has_vote_under(wildcard, front, votes, site) }
    invariant every done: Need {
      if not _rest.has(done)
          and has_vote(votes, done, front)
          and ballots.wildcard_over(done, site) is some(wildcard) {
        in_use.has(wildcard)
      }
    }

    invariant are_out_of(in_use, front, votes)

    support = voters.get(front) else continue
    if need.wildcard(site) is some(wildcard) { in_use[wildcard] = support.out_of }
  }

  in_use
}

// Too few fronts vouch for the wildcard, or it's withheld.
fn is_lost(wildcard: Need, votes: Map<Need, Votes>, withheld: Set<Entry>, site: Site) -> Bool {
  (votes.get(wildcard)?.size else 0) < site.bar.fronts or withheld.has(wildcard.entry())
}

// ## When backing counts

// The front vouches for the need, or backs it where its wildcard has too few votes or is withheld.
spec fn supports(
  front: Front,
  need: Need,
  retained: [Retained],
  rulings: [Ruling],
  fronts: Set<Front>,
  site: Site,
) -> Bool {
  opaque
  vouches(front, need, retained, site)
    or (backs(front, need, retained, fronts, site)
      and ballots.wildcard_over(need, site) is some(wildcard)
      and (vouchers(wildcard, retained, fronts, site) < site.bar.fronts
        or is_withheld(wildcard.kind, wildcard.pattern, rulings, site)))
}

// The other host needn't differ, since a front that vouches for this one counts once anyway.
spec fn backs(
  front: Front,
  need: Need,
  retained: [Retained],
  fronts: Set<Front>,
  site: Site,
) -> Bool {
  ballots.wildcard_over(need, site) is some(wildcard)
    and has_two_browsers(front, need, retained, site)
    and (vouches(front, wildcard, retained, site)
      or (vouchers(need, retained, fronts, site) > 0
        and vouches_under(front, wildcard, retained, site)))
}

// The front vouches for some host that counts toward the wildcard, on the same page type.
spec fn vouches_under(front: Front, wildcard: Need, retained: [Retained], site: Site) -> Bool {
  opaque
  any host: Need {
    ballots.wildcard_over(host, site) == wildcard and vouches(front, host, retained, site)
  }
}

spec fn has_two_browsers(front: Front, need: Need, retained: [Retained], site: Site) -> Bool {
  opaque
  ballots.has_two_browsers(retained.filter(row => row.front == front), need, site)
}

// How many fronts vouch for the need.
spec fn vouchers(need: Need, retained: [Retained], fronts: Set<Front>, site: Site) -> Int {
  opaque
  fronts.items().count(front => vouches(front.key, need, retained, site))
}

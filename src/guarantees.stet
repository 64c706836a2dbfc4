// Harms that a proposal never does. They're stated without the rule for needs, so a mistake in that
// rule would make them false.
part of proposals

// **Repeats.** It makes no difference how often a report was sent, on how many days or in what
// order.
pub proof fn repeats_change_nothing(
  a: [Retained],
  b: [Retained],
  rulings: [Ruling],
  page: Page?,
  fronts: Set<Front>,
  site: Site,
) {
  require every front in fronts { sent_the_same(front, a, b) }
  claim if propose(a, rulings, page, fronts, site) returns first
      and propose(b, rulings, page, fronts, site) returns second {
    every kind: Kind, pattern: Pattern {
      has_entry(first.policy, kind, pattern) == has_entry(second.policy, kind, pattern)
    }
  }

  prove every need: Need {
    is_earned(need, a, rulings, fronts, site) == is_earned(need, b, rulings, fronts, site)
  } by {
    prove every front in fronts {
      supports(front, need, a, rulings, fronts, site)
        == supports(front, need, b, rulings, fronts, site)
    } by {
      same_support(front, need, a, b, rulings, fronts, site)
    }
  }
}

// **Other fronts.** Nothing that they send changes what a front vouches for, and no ruling does.
pub proof fn other_fronts_change_no_vote(
  front: Front,
  a: [Retained],
  b: [Retained],
  rulings: [Ruling],
  other_rulings: [Ruling],
  page: Page?,
  fronts: Set<Front>,
  site: Site,
) {
  require sent_the_same(front, a, b)
  claim if propose(a, rulings, page, fronts, site) returns first
      and propose(b, other_rulings, page, fronts, site) returns second {
    every need: Need {
      has_vote(first.votes, need, front) == has_vote(second.votes, need, front)
    }
  }

  prove every need: Need {
    vouches(front, need, a, site) == vouches(front, need, b, site)
  } by {
    same_vote(front, need, a, b, site)
  }
}

// **The bar.** A vote's browsers are at least the bar's number, and no more than those of that
// front's which reported something that the entry allows, on that page type.
pub proof fn a_vote_has_real_browsers(
  front: Front,
  need: Need,
  retained: [Retained],
  rulings: [Ruling],
  page: Page?,
  fronts: Set<Front>,
  site: Site,
) {
  spec own = retained.filter(row => row.front == front)
  claim if propose(retained, rulings, page, fronts, site) returns proposal
      and proposal.votes.get(need) is some(voters)
      and voters.get(front) is some(support) {
    site.bar.browsers <= support.browsers <= ballots.witnesses(own, need, site).size()
  }

  ballots.evidence_is_witnessed(own, need, site)
}

// **Strangers.** What the proposal lets a page load is the site's own, or is covered by a permit,
// or is the very source that a developer accepted, or that another browser reported through another
// front.
pub proof fn nothing_else_can_load(
  kind: Kind,
  source: Source,
  retained: [Retained],
  rulings: [Ruling],
  page: Page?,
  fronts: Set<Front>,
  site: Site,
) {
  claim every front: Front, browser: Browser {
    if propose(retained, rulings, page, fronts, site) returns proposal
        and proposal.policy.allows(kind, source, site.origin) {
      source == :origin(site.origin)
        or (any permit in site.permits.for_kind(kind) { permit.allows(source, site.origin) })
        or is_accepted(kind, patterns.narrowest_for(source), page, rulings)
        or any row in retained {
          row.front != front
            and row.report.browser != browser
            and row.report.kind == kind
            and row.report.source == source
        }
    }
  }
}

// **Broken pages.** An HTTPS origin isn't blocked if enough fronts see it on one page type alone,
// and common there, whatever the other fronts send, unless it's rejected.
pub proof fn a_plain_need_can_load(
  kind: Kind,
  origin: Origin,
  page: Page,
  retained: [Retained],
  rulings: [Ruling],
  scope: Page?,
  fronts: Set<Front>,
  site: Site,
) {
  require origin.protocol is :https, scope is none or scope == page
  require not is_rejected(kind, :origin(origin), rulings)
  require site.bar.fronts <= fronts.items().count(front => {
    is_plain_need(
      retained.filter(row => row.front == front.key),
      kind,
      :origin(origin),
      page,
      site.bar,
    )
  })

  claim if propose(retained, rulings, scope, fronts, site) returns proposal {
    proposal.policy.allows(kind, :origin(origin), site.origin)
  }

  need = Need { kind, pattern: patterns.narrowest_for(:origin(origin)), page }
  if origin != site.origin {
    prove every front in fronts {
      if is_plain_need(
        retained.filter(row => row.front == front),
        kind,
        :origin(origin),
        page,
        site.bar,
      ) {
        vouches(front, need, retained, site)
      }
    } by {
      ballots.one_page_is_enough(
        retained.filter(row => row.front == front),
        kind,
        :origin(origin),
        page,
        site,
      )
    }

    compare_with_vouchers(need, retained, rulings, fronts, site)
    prove has_place(kind, need.pattern, retained, rulings, scope, fronts, site)
  }

  prove if propose(retained, rulings, scope, fronts, site) returns proposal {
    has_entry(proposal.policy, kind, if origin == site.origin { :site } else { need.pattern })
  }
}

// **Split votes.** An HTTPS origin isn't blocked if enough fronts want it, whichever of them ask
// for it by name, by its wildcard or by a neighbour. Rejecting any other source doesn't block it.
pub proof fn a_split_vote_blocks_nothing(
  kind: Kind,
  origin: Origin,
  page: Page,
  retained: [Retained],
  rulings: [Ruling],
  scope: Page?,
  fronts: Set<Front>,
  site: Site,
) {
  require origin.protocol is :https, scope is none or scope == page
  require not is_rejected(kind, :origin(origin), rulings)
  require site.bar.fronts <= fronts.items().count(front => {
    wants(front.key, kind, :origin(origin), page, retained, fronts, site)
  })

  claim if propose(retained, rulings, scope, fronts, site) returns proposal {
    proposal.policy.allows(kind, :origin(origin), site.origin)
  }

  host = Need { kind, pattern: patterns.narrowest_for(:origin(origin)), page }
  prove every front in fronts {
    if origin != site.origin and wants(front, kind, :origin(origin), page, retained, fronts, site) {
      vouches(front, host, retained, site) or backs(front, host, retained, fronts, site)
    }
  } by {
    ballots.own_evidence(retained.filter(row => row.front == front), kind, :origin(origin), site)
  }

  winner = if ballots.wildcard_over(host, site) is some(wildcard)
      and vouchers(wildcard, retained, fronts, site) >= site.bar.fronts
      and not is_withheld(kind, wildcard.pattern, rulings, site) {
    wildcard
  } else {
    host
  }

  compare_with_vouchers(winner, retained, rulings, fronts, site)
  prove origin == site.origin or is_earned(winner, retained, rulings, fronts, site)
  prove if propose(retained, rulings, scope, fronts, site) returns proposal {
    has_entry(proposal.policy, kind, if origin == site.origin { :site } else { winner.pattern })
  }
}

// **Backing.** It takes no entry away, and adds no wildcard. It adds nothing that no front vouches
// for, but for the hosts of a withheld wildcard.
pub proof fn backing_only_adds_hosts(
  kind: Kind,
  pattern: Pattern,
  retained: [Retained],
  rulings: [Ruling],
  page: Page?,
  fronts: Set<Front>,
  site: Site,
) {
  claim every need: Need {
    if propose(retained, rulings, page, fronts, site) returns proposal
        and is_for(need, kind, pattern, page)
        and is_permitted(kind, pattern, site)
        and not is_withheld(kind, pattern, rulings, site)
        and vouchers(need, retained, fronts, site) >= site.bar.fronts {
      has_entry(proposal.policy, kind, pattern)
    }
  }

  spec fewest = if ballots.is_wildcard(pattern) { site.bar.fronts } else { 1 }
  claim if propose(retained, rulings, page, fronts, site) returns proposal
      and has_entry(proposal.policy, kind, pattern) {
    pattern is :site or is_accepted(kind, pattern, page, rulings) or any need: Need {
      is_for(need, kind, pattern, page)
        and (vouchers(need, retained, fronts, site) >= fewest
          or replaces_wildcard(need, retained, rulings, fronts, site))
    }
  }

  prove every need: Need { suits_vouchers(need, retained, rulings, fronts, site) }
}

// **Rejected sources.** Whatever was reported, accepted or permitted, they can't load.
pub proof fn a_rejected_source_never_loads(
  kind: Kind,
  source: Source,
  retained: [Retained],
  rulings: [Ruling],
  page: Page?,
  fronts: Set<Front>,
  site: Site,
) {
  require is_rejected(kind, source, rulings), source != :origin(site.origin)
  claim if propose(retained, rulings, page, fronts, site) returns proposal {
    not proposal.policy.allows(kind, source, site.origin)
  }
}

// **Rejecting.** It lets nothing new load, though it can add entries, and can replace an
// acceptance.
pub proof fn a_rejection_lets_nothing_new_load(
  kind: Kind,
  source: Source,
  retained: [Retained],
  before: [Ruling],
  after: [Ruling],
  page: Page?,
  fronts: Set<Front>,
  site: Site,
) {
  require keeps(:rejected, before, after), keeps(:accepted, after, before)
  claim if propose(retained, before, page, fronts, site) returns first
      and propose(retained, after, page, fronts, site) returns second
      and second.policy.allows(kind, source, site.origin) {
    first.policy.allows(kind, source, site.origin)
  }

  prove every pattern: Pattern {
    if has_place(kind, pattern, retained, after, page, fronts, site)
        and pattern.allows(source, site.origin) {
      has_place_for(kind, source, retained, before, page, fronts, site)
    }
  } by {
    find_earlier_entry(kind, pattern, source, retained, before, after, page, fronts, site)
  }
}

// **Accepting.** Whether the proposal has an entry doesn't depend on which others are accepted.
pub proof fn an_acceptance_changes_no_other_entry(
  kind: Kind,
  pattern: Pattern,
  retained: [Retained],
  before: [Ruling],
  after: [Ruling],
  page: Page?,
  fronts: Set<Front>,
  site: Site,
) {
  require keeps(:rejected, before, after), keeps(:rejected, after, before)
  require is_accepted(kind, pattern, page, before) == is_accepted(kind, pattern, page, after)
  claim if propose(retained, before, page, fronts, site) returns first
      and propose(retained, after, page, fronts, site) returns second {
    has_entry(first.policy, kind, pattern) == has_entry(second.policy, kind, pattern)
  }

  prove every need: Need {
    is_earned(need, retained, before, fronts, site)
      == is_earned(need, retained, after, fronts, site)
  } by {
    prove every front in fronts {
      supports(front, need, retained, before, fronts, site)
        == supports(front, need, retained, after, fronts, site)
    }
  }
}

// **Renamed fronts.** The proposal is what it would be if each front's reports had all been saved
// under its present name, as they are in `as_if`.
pub proof fn a_renaming_loses_no_evidence(
  saved: List<Retained>,
  as_if: [Retained],
  rulings: [Ruling],
  page: Page?,
  fronts: Set<Front>,
  site: Site,
) {
  require renaming.shares_no_name(site.formerly, fronts)
  require every front in fronts {
    rule.same_reports(
      saved.filter(row => renaming.is_name_of(row.front, front, site.formerly)),
      as_if.filter(row => row.front == front),
    )
  }

  claim if renaming.apply(saved, site.formerly, fronts) returns renamed
      and propose(renamed, rulings, page, fronts, site) returns first
      and propose(as_if, rulings, page, fronts, site) returns second {
    every kind: Kind, pattern: Pattern {
      has_entry(first.policy, kind, pattern) == has_entry(second.policy, kind, pattern)
    }
  }

  renamed = renaming.apply(saved, site.formerly, fronts)
  prove every front in fronts { sent_the_same(front, renamed, as_if) }
  repeats_change_nothing(renamed, as_if, rulings, page, fronts, site)
}

// **Floods under several names.** Whichever front and whichever browser are flooding, each entry
// but 'self' was accepted, or allows something that another browser reported under a name that was
// never that front's.
pub proof fn a_front_is_never_its_own_witness(
  front: Front,
  browser: Browser,
  saved: List<Retained>,
  rulings: [Ruling],
  page: Page?,
  fronts: Set<Front>,
  site: Site,
) {
  require renaming.shares_no_name(site.formerly, fronts), fronts.has(front)
  claim if renaming.apply(saved, site.formerly, fronts) returns renamed
      and propose(renamed, rulings, page, fronts, site) returns proposal {
    every kind, list in proposal.policy.lists {
      every pattern in list {
        pattern is :site or is_accepted(kind, pattern, page, rulings) or any row in saved {
          not renaming.is_name_of(row.front, front, site.formerly)
            and row.report.browser != browser
            and row.report.kind == kind
            and pattern.allows(row.report.source, site.origin)
        }
      }
    }
  }

  renamed = renaming.apply(saved, site.formerly, fronts)
  prove every row in renamed {
    row.front == front or any earlier in saved {
      earlier.report == row.report and not renaming.is_name_of(earlier.front, front, site.formerly)
    }
  }

  prove if propose(renamed, rulings, page, fronts, site) returns proposal {
    rests_on_others(proposal.policy, renamed, rulings, page, site, front, browser)
  }
}

// Each topic with this decision in the first list has it in the second, whoever made it and when.
spec fn keeps(decision: Decision, first: [Ruling], second: [Ruling]) -> Bool {
  every ruling in first {
    ruling.decision != decision
      or any other in second { other.decision == decision and other.topic == ruling.topic }
  }
}

// The need is for a host whose wildcard has enough votes, and is withheld.
spec fn replaces_wildcard(
  need: Need,
  retained: [Retained],
  rulings: [Ruling],
  fronts: Set<Front>,
  site: Site,
) -> Bool {
  ballots.wildcard_over(need, site) is some(wildcard)
    and vouchers(wildcard, retained, fronts, site) >= site.bar.fronts
    and is_withheld(wildcard.kind, wildcard.pattern, rulings, site)
}

// The front has the same different reports in both lists.
spec fn sent_the_same(front: Front, a: [Retained], b: [Retained]) -> Bool {
  rule.same_reports(a.filter(row => row.front == front), b.filter(row => row.front == front))
}

spec fn is_plain_need(rows: [Retained], kind: Kind, source: Source, page: Page, bar: Bar) -> Bool {
  opaque
  sightings = ballots.reports_of(rows, kind, source)
  browsers = rule.browsers_on(sightings, page).size()
  browsers >= bar.browsers
    and browsers * 100 >= rule.browsers_on(rows, page).size() * bar.percent
    and every row in sightings { row.report.page == page }
}

// The front vouches for the source. Or two of its browsers reported the source, and it vouches for
// its wildcard, or for any host under that while some front vouches for the source.
spec fn wants(
  front: Front,
  kind: Kind,
  source: Source,
  page: Page,
  retained: [Retained],
  fronts: Set<Front>,
  site: Site,
) -> Bool {
  opaque
  host = Need { kind, pattern: patterns.narrowest_for(source), page }
  if vouches(front, host, retained, site) { return true }
  pattern = site.permits.wildcard_for(kind, source, site.origin) else return false
  wildcard = Need { kind, pattern, page }
  sightings = ballots.reports_of(retained.filter(row => row.front == front), kind, source)
  rule.browsers_on(sightings, page).size() >= 2
    and (vouches(front, wildcard, retained, site)
      or (vouchers(host, retained, fronts, site) > 0 and any other: Need {
        ballots.wildcard_over(other, site) == wildcard and vouches(front, other, retained, site)
      }))
}

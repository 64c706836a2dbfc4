// README.md's conditions for backing, in terms of the votes that were counted.
part of proposals

// Only the two browsers are left to ask about.
spec fn may_back(
  front: Front,
  host: Need,
  votes: Map<Need, Votes>,
  withheld: Set<Entry>,
  site: Site,
) -> Bool {
  ballots.wildcard_over(host, site) is some(wildcard)
    and (has_vote(votes, wildcard, front) or is_neighbour(front, host, wildcard, votes, site))
    and backing_counts(wildcard, votes, withheld, site)
}

spec fn is_neighbour(
  front: Front,
  host: Need,
  wildcard: Need,
  votes: Map<Need, Votes>,
  site: Site,
) -> Bool {
  has_vote_under(wildcard, front, votes, site) and is_vouched_by_others(front, host, votes)
}

spec fn is_vouched_by_others(front: Front, need: Need, votes: Map<Need, Votes>) -> Bool {
  (votes.get(need)?.size else 0) > 0 and not has_vote(votes, need, front)
}

spec fn has_vote_under(wildcard: Need, front: Front, votes: Map<Need, Votes>, site: Site) -> Bool {
  opaque
  any host: Need {
    ballots.wildcard_over(host, site) == wildcard and has_vote(votes, host, front)
  }
}

// Each number is from one of the front's votes on that page type.
spec fn are_out_of(numbers: Map<Page, Int>, front: Front, votes: Map<Need, Votes>) -> Bool {
  every page, out_of in numbers {
    any need, voters in votes {
      need.page == page and voters.get(front) is some(support) and support.out_of == out_of
    }
  }
}

proof fn count_backers(
  browsers: Set<Browser>,
  sightings: [Retained],
  rows: [Retained],
  host: Need,
  site: Site,
) {
  spec tags = sightings.map(row => row.report.browser)
  spec found = ballots.evidence(rows, host.kind, host.pattern, site)

  require ballots.wildcard_over(host, site) is not none
  require every browser: Browser { browsers.has(browser) == tags.has(browser) }
  require every row in sightings { rows.has(row) and ballots.need_in(row.report) == host }
  require every row in rows { ballots.need_in(row.report) != host or sightings.has(row) }

  claim browsers.size == rule.browsers_on(found, host.page).size()

  prove every row in sightings { found.has(row) and row.report.page == host.page }
  prove every row in found { row.report.page != host.page or sightings.has(row) }
  prove every browser: Browser { tags.has(browser) == rule.saw(found, browser, host.page) }
}

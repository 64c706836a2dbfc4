// What holds of a ballot while it's being filled in, and what a vote depends on.
part of ballots

spec fn same_rows(a: [Retained], b: [Retained]) -> Bool {
  (every row in a { b.has(row) }) and every row in b { a.has(row) }
}

// The ballot has no wrong vote.
spec fn is_sound(ballot: Ballot, rows: [Retained], site: Site) -> Bool {
  opaque
  every need, support in ballot {
    vouches(rows, need, site) and is_exact(need, support, rows, site)
  }
}

// The ballot lacks no vote for this pattern.
spec fn is_judged(
  ballot: Ballot,
  kind: Kind,
  pattern: Pattern,
  rows: [Retained],
  site: Site,
) -> Bool {
  every need: Need {
    if need.kind == kind and need.pattern == pattern and vouches(rows, need, site) {
      ballot.has(need)
    }
  }
}

// Each source has just its own reports.
spec fn are_grouped(by_source: BySource, rows: [Retained]) -> Bool {
  (every row in rows { by_source.has((row.report.kind, row.report.source)) })
    and every key, sightings in by_source { same_rows(sightings, reports_of(rows, key.0, key.1)) }
}

// Each wildcard has just its hosts' reports.
spec fn are_gathered(by_wildcard: ByWildcard, rows: [Retained], site: Site) -> Bool {
  (every row in rows { is_gathered(row, by_wildcard, site) }) and every key, hosts in by_wildcard {
    is_wildcard(key.1) and every row in hosts { hosts_under(rows, key.0, key.1, site).has(row) }
  }
}

// If the row's host counts toward a wildcard, the row is in that wildcard's list.
spec fn is_gathered(row: Retained, lists: ByWildcard, site: Site) -> Bool {
  Report { kind, source, .. } = row.report
  wildcard = site.permits.wildcard_for(kind, source, site.origin) else return true
  not is_candidate(source, site) or (lists.get((kind, wildcard)) is some(list) and list.has(row))
}

spec fn has_source_votes(ballot: Ballot, rows: [Retained], site: Site) -> Bool {
  every need: Need {
    is_wildcard(need.pattern) or ballot.has(need) == vouches(rows, need, site)
  }
}

// The votes for single sources say which pages need each of a wildcard's hosts.
proof fn own_votes(
  ballot: Ballot,
  kind: Kind,
  wildcard: Pattern,
  hosts: [Retained],
  rows: [Retained],
  site: Site,
) {
  require has_source_votes(ballot, rows, site)
  require same_rows(hosts, hosts_under(rows, kind, wildcard, site))

  claim every row in hosts {
    ballot.has(need_in(row.report)) == rule.is_needed(
      rule.reports_of_host(hosts, row.report.source),
      rows,
      row.report.page,
      site.bar,
    )
  } by {
    sightings = rule.reports_of_host(hosts, row.report.source)
    found = evidence(rows, kind, patterns.narrowest_for(row.report.source), site)
    prove row.report.kind == kind and is_candidate(row.report.source, site)
    prove same_rows(sightings, found)
    same_needs(sightings, rows, found, rows, site)
  }
}

pub proof fn has_evidence(rows: [Retained], need: Need, site: Site) {
  claim if vouches(rows, need, site) or has_two_browsers(rows, need, site) {
    any row in rows {
      row.report.page == need.page
        and counts_toward(row.report, need.kind, need.pattern, rows, site)
    }
  }
}

pub proof fn own_evidence(rows: [Retained], kind: Kind, source: Source, site: Site) {
  spec found = evidence(rows, kind, patterns.narrowest_for(source), site)
  claim every page: Page {
    if is_candidate(source, site) {
      rule.browsers_on(found, page).size()
        == rule.browsers_on(reports_of(rows, kind, source), page).size()
    }
  }

  if is_candidate(source, site) { rule.same_counts(found, reports_of(rows, kind, source)) }
}

pub proof fn evidence_is_witnessed(rows: [Retained], need: Need, site: Site) {
  spec browsers = rule.browsers_on(evidence(rows, need.kind, need.pattern, site), need.page)
  claim browsers.size() <= witnesses(rows, need, site).size()

  counting.subset_size(browsers, witnesses(rows, need, site))
}

// Of any two browsers, one isn't the flooding one.
pub proof fn find_other_browser(rows: [Retained], need: Need, site: Site, browser: Browser) {
  require has_two_browsers(rows, need, site)
  claim any row in rows {
    row.report.browser != browser and shows(row.report, need, site)
  }

  found = evidence(rows, need.kind, need.pattern, site)
  browsers = rule.browsers_on(found, need.page).keys()
  other = browsers[if browsers[0] == browser { 1 } else { 0 }]
  prove other != browser and rule.saw(found, other, need.page)
}

pub proof fn only_reports_matter(a: [Retained], b: [Retained], need: Need, site: Site) {
  require rule.same_reports(a, b)
  claim vouches(a, need, site) == vouches(b, need, site)
  claim has_two_browsers(a, need, site) == has_two_browsers(b, need, site)

  Need { kind, pattern, .. } = need
  rule.same_pool(
    hosts_under(a, kind, pattern, site),
    a,
    hosts_under(b, kind, pattern, site),
    b,
    site.bar,
  )
  same_needs(evidence(a, kind, pattern, site), a, evidence(b, kind, pattern, site), b, site)
  rule.same_counts(evidence(a, kind, pattern, site), evidence(b, kind, pattern, site))
}

proof fn same_needs(in_a: [Retained], a: [Retained], in_b: [Retained], b: [Retained], site: Site) {
  require rule.same_reports(in_a, in_b), rule.same_reports(a, b)
  claim every page: Page {
    rule.is_needed(in_a, a, page, site.bar) == rule.is_needed(in_b, b, page, site.bar)
  }

  rule.only_visits_matter(in_a, a, in_b, b, site.bar)
}

pub proof fn one_page_is_enough(
  rows: [Retained],
  kind: Kind,
  source: Source,
  page: Page,
  site: Site,
) {
  spec sightings = reports_of(rows, kind, source)

  require is_candidate(source, site), every row in sightings { row.report.page == page }
  require rule.browsers_on(sightings, page).size() >= site.bar.browsers
  require rule.is_common(sightings, rows, page, site.bar)

  claim vouches(rows, Need { kind, pattern: patterns.narrowest_for(source), page }, site)

  rule.one_page_is_no_add_on(sightings, rows, page, site.bar)
  same_needs(
    sightings,
    rows,
    evidence(rows, kind, patterns.narrowest_for(source), site),
    rows,
    site,
  )
}

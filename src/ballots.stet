// What one front server vouches for. A ballot is made from that front's reports alone, so nothing
// that another front sends can change it.
part lemmas/ballots

import ./audience { Audience, Support }
import ./counting
import ./patterns { Origins, Pattern }
import ./policies { Entry }
import ./reports { Browser, Page, Report, Retained }
import ./rule
import ./site { Site }
import ./sources { Kind, Origin, Source }

// A page needs to load this kind of resource from the sources that the pattern allows.
pub data Need { kind: Kind, pattern: Pattern, page: Page }

pub fn Need.entry(self) -> Entry { Entry { kind: @kind, pattern: @pattern } }

// If the need is for one host, this is the need for the wildcard that the host counts toward.
pub fn Need.wildcard(self, site: Site) -> Need? {
  claim result == wildcard_over(self, site)

  :origins(Origins { protocol, hosts: :one(host), port: some(port) }) = @pattern else return none
  origin = Origin { protocol, host, port }
  if origin == site.origin { return none }
  Need { ..self, pattern: try site.permits.wildcard_for(@kind, :origin(origin), site.origin) }
}

// The need for just the report's own source.
pub fn need_in(report: Report) -> Need {
  Need { kind: report.kind, pattern: patterns.narrowest_for(report.source), page: report.page }
}

pub type Ballot = Map<Need, Support>

type BySource = Map<(Kind, Source), List<Retained>>
type ByWildcard = Map<(Kind, Pattern), List<Retained>>

// `rows` are one front's reports.
pub fn cast(rows: [Retained], site: Site) -> Ballot {
  claim every need: Need { result.has(need) == vouches(rows, need, site) }
  claim every need, support in result { is_exact(need, support, rows, site) }

  audience = Audience.of(rows)
  by_source = rows.group_by(row => (row.report.kind, row.report.source))
  for_sources = judge_sources(by_source, audience, site)
  by_wildcard = gather_hosts(by_source, proof_only(rows), site)
  for_wildcards = judge_wildcards(by_wildcard, for_sources, audience, site)

  var ballot = for_sources
  for need, support in for_wildcards { ballot[need] = support }
  ballot
}

// The votes for single sources.
fn judge_sources(by_source: BySource, audience: Audience, site: Site) -> Ballot {
  spec rows = audience.rows
  proved require are_grouped(by_source, rows)
  claim is_sound(result, rows, site)
  claim every need: Need {
    if not is_wildcard(need.pattern) and vouches(rows, need, site) { result.has(need) }
  } by {
    has_evidence(rows, need, site)
  }

  var ballot = Ballot()
  for (kind, source), sightings in by_source {
    invariant every row in rows {
      if not _rest.has((row.report.kind, row.report.source))
          and is_candidate(row.report.source, site) {
        is_judged(ballot, row.report.kind, patterns.narrowest_for(row.report.source), rows, site)
      }
    }

    // The site's own origin is always allowed, and an add-on's own files never are.
    if source == :origin(site.origin) or source.is_add_on_file() { continue }
    prove same_rows(sightings, evidence(rows, kind, patterns.narrowest_for(source), site))
    vouch(edit ballot, kind, patterns.narrowest_for(source), sightings, audience, site)
  }

  ballot
}

// The reports of the hosts that count toward each wildcard.
fn gather_hosts(by_source: BySource, rows: ProofOnly<List<Retained>>, site: Site) -> ByWildcard {
  proved require are_grouped(by_source, rows)
  claim are_gathered(result, rows, site)

  var by_wildcard = ByWildcard()
  for (kind, source), sightings in by_source {
    invariant every key, hosts in by_wildcard {
      is_wildcard(key.1) and every row in hosts { hosts_under(rows, key.0, key.1, site).has(row) }
    }

    invariant every row in rows {
      _rest.has((row.report.kind, row.report.source)) or is_gathered(row, by_wildcard, site)
    }

    if source == :origin(site.origin) { continue }
    wildcard = site.permits.wildcard_for(kind, source, site.origin) else continue
    prove every row in sightings {
      rows.has(row) and row.report.kind == kind and row.report.source == source
    }

    spec earlier = by_wildcard
    by_wildcard.get_or_insert((kind, wildcard), []).extend(sightings)

    // Without these two steps, the invariant about gathered rows takes a long search.
    prove every row in sightings { is_gathered(row, by_wildcard, site) }
    prove every row in rows {
      if is_gathered(row, earlier, site) { is_gathered(row, by_wildcard, site) }
    }
  }

  by_wildcard
}

// The votes for wildcards, which are judged on what the votes for single sources leave over.
fn judge_wildcards(
  by_wildcard: ByWildcard,
  for_sources: Ballot,
  audience: Audience,
  site: Site,
) -> Ballot {
  spec rows = audience.rows
  proved require are_gathered(by_wildcard, rows, site), has_source_votes(for_sources, rows, site)
  claim is_sound(result, rows, site)
  claim every need: Need {
    if is_wildcard(need.pattern) and vouches(rows, need, site) { result.has(need) }
  } by {
    has_evidence(rows, need, site)
  }

  var ballot = Ballot()
  for (kind, wildcard), hosts in by_wildcard {
    invariant every key, _ in by_wildcard {
      _rest.has(key) or is_judged(ballot, key.0, key.1, rows, site)
    }

    prove same_rows(hosts, hosts_under(rows, kind, wildcard, site))
    proof rule.same_pool(hosts, rows, hosts_under(rows, kind, wildcard, site), rows, site.bar)
    proof own_votes(for_sources, kind, wildcard, hosts, rows, site)
    pool = audience.pool(hosts, report => for_sources.has(need_in(report)), site.bar)
    vouch(edit ballot, kind, wildcard, pool, audience, site)
  }

  ballot
}

// Adds a vote for each page that needs the pattern.
fn vouch(
  edit ballot: Ballot,
  kind: Kind,
  pattern: Pattern,
  sightings: [Retained],
  audience: Audience,
  site: Site,
) {
  spec rows = audience.rows
  proved require is_sound(ballot, rows, site),
    same_rows(sightings, evidence(rows, kind, pattern, site))
  claim is_sound(ballot, rows, site) and is_judged(ballot, kind, pattern, rows, site)
  claim every need: Need {
    if (old ballot).has(need) { ballot.has(need) }
  }

  pages = audience.pages_in_need(sightings, site.bar)
  proof rule.only_visits_matter(
    sightings,
    rows,
    evidence(rows, kind, pattern, site),
    rows,
    site.bar,
  )
  proof rule.same_counts(sightings, evidence(rows, kind, pattern, site))
  for page, support in pages {
    invariant is_sound(ballot, rows, site)
    invariant every done, _ in pages {
      _rest.has(done) or ballot.has(Need { kind, pattern, page: done })
    }

    ballot[Need { kind, pattern, page }] = support
  }
}

// ## What a vote means

// Whether a front whose reports are `rows` vouches for a need.
pub spec fn vouches(rows: [Retained], need: Need, site: Site) -> Bool {
  rule.is_needed(evidence(rows, need.kind, need.pattern, site), rows, need.page, site.bar)
}

// If the need is for one host, this is the need for the wildcard that the host counts toward.
pub spec fn wildcard_over(need: Need, site: Site) -> Need? {
  opaque

  claim if result is some(wildcard) {
    is_wildcard(wildcard.pattern)
      and site.permits.let_in(wildcard.kind, wildcard.pattern)
      and wildcard.page == need.page
      and not is_wildcard(need.pattern)
  }

  :origins(Origins { protocol, hosts: :one(host), port: some(port) }) =
    need.pattern else return none
  source = Source.origin(Origin { protocol, host, port })
  if not is_candidate(source, site) { return none }
  Need { ..need, pattern: try site.permits.wildcard_for(need.kind, source, site.origin) }
}

pub spec fn has_two_browsers(rows: [Retained], need: Need, site: Site) -> Bool {
  rule.browsers_on(evidence(rows, need.kind, need.pattern, site), need.page).size() >= 2
}

// The reports that count toward a pattern. Each counts toward its own source's, and if the rule
// pools it, toward the narrowest permitted wildcard.
pub spec fn evidence(rows: [Retained], kind: Kind, pattern: Pattern, site: Site) -> [Retained] {
  opaque

  claim every row in result {
    rows.has(row) and counts_toward(row.report, kind, pattern, rows, site)
  }

  claim every row in rows {
    if counts_toward(row.report, kind, pattern, rows, site) { result.has(row) }
  }

  rows.filter(row => counts_toward(row.report, kind, pattern, rows, site))
}

pub spec fn counts_toward(
  report: Report,
  kind: Kind,
  pattern: Pattern,
  rows: [Retained],
  site: Site,
) -> Bool {
  if report.kind != kind or not is_candidate(report.source, site) { return false }
  if not is_wildcard(pattern) { return pattern == patterns.narrowest_for(report.source) }
  site.permits.wildcard_for(kind, report.source, site.origin) == pattern
    and rule.is_pooled(report, hosts_under(rows, kind, pattern, site), rows, site.bar)
}

// The reports of the hosts whose narrowest permitted wildcard this is.
pub spec fn hosts_under(rows: [Retained], kind: Kind, wildcard: Pattern, site: Site) -> [Retained] {
  rows.filter(row => {
    row.report.kind == kind
      and is_candidate(row.report.source, site)
      and site.permits.wildcard_for(kind, row.report.source, site.origin) == wildcard
  })
}

pub spec fn is_candidate(source: Source, site: Site) -> Bool {
  source != :origin(site.origin) and not source.is_add_on_file()
}

pub spec fn is_wildcard(pattern: Pattern) -> Bool {
  pattern is :origins(Origins { hosts: :subdomains_of(_), .. })
}

pub spec fn reports_of(rows: [Retained], kind: Kind, source: Source) -> [Retained] {
  rows.filter(row => row.report.kind == kind and row.report.source == source)
}

// The numbers that EVIDENCE shows are right.
pub spec fn is_exact(need: Need, support: Support, rows: [Retained], site: Site) -> Bool {
  support.is_exact(evidence(rows, need.kind, need.pattern, site), rows, need.page)
}

// Whether a report is evidence for a need.
pub spec fn shows(report: Report, need: Need, site: Site) -> Bool {
  report.page == need.page
    and report.kind == need.kind
    and need.pattern.allows(report.source, site.origin)
}

// The browsers that sent such a report.
pub spec fn witnesses(rows: [Retained], need: Need, site: Site) -> SpecSet<Browser> {
  rule.browsers(rows.filter(row => shows(row.report, need, site)))
}

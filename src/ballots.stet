// What one front server vouches for. A ballot is made from that front's reports alone, so nothing
// that another front sends can change it.
import ./audience { Audience, Support }
import ./patterns { Pattern }
import ./reports { Page, Report, Retained }
import ./site { Site }
import ./sources { Kind }

// A page needs to load this kind of resource from the sources that the pattern allows.
pub data Need { kind: Kind, pattern: Pattern, page: Page }

pub type Ballot = Map<Need, Support>

// Whether a report is evidence for a need.
pub spec fn backs(report: Report, need: Need, site: Site) -> Bool {
  report.page == need.page
    and report.kind == need.kind
    and need.pattern.allows(report.source, site.origin)
}

// The support has enough different browsers, and each of them did report the need.
pub spec fn is_backed(need: Need, support: Support, rows: [Retained], site: Site) -> Bool {
  support.browsers.size >= site.bar.browsers and every browser in support.browsers {
    any row in rows {
      row.report.browser == browser and backs(row.report, need, site)
    }
  }
}

// `rows` are one front's reports.
pub fn cast(rows: [Retained], site: Site) -> Ballot {
  claim every need, support in result { is_backed(need, support, rows, site) }

  audience = Audience.of(rows)
  var ballot = Ballot()

  // A wildcard is judged only on the reports that no single origin accounts for, so it's used for
  // a service that spreads over many hosts, and not where a list of them would do.
  var scattered = Map<(Kind, Pattern), List<Retained>>()
  for (kind, source), sightings in rows.group_by(row => (row.report.kind, row.report.source)) {
    invariant every need, support in ballot { is_backed(need, support, rows, site) }
    invariant every key, pool in scattered { are_sightings(pool, key.0, key.1, rows, site) }

    prove are_sightings(sightings, kind, patterns.narrowest_for(source), rows, site)

    // The site's own origin is always allowed, and an add-on's own files never are.
    if source == :origin(site.origin) or source.is_add_on() { continue }
    pages = audience.pages_in_need(sightings, site.bar)
    vouch(edit ballot, kind, patterns.narrowest_for(source), pages)

    wildcard = site.permits.wildcard_for(kind, source, site.origin) else continue
    unexplained = sightings.filter(row => not pages.has(row.report.page))
    scattered.get_or_insert((kind, wildcard), []).append(unexplained)
  }

  for (kind, wildcard), sightings in scattered {
    vouch(edit ballot, kind, wildcard, audience.pages_in_need(sightings, site.bar))
  }

  ballot
}

spec fn are_sightings(
  sightings: [Retained],
  kind: Kind,
  pattern: Pattern,
  rows: [Retained],
  site: Site,
) -> Bool {
  every row in sightings {
    rows.has(row) and row.report.kind == kind and pattern.allows(row.report.source, site.origin)
  }
}

fn vouch(edit ballot: Ballot, kind: Kind, pattern: Pattern, pages: Map<Page, Support>) {
  claim every need, support in ballot {
    identical((old ballot).get(need), support)
      or (need.kind == kind
        and need.pattern == pattern
        and identical(pages.get(need.page), support))
  }

  for page, support in pages { ballot[Need { kind, pattern, page }] = support }
}

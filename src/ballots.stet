// What one front server vouches for. A ballot is made from that front's reports alone, so nothing
// that another front sends can change it.
import ./audience { Audience, Support }
import ./patterns { Pattern }
import ./reports { Page, Retained }
import ./site { Site }
import ./sources { Kind }

// A page needs to load this kind of resource from the sources that the pattern allows.
pub data Need { kind: Kind, pattern: Pattern, page: Page }

pub type Ballot = Map<Need, Support>

// `rows` are one front's reports.
pub fn cast(rows: [Retained], site: Site) -> Ballot {
  audience = Audience.of(rows)
  var ballot = Ballot()

  // A wildcard is judged only on the reports that no single origin accounts for, so it's used for
  // a service that spreads over many hosts, and not where a list of them would do.
  var scattered = Map<(Kind, Pattern), List<Retained>>()
  for (kind, source), sightings in rows.group_by(row => (row.report.kind, row.report.source)) {
    // The site's own origin is always allowed, and an add-on's own files never are.
    if source == :origin(site.origin) or source.is_add_on() { continue }
    pages = audience.pages_in_need(sightings, site.bar)
    vouch(edit ballot, kind, patterns.narrowest_for(source), pages)

    wildcard = site.permits.wildcard_for(kind, source, site.origin) else continue
    unexplained = sightings.filter(row => not pages.has(row.report.page))
    scattered.get_or_insert((kind, wildcard), []).append(unexplained)
  }

  for (kind, wildcard), sightings in scattered {
    vouch(edit ballot, kind, wildcard, audience.pages_in_need(sightings, site.bar))
  }

  ballot
}

fn vouch(edit ballot: Ballot, kind: Kind, pattern: Pattern, pages: Map<Page, Support>) {
  for page, support in pages { ballot[Need { kind, pattern, page }] = support }
}

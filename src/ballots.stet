// What one front server vouches for. A ballot is made from that front's reports alone, so nothing
// that another front sends can change it.
import ./audience { Audience, Support }
import ./patterns { Pattern }
import ./reports { Page, Retained }
import ./site { Site }
import ./sources { Kind }

// A page needs to load this kind of resource from the sources that the pattern allows.
pub data Need { kind: Kind, pattern: Pattern, page: Page }

pub type Ballot = Map<Need, Support>

// `rows` are one front's reports.
pub fn cast(rows: [Retained], site: Site) -> Ballot {
  audience = Audience.of(rows)
  var ballot = Ballot()
  for (kind, source), sightings in rows.group_by(row => (row.report.kind, row.report.source)) {
    // The site's own origin is always allowed, and an add-on's own files never are.
    if source == :origin(site.origin) or source.is_add_on() { continue }
    for page, support in audience.pages_in_need(sightings, site.bar) {
      ballot[Need { kind, pattern: patterns.narrowest_for(source), page }] = support
    }
  }

  ballot
}

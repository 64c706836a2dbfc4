// Tests a policy against retained reports.
import ./policies { Policy }
import ./reports { Retained }
import ./sources { Kind, Origin, Source }

// Numbers of reports, including repeats.
pub data Counts { allowed: Int, blocked: Int }

// A source that a policy blocks, with the numbers of reports, browsers and page types that had it.
pub data Blocked { kind: Kind, source: Source, reports: Int, browsers: Int, pages: Int }

pub fn count(policy: Policy, retained: [Retained], site: Origin) -> Counts {
  // **Exact counts.** Every report is counted once, on the side that the policy puts it.
  claim result.allowed + result.blocked == retained.sum(row => row.count)
  claim result.allowed
    == retained
      .filter(row => policy.allows(row.report.kind, row.report.source, site))
      .sum(row => row.count)
  claim result.blocked
    == retained
      .filter(row => not policy.allows(row.report.kind, row.report.source, site))
      .sum(row => row.count)

  var allowed = 0, blocked = 0
  for row in retained {
    if policy.allows(row.report.kind, row.report.source, site) {
      allowed += row.count
    } else {
      blocked += row.count
    }
  }

  Counts { allowed, blocked }
}

// Those that affect the most browsers come first, so that a flood of repeats doesn't head the list.
pub fn blocked_sources(policy: Policy, retained: [Retained], site: Origin) -> List<Blocked> {
  groups = retained.group_by(row => (row.report.kind, row.report.source))
  var list = List<Blocked>()
  for (kind, source), rows in groups {
    if policy.allows(kind, source, site) { continue }
    list.push(Blocked {
      kind,
      source,
      reports: rows.sum(row => row.count),
      browsers: Set.of(rows.map(row => row.report.browser)).size,
      pages: Set.of(rows.map(row => row.report.page)).size,
    })
  }

  list.sort_by(entry => (-entry.browsers, Int(entry.kind), "{entry.source}"))
  list
}

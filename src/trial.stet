// Tests a policy against retained reports.
import ./policies { Matcher, Policy }
import ./reports { Retained }
import ./sources { Kind, Origin, Source }
import ./counting

// A source that a policy blocks, with the numbers of reports, browsers and page types that had it.
pub data Blocked { kind: Kind, source: Source, reports: Int, browsers: Int, pages: Int }

// Those that affect the most browsers come first, so that a flood of repeats doesn't head the list.
// A policy can have thousands of entries, so it's asked once about each source, and not each row.
pub fn blocked_sources(policy: Policy, retained: [Retained], site: Origin) -> List<Blocked> {
  // The lines add up to the blocked total, and each has its own source's numbers.
  claim result.sum(blocked => blocked.reports) == retained.sum(row => blocked_in(row, policy, site))
  claim every blocked in result {
    not policy.allows(blocked.kind, blocked.source, site) and blocked.is_exact(retained)
  }

  matcher = Matcher.of(policy)
  groups = retained.group_by(row => (row.report.kind, row.report.source))
  proof sum_by_groups(
    retained,
    row => (row.report.kind, row.report.source),
    groups,
    row => blocked_in(row, policy, site),
  )
  var list = List<Blocked>()
  for (kind, source), rows in groups {
    invariant every blocked in list {
      not policy.allows(blocked.kind, blocked.source, site) and blocked.is_exact(retained)
    }

    invariant list.sum(blocked => blocked.reports)
        + _rest.entry_list().sum(group => group.value.sum(row => blocked_in(row, policy, site)))
      == retained.sum(row => blocked_in(row, policy, site))

    prove rows.sum(row => blocked_in(row, policy, site))
      == if policy.allows(kind, source, site) { 0 } else { rows.sum(row => row.count) }
    if matcher.allows(kind, source, site) { continue }
    browsers = Set.of(rows.map(row => row.report.browser))
    pages = Set.of(rows.map(row => row.report.page))
    proof counting.set_size(browsers, SpecSet.of(rows.map(row => row.report.browser)))
    proof counting.set_size(pages, SpecSet.of(rows.map(row => row.report.page)))
    list.push(Blocked {
      kind,
      source,
      reports: rows.sum(row => row.count),
      browsers: browsers.size,
      pages: pages.size,
    })
  }

  list.sort_by(blocked => (-blocked.browsers, Int(blocked.kind), "{blocked.source}"))
  list
}

pub spec fn blocked_in(row: Retained, policy: Policy, site: Origin) -> Int {
  if policy.allows(row.report.kind, row.report.source, site) { 0 } else { row.count }
}

spec fn Blocked.is_exact(self, retained: [Retained]) -> Bool {
  opaque
  rows = retained.filter(row => (row.report.kind, row.report.source) == (@kind, @source))
  @reports == rows.sum(row => row.count)
    and @browsers == SpecSet.of(rows.map(row => row.report.browser)).size()
    and @pages == SpecSet.of(rows.map(row => row.report.page)).size()
}

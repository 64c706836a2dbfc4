// Where one source was reported, whatever became of it. This has no effect on the proposal.
import ./audience { Support }
import ./reports { Front, Page, Retained }
import ./sources { Kind, Source }

// For each page type, the fronts that saw the source there, including any that were removed.
pub fn by_page(retained: [Retained], kind: Kind, source: Source) -> Map<Page, Map<Front, Support>> {
  var pages = Map<Page, Map<Front, Support>>()
  for (page, front), rows in retained.group_by(row => (row.report.page, row.front)) {
    sightings = rows.filter(row => row.report.kind == kind and row.report.source == source)
    if sightings.is_empty() { continue }
    support = Support {
      browsers: Set.of(sightings.map(row => row.report.browser)).size,
      out_of: Set.of(rows.map(row => row.report.browser)).size,
    }

    pages.get_or_insert(page, Map()).set(front, support)
  }

  pages
}

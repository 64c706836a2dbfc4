// Why a count of the reports that a query reads is a count of the stored ones.
part of queries

spec fn are_reports_of(rows: [Retained], state: State, fronts: Set<Front>, site: Site) -> Bool {
  opaque
  any saved: List<Retained> {
    state.is_listed_by(saved) and renaming.is_renaming(rows, saved, site.formerly, fronts)
  }
}

proof fn count_by_list(
  rows: [Retained],
  state: State,
  fronts: Set<Front>,
  site: Site,
  test: fn(Report) -> Bool,
) {
  require are_reports_of(rows, state, fronts, site)
  claim state.count_where(test) == rows.sum(row => if test(row.report) { row.count } else { 0 })

  prove every saved: List<Retained> {
    if state.is_listed_by(saved) and renaming.is_renaming(rows, saved, site.formerly, fronts) {
      state.count_where(test) == rows.sum(row => if test(row.report) { row.count } else { 0 })
    }
  } by {
    state.count_by_list(saved, test)
  }
}

// What holds partway through the check of the setting, and what a renaming leaves alone.
part of renaming

// Each of these names is the front's present one, or has been recorded as that front's.
spec fn are_owned(
  names: [Front],
  key: Text,
  owners: Map<Front, Front>,
  fronts: Set<Front>,
) -> Bool {
  every name in names {
    if fronts.has(name) { name == key } else { owners.get(name) is some(owner) and owner == key }
  }
}

pub proof fn same_total(
  rows: [Retained],
  saved: [Retained],
  formerly: Formerly,
  fronts: Set<Front>,
  test: fn(Report) -> Bool,
) {
  require is_renaming(rows, saved, formerly, fronts)
  claim rows.sum(row => if test(row.report) { row.count } else { 0 })
    == saved.sum(row => if test(row.report) { row.count } else { 0 })

  last = rows.size - 1
  if last >= 0 {
    same_total(rows[..last], saved[..last], formerly, fronts, test)
  }
}

// Why a count of the listed reports is a count of the stored ones.
part of state

// Partway through a walk, each stored row has been taken once or is still left.
spec fn State.is_split(self, taken: [(Key, Repeats)], left: SpecMap<Key, Repeats>) -> Bool {
  taken.size + left.size() == @reports.entries().size
    and taken.all_distinct(entry => entry.0)
    and (every (key, repeats) in taken { @reports.row(key) == repeats and not left.has(key) })
    and every key: Key { not left.has(key) or left.get(key) == @reports.row(key) }
}

pub proof fn State.count_by_list(self, rows: [Retained], test: fn(Report) -> Bool) {
  require @is_listed_by(rows)
  claim @count_where(test) == rows.sum(row => if test(row.report) { row.count } else { 0 })

  prove every order: List<(Key, Repeats)> {
    if is_permutation(order, @reports.entries()) and are_read_from(rows, order) {
      @count_where(test) == rows.sum(row => if test(row.report) { row.count } else { 0 })
    }
  } by {
    same_total(rows, order, test)
  }
}

proof fn same_total(rows: [Retained], entries: [(Key, Repeats)], test: fn(Report) -> Bool) {
  require are_read_from(rows, entries)
  claim total(entries, test) == rows.sum(row => if test(row.report) { row.count } else { 0 })

  last = rows.size - 1
  if last >= 0 { same_total(rows[..last], entries[..last], test) }
}

// Why a count of the listed reports is a count of the stored ones.
part of state

pub proof fn State.count_by_list(self, rows: [Retained], test: fn(Report) -> Bool) {
  require @is_listed_by(rows)
  claim @count_where(test) == rows.sum(row => if test(row.report) { row.count } else { 0 })

  same_total(rows, @reports.entries(), test)
}

proof fn same_total(rows: [Retained], entries: [(Key, Repeats)], test: fn(Report) -> Bool) {
  require rows.size == entries.size, every i, row in rows { is_read_from(row, entries[i]) }
  claim total(entries, test) == rows.sum(row => if test(row.report) { row.count } else { 0 })

  last = rows.size - 1
  if last >= 0 {
    prove is_read_from(rows[last], entries[last])
    same_total(rows[..last], entries[..last], test)
  }
}

// What holds of a ballot while it's being filled in.
part of ballots

spec fn same_rows(a: [Retained], b: [Retained]) -> Bool {
  (every row in a { b.has(row) }) and every row in b { a.has(row) }
}

// The ballot has no wrong vote.
spec fn is_sound(ballot: Ballot, rows: [Retained], site: Site) -> Bool {
  opaque
  every need, support in ballot {
    vouches(rows, need, site)
      and is_exact(need, support, rows, site)
      and is_backed(need, support, rows, site)
  }
}

// The ballot lacks no vote for this pattern.
spec fn is_judged(
  ballot: Ballot,
  kind: Kind,
  pattern: Pattern,
  rows: [Retained],
  site: Site,
) -> Bool {
  every need: Need {
    if need.kind == kind and need.pattern == pattern and vouches(rows, need, site) {
      ballot.has(need)
    }
  }
}

// If the row counts toward a wildcard, it's in that wildcard's pool.
spec fn is_pooled(
  row: Retained,
  pools: Map<(Kind, Pattern), List<Retained>>,
  rows: [Retained],
  site: Site,
) -> Bool {
  kind = row.report.kind
  wildcard = site.permits.wildcard_for(kind, row.report.source, site.origin) else return true
  not counts_toward(row.report, kind, wildcard, rows, site)
    or (pools.get((kind, wildcard)) is some(pool) and pool.has(row))
}

proof fn has_evidence(rows: [Retained], need: Need, site: Site) {
  claim if vouches(rows, need, site) {
    any row in rows {
      counts_toward(row.report, need.kind, need.pattern, rows, site)
    }
  }

  found = evidence(rows, need.kind, need.pattern, site)
  if vouches(rows, need, site) {
    prove rule.saw(found, rule.browsers_on(found, need.page).keys()[0], need.page)
  }
}

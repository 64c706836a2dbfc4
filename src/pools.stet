// Which reports a wildcard is judged on. Throughout, `hosts` are an audience's reports of all the
// hosts that count toward one wildcard.
part of audience

// A pool has only the reports that no single origin accounts for, so a wildcard is used for a
// service that spreads over many hosts, and not where a list of them would do. It leaves out
// add-ons, which could otherwise earn the wildcard together, or make a service look like one.
// `is_needed` says whether a report's page needs its host by itself.
pub fn Audience.pool(
  self,
  hosts: [Retained],
  is_needed: fn(Report) -> Bool,
  bar: Bar,
) -> List<Retained> {
  proved require rule.is_within(hosts, @rows)
  proved require every row in hosts {
    is_needed(row.report)
      == rule.is_needed(rule.reports_of_host(hosts, row.report.source), @rows, row.report.page, bar)
  }

  claim every row in result {
    hosts.has(row) and rule.is_pooled(row.report, hosts, @rows, bar)
  }

  claim every row in hosts {
    if rule.is_pooled(row.report, hosts, @rows, bar) { result.has(row) }
  }

  served = @pages_served(hosts)
  var pool = List<Retained>()
  by_host = hosts.group_by(row => row.report.source)
  for source, sightings in by_host {
    invariant every row in pool {
      hosts.has(row) and rule.is_pooled(row.report, hosts, @rows, bar)
    }

    invariant every row in hosts {
      if not _rest.has(row.report.source) and rule.is_pooled(row.report, hosts, @rows, bar) {
        pool.has(row)
      }
    }

    prove sightings == rule.reports_of_host(hosts, source)
    unexplained = sightings.filter(row => not is_needed(row.report))

    prove unexplained.size == sightings.size or not rule.is_add_on(sightings, @rows, bar)

    // No page needs an add-on, which saves judging the other hosts again.
    if unexplained.size == sightings.size
        and @is_left_out(sightings, served, proof_only(hosts), bar) {
      continue
    }

    pool.append(unexplained)
  }

  pool
}

// One of a service's many hosts can follow a few browsers too, but only on the service's pages.
fn Audience.is_left_out(
  self,
  sightings: [Retained],
  served: Set<Page>,
  hosts: ProofOnly<List<Retained>>,
  bar: Bar,
) -> Bool {
  proved require rule.is_within(sightings, @rows),
    every row in sightings {
      served.has(row.report.page) == rule.serves(hosts, @rows, row.report.page)
    }

  claim result == rule.is_left_out(sightings, hosts, @rows, bar)

  outside = sightings.filter(row => not served.has(row.report.page))
  prove outside == rule.outside(sightings, hosts, @rows)
  browsers_in(outside).size * 2 > browsers_in(sightings).size and @is_add_on(sightings, bar)
}

// The pages where half of the browsers reported one of the hosts. A host that half reported by
// itself doesn't count, since it says nothing about the others.
fn Audience.pages_served(self, hosts: [Retained]) -> Set<Page> {
  proved require rule.is_within(hosts, @rows)
  claim every row in hosts {
    result.has(row.report.page) == rule.serves(hosts, @rows, row.report.page)
  }

  var served = Set<Page>()
  by_page = hosts.group_by(row => row.report.page)
  for page, rows in by_page {
    invariant every done in served { not _rest.has(done) }
    invariant every row in hosts {
      _rest.has(row.report.page)
        or served.has(row.report.page) == rule.serves(hosts, @rows, row.report.page)
    }

    out_of = @browsers_on[page].size
    var spread = Set<Browser>()
    by_host = rows.group_by(row => row.report.source)
    for source, sightings in by_host {
      invariant every browser in spread { rule.spread_on(hosts, @rows, page).has(browser) }
      invariant every row in rows {
        if not _rest.has(row.report.source)
            and rule.is_minor(row.report.source, hosts, @rows, page) {
          spread.has(row.report.browser)
        }
      }

      browsers = browsers_in(sightings)
      proof count_host_on_page(browsers, sightings, hosts, source, page)
      prove (browsers.size * 2 < out_of) == rule.is_minor(source, hosts, @rows, page)
      if browsers.size * 2 < out_of { spread.add_all(browsers) }
    }

    prove every row in hosts {
      if row.report.page == page and rule.is_minor(row.report.source, hosts, @rows, page) {
        rows.has(row) and spread.has(row.report.browser)
      }
    }

    proof counting.set_size(spread, rule.spread_on(hosts, @rows, page))
    if spread.size * 2 >= out_of { served.add(page) }
  }

  served
}

fn browsers_in(rows: [Retained]) -> Set<Browser> {
  claim every browser: Browser { result.has(browser) == rule.browsers(rows).has(browser) }
  claim result.size == rule.browsers(rows).size()

  browsers = Set.of(rows.map(row => row.report.browser))
  browsers
}

// What the rule depends on.
part of rule

// A row adds to the counts only if it shows a new visit.
pub proof fn one_more_row(before: [Retained], row: Retained, after: [Retained]) {
  require after == before + [row]
  claim every browser: Browser, page: Page {
    saw(after, browser, page)
      == (saw(before, browser, page) or (browser == row.report.browser and page == row.report.page))
  }

  claim every browser: Browser {
    pages_of(after, browser).size()
      == pages_of(before, browser).size()
        + Int(browser == row.report.browser and not saw(before, browser, row.report.page))
  } by {
    pages = pages_of(before, browser)
    counting.same_size(
      pages_of(after, browser),
      if browser == row.report.browser { pages.with_key(row.report.page) } else { pages },
    )
  }

  claim every page: Page {
    browsers_on(after, page).size()
      == browsers_on(before, page).size()
        + Int(page == row.report.page and not saw(before, row.report.browser, page))
  } by {
    seen = browsers_on(before, page)
    counting.same_size(
      browsers_on(after, page),
      if page == row.report.page { seen.with_key(row.report.browser) } else { seen },
    )
  }
}

pub spec fn same_visits(a: [Retained], b: [Retained]) -> Bool {
  is_within(a, b) and is_within(b, a)
}

// The rule goes by who was seen where, and not by how often or in what order.
pub proof fn only_visits_matter(
  sightings: [Retained],
  rows: [Retained],
  other_sightings: [Retained],
  other_rows: [Retained],
  bar: Bar,
) {
  require same_visits(sightings, other_sightings), same_visits(rows, other_rows)
  claim every page: Page {
    is_needed(sightings, rows, page, bar) == is_needed(other_sightings, other_rows, page, bar)
  }

  claim is_add_on(sightings, rows, bar) == is_add_on(other_sightings, other_rows, bar)

  same_counts(sightings, other_sightings)
  same_counts(rows, other_rows)
  prove followed(sightings, rows).size() == followed(other_sightings, other_rows).size()
      and left_behind(sightings, rows).size()
        == left_behind(other_sightings, other_rows).size() by {
    prove every browser: Browser {
      always_reports(sightings, rows, browser)
        == always_reports(other_sightings, other_rows, browser)
    }

    counting.same_size(followed(sightings, rows), followed(other_sightings, other_rows))
    counting.same_size(left_behind(sightings, rows), left_behind(other_sightings, other_rows))
  }

  prove every page: Page {
    is_common(sightings, rows, page, bar) == is_common(other_sightings, other_rows, page, bar)
  }

  counting.same_size(strays(sightings, rows, bar), strays(other_sightings, other_rows, bar))
  prove every page: Page {
    is_reached(sightings, rows, page, bar) == is_reached(other_sightings, other_rows, page, bar)
  }

  counting.same_size(visitors(sightings, rows, bar), visitors(other_sightings, other_rows, bar))
}

// Nor does a wildcard's pool go by how often or in what order its hosts were reported.
pub proof fn same_pool(
  hosts: [Retained],
  rows: [Retained],
  other_hosts: [Retained],
  other_rows: [Retained],
  bar: Bar,
) {
  require same_reports(hosts, other_hosts), same_visits(rows, other_rows)
  claim every report: Report {
    is_pooled(report, hosts, rows, bar) == is_pooled(report, other_hosts, other_rows, bar)
  } by {
    sightings = reports_of_host(hosts, report.source)
    other_sightings = reports_of_host(other_hosts, report.source)
    prove same_reports(sightings, other_sightings)
    only_visits_matter(sightings, rows, other_sightings, other_rows, bar)
    same_counts(sightings, other_sightings)
    same_pages_served(hosts, rows, other_hosts, other_rows)
    prove same_reports(
      outside(sightings, hosts, rows),
      outside(other_sightings, other_hosts, other_rows),
    )
    same_counts(outside(sightings, hosts, rows), outside(other_sightings, other_hosts, other_rows))
  }
}

proof fn same_pages_served(
  hosts: [Retained],
  rows: [Retained],
  other_hosts: [Retained],
  other_rows: [Retained],
) {
  require same_reports(hosts, other_hosts), same_visits(rows, other_rows)
  claim every page: Page {
    serves(hosts, rows, page) == serves(other_hosts, other_rows, page)
  } by {
    same_counts(rows, other_rows)
    prove every host: Source {
      is_minor(host, hosts, rows, page) == is_minor(host, other_hosts, other_rows, page)
    } by {
      same_counts(reports_of_host(hosts, host), reports_of_host(other_hosts, host))
    }

    counting.same_size(spread_on(hosts, rows, page), spread_on(other_hosts, other_rows, page))
  }
}

pub proof fn same_counts(a: [Retained], b: [Retained]) {
  require same_visits(a, b)
  claim every browser: Browser, page: Page { saw(a, browser, page) == saw(b, browser, page) }
  claim every browser: Browser { browsers(a).has(browser) == browsers(b).has(browser) }
  claim browsers(a).size() == browsers(b).size() by { counting.same_size(browsers(a), browsers(b)) }
  claim every page: Page { browsers_on(a, page).size() == browsers_on(b, page).size() } by {
    counting.same_size(browsers_on(a, page), browsers_on(b, page))
  }

  claim every browser: Browser { pages_of(a, browser).size() == pages_of(b, browser).size() } by {
    counting.same_size(pages_of(a, browser), pages_of(b, browser))
  }
}

pub proof fn one_page_is_no_add_on(sightings: [Retained], rows: [Retained], page: Page, bar: Bar) {
  require every row in sightings { row.report.page == page }
  claim not is_add_on(sightings, rows, bar)

  prove every browser: Browser {
    if always_reports(sightings, rows, browser) { pages_of(rows, browser).size() <= 1 }
  } by {
    pigeonhole(pages_of(rows, browser).keys(), key => key, [page])
  }

  prove followed(sightings, rows).size() == 0
}

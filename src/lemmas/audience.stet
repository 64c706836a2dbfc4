// Why an audience's counts are the sizes of the rule's sets.
part of audience

spec fn covers(visitors: Set<Browser>, rows: [Retained], pages: [Page]) -> Bool {
  every row in rows {
    if pages.has(row.report.page) { visitors.has(row.report.browser) }
  }
}

proof fn count_browsers(audience: Audience) {
  claim audience.pages_of.size == rule.browsers(audience.rows).size()

  counting.key_count(audience.pages_of, (_, _) => true, rule.browsers(audience.rows))
}

// A browser reported the source on all of its pages if it did so on as many as it was seen on.
proof fn count_travelers(all: Audience, reach: Audience) {
  require rule.is_within(reach.rows, all.rows)
  claim every browser, _ in reach.pages_of { all.pages_of.has(browser) }
  claim rule.followed(reach.rows, all.rows).size() == reach.pages_of.entry_list()
    .count(it => it.value >= 2 and it.value == (all.pages_of.get(it.key) else 0))
  claim rule.left_behind(reach.rows, all.rows).size()
    == reach.pages_of.entry_list().count(it => it.value < (all.pages_of.get(it.key) else 0))

  prove every browser, pages in reach.pages_of {
    pages <= rule.pages_of(all.rows, browser).size()
      and (pages == rule.pages_of(all.rows, browser).size())
        == rule.always_reports(reach.rows, all.rows, browser)
  } by {
    counting.subset_size(rule.pages_of(reach.rows, browser), rule.pages_of(all.rows, browser))
  }

  counting.key_count(
    reach.pages_of,
    (browser, pages) => pages >= 2 and pages == (all.pages_of.get(browser) else 0),
    rule.followed(reach.rows, all.rows),
  )
  counting.key_count(
    reach.pages_of,
    (browser, pages) => pages < (all.pages_of.get(browser) else 0),
    rule.left_behind(reach.rows, all.rows),
  )
}

proof fn count_on_page(browsers: Set<Browser>, sightings: [Retained], page: Page) {
  spec tags = sightings.filter(row => row.report.page == page).map(row => row.report.browser)

  require every browser: Browser { browsers.has(browser) == tags.has(browser) }

  claim every browser: Browser { browsers.has(browser) == rule.saw(sightings, browser, page) }
  claim browsers.size == rule.browsers_on(sightings, page).size()
}

proof fn count_host_on_page(
  browsers: Set<Browser>,
  sightings: [Retained],
  hosts: [Retained],
  host: Source,
  page: Page,
) {
  spec reports = rule.reports_of_host(hosts, host)

  require every browser: Browser {
    browsers.has(browser) == rule.browsers(sightings).has(browser)
  }

  require every row in sightings {
    hosts.has(row) and row.report.source == host and row.report.page == page
  }

  require every row in hosts {
    row.report.source != host or row.report.page != page or sightings.has(row)
  }

  claim every browser in browsers {
    any row in hosts {
      row.report.browser == browser and row.report.page == page and row.report.source == host
    }
  }

  claim browsers.size == rule.browsers_on(reports, page).size()

  counting.set_size(browsers, rule.browsers_on(reports, page))
}

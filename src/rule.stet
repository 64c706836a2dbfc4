// README.md's rule for what a page needs, in the terms that claims use. None of this is built, and
// it shares no code with src/audience.stet, which is proved to follow it.
//
// Throughout, `rows` are one front's reports, and `sightings` are those of them that name a source.
part lemmas/rule

import ./reports { Browser, Page, Report, Retained }
import ./site { Bar }
import ./sources { Source }
import ./counting

pub spec fn is_needed(sightings: [Retained], rows: [Retained], page: Page, bar: Bar) -> Bool {
  opaque

  claim if result { browsers_on(sightings, page).size() >= bar.browsers }

  browsers_on(sightings, page).size() >= bar.browsers
    and is_common(sightings, rows, page, bar)
    and not is_add_on(sightings, rows, bar)
}

pub spec fn is_common(sightings: [Retained], rows: [Retained], page: Page, bar: Bar) -> Bool {
  browsers_on(sightings, page).size() * 100 >= browsers_on(rows, page).size() * bar.percent
}

// The source follows its browsers, and they're few.
pub spec fn is_add_on(sightings: [Retained], rows: [Retained], bar: Bar) -> Bool {
  opaque
  followed(sightings, rows).size() > left_behind(sightings, rows).size()
    and browsers(sightings).size() * 100 < visitors(sightings, rows, bar).size() * bar.percent
}

// The browsers that were seen on two or more page types, and reported the source on every one.
pub spec fn followed(sightings: [Retained], rows: [Retained]) -> SpecSet<Browser> {
  browsers(sightings).filter(browser => {
    pages_of(rows, browser).size() >= 2 and always_reports(sightings, rows, browser)
  })
}

// The browsers that reported the source on one page type, and were seen without it on another.
pub spec fn left_behind(sightings: [Retained], rows: [Retained]) -> SpecSet<Browser> {
  browsers(sightings).filter(browser => not always_reports(sightings, rows, browser))
}

pub spec fn always_reports(sightings: [Retained], rows: [Retained], browser: Browser) -> Bool {
  pages_of(sightings, browser).has_all(pages_of(rows, browser))
}

// All the browsers that were seen on the source's page types.
pub spec fn visitors(sightings: [Retained], rows: [Retained], bar: Bar) -> SpecSet<Browser> {
  opaque

  claim every browser: Browser {
    result.has(browser) == any row in rows {
      row.report.browser == browser and is_reached(sightings, rows, row.report.page, bar)
    }
  }

  browsers(rows.filter(row => is_reached(sightings, rows, row.report.page, bar)))
}

// A page type counts if the source is common there, in two browsers or more. All of its page types
// count if a quarter of its browsers reported it where it's rare.
pub spec fn is_reached(sightings: [Retained], rows: [Retained], page: Page, bar: Bar) -> Bool {
  opaque
  if strays(sightings, rows, bar).size() * 4 >= browsers(sightings).size() {
    browsers_on(sightings, page).size() > 0
  } else {
    browsers_on(sightings, page).size() >= 2 and is_common(sightings, rows, page, bar)
  }
}

// The browsers that reported the source on a page type where it's rare.
pub spec fn strays(sightings: [Retained], rows: [Retained], bar: Bar) -> SpecSet<Browser> {
  opaque

  claim every browser: Browser {
    result.has(browser) == any row in sightings {
      row.report.browser == browser and not is_common(sightings, rows, row.report.page, bar)
    }
  }

  browsers(sightings.filter(row => not is_common(sightings, rows, row.report.page, bar)))
}

// ## What a wildcard is judged on
// `hosts` are those of the rows that name a host which counts toward the wildcard.

// The report's page doesn't need its host by itself, and that host isn't left out.
pub spec fn is_pooled(report: Report, hosts: [Retained], rows: [Retained], bar: Bar) -> Bool {
  opaque
  sightings = reports_of_host(hosts, report.source)
  not is_needed(sightings, rows, report.page, bar) and not is_left_out(sightings, hosts, rows, bar)
}

// The host is an add-on, and most of its browsers reported it where the wildcard doesn't serve.
pub spec fn is_left_out(
  sightings: [Retained],
  hosts: [Retained],
  rows: [Retained],
  bar: Bar,
) -> Bool {
  is_add_on(sightings, rows, bar)
    and browsers(outside(sightings, hosts, rows)).size() * 2 > browsers(sightings).size()
}

pub spec fn outside(sightings: [Retained], hosts: [Retained], rows: [Retained]) -> [Retained] {
  sightings.filter(row => not serves(hosts, rows, row.report.page))
}

pub spec fn serves(hosts: [Retained], rows: [Retained], page: Page) -> Bool {
  opaque
  spread_on(hosts, rows, page).size() * 2 >= browsers_on(rows, page).size()
}

// The browsers that reported a minor host on the page type.
pub spec fn spread_on(hosts: [Retained], rows: [Retained], page: Page) -> SpecSet<Browser> {
  opaque

  claim every browser: Browser {
    result.has(browser) == any row in hosts {
      row.report.browser == browser
        and row.report.page == page
        and is_minor(row.report.source, hosts, rows, page)
    }
  }

  browsers(
    hosts.filter(row => row.report.page == page and is_minor(row.report.source, hosts, rows, page))
  )
}

// Under half of the page type's browsers reported this host there.
pub spec fn is_minor(host: Source, hosts: [Retained], rows: [Retained], page: Page) -> Bool {
  opaque
  browsers_on(reports_of_host(hosts, host), page).size() * 2 < browsers_on(rows, page).size()
}

pub spec fn reports_of_host(hosts: [Retained], host: Source) -> [Retained] {
  hosts.filter(row => row.report.source == host)
}

// ## Who was seen where

pub spec fn saw(rows: [Retained], browser: Browser, page: Page) -> Bool {
  opaque
  any row in rows { row.report.browser == browser and row.report.page == page }
}

// Each visit that `part` shows, `whole` shows too.
pub spec fn is_within(part: [Retained], whole: [Retained]) -> Bool {
  every row in part { saw(whole, row.report.browser, row.report.page) }
}

pub spec fn browsers(rows: [Retained]) -> SpecSet<Browser> {
  opaque

  claim every browser: Browser {
    result.has(browser) == any row in rows { row.report.browser == browser }
  }

  SpecSet.of(rows.map(row => row.report.browser))
}

pub spec fn browsers_on(rows: [Retained], page: Page) -> SpecSet<Browser> {
  opaque

  claim every browser: Browser { result.has(browser) == saw(rows, browser, page) }

  browsers(rows.filter(row => row.report.page == page))
}

pub spec fn pages_of(rows: [Retained], browser: Browser) -> SpecSet<Page> {
  opaque

  claim every page: Page { result.has(page) == saw(rows, browser, page) }

  SpecSet.of(rows.filter(row => row.report.browser == browser).map(row => row.report.page))
}

// The lists differ only in their order and their repeats.
pub spec fn same_reports(a: [Retained], b: [Retained]) -> Bool {
  (every row in a {
    any other in b { other.report == row.report }
  })
    and every row in b {
      any other in a { other.report == row.report }
    }
}

// README.md's rule for what a page needs, in the terms that claims use. None of this is built, and
// it shares no code with src/audience.stet, which is proved to follow it.
//
// Throughout, `rows` are one front's reports, and `sightings` are those of them that name a source.
import ./reports { Browser, Page, Retained }
import ./site { Bar }
import ./counting

pub spec fn is_needed(sightings: [Retained], rows: [Retained], page: Page, bar: Bar) -> Bool {
  opaque

  claim if result { browsers_on(sightings, page).size() >= bar.browsers }

  browsers_on(sightings, page).size() >= bar.browsers
    and is_common(sightings, rows, page, bar)
    and not is_add_on(sightings, rows, bar)
}

pub spec fn is_common(sightings: [Retained], rows: [Retained], page: Page, bar: Bar) -> Bool {
  browsers_on(sightings, page).size() * 100 >= browsers_on(rows, page).size() * bar.percent
}

// The source follows its browsers, and they're few.
pub spec fn is_add_on(sightings: [Retained], rows: [Retained], bar: Bar) -> Bool {
  opaque
  followed(sightings, rows).size() > left_behind(sightings, rows).size()
    and browsers(sightings).size() * 100 < visitors(sightings, rows, bar).size() * bar.percent
}

// The browsers that were seen on two or more page types, and reported the source on every one.
pub spec fn followed(sightings: [Retained], rows: [Retained]) -> SpecSet<Browser> {
  browsers(sightings).filter(browser => {
    pages_of(rows, browser).size() >= 2 and always_reports(sightings, rows, browser)
  })
}

// The browsers that reported the source on one page type, and were seen without it on another.
pub spec fn left_behind(sightings: [Retained], rows: [Retained]) -> SpecSet<Browser> {
  browsers(sightings).filter(browser => not always_reports(sightings, rows, browser))
}

pub spec fn always_reports(sightings: [Retained], rows: [Retained], browser: Browser) -> Bool {
  pages_of(sightings, browser).has_all(pages_of(rows, browser))
}

// All the browsers that were seen on the source's page types.
pub spec fn visitors(sightings: [Retained], rows: [Retained], bar: Bar) -> SpecSet<Browser> {
  opaque

  claim every browser: Browser {
    result.has(browser) == any row in rows {
      row.report.browser == browser and is_reached(sightings, rows, row.report.page, bar)
    }
  }

  browsers(rows.filter(row => is_reached(sightings, rows, row.report.page, bar)))
}

// Page types where the source is rare count only if a quarter of its browsers reported it on them.
pub spec fn is_reached(sightings: [Retained], rows: [Retained], page: Page, bar: Bar) -> Bool {
  opaque
  browsers_on(sightings, page).size() > 0
    and (is_common(sightings, rows, page, bar)
      or strays(sightings, rows, bar).size() * 4 >= browsers(sightings).size())
}

// The browsers that reported the source on a page type where it's rare.
pub spec fn strays(sightings: [Retained], rows: [Retained], bar: Bar) -> SpecSet<Browser> {
  opaque

  claim every browser: Browser {
    result.has(browser) == any row in sightings {
      row.report.browser == browser and not is_common(sightings, rows, row.report.page, bar)
    }
  }

  browsers(sightings.filter(row => not is_common(sightings, rows, row.report.page, bar)))
}

// ## Who was seen where

pub spec fn saw(rows: [Retained], browser: Browser, page: Page) -> Bool {
  opaque
  any row in rows { row.report.browser == browser and row.report.page == page }
}

// Each visit that `part` shows, `whole` shows too.
pub spec fn is_within(part: [Retained], whole: [Retained]) -> Bool {
  every row in part { saw(whole, row.report.browser, row.report.page) }
}

pub spec fn browsers(rows: [Retained]) -> SpecSet<Browser> {
  opaque

  claim every browser: Browser {
    result.has(browser) == any row in rows { row.report.browser == browser }
  }

  SpecSet.of(rows.map(row => row.report.browser))
}

pub spec fn browsers_on(rows: [Retained], page: Page) -> SpecSet<Browser> {
  opaque

  claim every browser: Browser { result.has(browser) == saw(rows, browser, page) }

  browsers(rows.filter(row => row.report.page == page))
}

pub spec fn pages_of(rows: [Retained], browser: Browser) -> SpecSet<Page> {
  opaque

  claim every page: Page { result.has(page) == saw(rows, browser, page) }

  SpecSet.of(rows.filter(row => row.report.browser == browser).map(row => row.report.page))
}

// ## Lemmas

// A row adds to the counts only if it shows a new visit.
pub proof fn one_more_row(before: [Retained], row: Retained, after: [Retained]) {
  require after == before + [row]
  claim every browser: Browser, page: Page {
    saw(after, browser, page)
      == (saw(before, browser, page) or (browser == row.report.browser and page == row.report.page))
  }

  claim every browser: Browser {
    pages_of(after, browser).size()
      == pages_of(before, browser).size()
        + Int(browser == row.report.browser and not saw(before, browser, row.report.page))
  } by {
    pages = pages_of(before, browser)
    counting.same_size(
      pages_of(after, browser),
      if browser == row.report.browser { pages.with_key(row.report.page) } else { pages },
    )
  }

  claim every page: Page {
    browsers_on(after, page).size()
      == browsers_on(before, page).size()
        + Int(page == row.report.page and not saw(before, row.report.browser, page))
  } by {
    seen = browsers_on(before, page)
    counting.same_size(
      browsers_on(after, page),
      if page == row.report.page { seen.with_key(row.report.browser) } else { seen },
    )
  }
}

pub spec fn same_visits(a: [Retained], b: [Retained]) -> Bool {
  is_within(a, b) and is_within(b, a)
}

// The rule goes by who was seen where, and not by how often or in what order.
pub proof fn only_visits_matter(
  sightings: [Retained],
  rows: [Retained],
  other_sightings: [Retained],
  other_rows: [Retained],
  bar: Bar,
) {
  require same_visits(sightings, other_sightings), same_visits(rows, other_rows)
  claim every page: Page {
    is_needed(sightings, rows, page, bar) == is_needed(other_sightings, other_rows, page, bar)
  }

  same_counts(sightings, other_sightings)
  same_counts(rows, other_rows)
  prove followed(sightings, rows).size() == followed(other_sightings, other_rows).size()
      and left_behind(sightings, rows).size()
        == left_behind(other_sightings, other_rows).size() by {
    prove every browser: Browser {
      always_reports(sightings, rows, browser)
        == always_reports(other_sightings, other_rows, browser)
    }

    counting.same_size(followed(sightings, rows), followed(other_sightings, other_rows))
    counting.same_size(left_behind(sightings, rows), left_behind(other_sightings, other_rows))
  }

  prove every page: Page {
    is_common(sightings, rows, page, bar) == is_common(other_sightings, other_rows, page, bar)
  }

  counting.same_size(strays(sightings, rows, bar), strays(other_sightings, other_rows, bar))
  prove every page: Page {
    is_reached(sightings, rows, page, bar) == is_reached(other_sightings, other_rows, page, bar)
  }

  counting.same_size(visitors(sightings, rows, bar), visitors(other_sightings, other_rows, bar))
  prove is_add_on(sightings, rows, bar) == is_add_on(other_sightings, other_rows, bar)
}

pub proof fn same_counts(a: [Retained], b: [Retained]) {
  require same_visits(a, b)
  claim every browser: Browser, page: Page { saw(a, browser, page) == saw(b, browser, page) }
  claim every browser: Browser { browsers(a).has(browser) == browsers(b).has(browser) }
  claim browsers(a).size() == browsers(b).size() by { counting.same_size(browsers(a), browsers(b)) }
  claim every page: Page { browsers_on(a, page).size() == browsers_on(b, page).size() } by {
    counting.same_size(browsers_on(a, page), browsers_on(b, page))
  }

  claim every browser: Browser { pages_of(a, browser).size() == pages_of(b, browser).size() } by {
    counting.same_size(pages_of(a, browser), pages_of(b, browser))
  }
}

// Tells a page's needs from add-on noise, by comparing the browsers that reported a source with
// all the browsers that reported anything. Only different browsers are counted, and never repeats.
part pools, lemmas/audience

import ./counting
import ./reports { Browser, Page, Report, Retained }
import ./rule
import ./site { Bar }
import ./sources { Source }

pub type Audience {
  pages_of: Map<Browser, Int>,            // How many page types each browser was seen on.
  browsers_on: Map<Page, List<Browser>>,  // The browsers seen on each page type, once each.
  pub readonly rows: ProofOnly<List<Retained>>,
}
  claim counts_pages(@pages_of, @rows)
  claim counts_browsers(@browsers_on, @rows)
  claim lists_browsers(@browsers_on, @rows)

spec fn counts_pages(pages_of: Map<Browser, Int>, rows: [Retained]) -> Bool {
  every browser: Browser {
    pages_of.has(browser) == rule.browsers(rows).has(browser)
      and (pages_of.get(browser) else 0) == rule.pages_of(rows, browser).size()
  }
}

spec fn counts_browsers(browsers_on: Map<Page, List<Browser>>, rows: [Retained]) -> Bool {
  every page: Page {
    browsers_on.has(page) == (rule.browsers_on(rows, page).size() > 0)
      and (browsers_on.get(page)?.size else 0) == rule.browsers_on(rows, page).size()
  }
}

spec fn lists_browsers(browsers_on: Map<Page, List<Browser>>, rows: [Retained]) -> Bool {
  every browser: Browser, page: Page {
    rule.saw(rows, browser, page) == (browsers_on.get(page) is some(list) and list.has(browser))
  }
}

pub fn Audience.of(rows: [Retained]) -> Audience {
  claim identical(result.rows, rows)

  var visits = Set<(Browser, Page)>()
  var pages_of = Map<Browser, Int>(), browsers_on = Map<Page, List<Browser>>()
  for at, row in rows {
    invariant every browser: Browser, page: Page {
      visits.has((browser, page)) == rule.saw(rows[..at], browser, page)
    }

    invariant every _, pages in pages_of { pages <= at }
    invariant counts_pages(pages_of, rows[..at])
    invariant counts_browsers(browsers_on, rows[..at])
    invariant lists_browsers(browsers_on, rows[..at])

    proof rule.one_more_row(rows[..at], row, rows[..at + 1])
    if visits.add((row.report.browser, row.report.page)) {
      pages_of.increment(row.report.browser)
      browsers_on.get_or_insert(row.report.page, []).push(row.report.browser)
    }
  }

  Audience { pages_of, browsers_on, rows: proof_only(rows) }
}

// How many browsers reported a source on a page, and how many reported anything there.
pub data Support { browsers: Int, out_of: Int }

pub spec fn Support.is_exact(self, sightings: [Retained], rows: [Retained], page: Page) -> Bool {
  @browsers == rule.browsers_on(sightings, page).size()
    and @out_of == rule.browsers_on(rows, page).size()
}

// Returns the pages that need a source. `sightings` are this audience's reports of that source.
pub fn Audience.pages_in_need(self, sightings: [Retained], bar: Bar) -> Map<Page, Support> {
  proved require rule.is_within(sightings, @rows)
  claim every page: Page {
    result.has(page) == rule.is_needed(sightings, @rows, page, bar)
  }

  claim every page, support in result { support.is_exact(sightings, @rows, page) }

  var pages = Map<Page, Support>()
  if @is_add_on(sightings, bar) { return pages }
  by_page = sightings.group_by(row => row.report.page)
  prove every page: Page {
    by_page.has(page) or rule.browsers_on(sightings, page).size() == 0
  }

  for page, rows in by_page {
    invariant every done: Page {
      pages.has(done) == (not _rest.has(done) and rule.is_needed(sightings, @rows, done, bar))
    }

    invariant every done, support in pages { support.is_exact(sightings, @rows, done) }

    browsers = Set.of(rows.map(row => row.report.browser))
    proof count_on_page(browsers, sightings, page)
    out_of = @browsers_on[page].size
    if browsers.size >= bar.browsers and has_share(browsers.size, out_of, bar) {
      pages[page] = Support { browsers: browsers.size, out_of }
    }
  }

  pages
}

// Whether a source follows a few browsers everywhere, as an add-on does. A page's own need either
// stays behind when the visitor moves on, or is common among the visitors of its pages.
pub fn Audience.is_add_on(self, sightings: [Retained], bar: Bar) -> Bool {
  proved require rule.is_within(sightings, @rows)
  claim result == rule.is_add_on(sightings, @rows, bar)

  reach = Audience.of(sightings)

  // A browser that was seen on just one page tells nothing either way.
  followed = reach.pages_of.count((browser, pages) => pages >= 2 and pages == @pages_of[browser])
  left_behind = reach.pages_of.count((browser, pages) => pages < @pages_of[browser])
  proof count_travelers(self, reach)
  prove followed == rule.followed(sightings, @rows).size()
  prove left_behind == rule.left_behind(sightings, @rows).size()

  followed > left_behind and @are_few(reach, bar)
}

// The pages where a source is common, or all of its pages if a quarter of its browsers reported it
// where it's rare. Otherwise one stray report on a busy page could drown out a quiet one. So could
// one browser's reports on many pages that each have a few visitors, so a page takes two browsers.
fn Audience.pages_reached(self, reach: Audience, bar: Bar) -> List<Page> {
  claim every page: Page {
    result.has(page) == rule.is_reached(reach.rows, @rows, page, bar)
  }

  prove every row in reach.rows { rule.saw(reach.rows, row.report.browser, row.report.page) }
  var common_on = List<Page>(), strays = Set<Browser>()
  for page, browsers in reach.browsers_on {
    invariant every done: Page {
      common_on.has(done)
        == (reach.browsers_on.has(done)
          and not _rest.has(done)
          and rule.browsers_on(reach.rows, done).size() >= 2
          and rule.is_common(reach.rows, @rows, done, bar))
    }

    invariant every browser in strays { rule.strays(reach.rows, @rows, bar).has(browser) }
    invariant every row in reach.rows {
      _rest.has(row.report.page)
        or rule.is_common(reach.rows, @rows, row.report.page, bar)
        or strays.has(row.report.browser)
    }

    if has_share(browsers.size, @browsers_on[page].size, bar) {
      if browsers.size >= 2 { common_on.push(page) }
    } else {
      prove every browser in browsers { rule.saw(reach.rows, browser, page) }
      prove not rule.is_common(reach.rows, @rows, page, bar)
      prove every browser in browsers { rule.strays(reach.rows, @rows, bar).has(browser) } by {
        unfold rule.saw(reach.rows, browser, page)
      }

      strays.extend(browsers)
    }
  }

  proof counting.set_size(strays, rule.strays(reach.rows, @rows, bar))
  proof count_browsers(reach)
  if strays.size * 4 >= reach.pages_of.size { reach.browsers_on.keys() } else { common_on }
}

// Whether a source's browsers are under the bar's share of all those that were seen on its pages.
fn Audience.are_few(self, reach: Audience, bar: Bar) -> Bool {
  spec all = rule.visitors(reach.rows, @rows, bar)
  claim result == (rule.browsers(reach.rows).size() * 100 < all.size() * bar.percent)

  browsers = reach.pages_of.size
  proof count_browsers(reach)
  pages = @pages_reached(reach, bar)
  var visitors = Set<Browser>()
  for at, page in pages {
    invariant covers(visitors, @rows, pages[..at]) and every seen in visitors { all.has(seen) }
    invariant browsers * 100 >= visitors.size * bar.percent

    for i, visitor in @browsers_on[page] {
      invariant covers(visitors, @rows, pages[..at]) and every seen in visitors { all.has(seen) }
      invariant every seen in @browsers_on[page][..i] { visitors.has(seen) }

      prove rule.saw(@rows, visitor, page)
      prove all.has(visitor)

      // Stopping early keeps each of many rare sources from costing a pass over a busy page.
      if visitors.add(visitor) and not has_share(browsers, visitors.size, bar) {
        proof pigeonhole(visitors.items(), item => item.key, all.keys())
        return true
      }
    }
  }

  proof counting.set_size(visitors, all)
  false
}

fn has_share(part: Int, whole: Int, bar: Bar) -> Bool { part * 100 >= whole * bar.percent }

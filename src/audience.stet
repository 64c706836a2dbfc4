// Tells a page's needs from add-on noise, by comparing the browsers that reported a source with
// all the browsers that reported anything. Only different browsers are counted, and never repeats.
import ./reports { Browser, Page, Retained }
import ./site { Bar }

pub type Audience {
  pages_of: Map<Browser, Int>,            // How many page types each browser was seen on.
  browsers_on: Map<Page, List<Browser>>,  // The browsers seen on each page type, once each.
}

pub fn Audience.of(rows: [Retained]) -> Audience {
  var visits = Set<(Browser, Page)>()
  var pages_of = Map<Browser, Int>(), browsers_on = Map<Page, List<Browser>>()
  for row in rows {
    if visits.add((row.report.browser, row.report.page)) {
      pages_of.increment(row.report.browser)
      browsers_on.get_or_insert(row.report.page, []).push(row.report.browser)
    }
  }

  Audience { pages_of, browsers_on }
}

// The browsers that reported a source on a page, and the number that reported anything there.
pub data Support { browsers: Set<Browser>, out_of: Int }

// Returns the pages that need a source. `sightings` are this audience's reports of that source.
pub fn Audience.pages_in_need(self, sightings: [Retained], bar: Bar) -> Map<Page, Support> {
  claim every page, support in result {
    support.browsers.size >= bar.browsers and every browser in support.browsers {
      any row in sightings { row.report.browser == browser and row.report.page == page }
    }
  }

  var pages = Map<Page, Support>()
  if @is_followed(sightings, bar) { return pages }
  for page, rows in sightings.group_by(row => row.report.page) {
    browsers = Set.of(rows.map(row => row.report.browser))
    out_of = @browsers_on[page].size
    if browsers.size >= bar.browsers and has_share(browsers.size, out_of, bar) {
      pages[page] = Support { browsers, out_of }
    }
  }

  pages
}

// Whether a source follows a few browsers everywhere, as an add-on does. A page's own need either
// stays behind when the visitor moves on, or is common among the visitors of its pages.
pub fn Audience.is_followed(self, sightings: [Retained], bar: Bar) -> Bool {
  reach = Audience.of(sightings)

  // A browser that was seen on just one page tells nothing either way.
  followed = reach.pages_of.count((browser, pages) => pages >= 2 and pages == @pages_of[browser])
  left_behind = reach.pages_of.count((browser, pages) => pages < @pages_of[browser])

  followed > left_behind and @are_few(reach.pages_of.size, @pages_reached(reach, bar), bar)
}

// The pages that a source was reported on. Those where it's rare count only if a quarter of its
// browsers reported it on them, or one stray report on a busy page could drown out a quiet one.
fn Audience.pages_reached(self, reach: Audience, bar: Bar) -> List<Page> {
  var common_on = List<Page>(), strays = Set<Browser>()
  for page, browsers in reach.browsers_on {
    if has_share(browsers.size, @browsers_on[page].size, bar) {
      common_on.push(page)
    } else {
      strays.extend(browsers)
    }
  }

  if strays.size * 4 >= reach.pages_of.size { reach.browsers_on.keys() } else { common_on }
}

// Whether that many browsers are under the bar's share of all those that were seen on `pages`.
fn Audience.are_few(self, browsers: Int, pages: [Page], bar: Bar) -> Bool {
  var visitors = Set<Browser>()
  for page in pages {
    for visitor in @browsers_on[page] {
      // Stopping early keeps each of many rare sources from costing a pass over a busy page.
      if visitors.add(visitor) and not has_share(browsers, visitors.size, bar) { return true }
    }
  }

  false
}

fn has_share(part: Int, whole: Int, bar: Bar) -> Bool { part * 100 >= whole * bar.percent }

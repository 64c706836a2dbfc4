// Tells a page's needs from add-on noise, by comparing the browsers that reported a source with
// all the browsers that reported anything. Only different browsers are counted, and never repeats.
import ./reports { Browser, Page, Retained }
import ./site { Bar }

pub type Audience {
  pages_of: Map<Browser, Int>,  // How many page types each browser was seen on.
  browsers_on: Map<Page, Int>,  // How many browsers were seen on each page type.
}

pub fn Audience.of(rows: [Retained]) -> Audience {
  var visits = Set<(Browser, Page)>()
  var pages_of = Map<Browser, Int>(), browsers_on = Map<Page, Int>()
  for row in rows {
    if visits.add((row.report.browser, row.report.page)) {
      pages_of.increment(row.report.browser)
      browsers_on.increment(row.report.page)
    }
  }

  Audience { pages_of, browsers_on }
}

// The browsers that reported a source on a page, and the number that reported anything there.
pub data Support { browsers: Set<Browser>, out_of: Int }

// Returns the pages that need a source. `sightings` are this audience's reports of that source.
pub fn Audience.pages_in_need(self, sightings: [Retained], bar: Bar) -> Map<Page, Support> {
  claim every page, support in result {
    support.browsers.size >= bar.browsers and every browser in support.browsers {
      any row in sightings { row.report.browser == browser and row.report.page == page }
    }
  }

  var pages = Map<Page, Support>()
  if @is_followed(sightings, bar) { return pages }
  for page, rows in sightings.group_by(row => row.report.page) {
    browsers = Set.of(rows.map(row => row.report.browser))
    out_of = @browsers_on[page]
    if browsers.size >= bar.browsers and has_share(browsers.size, out_of, bar) {
      pages[page] = Support { browsers, out_of }
    }
  }

  pages
}

// Whether a source follows a few browsers everywhere, as an add-on does. A page's own needs stay
// behind when the visitor moves on, and what every page needs is seen by more than a few.
pub fn Audience.is_followed(self, sightings: [Retained], bar: Bar) -> Bool {
  reach = Audience.of(sightings).pages_of
  if has_share(reach.size, @pages_of.size, bar) { return false }

  // A browser that was seen on just one page tells nothing either way.
  followed = reach.count((browser, pages) => pages >= 2 and pages == @pages_of[browser])
  left_behind = reach.count((browser, pages) => pages < @pages_of[browser])

  // The quarter stops a stray browser from deciding for a crowd that saw one page each.
  followed > left_behind and followed * 4 >= reach.size
}

fn has_share(part: Int, whole: Int, bar: Bar) -> Bool { part * 100 >= whole * bar.percent }

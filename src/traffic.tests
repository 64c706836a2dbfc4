// Builds the retained reports that other modules' tests work on.
import ./reports { Report, Retained }
import ./sources { Kind, Origin }

pub const portal = Origin { protocol: :https, host: "portal.example", port: 443 }

// Each of the browsers numbered `first` to `last` reports the source on each page, through each
// front. `fronts` and `pages` are lists of words.
pub fn seen(
  fronts: Str,
  first: Int,
  last: Int,
  pages: Str,
  source: Str,
  kind: Kind = :script,
) -> List<Retained> {
  var rows = List<Retained>()
  for front in fronts.words() {
    for number in first..=last {
      for page in pages.words() {
        report = Report {
          browser: "b{number}",
          page,
          kind,
          source: sources.parse(source) else panic("not a source"),
        }

        rows.push(Retained { front, report, count: 1 })
      }
    }
  }

  rows
}

// The browsers load the site's own script, which shows that they were on those pages.
pub fn visits(fronts: Str, first: Int, last: Int, pages: Str) -> List<Retained> {
  seen(fronts, first, last, pages, "{portal}")
}

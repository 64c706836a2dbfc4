// Draws a site's traffic with known needs and a known add-on, and expects each to be recognized.
// Nothing here depends on how the program tells them apart.
import random
import ./traffic { portal, seen, visits }

const coupons = "https://coupons.example"  // An add-on, which is on every view of its browsers.
const maps = "https://maps.example"  // Two of the ordinary page types need this.
const video = "https://video.example"  // Appointments need this, and their visitors see no more.
const chat = "https://chat.example"  // One view in 20 of the two busiest page types opens this.

data Habits {
  fronts: Int,
  keeps_front: Bool,  // Otherwise each view goes through any front.
  views: List<Int>,   // Each browser makes one of these numbers of views.
  add_on_percent: Int,
  add_on_views: Int = 1,  // The add-on's browsers make this many times as many.
}

const varied_views: List<Int> = [1, 1, 2, 3, 4, 6]
const mostly_single_views: List<Int> = List.filled(16, 1) + [2, 3, 4, 6]

const all_habits: List<Habits> = [
  Habits { fronts: 8, keeps_front: false, views: varied_views, add_on_percent: 8 },
  Habits { fronts: 4, keeps_front: true, views: mostly_single_views, add_on_percent: 9 },
  Habits { fronts: 4, keeps_front: true, views: varied_views, add_on_percent: 8, add_on_views: 2 },
  Habits { fronts: 2, keeps_front: false, views: mostly_single_views, add_on_percent: 2 },
]

// 20,000 browsers visit 30 page types, the nth 1/n as often as the first, and 400 more have an
// appointment.
fn draw(habits: Habits, seed: u64) -> List<Retained> {
  var rng = random.new(seed), rows = List<Retained>()
  popularity = List.filled_by(30, i => 1.0 / F64(i + 1))
  for browser in 0..20_000 {
    has_add_on = rng.below(100) < habits.add_on_percent
    views = habits.views[rng.below(habits.views.size)]
    var front = "f{rng.below(habits.fronts)}"
    for _ in 0..views * (if has_add_on { habits.add_on_views } else { 1 }) {
      if not habits.keeps_front { front = "f{rng.below(habits.fronts)}" }
      rank = 1 + (rng.weighted(popularity) else panic("no pages"))
      var scripts: List<Text> = ["{portal}"]
      if has_add_on { scripts.push(coupons) }
      if rank is 9 | 25 { scripts.push(maps) }
      if rank <= 2 and rng.below(20) == 0 { scripts.push(chat) }
      for script in scripts {
        rows.append(seen(front, browser, browser, "p{rank}", script))
      }
    }
  }

  for browser in 20_000..20_400 {
    front = "f{rng.below(habits.fronts)}"
    rows.append(visits(front, browser, browser, "waiting call"))
    rows.append(seen(front, browser, browser, "waiting call", video))
  }

  rows
}

// One browser reports each source through every front, on page types of its choice.
fn flood(fronts: Str, seed: u64) -> List<Retained> {
  var rng = random.new(seed)
  pages = List.filled_by(30, i => "p{i + 1}") + ["waiting", "call", "made-up"]
  [coupons, maps, video, chat].flat_map(script => {
    seen(fronts, 99_999, 99_999, pages.filter(_ => rng.below(2) == 0).join(" "), script)
  })
}

fn verdict_on(findings: Findings, script: Str) -> Verdict {
  source = sources.parse(script) else panic("not a source")
  findings.verdict(:script, source, Site { origin: portal })
}

// The seeds are fixed, since now and then a draw gives an add-on to a tenth of the browsers at two
// fronts, and then it may be proposed.
test "in ordinary traffic, the needs are proposed and only the add-on is called one" {
  set_time_limit(120s)
  habits = all_habits[each(0..all_habits.size)]
  seed = u64(each(0..10))
  fronts = List.filled_by<Front>(habits.fronts, i => "f{i}")
  var retained = draw(habits, seed)
  if seed % 2 == 1 { retained.append(flood(fronts.join(" "), seed)) }

  findings = Findings.of(retained, [], none, Set.of(fronts), Site { origin: portal })
  expect "{findings.proposal}"
    == "script-src 'self' {maps} {video}; font-src 'self'; img-src 'self'"
  expect verdict_on(findings, coupons) == :add_on
  expect verdict_on(findings, chat) == :few_browsers
}

// Most page types are quiet, since one browser weighs the most there.
test "wherever one browser reports it, a script that all of its pages' visitors load is needed" (
  seed: u64,
) {
  var rng = random.new(seed), retained = List<Retained>()
  patients = 20 + rng.below(20)
  own_pages = ["call", "waiting call", "intake waiting call"][rng.below(3)]
  retained.append(seen("east west", 1, patients, own_pages, video))

  other_pages = List.filled_by(rng.below(150), i => "p{i}")
  var first = 100
  for page in other_pages {
    visitors = 1 + rng.below(if rng.below(20) == 0 { 300 } else { 12 })
    retained.append(visits("east west", first, first + visitors - 1, page))
    first += visitors
  }

  // The flooder is a patient or a stranger.
  flooder = [1, 99_999][rng.below(2)]
  for script in [video, "{portal}"] {
    share = rng.below(101)
    pages = (other_pages + ["waiting", "call", "made-up"]).filter(_ => rng.below(100) < share)
    retained.append(seen("east west", flooder, flooder, pages.join(" "), script))
  }

  findings =
    Findings.of(retained, [], none, Set.of<Front>(["east", "west"]), Site { origin: portal })
  expect verdict_on(findings, video) == :needed
}

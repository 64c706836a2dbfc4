// Draws a site's traffic with known needs and known add-ons, and expects the needs to be proposed
// and the add-ons to be called that. Nothing here depends on how the program tells them apart.
import json
import random
import ./reports { Front, Report, Retained }
import ./site { Site }
import ./sources
import ./traffic { portal, seen, visits }
import ./verdicts { Findings, Verdict }

const coupons = "https://coupons.example"  // An add-on, which is on every view of its browsers.
const maps = "https://maps.example"  // Two of the ordinary page types need this.
const video = "https://video.example"  // Appointments need this, and their visitors see no more.
const chat = "https://chat.example"  // One view in 20 of the two busiest page types opens this.

data Habits {
  fronts: Int,
  keeps_front: Bool,  // Otherwise each view goes through any front.
  views: List<Int>,   // Each browser makes one of these numbers of views.
  add_on_percent: Int,
  add_on_views: Int = 1,  // The add-on's browsers make this many times as many.
}

const varied_views: List<Int> = [1, 1, 2, 3, 4, 6]
const mostly_single_views: List<Int> = List.filled(16, 1) + [2, 3, 4, 6]

const all_habits: List<Habits> = [
  Habits { fronts: 8, keeps_front: false, views: varied_views, add_on_percent: 8 },
  Habits { fronts: 4, keeps_front: true, views: mostly_single_views, add_on_percent: 9 },
  Habits { fronts: 4, keeps_front: true, views: varied_views, add_on_percent: 8, add_on_views: 2 },
  Habits { fronts: 2, keeps_front: false, views: mostly_single_views, add_on_percent: 2 },
]

// 20,000 browsers visit 30 page types, the nth 1/n as often as the first, and 400 more have an
// appointment.
fn draw(habits: Habits, seed: u64) -> List<Retained> {
  var rng = random.new(seed), rows = List<Retained>()
  popularity = List.filled_by(30, i => 1.0 / F64(i + 1))
  for browser in 0..20_000 {
    has_add_on = rng.below(100) < habits.add_on_percent
    views = habits.views[rng.below(habits.views.size)]
    var front = "f{rng.below(habits.fronts)}"
    for _ in 0..views * (if has_add_on { habits.add_on_views } else { 1 }) {
      if not habits.keeps_front { front = "f{rng.below(habits.fronts)}" }
      rank = 1 + (rng.weighted(popularity) else panic("no pages"))
      var scripts: List<Text> = ["{portal}"]
      if has_add_on { scripts.push(coupons) }
      if rank is 9 | 25 { scripts.push(maps) }
      if rank <= 2 and rng.below(20) == 0 { scripts.push(chat) }
      for script in scripts {
        rows.append(seen(front, browser, browser, "p{rank}", script))
      }
    }
  }

  for browser in 20_000..20_400 {
    front = "f{rng.below(habits.fronts)}"
    rows.append(visits(front, browser, browser, "waiting call"))
    rows.append(seen(front, browser, browser, "waiting call", video))
  }

  rows
}

// One browser reports each source through every front, on page types of its choice.
fn flood(fronts: Str, seed: u64) -> List<Retained> {
  var rng = random.new(seed)
  pages = List.filled_by(30, i => "p{i + 1}") + ["waiting", "call", "made-up"]
  [coupons, maps, video, chat].flat_map(script => {
    seen(fronts, 99_999, 99_999, pages.filter(_ => rng.below(2) == 0).join(" "), script)
  })
}

fn verdict_on(findings: Findings, script: Str) -> Verdict {
  source = sources.parse(script) else panic("not a source")
  findings.verdict(:script, source, Site { origin: portal })
}

// The seeds are fixed, since now and then a draw gives an add-on to a tenth of the browsers at two
// fronts, and then it may be proposed.
test "in ordinary traffic, the needs are proposed and only the add-on is called one" {
  set_time_limit(120s)
  habits = all_habits[each(0..all_habits.size)]
  seed = u64(each(0..10))
  fronts = List.filled_by<Front>(habits.fronts, i => "f{i}")
  var retained = draw(habits, seed)
  if seed % 2 == 1 { retained.append(flood(fronts.join(" "), seed)) }

  findings = Findings.of(retained, [], none, Set.of(fronts), Site { origin: portal })
  expect "{findings.policy}" == "script-src 'self' {maps} {video}; font-src 'self'; img-src 'self'"
  expect verdict_on(findings, coupons) == :add_on
  expect verdict_on(findings, chat) == :few_browsers
}

// Most page types are quiet, since one browser weighs the most there.
test "wherever one browser reports it, a script that all of its pages' visitors load is needed" (
  seed: u64,
) {
  var rng = random.new(seed), retained = List<Retained>()
  patients = 20 + rng.below(20)
  own_pages = ["call", "waiting call", "intake waiting call"][rng.below(3)]
  retained.append(seen("east west", 1, patients, own_pages, video))

  other_pages = List.filled_by(rng.below(150), i => "p{i}")
  var first = 100
  for page in other_pages {
    visitors = 1 + rng.below(if rng.below(20) == 0 { 300 } else { 12 })
    retained.append(visits("east west", first, first + visitors - 1, page))
    first += visitors
  }

  // The flooder is a patient or a stranger.
  flooder = [1, 99_999][rng.below(2)]
  for script in [video, "{portal}"] {
    share = rng.below(101)
    pages = (other_pages + ["waiting", "call", "made-up"]).filter(_ => rng.below(100) < share)
    retained.append(seen("east west", flooder, flooder, pages.join(" "), script))
  }

  findings =
    Findings.of(retained, [], none, Set.of<Front>(["east", "west"]), Site { origin: portal })
  expect verdict_on(findings, video) == :needed
}

// ## Under a permitted wildcard

fn find_under_permit(retained: [Retained]) -> Findings {
  Findings.of(retained, [], none, Set.of<Front>(["east", "west"]), cdn_site())
}

fn cdn_site() -> Site {
  json.decode<Site>(
    `{"origin": "https://portal.example", "permits": {"script": ["*.cdn.example"]}}`
  )
}

// Of 600 browsers, which see `home` and `results`, up to 9% have each of up to five add-ons. They
// may be the only visitors of `staff`, and every visit may need one more host by name.
fn draw_add_ons(edit rng: random.Rng) -> List<Retained> {
  var rows = visits("east west", 1, 600, "home results")
  for i in 0..1 + rng.below(5) {
    first = 1 + rng.below(500)
    pages = if rng.below(3) == 0 { "home results staff" } else { "home results" }
    rows.append(
      seen("east west", first, first + rng.below(54), pages, "https://add-on{i}.cdn.example")
    )
  }

  // An add-on is on every page type that its browsers see.
  staff = Set.of(rows.filter(row => row.report.page == "staff").map(row => row.report.browser))
  on_staff = rows
    .filter(row => staff.has(row.report.browser))
    .map(row => Retained { ..row, report: Report { ..row.report, page: "staff" } })
  rows.append(on_staff)
  if rng.below(2) == 0 {
    rows.append(seen("east west", 1, 600, "home results", "https://static.cdn.example"))
  }

  rows
}

// At least 20 visitors are spread evenly over a service's hosts, and each keeps to one. Either they
// leave it behind on other pages, or they see no others.
fn draw_service(edit rng: random.Rng) -> List<Retained> {
  hosts = 2 + rng.below(24)
  per_host = 20.ceil_div(hosts) + rng.below([3, 25][rng.below(2)])
  pages = ["clinics", "waiting call"][rng.below(2)]
  var rows = List<Retained>()
  for i in 0..hosts {
    first = 1_000 + i * per_host
    rows.append(seen("east west", first, first + per_host - 1, pages, "https://h{i}.cdn.example"))
  }

  if rng.below(2) == 0 {
    rows.append(visits("east west", 1_000, 999 + hosts * per_host, "home"))
  }

  rows
}

test "add-ons under a wildcard can't load, however many there are" (seed: u64) {
  var rng = random.new(seed)
  retained = draw_add_ons(edit rng)
  findings = find_under_permit(retained)
  for source in Set.of(retained.map(row => row.report.source)) {
    wanted: Verdict = if "{source}".contains("add-on") { :add_on } else { :needed }
    expect findings.verdict(:script, source, cdn_site()) == wanted
  }
}

test "a service under a wildcard can load, whatever add-ons and one browser report on other pages" (
  seed: u64,
) {
  var rng = random.new(seed)
  service = draw_service(edit rng)
  hosts = Set.of(service.map(row => row.report.source))
  var retained = service + draw_add_ons(edit rng) + visits("east west", 2_000, 3_000, "home")
  if rng.below(2) == 0 {
    for host in hosts {
      retained.append(seen("east west", 99_999, 99_999, "home results", "{host}"))
    }
  }

  findings = find_under_permit(retained)
  for host in hosts {
    expect findings.verdict(:script, host, cdn_site()) == :needed
  }
}

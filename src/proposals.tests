import random
import ./permits { Permit, Permits }
import ./reports { Report }
import ./site { Bar }
import ./traffic { portal, seen, visits }

const defaults = Site { origin: portal }
const only_self = "script-src 'self'; font-src 'self'; img-src 'self'"

fn proposed(retained: [Retained], page: Page? = none, owner: Site = defaults) -> Text {
  fronts = Set.of<Front>(["east", "west", "north"])
  "{propose(retained, [], page, fronts, owner).policy}"
}

expect proposed([]) == only_self

test "each need is listed once, under its own kind, and only for its own pages" {
  retained = seen("east west", 1, 20, "map", "https://tiles.example:8443", :image)
    + seen("east north", 1, 20, "map home", "https://b.example")
    + seen("east west", 1, 20, "home", "https://a.example")
    + visits("east west", 1, 20, "map home")
  expect proposed(retained)
    == "script-src 'self' https://a.example https://b.example; font-src 'self'; img-src 'self' https://tiles.example:8443"
  expect proposed(retained, "home")
    == "script-src 'self' https://a.example https://b.example; font-src 'self'; img-src 'self'"
  expect proposed(retained, "results") == only_self
}

test "one browser's flood earns nothing, even through every front" {
  flood = seen("east west north", 1, 1, "home map", "https://evil.example")
  expect proposed(flood.map(row => Retained { ..row, count: 1_000_000_000 })) == only_self
}

test "one front's flood of made-up browsers earns nothing, even beside a few real sightings" {
  flood = seen("east", 1, 2_000, "home", "https://evil.example")
  expect proposed(flood + seen("west north", 1, 19, "home", "https://evil.example")) == only_self
}

test "one front's flood can't drown out a need that two others vouch for" {
  need = seen("east west north", 1, 20, "home", "https://a.example")
  expect proposed(need + visits("east", 1, 2_000, "home")).contains("https://a.example")
}

test "a front that's no longer configured has no vote" {
  expect proposed(seen("east old-east", 1, 20, "home", "https://evil.example")) == only_self
}

test "the owner can ask for more fronts" {
  strict = Site { ..defaults, bar: Bar { fronts: 3 } }
  expect proposed(seen("east west", 1, 20, "home", "https://a.example"), owner: strict) == only_self
  expect proposed(seen("east west north", 1, 20, "home", "https://a.example"), owner: strict)
    != only_self
}

test "without a permit, only an HTTPS origin is proposed, however many browsers report something else" {
  source = each("inline", "eval", "wasm-eval", "data", "about", "http://a.example", "moz-extension")
  expect proposed(seen("east west", 1, 20, "home", source)) == only_self
}

// The permits are a list of words, and are for scripts.
fn permitting(words: Str) -> Site {
  script = words.words().map(word => {
    Permit.of(patterns.parse(word) else panic("not a pattern")) else panic("not a permit")
  })

  Site { ..defaults, permits: Permits { script } }
}

fn script_list(retained: [Retained], permits: Str) -> Text {
  proposed(retained, owner: permitting(permits)).cut(';').0.trim_prefix("script-src 'self'").trim()
}

// Each of 20 browsers gets a host of its own.
fn scattered(fronts: Str, domain: Str, kind: Kind = :script) -> List<Retained> {
  List.filled_by(20, i => seen(fronts, i, i, "home", "https://h{i}.{domain}", kind)).join([])
}

test "a permit lets in what's needed, and nothing else" {
  retained = seen("east west", 1, 20, "home", "inline") + seen("east", 1, 20, "home", "data")
  expect script_list(retained, "'unsafe-inline' 'unsafe-eval' data:") == "'unsafe-inline'"
}

test "scattered hosts get the narrowest wildcard that's permitted, or none" {
  retained = scattered("east west", "tiles.maps.example")
  expect script_list(retained, "") == ""
  expect script_list(retained, "*.other.example *.h1.tiles.maps.example") == ""
  expect script_list(retained, "*.maps.example") == "https://*.maps.example"

  both = each("*.maps.example *.tiles.maps.example", "*.tiles.maps.example *.maps.example")
  expect script_list(retained, both) == "https://*.tiles.maps.example"
}

test "a permit is for one kind of resource" {
  retained = scattered("east west", "maps.example", :image)
    + seen("east west", 1, 20, "home", "data", :image)
  expect proposed(retained, owner: permitting("*.maps.example data:")) == only_self
}

test "a flood can't widen a needed origin into a permitted wildcard" {
  need = seen("east west", 1, 20, "home", "https://a.cdn.example")
  from_one_front = scattered("east", "cdn.example")
  from_one_browser = scattered("east west", "cdn.example")
    .map(row => Retained { ..row, report: Report { ..row.report, browser: "flooder" } })
  for flood in [from_one_front, from_one_browser] {
    expect script_list(need + flood, "*.cdn.example") == "https://a.cdn.example"
  }
}

test "a front that drowns out an origin in its own reports can't widen it into a wildcard" {
  need = seen("west", 1, 20, "home", "https://a.cdn.example")
  expect script_list(need + scattered("east", "cdn.example"), "*.cdn.example") == ""
}

// Nothing here depends on whether the hosts or their wildcard are proposed.
test "a service that each front sees enough of can load, however busy each front is" (seed: u64) {
  var rng = random.new(seed), retained = List<Retained>()
  hosts = List.filled_by(2 + rng.below(7), i => "https://h{i}.cdn.example")
  fronts = ["east", "west", "north"].first_items(2 + rng.below(2))
  for front in fronts {
    per_host = 20.ceil_div(hosts.size) + rng.below(30)
    for i, host in hosts {
      retained.append(seen(front, i * per_host + 1, (i + 1) * per_host, "map", host))
    }
  }

  owner = Site { ..permitting("*.cdn.example"), bar: Bar { fronts: fronts.size } }
  policy = propose(retained, [], none, Set.of<Front>(["east", "west", "north"]), owner).policy
  expect retained.all(row => policy.allows(:script, row.report.source, portal))
}

// Each host has two of the visitors, and the others pick one at random.
fn pick_hosts(edit rng: random.Rng, front: Str, visitors: Int, hosts: [Text]) -> List<Retained> {
  var rows = List<Retained>()
  for visitor in 0..visitors {
    at = if visitor < 2 * hosts.size { visitor / 2 } else { rng.below(hosts.size) }
    rows.append(seen(front, visitor, visitor, "map", hosts[at]))
  }

  rows
}

test "a host that one front sees plenty of can load, however the others' visitors pick their hosts" (
  seed: u64,
) {
  var rng = random.new(seed)
  hosts = List.filled_by(2 + rng.below(9), i => "https://h{i}.cdn.example")
  var retained =
    List.filled_by(hosts.size, i => seen("east", 50 * i, 50 * i + 49, "map", hosts[i])).join([])
  others = ["west", "north"].first_items(1 + rng.below(2))
  for front in others {
    visitors = 20 + rng.below(30 * hosts.size)
    retained.append(pick_hosts(edit rng, front, visitors, hosts))
  }

  owner = Site { ..permitting("*.cdn.example"), bar: Bar { fronts: 1 + others.size } }
  policy = propose(retained, [], none, Set.of<Front>(["east", "west", "north"]), owner).policy
  expect retained.all(row => policy.allows(:script, row.report.source, portal))
}

test "a vote for a neighbour backs a host only on its page type, and under the same wildcard" {
  host = "https://b.cdn.example"
  retained = seen("east", 1, 20, "map", host) + seen("west", 1, 2, "map", host)
  (page, neighbour, kind, wanted) = each<(Text, Text, Kind, Text)>(
    ("map", "https://a.cdn.example", :script, host),
    ("home", "https://a.cdn.example", :script, ""),
    ("map", "https://a.cdn.example", :image, ""),
    ("map", "https://a.eu.cdn.example", :script, ""),
    ("map", "https://a.example", :script, ""),
  )
  vote = seen("west", 1, 20, page, neighbour, kind)
  expect script_list(retained + vote, "*.cdn.example *.eu.cdn.example") == wanted
}

test "an add-on under a wildcard is backed, but is proposed only if some front vouches for it" {
  coupons = "https://coupons.cdn.example"
  retained = scattered("west", "cdn.example")
    + visits("east west", 1, 100, "home map")
    + seen("east west", 1, 3, "home map", coupons)
  expect script_list(retained, "*.cdn.example") == ""
  expect script_list(retained + seen("north", 1, 20, "home", coupons), "*.cdn.example") == coupons
}

// Each of 20 hosts has two browsers, and follows them from `waiting` to `call`.
fn appointments() -> List<Retained> {
  List
    .filled_by(
      20,
      i => seen("east west", 2 * i, 2 * i + 1, "waiting call", "https://v{i}.cdn.example"),
    )
    .join([])
}

test "hosts that look like add-ons earn their wildcard if half of their pages' browsers have one" {
  (others, wanted) = each<(Int, Text)>((40, "https://*.cdn.example"), (41, ""))
  retained = appointments() + visits("east west", 101, 100 + others, "waiting call")
  expect script_list(retained, "*.cdn.example") == wanted
}

test "a host that looks like an add-on is left out once most of its browsers report it elsewhere too" {
  (strays, wanted) = each<(Int, Text)>((1, "https://*.cdn.example"), (2, ""))
  var retained = appointments() + visits("east west", 101, 400, "home")
  for i in 0..20 {
    retained.append(
      seen("east west", 2 * i, 2 * i + strays - 1, "home", "https://v{i}.cdn.example")
    )
  }

  expect script_list(retained, "*.cdn.example") == wanted
}

test "a service can load when some of its hosts are just over a tenth, and the others just under" {
  var retained = List<Retained>()
  for i in 0..10 {
    last = 100 * i + if i < 6 { 52 } else { 45 }
    retained.append(seen("east west", 100 * i, last, "waiting call", "https://v{i}.cdn.example"))
  }

  expect script_list(retained, "*.cdn.example").words().has("https://*.cdn.example")
}

// Compares the answers with a slow, plain model. The model works on texts and numbers, and calls
// none of the program's code.
import random
import time
import ./permits { Permit, Permits }
import ./reports { Report }
import ./site { Bar, Retention }
import ./traffic { portal }
import ./patterns

const all_fronts: List<Text> = ["east", "north", "west"]
const all_pages: List<Text> = ["booking", "home", "map"]
const all_kinds: List<Text> = ["script", "font", "image"]
const wildcard = "https://*.cdn.example"

// Each source, and how a policy would name it.
const all_sources: List<(Text, Text)> = [
  ("https://a.cdn.example", "https://a.cdn.example"),
  ("https://b.cdn.example", "https://b.cdn.example"),
  ("https://c.cdn.example", "https://c.cdn.example"),
  ("https://cdn.example", "https://cdn.example"),
  ("https://portal.example", "'self'"),
  ("data", "data:"),
  ("inline", "'unsafe-inline'"),
  ("moz-extension", "moz-extension:"),
]

data Sent { front: Text, browser: Int, page: Text, kind: Text, source: Text }

// ## The model
// The bar is 2 browsers, 40 percent and 2 fronts. Scripts may use the wildcard, and fonts `data:`.

fn browsers(sent: [Sent]) -> Set<Int> { Set.of(sent.map(report => report.browser)) }

fn pages_seen(sent: [Sent], browser: Int) -> Int {
  all_pages.count(page => sent.any(report => report.browser == browser and report.page == page))
}

fn on(page: Str, sent: [Sent]) -> List<Sent> { sent.filter(report => report.page == page) }

fn is_many(some_of: [Sent], whole: [Sent]) -> Bool {
  browsers(some_of).size * 5 >= browsers(whole).size * 2
}

fn follows_a_few(sightings: [Sent], own: [Sent]) -> Bool {
  travelers = browsers(sightings).filter(browser => pages_seen(own, browser) > 1)
  followed = travelers.count(browser => pages_seen(sightings, browser) == pages_seen(own, browser))
  strays = sightings.filter(report => not is_many(on(report.page, sightings), on(report.page, own)))
  counted = sightings.filter(
    report => browsers(strays).size * 4 >= browsers(sightings).size or not strays.has(report)
  )
  followed * 2 > travelers.size
    and not is_many(sightings, own.filter(report => not on(report.page, counted).is_empty()))
}

fn is_needed(sightings: [Sent], own: [Sent], page: Str) -> Bool {
  here = on(page, sightings)
  browsers(here).size >= 2 and is_many(here, on(page, own)) and not follows_a_few(sightings, own)
}

fn names(entry: Str, source: Str) -> Bool {
  if entry == wildcard { return source.ends_with(".cdn.example") }
  all_sources.any(((known, name)) => known == source and name == entry)
}

fn vouches(own: [Sent], kind: Str, entry: Str, page: Str) -> Bool {
  var sightings = own.filter(report => report.kind == kind and names(entry, report.source))
  if entry == wildcard {
    sightings.retain(report => not vouches(own, kind, report.source, report.page))
  }

  is_needed(sightings, own, page)
}

fn expected_list(sent: [Sent], kind: Str, pages: [Text]) -> List<Text> {
  var entries: List<Text> = ["'self'"]
  if kind == "font" { entries.push("data:") }
  if kind == "script" { entries.push(wildcard) }
  entries.extend(all_sources[..4].map(((_, name)) => name))

  by_front = all_fronts.map(front => sent.filter(report => report.front == front))
  entries.filter(entry => {
    entry == "'self'"
      or pages.any(page => by_front.count(own => vouches(own, kind, entry, page)) >= 2)
  })
}

// The verdict on a source that the proposal for `pages` blocks.
fn expected_verdict(sent: [Sent], kind: Str, source: Str, pages: [Text]) -> Text {
  if source == "moz-extension" { return "add-on" }
  var entries = all_sources.map(((_, name)) => name)
  if kind == "script" { entries.push(wildcard) }
  entries.retain(entry => names(entry, source))

  by_front = sent.group_by(report => report.front)
  votes = entries.flat_map(entry => pages.map(page => {
    by_front.count((front, own) => all_fronts.has(front) and vouches(own, kind, entry, page))
  }))

  if votes.any(count => count >= 2) { return "not-permitted" }
  if votes.has(1) { return "few-fronts" }

  is_add_on = by_front.any((_, own) => {
    follows_a_few(own.filter(report => report.kind == kind and report.source == source), own)
  })

  if is_add_on { "add-on" } else { "few-browsers" }
}

// ## The comparison

fn permit(text: Str) -> Permit {
  Permit.of(patterns.parse(text) else panic("not a pattern")) else panic("not a permit")
}

fn ask(state: State, line: Str) -> List<Text> {
  owner = Site {
    origin: portal,
    permits: Permits { script: [permit(wildcard)], font: [permit("data:")] },
    bar: Bar { browsers: 2, percent: 40 },
  }

  reply = run(state, protocol.parse_query(line), Set.of<Front>(["east", "north", "west"]), owner)
  reply.lines()[1..].map(text => "{text}")
}

// Bursts of reports that overlap a lot, and that sometimes come through a front that was removed.
fn random_traffic(seed: u64) -> List<Sent> {
  var rng = random.new(seed), sent = List<Sent>()
  for _ in 0..rng.below(16) {
    (source, _) = all_sources[rng.below(all_sources.size)]
    kind = all_kinds[if rng.below(2) == 0 { 0 } else { rng.below(3) }]
    pages = all_pages.filter(_ => rng.below(2) == 0)
    first = rng.below(8)
    for browser in first..=first + rng.below(3) {
      for front in all_fronts + ["removed"] {
        if rng.below(4) == 0 { continue }
        for page in pages { sent.push(Sent { front, browser, page, kind, source }) }
      }
    }
  }

  sent
}

test "the proposal, its counts and the verdicts match the model" (seed: u64) {
  sent = random_traffic(seed)
  var state = State.new()
  for i, one in sent {
    day = time.Date { year: 2027, month: 3, day: 1 + i % 2 }
    report = protocol.parse_report("REPORT b{one.browser} {one.page} {one.kind} {one.source}")
    expect state.add(day, one.front, report, Retention {})
  }

  scopes: List<(Text, List<Text>)> = [("", all_pages), ("page=map", ["map"])]
  for (scope, pages) in scopes {
    lists = Map.of(all_kinds, kind => (kind, expected_list(sent, kind, pages)))
    (script, font, image) =
      (lists["script"].join(" "), lists["font"].join(" "), lists["image"].join(" "))
    expect ask(state, "PROPOSE {scope}")
      == ["script-src {script}; font-src {font}; img-src {image}"]

    in_scope = sent.filter(one => pages.has(one.page))
    allowed = in_scope.count(one => lists[one.kind].any(entry => names(entry, one.source)))
    blocked = in_scope.size - allowed
    answer = ask(state, "BLOCKED {scope}")
    expect answer[0] == "allowed={allowed} blocked={blocked}"
    expect answer[1..].sum(line => reports_in(line)) == blocked
    for line in answer[1..] {
      [kind, source, verdict, ..] = line.words().list() else panic("no verdict in the line")
      expect verdict == expected_verdict(sent, kind, source, pages)
    }
  }
}

fn reports_in(line: Str) -> Int {
  line.words().get(3)?.strip_prefix("reports=")?.to_int() else panic("no count in the line")
}

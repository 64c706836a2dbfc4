// Asks queries about drawn reports, under drawn settings.
import json
import random
import tasks
import time
import ./model {
  Directive, Model, Owner, Ruled, Sent, all_fronts, all_kinds, all_pages, all_sources, wildcards,
}
import ./rulings { Topic }
import ./site { Retention }

// ## Drawing

fn pick<T: Copy>(edit rng: random.Rng, choices: [T]) -> T { choices[rng.below(choices.size)] }

fn draw_owner(edit rng: random.Rng) -> Owner {
  entries = wildcards + ["http://a.cdn.example", "data:", "'unsafe-inline'", "'unsafe-eval'"]
  var permits = List<(Text, Text)>()
  for kind in all_kinds {
    for entry in entries {
      if rng.below(2) == 0 { permits.push((kind, entry)) }
    }
  }

  rng.shuffle(edit permits)
  Owner {
    browsers: pick(edit rng, [2, 2, 3, 4]),
    percent: pick(edit rng, [1, 25, 40, 50, 67, 100]),
    fronts: pick(edit rng, [2, 2, 3]),
    permits,
  }
}

// Bursts of reports that overlap a lot, and that sometimes come through a front that was removed.
// Some bursts are spread over neighboring sources, as a service with many hosts is.
fn draw_traffic(edit rng: random.Rng) -> List<Sent> {
  var sent = List<Sent>()
  for _ in 0..rng.below(16) {
    sources = all_sources[rng.below(all_sources.size)..].first_items(pick(edit rng, [1, 1, 2, 3]))
    kind = if rng.below(2) == 0 { all_kinds[0] } else { pick(edit rng, all_kinds) }
    pages = all_pages.filter(_ => rng.below(2) == 0)
    first = rng.below(8)
    for browser in first..=first + rng.below(5) {
      (source, _) = sources[browser % sources.size]
      for front in all_fronts + ["removed"] {
        if rng.below(4) == 0 { continue }
        for page in pages { sent.push(Sent { front, browser, page, kind, source }) }
      }
    }
  }

  sent + sent.filter(_ => rng.below(4) == 0)
}

// Each front sees a few browsers for each host under the wildcards, so that their votes often
// split.
fn draw_hosts(edit rng: random.Rng) -> List<Sent> {
  var sent = List<Sent>()
  for (source, _) in all_sources.filter(((source, _)) => source.starts_with("https:")) {
    for front in all_fronts + ["removed"] {
      for page in all_pages[..2] {
        kind = all_kinds[if rng.below(5) == 0 { 1 } else { 0 }]
        first = rng.below(8)
        for browser in first..first + rng.below(5) {
          sent.push(Sent { front, browser, page, kind, source })
        }
      }
    }
  }

  sent
}

// Most browsers keep to one host under the wildcards, on every page type that they see. So many of
// those hosts look like add-ons, and a wildcard serves some page types and not others.
fn draw_followers(edit rng: random.Rng) -> List<Sent> {
  var sent = List<Sent>()
  for crowd in 0..3 {
    pages = all_pages.filter(_ => rng.below(3) != 0)
    hosts = all_sources[rng.below(4)..].first_items(2 + rng.below(4)).map(((source, _)) => source)
    for browser in 10 * crowd..10 * crowd + rng.below(9) {
      source: Text = if rng.below(4) == 0 {
        "https://portal.example"
      } else {
        pick(edit rng, hosts)
      }

      for front in all_fronts {
        for page in pages {
          if rng.below(10) != 0 {
            sent.push(Sent { front, browser, page, kind: "script", source })
          }
        }
      }
    }
  }

  sent
}

// Moves some of each front's reports to two former names.
fn scatter_names(edit rng: random.Rng, sent: [Sent]) -> List<Sent> {
  sent.map(one => Sent { ..one, front: pick<Text>(edit rng, ["", "old-", "older-"]) + one.front })
}

// Most of those names are listed, and now and then a removed front's, or a front's own.
fn draw_formerly(edit rng: random.Rng) -> List<(Text, Text)> {
  var formerly = List<(Text, Text)>()
  for front in all_fronts {
    for name in ["old-{front}", "older-{front}"] {
      if rng.below(5) != 0 { formerly.push((front, name)) }
    }

    if rng.below(5) == 0 { formerly.push((front, front)) }
  }

  if rng.below(2) == 0 { formerly.push((pick(edit rng, all_fronts), "removed")) }
  formerly
}

// Rulings that often share a topic. An acceptance may lack its permit, as if that had been removed.
fn draw_rulings(edit rng: random.Rng) -> List<Ruled> {
  sources = all_sources.map(((source, _)) => source).filter(it => it != "https://portal.example")
  List.filled_by(rng.below(12), _ => {
    kind = if rng.below(4) == 0 { pick(edit rng, all_kinds) } else { all_kinds[0] }
    developer = pick<Text>(edit rng, ["dana", "eli"])
    if rng.below(2) == 0 {
      return Ruled {
        kind,
        source: pick(edit rng, sources),
        page: "*",
        is_accepted: false,
        developer,
      }
    }

    (source, page) = (pick(edit rng, sources + wildcards), pick(edit rng, all_pages + ["*"]))
    Ruled { kind, source, page, is_accepted: true, developer }
  })
}

// A directive may be missing, empty, repeated or about something else.
fn draw_policy(edit rng: random.Rng) -> List<Directive> {
  names = model.kind_directives + ["default-src", "style-src"]
  entries = all_sources.map(((_, name)) => name)
    + wildcards
    + model.other_entries.map(((entry, _)) => entry)
    + ["*", "https:"]
  List.filled_by(1 + rng.below(5), _ => Directive {
    name: pick(edit rng, names),
    entries: List.filled_by(rng.below(6), _ => pick(edit rng, entries)),
  })
}

// Writes a policy as a header, with any spacing and either case of letters.
fn spell(edit rng: random.Rng, policy: [Directive]) -> Text {
  directives = policy.map(directive => {
    ([directive.name] + directive.entries)
      .map(word => if rng.below(4) == 0 { word.upper_ascii() } else { word })
      .join(pick(edit rng, [" ", "  ", "\t"]))
  })

  directives.join(pick(edit rng, ["; ", ";", " ; ;"])) + pick(edit rng, ["", ";"])
}

// ## Asking

// Each report is sent on one of three days.
fn send(edit state: State, edit rng: random.Rng, sent: [Sent]) {
  for one in sent {
    day = time.Date { year: 2027, month: 3, day: 1 + rng.below(3) }
    report = protocol.parse_report("REPORT b{one.browser} {one.page} {one.kind} {one.source}")
    expect state.add(day, one.front, report, Retention {})
  }
}

fn topic_of(ruled: Ruled) -> Topic {
  Topic {
    kind: Kind.from_name(ruled.kind) else panic("not a kind"),
    subject: rulings.parse_subject(ruled.source) else panic("not a subject"),
    page: Page.of(ruled.page),
  }
}

fn State.add_ruling(edit self, ruled: Ruled) {
  @decide(Ruling {
    topic: topic_of(ruled),
    decision: if ruled.is_accepted { :accepted } else { :rejected },
    developer: ruled.developer,
    day: time.Date { year: 2027, month: 3, day: 1 },
    note: "x",
  })
}

// Makes drawn rulings, and withdraws some. Returns those that should be left.
fn make_rulings(edit state: State, edit rng: random.Rng) -> List<Ruled> {
  var left = List<Ruled>()
  for ruled in draw_rulings(edit rng) {
    left.retain(it => (it.kind, it.source, it.page) != (ruled.kind, ruled.source, ruled.page))
    state.add_ruling(ruled)
    if rng.below(6) == 0 { expect state.withdraw(topic_of(ruled)) } else { left.push(ruled) }
  }

  left
}

fn site_of(owner: Owner) -> Site {
  permits = Map.of(all_kinds, kind => {
    (kind, owner.permits.filter(permit => permit.0 == kind).map(permit => permit.1))
  })

  formerly = Map.of(all_fronts, front => {
    (front, owner.formerly.filter(pair => pair.0 == front).map(pair => pair.1))
  })

  json.decode<Site>("""
    \{
      "origin": "https://portal.example",
      "permits": {json.encode(permits)},
      "formerly": {json.encode(formerly)},
      "bar": \{"browsers": {owner.browsers}, "percent": {owner.percent}, "fronts": {owner.fronts}}
    }
    """)
}

// Returns the lines of the answer, after its "OK n".
fn ask(state: State, owner: Owner, line: Str) -> List<Text> {
  fronts = Set.of<Front>(["west", "east", "north"])
  reply = run(state, protocol.parse_query(line), fronts, site_of(owner))
  lines = reply.lines()
  expect lines[0] == "OK {lines.size - 1}"
  lines[1..].map(text => "{text}")
}

// ## The model

// Returns all the lines that were compared.
fn compare_with_model(seed: u64, has_rulings: Bool) -> List<Text> {
  var rng = random.new(seed)
  (owner, sent) = (draw_owner(edit rng), draw_traffic(edit rng))
  compare_answers(edit rng, owner, sent, has_rulings)
}

fn compare_answers(
  edit rng: random.Rng,
  owner: Owner,
  sent: [Sent],
  has_rulings: Bool,
) -> List<Text> {
  var state = State.new(), compared = List<Text>()
  send(edit state, edit rng, sent)
  ruled = if has_rulings { make_rulings(edit state, edit rng) } else { [] }

  page = pick(edit rng, all_pages)
  scopes: List<(Text, List<Text>)> = [("", all_pages), ("page={page}", [page])]
  for (scope, pages) in scopes {
    plain = Model(sent, ruled, owner, pages)
    policy = draw_policy(edit rng)
    (kind, (source, _)) = (pick(edit rng, all_kinds), pick(edit rng, all_sources))
    answers: List<(Text, List<Text>)> = [
      ("PROPOSE {scope}", plain.propose()),
      ("EVIDENCE {scope}", plain.evidence()),
      ("BLOCKED {scope}", plain.blocked()),
      ("TEST {scope} {spell(edit rng, policy)}", plain.tested(policy)),
      ("SEEN {scope} {kind} {source}", plain.seen(kind, source)),
      ("RULINGS", plain.listed_rulings()),
    ]
    for (query, lines) in answers {
      expect ask(state, owner, query) == lines
      compared.extend(lines)
    }
  }

  compared
}

test "every line of each answer matches the model" (seed: u64) {
  _ = compare_with_model(seed, has_rulings: each(false, true))
}

test "the answers match the model where the fronts split their votes" (seed: u64) {
  var rng = random.new(seed)
  owner = Owner { ..draw_owner(edit rng), browsers: 4, percent: 25 }
  sent = draw_hosts(edit rng)
  _ = compare_answers(edit rng, owner, sent, has_rulings: each(false, true))
}

test "the answers match the model where a wildcard's hosts follow their browsers" (seed: u64) {
  var rng = random.new(seed)
  owner = Owner { ..draw_owner(edit rng), percent: pick(edit rng, [25, 40]) }
  sent = draw_followers(edit rng)
  _ = compare_answers(edit rng, owner, sent, has_rulings: each(false, true))
}

test "the answers match the model where the fronts were renamed" (seed: u64) {
  var rng = random.new(seed)
  owner = Owner { ..draw_owner(edit rng), formerly: draw_formerly(edit rng) }
  (drawn, settings) = if each(false, true) {
    (draw_hosts(edit rng), Owner { ..owner, browsers: 4, percent: 25 })
  } else {
    (draw_traffic(edit rng), owner)
  }

  sent = scatter_names(edit rng, drawn)
  _ = compare_answers(edit rng, settings, sent, has_rulings: rng.below(2) == 0)
}

test "the draws reach every verdict, and every kind of entry" {
  set_time_limit(120s)
  lines = List.filled_by(130, seed => compare_with_model(u64(seed), has_rulings: false)).join([])
  verdicts: List<Text> = ["add-on", "few-browsers", "few-fronts", "not-permitted", "needed"]
  entries = wildcards + ["https://cdn.example", "http://a.cdn.example", "data:", "'unsafe-eval'"]
  for verdict in verdicts { expect lines.any(line => line.words().has(verdict)) }
  for entry in entries {
    expect lines.any(line => line.starts_with("script-src") and line.contains(" {entry}"))
  }
}

test "the draws with rulings reach their verdicts, and acceptances that are idle or not" {
  set_time_limit(120s)
  lines = List.filled_by(50, seed => compare_with_model(u64(seed), has_rulings: true)).join([])
  for words in [" rejected reports=", " withheld reports=", " idle", " accepted-by="] {
    expect lines.any(line => line.contains(words))
  }
}

// ## Rules that hold whatever the model says

test "the printed proposal, given to TEST, gets BLOCKED's answer" (seed: u64) {
  var rng = random.new(seed), state = State.new()
  (owner, sent) = (draw_owner(edit rng), draw_traffic(edit rng))
  send(edit state, edit rng, sent)
  if each(false, true) { _ = make_rulings(edit state, edit rng) }

  for scope in all_pages.map(page => "page={page}") + [""] {
    header = ask(state, owner, "PROPOSE {scope}")[0]
    expect ask(state, owner, "TEST {scope} {header}") == ask(state, owner, "BLOCKED {scope}")
  }
}

test "repeats on any day change neither the proposal nor its evidence" (seed: u64) {
  var rng = random.new(seed), state = State.new()
  (owner, sent) = (draw_owner(edit rng), draw_traffic(edit rng))
  send(edit state, edit rng, sent)
  before = (ask(state, owner, "PROPOSE"), ask(state, owner, "EVIDENCE"))

  repeated = sent.filter(_ => rng.below(3) == 0)
  for _ in 0..5 { send(edit state, edit rng, repeated) }
  expect (ask(state, owner, "PROPOSE"), ask(state, owner, "EVIDENCE")) == before
}

test "renamed fronts get the answers of fronts that always had their present names" (seed: u64) {
  var rng = random.new(seed), never_renamed = State.new(), renamed = State.new()
  (owner, sent) = (draw_owner(edit rng), draw_traffic(edit rng))
  scattered = scatter_names(edit rng, sent)
  send(edit never_renamed, edit rng, sent)
  send(edit renamed, edit rng, scattered)

  formerly = all_fronts.flat_map(front => [(front, "old-{front}"), (front, "older-{front}")])
  for query in ["PROPOSE", "EVIDENCE", "PROPOSE page=home"] {
    expect ask(renamed, Owner { ..owner, formerly }, query) == ask(never_renamed, owner, query)
  }
}

test "former names change neither STATUS nor any number in TEST's answer" (seed: u64) {
  var rng = random.new(seed), state = State.new()
  (owner, sent) = (draw_owner(edit rng), draw_traffic(edit rng))
  scattered = scatter_names(edit rng, sent)
  send(edit state, edit rng, scattered)
  renaming_owner = Owner { ..owner, formerly: draw_formerly(edit rng) }
  expect ask(state, renaming_owner, "STATUS") == ask(state, owner, "STATUS")

  policy = draw_policy(edit rng)
  query = "TEST {spell(edit rng, policy)}"
  expect numbers_in(ask(state, renaming_owner, query)) == numbers_in(ask(state, owner, query))
}

fn numbers_in(lines: [Text]) -> List<Text> {
  lines.map(line => line.words().filter(word => word.has('=')).join(" "))
}

// README.md's meaning of `add-on` goes by the source's own reports, whatever is permitted.
test "no permit changes which blocked sources are called add-ons" (seed: u64) {
  var rng = random.new(seed), state = State.new()
  owner = Owner { ..draw_owner(edit rng), percent: pick(edit rng, [25, 40]) }
  sent = if each(false, true) { draw_followers(edit rng) } else { draw_traffic(edit rng) }
  send(edit state, edit rng, sent)

  without_permits = ask(state, Owner { ..owner, permits: [] }, "BLOCKED")
  for line in ask(state, owner, "BLOCKED")[1..] {
    source = "{line.words().list()[..2].join(" ")} "
    plain = without_permits.first_where(it => it.starts_with(source)) else panic("not blocked")
    expect line.contains(" add-on ") == plain.contains(" add-on ")
  }
}

// ## Saved data

test "a saved report of self still counts, and a saved rejection of any word can be withdrawn" {
  var state = State.new()
  report = Report { browser: "z", page: "home", kind: :script, source: :scheme("self") }
  expect state.add(time.Date { year: 2027, month: 3, day: 1 }, "east", report, Retention {})
  state.add_ruling(Ruled {
    kind: "script",
    source: "unsafe-inline",
    page: "*",
    is_accepted: false,
    developer: "dana",
  })

  expect ask(state, plain_owner, "BLOCKED")
    == ["allowed=0 blocked=1", "script self few-browsers reports=1 browsers=1 pages=1"]
  expect ask(state, plain_owner, "SEEN script self") == ["home east=1/1"]
  expect ask(state, plain_owner, "RULINGS") == ["script unsafe-inline * rejected dana 2027-03-01 x"]

  request = protocol.parse_request("WITHDRAW script unsafe-inline", site_of(plain_owner))
  expect request is :change(topic, :withdraw) and state.withdraw(topic)
  expect ask(state, plain_owner, "RULINGS").is_empty()
}

// ## Cost

const plain_owner = Owner { browsers: 2, percent: 10, fronts: 2, permits: [] }

fn State.add_line(edit self, front: Front, line: Str) {
  day = time.Date { year: 2027, month: 3, day: 1 }
  expect @add(day, front, protocol.parse_report(line), Retention {})
}

// Many browsers, which all report the same source.
fn crowd() -> State {
  var state = State.new()
  for browser in 0..20_000 {
    state.add_line("east", "REPORT b{browser} home script inline")
  }

  state
}

// A test measures this limit in steps, so it's the same on any machine.
fn ask_quickly(state: State, owner: Owner, line: Str) -> List<Text> {
  tasks.isolated(limits: tasks.Limits { cpu: :total(500ms) }, () => ask(state, owner, line))
}

test "the longest policy that fits a line is tested quickly" {
  line = "TEST default-src" + " a".repeat(8_000)
  expect ask_quickly(crowd(), plain_owner, line)[0] == "allowed=0 blocked=20000"
}

test "no query costs the rows times the entries of a policy, a proposal or the permits" {
  var state = crowd()
  for host in 0..2_000 {
    for front in Set.of<Front>(["east", "west"]) {
      for browser in ["a{host / 400}", "b{host / 400}"] {
        state.add_line(front, "REPORT {browser} map script https://h{host}")
      }
    }
  }

  permits = List.filled_by<(Text, Text)>(2_000, i => ("script", "https://*.p{i}"))
  owner = Owner { ..plain_owner, permits: permits }
  policy = "script-src " + List.filled_by(2_000, host => "h{host}").join(" ")
  (query, lines) = each(
    ("PROPOSE", 1),
    ("EVIDENCE", 2_000),
    ("BLOCKED", 2),
    ("BLOCKED page=map", 1),
    ("TEST {policy}", 2),
  )
  expect ask_quickly(state, owner, query).size == lines
}

test "no query costs the rows times the former names" {
  formerly = List.filled_by<(Text, Text)>(5_000, i => ("west", "old{i}"))
  expect ask_quickly(crowd(), Owner { ..plain_owner, formerly }, "SEEN script inline")
    == ["home east=20000/20000"]
}

test "no query costs the sources or the page types times the rulings" {
  var state = State.new()
  for number in 0..10_000 {
    state.add_line("east", "REPORT b{number} home script https://s{number}")
  }

  for page in 0..2_000 {
    for front in Set.of<Front>(["east", "west"]) {
      for browser in ["a{page}", "b{page}"] {
        state.add_line(front, "REPORT {browser} p{page} script inline")
      }
    }
  }

  for number in 0..2_000 {
    accepted = Ruled {
      kind: "script",
      source: "https://a{number}",
      page: "*",
      is_accepted: true,
      developer: "dana",
    }

    state.add_ruling(accepted)
    state.add_ruling(Ruled { ..accepted, source: "https://r{number}", is_accepted: false })
  }

  owner = Owner { ..plain_owner, permits: [("script", "'unsafe-inline'")] }
  (query, lines) = each(
    ("PROPOSE", 1),
    ("EVIDENCE", 4_000),
    ("BLOCKED", 10_001),
    ("TEST script-src 'self'", 10_002),
    ("SEEN script inline", 2_000),
    ("RULINGS", 4_000),
  )
  expect ask_quickly(state, owner, query).size == lines
}

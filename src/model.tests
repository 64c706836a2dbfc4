// A slow, plain model of a developer's answers, written from README.md. It works on texts and
// numbers, and calls none of the program's code.

pub const all_fronts: List<Text> = ["east", "north", "west"]
pub const all_pages: List<Text> = ["booking", "home", "map"]
pub const all_kinds: List<Text> = ["script", "font", "image"]
pub const kind_directives: List<Text> = ["script-src", "font-src", "img-src"]

// Each source, and how a policy would name it.
pub const all_sources: List<(Text, Text)> = [
  ("https://a.cdn.example", "https://a.cdn.example"),
  ("https://b.cdn.example", "https://b.cdn.example"),
  ("https://c.cdn.example", "https://c.cdn.example"),
  ("https://x.a.cdn.example", "https://x.a.cdn.example"),
  ("https://y.a.cdn.example", "https://y.a.cdn.example"),
  ("https://a.cdn.example:8443", "https://a.cdn.example:8443"),
  ("http://a.cdn.example", "http://a.cdn.example"),
  ("https://cdn.example", "https://cdn.example"),
  ("https://evilcdn.example", "https://evilcdn.example"),
  ("https://portal.example", "'self'"),
  ("data", "data:"),
  ("inline", "'unsafe-inline'"),
  ("eval", "'unsafe-eval'"),
  ("wasm-eval", "'wasm-unsafe-eval'"),
  ("moz-extension", "moz-extension:"),
]

// The narrowest comes first.
pub const wildcards: List<Text> = [
  "https://*.a.cdn.example",
  "https://*.cdn.example",
  "https://*.example",
]

// Entries that only a developer's policy has, each with all the sources that it allows.
pub const other_entries: List<(Text, Text)> = [
  ("'none'", ""),
  ("blob:", ""),
  ("cdn.example/", "https://cdn.example"),
  ("a.cdn.example:*", "https://a.cdn.example https://a.cdn.example:8443"),
  ("*:8443", "https://a.cdn.example:8443"),
  ("http://*.a.cdn.example:80", "https://x.a.cdn.example https://y.a.cdn.example"),
]

pub data Directive { name: Text, entries: List<Text> }

pub data Sent { front: Text, browser: Int, page: Text, kind: Text, source: Text }

// A ruling. Its source may be a wildcard, and its page `*`.
pub data Ruled { kind: Text, source: Text, page: Text, is_accepted: Bool, developer: Text }

// Each permit is a kind and an entry. Each of `formerly` is a front and a name that it had before.
pub data Owner {
  browsers: Int,
  percent: Int,
  fronts: Int,
  permits: List<(Text, Text)>,
  formerly: List<(Text, Text)> = [],
}

fn name_of(source: Str) -> Text {
  (all_sources.first_where(((known, _)) => known == source) else panic("not a source")).1
}

fn allows(entry: Str, source: Str) -> Bool {
  for (other, allowed) in other_entries {
    if entry == other { return allowed.words().has(source) }
  }

  if entry == "*" { return source.starts_with("http") }
  if entry == "https:" { return source.starts_with("https:") }
  if entry.strip_prefix("https://*") is some(suffix) {
    return source.starts_with("https://") and source.ends_with(suffix)
  }

  entry == name_of(source)
    or (entry == "http://a.cdn.example" and source == "https://a.cdn.example")
    or (entry == "'unsafe-eval'" and source == "wasm-eval")
}

fn is_withheld(kind: Str, entry: Str, rulings: [Ruled]) -> Bool {
  rulings.any(it => not it.is_accepted and it.kind == kind and allows(entry, it.source))
}

// ## One front's vote

fn browsers(sent: [Sent]) -> Set<Int> { Set.of(sent.map(report => report.browser)) }

fn pages_seen(sent: [Sent], browser: Int) -> Int {
  all_pages.count(page => sent.any(report => report.browser == browser and report.page == page))
}

fn on(page: Str, sent: [Sent]) -> List<Sent> { sent.filter(report => report.page == page) }

fn reports_of(kind: Str, source: Str, sent: [Sent]) -> List<Sent> {
  sent.filter(report => report.kind == kind and report.source == source)
}

fn Owner.is_many(self, some_of: [Sent], whole: [Sent]) -> Bool {
  browsers(some_of).size * 100 >= browsers(whole).size * @percent
}

fn Owner.is_add_on(self, sightings: [Sent], own: [Sent]) -> Bool {
  travelers = browsers(sightings).filter(browser => pages_seen(own, browser) > 1)
  followed = travelers.count(browser => pages_seen(sightings, browser) == pages_seen(own, browser))
  rare_on = all_pages.filter(page => not @is_many(on(page, sightings), on(page, own)))
  strays = sightings.filter(report => rare_on.has(report.page))
  counted = sightings.filter(report => {
    is_alone = browsers(on(report.page, sightings)).size == 1
    browsers(strays).size * 4 >= browsers(sightings).size or not (strays.has(report) or is_alone)
  })

  followed * 2 > travelers.size
    and not @is_many(sightings, own.filter(report => not on(report.page, counted).is_empty()))
}

fn Owner.is_needed(self, sightings: [Sent], own: [Sent], page: Str) -> Bool {
  here = on(page, sightings)
  browsers(here).size >= @browsers
    and @is_many(here, on(page, own))
    and not @is_add_on(sightings, own)
}

fn Owner.has_permit(self, kind: Str, entry: Str) -> Bool {
  @permits.any(permit => permit.0 == kind and permit.1 == entry)
}

fn Owner.lets_in(self, kind: Str, entry: Str) -> Bool {
  (entry.starts_with("https://") and not entry.has('*')) or @has_permit(kind, entry)
}

fn Owner.wildcard_for(self, kind: Str, source: Str) -> Text? {
  if name_of(source) == "'self'" { return none }
  wildcards.first_where(wildcard => @has_permit(kind, wildcard) and allows(wildcard, source))
}

fn Owner.serves(self, own: [Sent], kind: Str, wildcard: Str, page: Str) -> Bool {
  here = on(page, own)
  spread = all_sources
    .filter(((host, _)) => @wildcard_for(kind, host) == wildcard)
    .map(((host, _)) => reports_of(kind, host, here))
    .filter(reports => browsers(reports).size * 2 < browsers(here).size)
  browsers(spread.join([])).size * 2 >= browsers(here).size
}

fn Owner.is_left_out(self, own: [Sent], kind: Str, host: Str, wildcard: Str) -> Bool {
  reports = reports_of(kind, host, own)
  if not @is_add_on(reports, own) { return false }
  unserved = all_pages.filter(page => not @serves(own, kind, wildcard, page))
  browsers(reports.filter(report => unserved.has(report.page))).size * 2 > browsers(reports).size
}

fn Owner.sightings(self, own: [Sent], kind: Str, entry: Str) -> List<Sent> {
  own.filter(report => {
    if report.kind != kind { return false }
    if @wildcard_for(kind, report.source) != entry { return name_of(report.source) == entry }
    not @is_needed(reports_of(kind, report.source, own), own, report.page)
      and not @is_left_out(own, kind, report.source, entry)
  })
}

// A front's own reports are those that were saved under its present name or a former one.
fn Owner.sent_by(self, front: Text, sent: [Sent]) -> List<Sent> {
  sent.filter(report => report.front == front or @formerly.has((front, report.front)))
}

// The configured fronts, and the removed ones that aren't listed.
fn Owner.senders(self, sent: [Sent]) -> List<Text> {
  unlisted = sent.filter(report => not @formerly.any(((_, name)) => name == report.front))
  Set.of(all_fronts + unlisted.map(report => report.front)).keys().sorted()
}

fn Owner.vouchers(self, sent: [Sent], kind: Str, entry: Str, page: Str) -> List<Text> {
  all_fronts.filter(front => {
    own = @sent_by(front, sent)
    @is_needed(@sightings(own, kind, entry), own, page)
  })
}

// The fronts whose backing counts.
fn Owner.backers(
  self,
  sent: [Sent],
  rulings: [Ruled],
  kind: Str,
  host: Str,
  page: Str,
) -> List<Text> {
  reports = on(page, reports_of(kind, host, sent))
  if reports.is_empty() { return [] }
  wildcard = @wildcard_for(kind, host) else return []
  for_wildcard = @vouchers(sent, kind, wildcard, page)
  if for_wildcard.size >= @fronts and not is_withheld(kind, wildcard, rulings) { return [] }
  has_voucher = not @vouchers(sent, kind, host, page).is_empty()
  for_neighbours = all_sources
    .filter(
      ((other, _)) => has_voucher and other != host and @wildcard_for(kind, other) == wildcard
    )
    .flat_map(((other, _)) => @vouchers(sent, kind, other, page))
  (for_wildcard + for_neighbours).filter(front => browsers(@sent_by(front, reports)).size >= 2)
}

// ## The answers

// `votes` has each front that vouches or backs, written as in EVIDENCE.
data Tally { kind: Text, entry: Text, page: Text, vouchers: Int, votes: List<Text> }

fn Owner.tally(self, sent: [Sent], rulings: [Ruled], kind: Str, entry: Str, page: Str) -> Tally {
  vouchers = @vouchers(sent, kind, entry, page)
  backers = @backers(sent, rulings, kind, entry, page)
  votes = all_fronts.filter_map(front => {
    if not vouchers.has(front) and not backers.has(front) { return none }
    own = @sent_by(front, sent)
    sightings = @sightings(own, kind, entry)
    "{front}={browsers(on(page, sightings)).size}/{browsers(on(page, own)).size}"
  })

  Tally { kind, entry, page, vouchers: vouchers.size, votes }
}

// What's known about some of the page types.
pub type Model {
  sent: List<Sent>,
  rulings: List<Ruled>,
  owner: Owner,
  pages: List<Text>,
  tallies: List<Tally>,
}

pub fn Model.new(
  take sent: List<Sent>,
  take rulings: List<Ruled>,
  take owner: Owner,
  take pages: List<Text>,
) -> Model {
  entries = all_sources.map(((_, name)) => name) + wildcards
  var tallies = List<Tally>()
  for kind in all_kinds {
    for entry in entries.sorted() {
      for page in pages { tallies.push(owner.tally(sent, rulings, kind, entry, page)) }
    }
  }

  Model { sent, rulings, owner, pages, tallies }
}

fn Model.may_have(self, kind: Str, entry: Str) -> Bool {
  @owner.lets_in(kind, entry) and not is_withheld(kind, entry, @rulings)
}

fn Model.elected(self) -> List<Tally> {
  @tallies.filter(it => it.votes.size >= @owner.fronts and @may_have(it.kind, it.entry))
}

fn Ruled.entry(self) -> Text {
  if @source.has('*') { @source } else { name_of(@source) }
}

fn Model.is_idle(self, ruled: Ruled) -> Bool {
  ruled.is_accepted and not @may_have(ruled.kind, ruled.entry())
}

fn Model.acceptances(self) -> List<Ruled> {
  @rulings.filter(
    it => it.is_accepted and not @is_idle(it) and (it.page == "*" or @pages.has(it.page))
  )
}

fn Model.proposed_lists(self) -> Map<Text, List<Text>> {
  Map.of(all_kinds, kind => {
    earned = @elected().filter(it => it.kind == kind).map(it => it.entry)
    accepted = @acceptances().filter(it => it.kind == kind).map(it => it.entry())
    var list: List<Text> = ["'self'"]
    for entry in (earned + accepted).sorted() { list.push_unique(entry) }

    (kind, list)
  })
}

pub fn Model.propose(self) -> List<Text> {
  [script, font, image] = @proposed_lists().map((_, list) => list.join(" ")) else panic("3 kinds")
  ["script-src {script}; font-src {font}; img-src {image}"]
}

pub fn Model.evidence(self) -> List<Text> {
  earned = @elected().map(it => "{it.kind} {it.entry} {it.page} {it.votes.join(" ")}")
  accepted = @acceptances().map(it => "{it.kind} {it.entry()} {it.page} accepted-by={it.developer}")
  (earned + accepted).sorted()
}

// Every ruling was made on one day, with the note `x`.
pub fn Model.listed_rulings(self) -> List<Text> {
  lines = @rulings.map(it => {
    decision = if it.is_accepted { "accepted" } else { "rejected" }
    idle = if @is_idle(it) { " idle" } else { "" }
    "{it.kind} {it.source} {it.page} {decision} {it.developer} 2027-03-01 x{idle}"
  })

  lines.sorted()
}

pub fn Model.seen(self, kind: Str, source: Str) -> List<Text> {
  @pages.filter_map(page => {
    shares = @owner.senders(@sent).filter_map(front => {
      here = on(page, @owner.sent_by(front, @sent))
      count = browsers(reports_of(kind, source, here)).size
      if count == 0 { none } else { "{front}={count}/{browsers(here).size}" }
    })

    if shares.is_empty() { none } else { "{page} {shares.join(" ")}" }
  })
}

pub fn Model.blocked(self) -> List<Text> { @blocked_by(@proposed_lists()) }

pub fn Model.tested(self, policy: [Directive]) -> List<Text> {
  var lists = Map<Text, List<Text>>()
  for i, kind in all_kinds {
    applicable = policy.filter(directive => directive.name == kind_directives[i])
      + policy.filter(directive => directive.name == "default-src")
    if applicable.first() is some(directive) { lists[kind] = directive.entries }
  }

  @blocked_by(lists)
}

fn is_allowed(lists: Map<Text, List<Text>>, kind: Str, source: Str) -> Bool {
  not lists.has(kind) or lists[kind].any(entry => allows(entry, source))
}

fn Model.blocked_by(self, lists: Map<Text, List<Text>>) -> List<Text> {
  in_scope = @sent.filter(one => @pages.has(one.page))
  blocked = in_scope.filter(one => not is_allowed(lists, one.kind, one.source))

  acceptances = @rulings.filter(it => it.is_accepted)
  unrejected = if acceptances == @rulings {
    @proposed_lists()
  } else {
    Model(@sent, acceptances, @owner, @pages).proposed_lists()
  }

  // The most browsers come first. Ties go by kind, and then by source.
  var lines: List<Text> = ["allowed={in_scope.size - blocked.size} blocked={blocked.size}"]
  for count in reverse 1..=browsers(blocked).size {
    for kind in all_kinds {
      for (source, _) in all_sources.sorted() {
        reports = reports_of(kind, source, blocked)
        if browsers(reports).size != count { continue }
        pages = all_pages.count(page => not on(page, reports).is_empty())
        numbers = "reports={reports.size} browsers={count} pages={pages}"
        lines.push("{kind} {source} {@verdict(kind, source, unrejected)} {numbers}")
      }
    }
  }

  lines
}

fn Model.verdict(self, kind: Str, source: Str, unrejected: Map<Text, List<Text>>) -> Text {
  if is_allowed(@proposed_lists(), kind, source) { return "needed" }
  if @rulings.any(it => not it.is_accepted and it.kind == kind and it.source == source) {
    return "rejected"
  }

  if is_allowed(unrejected, kind, source) { return "withheld" }
  if source == "moz-extension" { return "add-on" }
  votes = @votes_for(kind, name_of(source))
  if votes.any(count => count >= @owner.fronts) { return "not-permitted" }
  if votes.any(count => count > 0) { return "few-fronts" }

  is_add_on = @owner.senders(@sent)
    .map(front => @owner.sent_by(front, @sent))
    .any(own => @owner.is_add_on(reports_of(kind, source, own), own))
  if is_add_on { return "add-on" }

  wildcard = @owner.wildcard_for(kind, source) else return "few-browsers"
  if @votes_for(kind, wildcard).any(count => count > 0) { "few-fronts" } else { "few-browsers" }
}

// How many fronts vouch for the entry, on each page type.
fn Model.votes_for(self, kind: Str, entry: Str) -> List<Int> {
  @tallies.filter(it => it.kind == kind and it.entry == entry).map(it => it.vouchers)
}

// Parses the lines that follow a sign-in.
import ./permits { Permit }
import ./policies { Policy }
import ./reports { Browser, Page, Refusal, Report }
import ./rulings { Change, Note, Subject, Topic }
import ./site { Site }
import ./sources { Kind, Source }

// What a developer can ask. With no page, a query is about the whole site.
pub type Query =
  | status
  | propose(Page?)
  | evidence(Page?)
  | blocked(Page?)
  | test(Page?, Policy)
  | seen(Page?, Kind, Source)
  | rulings

// A line from a developer.
pub type Request = query(Query) | change(Topic, Change)

// Why a request failed. The client gets "ERR" and the case's name.
pub table RequestError | closes_connection: Bool {
  denied               | true   // The first line isn't a sign-in with a valid token.
  busy                 | true   // The server can't take this client now.
  down                 | true   // A report, the count of its refusal or a ruling couldn't be saved.
  long                 | true   // The line is too long.
  unknown              | true   // This client has no such command, and may speak another protocol.
  args                 | false  // The command has the wrong number of arguments.
  browser              | false  // The browser tag is malformed.
  page                 | false  // The page type is malformed.
  kind                 | false  // The kind isn't script, font or image.
  source               | false  // The source is malformed, or isn't one that this command takes.
  note                 | false  // A ruling's note is malformed.
  permit               | false  // Accepting this would take a permit that the owner hasn't given.
  ruling               | false  // There's no such ruling to withdraw.
  quota                | false  // The front or the browser has used up its rows for today.
}

pub fn RequestError.reply(self) -> Text { "ERR {@name}\n" }

// What a front's failed line is counted as, if anything.
pub fn RequestError.refusal(self) -> Refusal? {
  match self {
    :quota => :over_quota
    :args | :browser | :page | :kind | :source => :malformed
    :denied | :busy | :down | :long | :unknown | :note | :permit | :ruling => none
  }
}

pub fn parse_report(line: Str) -> Report {
  match line.words().list()[..] {
    ["REPORT", browser, page, kind, source] => Report {
      browser: Browser.of(browser) else fail RequestError.browser,
      page: Page.of(page) else fail RequestError.page,
      kind: Kind.from_name(kind) else fail RequestError.kind,
      source: parse_reported(source) else fail RequestError.source,
    }
    ["REPORT", ..] => fail RequestError.args
    else => fail RequestError.unknown
  }
}

// Older browsers send the word `self`, which doesn't say what was blocked. The store may still hold
// such reports, so `sources.parse` has to read it.
fn parse_reported(text: Str) -> Source? {
  source = try sources.parse(text)
  if source == :scheme("self") { none } else { source }
}

pub fn parse_request(line: Str, site: Site) -> Request {
  claim if succeeds and result is :query(query) { identical(query, parse_query(line)) }

  // A rejection is taken only for a source that some entry of a proposal could let load.
  claim if succeeds and result is :change(topic, :decide(:rejected, _)) {
    topic.subject is :source(source) and any entry: Permit { entry.allows(source, site.origin) }
  }

  words = line.words().list()
  match words[..] {
    ["ACCEPT", ..] => parse_acceptance(words[1..], site)
    ["REJECT", ..] => parse_rejection(words[1..], site)
    ["WITHDRAW", ..] => :change(split_topic(words[1..], 0).0, :withdraw)
    else => :query(parse_query(line))
  }
}

fn parse_acceptance(words: [Str], site: Site) -> Request {
  (topic, rest) = split_topic(words, 1)
  if is_own(topic.subject, site) { fail RequestError.source }
  note = Note.of(rest[0]) else fail RequestError.note
  if not site.permits.let_in(topic.kind, topic.subject.pattern()) { fail RequestError.permit }
  :change(topic, :decide(:accepted, note))
}

// A rejection is of one source, for the whole site. Any word reads as a scheme, so one that no
// proposal could name is refused as a likely slip.
fn parse_rejection(words: [Str], site: Site) -> Request {
  if names_page(words) { fail RequestError.args }
  (topic, rest) = split_topic(words, 1)
  if topic.subject is :wildcard(_) or is_own(topic.subject, site) { fail RequestError.source }
  if Permit.of(topic.subject.pattern()) is none { fail RequestError.source }
  :change(topic, :decide(:rejected, Note.of(rest[0]) else fail RequestError.note))
}

fn is_own(subject: Subject, site: Site) -> Bool { subject == :source(:origin(site.origin)) }

// Reads `[page=NAME] kind source`, and returns the `count` words after it.
fn split_topic(words: [Str], count: Size) -> (Topic, [Str]) {
  (page, kind, rest) = split_page_and_kind(words, 1 + count)
  subject = rulings.parse_subject(rest[0]) else fail RequestError.source
  (Topic { kind, subject, page }, rest[1..])
}

pub fn parse_query(line: Str) -> Query {
  // TEST is about the page type and the policy that its line gives.
  spec given = line.bytes.word_list()
  claim if succeeds {
    given.size > 0 and (result is :test(_, _)) == (given[0] == "TEST")
  }

  claim if succeeds and result is :test(page, policy) {
    given.size >= 2 and given[0] == "TEST" and match page {
      none => not given[1].starts_with("page=") and policy.is_meant_by(given[1..].join(" "))
      some(name) => given[1] == "page={name}" and policy.is_meant_by(given[2..].join(" "))
    }
  }

  words = line.words().list()
  command = words.first() else fail RequestError.unknown
  match command {
    "STATUS" => if words.size == 1 { :status } else { fail RequestError.args }
    "RULINGS" => if words.size == 1 { :rulings } else { fail RequestError.args }
    "PROPOSE" => :propose(only_page(words[1..]))
    "EVIDENCE" => :evidence(only_page(words[1..]))
    "BLOCKED" => :blocked(only_page(words[1..]))
    "TEST" => {
      (page, policy) = split_page(words[1..])
      if policy.is_empty() { fail RequestError.args }
      :test(page, policies.parse(policy.join(" ")))
    }
    "SEEN" => {
      (page, kind, rest) = split_page_and_kind(words[1..], 1)
      :seen(page, kind, sources.parse(rest[0]) else fail RequestError.source)
    }
    else => fail RequestError.unknown
  }
}

fn only_page(words: [Str]) -> Page? {
  (page, rest) = split_page(words)
  if not rest.is_empty() { fail RequestError.args }
  page
}

// Reads `[page=NAME] kind`, and returns the words after it, of which there have to be `count`. A
// wrong number of words is reported before a malformed one.
fn split_page_and_kind(words: [Str], count: Size) -> (Page?, Kind, [Str]) {
  if words.size - Int(names_page(words)) != 1 + count { fail RequestError.args }
  (page, rest) = split_page(words)
  (page, Kind.from_name(rest[0]) else fail RequestError.kind, rest[1..])
}

fn names_page(words: [Str]) -> Bool { words.first() is some(word) and word.starts_with("page=") }

// Takes an optional `page=NAME` off the front of a query's arguments.
fn split_page(words: [Str]) -> (Page?, [Str]) {
  name = words.first()?.strip_prefix("page=") else return (none, words)
  (Page.of(name) else fail RequestError.page, words[1..])
}

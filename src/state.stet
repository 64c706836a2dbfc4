// The retained reports, how many others were refused, and the developers' rulings.
part lemmas/state

import time
import server/saved_state
import server/store
import ./reports { Browser, Front, Page, Refusal, Report, Retained }
import ./rulings { Decision, Note, Ruling, Topic }
import ./site { Retention }
import ./sources { Kind }
import ./counting

const rows_per_removal = 5_000

// The day (in UTC), the front, the browser, the page type, the kind's name and the source.
type Key = (time.Date, Front, Browser, Page, Text, Text)

// A day's identical reports share one row, so repeating a report takes no more room.
data Repeats { count: Int } where count >= 1

// How many reports were refused, including repeats.
pub data Refused { over_quota: Int = 0, malformed: Int = 0 }

// The kind's name, the source or the wildcard, and the page type or `*`.
type TopicKey = (Text, Text, Text)

data Decided { decision: Decision, developer: Text, day: time.Date, note: Note }

pub type State {
  reports: store.Table<Key, Repeats> = store.Table(),
  refusals: store.Table<(time.Date, Front), Refused> = store.Table(),
  decisions: store.Table<TopicKey, Decided> = store.Table(),
}

pub State is store.Tables

pub const database = saved_state.Database<State>.new()

pub fn State.new() -> State { State {} }

pub State is saved_state.Stored {
  fn rules(_before: State, _after: State, edit _tx: saved_state.Tx) {}
}

// Returns false if the report needs a new row, and its front or its browser has used up today's.
pub fn State.add(
  edit self,
  today: time.Date,
  front: Front,
  report: Report,
  retention: Retention,
) -> Bool {
  // Whatever is sent, no report that's already kept is lost.
  claim every kept: Key {
    count_of(@reports.row(kept)) >= count_of((old @reports).row(kept))
  }

  // An accepted report is counted once, in its own row, and a refused one changes nothing.
  spec own = (today, front, report.browser, report.page, report.kind.name, "{report.source}")
  claim every other: Key {
    count_of(@reports.row(other))
      == count_of((old @reports).row(other)) + Int(result and other == own)
  }

  // Only what its own front has sent that day can get a report refused.
  claim result
    == ((old @reports).row(own) is not none
      or ((old @reports).count_in(:under((today, front))) < retention.rows_per_front
        and (old @reports).count_in(:under((today, front, report.browser)))
          < retention.rows_per_browser))

  claim identical(@refusals, old @refusals) and identical(@decisions, old @decisions)

  key: Key = (today, front, report.browser, report.page, report.kind.name, "{report.source}")
  if @reports.update(key, repeats => { repeats.count += 1 }) { return true }
  if @reports.count_under((today, front)) >= retention.rows_per_front
      or @reports.count_under((today, front, report.browser)) >= retention.rows_per_browser {
    return false
  }

  @reports.insert(key, Repeats { count: 1 })
  true
}

spec fn count_of(row: Repeats?) -> Int { row?.count else 0 }

pub fn State.count_refusal(edit self, today: time.Date, front: Front, refusal: Refusal) {
  // A refusal is counted once, for its own day and front, and has no effect on reports or quotas.
  claim every day: time.Date, sender: Front, why: Refusal {
    @refusals_at(day, sender, why)
      == (old self).refusals_at(day, sender, why)
        + Int(day == today and sender == front and why == refusal)
  }

  claim identical(@reports, old @reports) and identical(@decisions, old @decisions)

  var refused = @refusals.get((today, front)) else Refused {}
  match refusal {
    :over_quota => refused.over_quota += 1
    :malformed => refused.malformed += 1
  }

  @refusals.put((today, front), refused)
}

// The totals for all retained days and fronts.
pub fn State.refused(self) -> Refused {
  claim result.over_quota == @all_refusals(:over_quota)
  claim result.malformed == @all_refusals(:malformed)

  rows = @refusals.all().to_list()
  Refused {
    over_quota: rows.sum(((_, refused)) => refused.over_quota),
    malformed: rows.sum(((_, refused)) => refused.malformed),
  }
}

pub fn State.retained(self) -> List<Retained> {
  claim @is_listed_by(result)

  var rows = List<Retained>()
  spec var taken = List<(Key, Repeats)>()
  for row in @reports.all() {
    invariant @is_split(taken, _rest.rows_left()) and are_read_from(rows, taken)

    (key, repeats) = (row.key(), row.value())
    spec taken = taken + [(key, repeats)]
    rows.push(read_row(key, repeats))
  }

  proof counting.same_items(taken, @reports.entries())
  rows
}

fn read_row(take key: Key, repeats: Repeats) -> Retained {
  claim is_read_from(result, (old key, repeats))

  (_, front, browser, page, kind, source) = take key
  report = Report {
    browser,
    page,
    kind: Kind.from_name(kind) else panic("a stored kind is a Kind's name"),
    source: sources.parse(source) else panic("a stored source reads back"),
  }

  Retained { front, report, count: repeats.count }
}

// The earliest day whose reports are still retained.
fn first_day(today: time.Date, retention: Retention) -> time.Date {
  claim every day: time.Date {
    (day < result) == (time.epoch_day(day) + retention.days <= time.epoch_day(today))
  }

  // A retention that reaches back past the start of the calendar keeps everything.
  today.plus_days(1 - retention.days) else time.Date { year: 0, month: 1, day: 1 }
}

pub fn State.has_expired(self, today: time.Date, retention: Retention) -> Bool {
  cutoff = first_day(today, retention)
  @reports.all().before(cutoff).limit(1).count() > 0
    or @refusals.all().before(cutoff).limit(1).count() > 0
}

pub fn State.remove_expired_batch(edit self, today: time.Date, retention: Retention) {
  claim identical(@decisions, old @decisions)

  cutoff = first_day(today, retention)
  _ = @reports.remove_range(:before(cutoff), rows_per_removal)
  _ = @refusals.remove_range(:before(cutoff), rows_per_removal)
}

// What one front server sent on one day.
pub data Usage {
  day: time.Date,
  front: Front,
  reports: Int = 0,
  rows: Int = 0,
  refused: Refused = Refused {},
}

// In order of day, and then of front.
pub fn State.usage(self) -> List<Usage> {
  var usages = Map<(time.Date, Front), Usage>()
  for row in @reports.all() {
    (day, front, _, _, _, _) = row.key()
    edit usage = usages.get_or_insert((day, front), Usage { day, front })
    usage.reports += row.value().count
    usage.rows += 1
  }

  for ((day, front), refused) in @refusals.all().to_list() {
    usages.get_or_insert((day, front), Usage { day, front }).refused = refused
  }

  usages.values().sorted_by(usage => (usage.day, usage.front[..]))
}

// ## Rulings

// Replaces any ruling on the same topic.
pub fn State.decide(edit self, ruling: Ruling) {
  claim @differs_only_on(ruling.topic, old self)
  claim @decisions.row(key_of(ruling.topic)) is some(row) and row.decision == ruling.decision

  Ruling { topic, decision, developer, day, note } = ruling
  @decisions.put(key_of(topic), Decided { decision, developer, day, note })
}

// Returns false if the topic had no ruling.
pub fn State.withdraw(edit self, topic: Topic) -> Bool {
  claim @differs_only_on(topic, old self) and @decisions.row(key_of(topic)) is none
  claim result == ((old @decisions).row(key_of(topic)) is not none)

  key = key_of(topic)
  if not @decisions.has(key) { return false }
  @decisions.remove(key)
  true
}

pub fn State.rulings(self) -> List<Ruling> {
  @decisions.all().to_list().map(((key, decided)) => {
    Decided { decision, developer, day, note } = decided
    Ruling { topic: read_topic(key), decision, developer, day, note }
  })
}

fn key_of(topic: Topic) -> TopicKey { (topic.kind.name, "{topic.subject}", topic.page_word()) }

fn read_topic(key: TopicKey) -> Topic {
  (kind, subject, page) = key
  Topic {
    kind: Kind.from_name(kind) else panic("a stored kind is a Kind's name"),
    subject: rulings.parse_subject(subject) else panic("a stored subject reads back"),
    page: if page == "*" { none } else { Page.of(page) else panic("a stored page is a label") },
  }
}

// ## What the rows mean

// No report, no count of refusals and no other topic's row has changed.
spec fn State.differs_only_on(self, topic: Topic, earlier: State) -> Bool {
  identical(self, State { ..earlier, decisions: @decisions }) and every key: TopicKey {
    key == key_of(topic) or @decisions.row(key) == earlier.decisions.row(key)
  }
}

spec fn report_in(key: Key) -> Report? {
  opaque
  (_, _, browser, page, kind, source) = key
  Report { browser, page, kind: try Kind.from_name(kind), source: try sources.parse(source) }
}

// How many of the stored reports pass a test, including repeats.
pub spec fn State.count_where(self, test: fn(Report) -> Bool) -> Int {
  total(@reports.entries(), test)
}

spec fn total(entries: [(Key, Repeats)], test: fn(Report) -> Bool) -> Int {
  entries.sum(((key, repeats)) => if report_in(key) is some(report) and test(report) {
    repeats.count
  } else {
    0
  })
}

pub spec fn State.refusals_at(self, day: time.Date, front: Front, why: Refusal) -> Int {
  @refusals.row((day, front))?.count(why) else 0
}

pub spec fn State.all_refusals(self, why: Refusal) -> Int {
  @refusals.entries().sum(((_, refused)) => refused.count(why))
}

spec fn Refused.count(self, why: Refusal) -> Int {
  match why {
    :over_quota => @over_quota
    :malformed => @malformed
  }
}

// The list has each stored row once, and nothing else.
pub spec fn State.is_listed_by(self, rows: [Retained]) -> Bool {
  any order: List<(Key, Repeats)> {
    is_permutation(order, @reports.entries()) and are_read_from(rows, order)
  }
}

spec fn are_read_from(rows: [Retained], entries: [(Key, Repeats)]) -> Bool {
  rows.size == entries.size and every i, row in rows { is_read_from(row, entries[i]) }
}

spec fn is_read_from(row: Retained, entry: (Key, Repeats)) -> Bool {
  opaque
  (key, repeats) = entry
  row.front == key.1 and report_in(key) == row.report and row.count == repeats.count
}

// Answers a developer's queries. Every answer is "OK n" and then n lines.
part lemmas/queries

import ./policies { Entry, Policy }
import ./proposals { Proposal, Votes }
import ./protocol { Query }
import ./renaming
import ./reports { Front, Page, Report, Retained }
import ./rulings { Ruling, withheld_entries }
import ./sightings
import ./site { Site }
import ./sources { Kind, Source }
import ./state { Refused, State }
import ./trial
import ./verdicts { Findings }

pub fn run(state: State, query: Query, fronts: Set<Front>, site: Site) -> Text {
  lines = answer(state, query, fronts, site)
  var reply = "OK {lines.size}\n"
  for line in lines { reply.add("{line}\n") }
  reply
}

fn answer(state: State, query: Query, fronts: Set<Front>, site: Site) -> List<Text> {
  // **Exact counts.** TEST begins with the totals of the stored reports, for its policy and its
  // page type, and BLOCKED with those for the proposal. Both add the whole site's refusals.
  claim if query is :test(page, policy) {
    result.size > 0 and result[0] == totals(state, policy, page, site)
  }

  claim if query is :blocked(page) and read_proposal(state, page, fronts, site) returns proposal {
    result.size > 0 and result[0] == totals(state, proposal.policy, page, site)
  }

  match query {
    :status => status(state)
    :propose(page) => ["{read_proposal(state, page, fronts, site).policy}"]
    :evidence(page) => evidence(state, page, fronts, site)
    :blocked(page) => test_proposal(state, page, fronts, site)
    :test(page, policy) => test_policy(state, policy, page, fronts, site)
    :seen(page, kind, source) => seen(state, page, kind, source, fronts, site)
    :rulings => list_rulings(state, site)
  }
}

// The retained reports, each under its front's present name. Only STATUS goes by the saved one.
fn read_reports(state: State, fronts: Set<Front>, site: Site) -> List<Retained> {
  claim are_reports_of(result, state, fronts, site)

  renaming.apply(state.retained(), site.formerly, fronts)
}

fn read_proposal(state: State, page: Page?, fronts: Set<Front>, site: Site) -> Proposal {
  proposals.propose(read_reports(state, fronts, site), state.rulings(), page, fronts, site)
}

fn status(state: State) -> List<Text> {
  state.usage().map(usage => {
    kept = "reports={usage.reports} rows={usage.rows}"
    "{usage.day} {usage.front} {kept}{refusal_words(usage.refused)}"
  })
}

fn refusal_words(refused: Refused) -> Text {
  claim result == ending(refused.over_quota, refused.malformed)

  var words = ""
  if refused.over_quota != 0 { words.add(" over-quota={refused.over_quota}") }
  if refused.malformed != 0 { words.add(" malformed={refused.malformed}") }
  words
}

fn evidence(state: State, page: Page?, fronts: Set<Front>, site: Site) -> List<Text> {
  proposal = read_proposal(state, page, fronts, site)
  var lines = List<Text>()
  for need, votes in proposals.winners(proposal.tally, site) {
    if not reports.is_in_scope(need.page, page) or proposal.withheld.has(need.entry()) { continue }
    lines.push("{need.kind.name} {need.pattern} {need.page} {shares(votes)}")
  }

  for ruling in state.rulings() {
    if not ruling.accepts_for(page) or ruling.is_idle(proposal.withheld, site) { continue }
    Entry { kind, pattern } = ruling.entry()
    lines.push("{kind.name} {pattern} {ruling.topic.page_word()} accepted-by={author(ruling)}")
  }

  lines.sorted()
}

fn seen(
  state: State,
  scope: Page?,
  kind: Kind,
  source: Source,
  fronts: Set<Front>,
  site: Site,
) -> List<Text> {
  var retained = read_reports(state, fronts, site)
  retained.retain(row => reports.is_in_scope(row.report.page, scope))
  sightings.by_page(retained, kind, source)
    .map((page, seen_by) => "{page} {shares(seen_by)}")
    .sorted()
}

// Each front's browsers, out of all that it saw.
fn shares(fronts: Votes) -> Text {
  fronts.map((front, support) => "{front}={support.browsers}/{support.out_of}").sorted().join(" ")
}

fn list_rulings(state: State, site: Site) -> List<Text> {
  rulings = state.rulings()
  withheld = withheld_entries(rulings, site)
  lines = rulings.map(ruling => {
    topic = "{ruling.topic.kind.name} {ruling.topic.subject} {ruling.topic.page_word()}"
    idle = if ruling.is_idle(withheld, site) { " idle" } else { "" }
    "{topic} {ruling.decision.name} {author(ruling)} {ruling.day} {ruling.note}{idle}"
  })

  lines.sorted()
}

// A name in DEVELOPER_TOKENS may have spaces, but has to be one word in a line.
fn author(ruling: Ruling) -> Text { ruling.developer.words().list().join("%20") }

fn test_proposal(state: State, page: Page?, fronts: Set<Front>, site: Site) -> List<Text> {
  claim result.size > 0
  claim if read_proposal(state, page, fronts, site) returns proposal {
    result[0] == totals(state, proposal.policy, page, site)
  }

  retained = read_reports(state, fronts, site)
  findings = Findings.of(retained, state.rulings(), page, fronts, site)
  trial_lines(state, findings.policy, retained, findings, page, proof_only(fronts), site)
}

fn test_policy(
  state: State,
  policy: Policy,
  page: Page?,
  fronts: Set<Front>,
  site: Site,
) -> List<Text> {
  claim result.size > 0 and result[0] == totals(state, policy, page, site)

  retained = read_reports(state, fronts, site)
  findings = Findings.of(retained, state.rulings(), page, fronts, site)
  trial_lines(state, policy, retained, findings, page, proof_only(fronts), site)
}

// The policy's totals, and then each source that it blocks.
fn trial_lines(
  state: State,
  policy: Policy,
  take retained: List<Retained>,
  findings: Findings,
  page: Page?,
  fronts: ProofOnly<Set<Front>>,
  site: Site,
) -> List<Text> {
  proved require are_reports_of(retained, state, fronts, site)
  claim result.size > 0 and result[0] == totals(state, policy, page, site)

  spec all = retained
  retained.retain(row => reports.is_in_scope(row.report.page, page))

  blocked_sources = trial.blocked_sources(policy, retained, site.origin)
  blocked_count = blocked_sources.sum(source => source.reports)
  allowed_count = retained.sum(row => row.count) - blocked_count
  proof count_by_list(all, state, fronts, site, it => is_counted(it, page, policy, true, site))
  proof count_by_list(all, state, fronts, site, it => is_counted(it, page, policy, false, site))
  prove allowed_count
    == all.sum(row => if is_counted(row.report, page, policy, true, site) { row.count } else { 0 })
  prove blocked_count
    == all.sum(row => if is_counted(row.report, page, policy, false, site) { row.count } else { 0 })
  refusals = refusal_words(state.refused())
  var lines: List<Text> = ["allowed={allowed_count} blocked={blocked_count}{refusals}"]
  for blocked in blocked_sources {
    invariant lines.size > 0 and lines[0] == totals(state, policy, page, site)

    verdict = findings.verdict(blocked.kind, blocked.source, site)
    numbers = "reports={blocked.reports} browsers={blocked.browsers} pages={blocked.pages}"
    lines.push("{blocked.kind.name} {blocked.source} {verdict.word} {numbers}")
  }

  lines
}

// ## What the totals mean

spec fn totals(state: State, policy: Policy, page: Page?, site: Site) -> [u8] {
  allowed = state.count_where(it => is_counted(it, page, policy, true, site))
  blocked = state.count_where(it => is_counted(it, page, policy, false, site))
  "allowed="
    + signed_decimal(allowed)
    + " blocked="
    + signed_decimal(blocked)
    + ending(state.all_refusals(:over_quota), state.all_refusals(:malformed))
}

spec fn ending(over_quota: Int, malformed: Int) -> [u8] {
  opaque
  unless_zero(" over-quota=", over_quota) + unless_zero(" malformed=", malformed)
}

spec fn unless_zero(label: [u8], count: Int) -> [u8] {
  if count == 0 { "" } else { label + signed_decimal(count) }
}

spec fn is_counted(
  report: Report,
  page: Page?,
  policy: Policy,
  as_allowed: Bool,
  site: Site,
) -> Bool {
  (page is none or page == report.page)
    and policy.allows(report.kind, report.source, site.origin) == as_allowed
}

// Answers a developer's queries. Every answer is "OK n" and then n lines.
import ./policies { Policy }
import ./proposals { Votes }
import ./protocol { Query }
import ./reports { Front, Page, Retained }
import ./site { Site }
import ./state { State }
import ./trial
import ./verdicts { Findings }

pub fn run(state: State, query: Query, fronts: Set<Front>, site: Site) -> Text {
  lines: List<Text> = match query {
    :status => status(state)
    :propose(page) => ["{proposals.propose(state.retained(), page, fronts, site).policy}"]
    :evidence(page) => evidence(state, page, fronts, site)
    :blocked(page) => test_policy(state, none, page, fronts, site)
    :test(page, policy) => test_policy(state, policy, page, fronts, site)
  }

  var reply = "OK {lines.size}\n"
  for line in lines { reply.add("{line}\n") }
  reply
}

fn status(state: State) -> List<Text> {
  state.usage().map(usage => "{usage.day} {usage.front} reports={usage.reports} rows={usage.rows}")
}

fn evidence(state: State, page: Page?, fronts: Set<Front>, site: Site) -> List<Text> {
  proposal = proposals.propose(state.retained(), page, fronts, site)
  var lines = List<Text>()
  for need, votes in proposals.accepted(proposal.votes, site) {
    if not reports.is_in_scope(need.page, page) { continue }
    shares = votes.map((front, support) => "{front}={support.browsers.size}/{support.out_of}")
    lines.push("{need.kind.name} {need.pattern} {need.page} {shares.sorted().join(" ")}")
  }

  lines.sorted()
}

// With no `candidate`, this tests the proposal.
fn test_policy(
  state: State,
  candidate: Policy?,
  page: Page?,
  fronts: Set<Front>,
  site: Site,
) -> List<Text> {
  var retained = state.retained()
  findings = Findings.of(retained, page, fronts, site)
  policy = candidate else findings.proposal
  retained.retain(row => reports.is_in_scope(row.report.page, page))

  counts = trial.count(policy, retained, site.origin)
  var lines: List<Text> = ["allowed={counts.allowed} blocked={counts.blocked}"]
  for blocked in trial.blocked_sources(policy, retained, site.origin) {
    verdict = findings.verdict(blocked.kind, blocked.source, site)
    numbers = "reports={blocked.reports} browsers={blocked.browsers} pages={blocked.pages}"
    lines.push("{blocked.kind.name} {blocked.source} {verdict.word} {numbers}")
  }

  lines
}

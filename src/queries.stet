// Answers a developer's queries. Every answer is "OK n" and then n lines.
import ./policies { Policy }
import ./protocol { Query }
import ./reports { Page, Retained }
import ./site { Site }
import ./state { State }
import ./trial

pub fn run(state: State, query: Query, site: Site) -> Text {
  lines = match query {
    :status => status(state)
    :test(page, policy) => test_policy(policy, on_page(state.retained(), page), site)
  }

  var reply = "OK {lines.size}\n"
  for line in lines { reply.add("{line}\n") }
  reply
}

fn on_page(take retained: List<Retained>, page: Page?) -> List<Retained> {
  if page is some(name) { retained.retain(row => row.report.page == name) }
  retained
}

fn status(state: State) -> List<Text> {
  state.usage().map(usage => "{usage.day} {usage.front} reports={usage.reports} rows={usage.rows}")
}

fn test_policy(policy: Policy, retained: [Retained], site: Site) -> List<Text> {
  counts = trial.count(policy, retained, site.origin)
  var lines: List<Text> = ["allowed={counts.allowed} blocked={counts.blocked}"]
  for blocked in trial.blocked_sources(policy, retained, site.origin) {
    numbers = "reports={blocked.reports} browsers={blocked.browsers} pages={blocked.pages}"
    lines.push("{blocked.kind.name} {blocked.source} {numbers}")
  }

  lines
}

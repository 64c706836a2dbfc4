// Answers a developer's queries. Every answer is "OK n" and then n lines.
import ./protocol { Query }
import ./state { State }

pub fn run(state: State, query: Query) -> Text {
  lines = match query {
    :status => status(state)
  }

  var reply = "OK {lines.size}\n"
  for line in lines { reply.add("{line}\n") }
  reply
}

fn status(state: State) -> List<Text> {
  state.usage().map(usage => "{usage.day} {usage.front} reports={usage.reports} rows={usage.rows}")
}

// Handles one connection. A report is answered only once it, or the count of its refusal, is safely
// on disk, and so is a ruling.
import cores
import net
import time
import server/listener
import server/rules
import server/slots
import ./access { Access }
import ./policies { Untestable }
import ./protocol { Query, RequestError }
import ./queries
import ./reports { Front, Refusal, Report }
import ./rulings { Change, Ruling, Topic }
import ./site { Site }
import ./state { State, database }

// Enough for a long policy.
const max_line_size = 16_384
const max_batch_size = 1_000

pub const options: listener.Options = listener.Options {
  idle_timeout: 5m,
  request_read_timeout: 30s,
  shutdown_timeout: 4s,
  files_per_connection: 0,
}

pub fn handle_connection(edit connection: listener.Connection, access: Access, site: Site) {
  // Reports are saved only under the name of the front that signed in, and only a developer's
  // queries are answered.
  claim before save(_, front, _) {
    any Access.sign_in(_, _, _) returned client { client == :front(front) }
  }

  claim before answer(_, _, _) { Access.sign_in returned :developer(_) }

  // Only a developer changes a ruling, and under their own name.
  claim before save_ruling(_, _, developer) {
    any Access.sign_in(_, _, _) returned client { client == :developer(developer) }
  }

  // No reply waits behind the next request's work.
  claim before save(_, _, _) { are_replies_flushed() }
  claim before answer(_, _, _) { are_replies_flushed() }
  claim before save_ruling(_, _, _) { are_replies_flushed() }

  first_line = next_line(edit connection)
  client = access.sign_in(connection.socket, first_line) catch error {
    return connection.send(error.reply())
  }

  send_now(edit connection, "OK\n")
  match client {
    :front(front) => serve_front(edit connection, front, site)
    :developer(name) => serve_developer(edit connection, name, access.front_names(), site)
  }
}

// `send` alone holds a reply back if the next request has already arrived.
fn send_now(edit connection: listener.Connection, reply: Str) {
  connection.send(reply)
  connection.flush()
}

fn next_line(edit connection: listener.Connection) -> Text {
  connection.mark_idle()  // A shutdown doesn't wait for a connection that is between requests.
  connection.read_line(max_line_size).utf8_lossy()
}

pub fn send_goodbye(socket: net.Conn, reason: listener.EndReason) {
  match reason {
    :full => _ = Net.write(socket, RequestError.busy.reply())
    :too_long => _ = Net.write(socket, RequestError.long.reply())
    :draining | :idle | :stopped(_) | :closed | :aborted => {}
  }
}

// ## Front servers

// A line from a front server. Once it has been handled, a `:report` is one that was saved.
type Line = report(Report) | failed(RequestError)

fn Line.closes_connection(self) -> Bool { self is :failed(error) and error.closes_connection }

fn serve_front(edit connection: listener.Connection, front: Front, site: Site) {
  loop {
    batch = read_batch(edit connection)
    handled = save(batch, front, site) catch failure {
      Log.line("can't save reports: {failure}")
      return connection.send(RequestError.down.reply())
    }

    replies = handled.map(line => if line is :failed(why) { why.reply() } else { "OK\n" })
    send_now(edit connection, replies.join(""))
    if handled.any(line => line.closes_connection()) { return }
  }
}

// Waits for one line, and takes those that have already arrived behind it, so that they all share
// one write to the disk.
fn read_batch(edit connection: listener.Connection) -> List<Line> {
  var batch = List<Line>()
  connection.mark_idle()
  loop {
    text = connection.read_line(max_line_size).utf8_lossy()
    line = Line.report(protocol.parse_report(text)) catch error { Line.failed(error) }
    is_last = line.closes_connection() or not has_whole_line(connection)
    batch.push(line)
    if is_last or batch.size == max_batch_size { return batch }
  }
}

fn has_whole_line(connection: listener.Connection) -> Bool {
  connection.buffered().first_items(max_line_size).has('\n')
}

fn save(batch: [Line], front: Front, site: Site) -> List<Line> {
  claim before State.add(_, _, sender, _, _) { sender == front }
  claim before State.count_refusal(_, _, sender, _) { sender == front }

  database.change(rules.no_caller(), (state, tx) => {
    record(edit state, batch, time.date(tx.now), front, site)
  })
}

fn record(
  edit state: State,
  batch: [Line],
  today: time.Date,
  front: Front,
  site: Site,
) -> List<Line> {
  // The counts of refusals grow by just those that the front is to be told of.
  claim result.size == batch.size and are_counted(result, old state, state, today, front)

  var handled = List<Line>()
  for line in batch {
    outcome = match line {
      :report(report) if not state.add(today, front, report, site.retention) => Line.failed(:quota)
      else => line
    }

    if outcome is :failed(error) and error.refusal() is some(refusal) {
      state.count_refusal(today, front, refusal)
    }

    handled.push(outcome)
  }

  handled
}

// ## Developers

fn serve_developer(
  edit connection: listener.Connection,
  name: Text,
  fronts: Set<Front>,
  site: Site,
) {
  loop {
    line = next_line(edit connection)
    reply = respond(line, name, fronts, site) catch e {
      match e {
        RequestError(why) if why.closes_connection => return connection.send(why.reply())
        RequestError(why) => why.reply()
        Untestable(untestable) => "ERR policy {untestable.word}\n"
      }
    }

    send_now(edit connection, reply)
  }
}

fn respond(line: Str, developer: Text, fronts: Set<Front>, site: Site) -> Text {
  match protocol.parse_request(line, site) {
    :query(query) => answer(query, fronts, site)
    :change(topic, change) => {
      has_changed = save_ruling(topic, change, developer) catch failure {
        Log.line("can't save a ruling: {failure}")
        fail RequestError.down
      }

      if has_changed { "OK 0\n" } else { fail RequestError.ruling }
    }
  }
}

// Returns false if there was no ruling to withdraw.
fn save_ruling(topic: Topic, change: Change, developer: Text) -> Bool {
  database.change(rules.no_caller(), (state, tx) => match change {
    :decide(decision, note) => {
      state.decide(Ruling { topic, decision, developer, day: time.date(tx.now), note })
      true
    }
    :withdraw => state.withdraw(topic)
  })
}

// A query works on a snapshot while other clients are served. It copies every retained report, so
// only one runs at a time.
fn answer(query: Query, fronts: Set<Front>, site: Site) -> Text {
  reply = slots.run_when_free("queries", () => 1, 1m, () => {
    snapshot = database.state()
    cores.compute(() => queries.run(snapshot, query, fronts, site)) else fail RequestError.busy
  })

  reply else fail RequestError.busy
}

// ## Terms for claims

spec fn are_replies_flushed() -> Bool {
  after listener.Connection.send(_, _) returned _ { listener.Connection.flush returned _ }
}

spec fn are_counted(
  handled: [Line],
  earlier: State,
  state: State,
  today: time.Date,
  front: Front,
) -> Bool {
  every day: time.Date, sender: Front, why: Refusal {
    state.refusals_at(day, sender, why) - earlier.refusals_at(day, sender, why)
      == if day == today and sender == front {
        handled.count(line => line.is_refused_as(why))
      } else {
        0
      }
  }
}

spec fn Line.is_refused_as(self, why: Refusal) -> Bool {
  match why {
    :over_quota => self is :failed(:quota)
    :malformed => self is :failed(:args | :browser | :page | :kind | :source)
  }
}

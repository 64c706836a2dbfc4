// Handles one connection. A report is answered only once it, or the count of its refusal, is safely
// on disk, and so is a ruling.
import cores
import net
import time
import server/listener
import server/rules
import server/slots
import ./access { Access }
import ./policies { Untestable }
import ./protocol { Query, Rejection }
import ./queries
import ./reports { Front, Refusal, Report }
import ./rulings { Change, Ruling, Topic }
import ./site { Site }
import ./state { State, database }

// Enough for a long policy.
const max_line_size = 16_384
const max_batch_size = 1_000

pub const options: listener.Options = listener.Options {
  idle_timeout: 5m,
  request_read_timeout: 30s,
  shutdown_timeout: 4s,
  files_per_connection: 0,
}

pub fn handle_connection(edit connection: listener.Connection, access: Access, site: Site) {
  // Reports are saved only under the name of the front that signed in, and only a developer's
  // queries are answered.
  claim before save(_, front, _) {
    any Access.sign_in(_, _, _) returned client { client == :front(front) }
  }

  claim before answer(_, _, _) { Access.sign_in returned :developer(_) }

  // Only a developer changes a ruling, and under their own name.
  claim before save_ruling(_, _, developer) {
    any Access.sign_in(_, _, _) returned client { client == :developer(developer) }
  }

  // No reply waits behind the next request's work.
  claim before save(_, _, _) { are_replies_flushed() }
  claim before answer(_, _, _) { are_replies_flushed() }
  claim before save_ruling(_, _, _) { are_replies_flushed() }

  first_line = next_line(edit connection)
  client = access.sign_in(connection.socket, first_line) catch rejection {
    return connection.send(rejection.reply())
  }

  send_now(edit connection, "OK\n")
  match client {
    :front(front) => serve_front(edit connection, front, site)
    :developer(name) => serve_developer(edit connection, name, access.front_names(), site)
  }
}

// `send` alone holds a reply back if the next request has already arrived.
fn send_now(edit connection: listener.Connection, reply: Str) {
  connection.send(reply)
  connection.flush()
}

fn next_line(edit connection: listener.Connection) -> Text {
  connection.mark_idle()  // A shutdown doesn't wait for a connection that is between requests.
  connection.read_line(max_line_size).utf8_lossy()
}

pub fn send_goodbye(socket: net.Conn, reason: listener.EndReason) {
  match reason {
    :full => _ = Net.write(socket, Rejection.busy.reply())
    :too_long => _ = Net.write(socket, Rejection.long.reply())
    :draining | :idle | :stopped(_) | :closed | :aborted => {}
  }
}

// ## Front servers

// A line from a front server. Once it has been handled, a `:report` is one that was saved.
type Entry = report(Report) | rejected(Rejection)

fn Entry.closes_connection(self) -> Bool {
  self is :rejected(rejection) and rejection.closes_connection
}

fn serve_front(edit connection: listener.Connection, front: Front, site: Site) {
  loop {
    batch = read_batch(edit connection)
    handled = save(batch, front, site) catch failure {
      Log.line("can't save reports: {failure}")
      return connection.send(Rejection.down.reply())
    }

    replies = handled.map(entry => if entry is :rejected(why) { why.reply() } else { "OK\n" })
    send_now(edit connection, replies.join(""))
    if handled.any(entry => entry.closes_connection()) { return }
  }
}

// Waits for one line, and takes those that have already arrived behind it, so that they all share
// one write to the disk.
fn read_batch(edit connection: listener.Connection) -> List<Entry> {
  var batch = List<Entry>()
  connection.mark_idle()
  loop {
    line = connection.read_line(max_line_size).utf8_lossy()
    entry = Entry.report(protocol.parse_report(line)) catch rejection { Entry.rejected(rejection) }
    is_last = entry.closes_connection() or not has_whole_line(connection)
    batch.push(entry)
    if is_last or batch.size == max_batch_size { return batch }
  }
}

fn has_whole_line(connection: listener.Connection) -> Bool {
  connection.buffered().first_items(max_line_size).has('\n')
}

fn save(batch: [Entry], front: Front, site: Site) -> List<Entry> {
  claim before State.add(_, _, sender, _, _) { sender == front }
  claim before State.count_refusal(_, _, sender, _) { sender == front }

  database.change(rules.no_caller(), (state, tx) => {
    record(edit state, batch, time.date(tx.now), front, site)
  })
}

fn record(
  edit state: State,
  batch: [Entry],
  today: time.Date,
  front: Front,
  site: Site,
) -> List<Entry> {
  // The counts of refusals grow by just those that the front is to be told of.
  claim result.size == batch.size and are_counted(result, old state, state, today, front)

  var handled = List<Entry>()
  for entry in batch {
    outcome = match entry {
      :report(report) if not state.add(today, front, report, site.retention) =>
        Entry.rejected(:quota)
      else => entry
    }

    if outcome is :rejected(rejection) and rejection.refusal() is some(refusal) {
      state.count_refusal(today, front, refusal)
    }

    handled.push(outcome)
  }

  handled
}

// ## Developers

fn serve_developer(
  edit connection: listener.Connection,
  name: Text,
  fronts: Set<Front>,
  site: Site,
) {
  loop {
    line = next_line(edit connection)
    reply = respond(line, name, fronts, site) catch e {
      match e {
        Rejection(why) if why.closes_connection => return connection.send(why.reply())
        Rejection(why) => why.reply()
        Untestable(refusal) => "ERR policy {refusal.word}\n"
      }
    }

    send_now(edit connection, reply)
  }
}

fn respond(line: Str, developer: Text, fronts: Set<Front>, site: Site) -> Text {
  match protocol.parse_request(line, site) {
    :query(query) => answer(query, fronts, site)
    :change(topic, change) => {
      has_changed = save_ruling(topic, change, developer) catch failure {
        Log.line("can't save a ruling: {failure}")
        fail Rejection.down
      }

      if has_changed { "OK 0\n" } else { fail Rejection.ruling }
    }
  }
}

// Returns false if there was no ruling to withdraw.
fn save_ruling(topic: Topic, change: Change, developer: Text) -> Bool {
  database.change(rules.no_caller(), (state, tx) => match change {
    :decide(decision, note) => {
      state.decide(Ruling { topic, decision, developer, day: time.date(tx.now), note })
      true
    }
    :withdraw => state.withdraw(topic)
  })
}

// A query works on a snapshot while other clients are served. It copies every retained report, so
// only one runs at a time.
fn answer(query: Query, fronts: Set<Front>, site: Site) -> Text {
  reply = slots.run_when_free("queries", () => 1, 1m, () => {
    snapshot = database.state()
    cores.compute(() => queries.run(snapshot, query, fronts, site)) else fail Rejection.busy
  })

  reply else fail Rejection.busy
}

// ## Terms for claims

spec fn are_replies_flushed() -> Bool {
  after listener.Connection.send(_, _) returned _ { listener.Connection.flush returned _ }
}

spec fn are_counted(
  handled: [Entry],
  earlier: State,
  state: State,
  today: time.Date,
  front: Front,
) -> Bool {
  every day: time.Date, sender: Front, why: Refusal {
    state.refusals_at(day, sender, why) - earlier.refusals_at(day, sender, why)
      == if day == today and sender == front {
        handled.count(entry => entry.is_refused_as(why))
      } else {
        0
      }
  }
}

spec fn Entry.is_refused_as(self, why: Refusal) -> Bool {
  match why {
    :over_quota => self is :rejected(:quota)
    :malformed => self is :rejected(:args | :browser | :page | :kind | :source)
  }
}

// Handles one connection. A report is confirmed only once it's safely on disk.
import cores
import net
import time
import server/listener
import server/rules
import ./access { Access, Client }
import ./protocol { Query, Rejection }
import ./queries
import ./reports { Front, Report }
import ./site { Site }
import ./state { database }

// Enough for a long policy.
const max_line_size = 16_384

pub const options: listener.Options = listener.Options {
  idle_timeout: 5m,
  request_read_timeout: 30s,
  shutdown_timeout: 4s,
  files_per_connection: 0,
}

pub fn handle_connection(edit connection: listener.Connection, access: Access, site: Site) {
  first_line = next_line(edit connection)
  client = access.sign_in(connection.socket, first_line) catch rejection {
    return connection.send(rejection.reply())
  }

  connection.send("OK\n")
  loop {
    line = next_line(edit connection)
    reply = respond(client, line, site) catch rejection {
      if rejection.closes_connection { return connection.send(rejection.reply()) }
      rejection.reply()
    }

    connection.send(reply)
  }
}

fn next_line(edit connection: listener.Connection) -> Text {
  connection.mark_idle()  // A shutdown doesn't wait for a connection that is between requests.
  connection.read_line(max_line_size).utf8_lossy()
}

fn respond(client: Client, line: Str, site: Site) -> Text {
  match client {
    :front(front) => save(front, protocol.parse_report(line), site)
    :developer => answer(protocol.parse_query(line))
  }
}

fn save(front: Front, report: Report, site: Site) -> Text {
  was_kept = database.change(
    rules.no_caller(),
    (state, tx) => state.add(time.date(tx.now), front, report, site.retention),
  ) catch failure {
    Log.line("can't save a report: {failure}")
    fail Rejection.down
  }

  if not was_kept { fail Rejection.quota }
  "OK\n"
}

// A query reads every retained report, so it works on a snapshot while other clients are served.
fn answer(query: Query) -> Text {
  snapshot = database.state()
  cores.compute(() => queries.run(snapshot, query)) else fail Rejection.busy
}

pub fn send_goodbye(socket: net.Conn, reason: listener.EndReason) {
  match reason {
    :full => _ = Net.write(socket, Rejection.busy.reply())
    :too_long => _ = Net.write(socket, Rejection.long.reply())
    :draining | :idle | :stopped(_) | :closed | :aborted => {}
  }
}

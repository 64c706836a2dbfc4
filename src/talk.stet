// Handles one connection. A report is confirmed only once it's safely on disk.
import error
import net
import time
import server/listener
import server/rules
import ./protocol { Rejection }
import ./state { database }

// Enough for a long policy.
const max_line_size = 16_384

pub const options: listener.Options = listener.Options {
  idle_timeout: 5m,
  request_read_timeout: 30s,
  shutdown_timeout: 4s,
  files_per_connection: 0,
}

pub fn handle_connection(edit connection: listener.Connection) {
  loop {
    connection.mark_idle()  // A shutdown doesn't wait for a connection that is between requests.
    line = connection.read_line(max_line_size)
    respond(line) catch e {
      match e {
        // The client may be speaking another protocol, so its later lines mustn't run as commands.
        Rejection(:unknown) => return connection.send("ERR unknown\n")
        Rejection(reason) => connection.send("ERR {reason.name}\n")
        error.Error(failure) => {
          Log.line("can't save a report: {failure}")
          return connection.send("ERR down\n")
        }
      }

      continue
    }

    connection.send("OK\n")
  }
}

fn respond(line: [u8]) {
  :report(report) = protocol.parse(line)
  database.change(rules.no_caller(), (state, tx) => state.add(time.date(tx.now), report))
}

pub fn send_goodbye(socket: net.Conn, reason: listener.EndReason) {
  match reason {
    :full => _ = Net.write(socket, "ERR busy\n")
    :too_long => _ = Net.write(socket, "ERR long\n")
    :draining | :idle | :stopped(_) | :closed | :aborted => {}
  }
}

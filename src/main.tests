// These tests run the real main on a simulated network, disk and clock.
import server/scenarios { count_writes_containing, power_loss, stored_rows, write_bytes }

with scenarios

fn with_server(scenario: fn()) {
  scenarios.run(main, settings: ["--listen", "127.0.0.1:8090"], scenario)
}

// Sends lines on the named connection, which stays open. Returns the reply, which is empty if there
// wasn't one.
fn send(connection: Str, request: Str) -> Text {
  write_bytes(connection, "{request}\n", 10s).bytes().utf8_lossy().trim_end()
}

test "a confirmed report survives a power failure" {
  with_server(() => {
    expect send("east", "REPORT b1 home font https://fonts.example") == "OK"
    power_loss()
    expect stored_rows("reports").size == 1
  })
}

test "the path and the query of a source never reach the disk" {
  with_server(() => {
    expect send("east", "REPORT b1 home image https://lab.example/biopsy?patient=tremblay") == "OK"
    expect count_writes_containing("lab.example") > 0
    expect count_writes_containing("biopsy") == 0 and count_writes_containing("tremblay") == 0
  })
}

test "a malformed report is told why, and isn't kept" {
  with_server(() => {
    for (request, reason) in [
      ("REPORT b1 home font", "args"),
      ("REPORT b/1 home font data", "browser"),
      ("REPORT b1 /patients/17 font data", "page"),
      ("REPORT b1 home style data", "kind"),
      ("REPORT b1 home font https://*.example", "source"),
    ] {
      expect send("east", request) == "ERR {reason}"
    }

    expect stored_rows("reports").is_empty()
  })
}

test "a line that isn't a command closes the connection, and the lines after it aren't run" {
  with_server(() => {
    reply = write_bytes("east", "HELLO\nREPORT b1 home font data\n", 1s)
    expect reply.bytes() == "ERR unknown\n" and reply.is_closed()
    expect stored_rows("reports").is_empty()
  })
}

test "a line that's too long closes the connection" {
  with_server(() => {
    reply = write_bytes("east", "REPORT b1 home font data:{"a".repeat(16_384)}\n", 1s)
    expect reply.bytes() == "ERR long\n" and reply.is_closed()
  })
}

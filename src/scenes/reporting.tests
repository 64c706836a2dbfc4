// What a front is told, and what's kept of its reports, whatever fails.
import random
import tasks
import server/scenarios {
  close, count_files_containing, count_writes_containing, move_clock, set_disk_fault, start,
  stored_rows, wait, write_bytes,
}
import ./harness {
  all_fronts, ask, lose_power_and_restart, reconnect, send, send_crowd, token_of, with_config,
  with_server,
}

with scenarios

// ## Keeping reports

test "a confirmed report survives a power failure" {
  with_server(() => {
    expect send("east", "REPORT b1 home font https://fonts.example") == "OK"
    lose_power_and_restart()
    expect ask("STATUS") == ["2027-03-01 east reports=1 rows=1"]
  })
}

test "the path and the query of a source never reach the disk" {
  with_server(() => {
    expect send("east", "REPORT b1 home image https://lab.example/biopsy?patient=tremblay") == "OK"
    expect count_writes_containing("lab.example") > 0
    expect count_writes_containing("biopsy") == 0 and count_writes_containing("tremblay") == 0
  })
}

test "a malformed report is told why, and isn't kept" {
  with_server(() => {
    for (request, reason) in [
      ("REPORT b1 home font", "args"),
      ("REPORT b/1 home font data", "browser"),
      ("REPORT b1 /patients/17 font data", "page"),
      ("REPORT b1 home style data", "kind"),
      ("REPORT b1 home font https://*.example", "source"),
    ] {
      expect send("east", request) == "ERR {reason}"
    }

    expect stored_rows("reports").is_empty()
  })
}

test "a line that isn't a command closes the connection, and the lines after it aren't run" {
  with_server(() => {
    reply = write_bytes("east", "HELLO\nREPORT b1 home font data\n", 1s)
    expect reply.bytes() == "ERR unknown\n" and reply.is_closed()
    expect stored_rows("reports").is_empty()
  })
}

test "a line that's too long closes the connection" {
  with_server(() => {
    reply = write_bytes("east", "REPORT b1 home font data:{"a".repeat(16_384)}\n", 1s)
    expect reply.bytes() == "ERR long\n" and reply.is_closed()
  })
}

test "the status counts each front's reports and rows" {
  with_server(() => {
    expect ask("STATUS").is_empty()
    for source in ["https://a.example", "https://A.example/x.js", "https://b.example"] {
      expect send("west", "REPORT b1 home script {source}") == "OK"
    }

    expect send("east", "REPORT b1 home script https://a.example") == "OK"
    expect ask("STATUS") == ["2027-03-01 east reports=1 rows=1", "2027-03-01 west reports=3 rows=2"]
  })
}

test "nothing is done for a client without the right token" {
  with_server(() => {
    for first_line in [
      "STATUS",
      "REPORT b1 home font data",
      "FRONT",
      "FRONT {token_of("south")}",
      "FRONT {token_of("dana")}",
      "DEVELOPER {token_of("east")}",
    ] {
      reply = write_bytes("stranger", "{first_line}\nREPORT b1 home font data\nSTATUS\n", 1s)
      expect reply.bytes() == "ERR denied\n" and reply.is_closed()
      close("stranger")
    }

    expect ask("STATUS").is_empty()
  })
}

test "a front can't read, and a developer can't report" {
  with_server(() => {
    expect send("east", "STATUS") == "ERR unknown"
    expect send("developer", "REPORT b1 home font data") == "ERR unknown"
    expect stored_rows("reports").is_empty()
  })
}

test "a sender that has used up its quota is refused until tomorrow, and others aren't" {
  with_config(`"retention": {"rows_per_front": 3, "rows_per_browser": 2}`, () => {
    for (front, browser, page, reply) in [
      ("east", "b1", "home", "OK"),
      ("east", "b1", "booking", "OK"),
      ("east", "b1", "results", "ERR quota"),
      ("east", "b10", "home", "OK"),
      ("east", "b2", "home", "ERR quota"),
      ("east", "b1", "home", "OK"),  // A repeat needs no new row.
      ("west", "b2", "home", "OK"),
    ] {
      expect send(front, "REPORT {browser} {page} image data") == reply
    }

    move_clock(24h)
    expect send("east", "REPORT b1 results image data") == "OK"
    expect ask("STATUS") == [
      "2027-03-01 east reports=4 rows=3 over-quota=2",
      "2027-03-01 west reports=1 rows=1",
      "2027-03-02 east reports=1 rows=1",
    ]
  })
}

test "reports are removed when their retention ends, and not before" {
  with_config(`"retention": {"days": 2}`, () => {
    expect send("east", "REPORT b1 home image data") == "OK"
    move_clock(24h)
    expect send("east", "REPORT b2 home image data") == "OK"
    move_clock(14h + 50m)  // It's now ten minutes to midnight.
    wait(2m)
    expect ask("STATUS").size == 2

    move_clock(10m)
    wait(2m)
    expect ask("STATUS") == ["2027-03-02 east reports=1 rows=1"]
    expect stored_rows("reports").size == 1
  })
}

test "an expired report leaves the store's files within a day" {
  with_config(`"retention": {"days": 1}`, () => {
    expect send("east", "REPORT b1 home image https://lab.example") == "OK"
    expect count_files_containing("lab.example") > 0
    move_clock(24h)
    wait(1m)
    wait(24h)
    expect count_files_containing("lab.example") == 0
  })
}

test "thousands of lines that are sent at once are each answered" {
  with_server(() => {
    // A long first line grows the read buffer, and only then can a batch fill up.
    padding = " ".repeat(each(0, 5_000, 9_000, 16_000))
    lines = padding + "REPORT\n".repeat(5_000) + "REPORT b1 home image data"
    expect send("east", lines) == "ERR args\n".repeat(5_000) + "OK"
    expect ask("STATUS") == ["2027-03-01 east reports=1 rows=1 malformed=5000"]
  })
}

test "a day that takes several removals is still gone within a minute" {
  with_config(`"retention": {"days": 1}`, () => {
    send_crowd("east", 1, 6_000, "p", "font x")
    expect ask("STATUS") == ["2027-03-01 east reports=6000 rows=6000"]
    move_clock(24h)
    wait(1m)
    expect ask("STATUS").is_empty()
  })
}

test "reports that are sent together are each answered, in order" {
  with_config(`"retention": {"rows_per_browser": 1}`, () => {
    lines: List<Text> = [
      "REPORT b1 home image data",
      "REPORT b1 home style data",
      "REPORT b1 home image blob",
      "REPORT b2 home image blob",
      "HELLO",
      "REPORT b3 home image blob",
    ]
    expect send("east", lines.join("\n")) == "OK\nERR kind\nERR quota\nOK\nERR unknown"
    expect ask("STATUS") == ["2027-03-01 east reports=2 rows=2 over-quota=1 malformed=1"]
  })
}

test "the reports before a line that's too long are still confirmed" {
  with_server(() => {
    expect send("east", "REPORT b1 home image data\n{"a".repeat(20_000)}") == "OK\nERR long"
  })
}

test "connections that report at once lose no count, and share their front's quota" {
  with_config(`"retention": {"rows_per_front": 2}`, () => {
    replies = simulate(
      only: [],
      () => tasks.map_index(
        3,
        i => send(
          "east-{i}",
          "FRONT {token_of("east")}\nREPORT b home image data\nREPORT b{i} home image data",
        ),
      ),
    )
    expect replies.sorted() == ["OK\nOK\nERR quota", "OK\nOK\nERR quota", "OK\nOK\nOK"]
    expect ask("STATUS") == ["2027-03-01 east reports=4 rows=2 over-quota=2"]
  })
}

test "a sign-in is answered while the first report still waits for the disk" {
  with_server(() => {
    set_disk_fault(:slow(2s))
    lines = "FRONT {token_of("east")}\nREPORT b1 home image data\n"
    expect write_bytes("east-2", lines, 1s).bytes() == "OK\n"
  })
}

test "a report that can't be saved isn't confirmed or counted" {
  with_server(() => {
    set_disk_fault(:full)
    expect send("east", "REPORT b1 home image data") == "ERR down"
    expect ask("STATUS").is_empty()

    set_disk_fault(:ok)
    expect send("west", "REPORT b1 home image data") == "OK"
  })
}

// This runs many times, with a crash, a power loss, a full disk or a failed sync at each step.
test "whatever fails, a confirmed report is counted exactly once" {
  with_server(() => {
    reply = simulate(() => send("east", "REPORT b1 home image data"))

    lose_power_and_restart()
    status = ask("STATUS")
    expect status == ["2027-03-01 east reports=1 rows=1"] or (status.is_empty() and reply != "OK")
  })
}

test "whatever fails, fronts that send batches at once keep all that was confirmed" {
  with_server(() => {
    batch = "REPORT b1 home image data\nREPORT b1 home image data\nREPORT b2 home image data"
    replies = simulate(() => tasks.map(all_fronts, front => send(front, batch)))

    lose_power_and_restart()
    status = ask("STATUS")
    for i, front in all_fronts {
      // A read may end at any line, so what's kept is the batch's first reports, from none to all.
      outcomes: List<List<Text>> = [
        [],
        ["2027-03-01 {front} reports=1 rows=1"],
        ["2027-03-01 {front} reports=2 rows=1"],
        ["2027-03-01 {front} reports=3 rows=2"],
      ]
      confirmed = replies[i].count("OK")
      expect outcomes[confirmed..].has(status.filter(line => line.contains(front)))
    }
  })
}

test "whatever fails while one day expires, the next day's reports are kept" {
  with_config(`"retention": {"days": 2}`, () => {
    expect send("east", "REPORT b1 home image data") == "OK"
    move_clock(24h)
    expect send("east", "REPORT b1 home image data") == "OK"
    simulate(() => {
      move_clock(24h)
      wait(70s)
    })

    lose_power_and_restart()
    wait(70s)
    expect ask("STATUS") == ["2027-03-02 east reports=1 rows=1"]
  })
}

test "an answer that's given while reports arrive agrees with itself" {
  with_server(() => {
    replies = simulate(only: [], () => tasks.map(all_fronts + ["developer"], client => {
      send(
        client,
        if client == "developer" { "BLOCKED" } else { "REPORT {client} home image data" },
      )
    }))

    answers = List.filled_by(4, n => if n == 0 {
      "OK 1\nallowed=0 blocked={n}"
    } else {
      "OK 2\nallowed=0 blocked={n}\nimage data few-browsers reports={n} browsers={n} pages=1"
    })

    expect replies[..3] == ["OK", "OK", "OK"] and answers.has(replies[3])
    expect send("developer", "BLOCKED") == answers[3]
  })
}

// ## Refused reports

const small_quota = `"retention": {"rows_per_front": 30}`

fn send_payments_over_quota() {
  for front in ["east", "west"] {
    send_crowd(front, 1, 30, "home", "script https://portal.example", tags: :shared)
    for browser in 1..=30 {
      expect send(front, "REPORT b{browser} pay script https://pay.example") == "ERR quota"
    }
  }
}

fn send_underscores() {
  for _ in 0..3 {
    expect send("east", "REPORT b1 home image https://my_bucket.example/patient-7") == "ERR source"
  }
}

test "a developer is told of reports that were over a quota" {
  with_config(small_quota, () => {
    send_payments_over_quota()
    expect ask("BLOCKED") == ["allowed=60 blocked=0 over-quota=60"]
    expect ask("BLOCKED page=pay") == ["allowed=0 blocked=0 over-quota=60"]
    expect ask("STATUS") == [
      "2027-03-01 east reports=30 rows=30 over-quota=30",
      "2027-03-01 west reports=30 rows=30 over-quota=30",
    ]
  })
}

test "a developer is told of malformed reports, and no part of them is stored" {
  with_server(() => {
    send_underscores()
    expect ask("STATUS") == ["2027-03-01 east reports=0 rows=0 malformed=3"]
    expect ask("TEST default-src 'self'") == ["allowed=0 blocked=0 malformed=3"]
    expect count_writes_containing("my_bucket") == 0 and count_writes_containing("patient-7") == 0
  })
}

test "refusals survive a kill, and expire with their day's reports" {
  with_config(small_quota, () => {
    send_payments_over_quota()
    send_underscores()
    scenarios.kill()
    start([])
    move_clock(24h * 6)
    wait(1m)
    reconnect()
    expect ask("BLOCKED") == ["allowed=60 blocked=0 over-quota=60 malformed=3"]

    move_clock(24h)
    wait(1m)
    expect ask("BLOCKED") == ["allowed=0 blocked=0"]
    expect ask("STATUS").is_empty()
  })
}

test "a day with only refusals expires too" {
  with_server(() => {
    send_underscores()
    move_clock(24h * 7)
    wait(1m)
    expect ask("STATUS").is_empty() and stored_rows("refusals").is_empty()
  })
}

test "only a front's malformed or over-quota REPORT line counts as a refused report" {
  with_server(() => {
    expect send("stranger", "REPORT b1 home font") == "ERR denied"
    expect send("east", "HELLO\nREPORT") == "ERR unknown"
    expect send("west", "REPORT {"a".repeat(20_000)}") == "ERR long"
    expect send("developer", "STATUS now") == "ERR args"
    expect send("developer", "BLOCKED page=/") == "ERR page"
    expect ask("STATUS").is_empty()
  })
}

test "a refusal that can't be counted gets ERR down" {
  with_server(() => {
    set_disk_fault(:full)
    expect send("east", "REPORT") == "ERR down"
    expect ask("STATUS").is_empty()
  })
}

test "whatever fails, a refusal that a front was told of is counted exactly once" {
  with_config(`"retention": {"rows_per_front": 1}`, () => {
    expect send("east", "REPORT b1 home image data") == "OK"
    requests = [("east", "REPORT b2 home image data"), ("west", "REPORT b1 home style data")]
    replies = simulate(() => tasks.map(requests, ((front, line)) => send(front, line)))

    lose_power_and_restart()
    status = ask("STATUS")
    expect status[0] == "2027-03-01 east reports=1 rows=1 over-quota=1"
      or (status[0] == "2027-03-01 east reports=1 rows=1" and replies[0] != "ERR quota")
    expect status[1..] == ["2027-03-01 west reports=0 rows=0 malformed=1"]
      or (status.size == 1 and replies[1] != "ERR kind")
  })
}

const malformed_lines: List<Text> = [
  "REPORT",
  "REPORT b1 home font data extra",
  "REPORT b/1 home font data",
  "REPORT b1 /patients/17 font data",
  "REPORT b1 home style data",
  "REPORT b1 home font https://a_b.example",
]

// The reply that a front got to one REPORT line, on a day in March.
data Answered { day: Int, front: Text, reply: Text }

fn refusals_in(log: [Answered]) -> Text {
  over_quota = log.count(it => it.reply == "ERR quota")
  malformed = log.count(it => it.reply != "OK") - over_quota
  [("over-quota", over_quota), ("malformed", malformed)]
    .filter(((_, count)) => count > 0)
    .map(((name, count)) => " {name}={count}")
    .join("")
}

// Each accepted report in the log has a row of its own.
fn expect_account_of(log: [Answered]) {
  status = log.group_by(it => (it.day, it.front)).map((key, own) => {
    kept = own.count(it => it.reply == "OK")
    "2027-03-{key.0.zero_pad(2)} {key.1} reports={kept} rows={kept}{refusals_in(own)}"
  })

  kept = log.count(it => it.reply == "OK")
  expect ask("STATUS") == status.sorted()
  expect ask("BLOCKED")[0] == "allowed=0 blocked={kept}{refusals_in(log)}"
  expect ask("TEST font-src data:") == ["allowed={kept} blocked=0{refusals_in(log)}"]
  expect ask("TEST page=pay font-src data:") == ["allowed=0 blocked=0{refusals_in(log)}"]
}

test "every REPORT line that was answered is in the counts once, until its day expires" (
  seed: u64,
) {
  with_config(`"retention": {"days": 2, "rows_per_front": 3, "rows_per_browser": 2}`, () => {
    var rng = random.new(seed), log = List<Answered>(), day = 1
    for step in 0..12 {
      match rng.below(6) {
        0 => {
          move_clock(24h)
          wait(1m)
          reconnect()
          day += 1
          log.retain(it => it.day > day - 2)
        }
        1 => { lose_power_and_restart() }
        else => {
          front = all_fronts[rng.below(all_fronts.size)]
          lines = List.filled_by(1 + rng.below(5), i => if rng.below(3) == 0 {
            malformed_lines[rng.below(malformed_lines.size)]
          } else {
            "REPORT b{rng.below(2)} p{step}-{i} font data"
          })

          replies = send(front, lines.join("\n"))
          expect replies.lines().size == lines.size
          for reply in replies.lines() { log.push(Answered { day, front, reply }) }
        }
      }

      expect_account_of(log)
    }
  })
}

// These tests run the real main on a simulated network, disk and clock.
import random
import tasks
import server/scenarios {
  close, count_files_containing, count_writes_containing, move_clock, power_loss, set_disk_fault,
  start, stored_rows, wait, write_bytes,
}

with scenarios

// ## Running the server

const all_fronts: List<Text> = ["east", "west", "north"]

fn token_of(name: Str) -> Text { "{name}-0123456789abcdef" }

fn front_tokens(fronts: [Text]) -> Text {
  "FRONT_TOKENS={fronts.map(front => "{front}:{token_of(front)}").join(",")}"
}

// `fields` are added to the smallest configuration that's valid.
fn config_with(fields: Str) -> Text {
  separator = if fields.is_empty() { "" } else { ", " }
  `{"origin": "https://portal.example"` + separator + fields + "}"
}

fn with_server(scenario: fn()) { with_config("", scenario) }

fn with_config(fields: Str, scenario: fn()) { with_fronts(all_fronts, fields, scenario) }

// Starts the server, and signs in a connection for each front and one called "developer".
fn with_fronts(fronts: [Text], fields: Str, scenario: fn()) {
  config = config_with(fields)
  settings: List<Text> = [
    "--listen",
    "127.0.0.1:8090",
    "--config",
    "site.json",
    front_tokens(fronts),
    "DEVELOPER_TOKENS=dana:{token_of("dana")},eli:{token_of("eli")}",
  ]
  scenarios.run(
    main,
    settings: settings.map(setting => setting[..]),
    files: [("site.json", config)],
    () => {
      sign_in(fronts)
      scenario()
    },
  )
}

fn sign_in(fronts: [Text]) {
  for front in fronts { expect send(front, "FRONT {token_of(front)}") == "OK" }
  expect send("developer", "DEVELOPER {token_of("dana")}") == "OK"
}

// Replaces the connections that a restart has ended.
fn reconnect(fronts: [Text] = all_fronts) {
  for connection in fronts { close(connection) }
  close("developer")
  sign_in(fronts)
}

// Restarts the server with just these fronts. Only the developer signs in again.
fn restart_with(fronts: [Text], fields: Str) {
  scenarios.write_file("site.json", config_with(fields))
  start([front_tokens(fronts)])
  reconnect(fronts: [])
}

fn lose_power_and_restart() {
  power_loss()
  start([])
  reconnect()
}

// Returns the message of a server that won't start with these settings. No other may be running.
fn failed_start(fronts: [Text], fields: Str) -> Text {
  scenarios.write_file("site.json", config_with(fields))
  ended = scenarios.run_command("{front_tokens(fronts)} --listen 127.0.0.1:8090 --config site.json")
  expect ended.exit_code == 2
  ended.stderr
}

// ## Talking to it

// Sends lines on the named connection, which stays open. Returns the reply, which is empty if there
// wasn't one.
fn send(connection: Str, request: Str) -> Text {
  write_bytes(connection, "{request}\n", 10s).bytes().utf8_lossy().trim_end()
}

// Returns the lines of a developer's answer, after its "OK n".
fn ask(query: Str) -> List<Text> {
  reply = send("developer", query)
  lines = reply.lines()
  expect lines[0] == "OK {lines.size - 1}"
  lines[1..].map(line => "{line}")
}

// Dana makes a change, which has to be confirmed.
fn change(request: Str) { expect send("developer", request) == "OK 0" }

// Sends a request on a connection of its own, and returns the reply that follows the sign-in's.
fn send_as(developer: Str, request: Str) -> Text {
  expect send(developer, "DEVELOPER {token_of(developer)}") == "OK"
  reply = send(developer, request)
  close(developer)
  reply
}

// Whether each front has browser tags of its own, or a number means the same browser at all of
// them.
type Tags = own | shared

// At each front, the browsers numbered `first` to `last` each send a report such as "font data" on
// each page type, and all are confirmed. `fronts` and `pages` are lists of words.
fn send_crowd(
  fronts: Str,
  first: Int,
  last: Int,
  pages: Str,
  report: Str,
  tags: Tags = :own,
  repeats: Int = 1,
) {
  for front in fronts.words() {
    expect send("crowd", "FRONT {token_of(front)}") == "OK"
    prefix: Text = if tags is :own { "{front}-" } else { "b" }
    for page in pages.words() {
      lines = List.filled_by((last - first + 1) * repeats, i => {
        "REPORT {prefix}{first + i / repeats} {page} {report}"
      })

      expect send("crowd", lines.join("\n")) == lines.map(_ => "OK").join("\n")
    }

    close("crowd")
  }
}

// The browsers load the site's own script, which shows that they were on those pages.
fn send_visits(fronts: Str, first: Int, last: Int, pages: Str) {
  send_crowd(fronts, first, last, pages, "script https://portal.example")
}

// One browser sends the report a thousand times on each page type, through each front.
fn send_flood(fronts: Str, pages: Str, report: Str) {
  send_crowd(fronts, 0, 0, pages, report, tags: :shared, repeats: 1_000)
}

// ## Keeping reports

test "a confirmed report survives a power failure" {
  with_server(() => {
    expect send("east", "REPORT b1 home font https://fonts.example") == "OK"
    lose_power_and_restart()
    expect ask("STATUS") == ["2027-03-01 east reports=1 rows=1"]
  })
}

test "the path and the query of a source never reach the disk" {
  with_server(() => {
    expect send("east", "REPORT b1 home image https://lab.example/biopsy?patient=tremblay") == "OK"
    expect count_writes_containing("lab.example") > 0
    expect count_writes_containing("biopsy") == 0 and count_writes_containing("tremblay") == 0
  })
}

test "a malformed report is told why, and isn't kept" {
  with_server(() => {
    for (request, reason) in [
      ("REPORT b1 home font", "args"),
      ("REPORT b/1 home font data", "browser"),
      ("REPORT b1 /patients/17 font data", "page"),
      ("REPORT b1 home style data", "kind"),
      ("REPORT b1 home font https://*.example", "source"),
    ] {
      expect send("east", request) == "ERR {reason}"
    }

    expect stored_rows("reports").is_empty()
  })
}

test "a line that isn't a command closes the connection, and the lines after it aren't run" {
  with_server(() => {
    reply = write_bytes("east", "HELLO\nREPORT b1 home font data\n", 1s)
    expect reply.bytes() == "ERR unknown\n" and reply.is_closed()
    expect stored_rows("reports").is_empty()
  })
}

test "a line that's too long closes the connection" {
  with_server(() => {
    reply = write_bytes("east", "REPORT b1 home font data:{"a".repeat(16_384)}\n", 1s)
    expect reply.bytes() == "ERR long\n" and reply.is_closed()
  })
}

test "the status counts each front's reports and rows" {
  with_server(() => {
    expect ask("STATUS").is_empty()
    for source in ["https://a.example", "https://A.example/x.js", "https://b.example"] {
      expect send("west", "REPORT b1 home script {source}") == "OK"
    }

    expect send("east", "REPORT b1 home script https://a.example") == "OK"
    expect ask("STATUS") == ["2027-03-01 east reports=1 rows=1", "2027-03-01 west reports=3 rows=2"]
  })
}

test "nothing is done for a client without the right token" {
  with_server(() => {
    for first_line in [
      "STATUS",
      "REPORT b1 home font data",
      "FRONT",
      "FRONT {token_of("south")}",
      "FRONT {token_of("dana")}",
      "DEVELOPER {token_of("east")}",
    ] {
      reply = write_bytes("stranger", "{first_line}\nREPORT b1 home font data\nSTATUS\n", 1s)
      expect reply.bytes() == "ERR denied\n" and reply.is_closed()
      close("stranger")
    }

    expect ask("STATUS").is_empty()
  })
}

test "a front can't read, and a developer can't report" {
  with_server(() => {
    expect send("east", "STATUS") == "ERR unknown"
    expect send("developer", "REPORT b1 home font data") == "ERR unknown"
    expect stored_rows("reports").is_empty()
  })
}

test "a sender that has used up its quota is refused until tomorrow, and others aren't" {
  with_config(`"retention": {"rows_per_front": 3, "rows_per_browser": 2}`, () => {
    for (front, browser, page, reply) in [
      ("east", "b1", "home", "OK"),
      ("east", "b1", "booking", "OK"),
      ("east", "b1", "results", "ERR quota"),
      ("east", "b10", "home", "OK"),
      ("east", "b2", "home", "ERR quota"),
      ("east", "b1", "home", "OK"),  // A repeat needs no new row.
      ("west", "b2", "home", "OK"),
    ] {
      expect send(front, "REPORT {browser} {page} image data") == reply
    }

    move_clock(24h)
    expect send("east", "REPORT b1 results image data") == "OK"
    expect ask("STATUS") == [
      "2027-03-01 east reports=4 rows=3 over-quota=2",
      "2027-03-01 west reports=1 rows=1",
      "2027-03-02 east reports=1 rows=1",
    ]
  })
}

test "reports are removed when their retention ends, and not before" {
  with_config(`"retention": {"days": 2}`, () => {
    expect send("east", "REPORT b1 home image data") == "OK"
    move_clock(24h)
    expect send("east", "REPORT b2 home image data") == "OK"
    move_clock(14h + 50m)  // It's now ten minutes to midnight.
    wait(2m)
    expect ask("STATUS").size == 2

    move_clock(10m)
    wait(2m)
    expect ask("STATUS") == ["2027-03-02 east reports=1 rows=1"]
    expect stored_rows("reports").size == 1
  })
}

test "an expired report leaves the store's files within a day" {
  with_config(`"retention": {"days": 1}`, () => {
    expect send("east", "REPORT b1 home image https://lab.example") == "OK"
    expect count_files_containing("lab.example") > 0
    move_clock(24h)
    wait(1m)
    wait(24h)
    expect count_files_containing("lab.example") == 0
  })
}

test "thousands of lines that are sent at once are each answered" {
  with_server(() => {
    // A long first line grows the read buffer, and only then can a batch fill up.
    padding = " ".repeat(each(0, 5_000, 9_000, 16_000))
    lines = padding + "REPORT\n".repeat(5_000) + "REPORT b1 home image data"
    expect send("east", lines) == "ERR args\n".repeat(5_000) + "OK"
    expect ask("STATUS") == ["2027-03-01 east reports=1 rows=1 malformed=5000"]
  })
}

test "a day that takes several removals is still gone within a minute" {
  with_config(`"retention": {"days": 1}`, () => {
    send_crowd("east", 1, 6_000, "p", "font x")
    expect ask("STATUS") == ["2027-03-01 east reports=6000 rows=6000"]
    move_clock(24h)
    wait(1m)
    expect ask("STATUS").is_empty()
  })
}

test "reports that are sent together are each answered, in order" {
  with_config(`"retention": {"rows_per_browser": 1}`, () => {
    lines: List<Text> = [
      "REPORT b1 home image data",
      "REPORT b1 home style data",
      "REPORT b1 home image blob",
      "REPORT b2 home image blob",
      "HELLO",
      "REPORT b3 home image blob",
    ]
    expect send("east", lines.join("\n")) == "OK\nERR kind\nERR quota\nOK\nERR unknown"
    expect ask("STATUS") == ["2027-03-01 east reports=2 rows=2 over-quota=1 malformed=1"]
  })
}

test "the reports before a line that's too long are still confirmed" {
  with_server(() => {
    expect send("east", "REPORT b1 home image data\n{"a".repeat(20_000)}") == "OK\nERR long"
  })
}

test "connections that report at once lose no count, and share their front's quota" {
  with_config(`"retention": {"rows_per_front": 2}`, () => {
    replies = simulate(
      only: [],
      () => tasks.map_index(
        3,
        i => send(
          "east-{i}",
          "FRONT {token_of("east")}\nREPORT b home image data\nREPORT b{i} home image data",
        ),
      ),
    )
    expect replies.sorted() == ["OK\nOK\nERR quota", "OK\nOK\nERR quota", "OK\nOK\nOK"]
    expect ask("STATUS") == ["2027-03-01 east reports=4 rows=2 over-quota=2"]
  })
}

test "a sign-in is answered while the first report still waits for the disk" {
  with_server(() => {
    set_disk_fault(:slow(2s))
    lines = "FRONT {token_of("east")}\nREPORT b1 home image data\n"
    expect write_bytes("east-2", lines, 1s).bytes() == "OK\n"
  })
}

test "a report that can't be saved isn't confirmed or counted" {
  with_server(() => {
    set_disk_fault(:full)
    expect send("east", "REPORT b1 home image data") == "ERR down"
    expect ask("STATUS").is_empty()

    set_disk_fault(:ok)
    expect send("west", "REPORT b1 home image data") == "OK"
  })
}

// This runs many times, with a crash, a power loss, a full disk or a failed sync at each step.
test "whatever fails, a confirmed report is counted exactly once" {
  with_server(() => {
    reply = simulate(() => send("east", "REPORT b1 home image data"))

    lose_power_and_restart()
    status = ask("STATUS")
    expect status == ["2027-03-01 east reports=1 rows=1"] or (status.is_empty() and reply != "OK")
  })
}

test "whatever fails, fronts that send batches at once keep all that was confirmed" {
  with_server(() => {
    batch = "REPORT b1 home image data\nREPORT b1 home image data\nREPORT b2 home image data"
    replies = simulate(() => tasks.map(all_fronts, front => send(front, batch)))

    lose_power_and_restart()
    status = ask("STATUS")
    for i, front in all_fronts {
      // A read may end at any line, so what's kept is the batch's first reports, from none to all.
      outcomes: List<List<Text>> = [
        [],
        ["2027-03-01 {front} reports=1 rows=1"],
        ["2027-03-01 {front} reports=2 rows=1"],
        ["2027-03-01 {front} reports=3 rows=2"],
      ]
      confirmed = replies[i].count("OK")
      expect outcomes[confirmed..].has(status.filter(line => line.contains(front)))
    }
  })
}

test "whatever fails while one day expires, the next day's reports are kept" {
  with_config(`"retention": {"days": 2}`, () => {
    expect send("east", "REPORT b1 home image data") == "OK"
    move_clock(24h)
    expect send("east", "REPORT b1 home image data") == "OK"
    simulate(() => {
      move_clock(24h)
      wait(70s)
    })

    lose_power_and_restart()
    wait(70s)
    expect ask("STATUS") == ["2027-03-02 east reports=1 rows=1"]
  })
}

test "an answer that's given while reports arrive agrees with itself" {
  with_server(() => {
    replies = simulate(only: [], () => tasks.map(all_fronts + ["developer"], client => {
      send(
        client,
        if client == "developer" { "BLOCKED" } else { "REPORT {client} home image data" },
      )
    }))

    answers = List.filled_by(4, n => if n == 0 {
      "OK 1\nallowed=0 blocked={n}"
    } else {
      "OK 2\nallowed=0 blocked={n}\nimage data few-browsers reports={n} browsers={n} pages=1"
    })

    expect replies[..3] == ["OK", "OK", "OK"] and answers.has(replies[3])
    expect send("developer", "BLOCKED") == answers[3]
  })
}

test "a policy is tested against every retained report, including repeats" {
  with_server(() => {
    for (front, report) in [
      ("east", "b1 home script https://portal.example/app.js"),
      ("east", "b1 home script https://cdn.example"),
      ("east", "b1 home script https://cdn.example"),
      ("west", "b1 booking script https://cdn.example"),
      ("west", "b1 booking image https://cdn.example"),
      ("west", "b1 booking font data"),
      ("west", "b2 booking font data"),
    ] {
      expect send(front, "REPORT {report}") == "OK"
    }

    expect ask("TEST default-src 'self'; img-src *") == [
      "allowed=2 blocked=5",
      "font data few-browsers reports=2 browsers=2 pages=1",
      "script https://cdn.example few-browsers reports=3 browsers=1 pages=2",
    ]
    expect ask("TEST page=home default-src *") == ["allowed=3 blocked=0"]
    expect ask("TEST page=absent default-src 'none'") == ["allowed=0 blocked=0"]
  })
}

test "a query that can't be answered exactly is refused, and the connection stays open" {
  with_server(() => {
    expect send("developer", "TEST script-src 'strict-dynamic'") == "ERR policy 'strict-dynamic'"
    expect send("developer", "TEST page=home") == "ERR args"
    expect send("developer", "TEST page= default-src *") == "ERR page"
    expect send("developer", "STATUS now") == "ERR args"
  })
}

test "a developer reads the proposal and its evidence" {
  with_server(() => {
    send_crowd("east", 1, 30, "map", "image https://tiles.example/4/2/7.png")
    send_visits("east", 1, 40, "map")
    send_crowd("west", 41, 60, "map", "image https://tiles.example")
    send_crowd("north", 61, 160, "home", "script https://evil.example")

    expect ask("PROPOSE")
      == ["script-src 'self'; font-src 'self'; img-src 'self' https://tiles.example"]
    expect ask("EVIDENCE") == ["image https://tiles.example map east=30/40 west=20/20"]
    expect ask("PROPOSE page=home") == ["script-src 'self'; font-src 'self'; img-src 'self'"]
    expect ask("EVIDENCE page=home").is_empty()
    expect send("developer", "PROPOSE home") == "ERR args"
  })
}

test "a developer reads what the proposal would still block, and why" {
  with_config(`"permits": {"image": ["https://*.maps.example"]}`, () => {
    for (browsers, pages, report) in [
      (100, "home", "font https://fonts.example"),
      (40, "map", "script inline"),
      (50, "home", "script chrome-extension"),
      (3, "home map", "script https://coupons.example"),
    ] {
      send_crowd("east west", 1, browsers, pages, report, tags: :shared)
    }

    send_crowd("north", 101, 130, "map", "script https://evil.example")
    send_crowd("north", 101, 110, "map", "image https://a.maps.example")
    send_crowd("north", 111, 120, "map", "image https://b.maps.example")
    send_crowd("east", 7, 7, "home", "image https://stray.example", tags: :shared)

    expect ask("BLOCKED") == [
      "allowed=200 blocked=243",
      "script chrome-extension add-on reports=100 browsers=50 pages=1",
      "script inline not-permitted reports=80 browsers=40 pages=1",
      "script https://evil.example few-fronts reports=30 browsers=30 pages=1",
      "image https://a.maps.example few-fronts reports=10 browsers=10 pages=1",
      "image https://b.maps.example few-fronts reports=10 browsers=10 pages=1",
      "script https://coupons.example add-on reports=12 browsers=3 pages=2",
      "image https://stray.example few-browsers reports=1 browsers=1 pages=1",
    ]
    expect ask("TEST {ask("PROPOSE")[0]}") == ask("BLOCKED")

    // One page's list still knows an add-on by what it does on the others.
    expect ask("TEST page=home default-src 'self'; img-src *") == [
      "allowed=1 blocked=306",
      "font https://fonts.example needed reports=200 browsers=100 pages=1",
      "script chrome-extension add-on reports=100 browsers=50 pages=1",
      "script https://coupons.example add-on reports=6 browsers=3 pages=1",
    ]
  })
}

// ## Needs and add-ons

const coupons = "https://coupons.example"
const video = "https://video.example"
const only_self = "script-src 'self'; font-src 'self'; img-src 'self'"

fn policy_with(script: Str) -> Text {
  "script-src 'self' {script}; font-src 'self'; img-src 'self'"
}

// Of 1,000 browsers, 865 see just `home`, 120 just `clinics` and 15 both.
fn send_home_and_clinics(fronts: Str) {
  send_visits(fronts, 1, 880, "home")
  send_visits(fronts, 866, 1_000, "clinics")
}

// Eighty of those have it wherever they go, including the 15 that see both page types.
fn send_coupons_everywhere(fronts: Str) {
  send_home_and_clinics(fronts)
  send_crowd(fronts, 821, 880, "home", "script {coupons}")
  send_crowd(fronts, 866, 900, "clinics", "script {coupons}")
}

// Sixty browsers have an appointment and see nothing else, and 900 others see `home`.
fn send_appointments() {
  send_visits("east west", 1, 900, "home")
  send_visits("east west", 901, 960, "waiting call")
  send_crowd("east west", 901, 960, "waiting call", "script {video}")
}

test "an add-on isn't proposed when most of its browsers see just one page" {
  with_server(() => {
    send_coupons_everywhere("east west")
    expect ask("PROPOSE") == [only_self]
    expect ask("EVIDENCE").is_empty()
    expect ask("BLOCKED") == [
      "allowed=2030 blocked=190",
      "script https://coupons.example add-on reports=190 browsers=160 pages=2",
    ]
  })
}

test "an add-on isn't proposed for a quiet page whose visitors all have it" {
  with_server(() => {
    send_visits("east west", 1, 500, "home")
    send_visits("east west", 471, 500, "staff")
    send_crowd("east west", 471, 500, "home staff", "script {coupons}")
    expect ask("PROPOSE") == [only_self]
    expect ask("BLOCKED") == [
      "allowed=1060 blocked=120",
      "script https://coupons.example add-on reports=120 browsers=60 pages=2",
    ]
  })
}

test "a need is proposed when its visitors see only the pages that need it" {
  with_server(() => {
    send_appointments()
    expect ask("PROPOSE") == [policy_with(video)]
    expect ask("EVIDENCE") == [
      "script https://video.example call east=60/60 west=60/60",
      "script https://video.example waiting east=60/60 west=60/60",
    ]
    expect ask("BLOCKED") == ["allowed=2280 blocked=0"]
  })
}

test "one browser's flood on every page doesn't turn a quiet page's need into an add-on" {
  with_server(() => {
    send_appointments()
    send_flood("east west", "home waiting call", "script {video}")
    expect ask("PROPOSE") == [policy_with(video)]
  })
}

test "one browser's flood on many quiet pages, where it's a tenth, doesn't take out a need" {
  with_server(() => {
    topics = List.filled_by(70, i => "topic{i}")
    send_appointments()
    for i, topic in topics {
      send_visits("east west", 1_001 + 8 * i, 1_008 + 8 * i, topic)
    }

    send_crowd("east west", 0, 0, topics.join(" "), "script {video}", tags: :shared)
    expect ask("PROPOSE") == [policy_with(video)]
  })
}

test "a source that stays on one page is proposed, even if a third front sees an add-on" {
  with_server(() => {
    send_home_and_clinics("east west")
    send_crowd("east west", 866, 900, "clinics", "script {coupons}")
    if each(false, true) { send_coupons_everywhere("north") }
    expect ask("PROPOSE") == [policy_with(coupons)]
    expect ask("EVIDENCE") == ["script https://coupons.example clinics east=35/135 west=35/135"]
  })
}

test "another front's reports don't hide why an add-on was left out" {
  with_server(() => {
    send_coupons_everywhere("east west")
    send_visits("north", 1, 530, "home")
    send_visits("north", 501, 530, "clinics")
    send_crowd("north", 501, 530, "home", "script {coupons}")
    expect ask("PROPOSE") == [only_self]
    expect ask("BLOCKED")[1]
      == "script https://coupons.example add-on reports=220 browsers=190 pages=2"
  })
}

// ## A wildcard's hosts

const tiles_permit = `"permits": {"image": ["https://*.tiles.example"]}`
const both_tiles = "{only_self} https://a.tiles.example https://b.tiles.example"

// Each host is reported by that many browsers, which report nothing else.
fn send_tiles(fronts: Str, hosts: [(Str, Int)], page: Str = "clinics") {
  var sent = 0
  for (host, browsers) in hosts {
    send_crowd(fronts, sent + 1, sent + browsers, page, "image https://{host}.tiles.example")
    sent += browsers
  }
}

test "hosts are proposed when one front vouches for them, and another for their wildcard" {
  with_config(tiles_permit, () => {
    send_tiles("east", [("a", 21), ("b", 21)])
    send_tiles("west", [("a", 19), ("b", 19)])
    expect ask("PROPOSE") == [both_tiles]
    expect ask("BLOCKED") == ["allowed=80 blocked=0"]
    expect ask("EVIDENCE") == [
      "image https://a.tiles.example clinics east=21/42 west=19/38",
      "image https://b.tiles.example clinics east=21/42 west=19/38",
    ]
  })
}

test "backing counts for nothing where the wildcard is proposed" {
  with_config(tiles_permit, () => {
    send_tiles("east", [("a", 21), ("b", 19), ("c", 19)])
    send_tiles("west", [("a", 19), ("b", 19), ("c", 19)])
    expect ask("PROPOSE") == ["{only_self} https://*.tiles.example"]
    expect ask("EVIDENCE") == ["image https://*.tiles.example clinics east=38/59 west=57/57"]
  })
}

test "one browser's flood doesn't get a host backed" {
  with_config(tiles_permit, () => {
    send_tiles("east", [("a", 21), ("b", 21), ("evil", 25)])
    send_tiles("west", [("a", 19), ("b", 19)])
    send_flood("west", "clinics", "image https://evil.tiles.example")
    expect ask("PROPOSE") == [both_tiles]
    expect ask("BLOCKED") == [
      "allowed=80 blocked=1025",
      "image https://evil.tiles.example few-fronts reports=1025 browsers=26 pages=1",
    ]
  })
}

test "a front backs hosts only on a page type where it vouches for their wildcard" {
  with_config(tiles_permit, () => {
    (browsers, page) = each((9, "clinics"), (19, "home"))
    send_tiles("east", [("a", 21), ("b", 21)])
    send_tiles("west", [("a", browsers), ("b", browsers)], page)
    expect ask("PROPOSE") == [only_self]
  })
}

test "two browsers are enough to back a host" {
  with_config(tiles_permit, () => {
    send_tiles("east", [("a", 21), ("b", 21)])
    send_tiles("west", [("a", 18), ("b", 2)])
    expect ask("PROPOSE") == [both_tiles]
    expect ask("EVIDENCE") == [
      "image https://a.tiles.example clinics east=21/42 west=18/20",
      "image https://b.tiles.example clinics east=21/42 west=2/20",
    ]
  })
}

test "a backing front is in the evidence, even if enough others vouch" {
  with_config(tiles_permit, () => {
    send_tiles("east north", [("a", 21)])
    send_tiles("west", [("a", 19), ("b", 19)])
    expect ask("EVIDENCE")
      == ["image https://a.tiles.example clinics east=21/21 north=21/21 west=19/38"]
  })
}

test "a wildcard that's proposed for one page type doesn't cancel backing on another" {
  with_config(tiles_permit, () => {
    send_tiles("east", [("a", 21), ("b", 21)])
    send_tiles("west", [("a", 19), ("b", 19)])
    send_tiles("east west", [("a", 19), ("b", 19)], "home")
    expect ask("PROPOSE page=clinics") == [both_tiles]
    expect ask("PROPOSE page=home") == ["{only_self} https://*.tiles.example"]
  })
}

test "a host that no front vouches for is left out beside its neighbour" {
  with_config(tiles_permit, () => {
    send_tiles("east", [("a", 21), ("b", 19)])
    send_tiles("west", [("a", 19), ("b", 19)])
    expect ask("BLOCKED") == [
      "allowed=40 blocked=38",
      "image https://b.tiles.example few-fronts reports=38 browsers=38 pages=1",
    ]
  })
}

test "a front that vouches for one host backs its neighbour, if another front vouches for that" {
  with_config(tiles_permit, () => {
    send_tiles("east", [("a", 500), ("b", 500)])
    send_tiles("west", [("a", 20), ("b", 19)])
    expect ask("PROPOSE") == [both_tiles]
    expect ask("EVIDENCE") == [
      "image https://a.tiles.example clinics east=500/1000 west=20/39",
      "image https://b.tiles.example clinics east=500/1000 west=19/39",
    ]
    expect ask("BLOCKED") == ["allowed=1039 blocked=0"]
  })
}

test "backing a neighbour takes two browsers, and another front that vouches for the neighbour" {
  with_config(tiles_permit, () => {
    send_tiles("east", [("a", 500), ("b", 500), ("evil", 2)])
    send_tiles("west", [("a", 500), ("b", 1), ("evil", 2)])
    expect ask("PROPOSE") == ["{only_self} https://a.tiles.example"]
    expect ask("BLOCKED") == [
      "allowed=1000 blocked=505",
      "image https://b.tiles.example few-fronts reports=501 browsers=501 pages=1",
      "image https://evil.tiles.example few-browsers reports=4 browsers=4 pages=1",
    ]
  })
}

// ## Add-ons under a wildcard

const cdn_permit = `"permits": {"script": ["https://*.cdn.example"]}`

// Forty of the browsers that have no add-on each need one of four hosts.
fn send_clinic_visits(fronts: Str) {
  for i in 0..4 {
    send_crowd(fronts, 501 + 10 * i, 510 + 10 * i, "clinics", "script https://t{i}.cdn.example")
  }
}

test "two add-ons don't earn their wildcard together" {
  with_config(cdn_permit, () => {
    send_visits("east west", 1, 1_000, "home results")
    send_crowd("east west", 1, 60, "home results", "script https://coupons.cdn.example")
    send_crowd("east west", 61, 120, "home results", "script https://toolbar.cdn.example")
    expect ask("PROPOSE") == [only_self]
    expect ask("EVIDENCE").is_empty()
    expect ask("BLOCKED") == [
      "allowed=4000 blocked=480",
      "script https://coupons.cdn.example add-on reports=240 browsers=120 pages=2",
      "script https://toolbar.cdn.example add-on reports=240 browsers=120 pages=2",
    ]

    change("REJECT script https://coupons.cdn.example x")
    expect ask("PROPOSE") == [only_self]
  })
}

test "an add-on on other pages doesn't take out a wildcard that one page needs" {
  with_config(cdn_permit, () => {
    send_visits("east west", 1, 2_000, "home results")
    send_crowd("east west", 1, 60, "home results", "script https://coupons.cdn.example")
    send_clinic_visits("east west")
    expect ask("PROPOSE") == [policy_with("https://*.cdn.example")]
    expect ask("EVIDENCE") == ["script https://*.cdn.example clinics east=40/40 west=40/40"]

    change("REJECT script https://coupons.cdn.example x")
    hosts = List.filled_by(4, i => "https://t{i}.cdn.example")
    expect ask("PROPOSE") == [policy_with(hosts.join(" "))]
  })
}

test "a service earns its wildcard, though each of its hosts follows a few browsers" {
  with_config(cdn_permit, () => {
    send_visits("east west", 1, 1_000, "home results")
    for i in 0..20 {
      send_crowd(
        "east west",
        2_001 + 3 * i,
        2_003 + 3 * i,
        "waiting call",
        "script https://v{i}.cdn.example",
      )
    }

    expect ask("PROPOSE") == [policy_with("https://*.cdn.example")]
    expect ask("BLOCKED") == ["allowed=4240 blocked=0"]
  })
}

test "an add-on is still called one when a front vouches for its wildcard" {
  with_config(cdn_permit, () => {
    send_visits("east west", 1, 1_000, "home results")
    send_crowd("east west", 1, 10, "home results", "script https://coupons.cdn.example")
    send_clinic_visits("east")
    expect ask("BLOCKED") == [
      "allowed=4000 blocked=80",
      "script https://coupons.cdn.example add-on reports=40 browsers=20 pages=2",
      "script https://t0.cdn.example few-fronts reports=10 browsers=10 pages=1",
      "script https://t1.cdn.example few-fronts reports=10 browsers=10 pages=1",
      "script https://t2.cdn.example few-fronts reports=10 browsers=10 pages=1",
      "script https://t3.cdn.example few-fronts reports=10 browsers=10 pages=1",
    ]
  })
}

// ## Refused reports

const small_quota = `"retention": {"rows_per_front": 30}`

fn send_payments_over_quota() {
  for front in ["east", "west"] {
    send_crowd(front, 1, 30, "home", "script https://portal.example", tags: :shared)
    for browser in 1..=30 {
      expect send(front, "REPORT b{browser} pay script https://pay.example") == "ERR quota"
    }
  }
}

fn send_underscores() {
  for _ in 0..3 {
    expect send("east", "REPORT b1 home image https://my_bucket.example/patient-7") == "ERR source"
  }
}

test "a developer is told of reports that were over a quota" {
  with_config(small_quota, () => {
    send_payments_over_quota()
    expect ask("BLOCKED") == ["allowed=60 blocked=0 over-quota=60"]
    expect ask("BLOCKED page=pay") == ["allowed=0 blocked=0 over-quota=60"]
    expect ask("STATUS") == [
      "2027-03-01 east reports=30 rows=30 over-quota=30",
      "2027-03-01 west reports=30 rows=30 over-quota=30",
    ]
  })
}

test "a developer is told of malformed reports, and no part of them is stored" {
  with_server(() => {
    send_underscores()
    expect ask("STATUS") == ["2027-03-01 east reports=0 rows=0 malformed=3"]
    expect ask("TEST default-src 'self'") == ["allowed=0 blocked=0 malformed=3"]
    expect count_writes_containing("my_bucket") == 0 and count_writes_containing("patient-7") == 0
  })
}

test "refusals survive a kill, and expire with their day's reports" {
  with_config(small_quota, () => {
    send_payments_over_quota()
    send_underscores()
    scenarios.kill()
    start([])
    move_clock(24h * 6)
    wait(1m)
    reconnect()
    expect ask("BLOCKED") == ["allowed=60 blocked=0 over-quota=60 malformed=3"]

    move_clock(24h)
    wait(1m)
    expect ask("BLOCKED") == ["allowed=0 blocked=0"]
    expect ask("STATUS").is_empty()
  })
}

test "a day with only refusals expires too" {
  with_server(() => {
    send_underscores()
    move_clock(24h * 7)
    wait(1m)
    expect ask("STATUS").is_empty() and stored_rows("refusals").is_empty()
  })
}

test "only a front's malformed or over-quota REPORT line counts as a refused report" {
  with_server(() => {
    expect send("stranger", "REPORT b1 home font") == "ERR denied"
    expect send("east", "HELLO\nREPORT") == "ERR unknown"
    expect send("west", "REPORT {"a".repeat(20_000)}") == "ERR long"
    expect send("developer", "STATUS now") == "ERR args"
    expect send("developer", "BLOCKED page=/") == "ERR page"
    expect ask("STATUS").is_empty()
  })
}

test "a refusal that can't be counted gets ERR down" {
  with_server(() => {
    set_disk_fault(:full)
    expect send("east", "REPORT") == "ERR down"
    expect ask("STATUS").is_empty()
  })
}

test "whatever fails, a refusal that a front was told of is counted exactly once" {
  with_config(`"retention": {"rows_per_front": 1}`, () => {
    expect send("east", "REPORT b1 home image data") == "OK"
    requests = [("east", "REPORT b2 home image data"), ("west", "REPORT b1 home style data")]
    replies = simulate(() => tasks.map(requests, ((front, line)) => send(front, line)))

    lose_power_and_restart()
    status = ask("STATUS")
    expect status[0] == "2027-03-01 east reports=1 rows=1 over-quota=1"
      or (status[0] == "2027-03-01 east reports=1 rows=1" and replies[0] != "ERR quota")
    expect status[1..] == ["2027-03-01 west reports=0 rows=0 malformed=1"]
      or (status.size == 1 and replies[1] != "ERR kind")
  })
}

const malformed_lines: List<Text> = [
  "REPORT",
  "REPORT b1 home font data extra",
  "REPORT b/1 home font data",
  "REPORT b1 /patients/17 font data",
  "REPORT b1 home style data",
  "REPORT b1 home font https://a_b.example",
]

// The reply that a front got to one REPORT line, on a day in March.
data Answered { day: Int, front: Text, reply: Text }

fn refusals_in(log: [Answered]) -> Text {
  over_quota = log.count(it => it.reply == "ERR quota")
  malformed = log.count(it => it.reply != "OK") - over_quota
  [("over-quota", over_quota), ("malformed", malformed)]
    .filter(((_, count)) => count > 0)
    .map(((name, count)) => " {name}={count}")
    .join("")
}

// Each accepted report in the log has a row of its own.
fn expect_account_of(log: [Answered]) {
  status = log.group_by(it => (it.day, it.front)).map((key, own) => {
    kept = own.count(it => it.reply == "OK")
    "2027-03-{key.0.zero_pad(2)} {key.1} reports={kept} rows={kept}{refusals_in(own)}"
  })

  kept = log.count(it => it.reply == "OK")
  expect ask("STATUS") == status.sorted()
  expect ask("BLOCKED")[0] == "allowed=0 blocked={kept}{refusals_in(log)}"
  expect ask("TEST font-src data:") == ["allowed={kept} blocked=0{refusals_in(log)}"]
  expect ask("TEST page=pay font-src data:") == ["allowed=0 blocked=0{refusals_in(log)}"]
}

test "every REPORT line that was answered is in the counts once, until its day expires" (
  seed: u64,
) {
  with_config(`"retention": {"days": 2, "rows_per_front": 3, "rows_per_browser": 2}`, () => {
    var rng = random.new(seed), log = List<Answered>(), day = 1
    for step in 0..12 {
      match rng.below(6) {
        0 => {
          move_clock(24h)
          wait(1m)
          reconnect()
          day += 1
          log.retain(it => it.day > day - 2)
        }
        1 => { lose_power_and_restart() }
        else => {
          front = all_fronts[rng.below(all_fronts.size)]
          lines = List.filled_by(1 + rng.below(5), i => if rng.below(3) == 0 {
            malformed_lines[rng.below(malformed_lines.size)]
          } else {
            "REPORT b{rng.below(2)} p{step}-{i} font data"
          })

          replies = send(front, lines.join("\n"))
          expect replies.lines().size == lines.size
          for reply in replies.lines() { log.push(Answered { day, front, reply }) }
        }
      }

      expect_account_of(log)
    }
  })
}

// ## Looking into a source

const captcha = "https://captcha.example"

fn send_sign_ins() {
  send_visits("east west", 1, 100, "login")
  send_crowd("east west", 1, 5, "login", "script {captcha}")
}

test "a developer sees where a source was reported, and by how many of each front's browsers" {
  with_server(() => {
    send_sign_ins()
    expect ask("SEEN script {captcha}") == ["login east=5/100 west=5/100"]
    expect ask("SEEN page=home script {captcha}").is_empty()
    expect ask("SEEN image {captcha}").is_empty()

    send_crowd("north", 1, 2, "booking", "script {captcha}")
    send_visits("north", 1, 3, "login")
    expect ask("SEEN script https://CAPTCHA.example/api.js")
      == ["booking north=2/2", "login east=5/100 west=5/100"]
    expect ask("SEEN page=login script https://portal.example")
      == ["login east=100/100 north=3/3 west=100/100"]
  })
}

test "a bad SEEN gets the first error that applies" {
  with_server(() => {
    for (request, reason) in [
      ("SEEN", "args"),
      ("SEEN page=/ script", "args"),
      ("SEEN script data extra", "args"),
      ("SEEN page=/ style *", "page"),
      ("SEEN page=home style *", "kind"),
      ("SEEN image https://*.tiles.example", "source"),
    ] {
      expect send("developer", request) == "ERR {reason}"
    }
  })
}

// ## Keeping rulings

test "a ruling replaces the one with the same kind, source and page, and no other" {
  with_config(tiles_permit, () => {
    change("ACCEPT page=login script https://A.example:443/api.js?k=1 first")
    change("ACCEPT script https://a.example second")
    change("ACCEPT image https://a.example third")
    change("ACCEPT image *.TILES.example fourth")
    change("REJECT script blob:https://a.example/inject.js fifth")
    move_clock(24h)
    expect send_as("eli", "ACCEPT page=login script https://a.example sixth") == "OK 0"
    expect send_as("eli", "REJECT image https://a.example seventh") == "OK 0"
    expect ask("RULINGS") == [
      "image https://*.tiles.example * accepted dana 2027-03-01 fourth",
      "image https://a.example * rejected eli 2027-03-02 seventh",
      "script blob * rejected dana 2027-03-01 fifth",
      "script https://a.example * accepted dana 2027-03-01 second",
      "script https://a.example login accepted eli 2027-03-02 sixth",
    ]
    expect count_writes_containing("api.js") == 0 and count_writes_containing("inject.js") == 0

    for topic in ["script https://a.example", "image https://*.tiles.example"] {
      change("WITHDRAW {topic}")
      expect send("developer", "WITHDRAW {topic}") == "ERR ruling"
    }

    expect ask("RULINGS") == [
      "image https://a.example * rejected eli 2027-03-02 seventh",
      "script blob * rejected dana 2027-03-01 fifth",
      "script https://a.example login accepted eli 2027-03-02 sixth",
    ]
  })
}

test "a bad ruling gets the first error that applies, and changes nothing" {
  with_config(tiles_permit, () => {
    for (request, reason) in [
      ("ACCEPT script inline x", "permit"),
      ("ACCEPT script chrome-extension x", "permit"),
      ("ACCEPT script http://a.example x", "permit"),
      ("ACCEPT script https://*.tiles.example x", "permit"),
      ("ACCEPT image https://*.example x", "permit"),
      ("ACCEPT image https://*.eu.tiles.example x", "permit"),
      ("ACCEPT image https://*.tiles.example:8443 x", "permit"),
      ("REJECT image https://*.tiles.example x", "source"),
      ("REJECT script https://portal.example x", "source"),
      ("REJECT script chrome-extension://abc/inject.js a/b", "source"),
      ("ACCEPT script self x", "permit"),
      ("ACCEPT script https://PORTAL.example/app.js a/b", "source"),
      ("ACCEPT image * x", "source"),
      ("ACCEPT image https://* x", "source"),
      ("ACCEPT image http://*.tiles.example x", "source"),
      ("ACCEPT image https://*.tiles.example:* x", "source"),
      ("ACCEPT image a.example x", "source"),
      ("ACCEPT script 'unsafe-eval' x", "source"),
      ("WITHDRAW image *", "source"),
      ("ACCEPT script https://a.example", "args"),
      ("ACCEPT page=/ script https://a.example", "args"),
      ("ACCEPT script https://a.example two words", "args"),
      ("REJECT page=home script https://a.example x", "args"),
      ("REJECT page=/ script https://a.example", "args"),
      ("WITHDRAW script https://a.example x", "args"),
      ("WITHDRAW", "args"),
      ("RULINGS page=/", "args"),
      ("ACCEPT page=* style * a/b", "page"),
      ("ACCEPT style inline a/b", "kind"),
      ("ACCEPT script inline a/b", "note"),
      ("REJECT script inline {"a".repeat(65)}", "note"),
      ("WITHDRAW script https://portal.example", "ruling"),
      ("WITHDRAW script https://*.example", "ruling"),
    ] {
      expect send("developer", request) == "ERR {reason}"
    }

    expect send("east", "ACCEPT script https://a.example x") == "ERR unknown"
    expect send("west", "RULINGS") == "ERR unknown"
    expect send("stranger", "REJECT script https://a.example x") == "ERR denied"
    expect ask("RULINGS").is_empty() and ask("STATUS").is_empty()
  })
}

test "a ruling that can't be saved gets ERR down" {
  with_server(() => {
    set_disk_fault(:full)
    expect send_as("eli", "REJECT script eval x") == "ERR down"
    expect ask("RULINGS").is_empty()
  })
}

test "whatever fails, a confirmed change of ruling is kept, and the other rulings are too" {
  with_server(() => {
    change("ACCEPT script https://a.example old")
    change("REJECT script inline other")
    other = "script inline * rejected dana 2027-03-01 other"
    (request, wanted) = each<(Text, List<Text>)>(
      (
        "REJECT script https://a.example new",
        ["script https://a.example * rejected dana 2027-03-01 new", other],
      ),
      ("WITHDRAW script https://a.example", [other]),
    )
    before = ask("RULINGS")
    reply = simulate(() => send("developer", request))

    lose_power_and_restart()
    after = ask("RULINGS")
    expect after == wanted or (after == before and reply != "OK 0")
  })
}

test "developers who act at once lose no ruling, and just one can withdraw the same one" {
  with_server(() => {
    change("REJECT script eval x")
    replies = simulate(only: [], () => tasks.map_index(3, i => {
      connection = "dana-{i}"
      expect send(connection, "DEVELOPER {token_of("dana")}") == "OK"
      expect send(connection, "ACCEPT page=p{i} font https://a.example x") == "OK 0"
      send(connection, "WITHDRAW script eval")
    }))

    expect replies.sorted() == ["ERR ruling", "ERR ruling", "OK 0"]
    expect ask("RULINGS")
      == List.filled_by(3, i => "font https://a.example p{i} accepted dana 2027-03-01 x")
  })
}

test "a developer's name is one word in a ruling's line" {
  with_server(() => {
    start(["DEVELOPER_TOKENS=Dana Côté:{token_of("dana")}"])
    reconnect()
    change("REJECT script eval x")
    expect ask("RULINGS") == ["script eval * rejected Dana%20Côté 2027-03-01 x"]
  })
}

// ## Accepting

test "an acceptance adds its source to the proposals for its page type and the whole site" {
  with_server(() => {
    send_sign_ins()
    change("ACCEPT page=login script https://CAPTCHA.example/api.js?k=1 WEB-412")
    expect ask("PROPOSE") == [policy_with(captcha)]
    expect ask("PROPOSE page=login") == [policy_with(captcha)]
    expect ask("PROPOSE page=home") == [only_self]
    expect ask("BLOCKED") == ["allowed=210 blocked=0"]
    expect ask("EVIDENCE") == ["script https://captcha.example login accepted-by=dana"]
    expect ask("EVIDENCE page=home").is_empty()
    expect ask("RULINGS")
      == ["script https://captcha.example login accepted dana 2027-03-01 WEB-412"]
    expect ask("TEST script-src 'self'") == [
      "allowed=200 blocked=10",
      "script https://captcha.example needed reports=10 browsers=10 pages=1",
    ]
    expect count_files_containing("api.js") == 0

    expect send("developer", "WITHDRAW script {captcha}") == "ERR ruling"
    change("WITHDRAW page=login script {captcha}")
    expect ask("PROPOSE") == [only_self]
  })
}

test "an acceptance outlasts a kill, its permit, the reports' retention and its developer's token" {
  data_permit = `"permits": {"font": ["data:"]}`
  with_config(data_permit, () => {
    header = "script-src 'self'; font-src 'self' data:; img-src 'self'"
    ruling = "font data * accepted dana 2027-03-01 icons"
    change("ACCEPT font data icons")
    scenarios.kill()
    start([])
    reconnect()
    expect ask("PROPOSE") == [header]
    expect ask("EVIDENCE") == ["font data: * accepted-by=dana"]
    expect ask("RULINGS") == [ruling]

    restart_with(all_fronts, "")
    expect ask("PROPOSE") == [only_self] and ask("EVIDENCE").is_empty()
    expect ask("RULINGS") == ["{ruling} idle"]

    scenarios.write_file("site.json", config_with(data_permit))
    move_clock(24h * 30)
    start(["DEVELOPER_TOKENS=eli:{token_of("eli")}"])
    wait(1m)
    expect send_as("eli", "PROPOSE") == "OK 1\n{header}"
    expect send_as("eli", "EVIDENCE") == "OK 1\nfont data: * accepted-by=dana"
    expect send_as("eli", "RULINGS") == "OK 1\n{ruling}"
  })
}

test "an accepted wildcard doesn't cancel backing" {
  with_config(tiles_permit, () => {
    send_tiles("east", [("a", 21), ("b", 21)])
    send_tiles("west", [("a", 19), ("b", 19)])
    change("ACCEPT image https://*.tiles.example maps")
    expect ask("PROPOSE")
      == ["{only_self} https://*.tiles.example https://a.tiles.example https://b.tiles.example"]
  })
}

// ## Rejecting

test "a rejection outranks the evidence and a page's acceptance, until it's replaced" {
  with_server(() => {
    send_crowd("east west", 1, 30, "home", "font https://grammar.example")
    expect ask("PROPOSE")[0].contains("https://grammar.example")

    change("REJECT font https://grammar.example addon")
    expect ask("PROPOSE") == [only_self] and ask("EVIDENCE").is_empty()
    expect ask("BLOCKED") == [
      "allowed=0 blocked=60",
      "font https://grammar.example rejected reports=60 browsers=60 pages=1",
    ]
    expect ask("TEST font-src *") == ["allowed=60 blocked=0"]

    expect send_as("eli", "ACCEPT page=home font https://grammar.example mine") == "OK 0"
    expect ask("PROPOSE") == [only_self]
    expect ask("RULINGS") == [
      "font https://grammar.example * rejected dana 2027-03-01 addon",
      "font https://grammar.example home accepted eli 2027-03-01 mine idle",
    ]

    expect send_as("eli", "ACCEPT font https://grammar.example ours") == "OK 0"
    expect ask("EVIDENCE") == [
      "font https://grammar.example * accepted-by=eli",
      "font https://grammar.example home accepted-by=eli",
      "font https://grammar.example home east=30/30 west=30/30",
    ]
  })
}

const any_tile = "{only_self} https://*.tiles.example"

fn send_tiles_with_ads() {
  send_tiles("east west", [("a", 15), ("b", 15), ("c", 1), ("ads", 5)])
  expect ask("PROPOSE") == [any_tile]
}

test "a wildcard over a rejected host gives way to its other hosts, even if it's accepted" {
  with_config(tiles_permit, () => {
    send_tiles_with_ads()
    for request in [
      "REJECT image https://ads.tiles.example tracker",
      "ACCEPT image https://*.tiles.example maps",
    ] {
      change(request)
      expect ask("PROPOSE") == [both_tiles]
      expect ask("EVIDENCE") == [
        "image https://a.tiles.example clinics east=15/36 west=15/36",
        "image https://b.tiles.example clinics east=15/36 west=15/36",
      ]
      expect ask("BLOCKED") == [
        "allowed=60 blocked=12",
        "image https://ads.tiles.example rejected reports=10 browsers=10 pages=1",
        "image https://c.tiles.example withheld reports=2 browsers=2 pages=1",
      ]
    }

    expect ask("RULINGS")[0] == "image https://*.tiles.example * accepted dana 2027-03-01 maps idle"
    change("WITHDRAW image https://ads.tiles.example")
    expect ask("PROPOSE") == [any_tile] and ask("PROPOSE page=home") == [any_tile]
  })
}

test "a wildcard is withheld just if it covers a rejected source of its kind, reported or not" {
  with_config(tiles_permit, () => {
    send_tiles_with_ads()
    change("REJECT script https://ads.tiles.example x")
    change("REJECT image https://tiles.example x")
    expect ask("PROPOSE") == [any_tile]

    change("REJECT image https://never.tiles.example x")
    expect ask("PROPOSE")
      == ["{only_self} https://a.tiles.example https://ads.tiles.example https://b.tiles.example"]
  })
}

test "a rejection withholds a source's HTTP twin, and 'unsafe-eval' over wasm-eval" {
  with_config(`"permits": {"script": ["http://old.example", "'unsafe-eval'"]}`, () => {
    send_crowd("east west", 1, 20, "home", "script http://old.example")
    send_crowd("east west", 1, 20, "home", "script eval")
    expect ask("PROPOSE") == [policy_with("'unsafe-eval' http://old.example")]

    change("REJECT script https://old.example x")
    change("REJECT script wasm-eval x")
    expect ask("PROPOSE") == [only_self]
    expect ask("BLOCKED") == [
      "allowed=0 blocked=80",
      "script eval withheld reports=40 browsers=40 pages=1",
      "script http://old.example withheld reports=40 browsers=40 pages=1",
    ]
  })
}

test "one browser's flood earns no host a withheld wildcard's place" {
  with_config(tiles_permit, () => {
    send_tiles_with_ads()
    change("REJECT image https://ads.tiles.example x")
    send_flood("east west north", "clinics", "image https://evil.tiles.example")
    expect ask("PROPOSE") == [both_tiles]
  })
}

test "a rejected source that has become the site's own loads, and can be withdrawn" {
  with_config(tiles_permit, () => {
    change("ACCEPT image https://*.tiles.example x")
    change("REJECT image https://www.tiles.example x")
    send_crowd("east west", 1, 1, "home", "image https://www.tiles.example")
    scenarios.write_file("site.json", config_with(tiles_permit).replace("portal", "www.tiles"))
    start([])
    reconnect()
    expect ask("PROPOSE") == [only_self]
    expect ask("BLOCKED") == ["allowed=2 blocked=0"]
    expect ask("TEST img-src 'none'")[1]
      == "image https://www.tiles.example needed reports=2 browsers=2 pages=1"

    change("WITHDRAW image https://www.tiles.example")
    expect ask("PROPOSE") == [any_tile]
  })
}

// ## Mistyped sources

test "a rejection of what no proposal could let load is refused" {
  with_config(`"permits": {"script": ["'unsafe-inline'"]}`, () => {
    send_crowd("east west", 1, 30, "home", "script inline")
    for topic in [
      "script unsafe-inline",
      "font htps://grammar.example",
      "script chrome-extension",
    ] {
      expect send("developer", "REJECT {topic} x") == "ERR source"
    }

    expect ask("RULINGS").is_empty()
    change("REJECT script inline x")
    expect ask("PROPOSE") == [only_self]

    expect send("east", "REPORT z home script self") == "ERR source"
    expect send("east", "REPORT z home script about") == "OK"
    expect ask("BLOCKED") == [
      "allowed=0 blocked=61 malformed=1",
      "script inline rejected reports=60 browsers=60 pages=1",
      "script about few-browsers reports=1 browsers=1 pages=1",
    ]
  })
}

test "whatever a proposal could let load can be rejected, even with no permit for it" {
  with_server(() => {
    for source in [
      "http://a.example", "https://a.example:8443", "data", "BLOB:", "inline", "eval", "wasm-eval",
    ] {
      change("REJECT font {source} x")
    }

    expect ask("RULINGS").size == 7
  })
}

test "a report of the word self is malformed, and can't count as blocked under 'self'" {
  with_server(() => {
    expect send("east", "REPORT z home script {each("self", "SELF", "self:")}") == "ERR source"
    expect ask("TEST script-src 'self'") == ["allowed=0 blocked=0 malformed=1"]
  })
}

test "a permit that's a bare word stops the start" {
  with_server(() => {
    for permits in [`{"font": ["data:"]}`, `{"image": ["*.tiles.example"]}`] {
      restart_with(all_fronts, `"permits": ` + permits)
      expect ask("PROPOSE") == [only_self]
    }

    scenarios.send_sigterm()
    for permits in [`{"font": ["data"]}`, `{"script": ["unsafe-inline"]}`] {
      message = failed_start(all_fronts, `"permits": ` + permits)
      expect message.contains("must be a source expression")
    }
  })
}

// ## Renamed fronts

test "a list of former names may be empty, or have a name with no reports" {
  with_server(() => {
    for formerly in [`{}`, `{"coast": []}`, `{"coast": ["never"]}`] {
      restart_with(["coast", "west"], `"formerly": ` + formerly)
      expect ask("PROPOSE") == [only_self]
    }
  })
}

test "a list of former names may repeat a name, or have its own front's" {
  with_server(() => {
    restart_with(["coast", "west"], `"formerly": {"coast": ["east", "coast", "east"]}`)
    expect ask("PROPOSE") == [only_self]
  })
}

test "malformed former names, or a key that isn't a front, stop the start" {
  with_server(() => {
    scenarios.send_sigterm()
    for (formerly, word) in [
      (`{"coast": "east"}`, "must be a list"),
      (`{"coast": ["a b"]}`, "isn't valid"),
      (`{"coast": [""]}`, "isn't valid"),
      (`{"coast": null}`, "null"),
      (`["east"]`, "formerly"),
      (`{"coast": ["east"], "coast": ["shore"]}`, "twice"),
      (`{"cost": ["east"]}`, "cost"),
      (`{"cost": []}`, "cost"),
      (`{"co st": ["east"]}`, "co st"),
      (`{"dana": ["east"]}`, "dana"),
    ] {
      expect failed_start(["coast", "west"], `"formerly": ` + formerly).contains(word)
    }
  })
}

test "a name that two fronts would share stops the start" {
  with_server(() => {
    scenarios.send_sigterm()
    for (formerly, name) in [
      (`{"coast": ["east"], "west": ["north", "east"]}`, "east"),
      (`{"coast": ["west"]}`, "west"),
      (`{"coast": ["west"], "west": ["coast"]}`, "west"),
      (`{"west": ["west"], "coast": ["west"]}`, "west"),
    ] {
      expect failed_start(["coast", "west"], `"formerly": ` + formerly)
        .contains("makes {name} a name of two")
    }
  })
}

const map = "image https://maps.example"
const coast_was_east = `"formerly": {"coast": ["east"]}`

test "a renamed front keeps its evidence, until the setting is taken out" {
  with_fronts(["east", "west"], "", () => {
    send_crowd("east", 1, 30, "clinics", map, tags: :shared)
    send_crowd("west", 101, 130, "clinics", map, tags: :shared)
    stored = stored_rows("reports")

    restart_with(["coast", "west"], coast_was_east)
    expect ask("PROPOSE") == ["{only_self} https://maps.example"]
    expect ask("EVIDENCE") == ["{map} clinics coast=30/30 west=30/30"]
    expect ask("SEEN {map}") == ["clinics coast=30/30 west=30/30"]
    expect ask("BLOCKED") == ["allowed=60 blocked=0"]
    expect ask("STATUS")
      == ["2027-03-01 east reports=30 rows=30", "2027-03-01 west reports=30 rows=30"]
    expect stored_rows("reports") == stored

    restart_with(["coast", "west"], "")
    expect ask("PROPOSE") == [only_self]
    expect ask("SEEN {map}") == ["clinics east=30/30 west=30/30"]
    expect ask("BLOCKED")
      == ["allowed=0 blocked=60", "{map} few-fronts reports=60 browsers=60 pages=1"]
  })
}

test "a browser that's seen under both of a front's names counts once" {
  with_fronts(["east", "west"], "", () => {
    send_crowd("east", 1, 12, "clinics", map, tags: :shared)
    send_crowd("west", 101, 130, "clinics", map, tags: :shared)
    restart_with(["coast", "west"], coast_was_east)
    send_crowd("coast", 6, 19, "clinics", map, tags: :shared)
    expect ask("PROPOSE") == [only_self]
    expect ask("SEEN {map}") == ["clinics coast=19/19 west=30/30"]

    send_crowd("coast", 20, 20, "clinics", map, tags: :shared)
    expect ask("EVIDENCE") == ["{map} clinics coast=20/20 west=30/30"]
    expect ask("STATUS") == [
      "2027-03-01 coast reports=15 rows=15",
      "2027-03-01 east reports=12 rows=12",
      "2027-03-01 west reports=30 rows=30",
    ]
  })
}

test "the percent is of the browsers seen under all of a front's names" {
  with_fronts(["east", "west"], "", () => {
    send_crowd("east", 1, 25, "clinics", map, tags: :shared)
    send_crowd("west", 101, 130, "clinics", map, tags: :shared)
    restart_with(["coast", "west"], coast_was_east)
    send_crowd("coast", 201, 425, "clinics", "script https://portal.example", tags: :shared)
    expect ask("EVIDENCE") == ["{map} clinics coast=25/250 west=30/30"]

    send_crowd("coast", 426, 426, "clinics", "script https://portal.example", tags: :shared)
    expect ask("PROPOSE") == [only_self]
  })
}

test "a front may have had several names, and only those that are listed count" {
  with_fronts(["east", "west"], "", () => {
    send_crowd("east", 1, 10, "clinics", map, tags: :shared)
    send_crowd("west", 101, 120, "clinics", map, tags: :shared)
    restart_with(["coast", "west"], coast_was_east)
    send_crowd("coast", 11, 20, "clinics", map, tags: :shared)

    both = `"formerly": {"shore": ["east", "coast"], "inland": ["west"]}`
    restart_with(["shore", "inland"], both)
    expect ask("EVIDENCE") == ["{map} clinics inland=20/20 shore=20/20"]

    restart_with(["shore", "inland"], `"formerly": {"shore": ["east"], "inland": ["west"]}`)
    expect ask("PROPOSE") == [only_self]
    expect ask("SEEN {map}") == ["clinics coast=10/10 inland=20/20 shore=10/10"]
  })
}

test "an add-on is seen to follow its browsers across a renaming" {
  with_fronts(["east", "west"], "", () => {
    send_crowd("east", 1, 100, "home", "script https://portal.example", tags: :shared)
    send_crowd("east", 1, 5, "home", "script {coupons}", tags: :shared)
    restart_with(["coast", "west"], coast_was_east)
    send_crowd("coast", 1, 100, "results", "script https://portal.example", tags: :shared)
    send_crowd("coast", 1, 5, "results", "script {coupons}", tags: :shared)
    numbers = "reports=10 browsers=5 pages=2"
    expect ask("BLOCKED") == ["allowed=200 blocked=10", "script {coupons} add-on {numbers}"]

    restart_with(["coast", "west"], "")
    expect ask("BLOCKED") == ["allowed=200 blocked=10", "script {coupons} few-browsers {numbers}"]
  })
}

test "a quota goes by the name that a report is saved under" {
  quota = `"retention": {"rows_per_front": 30}`
  with_fronts(["east", "west"], quota, () => {
    send_crowd("east", 1, 30, "clinics", map, tags: :shared)
    send_crowd("west", 101, 130, "clinics", map, tags: :shared)
    expect send("full", "FRONT {token_of("east")}") == "OK"
    expect send("full", "REPORT b31 clinics {map}") == "ERR quota"

    restart_with(["coast", "west"], "{quota}, {coast_was_east}")
    send_crowd("coast", 31, 31, "clinics", map, tags: :shared)
    expect ask("BLOCKED") == ["allowed=61 blocked=0 over-quota=1"]
    expect ask("STATUS") == [
      "2027-03-01 coast reports=1 rows=1",
      "2027-03-01 east reports=30 rows=30 over-quota=1",
      "2027-03-01 west reports=30 rows=30",
    ]
  })
}

test "one front's flood earns nothing, under however many of its names" {
  with_fronts(["east", "west"], "", () => {
    send_crowd("east", 1, 100, "clinics", map, tags: :shared)
    restart_with(["coast", "west"], `"formerly": {"coast": ["east", "coast", "east"]}`)
    send_crowd("coast", 101, 200, "clinics", map, tags: :shared)
    expect ask("SEEN {map}") == ["clinics coast=200/200"]
    expect ask("BLOCKED")
      == ["allowed=0 blocked=200", "{map} few-fronts reports=200 browsers=200 pages=1"]
  })
}

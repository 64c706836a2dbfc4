// The scenes in this folder run the real main on a simulated network, disk and clock.
import server/scenarios { close, power_loss, start, write_bytes }
import ../main

// ## Running the server

pub const all_fronts: List<Text> = ["east", "west", "north"]

pub fn token_of(name: Str) -> Text { "{name}-0123456789abcdef" }

fn front_tokens(fronts: [Text]) -> Text {
  "FRONT_TOKENS={fronts.map(front => "{front}:{token_of(front)}").join(",")}"
}

// `fields` are added to the smallest configuration that's valid.
pub fn config_with(fields: Str) -> Text {
  separator = if fields.is_empty() { "" } else { ", " }
  `{"origin": "https://portal.example"` + separator + fields + "}"
}

pub fn with_server(scenario: fn()) { with_config("", scenario) }

pub fn with_config(fields: Str, scenario: fn()) { with_fronts(all_fronts, fields, scenario) }

// Starts the server, and signs in a connection for each front and one called "developer".
pub fn with_fronts(fronts: [Text], fields: Str, scenario: fn()) {
  config = config_with(fields)
  settings: List<Text> = [
    "--listen",
    "127.0.0.1:8090",
    "--config",
    "site.json",
    front_tokens(fronts),
    "DEVELOPER_TOKENS=dana:{token_of("dana")},eli:{token_of("eli")}",
  ]
  scenarios.run(
    main.main,
    settings: settings.map(setting => setting[..]),
    files: [("site.json", config)],
    () => {
      sign_in(fronts)
      scenario()
    },
  )
}

fn sign_in(fronts: [Text]) {
  for front in fronts { expect send(front, "FRONT {token_of(front)}") == "OK" }
  expect send("developer", "DEVELOPER {token_of("dana")}") == "OK"
}

// Replaces the connections that a restart has ended.
pub fn reconnect(fronts: [Text] = all_fronts) {
  for connection in fronts { close(connection) }
  close("developer")
  sign_in(fronts)
}

// Restarts the server with just these fronts. Only the developer signs in again.
pub fn restart_with(fronts: [Text], fields: Str) {
  scenarios.write_file("site.json", config_with(fields))
  start([front_tokens(fronts)])
  reconnect(fronts: [])
}

pub fn lose_power_and_restart() {
  power_loss()
  start([])
  reconnect()
}

// Returns the message of a server that won't start with these settings. No other may be running.
pub fn failed_start(fronts: [Text], fields: Str) -> Text {
  scenarios.write_file("site.json", config_with(fields))
  ended = scenarios.run_command("{front_tokens(fronts)} --listen 127.0.0.1:8090 --config site.json")
  expect ended.exit_code == 2
  ended.stderr
}

// ## Talking to it

// Sends lines on the named connection, which stays open. Returns the reply, which is empty if there
// wasn't one.
pub fn send(connection: Str, request: Str) -> Text {
  write_bytes(connection, "{request}\n", 10s).bytes().utf8_lossy().trim_end()
}

// Returns the lines of a developer's answer, after its "OK n".
pub fn ask(query: Str) -> List<Text> {
  reply = send("developer", query)
  lines = reply.lines()
  expect lines[0] == "OK {lines.size - 1}"
  lines[1..].map(line => "{line}")
}

// Dana makes a change, which has to be confirmed.
pub fn change(request: Str) { expect send("developer", request) == "OK 0" }

// Sends a request on a connection of its own, and returns the reply that follows the sign-in's.
pub fn send_as(developer: Str, request: Str) -> Text {
  expect send(developer, "DEVELOPER {token_of(developer)}") == "OK"
  reply = send(developer, request)
  close(developer)
  reply
}

// Whether each front has browser tags of its own, or a number means the same browser at all of
// them.
pub type Tags = own | shared

// At each front, the browsers numbered `first` to `last` each send a report such as "font data" on
// each page type, and all are confirmed. `fronts` and `pages` are lists of words.
pub fn send_crowd(
  fronts: Str,
  first: Int,
  last: Int,
  pages: Str,
  report: Str,
  tags: Tags = :own,
  repeats: Int = 1,
) {
  for front in fronts.words() {
    expect send("crowd", "FRONT {token_of(front)}") == "OK"
    prefix: Text = if tags is :own { "{front}-" } else { "b" }
    for page in pages.words() {
      lines = List.filled_by((last - first + 1) * repeats, i => {
        "REPORT {prefix}{first + i / repeats} {page} {report}"
      })

      expect send("crowd", lines.join("\n")) == lines.map(_ => "OK").join("\n")
    }

    close("crowd")
  }
}

// The browsers load the site's own script, which shows that they were on those pages.
pub fn send_visits(fronts: Str, first: Int, last: Int, pages: Str) {
  send_crowd(fronts, first, last, pages, "script https://portal.example")
}

// One browser sends the report a thousand times on each page type, through each front.
pub fn send_flood(fronts: Str, pages: Str, report: Str) {
  send_crowd(fronts, 0, 0, pages, report, tags: :shared, repeats: 1_000)
}

// ## What several scenes send and expect

pub const coupons = "https://coupons.example"
pub const tiles_permit = `"permits": {"image": ["https://*.tiles.example"]}`

pub const only_self = "script-src 'self'; font-src 'self'; img-src 'self'"
pub const any_tile = "{only_self} https://*.tiles.example"
pub const both_tiles = "{only_self} https://a.tiles.example https://b.tiles.example"

pub fn policy_with(script: Str) -> Text {
  "script-src 'self' {script}; font-src 'self'; img-src 'self'"
}

// Each host is reported by that many browsers, which report nothing else.
pub fn send_tiles(fronts: Str, hosts: [(Str, Int)], page: Str = "clinics") {
  var sent = 0
  for (host, browsers) in hosts {
    send_crowd(fronts, sent + 1, sent + browsers, page, "image https://{host}.tiles.example")
    sent += browsers
  }
}

// A developer looks into a source, and corrects the proposal with rulings.
import tasks
import server/scenarios {
  count_files_containing, count_writes_containing, move_clock, set_disk_fault, start, wait,
}
import ./harness {
  all_fronts, any_tile, ask, both_tiles, change, config_with, failed_start, lose_power_and_restart,
  only_self, policy_with, reconnect, restart_with, send, send_as, send_crowd, send_flood,
  send_tiles, send_visits, tiles_permit, token_of, with_config, with_fronts, with_server,
}

with scenarios

// ## Looking into a source

const captcha = "https://captcha.example"

fn send_sign_ins() {
  send_visits("east west", 1, 100, "login")
  send_crowd("east west", 1, 5, "login", "script {captcha}")
}

test "a developer sees where a source was reported, and by how many of each front's browsers" {
  with_server(() => {
    send_sign_ins()
    expect ask("SEEN script {captcha}") == ["login east=5/100 west=5/100"]
    expect ask("SEEN page=home script {captcha}").is_empty()
    expect ask("SEEN image {captcha}").is_empty()

    send_crowd("north", 1, 2, "booking", "script {captcha}")
    send_visits("north", 1, 3, "login")
    expect ask("SEEN script https://CAPTCHA.example/api.js")
      == ["booking north=2/2", "login east=5/100 west=5/100"]
    expect ask("SEEN page=login script https://portal.example")
      == ["login east=100/100 north=3/3 west=100/100"]
  })
}

test "a bad SEEN gets the first error that applies" {
  with_server(() => {
    for (request, reason) in [
      ("SEEN", "args"),
      ("SEEN page=/ script", "args"),
      ("SEEN script data extra", "args"),
      ("SEEN page=/ style *", "page"),
      ("SEEN page=home style *", "kind"),
      ("SEEN image https://*.tiles.example", "source"),
    ] {
      expect send("developer", request) == "ERR {reason}"
    }
  })
}

// ## Keeping rulings

test "a ruling replaces the one with the same kind, source and page, and no other" {
  with_config(tiles_permit, () => {
    change("ACCEPT page=login script https://A.example:443/api.js?k=1 first")
    change("ACCEPT script https://a.example second")
    change("ACCEPT image https://a.example third")
    change("ACCEPT image *.TILES.example fourth")
    change("REJECT script blob:https://a.example/inject.js fifth")
    move_clock(24h)
    expect send_as("eli", "ACCEPT page=login script https://a.example sixth") == "OK 0"
    expect send_as("eli", "REJECT image https://a.example seventh") == "OK 0"
    expect ask("RULINGS") == [
      "image https://*.tiles.example * accepted dana 2027-03-01 fourth",
      "image https://a.example * rejected eli 2027-03-02 seventh",
      "script blob * rejected dana 2027-03-01 fifth",
      "script https://a.example * accepted dana 2027-03-01 second",
      "script https://a.example login accepted eli 2027-03-02 sixth",
    ]
    expect count_writes_containing("api.js") == 0 and count_writes_containing("inject.js") == 0

    for topic in ["script https://a.example", "image https://*.tiles.example"] {
      change("WITHDRAW {topic}")
      expect send("developer", "WITHDRAW {topic}") == "ERR ruling"
    }

    expect ask("RULINGS") == [
      "image https://a.example * rejected eli 2027-03-02 seventh",
      "script blob * rejected dana 2027-03-01 fifth",
      "script https://a.example login accepted eli 2027-03-02 sixth",
    ]
  })
}

test "a bad ruling gets the first error that applies, and changes nothing" {
  with_config(tiles_permit, () => {
    for (request, reason) in [
      ("ACCEPT script inline x", "permit"),
      ("ACCEPT script chrome-extension x", "permit"),
      ("ACCEPT script http://a.example x", "permit"),
      ("ACCEPT script https://*.tiles.example x", "permit"),
      ("ACCEPT image https://*.example x", "permit"),
      ("ACCEPT image https://*.eu.tiles.example x", "permit"),
      ("ACCEPT image https://*.tiles.example:8443 x", "permit"),
      ("REJECT image https://*.tiles.example x", "source"),
      ("REJECT script https://portal.example x", "source"),
      ("REJECT script chrome-extension://abc/inject.js a/b", "source"),
      ("ACCEPT script self x", "permit"),
      ("ACCEPT script https://PORTAL.example/app.js a/b", "source"),
      ("ACCEPT image * x", "source"),
      ("ACCEPT image https://* x", "source"),
      ("ACCEPT image http://*.tiles.example x", "source"),
      ("ACCEPT image https://*.tiles.example:* x", "source"),
      ("ACCEPT image a.example x", "source"),
      ("ACCEPT script 'unsafe-eval' x", "source"),
      ("WITHDRAW image *", "source"),
      ("ACCEPT script https://a.example", "args"),
      ("ACCEPT page=/ script https://a.example", "args"),
      ("ACCEPT script https://a.example two words", "args"),
      ("REJECT page=home script https://a.example x", "args"),
      ("REJECT page=/ script https://a.example", "args"),
      ("WITHDRAW script https://a.example x", "args"),
      ("WITHDRAW", "args"),
      ("RULINGS page=/", "args"),
      ("ACCEPT page=* style * a/b", "page"),
      ("ACCEPT style inline a/b", "kind"),
      ("ACCEPT script inline a/b", "note"),
      ("REJECT script inline {"a".repeat(65)}", "note"),
      ("WITHDRAW script https://portal.example", "ruling"),
      ("WITHDRAW script https://*.example", "ruling"),
    ] {
      expect send("developer", request) == "ERR {reason}"
    }

    expect send("east", "ACCEPT script https://a.example x") == "ERR unknown"
    expect send("west", "RULINGS") == "ERR unknown"
    expect send("stranger", "REJECT script https://a.example x") == "ERR denied"
    expect ask("RULINGS").is_empty() and ask("STATUS").is_empty()
  })
}

test "a ruling that can't be saved gets ERR down" {
  with_server(() => {
    set_disk_fault(:full)
    expect send_as("eli", "REJECT script eval x") == "ERR down"
    expect ask("RULINGS").is_empty()
  })
}

test "whatever fails, a confirmed change of ruling is kept, and the other rulings are too" {
  with_server(() => {
    change("ACCEPT script https://a.example old")
    change("REJECT script inline other")
    other = "script inline * rejected dana 2027-03-01 other"
    (request, wanted) = each<(Text, List<Text>)>(
      (
        "REJECT script https://a.example new",
        ["script https://a.example * rejected dana 2027-03-01 new", other],
      ),
      ("WITHDRAW script https://a.example", [other]),
    )
    before = ask("RULINGS")
    reply = simulate(() => send("developer", request))

    lose_power_and_restart()
    after = ask("RULINGS")
    expect after == wanted or (after == before and reply != "OK 0")
  })
}

test "developers who act at once lose no ruling, and just one can withdraw the same one" {
  with_server(() => {
    change("REJECT script eval x")
    replies = simulate(only: [], () => tasks.map_index(3, i => {
      connection = "dana-{i}"
      expect send(connection, "DEVELOPER {token_of("dana")}") == "OK"
      expect send(connection, "ACCEPT page=p{i} font https://a.example x") == "OK 0"
      send(connection, "WITHDRAW script eval")
    }))

    expect replies.sorted() == ["ERR ruling", "ERR ruling", "OK 0"]
    expect ask("RULINGS")
      == List.filled_by(3, i => "font https://a.example p{i} accepted dana 2027-03-01 x")
  })
}

test "a developer's name is one word in a ruling's line" {
  with_server(() => {
    start(["DEVELOPER_TOKENS=Dana Côté:{token_of("dana")}"])
    reconnect()
    change("REJECT script eval x")
    expect ask("RULINGS") == ["script eval * rejected Dana%20Côté 2027-03-01 x"]
  })
}

// ## Accepting

test "an acceptance adds its source to the proposals for its page type and the whole site" {
  with_server(() => {
    send_sign_ins()
    change("ACCEPT page=login script https://CAPTCHA.example/api.js?k=1 WEB-412")
    expect ask("PROPOSE") == [policy_with(captcha)]
    expect ask("PROPOSE page=login") == [policy_with(captcha)]
    expect ask("PROPOSE page=home") == [only_self]
    expect ask("BLOCKED") == ["allowed=210 blocked=0"]
    expect ask("EVIDENCE") == ["script https://captcha.example login accepted-by=dana"]
    expect ask("EVIDENCE page=home").is_empty()
    expect ask("RULINGS")
      == ["script https://captcha.example login accepted dana 2027-03-01 WEB-412"]
    expect ask("TEST script-src 'self'") == [
      "allowed=200 blocked=10",
      "script https://captcha.example needed reports=10 browsers=10 pages=1",
    ]
    expect count_files_containing("api.js") == 0

    expect send("developer", "WITHDRAW script {captcha}") == "ERR ruling"
    change("WITHDRAW page=login script {captcha}")
    expect ask("PROPOSE") == [only_self]
  })
}

test "an acceptance outlasts a kill, its permit, the reports' retention and its developer's token" {
  data_permit = `"permits": {"font": ["data:"]}`
  with_config(data_permit, () => {
    header = "script-src 'self'; font-src 'self' data:; img-src 'self'"
    ruling = "font data * accepted dana 2027-03-01 icons"
    change("ACCEPT font data icons")
    scenarios.kill()
    start([])
    reconnect()
    expect ask("PROPOSE") == [header]
    expect ask("EVIDENCE") == ["font data: * accepted-by=dana"]
    expect ask("RULINGS") == [ruling]

    restart_with(all_fronts, "")
    expect ask("PROPOSE") == [only_self] and ask("EVIDENCE").is_empty()
    expect ask("RULINGS") == ["{ruling} idle"]

    scenarios.write_file("site.json", config_with(data_permit))
    move_clock(24h * 30)
    start(["DEVELOPER_TOKENS=eli:{token_of("eli")}"])
    wait(1m)
    expect send_as("eli", "PROPOSE") == "OK 1\n{header}"
    expect send_as("eli", "EVIDENCE") == "OK 1\nfont data: * accepted-by=dana"
    expect send_as("eli", "RULINGS") == "OK 1\n{ruling}"
  })
}

test "an accepted wildcard doesn't cancel backing" {
  with_config(tiles_permit, () => {
    send_tiles("east", [("a", 21), ("b", 21)])
    send_tiles("west", [("a", 19), ("b", 19)])
    change("ACCEPT image https://*.tiles.example maps")
    expect ask("PROPOSE")
      == ["{only_self} https://*.tiles.example https://a.tiles.example https://b.tiles.example"]
  })
}

test "an accepted source that has become the site's own keeps its entry until it's withdrawn" {
  with_fronts(["east", "west"], "", () => {
    change("ACCEPT script https://www.example x")
    scenarios.write_file("site.json", `{"origin": "https://www.example"}`)
    start([])
    reconnect(["east", "west"])
    expect ask("PROPOSE") == [policy_with("https://www.example")]
    expect send("developer", "ACCEPT script https://www.example y") == "ERR source"

    change("WITHDRAW script https://www.example")
    expect ask("PROPOSE") == [only_self]
  })
}

// ## Rejecting

test "a rejection outranks the evidence and a page's acceptance, until it's replaced" {
  with_server(() => {
    send_crowd("east west", 1, 30, "home", "font https://grammar.example")
    expect ask("PROPOSE")[0].contains("https://grammar.example")

    change("REJECT font https://grammar.example addon")
    expect ask("PROPOSE") == [only_self] and ask("EVIDENCE").is_empty()
    expect ask("BLOCKED") == [
      "allowed=0 blocked=60",
      "font https://grammar.example rejected reports=60 browsers=60 pages=1",
    ]
    expect ask("TEST font-src *") == ["allowed=60 blocked=0"]

    expect send_as("eli", "ACCEPT page=home font https://grammar.example mine") == "OK 0"
    expect ask("PROPOSE") == [only_self]
    expect ask("RULINGS") == [
      "font https://grammar.example * rejected dana 2027-03-01 addon",
      "font https://grammar.example home accepted eli 2027-03-01 mine idle",
    ]

    expect send_as("eli", "ACCEPT font https://grammar.example ours") == "OK 0"
    expect ask("EVIDENCE") == [
      "font https://grammar.example * accepted-by=eli",
      "font https://grammar.example home accepted-by=eli",
      "font https://grammar.example home east=30/30 west=30/30",
    ]
  })
}

fn send_tiles_with_ads() {
  send_tiles("east west", [("a", 15), ("b", 15), ("c", 1), ("ads", 5)])
  expect ask("PROPOSE") == [any_tile]
}

test "a wildcard over a rejected host gives way to its other hosts, even if it's accepted" {
  with_config(tiles_permit, () => {
    send_tiles_with_ads()
    for request in [
      "REJECT image https://ads.tiles.example tracker",
      "ACCEPT image https://*.tiles.example maps",
    ] {
      change(request)
      expect ask("PROPOSE") == [both_tiles]
      expect ask("EVIDENCE") == [
        "image https://a.tiles.example clinics east=15/36 west=15/36",
        "image https://b.tiles.example clinics east=15/36 west=15/36",
      ]
      expect ask("BLOCKED") == [
        "allowed=60 blocked=12",
        "image https://ads.tiles.example rejected reports=10 browsers=10 pages=1",
        "image https://c.tiles.example withheld reports=2 browsers=2 pages=1",
      ]
    }

    expect ask("RULINGS")[0] == "image https://*.tiles.example * accepted dana 2027-03-01 maps idle"
    change("WITHDRAW image https://ads.tiles.example")
    expect ask("PROPOSE") == [any_tile] and ask("PROPOSE page=home") == [any_tile]
  })
}

test "a wildcard is withheld just if it covers a rejected source of its kind, reported or not" {
  with_config(tiles_permit, () => {
    send_tiles_with_ads()
    change("REJECT script https://ads.tiles.example x")
    change("REJECT image https://tiles.example x")
    expect ask("PROPOSE") == [any_tile]

    change("REJECT image https://never.tiles.example x")
    expect ask("PROPOSE")
      == ["{only_self} https://a.tiles.example https://ads.tiles.example https://b.tiles.example"]
  })
}

test "a rejection withholds a source's HTTP twin, and 'unsafe-eval' over wasm-eval" {
  with_config(`"permits": {"script": ["http://old.example", "'unsafe-eval'"]}`, () => {
    send_crowd("east west", 1, 20, "home", "script http://old.example")
    send_crowd("east west", 1, 20, "home", "script eval")
    expect ask("PROPOSE") == [policy_with("'unsafe-eval' http://old.example")]

    change("REJECT script https://old.example x")
    change("REJECT script wasm-eval x")
    expect ask("PROPOSE") == [only_self]
    expect ask("BLOCKED") == [
      "allowed=0 blocked=80",
      "script eval withheld reports=40 browsers=40 pages=1",
      "script http://old.example withheld reports=40 browsers=40 pages=1",
    ]
  })
}

test "one browser's flood earns no host a withheld wildcard's place" {
  with_config(tiles_permit, () => {
    send_tiles_with_ads()
    change("REJECT image https://ads.tiles.example x")
    send_flood("east west north", "clinics", "image https://evil.tiles.example")
    expect ask("PROPOSE") == [both_tiles]
  })
}

test "a rejected source that has become the site's own loads, and can be withdrawn" {
  with_config(tiles_permit, () => {
    change("ACCEPT image https://*.tiles.example x")
    change("REJECT image https://www.tiles.example x")
    send_crowd("east west", 1, 1, "home", "image https://www.tiles.example")
    scenarios.write_file("site.json", config_with(tiles_permit).replace("portal", "www.tiles"))
    start([])
    reconnect()
    expect ask("PROPOSE") == [only_self]
    expect ask("BLOCKED") == ["allowed=2 blocked=0"]
    expect ask("TEST img-src 'none'")[1]
      == "image https://www.tiles.example needed reports=2 browsers=2 pages=1"

    change("WITHDRAW image https://www.tiles.example")
    expect ask("PROPOSE") == [any_tile]
  })
}

// ## Mistyped sources

test "a rejection of what no proposal could let load is refused" {
  with_config(`"permits": {"script": ["'unsafe-inline'"]}`, () => {
    send_crowd("east west", 1, 30, "home", "script inline")
    for topic in [
      "script unsafe-inline",
      "font htps://grammar.example",
      "script chrome-extension",
    ] {
      expect send("developer", "REJECT {topic} x") == "ERR source"
    }

    expect ask("RULINGS").is_empty()
    change("REJECT script inline x")
    expect ask("PROPOSE") == [only_self]

    expect send("east", "REPORT z home script self") == "ERR source"
    expect send("east", "REPORT z home script about") == "OK"
    expect ask("BLOCKED") == [
      "allowed=0 blocked=61 malformed=1",
      "script inline rejected reports=60 browsers=60 pages=1",
      "script about few-browsers reports=1 browsers=1 pages=1",
    ]
  })
}

test "whatever a proposal could let load can be rejected, even with no permit for it" {
  with_server(() => {
    for source in [
      "http://a.example", "https://a.example:8443", "data", "BLOB:", "inline", "eval", "wasm-eval",
    ] {
      change("REJECT font {source} x")
    }

    expect ask("RULINGS").size == 7
  })
}

test "a report of the word self is malformed, and can't count as blocked under 'self'" {
  with_server(() => {
    expect send("east", "REPORT z home script {each("self", "SELF", "self:")}") == "ERR source"
    expect ask("TEST script-src 'self'") == ["allowed=0 blocked=0 malformed=1"]
  })
}

test "a permit that's a bare word stops the start" {
  with_server(() => {
    for permits in [`{"font": ["data:"]}`, `{"image": ["*.tiles.example"]}`] {
      restart_with(all_fronts, `"permits": ` + permits)
      expect ask("PROPOSE") == [only_self]
    }

    scenarios.send_sigterm()
    for permits in [`{"font": ["data"]}`, `{"script": ["unsafe-inline"]}`] {
      message = failed_start(all_fronts, `"permits": ` + permits)
      expect message.contains("must be a source expression")
    }
  })
}

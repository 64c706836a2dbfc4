// What's proposed under a permitted wildcard.
import server/scenarios
import ./harness {
  any_tile, ask, both_tiles, change, coupons, only_self, policy_with, send_crowd, send_flood,
  send_tiles, send_visits, tiles_permit, with_config, with_fronts,
}

with scenarios

// ## A wildcard's hosts

test "hosts are proposed when one front vouches for them, and another for their wildcard" {
  with_config(tiles_permit, () => {
    send_tiles("east", [("a", 21), ("b", 21)])
    send_tiles("west", [("a", 19), ("b", 19)])
    expect ask("PROPOSE") == [both_tiles]
    expect ask("BLOCKED") == ["allowed=80 blocked=0"]
    expect ask("EVIDENCE") == [
      "image https://a.tiles.example clinics east=21/42 west=19/38",
      "image https://b.tiles.example clinics east=21/42 west=19/38",
    ]
  })
}

test "backing counts for nothing where the wildcard is proposed" {
  with_config(tiles_permit, () => {
    send_tiles("east", [("a", 21), ("b", 19), ("c", 19)])
    send_tiles("west", [("a", 19), ("b", 19), ("c", 19)])
    expect ask("PROPOSE") == [any_tile]
    expect ask("EVIDENCE") == ["image https://*.tiles.example clinics east=38/59 west=57/57"]
  })
}

test "one browser's flood doesn't get a host backed" {
  with_config(tiles_permit, () => {
    send_tiles("east", [("a", 21), ("b", 21), ("evil", 25)])
    send_tiles("west", [("a", 19), ("b", 19)])
    send_flood("west", "clinics", "image https://evil.tiles.example")
    expect ask("PROPOSE") == [both_tiles]
    expect ask("BLOCKED") == [
      "allowed=80 blocked=1025",
      "image https://evil.tiles.example few-fronts reports=1025 browsers=26 pages=1",
    ]
  })
}

test "a front backs hosts only on a page type where it vouches for their wildcard" {
  with_config(tiles_permit, () => {
    (browsers, page) = each((9, "clinics"), (19, "home"))
    send_tiles("east", [("a", 21), ("b", 21)])
    send_tiles("west", [("a", browsers), ("b", browsers)], page)
    expect ask("PROPOSE") == [only_self]
  })
}

test "two browsers are enough to back a host" {
  with_config(tiles_permit, () => {
    send_tiles("east", [("a", 21), ("b", 21)])
    send_tiles("west", [("a", 18), ("b", 2)])
    expect ask("PROPOSE") == [both_tiles]
    expect ask("EVIDENCE") == [
      "image https://a.tiles.example clinics east=21/42 west=18/20",
      "image https://b.tiles.example clinics east=21/42 west=2/20",
    ]
  })
}

test "a backing front is in the evidence, even if enough others vouch" {
  with_config(tiles_permit, () => {
    send_tiles("east north", [("a", 21)])
    send_tiles("west", [("a", 19), ("b", 19)])
    expect ask("EVIDENCE")
      == ["image https://a.tiles.example clinics east=21/21 north=21/21 west=19/38"]
  })
}

test "a wildcard that's proposed for one page type doesn't cancel backing on another" {
  with_config(tiles_permit, () => {
    send_tiles("east", [("a", 21), ("b", 21)])
    send_tiles("west", [("a", 19), ("b", 19)])
    send_tiles("east west", [("a", 19), ("b", 19)], "home")
    expect ask("PROPOSE page=clinics") == [both_tiles]
    expect ask("PROPOSE page=home") == [any_tile]
  })
}

test "a host that no front vouches for is left out beside its neighbour" {
  with_config(tiles_permit, () => {
    send_tiles("east", [("a", 21), ("b", 19)])
    send_tiles("west", [("a", 19), ("b", 19)])
    expect ask("BLOCKED") == [
      "allowed=40 blocked=38",
      "image https://b.tiles.example few-fronts reports=38 browsers=38 pages=1",
    ]
  })
}

test "a front that vouches for one host backs its neighbour, if another front vouches for that" {
  with_config(tiles_permit, () => {
    send_tiles("east", [("a", 500), ("b", 500)])
    send_tiles("west", [("a", 20), ("b", 19)])
    expect ask("PROPOSE") == [both_tiles]
    expect ask("EVIDENCE") == [
      "image https://a.tiles.example clinics east=500/1000 west=20/39",
      "image https://b.tiles.example clinics east=500/1000 west=19/39",
    ]
    expect ask("BLOCKED") == ["allowed=1039 blocked=0"]
  })
}

test "backing a neighbour takes two browsers, and another front that vouches for the neighbour" {
  with_config(tiles_permit, () => {
    send_tiles("east", [("a", 500), ("b", 500), ("evil", 2)])
    send_tiles("west", [("a", 500), ("b", 1), ("evil", 2)])
    expect ask("PROPOSE") == ["{only_self} https://a.tiles.example"]
    expect ask("BLOCKED") == [
      "allowed=1000 blocked=505",
      "image https://b.tiles.example few-fronts reports=501 browsers=501 pages=1",
      "image https://evil.tiles.example few-browsers reports=4 browsers=4 pages=1",
    ]
  })
}

test "a service that gives each front its own hosts loses its wildcard as traffic grows" {
  with_fronts(["east", "west"], tiles_permit, () => {
    send_tiles("east", [("a", 19), ("b", 19)])
    send_tiles("west", [("c", 19), ("d", 19)])
    expect ask("PROPOSE") == [any_tile]

    for (front, browser, host) in [
      ("east", 39, "a"),
      ("east", 40, "b"),
      ("west", 39, "c"),
      ("west", 40, "d"),
    ] {
      send_crowd(front, browser, browser, "clinics", "image https://{host}.tiles.example")
    }

    expect ask("PROPOSE") == [only_self]
    expect ask("BLOCKED") == [
      "allowed=0 blocked=80",
      "image https://a.tiles.example few-fronts reports=20 browsers=20 pages=1",
      "image https://b.tiles.example few-fronts reports=20 browsers=20 pages=1",
      "image https://c.tiles.example few-fronts reports=20 browsers=20 pages=1",
      "image https://d.tiles.example few-fronts reports=20 browsers=20 pages=1",
    ]

    change("ACCEPT image https://*.tiles.example maps")
    expect ask("BLOCKED") == ["allowed=80 blocked=0"]
  })
}

test "a vote for a rejected host still lets its front back a neighbour" {
  with_fronts(["east", "west"], tiles_permit, () => {
    send_tiles("east", [("b", 500)])
    send_tiles("west", [("ads", 20), ("b", 2)])
    change("REJECT image https://ads.tiles.example x")
    expect ask("PROPOSE") == ["{only_self} https://b.tiles.example"]
    expect ask("EVIDENCE") == ["image https://b.tiles.example clinics east=500/500 west=2/22"]
  })
}

// ## Add-ons under a wildcard

const cdn_permit = `"permits": {"script": ["https://*.cdn.example"]}`

// Forty of the browsers that have no add-on each need one of four hosts.
fn send_clinic_visits(fronts: Str) {
  for i in 0..4 {
    send_crowd(fronts, 501 + 10 * i, 510 + 10 * i, "clinics", "script https://t{i}.cdn.example")
  }
}

test "two add-ons don't earn their wildcard together" {
  with_config(cdn_permit, () => {
    send_visits("east west", 1, 1_000, "home results")
    send_crowd("east west", 1, 60, "home results", "script https://coupons.cdn.example")
    send_crowd("east west", 61, 120, "home results", "script https://toolbar.cdn.example")
    expect ask("PROPOSE") == [only_self]
    expect ask("EVIDENCE").is_empty()
    expect ask("BLOCKED") == [
      "allowed=4000 blocked=480",
      "script https://coupons.cdn.example add-on reports=240 browsers=120 pages=2",
      "script https://toolbar.cdn.example add-on reports=240 browsers=120 pages=2",
    ]

    change("REJECT script https://coupons.cdn.example x")
    expect ask("PROPOSE") == [only_self]
  })
}

test "an add-on on other pages doesn't take out a wildcard that one page needs" {
  with_config(cdn_permit, () => {
    send_visits("east west", 1, 2_000, "home results")
    send_crowd("east west", 1, 60, "home results", "script https://coupons.cdn.example")
    send_clinic_visits("east west")
    expect ask("PROPOSE") == [policy_with("https://*.cdn.example")]
    expect ask("EVIDENCE") == ["script https://*.cdn.example clinics east=40/40 west=40/40"]

    change("REJECT script https://coupons.cdn.example x")
    hosts = List.filled_by(4, i => "https://t{i}.cdn.example")
    expect ask("PROPOSE") == [policy_with(hosts.join(" "))]
  })
}

test "a service earns its wildcard, though each of its hosts follows a few browsers" {
  with_config(cdn_permit, () => {
    send_visits("east west", 1, 1_000, "home results")
    for i in 0..20 {
      send_crowd(
        "east west",
        2_001 + 3 * i,
        2_003 + 3 * i,
        "waiting call",
        "script https://v{i}.cdn.example",
      )
    }

    expect ask("PROPOSE") == [policy_with("https://*.cdn.example")]
    expect ask("BLOCKED") == ["allowed=4240 blocked=0"]
  })
}

test "an add-on is still called one when a front vouches for its wildcard" {
  with_config(cdn_permit, () => {
    send_visits("east west", 1, 1_000, "home results")
    send_crowd("east west", 1, 10, "home results", "script https://coupons.cdn.example")
    send_clinic_visits("east")
    expect ask("BLOCKED") == [
      "allowed=4000 blocked=80",
      "script https://coupons.cdn.example add-on reports=40 browsers=20 pages=2",
      "script https://t0.cdn.example few-fronts reports=10 browsers=10 pages=1",
      "script https://t1.cdn.example few-fronts reports=10 browsers=10 pages=1",
      "script https://t2.cdn.example few-fronts reports=10 browsers=10 pages=1",
      "script https://t3.cdn.example few-fronts reports=10 browsers=10 pages=1",
    ]
  })
}

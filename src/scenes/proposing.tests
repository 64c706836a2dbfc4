// What's proposed for a site's traffic, and what a developer is told about the rest.
import server/scenarios
import ./harness {
  ask, coupons, only_self, policy_with, restart_with, send, send_crowd, send_flood, send_visits,
  with_config, with_fronts, with_server,
}

with scenarios

// ## Queries

test "a policy is tested against every retained report, including repeats" {
  with_server(() => {
    for (front, report) in [
      ("east", "b1 home script https://portal.example/app.js"),
      ("east", "b1 home script https://cdn.example"),
      ("east", "b1 home script https://cdn.example"),
      ("west", "b1 booking script https://cdn.example"),
      ("west", "b1 booking image https://cdn.example"),
      ("west", "b1 booking font data"),
      ("west", "b2 booking font data"),
    ] {
      expect send(front, "REPORT {report}") == "OK"
    }

    expect ask("TEST default-src 'self'; img-src *") == [
      "allowed=2 blocked=5",
      "font data few-browsers reports=2 browsers=2 pages=1",
      "script https://cdn.example few-browsers reports=3 browsers=1 pages=2",
    ]
    expect ask("TEST page=home default-src *") == ["allowed=3 blocked=0"]
    expect ask("TEST page=absent default-src 'none'") == ["allowed=0 blocked=0"]
  })
}

test "a query that can't be answered exactly is refused, and the connection stays open" {
  with_server(() => {
    expect send("developer", "TEST script-src 'strict-dynamic'") == "ERR policy 'strict-dynamic'"
    expect send("developer", "TEST page=home") == "ERR args"
    expect send("developer", "TEST page= default-src *") == "ERR page"
    expect send("developer", "STATUS now") == "ERR args"
  })
}

test "a developer reads the proposal and its evidence" {
  with_server(() => {
    send_crowd("east", 1, 30, "map", "image https://tiles.example/4/2/7.png")
    send_visits("east", 1, 40, "map")
    send_crowd("west", 41, 60, "map", "image https://tiles.example")
    send_crowd("north", 61, 160, "home", "script https://evil.example")

    expect ask("PROPOSE")
      == ["script-src 'self'; font-src 'self'; img-src 'self' https://tiles.example"]
    expect ask("EVIDENCE") == ["image https://tiles.example map east=30/40 west=20/20"]
    expect ask("PROPOSE page=home") == ["script-src 'self'; font-src 'self'; img-src 'self'"]
    expect ask("EVIDENCE page=home").is_empty()
    expect send("developer", "PROPOSE home") == "ERR args"
  })
}

test "a developer reads what the proposal would still block, and why" {
  with_config(`"permits": {"image": ["https://*.maps.example"]}`, () => {
    for (browsers, pages, report) in [
      (100, "home", "font https://fonts.example"),
      (40, "map", "script inline"),
      (50, "home", "script chrome-extension"),
      (3, "home map", "script https://coupons.example"),
    ] {
      send_crowd("east west", 1, browsers, pages, report, tags: :shared)
    }

    send_crowd("north", 101, 130, "map", "script https://evil.example")
    send_crowd("north", 101, 110, "map", "image https://a.maps.example")
    send_crowd("north", 111, 120, "map", "image https://b.maps.example")
    send_crowd("east", 7, 7, "home", "image https://stray.example", tags: :shared)

    expect ask("BLOCKED") == [
      "allowed=200 blocked=243",
      "script chrome-extension add-on reports=100 browsers=50 pages=1",
      "script inline not-permitted reports=80 browsers=40 pages=1",
      "script https://evil.example few-fronts reports=30 browsers=30 pages=1",
      "image https://a.maps.example few-fronts reports=10 browsers=10 pages=1",
      "image https://b.maps.example few-fronts reports=10 browsers=10 pages=1",
      "script https://coupons.example add-on reports=12 browsers=3 pages=2",
      "image https://stray.example few-browsers reports=1 browsers=1 pages=1",
    ]
    expect ask("TEST {ask("PROPOSE")[0]}") == ask("BLOCKED")

    // One page's list still knows an add-on by what it does on the others.
    expect ask("TEST page=home default-src 'self'; img-src *") == [
      "allowed=1 blocked=306",
      "font https://fonts.example needed reports=200 browsers=100 pages=1",
      "script chrome-extension add-on reports=100 browsers=50 pages=1",
      "script https://coupons.example add-on reports=6 browsers=3 pages=1",
    ]
  })
}

test "SEEN sorts a line's fronts by the whole word, and TEST takes a bare word for a host" {
  with_fronts(["east", "east2"], "", () => {
    send_crowd("east east2", 1, 1, "home", "font https://data")
    send_crowd("east", 1, 1, "home", "font data")
    expect ask("SEEN font https://data") == ["home east2=1/1 east=1/1"]
    expect ask("TEST font-src data")
      == ["allowed=2 blocked=1", "font data few-browsers reports=1 browsers=1 pages=1"]
  })
}

// ## Needs and add-ons

const video = "https://video.example"

// Of 1,000 browsers, 865 see just `home`, 120 just `clinics` and 15 both.
fn send_home_and_clinics(fronts: Str) {
  send_visits(fronts, 1, 880, "home")
  send_visits(fronts, 866, 1_000, "clinics")
}

// Eighty of those have it wherever they go, including the 15 that see both page types.
fn send_coupons_everywhere(fronts: Str) {
  send_home_and_clinics(fronts)
  send_crowd(fronts, 821, 880, "home", "script {coupons}")
  send_crowd(fronts, 866, 900, "clinics", "script {coupons}")
}

// Sixty browsers have an appointment and see nothing else, and 900 others see `home`.
fn send_appointments() {
  send_visits("east west", 1, 900, "home")
  send_visits("east west", 901, 960, "waiting call")
  send_crowd("east west", 901, 960, "waiting call", "script {video}")
}

test "an add-on isn't proposed when most of its browsers see just one page" {
  with_server(() => {
    send_coupons_everywhere("east west")
    expect ask("PROPOSE") == [only_self]
    expect ask("EVIDENCE").is_empty()
    expect ask("BLOCKED") == [
      "allowed=2030 blocked=190",
      "script https://coupons.example add-on reports=190 browsers=160 pages=2",
    ]
  })
}

test "an add-on isn't proposed for a quiet page whose visitors all have it" {
  with_server(() => {
    send_visits("east west", 1, 500, "home")
    send_visits("east west", 471, 500, "staff")
    send_crowd("east west", 471, 500, "home staff", "script {coupons}")
    expect ask("PROPOSE") == [only_self]
    expect ask("BLOCKED") == [
      "allowed=1060 blocked=120",
      "script https://coupons.example add-on reports=120 browsers=60 pages=2",
    ]
  })
}

test "a need is proposed when its visitors see only the pages that need it" {
  with_server(() => {
    send_appointments()
    expect ask("PROPOSE") == [policy_with(video)]
    expect ask("EVIDENCE") == [
      "script https://video.example call east=60/60 west=60/60",
      "script https://video.example waiting east=60/60 west=60/60",
    ]
    expect ask("BLOCKED") == ["allowed=2280 blocked=0"]
  })
}

test "one browser's flood on every page doesn't turn a quiet page's need into an add-on" {
  with_server(() => {
    send_appointments()
    send_flood("east west", "home waiting call", "script {video}")
    expect ask("PROPOSE") == [policy_with(video)]
  })
}

test "one browser's flood on many quiet pages, where it's a tenth, doesn't take out a need" {
  with_server(() => {
    topics = List.filled_by(70, i => "topic{i}")
    send_appointments()
    for i, topic in topics {
      send_visits("east west", 1_001 + 8 * i, 1_008 + 8 * i, topic)
    }

    send_crowd("east west", 0, 0, topics.join(" "), "script {video}", tags: :shared)
    expect ask("PROPOSE") == [policy_with(video)]
  })
}

test "a source that stays on one page is proposed, even if a third front sees an add-on" {
  with_server(() => {
    send_home_and_clinics("east west")
    send_crowd("east west", 866, 900, "clinics", "script {coupons}")
    if each(false, true) { send_coupons_everywhere("north") }
    expect ask("PROPOSE") == [policy_with(coupons)]
    expect ask("EVIDENCE") == ["script https://coupons.example clinics east=35/135 west=35/135"]
  })
}

test "another front's reports don't hide why an add-on was left out" {
  with_server(() => {
    send_coupons_everywhere("east west")
    send_visits("north", 1, 530, "home")
    send_visits("north", 501, 530, "clinics")
    send_crowd("north", 501, 530, "home", "script {coupons}")
    expect ask("PROPOSE") == [only_self]
    expect ask("BLOCKED")[1]
      == "script https://coupons.example add-on reports=220 browsers=190 pages=2"
  })
}

// ## Limits that README.md gives

test "a lower percent lets an add-on in, and a misspelled page type shows nothing blocked" {
  with_fronts(["east", "west"], "", () => {
    send_visits("east west", 1, 1_000, "home results")
    send_crowd("east west", 1, 60, "home results", "script {coupons}")
    expect ask("PROPOSE") == [only_self]
    expect ask("BLOCKED")
      == ["allowed=4000 blocked=240", "script {coupons} add-on reports=240 browsers=120 pages=2"]
    expect ask("BLOCKED page=Home") == ["allowed=0 blocked=0"]

    restart_with(["east", "west"], `"bar": {"percent": 5}`)
    expect ask("PROPOSE") == [policy_with(coupons)]
  })
}

test "a removed front's reports still decide a verdict" {
  with_server(() => {
    pay = "script https://pay.example"
    send_crowd("east west", 1, 5, "pay", pay)
    send_visits("north", 1, 11, "home pay")
    send_crowd("north", 1, 1, "home pay", pay)
    restart_with(["east", "west"], "")
    expect ask("BLOCKED")
      == ["allowed=22 blocked=12", "{pay} add-on reports=12 browsers=11 pages=2"]
    expect ask("SEEN {pay}") == ["home north=1/11", "pay east=5/5 north=1/11 west=5/5"]
  })
}

test "one stray report can take out a need that many browsers also load where it's rare" {
  with_fronts(["east", "west"], "", () => {
    maps = "script https://maps.example"
    send_visits("east west", 1, 2_000, "home")
    send_visits("east west", 2_001, 2_500, "search")
    send_crowd("east west", 2_001, 2_040, "search clinics", maps)
    send_crowd("east west", 2_501, 2_560, "clinics", maps)
    expect ask("EVIDENCE") == ["{maps} clinics east=100/100 west=100/100"]

    send_crowd("east", 1, 1, "home", maps)
    expect ask("PROPOSE") == [only_self]
    expect ask("BLOCKED")
      == ["allowed=5000 blocked=281", "{maps} few-fronts reports=281 browsers=201 pages=3"]
  })
}

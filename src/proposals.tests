import ./site { Bar }
import ./traffic { portal, seen, visits }

const defaults = Site { origin: portal }
const only_self = "script-src 'self'; font-src 'self'; img-src 'self'"

fn propose(retained: [Retained], page: Page? = none, owner: Site = defaults) -> Text {
  votes = count_votes(retained, Set.of<Front>(["east", "west", "north"]), owner)
  "{policy_for(accepted(votes, owner).keys(), page)}"
}

expect propose([]) == only_self

test "each need is listed once, under its own kind, and only for its own pages" {
  retained = seen("east west", 1, 20, "map", "https://tiles.example:8443", :image)
    + seen("east north", 1, 20, "map home", "https://b.example")
    + seen("east west", 1, 20, "home", "https://a.example")
    + visits("east west", 1, 20, "map home")
  expect propose(retained)
    == "script-src 'self' https://a.example https://b.example; font-src 'self'; img-src 'self' https://tiles.example:8443"
  expect propose(retained, "home")
    == "script-src 'self' https://a.example https://b.example; font-src 'self'; img-src 'self'"
  expect propose(retained, "results") == only_self
}

test "one browser's flood earns nothing, even through every front" {
  flood = seen("east west north", 1, 1, "home map", "https://evil.example")
  expect propose(flood.map(row => Retained { ..row, count: 1_000_000_000 })) == only_self
}

test "one front's flood of made-up browsers earns nothing, even beside a few real sightings" {
  flood = seen("east", 1, 2_000, "home", "https://evil.example")
  expect propose(flood + seen("west north", 1, 19, "home", "https://evil.example")) == only_self
}

test "one front's flood can't drown out a need that two others vouch for" {
  need = seen("east west north", 1, 20, "home", "https://a.example")
  expect propose(need + visits("east", 1, 2_000, "home")).contains("https://a.example")
}

test "a front that's no longer configured has no vote" {
  expect propose(seen("east old-east", 1, 20, "home", "https://evil.example")) == only_self
}

test "the owner can ask for more fronts" {
  strict = Site { ..defaults, bar: Bar { fronts: 3 } }
  expect propose(seen("east west", 1, 20, "home", "https://a.example"), owner: strict) == only_self
  expect propose(seen("east west north", 1, 20, "home", "https://a.example"), owner: strict)
    != only_self
}

test "only an HTTPS origin is proposed, however many browsers report something else" {
  source = each("inline", "eval", "wasm-eval", "data", "http://a.example", "moz-extension")
  expect propose(seen("east west", 1, 20, "home", source)) == only_self
}

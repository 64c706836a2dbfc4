// The owner renames a front, and lists its former names.
import server/scenarios { stored_rows }
import ./harness {
  ask, coupons, failed_start, only_self, restart_with, send, send_crowd, token_of, with_fronts,
  with_server,
}

with scenarios

test "a list of former names may be empty, or have a name with no reports" {
  with_server(() => {
    for formerly in [`{}`, `{"coast": []}`, `{"coast": ["never"]}`] {
      restart_with(["coast", "west"], `"formerly": ` + formerly)
      expect ask("PROPOSE") == [only_self]
    }
  })
}

test "a list of former names may repeat a name, or have its own front's" {
  with_server(() => {
    restart_with(["coast", "west"], `"formerly": {"coast": ["east", "coast", "east"]}`)
    expect ask("PROPOSE") == [only_self]
  })
}

test "malformed former names, or a key that isn't a front, stop the start" {
  with_server(() => {
    scenarios.send_sigterm()
    for (formerly, word) in [
      (`{"coast": "east"}`, "must be a list"),
      (`{"coast": ["a b"]}`, "isn't valid"),
      (`{"coast": [""]}`, "isn't valid"),
      (`{"coast": null}`, "null"),
      (`["east"]`, "formerly"),
      (`{"coast": ["east"], "coast": ["shore"]}`, "twice"),
      (`{"cost": ["east"]}`, "cost"),
      (`{"cost": []}`, "cost"),
      (`{"co st": ["east"]}`, "co st"),
      (`{"dana": ["east"]}`, "dana"),
    ] {
      expect failed_start(["coast", "west"], `"formerly": ` + formerly).contains(word)
    }
  })
}

test "a name that two fronts would share stops the start" {
  with_server(() => {
    scenarios.send_sigterm()
    for (formerly, name) in [
      (`{"coast": ["east"], "west": ["north", "east"]}`, "east"),
      (`{"coast": ["west"]}`, "west"),
      (`{"coast": ["west"], "west": ["coast"]}`, "west"),
      (`{"west": ["west"], "coast": ["west"]}`, "west"),
    ] {
      expect failed_start(["coast", "west"], `"formerly": ` + formerly)
        .contains("makes {name} a name of two")
    }
  })
}

const map = "image https://maps.example"
const coast_was_east = `"formerly": {"coast": ["east"]}`

test "a renamed front keeps its evidence, until the setting is taken out" {
  with_fronts(["east", "west"], "", () => {
    send_crowd("east", 1, 30, "clinics", map, tags: :shared)
    send_crowd("west", 101, 130, "clinics", map, tags: :shared)
    stored = stored_rows("reports")

    restart_with(["coast", "west"], coast_was_east)
    expect ask("PROPOSE") == ["{only_self} https://maps.example"]
    expect ask("EVIDENCE") == ["{map} clinics coast=30/30 west=30/30"]
    expect ask("SEEN {map}") == ["clinics coast=30/30 west=30/30"]
    expect ask("BLOCKED") == ["allowed=60 blocked=0"]
    expect ask("STATUS")
      == ["2027-03-01 east reports=30 rows=30", "2027-03-01 west reports=30 rows=30"]
    expect stored_rows("reports") == stored

    restart_with(["coast", "west"], "")
    expect ask("PROPOSE") == [only_self]
    expect ask("SEEN {map}") == ["clinics east=30/30 west=30/30"]
    expect ask("BLOCKED")
      == ["allowed=0 blocked=60", "{map} few-fronts reports=60 browsers=60 pages=1"]
  })
}

test "a browser that's seen under both of a front's names counts once" {
  with_fronts(["east", "west"], "", () => {
    send_crowd("east", 1, 12, "clinics", map, tags: :shared)
    send_crowd("west", 101, 130, "clinics", map, tags: :shared)
    restart_with(["coast", "west"], coast_was_east)
    send_crowd("coast", 6, 19, "clinics", map, tags: :shared)
    expect ask("PROPOSE") == [only_self]
    expect ask("SEEN {map}") == ["clinics coast=19/19 west=30/30"]

    send_crowd("coast", 20, 20, "clinics", map, tags: :shared)
    expect ask("EVIDENCE") == ["{map} clinics coast=20/20 west=30/30"]
    expect ask("STATUS") == [
      "2027-03-01 coast reports=15 rows=15",
      "2027-03-01 east reports=12 rows=12",
      "2027-03-01 west reports=30 rows=30",
    ]
  })
}

test "the percent is of the browsers seen under all of a front's names" {
  with_fronts(["east", "west"], "", () => {
    send_crowd("east", 1, 25, "clinics", map, tags: :shared)
    send_crowd("west", 101, 130, "clinics", map, tags: :shared)
    restart_with(["coast", "west"], coast_was_east)
    send_crowd("coast", 201, 425, "clinics", "script https://portal.example", tags: :shared)
    expect ask("EVIDENCE") == ["{map} clinics coast=25/250 west=30/30"]

    send_crowd("coast", 426, 426, "clinics", "script https://portal.example", tags: :shared)
    expect ask("PROPOSE") == [only_self]
  })
}

test "a front may have had several names, and only those that are listed count" {
  with_fronts(["east", "west"], "", () => {
    send_crowd("east", 1, 10, "clinics", map, tags: :shared)
    send_crowd("west", 101, 120, "clinics", map, tags: :shared)
    restart_with(["coast", "west"], coast_was_east)
    send_crowd("coast", 11, 20, "clinics", map, tags: :shared)

    both = `"formerly": {"shore": ["east", "coast"], "inland": ["west"]}`
    restart_with(["shore", "inland"], both)
    expect ask("EVIDENCE") == ["{map} clinics inland=20/20 shore=20/20"]

    restart_with(["shore", "inland"], `"formerly": {"shore": ["east"], "inland": ["west"]}`)
    expect ask("PROPOSE") == [only_self]
    expect ask("SEEN {map}") == ["clinics coast=10/10 inland=20/20 shore=10/10"]
  })
}

test "an add-on is seen to follow its browsers across a renaming" {
  with_fronts(["east", "west"], "", () => {
    send_crowd("east", 1, 100, "home", "script https://portal.example", tags: :shared)
    send_crowd("east", 1, 5, "home", "script {coupons}", tags: :shared)
    restart_with(["coast", "west"], coast_was_east)
    send_crowd("coast", 1, 100, "results", "script https://portal.example", tags: :shared)
    send_crowd("coast", 1, 5, "results", "script {coupons}", tags: :shared)
    numbers = "reports=10 browsers=5 pages=2"
    expect ask("BLOCKED") == ["allowed=200 blocked=10", "script {coupons} add-on {numbers}"]

    restart_with(["coast", "west"], "")
    expect ask("BLOCKED") == ["allowed=200 blocked=10", "script {coupons} few-browsers {numbers}"]
  })
}

test "a quota goes by the name that a report is saved under" {
  quota = `"retention": {"rows_per_front": 30}`
  with_fronts(["east", "west"], quota, () => {
    send_crowd("east", 1, 30, "clinics", map, tags: :shared)
    send_crowd("west", 101, 130, "clinics", map, tags: :shared)
    expect send("full", "FRONT {token_of("east")}") == "OK"
    expect send("full", "REPORT b31 clinics {map}") == "ERR quota"

    restart_with(["coast", "west"], "{quota}, {coast_was_east}")
    send_crowd("coast", 31, 31, "clinics", map, tags: :shared)
    expect ask("BLOCKED") == ["allowed=61 blocked=0 over-quota=1"]
    expect ask("STATUS") == [
      "2027-03-01 coast reports=1 rows=1",
      "2027-03-01 east reports=30 rows=30 over-quota=1",
      "2027-03-01 west reports=30 rows=30",
    ]
  })
}

test "one front's flood earns nothing, under however many of its names" {
  with_fronts(["east", "west"], "", () => {
    send_crowd("east", 1, 100, "clinics", map, tags: :shared)
    restart_with(["coast", "west"], `"formerly": {"coast": ["east", "coast", "east"]}`)
    send_crowd("coast", 101, 200, "clinics", map, tags: :shared)
    expect ask("SEEN {map}") == ["clinics coast=200/200"]
    expect ask("BLOCKED")
      == ["allowed=0 blocked=200", "{map} few-fronts reports=200 browsers=200 pages=1"]
  })
}

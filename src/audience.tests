import ./traffic

fn visits(first: Int, last: Int, pages: Str) -> List<Retained> {
  traffic.visits("east", first, last, pages)
}

fn seen(first: Int, last: Int, pages: Str) -> List<Retained> {
  traffic.seen("east", first, last, pages, "https://cdn.example")
}

// The default bar is 20 browsers and 10 percent.
fn pages_in_need(others: List<Retained>, sightings: List<Retained>) -> List<Page> {
  Audience.of(others + sightings).pages_in_need(sightings, Bar {}).keys()
}

test "a page needs a source that enough browsers report" {
  expect pages_in_need([], seen(1, 20, "map")) == ["map"]
  expect pages_in_need([], seen(1, 19, "map")).is_empty()
  expect pages_in_need([], []).is_empty()
}

test "a needed source's browsers have to be a large enough share of the page's" {
  expect pages_in_need(visits(1, 200, "map"), seen(1, 20, "map")) == ["map"]
  expect pages_in_need(visits(1, 201, "map"), seen(1, 20, "map")).is_empty()
}

test "browsers on different pages don't add up, and nor do repeats" {
  expect pages_in_need([], seen(1, 19, "map") + seen(20, 38, "home")).is_empty()
  expect pages_in_need([], seen(1, 19, "map") + seen(1, 19, "map")).is_empty()
}

test "a source on every page is needed if many browsers have it" {
  expect pages_in_need(visits(1, 100, "home map"), seen(1, 90, "home map")) == ["home", "map"]
}

test "an add-on isn't needed even by a quiet page whose visitors all have it" {
  expect pages_in_need(visits(1, 500, "home"), seen(1, 30, "home staff")).is_empty()
}

test "quiet pages do need a source that stays behind when their visitors move on" {
  expect pages_in_need(visits(1, 500, "home"), seen(1, 30, "map clinics")) == ["map", "clinics"]
}

test "one browser can't make a quiet page's need look like an add-on" {
  sightings = seen(501, 530, "map") + seen(600, 600, "home map clinics")
  expect pages_in_need(visits(1, 500, "home"), sightings) == ["map"]
}

test "quiet pages need a source that a tenth of their visitors have, who go nowhere else" {
  busy = visits(1_001, 2_000, "home")
  sightings = seen(1, 20, "waiting call")
  expect pages_in_need(busy + visits(1, 200, "waiting call"), sightings) == ["waiting", "call"]
  expect pages_in_need(busy + visits(1, 200, "waiting") + visits(2, 201, "call"), sightings)
    .is_empty()
}

test "an add-on isn't needed even if its browsers get about enough to be a tenth of each page's" {
  others = visits(101, 560, "home") + visits(561, 1_020, "clinics")
  expect pages_in_need(others, seen(1, 80, "home clinics")).is_empty()
}

test "a busy page counts against a source once a quarter of its browsers report it there" {
  others = visits(101, 1_000, "home")
  sightings = seen(1, 60, "waiting call")
  expect pages_in_need(others, sightings + seen(1, 14, "home")) == ["waiting", "call"]
  expect pages_in_need(others, sightings + seen(1, 15, "home")).is_empty()
}

test "quiet pages count against a source once two browsers report it on each" {
  topics = List.filled_by(30, i => "topic{i}")
  others = List.filled_by(30, i => visits(100 + 8 * i, 107 + 8 * i, topics[i])).join([])
  sightings = seen(1, 20, "waiting call")
  expect pages_in_need(others, sightings + seen(21, 21, topics.join(" "))) == ["waiting", "call"]
  expect pages_in_need(others, sightings + seen(21, 22, topics.join(" "))).is_empty()
}

test "a source that most leave behind is needed, even if it's also rare on a busy page" {
  sightings = seen(1, 30, "map") + seen(31, 60, "home")
  others = visits(101, 1_000, "home")
  expect pages_in_need(others + visits(1, 3, "home"), sightings + seen(61, 63, "home map"))
    == ["map"]
  expect pages_in_need(others + visits(1, 2, "home"), sightings + seen(61, 63, "home map"))
    .is_empty()
}

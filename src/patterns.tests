const site = Origin { protocol: :https, host: "portal.example", port: 443 }

fn is_allowed(pattern: Str, source: Str) -> Bool {
  (parse(pattern) else panic("not a pattern")).allows(
    sources.parse(source) else panic("not a source"),
    site,
  )
}

// Each row has a pattern, sources that it allows, and sources that it doesn't.
test "patterns match as Content Security Policy Level 3 says" {
  for (pattern, allowed, blocked) in [
    ("'self'", "https://portal.example", "http://portal.example https://portal.example:8443"),
    ("'SELF'", "https://portal.example:443", "https://a.portal.example inline blob"),
    ("*", "https://a.example:8443 http://a.example", "data blob inline eval chrome-extension"),
    ("https:", "https://a.example:8443", "http://a.example data"),
    ("http:", "http://a.example https://a.example", "blob"),
    ("data:", "data", "blob https://data inline"),
    ("inline:", "", "inline"),
    ("'unsafe-inline'", "inline", "eval wasm-eval data https://portal.example"),
    ("'unsafe-eval'", "eval wasm-eval", "inline"),
    ("'wasm-unsafe-eval'", "wasm-eval", "eval"),
    ("a.example", "https://a.example", "http://a.example https://a.example:8443"),
    ("https://A.example/", "https://a.example", "https://b.a.example https://aa.example"),
    ("https://a.example:443", "https://a.example", "http://a.example:443"),
    ("http://a.example", "http://a.example https://a.example", "http://a.example:443"),
    ("http://a.example:80", "http://a.example https://a.example", "https://a.example:80"),
    ("http://a.example:81", "http://a.example:81 https://a.example:81", "https://a.example"),
    ("a.example:*", "https://a.example https://a.example:8443", "http://a.example"),
    ("*.a.example", "https://b.a.example https://c.b.a.example", "https://a.example"),
    ("*.a.example", "", "https://evila.example https://b.a.example.evil https://b.a.example:8443"),
    ("https://*", "https://a.example", "https://a.example:8443 http://a.example"),
  ] {
    for source in allowed.words() { expect is_allowed(pattern, source) }
    for source in blocked.words() { expect not is_allowed(pattern, source) }
  }
}

test "a pattern that's malformed, or that reports can't decide, is refused" {
  for text in [
    "https://a.example/scripts/",
    "a.example/app.js",
    "'nonce-abc'",
    "'sha256-abc='",
    "'strict-dynamic'",
    "'unsafe-hashes'",
    "wss:",
    "wss://a.example",
    "*a.example",
    "a.*.example",
    "*.",
    "a.example:0",
    "a.example,",
    "",
  ] {
    expect parse(text) is none
  }
}

test "a pattern reads back as it's written" (origins: Origins) {
  pattern = Pattern.origins(origins)
  expect parse("{pattern}") == pattern
}

test "each keyword reads back as it's written" {
  text = each("'self'", "*", "data:", "'unsafe-inline'", "'unsafe-eval'", "'wasm-unsafe-eval'")
  expect parse(text) is some(pattern) and "{pattern}" == text
}

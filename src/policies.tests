const site = Origin { protocol: :https, host: "portal.example", port: 443 }

// The kinds that the policy lets a page load from https://cdn.example.
fn allowed_kinds(policy: Str) -> List<Kind> {
  source = sources.parse("https://cdn.example") else panic("not a source")
  Kind.all.filter(kind => parse(policy).allows(kind, source, site))
}

test "each kind goes by its own directive, or else by default-src, or else is allowed" {
  expect allowed_kinds("") == [:script, :font, :image]
  expect allowed_kinds("script-src 'self'") == [:font, :image]
  expect allowed_kinds("default-src 'none'; font-src cdn.example") == [:font]
  expect allowed_kinds("img-src; default-src *;") == [:script, :font]
  expect allowed_kinds(" ;Default-Src 'NONE' ;; IMG-SRC\t'none' cdn.example") == [:image]
}

expect allowed_kinds("font-src 'none'; font-src *") == [:script, :image]
expect allowed_kinds("style-src 'nonce-abc'; report-uri /csp; font-src 'self'") == [:script, :image]

test "a policy that can't be counted exactly is refused" {
  for (policy, word) in [
    ("script-src 'self' 'nonce-abc'", "'nonce-abc'"),
    ("default-src cdn.example/lib/", "cdn.example/lib/"),
    ("script-src *; script-src-elem 'none'", "script-src-elem"),
    ("script-src-attr 'none'", "script-src-attr"),
    ("upgrade-insecure-requests", "upgrade-insecure-requests"),
    ("sandbox", "sandbox"),
    ("image-src 'self'", "image-src"),
    ("style-src *, script-src 'none'", ","),
  ] {
    expect parse(policy) fails refusal and refusal.word == word
  }
}

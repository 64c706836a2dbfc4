test "a source is reduced to one spelling, with no path" {
  for (sent, kept) in [
    ("https://cdn.example", "https://cdn.example"),
    ("HTTPS://CDN.Example:443", "https://cdn.example"),
    ("https://cdn.example:8443/patients/17?name=ann", "https://cdn.example:8443"),
    ("https://cdn.example?name=ann:1", "https://cdn.example"),
    ("https://cdn.example#ann", "https://cdn.example"),
    ("http://192.0.2.7:80/", "http://192.0.2.7"),
    ("http://cdn.example:443", "http://cdn.example:443"),
    ("data", "data"),
    ("data:image/png;base64,AAAA", "data"),
    ("blob:https://portal.example/1234", "blob"),
    ("chrome-extension://abcdef/inject.js", "chrome-extension"),
    ("inline", "inline"),
    ("eval", "eval"),
    ("wasm-eval", "wasm-eval"),
  ] {
    expect parse(sent) is some(source) and "{source}" == kept and parse(kept) == source
  }
}

test "a source can't smuggle a wildcard or a directive into a policy" {
  for sent in [
    "",
    "*",
    "https",
    "https:",
    "https://",
    "https://*",
    "https://*.example",
    "https://cdn.example:*",
    "https://cdn.example;script-src",
    "https://cdn.example,evil.example",
    "https://ann:secret@cdn.example",
    "https://.example",
    "https://cdn..example",
    "https://cdn.example.",
    "https://cdn.example:0",
    "https://cdn.example:65536",
    "https://é.example",
    "https://{"a".repeat(254)}",
    "cdn.example",
    "'unsafe-inline'",
  ] {
    expect parse(sent) is none
  }
}

test "whatever source is read reads back the same" (start: Int, rest: Text) {
  prefix = ["", "https://", "http://a", "https://a:", "data"][start.floor_mod(5)]
  if parse("{prefix}{rest}") is some(source) { expect parse("{source}") == source }
}

fn is_add_on_file(sent: Str) -> Bool { (parse(sent) else panic("not a source")).is_add_on_file() }

test is_add_on_file {
  "chrome-extension://abc/a.js" => true
  "moz-extension"               => true
  "safari-web-extension"        => true
  "webkit-masked-url://hidden/" => true
  "https://chrome-extension"    => false
  "blob"                        => false
  "inline"                      => false
}

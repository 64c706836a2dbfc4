fn read_permit(text: Str) -> Permits { json.decode<Permits>(`{"font": ["` + text + `"]}`) }

test "an owner can permit a domain's subdomains, an HTTP origin, or a keyword" {
  text = each("https://*.cdn.example", "http://old.example", "data:", "blob:", "'unsafe-eval'")
  expect read_permit(text).font.map(permit => "{permit}") == [text]
}

test "a host with no dot can be permitted as an address" {
  (text, wanted) = each(("http://intranet", "http://intranet"), ("maps:8443", "https://maps:8443"))
  expect read_permit(text).font.map(permit => "{permit}") == [wanted]
}

test "a permit that no proposal could use is refused" {
  text = each("*", "https:", "https://*", "http://*.a.example", "a.example:*", "moz-extension:", "")
  expect read_permit(text) fails json.Error { path: "font[0]", .. }
}

test "a word is never taken for a permit, whatever it was meant to be" (picks: List<u8>) {
  parts: List<Text> = ["data", "blob", "self", "unsafe-", "inline", "eval", "https", "X", "7", "/"]
  word = picks.first_items(3).map(pick => parts[Int(pick) % parts.size]).join("")
  expect read_permit(word) fails json.Error { path: "font[0]", .. }
}

fn read_permit(text: Str) -> Permits { json.decode<Permits>(`{"font": ["` + text + `"]}`) }

test "an owner can permit a domain's subdomains, an HTTP origin, or a keyword" {
  text = each("https://*.cdn.example", "http://old.example", "data:", "blob:", "'unsafe-eval'")
  expect read_permit(text).font.map(permit => "{permit}") == [text]
}

test "a permit that no proposal could use is refused" {
  text = each("*", "https:", "https://*", "http://*.a.example", "a.example:*", "moz-extension:", "")
  expect read_permit(text) fails json.Error { path: "font[0]", .. }
}

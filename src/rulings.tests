test "whatever subject is read reads back the same" (start: Int, rest: Text) {
  prefix = ["", "*.a", "https://*.", "https://*.a:", "https://a", "data"][start.floor_mod(6)]
  if parse_subject("{prefix}{rest}") is some(subject) {
    expect parse_subject("{subject}") == subject
  }
}

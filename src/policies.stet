// A Content Security Policy, as far as it concerns scripts, fonts and images.
import ./patterns { Pattern }
import ./sources { Kind, Origin, Source }

// A kind that has no list may be loaded from anywhere.
pub data Policy { lists: Map<Kind, List<Pattern>> }

// A word of a policy that's malformed, or whose effect can't be told from the reports.
pub data Untestable { word: Text }

pub fn Policy.allows(self, kind: Kind, source: Source, site: Origin) -> Bool {
  list = @lists.get(kind) else return true
  list.any(pattern => pattern.allows(source, site))
}

// The value for a Content-Security-Policy header.
pub Policy is Shown {
  fn text(self) -> Text {
    @lists
      .map((kind, list) => "{kind.directive} {list.map(pattern => "{pattern}").join(" ")}")
      .join("; ")
  }
}

// Reads a header's value. As in a browser, a kind falls back to default-src, and only the first of
// two directives with the same name counts.
pub fn parse(text: Str) -> Policy {
  // A comma would begin a second policy, which could block more.
  if text.has(',') { fail Untestable { word: "," } }

  var directives = Map<Text, List<Str>>()
  for directive in text.split(';') {
    words = directive.words().list()
    name = (words.first() else continue).lower_ascii()
    if name == "default-src" or Kind.all.any(kind => kind.directive == name) {
      if not directives.has(name) { directives[name] = copy words[1..] }
    } else if not is_unrelated(name) {
      fail Untestable { word: name }
    }
  }

  var lists = Map<Kind, List<Pattern>>()
  for kind in Kind.all {
    words = directives.get(kind.directive) else directives.get("default-src") else continue
    lists[kind] = parse_list(words)
  }

  Policy { lists }
}

fn parse_list(words: [Str]) -> List<Pattern> {
  var list = List<Pattern>()
  for word in words {
    // These two allow nothing and forbid nothing.
    if word.lower_ascii() is "'none'" | "'report-sample'" { continue }
    list.push(patterns.parse(word) else fail Untestable { word })
  }

  list
}

// The directives that have no say in a page's scripts, fonts and images. Any other is refused, as
// it's either misspelled or, like script-src-elem, depends on more than a report tells.
fn is_unrelated(directive: Str) -> Bool {
  directive is "base-uri" | "child-src" | "connect-src" | "form-action" | "frame-ancestors"
    | "frame-src" | "manifest-src" | "media-src" | "object-src" | "report-to" | "report-uri"
    | "style-src" | "style-src-attr" | "style-src-elem" | "worker-src"
}

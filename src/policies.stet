// A Content Security Policy, as far as it concerns scripts, fonts and images.
part matching

import ./patterns { Pattern }
import ./sources { Kind, Origin, Source }

// A kind that has no list may be loaded from anywhere.
pub data Policy { lists: Map<Kind, List<Pattern>> }

// One item of a kind's list.
pub data Entry { kind: Kind, pattern: Pattern }

// A word of a policy that's malformed, or whose effect can't be told from the reports.
pub data Untestable { word: Text }

pub fn Policy.allows(self, kind: Kind, source: Source, site: Origin) -> Bool {
  claim result == match @lists.get(kind) {
    none => true
    some(list) => any pattern in list { pattern.allows(source, site) }
  }

  list = @lists.get(kind) else return true
  list.any(pattern => pattern.allows(source, site))
}

// The value for a Content-Security-Policy header.
pub Policy is Shown {
  fn text(self) -> Text {
    @lists
      .map((kind, list) => "{kind.directive} {list.map(pattern => "{pattern}").join(" ")}")
      .join("; ")
  }
}

// Reads a header's value. As in a browser, a kind falls back to default-src, and only the first of
// two directives with the same name counts.
pub fn parse(text: Str) -> Policy {
  claim if succeeds { result.is_meant_by(text) }

  directives = parse_directives(text)
  var lists = Map<Kind, List<Pattern>>()
  for at, kind in Kind.all {
    invariant every other: Kind {
      if Int(other) < at {
        is_meant(lists.get(other), words_for(other, text))
      } else {
        not lists.has(other)
      }
    }

    words = directives.get(kind.directive) else directives.get("default-src") else continue
    lists[kind] = parse_list(words)
  }

  Policy { lists }
}

// Returns the words of each directive that has a say.
fn parse_directives(text: Str) -> Map<Text, List<Str>> {
  claim if succeeds { is_one_known_policy(text) }
  claim every name: Text {
    if succeeds and is_related(name) {
      same_words(result.get(name), first_named(name, text.parts(';')))
    }
  }

  // A comma would begin a second policy, which could block more.
  if text.has(',') { fail Untestable { word: "," } }

  var directives = Map<Text, List<Str>>()
  spec parts = text.parts(';')
  spec var done = 0
  for directive in text.split(';') {
    invariant 0 <= done <= parts.size and _rest.remaining() == parts[done..]
    invariant every part in parts[..done] { is_known(part) }
    invariant every known: Text {
      if is_related(known) {
        same_words(directives.get(known), first_named(known, parts[..done]))
      }
    }

    spec done += 1
    words = directive.words().list()
    name = (words.first() else continue).lower_ascii()
    if is_related(name) {
      if not directives.has(name) { directives[name] = copy words[1..] }
    } else if not is_unrelated(name) {
      fail Untestable { word: name }
    }
  }

  directives
}

fn parse_list(words: [Str]) -> List<Pattern> {
  claim if succeeds { is_list_of(result, words) }

  var list = List<Pattern>()
  for word in words {
    // These two allow nothing and forbid nothing.
    if word.lower_ascii() is "'none'" | "'report-sample'" { continue }
    list.push(patterns.parse(word) else fail Untestable { word })
  }

  list
}

fn is_related(directive: Str) -> Bool {
  directive == "default-src" or Kind.all.any(kind => kind.directive == directive)
}

// The directives that have no say in a page's scripts, fonts and images. Any other is refused, as
// it's either misspelled or, like script-src-elem, depends on more than a report tells.
fn is_unrelated(directive: Str) -> Bool {
  directive is "base-uri" | "child-src" | "connect-src" | "form-action" | "frame-ancestors"
    | "frame-src" | "manifest-src" | "media-src" | "object-src" | "report-to" | "report-uri"
    | "style-src" | "style-src-attr" | "style-src-elem" | "worker-src"
}

// ## What a header means

// Each kind has just the patterns of the directive that applies to it.
pub spec fn Policy.is_meant_by(self, header: [u8]) -> Bool {
  is_one_known_policy(header)
    and every kind: Kind { is_meant(@lists.get(kind), words_for(kind, header)) }
}

spec fn is_one_known_policy(header: [u8]) -> Bool {
  not header.has(',') and every directive in header.parts(';') { is_known(directive) }
}

spec fn is_known(directive: [u8]) -> Bool {
  first = directive.word_list().first() else return true
  any name: Text {
    name == first.lower_ascii() and (is_related(name) or is_unrelated(name))
  }
}

spec fn words_for(kind: Kind, header: [u8]) -> List<List<u8>>? {
  directives = header.parts(';')
  first_named(kind.directive, directives) else first_named("default-src", directives)
}

// The words after the name, in the first directive that has it.
spec fn first_named(name: [u8], directives: [List<u8>]) -> List<List<u8>>? {
  words = (try directives.last()).word_list()
  if first_named(name, directives[..directives.size - 1]) is some(earlier) { return earlier }
  if words.size > 0 and words[0].lower_ascii() == name { words[1..] } else { none }
}

spec fn is_meant(list: List<Pattern>?, words: List<List<u8>>?) -> Bool {
  if list is some(entries) {
    words is some(written) and is_list_of(entries, written)
  } else {
    words is none
  }
}

// No word is passed over, but for the two that have no effect.
spec fn is_list_of(list: [Pattern], words: [List<u8>]) -> Bool {
  word = words.last() else return list.is_empty()
  earlier = words[..words.size - 1]
  if word.lower_ascii() == "'none'" or word.lower_ascii() == "'report-sample'" {
    return is_list_of(list, earlier)
  }

  pattern = list.last() else return false
  is_list_of(list[..list.size - 1], earlier)
    and any text: Text { text == word and patterns.parse(text) == pattern }
}

spec fn same_words(found: List<Str>?, meant: List<List<u8>>?) -> Bool {
  if found is some(words) { meant is some(written) and written == words } else { meant is none }
}

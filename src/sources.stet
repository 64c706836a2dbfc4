// What a page tried to load, and from where.
part lemmas/sources

pub table Kind | directive: Str {
  script       | "script-src"
  font         | "font-src"
  image        | "img-src"
}

pub table Protocol | default_port: Port {
  http             | 80
  https            | 443
}

pub type Port = Int where 1 <= it <= 65_535

// A host goes into the proposed header as it is, so it can't hold a `*`, a `;` or a space.
pub type Host = Text where is_host(it)

// A URL scheme without its colon, such as `data` or `chrome-extension`.
pub type Scheme = Text where is_scheme(it)

pub data Origin { protocol: Protocol, host: Host, port: Port }

// These are the values that a browser puts in a report's `blocked-uri`.
pub type Source =
  | origin(Origin)
  | scheme(Scheme)  // Browsers give only the scheme of an address that isn't HTTP or HTTPS.
  | inline
  | eval
  | wasm_eval

// The longest name that DNS allows.
const max_host_size = 253
const max_scheme_size = 64
const path_start = ascii_set("/?#")

fn is_host(text: Str) -> Bool {
  1 <= text.size <= max_host_size
    and text.bytes.all(c => c is 'a'..='z' | '0'..='9' | '-' | '.')
    and not (text.starts_with(".") or text.ends_with(".") or text.contains(".."))
}

fn is_scheme(text: Str) -> Bool {
  1 <= text.size <= max_scheme_size
    and text[0] is 'a'..='z'
    and text.bytes.all(c => c is 'a'..='z' | '0'..='9' | '+' | '-' | '.')
}

// Whether this is the scheme that some browser gives to an add-on's own files.
pub fn Source.is_add_on_file(self) -> Bool {
  self is :scheme(scheme) and (scheme.ends_with("-extension") or scheme == "webkit-masked-url")
}

pub fn parse_port(text: Str) -> Port? { Port.of(try text.parse_digits(10)) }

// Reads a source, in either case of letters. The path, query and fragment of a URL are dropped,
// since they could identify a patient.
pub fn parse(text: Str) -> Source? {
  claim if result is some(source) { source.is_reportable() }

  lowered = text.lower_ascii()
  (name, rest) = lowered.cut(':')
  if Protocol.from_name(name) is some(protocol) {
    return :origin(try parse_origin(protocol, try (try rest).strip_prefix("//")))
  }

  match name {
    "inline" => :inline
    "eval" => :eval
    "wasm-eval" => :wasm_eval

    // A bare word with a dot is a host whose protocol is missing.
    else => if name.has('.') { none } else { :scheme(try Scheme.of(name)) }
  }
}

fn parse_origin(protocol: Protocol, address: Str) -> Origin? {
  claim every origin: Origin, rest: Text {
    if origin.protocol == protocol
        and address == origin.host + origin.port_suffix() + rest
        and (rest.is_empty() or rest[0] is '/' | '?' | '#') {
      result == origin
    }
  } by {
    split_address(origin, rest, address)
  }

  (host, port) = address[..address.find_in(path_start) else address.size].cut(':')
  Origin {
    protocol,
    host: try Host.of(host),
    port: if port is some(digits) { try parse_port(digits) } else { protocol.default_port },
  }
}

pub Origin is Shown {
  fn text(self) -> Text {
    claim result == @spelling()

    if @port == @protocol.default_port { return "{@protocol.name}://{@host}" }
    "{@protocol.name}://{@host}:{@port}"
  }
}

pub Origin is FromText {
  misfit = "must be an origin, such as https://portal.example"

  fn read(text: Str) -> Origin? {
    if parse(text) is some(:origin(origin)) { origin } else { none }
  }
}

// Each source has one spelling, which `parse` reads back.
pub Source is Shown {
  fn text(self) -> Text {
    claim result == @spelling()

    match self {
      :origin(origin) => "{origin}"
      :scheme(scheme) => scheme
      :inline => "inline"
      :eval => "eval"
      :wasm_eval => "wasm-eval"
    }
  }
}

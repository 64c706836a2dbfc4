// Why a source's text reads back.
part of sources

// The store keeps a source as its text, and queries read that back.
pub proof fn a_source_reads_back(source: Source, stored: Str) {
  require source.is_reportable(), stored == source.spelling()
  claim if parse(stored) returns again { again == source }

  prove stored.bytes.lower_ascii() == stored
}

pub spec fn Source.spelling(self) -> [u8] {
  match self {
    :origin(origin) => origin.spelling()
    :scheme(scheme) => scheme.bytes
    :inline => "inline"
    :eval => "eval"
    :wasm_eval => "wasm-eval"
  }
}

// A scheme can't be mistaken for another kind of source.
pub spec fn Source.is_reportable(self) -> Bool {
  :scheme(name) = self else return true
  not name.has('.') and name[..] is not "http" | "https" | "inline" | "eval" | "wasm-eval"
}

// **Paths.** Whatever path, query or fragment follows an origin, only the origin is kept.
pub proof fn only_the_origin_is_kept(origin: Origin, rest: Str, address: Str) {
  require rest.is_empty() or rest[0] is '/' | '?' | '#'
  require address.bytes.lower_ascii() == origin.spelling() + rest
  claim if parse(address) returns source { source == some(:origin(origin)) }

  name = origin.protocol.name
  lowered = address.bytes.lower_ascii()
  prove lowered == name + "://" + origin.host + origin.port_suffix() + rest
  prove lowered.cut(':').0 == name
}

pub spec fn Origin.spelling(self) -> [u8] { @protocol.name + "://" + @host + @port_suffix() }

pub spec fn Origin.port_suffix(self) -> [u8] {
  claim every c in result { c is ':' | '0'..='9' }

  if @port == @protocol.default_port { "" } else { ":" + decimal(@port) }
}

proof fn split_address(origin: Origin, rest: [u8], address: [u8]) {
  spec authority = origin.host + origin.port_suffix()

  require rest.is_empty() or rest[0] is '/' | '?' | '#'
  require address == authority + rest

  claim (address.find_in(path_start) else address.size) == authority.size
  claim address[..authority.size] == authority
  claim authority.cut(':').0 == origin.host
  claim match authority.cut(':').1 {
    none => origin.port == origin.protocol.default_port
    some(digits) => digits.parse_digits(10) == origin.port
  }
}

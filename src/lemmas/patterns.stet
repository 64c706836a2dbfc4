// Why a pattern's text reads back.
part of patterns

// A printed entry means neither more nor less than the one that was proposed.
pub proof fn origins_read_back(origins: Origins, printed: Str) {
  require printed == origins.spelling()
  claim if parse(printed) returns pattern { pattern == some(:origins(origins)) }
}

pub spec fn Origins.spelling(self) -> [u8] { @protocol.name + "://" + @address() }

pub spec fn Origins.address(self) -> [u8] { @hosts.spelling() + @port_suffix() }

pub spec fn Hosts.spelling(self) -> [u8] {
  claim result.size > 0 and every c in result { c is 'a'..='z' | '0'..='9' | '-' | '.' | '*' }

  match self {
    :one(host) => host.bytes
    :subdomains_of(domain) => "*." + domain
    :all => "*"
  }
}

pub spec fn Origins.port_suffix(self) -> [u8] {
  claim every c in result { c is ':' | '*' | '0'..='9' }

  port = @port else return ":*"
  if port == @protocol.default_port { "" } else { ":" + decimal(port) }
}

proof fn plain_address(origins: Origins) {
  spec address = origins.address()
  claim every c in address { c is 'a'..='z' | '0'..='9' | '-' | '.' | '*' | ':' }
  claim address.size > 0 and address[address.size - 1] is not ':' | '/'
  claim address.cut(':').0 == origins.hosts.spelling()
  claim match address.cut(':').1 {
    none => origins.port == origins.protocol.default_port
    some(digits) => if origins.port is some(port) {
      digits != "*" and digits.parse_digits(10) == port
    } else {
      digits == "*"
    }
  }
}

// One entry in a policy's list of allowed sources, which Content Security Policy Level 3 calls a
// source expression. The site is always on HTTPS.
part lemmas/patterns

import ./sources { Host, Origin, Port, Protocol, Scheme, Source }

pub type Hosts = one(Host) | subdomains_of(Host) | all

// A `port` of none is `*`.
pub data Origins { protocol: Protocol, hosts: Hosts, port: Port? }

pub type Pattern =
  | site      // 'self'
  | anywhere  // *
  | origins(Origins)
  | scheme(Scheme)
  | unsafe_inline
  | unsafe_eval
  | wasm_unsafe_eval

// Whether a browser on a page of `site` would let this source through.
pub fn Pattern.allows(self, source: Source, site: Origin) -> Bool {
  claim if self is :origins(origins) {
    result == (source is :origin(origin) and origins.has(origin))
  }

  // 'self' is the site alone, `*` is only addresses, and `data:` and `blob:` are only themselves.
  claim if self is :site { result == (source == :origin(site)) }
  claim if self is :anywhere { result == (source is :origin(_)) }
  claim if self is :scheme(name) and (name == "data" or name == "blob") {
    result == (source == :scheme(name))
  }

  // Inline code and eval take their own keywords, which let in no address.
  claim if source is :inline { result == (self is :unsafe_inline) }
  claim if source is :eval { result == (self is :unsafe_eval) }
  claim if source is :wasm_eval { result == (self is :unsafe_eval | :wasm_unsafe_eval) }
  claim if result and self is :unsafe_inline | :unsafe_eval | :wasm_unsafe_eval {
    source is :inline | :eval | :wasm_eval
  }

  match (self, source) {
    (:site, :origin(origin)) => origin == site
    (:anywhere, :origin(_)) => true
    (:origins(origins), :origin(origin)) => origins.has(origin)
    (:scheme(scheme), :origin(origin)) =>
      Protocol.from_name(scheme) is some(protocol) and protocol_allows(protocol, origin.protocol)
    (:scheme(allowed), :scheme(scheme)) => allowed == scheme
    (:unsafe_inline, :inline) => true
    (:unsafe_eval, :eval | :wasm_eval) => true
    (:wasm_unsafe_eval, :wasm_eval) => true
    else => false
  }
}

// A pattern for HTTP also allows its secure twin.
fn protocol_allows(allowed: Protocol, protocol: Protocol) -> Bool {
  allowed is :http or protocol is :https
}

pub fn Origins.has(self, origin: Origin) -> Bool {
  // One HTTPS origin lets in nothing but itself.
  claim if @protocol is :https and @hosts is :one(host) and @port is some(port) {
    result == (origin.protocol is :https and origin.host == host and origin.port == port)
  }

  // *.a.example lets in neither a.example nor evila.example.
  claim if result and @hosts is :subdomains_of(domain) {
    origin.host.size > domain.size
      and origin.host.ends_with(domain)
      and origin.host[origin.host.size - domain.size - 1] == '.'
  }

  // An HTTPS pattern lets in no HTTP address, and no port but its own.
  claim if result and @protocol is :https {
    origin.protocol is :https and (@port is none or @port == origin.port)
  }

  if not protocol_allows(@protocol, origin.protocol) or not @hosts.has(origin.host) { return false }
  port = @port else return true
  origin.port == if port == @protocol.default_port { origin.protocol.default_port } else { port }
}

fn Hosts.has(self, host: Host) -> Bool {
  match self {
    :one(allowed) => host == allowed
    :subdomains_of(domain) => host.strip_suffix(domain) is some(start) and start.ends_with(".")
    :all => true
  }
}

pub fn narrowest_for(source: Source) -> Pattern {
  claim every site: Origin { result.allows(source, site) }

  match source {
    :origin(Origin { protocol, host, port }) =>
      :origins(Origins { protocol, hosts: :one(host), port })
    :scheme(scheme) => :scheme(scheme)
    :inline => :unsafe_inline
    :eval => :unsafe_eval
    :wasm_eval => :wasm_unsafe_eval
  }
}

pub fn Pattern.is_one_secure_origin(self) -> Bool {
  self is :origins(Origins { protocol: :https, hosts: :one(_), port: some(_) })
}

// Returns none if the text is malformed, or if a report doesn't say enough to tell whether it's
// allowed, as with a path, a nonce, a hash or 'strict-dynamic'.
pub fn parse(text: Str) -> Pattern? {
  lowered = text.lower_ascii()
  match lowered {
    "'self'" => :site
    "*" => :anywhere
    "'unsafe-inline'" => :unsafe_inline
    "'unsafe-eval'" => :unsafe_eval
    "'wasm-unsafe-eval'" => :wasm_unsafe_eval

    // These also allow some HTTP addresses, and browsers differ on which.
    "ws:" | "wss:" => none
    else => match lowered.strip_suffix(":") {
      some(scheme) => :scheme(try Scheme.of(scheme))
      none => :origins(try parse_origins(lowered))
    }
  }
}

fn parse_origins(text: Str) -> Origins? {
  claim every origins: Origins {
    if text == origins.spelling() { result == origins }
  } by {
    plain_address(origins)
  }

  (protocol, address) = match text.cut_text("://") {
    (name, some(rest)) => (try Protocol.from_name(name), rest)
    (_, none) => (Protocol.https, text)
  }

  (hosts, port) = address.trim_suffix("/").cut(':')
  Origins {
    protocol,
    hosts: try parse_hosts(hosts),
    port: match port {
      none => protocol.default_port
      some("*") => none
      some(digits) => try sources.parse_port(digits)
    },
  }
}

fn parse_hosts(text: Str) -> Hosts? {
  claim every hosts: Hosts {
    if text == hosts.spelling() { result == hosts }
  }

  if text == "*" { return :all }
  if text.strip_prefix("*.") is some(domain) { return :subdomains_of(try Host.of(domain)) }
  :one(try Host.of(text))
}

const punctuation = ascii_set(".:'*")

// This reads the owner's permits. A browser takes a bare word for a host, but in the settings it's
// far likelier to be `data:` without its colon, or a keyword without its quotes.
pub Pattern is FromText {
  misfit = "must be a source expression, such as https://*.cdn.example, data: or 'unsafe-inline'"

  fn read(text: Str) -> Pattern? {
    if text.find_in(punctuation) is none { none } else { parse(text) }
  }
}

pub Pattern is Shown {
  fn text(self) -> Text {
    claim if self is :origins(origins) { result == origins.spelling() }

    match self {
      :site => "'self'"
      :anywhere => "*"
      :origins(origins) => origins_text(origins)
      :scheme(scheme) => "{scheme}:"
      :unsafe_inline => "'unsafe-inline'"
      :unsafe_eval => "'unsafe-eval'"
      :wasm_unsafe_eval => "'wasm-unsafe-eval'"
    }
  }
}

fn origins_text(origins: Origins) -> Text {
  claim result == origins.spelling()

  hosts: Text = match origins.hosts {
    :one(host) => host
    :subdomains_of(domain) => "*.{domain}"
    :all => "*"
  }

  port: Text = match origins.port {
    none => ":*"
    some(number) => if number == origins.protocol.default_port { "" } else { ":{number}" }
  }

  "{origins.protocol.name}://{hosts}{port}"
}

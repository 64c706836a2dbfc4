// What the owner lets a proposal use, besides single HTTPS origins. A permit doesn't put anything
// in the proposal by itself, since that still takes evidence.
import json { Json }
import ./patterns { Origins, Pattern }
import ./sources { Kind, Origin, Source }

pub type Permit = Pattern
  where can_be_permitted(it),
    "must be https://*.DOMAIN, one origin, data:, blob: or a keyword such as 'unsafe-inline'"

pub data Permits is Json {
  script: List<Permit> = [],
  font: List<Permit> = [],
  image: List<Permit> = [],
}

// A proposal has no use for the rest, such as `*` and `https:`.
fn can_be_permitted(pattern: Pattern) -> Bool {
  match pattern {
    :origins(Origins { hosts: :one(_), port: some(_), .. }) => true
    :origins(Origins { protocol: :https, hosts: :subdomains_of(_), port: some(_) }) => true
    :scheme(scheme) => scheme == "data" or scheme == "blob"
    :unsafe_inline | :unsafe_eval | :wasm_unsafe_eval => true
    :origins(_) | :site | :anywhere => false
  }
}

pub fn Permits.for_kind(self, kind: Kind) -> [Permit] {
  match kind {
    :script => @script
    :font => @font
    :image => @image
  }
}

pub fn Permits.let_in(self, kind: Kind, pattern: Pattern) -> Bool {
  pattern.is_one_secure_origin()
    or (Permit.of(pattern) is some(permit) and @for_kind(kind).has(permit))
}

// The narrowest permitted wildcard that covers a source.
pub fn Permits.wildcard_for(self, kind: Kind, source: Source, site: Origin) -> Pattern? {
  claim if result is some(wildcard) { wildcard.allows(source, site) }
  claim if result is some(wildcard) {
    domain_size(wildcard) > 0 and any permit in @for_kind(kind) { permit == wildcard }
  }

  claim every permit in @for_kind(kind) {
    if domain_size(permit) > 0 and permit.allows(source, site) {
      result is some(wildcard) and domain_size(wildcard) >= domain_size(permit)
    }
  }

  var narrowest: Pattern? = none, longest_domain = 0
  for permit in @for_kind(kind) {
    invariant longest_domain == if narrowest is some(wildcard) { domain_size(wildcard) } else { 0 }

    if permit is :origins(Origins { hosts: :subdomains_of(domain), .. })
        and domain.size > longest_domain
        and permit.allows(source, site) {
      narrowest = permit
      longest_domain = domain.size
    }
  }

  narrowest
}

// This is 0 for anything but a wildcard.
spec fn domain_size(pattern: Pattern) -> Int {
  if pattern is :origins(Origins { hosts: :subdomains_of(domain), .. }) { domain.size } else { 0 }
}

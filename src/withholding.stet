// A policy can't name exceptions, so an entry that would let a rejected source load is withheld.
part of rulings

// The withheld entries, of those that a proposal could have.
pub fn withheld_entries(rulings: [Ruling], site: Site) -> Set<Entry> {
  claim lists_withheld(result, rulings, site)

  var withheld = Set<Entry>()
  for at, ruling in rulings {
    invariant lists_withheld(withheld, rulings[..at], site)

    if ruling.decision is :rejected and ruling.topic.subject is :source(source) {
      withheld.extend(entries_over(ruling.topic.kind, source, site))
    }
  }

  withheld
}

// One HTTPS origin allows only itself, and any other entry takes a permit.
fn entries_over(kind: Kind, source: Source, site: Site) -> List<Entry> {
  claim every entry: Entry {
    if site.permits.let_in(entry.kind, entry.pattern) {
      result.has(entry) == (entry.kind == kind and entry.pattern.allows(source, site.origin))
    }
  }

  var entries: List<Entry> = [Entry { kind, pattern: patterns.narrowest_for(source) }]
  permits = site.permits.for_kind(kind)
  for at, permit in permits {
    invariant every entry: Entry {
      entries.has(entry)
        == (entry.kind == kind
          and entry.pattern.allows(source, site.origin)
          and (entry.pattern == patterns.narrowest_for(source)
            or any done in permits[..at] { done == entry.pattern }))
    }

    if permit.allows(source, site.origin) { entries.push(Entry { kind, pattern: permit }) }
  }

  entries
}

pub spec fn is_rejected(kind: Kind, source: Source, rulings: [Ruling]) -> Bool {
  any ruling in rulings {
    ruling.decision is :rejected
      and ruling.topic.kind == kind
      and ruling.topic.subject == :source(source)
  }
}

// The entry would let a rejected source load.
pub spec fn is_withheld(kind: Kind, pattern: Pattern, rulings: [Ruling], site: Site) -> Bool {
  opaque
  any ruling in rulings {
    ruling.decision is :rejected
      and ruling.topic.kind == kind
      and ruling.topic.subject is :source(source)
      and pattern.allows(source, site.origin)
  }
}

pub spec fn lists_withheld(entries: Set<Entry>, rulings: [Ruling], site: Site) -> Bool {
  every entry: Entry {
    if site.permits.let_in(entry.kind, entry.pattern) {
      entries.has(entry) == is_withheld(entry.kind, entry.pattern, rulings, site)
    }
  }
}

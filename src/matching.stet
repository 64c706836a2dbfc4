// Asks a policy about many sources. Developers can accept any number of HTTPS origins, so those are
// looked up, and only the other entries are tried in turn.
part of policies

pub type Matcher { origins: Set<Entry>, others: Policy }

pub fn Matcher.of(policy: Policy) -> Matcher {
  claim every kind: Kind, source: Source, site: Origin {
    result.allows(kind, source, site) == policy.allows(kind, source, site)
  }

  var origins = Set<Entry>(), others = Map<Kind, List<Pattern>>()
  for kind, list in policy.lists {
    origins.extend(list
      .filter(it => it.is_one_secure_origin())
      .map(pattern => Entry { kind, pattern }))
    others[kind] = list.filter(it => not it.is_one_secure_origin())
  }

  Matcher { origins, others: Policy { lists: others } }
}

pub fn Matcher.allows(self, kind: Kind, source: Source, site: Origin) -> Bool {
  @origins.has(Entry { kind, pattern: patterns.narrowest_for(source) })
    or @others.allows(kind, source, site)
}

// Asks a policy about many sources. Developers can accept any number of HTTPS origins, so those are
// looked up, and only the other entries are tried in turn.
part of policies

pub type Matcher { origins: Set<Entry>, others: Policy }

pub fn Matcher.of(policy: Policy) -> Matcher {
  claim every kind: Kind, source: Source, site: Origin {
    result.allows(kind, source, site) == policy.allows(kind, source, site)
  }

  var origins = Set<Entry>(), others = Map<Kind, List<Pattern>>()
  for kind, list in policy.lists {
    invariant every entry: Entry {
      origins.has(entry)
        == (not _rest.has(entry.kind)
          and policy.has(entry)
          and entry.pattern.is_one_secure_origin())
    }

    invariant every done: Kind {
      others.has(done) == (policy.lists.has(done) and not _rest.has(done))
    }

    invariant every done, rest in others {
      every pattern: Pattern {
        rest.has(pattern)
          == (policy.has(Entry { kind: done, pattern }) and not pattern.is_one_secure_origin())
      }
    }

    origins.extend(list
      .filter(it => it.is_one_secure_origin())
      .map(pattern => Entry { kind, pattern }))
    others[kind] = list.filter(it => not it.is_one_secure_origin())
  }

  Matcher { origins, others: Policy { lists: others } }
}

pub fn Matcher.allows(self, kind: Kind, source: Source, site: Origin) -> Bool {
  @origins.has(Entry { kind, pattern: patterns.narrowest_for(source) })
    or @others.allows(kind, source, site)
}

spec fn Policy.has(self, entry: Entry) -> Bool {
  @lists.get(entry.kind) is some(list) and list.has(entry.pattern)
}

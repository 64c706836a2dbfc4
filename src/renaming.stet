// A report stays stored under the name that its front had then. The owner's `formerly` setting says
// which front each old name belongs to now.
import ./reports { Front, Retained }

// For a front's present name, the names that it had before. Any key is read, so that `check` can
// name a misspelled one.
pub type Formerly = Map<Text, List<Front>>

pub type Invalid = unknown_front(Text) | shared_name(Front)

Invalid is Shown {
  fn text(self) -> LogLine {
    match self {
      :unknown_front(key) => "formerly has the key {key}, which isn't in FRONT_TOKENS"
      :shared_name(name) => "formerly makes {name} a name of two different fronts"
    }
  }
}

// `fronts` are those in FRONT_TOKENS. If two of them had a name in common, the one sender who used
// it would have both of their votes.
pub fn check(formerly: Formerly, fronts: Set<Front>) {
  claim succeeds == (has_known_keys(formerly, fronts) and shares_no_name(formerly, fronts))

  var owners = Map<Front, Front>()
  for key, names in formerly {
    invariant every name, owner in owners { fronts.has(owner) and is_listed(name, owner, formerly) }
    invariant every done, list in formerly {
      _rest.has(done)
        or ((any front in fronts { front == done }) and are_owned(list, done, owners, fronts))
    }

    front = Front.of(key) else fail Invalid.unknown_front(key)
    if not fronts.has(front) { fail Invalid.unknown_front(key) }
    spec earlier = owners
    for at, name in names {
      invariant every known, owner in owners {
        fronts.has(owner) and is_listed(known, owner, formerly)
      }

      invariant every known, owner in earlier { owners.get(known) == owner }
      invariant are_owned(names[..at], key, owners, fronts)

      owner = if fronts.has(name) { name } else { owners.get_or_insert(name, front) }
      if owner != front { fail Invalid.shared_name(name) }
    }
  }
}

// Puts each report that was saved under a former name under its front's present one.
pub fn apply(take rows: List<Retained>, formerly: Formerly, fronts: Set<Front>) -> List<Retained> {
  claim is_renaming(result, old rows, formerly, fronts)

  owners = owners_of_former_names(formerly, fronts)
  for edit row in rows {
    if owners.get(row.front) is some(front) { row.front = front }
  }

  rows
}

fn owners_of_former_names(formerly: Formerly, fronts: Set<Front>) -> Map<Front, Front> {
  claim every name, front in result { fronts.has(front) and is_listed(name, front, formerly) }
  claim every name: Front, front: Front {
    if fronts.has(front) and is_listed(name, front, formerly) { result.has(name) }
  }

  var owners = Map<Front, Front>()
  for front in fronts {
    invariant every name: Front, done: Front {
      if fronts.has(done) and not _rest.has(done) and is_listed(name, done, formerly) {
        owners.has(name)
      }
    }

    names = formerly.get(front) else continue
    spec earlier = owners
    for at, name in names {
      invariant every known, _ in earlier { owners.has(known) }
      invariant every known in names[..at] { owners.has(known) }

      owners[name] = front
    }
  }

  owners
}

// ## Whose name it is

spec fn is_listed(name: Front, front: Front, formerly: Formerly) -> Bool {
  formerly.get(front) is some(names) and names.has(name)
}

pub spec fn is_name_of(name: Front, front: Front, formerly: Formerly) -> Bool {
  name == front or is_listed(name, front, formerly)
}

spec fn has_known_keys(formerly: Formerly, fronts: Set<Front>) -> Bool {
  every key, _ in formerly {
    any front in fronts { front == key }
  }
}

pub spec fn shares_no_name(formerly: Formerly, fronts: Set<Front>) -> Bool {
  every name: Front, a: Front, b: Front {
    if fronts.has(a)
        and fronts.has(b)
        and is_name_of(name, a, formerly)
        and is_name_of(name, b, formerly) {
      a == b
    }
  }
}

// Each row keeps its report and its count. It goes to a front that lists its name, if there's one,
// and otherwise stays under that name.
pub spec fn is_renaming(
  rows: [Retained],
  saved: [Retained],
  formerly: Formerly,
  fronts: Set<Front>,
) -> Bool {
  rows.size == saved.size and every i, row in rows { is_renamed(row, saved[i], formerly, fronts) }
}

spec fn is_renamed(row: Retained, saved: Retained, formerly: Formerly, fronts: Set<Front>) -> Bool {
  row.report == saved.report
    and row.count == saved.count
    and if any front in fronts { is_listed(saved.front, front, formerly) } {
      fronts.has(row.front) and is_listed(saved.front, row.front, formerly)
    } else {
      row.front == saved.front
    }
}

// Each of these names is the front's present one, or has been recorded as that front's.
spec fn are_owned(
  names: [Front],
  key: Text,
  owners: Map<Front, Front>,
  fronts: Set<Front>,
) -> Bool {
  every name in names {
    if fronts.has(name) { name == key } else { owners.get(name) is some(owner) and owner == key }
  }
}

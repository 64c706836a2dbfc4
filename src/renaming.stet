// A report stays stored under the name that its front had then. The owner's `formerly` setting says
// which front each old name belongs to now.
import ./reports { Front, Retained }

// For a front's present name, the names that it had before. Any key is read, so that `check` can
// name a misspelled one.
pub type Formerly = Map<Text, List<Front>>

pub type Invalid = unknown_front(Text) | shared_name(Front)

Invalid is Shown {
  fn text(self) -> LogLine {
    match self {
      :unknown_front(key) => "formerly has the key {key}, which isn't in FRONT_TOKENS"
      :shared_name(name) => "formerly makes {name} a name of two different fronts"
    }
  }
}

// `fronts` are those in FRONT_TOKENS. If two of them had a name in common, the one sender who used
// it would have both of their votes.
pub fn check(formerly: Formerly, fronts: Set<Front>) {
  var owners = Map<Front, Front>()
  for key, names in formerly {
    front = Front.of(key) else fail Invalid.unknown_front(key)
    if not fronts.has(front) { fail Invalid.unknown_front(key) }
    for name in names {
      owner = if fronts.has(name) { name } else { owners.get_or_insert(name, front) }
      if owner != front { fail Invalid.shared_name(name) }
    }
  }
}

// Puts each report that was saved under a former name under its front's present one.
pub fn apply(take rows: List<Retained>, formerly: Formerly, fronts: Set<Front>) -> List<Retained> {
  owners = owners_of_former_names(formerly, fronts)
  for edit row in rows {
    if owners.get(row.front) is some(front) { row.front = front }
  }

  rows
}

fn owners_of_former_names(formerly: Formerly, fronts: Set<Front>) -> Map<Front, Front> {
  var owners = Map<Front, Front>()
  for front in fronts {
    names = formerly.get(front) else continue
    for name in names { owners[name] = front }
  }

  owners
}

// A report stays stored under the name that its front had then. The owner's `formerly` setting says
// which front each old name belongs to now.
import ./reports { Front }

// For a front's present name, the names that it had before. Any key is read, so that `check` can
// name a misspelled one.
pub type Formerly = Map<Text, List<Front>>

pub type Invalid = unknown_front(Text) | shared_name(Front)

Invalid is Shown {
  fn text(self) -> LogLine {
    match self {
      :unknown_front(key) => "formerly has the key {key}, which isn't in FRONT_TOKENS"
      :shared_name(name) => "formerly makes {name} a name of two different fronts"
    }
  }
}

// `fronts` are those in FRONT_TOKENS. If two of them had a name in common, the one sender who used
// it would have both of their votes.
pub fn check(formerly: Formerly, fronts: Set<Front>) {
  var owners = Map<Front, Front>()
  for key, names in formerly {
    front = Front.of(key) else fail Invalid.unknown_front(key)
    if not fronts.has(front) { fail Invalid.unknown_front(key) }
    for name in names {
      owner = if fronts.has(name) { name } else { owners.get_or_insert(name, front) }
      if owner != front { fail Invalid.shared_name(name) }
    }
  }
}

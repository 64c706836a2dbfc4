// The retained reports.
import time
import server/saved_state
import server/store
import ./reports { Browser, Front, Page, Report }

// The day (in UTC), the front, the browser, the page type, the kind's name and the source.
type Key = (time.Date, Front, Browser, Page, Text, Text)

// A day's identical reports share one row, so repeating a report takes no more room.
data Repeats { count: Int } where count >= 1

pub type State { reports: store.Table<Key, Repeats> = store.Table() }
pub State is store.Tables

pub const database = saved_state.Database<State>.new()

pub State is saved_state.Stored {
  fn rules(_before: State, _after: State, edit _tx: saved_state.Tx) {}
}

pub fn State.add(edit self, today: time.Date, front: Front, report: Report) {
  key: Key = (today, front, report.browser, report.page, report.kind.name, "{report.source}")
  @reports.put(key, Repeats { count: (@reports.get(key)?.count else 0) + 1 })
}

// What one front server sent on one day.
pub data Usage { day: time.Date, front: Front, reports: Int = 0, rows: Int = 0 }

// In order of day, and then of front.
pub fn State.usage(self) -> List<Usage> {
  var usages = Map<(time.Date, Front), Usage>()
  for row in @reports.all() {
    (day, front, _, _, _, _) = row.key()
    edit usage = usages.get_or_insert((day, front), Usage { day, front })
    usage.reports += row.value().count
    usage.rows += 1
  }

  usages.values()
}

// The retained reports.
import time
import server/saved_state
import server/store
import ./reports { Browser, Page, Report }

// The day (in UTC), the browser, the page type, the kind's name and the source's spelling.
type Key = (time.Date, Browser, Page, Text, Text)

// A day's identical reports share one row, so repeating a report takes no more room.
data Repeats { count: Int } where count >= 1

pub type State { reports: store.Table<Key, Repeats> = store.Table() }
pub State is store.Tables

pub const database = saved_state.Database<State>.new()

pub State is saved_state.Stored {
  fn rules(_before: State, _after: State, edit _tx: saved_state.Tx) {}
}

pub fn State.add(edit self, today: time.Date, report: Report) {
  key: Key = (today, report.browser, report.page, report.kind.name, "{report.source}")
  @reports.put(key, Repeats { count: (@reports.get(key)?.count else 0) + 1 })
}

// Removes reports in the background once their retention has ended.
import tasks
import time
import server/rules
import ./site { Retention }
import ./state { database }

pub fn run(retention: Retention) {
  loop {
    remove_expired(retention) catch failure { Log.line("can't remove old reports: {failure}") }
    if tasks.sleep(1m) is not :woke { return }
  }
}

// Each batch is a change of its own, so new reports are saved in between.
fn remove_expired(retention: Retention) {
  while database.state().has_expired(time.date(Clock.now()), retention) {
    database.change(rules.no_caller(), (state, tx) => {
      tx.allow_when_full()
      state.remove_expired_batch(time.date(tx.now), retention)
    })
  }
}

const today = time.Date { year: 2027, month: 3, day: 1 }

fn state_with(rows: Int) -> State {
  var state = State {}
  for number in 0..rows {
    report = Report { browser: "b{number}", page: "home", kind: :script, source: :inline }
    expect state.add(today, "east", report, Retention {})
  }

  state
}

test "a large day is removed in batches" {
  var state = state_with(rows_per_removal + 1)
  next_week = today.with_day(8)
  for left in [1, 0] {
    expect state.has_expired(next_week, Retention {})
    state.remove_expired_batch(next_week, Retention {})
    expect state.reports.size() == left
  }

  expect not state.has_expired(next_week, Retention {})
}

test "nothing expires under an endless retention, or when the clock goes back" {
  state = state_with(1)
  expect not state.has_expired(today.with_day(31), Retention { days: Int.max_value() })
  expect not state.has_expired(time.Date { year: 1970, month: 1, day: 1 }, Retention {})
}

// ## A plain list of reports

type Few = Int where 1 <= it <= 3
type Step = send(Few, Few, Few) | next_day | clock_goes_back | expire

data Kept { day: Int, front: Int, browser: Int, page: Int }

// Day 0 is just before the end of a year.
fn date_of(day: Int) -> time.Date {
  time.Date { year: 2027, month: 12, day: 30 }.plus_days(day) else panic("not a date")
}

fn has_room(model: [Kept], sent: Kept, retention: Retention) -> Bool {
  rows = Set.of(model.filter(kept => kept.day == sent.day and kept.front == sent.front))
  rows.has(sent)
    or (rows.size < retention.rows_per_front
      and rows.count(kept => kept.browser == sent.browser) < retention.rows_per_browser)
}

test "quotas and expiry keep just what a plain list does" (
  days: Few,
  quota: Few,
  steps: List<Step>,
) {
  retention = Retention { days, rows_per_front: quota + 1, rows_per_browser: quota }
  var state = State {}, model = List<Kept>(), day = 0
  for step in steps {
    match step {
      :send(front, browser, pages) => for page in 1..=pages {
        sent = Kept { day, front, browser, page }
        report = Report { browser: "b{browser}", page: "p{page}", kind: :font, source: :inline }
        is_accepted = has_room(model, sent, retention)
        expect state.add(date_of(day), "f{front}", report, retention) == is_accepted
        if is_accepted { model.push(sent) }
      }
      :next_day => day += 1
      :clock_goes_back => day -= 1
      :expire => {
        expect state.has_expired(date_of(day), retention)
          == model.any(kept => day - kept.day >= days)
        state.remove_expired_batch(date_of(day), retention)
        model.retain(kept => day - kept.day < days)
      }
    }

    stored = state.retained().flat_map(row => {
      List.filled(row.count, "{row.front} {row.report.browser} {row.report.page}")
    })

    expect stored.sorted()
      == model.map(kept => "f{kept.front} b{kept.browser} p{kept.page}").sorted()
  }
}

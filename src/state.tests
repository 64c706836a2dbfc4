const today = time.Date { year: 2027, month: 3, day: 1 }

fn state_with(rows: Int) -> State {
  var state = State {}
  for number in 0..rows {
    report = Report { browser: "b{number}", page: "home", kind: :script, source: :inline }
    expect state.add(today, "east", report, Retention {})
  }

  state
}

test "a large day is removed in batches" {
  var state = state_with(rows_per_removal + 1)
  next_week = today.with_day(8)
  for left in [1, 0] {
    expect state.has_expired(next_week, Retention {})
    state.remove_expired_batch(next_week, Retention {})
    expect state.reports.size() == left
  }

  expect not state.has_expired(next_week, Retention {})
}

test "nothing expires under an endless retention, or when the clock goes back" {
  state = state_with(1)
  expect not state.has_expired(today.with_day(31), Retention { days: Int.max_value() })
  expect not state.has_expired(time.Date { year: 1970, month: 1, day: 1 }, Retention {})
}

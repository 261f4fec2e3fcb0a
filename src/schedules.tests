import ./dates { Choice, days, period_of }

test "each day has the last quantity that was set for it" (
  changes: List<((Choice, Choice), Quantity?)>,
) {
  var schedule = Schedule {}
  for (ends, quantity) in changes { schedule.set(period_of(ends), quantity) }

  for day in days {
    latest = changes.last_where(change => period_of(change.0).has(day))
    expect schedule.quantity_on(day) == if latest is some(change) { change.1 } else { none }
  }

  periods = schedule.periods()
  for at in 1..periods.size { expect periods[at - 1].last < periods[at].first }
}

test "any bundle's timeline stays in its frame" (bundle: Bundle, today: EnteredDay) {
  timeline = of(bundle, outlooks.of(bundle, today), today)
  expect timeline.rows.size == bundle.requirements.size
  expect 1 <= timeline.months().size <= 8
  for bar in timeline.rows.flat_map(row => row.bars) {
    expect 0.0 <= timeline.width(bar.days) <= 100.001 - timeline.position(bar.days.first)
  }
}

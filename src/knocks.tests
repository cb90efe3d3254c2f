test "a request is remembered until 1,000 newer ones have come" {
  var knocks = Knocks.new()
  (first, later) = (Moment.from_seconds(100), Moment.from_seconds(105))
  _ = knocks.hear("12345678", 11, 30, first, now: first)
  for badge in 1_001..2_000 { _ = knocks.hear("12345678", badge, 30, later, now: later) }
  expect knocks.hear("12345678", 11, 30, later, now: later).first_sent == first

  _ = knocks.hear("87654321", 11, 30, later, now: later)
  expect knocks.hear("12345678", 11, 30, later, now: later).first_sent == later
}

import ./color { Color }

type Gap = Int where 0 <= it <= 1500

test "time has the same effect however it's divided" (wanted: Color, gaps: [Gap]) {
  var polled = Room.new(2, 1)
  polled.set(none, Change { color: wanted, brightness: 10_000 }, 2500)
  var left_alone = copy polled
  for gap in gaps { polled.advance(gap) }
  left_alone.advance(gaps.sum())
  expect polled.lamps == left_alone.lamps and polled.time_ms == left_alone.time_ms
}

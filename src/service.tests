test "frequent requests don't slow the room's clock" {
  start = Clock.monotonic()
  var state = State { room: Room.new(1, 1), synced_at: start }
  for count in 1..=1000 { state.catch_up(start + 700us * count) }
  expect state.room.time_ms == 700
}

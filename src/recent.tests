fn numbered(id: Int) -> Sent {
  Sent { sender: addr.Endpoint { address: :v4(1), port: 1 }, datagram: "{id}".into_bytes() }
}

test "a command is remembered for 30 seconds" {
  start = Clock.monotonic()
  var recent = Recent.new()
  expect recent.add(numbered(1), start)
  expect not recent.add(numbered(1), start + 29s)
  expect recent.add(numbered(1), start + 30s)
}

test "a flood pushes out only the oldest commands" {
  now = Clock.monotonic()
  var recent = Recent.new()
  for id in 0..=max_kept { expect recent.add(numbered(id), now) }
  expect recent.times.size() == max_kept and recent.in_order.size() == max_kept
  expect not recent.add(numbered(1), now)
  expect recent.add(numbered(0), now)
}

test "repeats take up no room, and old commands give theirs up" {
  start = Clock.monotonic()
  var recent = Recent.new()
  for count in 0..100 {
    expect recent.add(numbered(count % 10), start) == (count < 10)
  }

  expect recent.times.size() == 10 and recent.in_order.size() == 10
  expect recent.add(numbered(10), start + 30s)
  expect recent.times.size() == 1 and recent.in_order.size() == 1
}

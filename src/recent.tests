fn numbered(id: Int) -> Sent {
  Sent { sender: addr.Endpoint { address: :v4(1), port: 1 }, datagram: "{id}".into_bytes() }
}

test "a command is remembered for 30 seconds, and then until the server has caught up" {
  start = Clock.monotonic()
  var recent = Recent.new()
  expect recent.add(numbered(1), start) and recent.next_expiry() == start + 30s
  recent.forget_old(start + 29s)
  expect not recent.add(numbered(1), start + 29s)
  expect not recent.add(numbered(1), start + 1h)
  recent.forget_old(start + 30s)
  expect recent.next_expiry() is none and recent.add(numbered(1), start + 1h)
}

fn padded(id: Int, size: Size) -> Sent {
  var sent = numbered(id)
  sent.datagram.grow_to(size, ' ')
  sent
}

test "the limit can be reached but not passed, and catching up frees what's 30 seconds old" {
  start = Clock.monotonic()
  var recent = Recent.new()
  expect recent.add(padded(1, 100), start)
  expect recent.add(padded(2, 16_777_216 - 150), start + 10s)
  expect recent.add(padded(3, 51), start + 10s) fails Busy {}
  expect recent.add(padded(4, 50), start + 10s)
  expect not recent.add(padded(1, 100), start + 29s)
  recent.forget_old(start + 30s - 1us)
  expect recent.add(padded(5, 1), start + 30s) fails Busy {}
  recent.forget_old(start + 30s)
  expect recent.add(padded(6, 101), start + 30s) fails Busy {}
  expect recent.add(padded(3, 51), start + 30s)
  expect recent.bytes == 16_777_216 - 49
}

test "repeats take up no room, and old commands give theirs up" {
  start = Clock.monotonic()
  var recent = Recent.new()
  for count in 0..100 {
    expect recent.add(numbered(count % 10), start) == (count < 10)
  }

  expect recent.times.size() == 10 and recent.in_order.size() == 10
  recent.forget_old(start + 30s)
  expect recent.add(numbered(10), start + 30s)
  expect recent.times.size() == 1 and recent.in_order.size() == 1
}

// Few ids and sizes, and steps of ten seconds, so that commands often meet each other and the
// limits.
type Few = Int where 0 <= it <= 3
data Arrival { id: Few, tens_of_bytes: Few, tens_of_seconds: Few }

test "repeats and refusals go as in a plain list of all that was carried out" (
  arrivals: [Arrival],
) {
  var now = Clock.monotonic(), done = List<(Sent, MonotonicTime)>()

  // It acts as if all but 60 bytes were taken for good, so that short datagrams reach the limit.
  var recent = Recent { bytes: 16_777_216 - 60 }
  for arrival in arrivals {
    now += 10s * arrival.tens_of_seconds
    recent.forget_old(now)
    sent = padded(arrival.id, 10 * arrival.tens_of_bytes)
    fresh = done.filter(((_, time)) => now - time < 30s).map(((each, _)) => copy each)
    if fresh.has(sent) {
      expect not recent.add(sent, now)
    } else if fresh.sum(each => each.datagram.size) + sent.datagram.size > 60 {
      expect recent.add(sent, now) fails Busy {}
    } else {
      expect recent.add(sent, now)
      done.push((sent, now))
    }
  }
}

import ./color { Color }
import ./emitter { Emitter }

type Gap = Int where 0 <= it <= 1500

test "time has the same effect however it's divided" (wanted: Color, gaps: [Gap]) {
  var polled = Room.new(2, 1)
  polled.set(none, Change { color: wanted, brightness: 10_000 }, 2500)
  var left_alone = copy polled
  for gap in gaps { polled.advance(gap) }
  left_alone.advance(gaps.sum())
  expect polled.lamps == left_alone.lamps and polled.time_ms == left_alone.time_ms
}

test "every lamp's hardware ticks once in each 100 ms, in the room's air" (ms: Gap, air: Ambient) {
  var played = Room.new(3, 1)
  played.ambient = air
  played.recall_scene("daylight", 700)
  var expected = copy played.lamps
  for edit alone in expected {
    for now in 1..=ms {
      alone.advance_fade(1)
      if now % 100 == 0 { alone.tick(air) }
    }
  }

  played.advance(ms)
  expect played.lamps == expected
}

test "aging reaches just the chosen lamps, and leaves their fades alone" {
  var played = Room.new(3, 1)
  played.recall_scene("daylight", 700)
  before = copy played.lamps
  played.set_age([2], 1234)
  expect played.lamp(1) == before[0] and played.lamp(3) == before[2]
  expect played.lamp(2).fade == before[1].fade
  expect Emitter.all.all(each => played.lamp(2).age_hours(each) == 1234)
}

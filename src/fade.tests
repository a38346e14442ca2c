const dim_red: Setting = Setting { color: Color { x: 6400, y: 3300 }, brightness: 2000 }
const bright_blue: Setting = Setting { color: Color { x: 1600, y: 500 }, brightness: 10_000 }

test "a fade moves evenly, and stops at its target" {
  var fade = Fade.at_rest(dim_red)
  fade.redirect(bright_blue.as_change(), 1000)
  expect fade.current() == dim_red
  fade.advance(250)
  expect fade.current() == Setting { color: Color { x: 5200, y: 2600 }, brightness: 4000 }
  fade.advance(5000)
  expect fade.current() == bright_blue
}

test "a fade out of darkness has its target's color all the way" {
  var fade = Fade.at_rest(Setting { ..dim_red, brightness: 0 })
  fade.redirect(bright_blue.as_change(), 1000)
  fade.advance(100)
  expect fade.current() == Setting { ..bright_blue, brightness: 1000 }
}

test "however often it's interrupted, a fade keeps to its pace" (
  steps: [(Setting, FadeMs, FadeMs)],
) {
  var fade = Fade.at_rest(dim_red)
  for (target, duration_ms, wait_ms) in steps {
    before = fade.current()
    fade.redirect(target.as_change(), duration_ms)
    fade.advance(1)
    after = fade.current()
    pace = 10_000 / max(duration_ms, 1)
    expect (after.brightness - before.brightness).abs() <= pace
    if before.brightness > 0 {
      expect color.distance_squared(before.color, after.color) <= 2 * pace * pace
    }

    fade.advance(wait_ms)
  }
}

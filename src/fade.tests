const dim_red: Setting = Setting { color: Color { x: 6400, y: 3300 }, brightness: 2000 }
const bright_blue: Setting = Setting { color: Color { x: 1600, y: 500 }, brightness: 10_000 }

test "a fade moves evenly, and stops at its target" {
  var fade = Fade.at_rest(dim_red)
  fade.redirect(bright_blue.as_change(), 1000)
  expect fade.current() == dim_red
  fade.advance(250)
  expect fade.current() == Setting { color: Color { x: 5200, y: 2600 }, brightness: 4000 }
  fade.advance(5000)
  expect fade.current() == bright_blue
}

test "a fade out of darkness has its target's color all the way" {
  var fade = Fade.at_rest(Setting { ..dim_red, brightness: 0 })
  fade.redirect(bright_blue.as_change(), 1000)
  fade.advance(100)
  expect fade.current() == Setting { ..bright_blue, brightness: 1000 }
}

test "a part that's at its target keeps its time only if it's named" {
  var fade = Fade.at_rest(dim_red)
  fade.redirect(Change { color: bright_blue.color, brightness: dim_red.brightness }, 1000)
  fade.redirect(Change { color: bright_blue.color, brightness: none }, 300)
  expect fade.remaining_ms() == 300
  fade.redirect(Change { color: none, brightness: dim_red.brightness }, 500)
  expect fade.remaining_ms() == 500
}

test "a dark lamp takes a new color at once, and goes on rising" {
  var fade = Fade.at_rest(Setting { ..dim_red, brightness: 0 })
  fade.redirect(dim_red.as_change(), 20_000)
  fade.advance(9)
  fade.redirect(Change { color: bright_blue.color, brightness: none }, 30_000)
  expect fade.current() == Setting { ..bright_blue, brightness: 0 }
  expect fade.remaining_ms() == 30_000
  fade.advance(1)
  expect fade.current() == Setting { ..bright_blue, brightness: 1 }
}

test "after a command, the time left is its own or that of a left-out part that's still moving" (
  steps: [(Change, FadeMs, FadeMs)],
) {
  var fade = Fade.at_rest(dim_red), now = 0, color_end = 0, brightness_end = 0
  for (change, duration_ms, wait_ms) in steps {
    reached = fade.current()
    if reached.brightness == 0 or reached.color == fade.target().color { color_end = now }
    if reached.brightness == fade.target().brightness { brightness_end = now }
    if change.color is not none { color_end = now + duration_ms }
    if change.brightness is not none { brightness_end = now + duration_ms }

    fade.redirect(change, duration_ms)
    expect fade.remaining_ms() == max(color_end, brightness_end) - now
    fade.advance(wait_ms)
    now += wait_ms
  }
}

test "however often it's interrupted, a fade keeps to its pace" (
  steps: [(Setting, FadeMs, FadeMs)],
) {
  var fade = Fade.at_rest(dim_red)
  for (target, duration_ms, wait_ms) in steps {
    before = fade.current()
    fade.redirect(target.as_change(), duration_ms)
    fade.advance(1)
    after = fade.current()
    pace = 10_000 / max(duration_ms, 1)
    expect (after.brightness - before.brightness).abs() <= pace
    if before.brightness > 0 {
      expect color.distance_squared(before.color, after.color) <= 2 * pace * pace
    }

    fade.advance(wait_ms)
  }
}

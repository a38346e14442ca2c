import ./color { Color }

const dim_red: Setting = Setting { color: Color { x: 6400, y: 3300 }, brightness: 2000 }
const bright_blue: Setting = Setting { color: Color { x: 1600, y: 500 }, brightness: 10_000 }

test "a fade moves evenly, and stops at its target" {
  var fade = Fade.at_rest(dim_red)
  fade.redirect(bright_blue.as_change(), 1000)
  expect fade.current() == dim_red
  fade.advance(250)
  expect fade.current() == Setting { color: Color { x: 5200, y: 2600 }, brightness: 4000 }
  fade.advance(5000)
  expect fade.current() == bright_blue
}

test "a fade out of darkness has its target's color all the way" {
  var fade = Fade.at_rest(Setting { ..dim_red, brightness: 0 })
  fade.redirect(bright_blue.as_change(), 1000)
  fade.advance(100)
  expect fade.current() == Setting { ..bright_blue, brightness: 1000 }
}

test "a part that's at its target keeps its time only if it's named" {
  var fade = Fade.at_rest(dim_red)
  fade.redirect(Change { color: bright_blue.color, brightness: dim_red.brightness }, 1000)
  fade.redirect(Change { color: bright_blue.color, brightness: none }, 300)
  expect fade.remaining_ms() == 300
  fade.redirect(Change { color: none, brightness: dim_red.brightness }, 500)
  expect fade.remaining_ms() == 500
}

test "a dark lamp takes a new color at once, and goes on rising" {
  var fade = Fade.at_rest(Setting { ..dim_red, brightness: 0 })
  fade.redirect(dim_red.as_change(), 20_000)
  fade.advance(9)
  fade.redirect(Change { color: bright_blue.color, brightness: none }, 30_000)
  expect fade.current() == Setting { ..bright_blue, brightness: 0 }
  expect fade.remaining_ms() == 30_000
  fade.advance(1)
  expect fade.current() == Setting { ..bright_blue, brightness: 1 }
}

test "a left-out part goes on if it only reads as its target" {
  var fade = Fade.at_rest(dim_red)
  fade.redirect(bright_blue.as_change(), 80_000)
  fade.advance(9)
  fade.redirect(dim_red.as_change(), 1000)
  fade.redirect(Change { color: dim_red.color, brightness: none }, 0)
  expect fade.current() == dim_red and fade.remaining_ms() == 1000
}

test "a restated fade-out stays lit to its end, so its color isn't cut short" {
  var fade = Fade.at_rest(Setting { ..dim_red, brightness: 1 })
  for left_ms in reverse 1..=4800 {
    fade.redirect(Change { color: bright_blue.color, brightness: 0 }, left_ms)
    expect fade.current().brightness == 1 and fade.current().color.x == 1600 + left_ms
    fade.advance(1)
  }

  expect fade.current() == Setting { ..bright_blue, brightness: 0 }
}

test "after a command, the time left is its own or that of a left-out part that's still moving" (
  steps: [(Change, FadeMs, FadeMs)],
) {
  var fade = Fade.at_rest(dim_red), now = 0, color_end = 0, brightness_end = 0
  for (change, duration_ms, wait_ms) in steps {
    is_dark = fade.current().brightness == 0
    if is_dark or fade.color_position() == fade.color.target { color_end = now }
    if fade.brightness_position() == fade.brightness.target { brightness_end = now }
    if change.color is not none { color_end = now + duration_ms }
    if change.brightness is not none { brightness_end = now + duration_ms }

    fade.redirect(change, duration_ms)
    expect fade.remaining_ms() == max(color_end, brightness_end) - now
    fade.advance(wait_ms)
    now += wait_ms
  }
}

// Of one millisecond. Progress from before it may take the reading one digit further.
fn expect_pace(before: Position, after: Position, duration_ms: FadeMs) {
  expect (after.in_parts() - before.in_parts()).abs() <= 10_000 * parts / max(duration_ms, 1)
  expect (after.reading - before.reading).abs() <= 10_000 / max(duration_ms, 1) + 1
}

test "however often it's interrupted, a fade keeps to its pace" (
  steps: [(Setting, FadeMs, FadeMs)],
) {
  var fade = Fade.at_rest(dim_red)
  for (target, duration_ms, wait_ms) in steps {
    before = copy fade
    fade.redirect(target.as_change(), duration_ms)
    fade.advance(1)
    expect_pace(before.brightness_position(), fade.brightness_position(), duration_ms)
    if before.current().brightness > 0 {
      expect_pace(before.color_position().x, fade.color_position().x, duration_ms)
      expect_pace(before.color_position().y, fade.color_position().y, duration_ms)
    }

    fade.advance(wait_ms)
  }
}

// One number's fade, in floats, whose rounding is far too small to matter here.
data Line { at: F64, target: F64, left_ms: Int = 0 }

fn Line.toward(self, target: Int, left_ms: Int) -> Line {
  Line { at: if left_ms == 0 { F64(target) } else { @at }, target: F64(target), left_ms }
}

fn Line.after(self, ms: Int) -> Line {
  if ms >= @left_ms { return Line { at: @target, target: @target } }
  Line { ..self, at: @at + (@target - @at) * F64(ms) / F64(@left_ms), left_ms: @left_ms - ms }
}

fn Line.is_near(self, value: Int) -> Bool { (F64(value) - @at).abs() <= 2.0 }

// A fade beside what exact arithmetic gives.
data Modeled { fade: Fade, x: Line, y: Line, brightness: Line }

fn Modeled.new(start: Setting) -> Modeled {
  zero = Line { at: 0.0, target: 0.0 }
  Modeled {
    fade: Fade.at_rest(start),
    x: zero.toward(start.color.x, 0),
    y: zero.toward(start.color.y, 0),
    brightness: zero.toward(start.brightness, 0),
  }
}

fn Modeled.command_and_wait(edit self, change: Change, fade_ms: FadeMs, wait_ms: Size) {
  if change.color is some(wanted) {
    @x = @x.toward(wanted.x, fade_ms)
    @y = @y.toward(wanted.y, fade_ms)
  }

  if @fade.current().brightness == 0 {
    @x.at = @x.target
    @y.at = @y.target
  }

  if change.brightness is some(wanted) { @brightness = @brightness.toward(wanted, fade_ms) }
  @x = @x.after(wait_ms)
  @y = @y.after(wait_ms)
  @brightness = @brightness.after(wait_ms)

  @fade.redirect(change, fade_ms)
  @fade.advance(wait_ms)
  reached = @fade.current()
  expect @brightness.is_near(reached.brightness)
  expect @x.is_near(reached.color.x) and @y.is_near(reached.color.y)
}

type Minutes = Int where 0 <= it <= 1440
type Rounds = Int where 1 <= it <= 500
type Wait = Int where 0 <= it <= 1000

// An app's commands, which it sends in turn for some rounds. `counts_down` keeps their end times.
data Habit { commands: Commands, counts_down: Bool, rounds: Rounds, wait_ms: Wait }
type Commands = List<(Change, Minutes)> where it.size <= 3

test "whatever commands keep coming, a fade is where exact arithmetic puts it" (
  start: Setting,
  habits: [Habit],
) {
  var modeled = Modeled.new(start)
  for habit in habits {
    var passed_ms = 0
    for _ in 0..habit.rounds {
      for (change, minutes) in habit.commands {
        fade_ms = max(minutes * 60_000 - passed_ms, 0)
        modeled.command_and_wait(change, fade_ms, habit.wait_ms)
        if habit.counts_down { passed_ms += habit.wait_ms }
      }
    }
  }
}

test "ten commands a second for a whole day don't add up to an error" {
  target = each(bright_blue, Setting { color: Color { x: 6397, y: 3302 }, brightness: 0 })
  counts_down = each(true, false)
  var modeled = Modeled.new(dim_red)
  for count in 0..864_000 {
    fade_ms = if counts_down { 86_400_000 - count * 100 } else { 86_400_000 }
    modeled.command_and_wait(target.as_change(), fade_ms, 100)
  }
}

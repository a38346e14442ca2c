// A lamp's way from one setting to another. A fade moves the setting and never the drive levels,
// which are solved afresh at each moment. A direct command is a fade that takes no time.
import ./color { Color }
import ./setting { Brightness, Change, Setting }

// Up to a day.
pub type FadeMs = Int where 0 <= it <= 86_400_000

// Each part has a course of its own, so that a command can change one and leave the other.
pub type Fade { color: Course<Color>, brightness: Course<Brightness> }

type Course<T: Plain + Equal> { origin: T, target: T, duration_ms: FadeMs, remaining_ms: FadeMs }
  where remaining_ms <= duration_ms

pub fn Fade.at_rest(setting: Setting) -> Fade {
  Fade { color: Course.at_rest(setting.color), brightness: Course.at_rest(setting.brightness) }
}

pub fn Fade.target(self) -> Setting {
  Setting { color: @color.target, brightness: @brightness.target }
}

// The time until both parts have ended.
pub fn Fade.remaining_ms(self) -> FadeMs { max(@color.remaining_ms, @brightness.remaining_ms) }

// The setting that the fade has reached.
pub fn Fade.current(self) -> Setting {
  claim if @color.remaining_ms == 0 { result.color == @color.target }
  claim if @brightness.remaining_ms == 0 { result.brightness == @brightness.target }
  claim @brightness.is_on_course(result.brightness, @brightness.origin, @brightness.target)
  claim @color.is_on_course(result.color.x, @color.origin.x, @color.target.x)
  claim @color.is_on_course(result.color.y, @color.origin.y, @color.target.y)

  Setting {
    color: Color {
      x: @color.between(@color.origin.x, @color.target.x),
      y: @color.between(@color.origin.y, @color.target.y),
    },
    brightness: @brightness.between(@brightness.origin, @brightness.target),
  }
}

// Each part that `change` names heads for its new target from wherever it has got to.
pub fn Fade.redirect(edit self, change: Change, duration_ms: FadeMs) {
  claim @target() == (old self).target().changed_by(change)
  claim @keeps_course(old self, change)
  claim if change.color is not none { @color.remaining_ms == duration_ms }
  claim if change.brightness is not none { @brightness.remaining_ms == duration_ms }
  claim if (old self).current().brightness == 0 { @current().color == @color.target }
  claim if duration_ms > 0 {
    @current().brightness == (old self).current().brightness
      and (@current().brightness == 0 or @current() == (old self).current())
  }

  reached = @current()

  // A dark lamp has no color to leave, and shouldn't come up through the one that it last had.
  color_now = if reached.brightness == 0 { change.color else @color.target } else { reached.color }
  @color.redirect(color_now, change.color, duration_ms)
  @brightness.redirect(reached.brightness, change.brightness, duration_ms)
}

pub fn Fade.advance(edit self, ms: Size) {
  claim @color == Course { ..old @color, remaining_ms: max(old @color.remaining_ms - ms, 0) }
  claim @brightness
    == Course { ..old @brightness, remaining_ms: max(old @brightness.remaining_ms - ms, 0) }

  @color.advance(ms)
  @brightness.advance(ms)
}

// The fade as it will be in `ms`, if it's left alone. Only claims call this.
pub fn Fade.after(self, ms: Size) -> Fade {
  var later = copy self
  later.advance(ms)
  later
}

spec fn Fade.ahead(self, ms: Size) -> Setting { @after(ms).current() }

// Whether each part that `change` names has just this long to go.
pub spec fn Fade.arrives_in(self, change: Change, duration_ms: FadeMs) -> Bool {
  (change.color is none or @color.remaining_ms == duration_ms)
    and (change.brightness is none or @brightness.remaining_ms == duration_ms)
}

// Whether each part that `change` leaves out will be, at every moment from now on, where `before`
// would have taken it. Only a dark lamp's color is let off, since nobody can see it move.
pub spec fn Fade.keeps_course(self, before: Fade, change: Change) -> Bool {
  keeps_color = change.color is none and before.current().brightness > 0
  every ms: Size {
    (change.brightness is not none or @ahead(ms).brightness == before.ahead(ms).brightness)
      and (not keeps_color or @ahead(ms).color == before.ahead(ms).color)
  }
}

// However often a command is restated with the time that's left, up to ten times a second for a
// day, the fade stays within a last digit of where it would have been. This is here for its claim,
// and nothing calls it.
pub fn restating_keeps_course(
  before: Fade,
  change: Change,
  fade_ms: FadeMs,
  waits: [FadeMs],
) -> Bool {
  require waits.size <= 864_000
  claim result

  var fade = copy before
  fade.redirect(change, fade_ms)
  var restated = copy fade, left_ms = fade_ms, was_found_dark = false
  for wait_ms in waits {
    restated.redirect(change, left_ms)
    was_found_dark = was_found_dark or restated.current().brightness == 0
    restated.advance(wait_ms)
    fade.advance(wait_ms)
    left_ms -= min(wait_ms, left_ms)
  }

  // A dark lamp's color goes straight to its target. That can only cut a color's fade short if the
  // command doesn't name both parts.
  is_let_off = was_found_dark and (change.color is none or change.brightness is none)
  (got, expected) = (restated.current(), fade.current())
  keeps_color =
    (got.color.x - expected.color.x).abs() <= 1 and (got.color.y - expected.color.y).abs() <= 1
  (got.brightness - expected.brightness).abs() <= 1 and (keeps_color or is_let_off)
}

fn Course.at_rest(value: T) -> Course<T> {
  Course { origin: value, target: value, duration_ms: 0, remaining_ms: 0 }
}

// With no new target, it goes on as it was, or ends if `reached` is its target already.
fn Course.redirect(edit self, reached: T, wanted: T?, duration_ms: FadeMs) {
  if wanted is some(target) {
    self = Course { origin: reached, target, duration_ms, remaining_ms: duration_ms }
  } else if reached == @target {
    @remaining_ms = 0
  }
}

fn Course.advance(edit self, ms: Size) { @remaining_ms -= min(ms, @remaining_ms) }

fn Course.between(self, start: Int, end: Int) -> Int {
  if @remaining_ms == 0 { return end }
  start + (end - start) * (@duration_ms - @remaining_ms) / @duration_ms
}

// Whether `value` is within one unit of where an even fade from `start` to `end` would be by now.
spec fn Course.is_on_course(self, value: Int, start: Int, end: Int) -> Bool {
  exact = start * @remaining_ms + end * (@duration_ms - @remaining_ms)
  (value * @duration_ms - exact).abs() <= @duration_ms
}

// A lamp's way from one setting to another. A fade moves the setting and never the drive levels,
// which are solved afresh at each moment. A direct command is a fade that takes no time.
part proofs/restating

import ./position { ColorPosition, Position, parts }
import ./setting { Change, Setting }

// Up to a day.
pub type FadeMs = Int where 0 <= it <= 86_400_000

// Each part has a course of its own, so that a command can change one and leave the other.
pub type Fade { color: Course<ColorPosition>, brightness: Course<Position> }

type Course<T: Plain + Equal> { origin: T, target: T, duration_ms: FadeMs, remaining_ms: FadeMs }
  where remaining_ms <= duration_ms

pub fn Fade.at_rest(setting: Setting) -> Fade {
  Fade {
    color: Course.at_rest(position.of_color(setting.color)),
    brightness: Course.at_rest(position.of(setting.brightness)),
  }
}

pub fn Fade.target(self) -> Setting {
  Setting { color: @color.target.reading(), brightness: @brightness.target.reading }
}

// The time until both parts have ended.
pub fn Fade.remaining_ms(self) -> FadeMs { max(@color.remaining_ms, @brightness.remaining_ms) }

// The setting that the fade has reached.
pub fn Fade.current(self) -> Setting {
  claim if @color.remaining_ms == 0 { result.color == @target().color }
  claim if @brightness.remaining_ms == 0 { result.brightness == @target().brightness }
  claim @brightness.is_on_course(result.brightness, @brightness.origin, @brightness.target)
  claim @color.is_on_course(result.color.x, @color.origin.x, @color.target.x)
  claim @color.is_on_course(result.color.y, @color.origin.y, @color.target.y)

  Setting { color: @color_position().reading(), brightness: @brightness_position().reading }
}

fn Fade.color_position(self) -> ColorPosition {
  ColorPosition {
    x: @color.between(@color.origin.x, @color.target.x),
    y: @color.between(@color.origin.y, @color.target.y),
  }
}

fn Fade.brightness_position(self) -> Position {
  @brightness.between(@brightness.origin, @brightness.target)
}

// Each part that `change` names heads for its new target from wherever it has got to.
pub fn Fade.redirect(edit self, change: Change, duration_ms: FadeMs) {
  claim @target() == (old self).target().changed_by(change)
  claim @keeps_course(old self, change)
  claim if change.color is not none { @color.remaining_ms == duration_ms }
  claim if change.brightness is not none { @brightness.remaining_ms == duration_ms }
  claim if (old self).current().brightness == 0 { @current().color == @target().color }
  claim if duration_ms > 0 {
    @current().brightness == (old self).current().brightness
      and (@current().brightness == 0 or @current() == (old self).current())
  }

  // It loses none of the progress that's too small to report.
  claim if duration_ms > 0 {
    @brightness_position() == (old self).brightness_position()
      and (@current().brightness == 0 or @color_position() == (old self).color_position())
  }

  new_color = change.color.map(position.of_color)
  brightness_now = @brightness_position()

  // A dark lamp has no color to leave, and shouldn't come up through the one that it last had.
  color_now = if brightness_now.reading == 0 {
    new_color else @color.target
  } else {
    @color_position()
  }

  @color.redirect(color_now, new_color, duration_ms)
  @brightness.redirect(brightness_now, change.brightness.map(position.of), duration_ms)
}

pub fn Fade.advance(edit self, ms: Size) {
  claim @color == Course { ..old @color, remaining_ms: max(old @color.remaining_ms - ms, 0) }
  claim @brightness
    == Course { ..old @brightness, remaining_ms: max(old @brightness.remaining_ms - ms, 0) }

  @color.advance(ms)
  @brightness.advance(ms)
}

// The fade as it will be in `ms`, if it's left alone. Only claims call this.
pub fn Fade.after(self, ms: Size) -> Fade {
  var later = copy self
  later.advance(ms)
  later
}

spec fn Fade.ahead(self, ms: Size) -> Setting { @after(ms).current() }

// Whether each part that `change` names has just this long to go.
pub spec fn Fade.arrives_in(self, change: Change, duration_ms: FadeMs) -> Bool {
  (change.color is none or @color.remaining_ms == duration_ms)
    and (change.brightness is none or @brightness.remaining_ms == duration_ms)
}

// Whether it has just set out for `wanted` from a brightness of exactly 0, already in that color.
pub spec fn Fade.rises_from_dark(self, wanted: Setting, duration_ms: FadeMs) -> Bool {
  @target() == wanted
    and @brightness.origin.in_parts() == 0
    and @color.origin == @color.target
    and @brightness.duration_ms == @brightness.remaining_ms == duration_ms
    and @color.remaining_ms == duration_ms
}

// Whether each part that `change` leaves out will be, at every moment from now on, where `before`
// would have taken it. Only a dark lamp's color is let off, since nobody can see it move.
pub spec fn Fade.keeps_course(self, before: Fade, change: Change) -> Bool {
  keeps_color = change.color is none and before.current().brightness > 0
  every ms: Size {
    (change.brightness is not none or @ahead(ms).brightness == before.ahead(ms).brightness)
      and (not keeps_color or @ahead(ms).color == before.ahead(ms).color)
  }
}

fn Course.at_rest(value: T) -> Course<T> {
  Course { origin: value, target: value, duration_ms: 0, remaining_ms: 0 }
}

// With no new target, it goes on as it was, or ends if `reached` is its target already.
fn Course.redirect(edit self, reached: T, wanted: T?, duration_ms: FadeMs) {
  if wanted is some(target) {
    self = Course { origin: reached, target, duration_ms, remaining_ms: duration_ms }
  } else if reached == @target {
    @remaining_ms = 0
  }
}

fn Course.advance(edit self, ms: Size) { @remaining_ms -= min(ms, @remaining_ms) }

fn Course.between(self, start: Position, end: Position) -> Position {
  claim @is_on_course(result.reading, start, end)

  // It's within one part of the exact line, and doesn't reach the end before its time.
  spec distance = end.in_parts() - start.in_parts()
  spec covered = result.in_parts() - start.in_parts()
  claim (covered * @duration_ms - distance * (@duration_ms - @remaining_ms)).abs() <= @duration_ms
  claim @remaining_ms == 0
    or 0 <= covered < distance
    or 0 >= covered > distance
    or covered == distance == 0

  if @remaining_ms == 0 { return end }
  start.moved((end.in_parts() - start.in_parts()) * (@duration_ms - @remaining_ms) / @duration_ms)
}

// Whether `value` is within one unit of where an even fade from `start` to `end` would be by now.
spec fn Course.is_on_course(self, value: Int, start: Position, end: Position) -> Bool {
  exact = start.in_parts() * @remaining_ms + end.in_parts() * (@duration_ms - @remaining_ms)
  (value * parts * @duration_ms - exact).abs() <= parts * @duration_ms
}

// A lamp's way from one setting to another. A fade moves the setting and never the drive levels,
// which are solved afresh at each moment. A direct command is a fade that takes no time.
import ./color { Color }
import ./setting { Change, Setting }

// Up to a day.
pub type FadeMs = Int where 0 <= it <= 86_400_000

pub type Fade {
  origin: Setting,
  pub readonly target: Setting,
  duration_ms: FadeMs,
  pub readonly remaining_ms: FadeMs,
} where remaining_ms <= duration_ms

pub fn Fade.at_rest(setting: Setting) -> Fade {
  Fade { origin: setting, target: setting, duration_ms: 0, remaining_ms: 0 }
}

// The setting that the fade has reached.
pub fn Fade.current(self) -> Setting {
  claim if @remaining_ms == 0 { result == @target }
  claim @is_on_course(result.brightness, @origin.brightness, @target.brightness)
  claim @is_on_course(result.color.x, @origin.color.x, @target.color.x)
  claim @is_on_course(result.color.y, @origin.color.y, @target.color.y)

  if @remaining_ms == 0 { return @target }
  Setting {
    color: Color {
      x: @between(@origin.color.x, @target.color.x),
      y: @between(@origin.color.y, @target.color.y),
    },
    brightness: @between(@origin.brightness, @target.brightness),
  }
}

// Heads for a new target from wherever the fade has got to.
pub fn Fade.redirect(edit self, target: Setting, duration_ms: FadeMs) {
  claim @target == target and @remaining_ms == duration_ms
  claim if duration_ms > 0 {
    @current().brightness == (old self).current().brightness
      and (@current().brightness == 0 or @current() == (old self).current())
  }

  reached = @current()

  // A dark lamp has no color to leave, and shouldn't come up through the one that it last had.
  origin = if reached.brightness == 0 { Setting { ..target, brightness: 0 } } else { reached }
  self = Fade { origin, target, duration_ms, remaining_ms: duration_ms }
}

pub fn Fade.advance(edit self, ms: Size) {
  claim self == Fade { ..old self, remaining_ms: @remaining_ms }

  @remaining_ms -= min(ms, @remaining_ms)
}

// The setting that the fade will have reached in `ms`, if it's left alone. Only claims call this.
fn Fade.ahead(self, ms: Size) -> Setting {
  var later = copy self
  later.advance(ms)
  later.current()
}

// Whether each part that `change` leaves out will be, at every moment from now on, where `before`
// would have taken it. Only a dark lamp's color is let off, since nobody can see it move.
pub spec fn Fade.keeps_course(self, before: Fade, change: Change) -> Bool {
  keeps_color = change.color is none and before.current().brightness > 0
  every ms: Size {
    (change.brightness is not none or @ahead(ms).brightness == before.ahead(ms).brightness)
      and (not keeps_color or @ahead(ms).color == before.ahead(ms).color)
  }
}

fn Fade.between(self, start: Int, end: Int) -> Int {
  start + (end - start) * (@duration_ms - @remaining_ms) / @duration_ms
}

// Whether `value` is within one unit of where an even fade from `start` to `end` would be by now.
spec fn Fade.is_on_course(self, value: Int, start: Int, end: Int) -> Bool {
  exact = start * @remaining_ms + end * (@duration_ms - @remaining_ms)
  (value * @duration_ms - exact).abs() <= @duration_ms
}

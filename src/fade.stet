// A lamp's way from one setting to another. A fade moves the setting and never the drive levels,
// which are solved afresh at each moment. A direct command is a fade that takes no time.
import ./color { Color }
import ./setting { Setting }

// Up to a day.
pub type FadeMs = Int where 0 <= it <= 86_400_000

pub type Fade {
  origin: Setting,
  pub readonly target: Setting,
  duration_ms: FadeMs,
  pub readonly remaining_ms: FadeMs,
} where remaining_ms <= duration_ms

pub fn Fade.at_rest(setting: Setting) -> Fade {
  Fade { origin: setting, target: setting, duration_ms: 0, remaining_ms: 0 }
}

// The setting that the fade has reached.
pub fn Fade.current(self) -> Setting {
  claim if @remaining_ms == 0 { result == @target }

  if @remaining_ms == 0 { return @target }
  Setting {
    color: Color {
      x: @between(@origin.color.x, @target.color.x),
      y: @between(@origin.color.y, @target.color.y),
    },
    brightness: @between(@origin.brightness, @target.brightness),
  }
}

// Heads for a new target from wherever the fade has got to.
pub fn Fade.redirect(edit self, target: Setting, duration_ms: FadeMs) {
  reached = @current()

  // A dark lamp has no color to leave, and shouldn't come up through the one that it last had.
  origin = if reached.brightness == 0 { Setting { ..target, brightness: 0 } } else { reached }
  self = Fade { origin, target, duration_ms, remaining_ms: duration_ms }
}

pub fn Fade.advance(edit self, ms: Size) { @remaining_ms -= min(ms, @remaining_ms) }

fn Fade.between(self, start: Int, end: Int) -> Int {
  start + (end - start) * (@duration_ms - @remaining_ms) / @duration_ms
}

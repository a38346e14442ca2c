// How a lamp comes back on when its power returns.
import ./color
import ./fade { FadeMs }
import ./setting { Change, Setting, full_brightness }

// A part that `change` leaves out is as it was before the cut.
pub data Startup { change: Change, fade_ms: FadeMs }

pub const factory: Startup = Startup {
  change: Change { color: color.from_kelvin(2700), brightness: full_brightness },
  fade_ms: 0,
}

// `before_cut` is what the lamp had been asked for when its power went.
pub fn Startup.target(self, before_cut: Setting) -> Setting {
  Setting {
    color: @change.color else before_cut.color,
    brightness: @change.brightness else before_cut.brightness,
  }
}

// How a lamp comes back on when its power returns.
import ./color
import ./fade { FadeMs }
import ./setting { Change, Setting, full_brightness }

// A part that `change` leaves out is as it was before the cut.
pub data Startup { change: Change, fade_ms: FadeMs }

pub const factory: Startup = Startup {
  change: Change { color: color.from_kelvin(2700), brightness: full_brightness },
  fade_ms: 0,
}

const quick_return_ms = 5000

// The startup to use for a return at `now_ms`. Someone at the wall must always be able to get
// light, so a return that comes soon after the last one gets the factory's.
pub fn choose(own: Startup, last_return_ms: Size?, now_ms: Size) -> Startup {
  claim if last_return_ms is some(then) and now_ms <= then + 5000 {
    result.change.color == color.Color { x: 4600, y: 4110 }
      and result.change.brightness == 10_000
      and result.fade_ms == 0
  } else {
    result == own
  }

  if last_return_ms is some(then) and now_ms - then <= quick_return_ms { factory } else { own }
}

// `before_cut` is what the lamp had been asked for when its power went.
pub fn Startup.target(self, before_cut: Setting) -> Setting {
  Setting {
    color: @change.color else before_cut.color,
    brightness: @change.brightness else before_cut.brightness,
  }
}

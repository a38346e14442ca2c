// What a caller asks of a lamp.
import ./color { Color }
import ./emitter { Emitter }

pub const full_brightness = 10_000

// Hundredths of a percent of the light that the lamps are rated for in a color.
pub type Brightness = Int where 0 <= it <= full_brightness

pub data Setting { color: Color, brightness: Brightness }

// A new lamp is off, in its warm white emitter's own color. That's near the 2700 K of the factory's
// startup, but isn't meant to be the same.
pub const initial: Setting = Setting { color: Emitter.warm_white.color, brightness: 0 }

// A part that's left out keeps its target, and its course to it.
pub data Change { color: Color?, brightness: Brightness? }

pub fn Setting.as_change(self) -> Change {
  claim result.color == @color and result.brightness == @brightness

  Change { color: @color, brightness: @brightness }
}

pub spec fn Setting.changed_by(self, change: Change) -> Setting {
  Setting { color: change.color else @color, brightness: change.brightness else @brightness }
}

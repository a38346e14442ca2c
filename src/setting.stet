// What a caller asks of a lamp.
import ./color { Color }

pub const full_brightness = 10_000

// Hundredths of a percent of the light that the lamps are rated for in a color.
pub type Brightness = Int where 0 <= it <= full_brightness

pub data Setting { color: Color, brightness: Brightness }

// A new lamp is off, and comes on in warm white.
pub const initial: Setting = Setting { color: Color { x: 4599, y: 4106 }, brightness: 0 }

// A part that's left out keeps its target, and its course to it.
pub data Change { color: Color?, brightness: Brightness? }

pub fn Setting.as_change(self) -> Change {
  claim result.color == @color and result.brightness == @brightness

  Change { color: @color, brightness: @brightness }
}

pub spec fn Setting.changed_by(self, change: Change) -> Setting {
  Setting { color: change.color else @color, brightness: change.brightness else @brightness }
}

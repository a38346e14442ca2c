// Where a fade has really got to, which is known far more finely than it's reported.
import ./color { Color }

// Each command loses less than one of these parts of a last digit. So ten commands a second for a
// day lose less than a tenth of the digit.
pub const parts = 10_000_000

// A brightness or a coordinate.
pub type Reading = Int where 0 <= it <= 10_000
pub type Carry = Int where -parts < it < parts

// `carry` is the progress, in parts, that's too small to have moved the reading yet. It goes either
// way, so a lamp that's fading in stays dark until 0.01, and one that's fading out stays lit to the
// end. If readings were rounded to the nearest, a restated fade-out would find the lamp dark early,
// and its color would skip to its target.
pub data Position { reading: Reading, carry: Carry = 0 }
  where 0 <= reading * parts + carry <= 10_000 * parts

pub data ColorPosition { x: Position, y: Position }

pub fn of(reading: Reading) -> Position { Position { reading } }

pub fn of_color(color: Color) -> ColorPosition { ColorPosition { x: of(color.x), y: of(color.y) } }

pub fn ColorPosition.reading(self) -> Color { Color { x: @x.reading, y: @y.reading } }

pub fn Position.in_parts(self) -> Int { @reading * parts + @carry }

// Goes this many parts up, or down if it's negative.
pub fn Position.moved(self, distance: Int) -> Position {
  require 0 <= @in_parts() + distance <= 10_000 * parts

  progress = @carry + distance
  Position { reading: @reading + progress / parts, carry: progress % parts }
}

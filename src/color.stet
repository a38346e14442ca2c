// Colors, as points on the CIE 1931 xy chromaticity diagram.

// Coordinates are whole ten-thousandths, so that geometry on them is exact.
pub const scale = 10_000

pub type Coordinate = Int where 0 <= it <= scale

// A color, apart from how bright it is.
pub data Color { x: Coordinate, y: Coordinate }

pub fn distance_squared(a: Color, b: Color) -> Int {
  (a.x - b.x) * (a.x - b.x) + (a.y - b.y) * (a.y - b.y)
}

// Twice the signed area of the triangle. It's positive if `c` is left of the line from `a` to `b`.
pub fn turn(a: Color, b: Color, c: Color) -> Int {
  (b.x - a.x) * (c.y - a.y) - (b.y - a.y) * (c.x - a.x)
}

pub fn from_xy(x: F64, y: F64) -> Color { Color { x: to_coordinate(x), y: to_coordinate(y) } }

fn to_coordinate(value: F64) -> Coordinate {
  (value * F64(scale)).round().to_int(0, scale) else panic("a coordinate is from 0 to 1")
}

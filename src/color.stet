// Colors, as points on the CIE 1931 xy chromaticity diagram.

// Coordinates are whole ten-thousandths, so that geometry on them is exact.
pub const scale = 10_000

pub type Coordinate = Int where 0 <= it <= scale

// A color, apart from how bright it is.
pub data Color { x: Coordinate, y: Coordinate }

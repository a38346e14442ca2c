// Colors, as points on the CIE 1931 xy chromaticity diagram.
import colors

// Coordinates are whole ten-thousandths, so that geometry on them is exact.
pub const scale = 10_000

pub type Coordinate = Int where 0 <= it <= scale

// A color, apart from how bright it is.
pub data Color { x: Coordinate, y: Coordinate }

pub fn distance_squared(a: Color, b: Color) -> Int {
  (a.x - b.x) * (a.x - b.x) + (a.y - b.y) * (a.y - b.y)
}

// A color that's further than this from its aim, 0.001 on the xy diagram, is visibly another one.
const tolerance = 10

pub fn look_alike(a: Color, b: Color) -> Bool { distance_squared(a, b) <= tolerance * tolerance }

// Twice the signed area of the triangle. It's positive if `c` is left of the line from `a` to `b`.
pub fn turn(a: Color, b: Color, c: Color) -> Int {
  (b.x - a.x) * (c.y - a.y) - (b.y - a.y) * (c.x - a.x)
}

pub fn from_xy(x: F64, y: F64) -> Color { Color { x: to_coordinate(x), y: to_coordinate(y) } }

// The range in which `from_kelvin` is accurate.
pub type Kelvin = Int where 1000 <= it <= 15_000

// The color of a black body, by Krystek's approximation (1985) in CIE 1960 uv.
pub fn from_kelvin(kelvin: Kelvin) -> Color {
  t = F64(kelvin)
  u = (0.860117757 + 1.54118254e-4 * t + 1.28641212e-7 * t * t)
    / (1.0 + 8.42420235e-4 * t + 7.08145163e-7 * t * t)
  v = (0.317398726 + 4.22806245e-5 * t + 4.20481691e-8 * t * t)
    / (1.0 - 2.89741816e-5 * t + 1.61456053e-7 * t * t)
  total = 2.0 * u - 8.0 * v + 4.0
  from_xy(3.0 * u / total, 2.0 * v / total)
}

pub data Rgb { red: u8, green: u8, blue: u8 }
  where red > 0 or green > 0 or blue > 0, "can't be black, which is a brightness and not a color"

// Keeps the hue and saturation of an sRGB color, and drops its brightness.
pub fn from_rgb(rgb: Rgb) -> Color {
  (red, green, blue) = (to_linear(rgb.red), to_linear(rgb.green), to_linear(rgb.blue))
  x = 0.4124564 * red + 0.3575761 * green + 0.1804375 * blue
  y = 0.2126729 * red + 0.7151522 * green + 0.0721750 * blue
  z = 0.0193339 * red + 0.1191920 * green + 0.9503041 * blue
  from_xy(x / (x + y + z), y / (x + y + z))
}

fn to_linear(channel: u8) -> F64 { colors.srgb_to_linear(F64(channel) / 255.0) }

fn to_coordinate(value: F64) -> Coordinate {
  (value * F64(scale)).round().to_int(0, scale) else panic("a coordinate is from 0 to 1")
}

test "a color beyond a corner becomes that emitter's" {
  expect nearest(Color { x: 743, y: 8338 }) == green
  expect nearest(Color { x: 7347, y: 2653 }) == red
  expect nearest(Color { x: 0, y: 0 }) == blue
}

test "a spectral cyan lands between green and blue" {
  cyan = Color { x: 454, y: 2950 }
  expect not is_reachable(cyan)
  expect nearest(cyan) == Color { x: 1486, y: 2897 }
}

test "a color beside an edge lands on that edge, even if a corner is almost as near" {
  expect distance_squared(nearest(Color { x: 3989, y: 9922 }), Color { x: 1752, y: 6960 }) <= 2
}

test "no point on the gamut's edge is noticeably nearer" (wanted: Color) {
  found = F64(distance_squared(nearest(wanted), wanted)).sqrt()
  for (start, end) in [(red, green), (green, blue), (blue, red)] {
    for step in 0..=500 {
      x = F64(start.x) + F64((end.x - start.x) * step) / 500.0
      y = F64(start.y) + F64((end.y - start.y) * step) / 500.0
      expect found <= (x - F64(wanted.x)).hypot(y - F64(wanted.y)) + 1.5
    }
  }
}

test "every sRGB color is reachable" (rgb: color.Rgb) { expect is_reachable(color.from_rgb(rgb)) }

// Below about 1700 K, a black body is just outside the line from red to green.
test "every white from 1800 K up is reachable" {
  expect not is_reachable(color.from_kelvin(1600))
  for kelvin in 1800..=15_000 { expect is_reachable(color.from_kelvin(kelvin)) }
}

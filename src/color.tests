test "a color temperature is near its published place on the diagram" {
  (kelvin, x, y) = each(
    (1000, 6528, 3444),
    (2000, 5267, 4133),
    (2856, 4476, 4074),
    (4000, 3805, 3768),
    (6500, 3135, 3237),
    (10_000, 2807, 2884),
  )
  expect distance_squared(from_kelvin(kelvin), Color { x, y }) <= 5 * 5
}

test "sRGB's primaries and white are where its standard puts them" {
  expect from_rgb(Rgb { red: 255, green: 0, blue: 0 }) == Color { x: 6400, y: 3300 }
  expect from_rgb(Rgb { red: 0, green: 255, blue: 0 }) == Color { x: 3000, y: 6000 }
  expect from_rgb(Rgb { red: 0, green: 0, blue: 255 }) == Color { x: 1500, y: 600 }
  expect from_rgb(Rgb { red: 9, green: 9, blue: 9 }) == Color { x: 3127, y: 3290 }
}

test "sRGB's channels are mixed as light, with their gamma undone" {
  expect from_rgb(Rgb { red: 255, green: 165, blue: 0 }) == Color { x: 5005, y: 4408 }
}

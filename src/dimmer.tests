const neutral_white: Color = Color { x: 3805, y: 3768 }

test "brightness is a share of the rated light" {
  brightness = each(1000, 5000, 10_000)
  solution = solve(Setting { color: neutral_white, brightness }, emitter.typical, 2500)
  expect solution.limit is none
  expect (solution.drive.millilumens(emitter.typical) - brightness * 80).abs() < 50
}

test "a lamp is dark at no brightness, and lit at any other" (aim: Setting) {
  expect (solve(aim, emitter.typical, 2500).drive == drive.dark) == (aim.brightness == 0)
}

test "a weak emitter costs brightness and not color" {
  var strengths = emitter.typical
  strengths[0] /= 3
  orange = Color { x: 6000, y: 3600 }
  solution = solve(Setting { color: orange, brightness: full_brightness }, strengths, 2500)
  expect solution.limit == :emitters
  expect solution.drive.color(strengths) == orange
}

test "a hot lamp uses all the power that's safe, and no more" {
  solution = solve(Setting { color: neutral_white, brightness: 10_000 }, emitter.typical, 8700)
  expect solution.limit == :heat
  expect 2998 <= solution.drive.milliwatts() <= 3000
  expect solution.drive.color(emitter.typical) == neutral_white
}

test "from 5% up, rounding doesn't shift a color, however unevenly the emitters have worn" {
  brightness = each(500, 501, 777)
  strengths: Strengths = [
    each(26_900, 83_700),
    each(26_200, 71_700),
    each(45_000, 126_200),
    each(78_500, 173_400),
    each(91_200, 238_300),
  ]
  for x in 1000..=7200 by 200 {
    for y in 200..=7200 by 200 {
      wanted = gamut.nearest(Color { x, y })
      made = solve(Setting { color: wanted, brightness }, strengths, 2500).drive.color(strengths)
      expect made is some(seen) and color.distance_squared(seen, wanted) <= 10 * 10
    }
  }
}

// Rounding matters most near a corner, where a few levels of strong emitters tint a pure color.
test "from 5% up, rounding doesn't shift a nearly pure color, even on the strongest lamp" {
  corner = each(Emitter.red, Emitter.green, Emitter.blue).color
  for x in corner.x - 300..=corner.x + 300 by 20 {
    for y in corner.y - 300..=corner.y + 300 by 20 {
      wanted = gamut.nearest(Color { x, y })
      for brightness in 500..=700 {
        made = solve(Setting { color: wanted, brightness }, strongest, 2500).drive.color(strongest)
        expect made is some(seen) and color.distance_squared(seen, wanted) <= 10 * 10
      }
    }
  }
}

// The claims about brightness all take the rating as given.
test "neutral and cool whites are rated for 800 lumens, and a pure color for 65% of its emitter" {
  for kelvin in 4000..=6500 by 50 {
    expect rated_millilumens(color.from_kelvin(kelvin)) == 800_000
  }

  for pure in [Emitter.red, :green, :blue] {
    expect (rated_millilumens(pure.color) - pure.lumens * 650).abs() <= 5
  }
}

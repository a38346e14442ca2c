const neutral_white: Color = Color { x: 3805, y: 3768 }

test "brightness is a share of the rated light" {
  brightness = each(1000, 5000, 10_000)
  solution = solve(Setting { color: neutral_white, brightness }, emitter.typical, 2500)
  expect solution.limit is none
  expect (solution.drive.millilumens(emitter.typical) - brightness * 80).abs() < 50
}

test "a lamp is dark at no brightness, and lit at any other" (aim: Setting) {
  expect (solve(aim, emitter.typical, 2500).drive == drive.dark) == (aim.brightness == 0)
}

test "a weak emitter costs brightness and not color" {
  var strengths = emitter.typical
  strengths[0] /= 3
  orange = Color { x: 6000, y: 3600 }
  solution = solve(Setting { color: orange, brightness: full_brightness }, strengths, 2500)
  expect solution.limit == :emitters
  expect solution.drive.color(strengths) == orange
}

test "a hot lamp uses all the power that's safe, and no more" {
  solution = solve(Setting { color: neutral_white, brightness: 10_000 }, emitter.typical, 8700)
  expect solution.limit == :heat
  expect 2998 <= solution.drive.milliwatts() <= 3000
  expect solution.drive.color(emitter.typical) == neutral_white
}

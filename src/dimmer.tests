const neutral_white: Color = Color { x: 3805, y: 3768 }

test "brightness is a share of the rated light" {
  brightness = each(1000, 5000, 10_000)
  solution = solve(Setting { color: neutral_white, brightness }, emitter.typical)
  expect solution.limit is none
  expect (solution.drive.millilumens(emitter.typical) - brightness * 80).abs() < 50
}

test "a lamp is dark at no brightness, and lit at any other" (aim: Setting) {
  expect (solve(aim, emitter.typical).drive == drive.dark) == (aim.brightness == 0)
}

test "a weak emitter costs brightness and not color" {
  var strengths = emitter.typical
  strengths[0] /= 3
  orange = Color { x: 6000, y: 3600 }
  solution = solve(Setting { color: orange, brightness: full_brightness }, strengths)
  expect solution.limit == :emitters
  expect solution.drive.color(strengths) == orange
}

test "one emitter at full drive has the color, light and power in its table" {
  only = each(Emitter.all)
  var drive = dark
  drive.levels[Int(only)] = full_level
  expect drive.color(emitter.typical) == only.color
  expect drive.millilumens(emitter.typical).ceil_div(1000) == only.lumens
  expect drive.milliwatts() == only.milliwatts
}

test "darkness has no color" { expect dark.color(emitter.typical) is none }

test "dimming rounds down" {
  expect Drive { levels: [65_535, 1000, 3, 1, 0] }.dimmed(500_000).levels == [32_767, 500, 1, 0, 0]
}

test "wear follows the drive level, and heat speeds it up" {
  (level, temperature, hours) =
    each((0, 9000, 0), (full_level / 3, 2500, 1), (full_level, 6000, 3), (full_level, 8000, 9))
  var wear = Wear.after(100)
  for _ in 0..3 * 36_000 { wear.tick(level, temperature) }
  expect wear.hours() == 100 + hours
}

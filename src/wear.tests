test "wear follows the drive level, and heat speeds it up" {
  (level, temperature, hours) =
    each((0, 9000, 0), (full_level / 3, 2500, 1), (full_level, 6000, 3), (full_level, 8000, 9))
  var wear = Wear.after(100)
  for _ in 0..3 * 36_000 { wear.tick(level, temperature) }
  expect wear.hours() == 100 + hours
}

test "an emitter that has burned for millennia stops aging, and doesn't overflow" {
  var wear = Wear { units: max_units - 1 }
  for _ in 0..36_000 { wear.tick(full_level, 9000) }
  expect wear.hours() == 30_000_000
}

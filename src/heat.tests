test "a housing warms along an exponential curve, and cools back to the air" {
  var housing = Housing.new()
  for _ in 0..1200 { housing.tick(5000, room_temperature) }
  expect (F64(housing.temperature()) - (6000.0 - 3500.0 * (-1.0).exp())).abs() < 2.0

  for _ in 0..18_000 { housing.tick(0, room_temperature) }
  expect housing.temperature() == room_temperature
}

// In thousandths of a typical emitter's strength.
fn shares(grade: Grade, temperature: Temperature, hours: Age) -> [Int; 5] {
  tabulate(of => (of.strength(grade, temperature, hours) * 2000 / typical[Int(of)] + 1) / 2)
}

test "a new emitter at room temperature is as strong as its grade" {
  grade = each(950, 1000, 1050)
  expect shares(grade, 2500, 0) == [grade; 5]
}

test "heat weakens red the most, and cold strengthens it the most" {
  expect shares(1000, 8500, 0) == [700, 820, 940, 880, 880]
  expect shares(1000, -3500, 0) == [1300, 1180, 1060, 1120, 1120]
}

test "age weakens blue the most" {
  expect shares(1000, 2500, 50_000) == [850, 800, 725, 825, 775]
}

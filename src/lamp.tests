const pink: Color = Color { x: 4000, y: 2500 }

fn lamp_at(wanted: Color, brightness: setting.Brightness) -> Lamp {
  var rng = random.new(1)
  var made = Lamp.new(edit rng)
  made.request(Change { color: wanted, brightness }, 0)
  made
}

test "an unreachable color is approximated, even in the dark" {
  expect lamp_at(Color { x: 454, y: 2950 }, each(0, 5000)).light().is_approximated
  expect not lamp_at(pink, each(0, 5000)).light().is_approximated
}

test "a color that's too dim to mix is approximated" {
  light = lamp_at(pink, 1).light()
  expect light.is_approximated and light.color != pink
}

// Measures the color in floats from the levels, without `Drive.color`, and returns how far it is
// from `wanted` on the xy diagram.
fn Lamp.color_error(self, wanted: Color) -> F64 {
  levels = @light().drive.levels
  var x = 0.0, y = 0.0, total = 0.0
  for index, kind in Emitter.all {
    weight = F64(levels[index]) * F64(@strengths()[index])
    x += weight * F64(kind.color.x)
    y += weight * F64(kind.color.y)
    total += weight
  }

  (x / total - F64(wanted.x)).hypot(y / total - F64(wanted.y)) / 10_000.0
}

test "a lamp of any age keeps its color all the way into overheating" (
  wanted: Color,
  grades: [Grade; 5],
  hours: Hours,
) {
  var hot = Lamp { grades }
  hot.set_age(hours)
  hot.request(Change { color: wanted, brightness: full_brightness }, 0)

  // Pure blue draws so little that it takes over five of these ten minutes to overheat.
  for _ in 0..120 {
    for _ in 0..50 { hot.tick(8000) }
    expect hot.color_error(gamut.nearest(wanted)) < 0.0002
    expect hot.light().is_approximated == not gamut.is_reachable(wanted)
  }

  expect hot.light().limit == :heat
}

test "an overheated lamp settles without flickering" {
  var hot = lamp_at(pink, full_brightness)
  for _ in 0..6000 { hot.tick(6000) }
  settled = hot.light().brightness
  for _ in 0..600 {
    hot.tick(6000)
    expect (hot.light().brightness - settled).abs() <= 15
  }
}

test "only the emitters that are lit grow older" {
  var used = lamp_at(Emitter.red.color, full_brightness)
  for _ in 0..2 * 36_000 { used.tick(heat.room_temperature) }
  expect Emitter.all.map(each => used.age_hours(each)) == [1, 0, 0, 0, 0]
}

test "each emitter's strength comes of its own grade and its own wear" {
  var uneven = Lamp { grades: [950, 975, 1000, 1025, 1050] }
  uneven.wear[Int(Emitter.blue)] = Wear.after(50_000)
  for index, thousandths in [950, 975, 725, 1025, 1050] {
    expect (uneven.strengths()[index] - emitter.typical[index] * thousandths / 1000).abs() <= 1
  }
}

test "a lamp settles 7 °C above the air for each watt, and its own heat ages it" {
  var warm = lamp_at(Emitter.red.color, full_brightness)
  for _ in 0..18_000 { warm.tick(6000) }
  expect (warm.temperature() - 6000 - warm.light().drive.milliwatts() * 7 / 10).abs() <= 2

  // At 90% of full drive and 79 °C, an hour counts for over two.
  warm.set_age(0)
  for _ in 0..36_000 { warm.tick(6000) }
  expect warm.age_hours(:red) == 2
}

test "an offline lamp doesn't wear, and warms or cools as a dark one does" (air: Ambient) {
  var offline = lamp_at(pink, full_brightness)
  for _ in 0..100 { offline.tick(6000) }
  var dark = copy offline
  dark.request(Change { color: none, brightness: 0 }, 0)
  worn = offline.wear
  offline.switch_power(false, 0)
  for _ in 0..100 {
    offline.tick(air)
    dark.tick(air)
  }

  expect offline.housing == dark.housing and offline.wear == worn
}

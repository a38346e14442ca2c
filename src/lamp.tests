const pink: Color = Color { x: 4000, y: 2500 }

fn lamp_at(wanted: Color, brightness: setting.Brightness) -> Lamp {
  var rng = random.new(1)
  var made = Lamp.new(edit rng)
  made.request(Setting { color: wanted, brightness }, 0)
  made
}

test "an unreachable color is approximated, even in the dark" {
  expect lamp_at(Color { x: 454, y: 2950 }, each(0, 5000)).light().is_approximated
  expect not lamp_at(pink, each(0, 5000)).light().is_approximated
}

test "a color that's too dim to mix is approximated" {
  light = lamp_at(pink, 1).light()
  expect light.is_approximated and light.color != pink
}

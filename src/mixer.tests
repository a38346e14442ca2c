// Cold can make an emitter this strong. Heat and age leave it over 39%, so this goes further.
type Percent = Int where 25 <= it <= 140

fn strengths_at(percents: [Percent; 5]) -> Strengths {
  emitter.tabulate(of => emitter.Strength(emitter.typical[Int(of)] * percents[Int(of)] / 100))
}

fn expect_mixed(wanted: Color, strengths: Strengths) {
  // Beside an emitter that's weaker than any lamp's, a level of the others can be worth two units.
  is_too_weak = Emitter.all.any(of => strengths[Int(of)] < emitter.typical[Int(of)] * 39 / 100)
  most = if is_too_weak { 5 } else { 2 }
  mix = brightest(wanted, strengths)
  expect mix.color(strengths) is some(made) and color.distance_squared(made, wanted) <= most
  expect mix.levels.has(full_level)
}

test "a corner of the gamut takes just its own emitter" {
  expect brightest(Emitter.red.color, emitter.typical).levels == [65_535, 0, 0, 0, 0]
  expect brightest(Emitter.green.color, emitter.typical).levels == [0, 65_535, 0, 0, 0]
  expect brightest(Emitter.blue.color, emitter.typical).levels == [0, 0, 65_535, 0, 0]
}

test "no three emitters are in line" {
  (a, b, c) = (each(Emitter.all), each(Emitter.all), each(Emitter.all))
  expect (turn(a.color, b.color, c.color) == 0) == (a == b or b == c or a == c)
}

test "any reachable color is mixed" (wanted: Color, percents: [Percent; 5]) {
  expect_mixed(gamut.nearest(wanted), strengths_at(percents))
}

test "a green is mixed even if its emitter is far weaker than those that tint it" {
  expect_mixed(gamut.nearest(Color { x: 0, y: 7004 }), strengths_at([25, 25, 118, 25, 113]))
  for x in 1680..1760 {
    for y in 6900..7000 {
      for weak in [25, 39] {
        expect_mixed(gamut.nearest(Color { x, y }), strengths_at([140, weak, 140, 140, 140]))
      }
    }
  }
}

test "colors all over the gamut and along its edges are mixed" {
  for x in 0..=8000 by 50 {
    for y in 0..=8000 by 50 { expect_mixed(gamut.nearest(Color { x, y }), emitter.typical) }
  }

  for each in Emitter.all { expect_mixed(each.color, emitter.typical) }
}

// Rounding the rival's color to four places can cost a little light.
test "no other drive makes the same color brighter" (rival: Drive, percents: [Percent; 5]) {
  strengths = strengths_at(percents)
  made = gamut.nearest(rival.color(strengths) else return)
  expect brightest(made, strengths).millilumens(strengths) * 100
    >= rival.millilumens(strengths) * 99
}

test "the next color along never needs very different levels" {
  y = each(1000, 3237, 4106, 5500)
  var before = brightest(gamut.nearest(Color { x: 1000, y }), emitter.typical)
  for x in 1000..7200 {
    mix = brightest(gamut.nearest(Color { x, y }), emitter.typical)
    expect Emitter.all.all(of => (mix.level(of) - before.level(of)).abs() < full_level / 100)
    before = mix
  }
}

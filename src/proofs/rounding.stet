// Why rounding to whole drive levels can't shift the color of a lamp that's limited, or bright. It
// can only pull a mix so hard, so a mix that's heavy enough hardly moves.
part of dimmer

const heavy = 605_000_000

proof fn holds_color(solution: Solution, aim: Setting, strengths: Strengths) {
  spec wanted = gamut.nearest(aim.color)
  spec mix = solution.drive

  require emitter.are_possible(strengths), balance.makes(mix, wanted, strengths, 2)
  require match solution.limit {
    some(:heat) => mix.milliwatts() >= 1249
    some(:emitters) => mix.levels.has(drive.full_level)
    none => mix.millilumens(strengths) >= asked_millilumens(aim) - 100
  }

  claim if solution.limit is not none or aim.brightness >= sure_brightness {
    balance.looks_like(mix, wanted, strengths)
  }

  if solution.limit is none {
    if aim.brightness < sure_brightness { return }
    product_grows(37 * wanted.y, sure_brightness, rated_millilumens(aim.color), aim.brightness)
    bright_is_heavy(mix, wanted, strengths)
  } else {
    limited_is_heavy(mix, strengths)
  }

  heavy_holds_color(mix, wanted, strengths)
}

proof fn limited_is_heavy(mix: Drive, strengths: Strengths) {
  require emitter.are_possible(strengths)
  require mix.milliwatts() >= 1249 or mix.levels.has(drive.full_level)
  claim balance.weight(mix, strengths) >= heavy

  mul_monotonic(26_900, strengths[0], mix.level(:red))
  mul_monotonic(26_200, strengths[1], mix.level(:green))
  mul_monotonic(45_000, strengths[2], mix.level(:blue))
  mul_monotonic(78_500, strengths[3], mix.level(:warm_white))
  mul_monotonic(91_200, strengths[4], mix.level(:cool_white))
}

proof fn bright_is_heavy(mix: Drive, wanted: Color, strengths: Strengths) {
  require emitter.are_possible(strengths), gamut.is_reachable(wanted)
  require balance.makes(mix, wanted, strengths, 2),
    mix.millilumens(strengths) >= 11 * wanted.y - 100
  claim balance.weight(mix, strengths) >= heavy

  slack_is_small(wanted, strengths)
  light_follows_weight(mix, wanted, strengths)
  prove balance.pull(mix, wanted, strengths, :y) <= 2 * most_slack
  prove wanted.y >= 399
  prove balance.weight(mix, strengths) * wanted.y >= heavy * wanted.y
}

proof fn typical_is_bright(wanted: Color) {
  spec mix = mixer.brightest(wanted, emitter.typical)

  require gamut.is_reachable(wanted)

  claim mix.millilumens(emitter.typical) >= 57 * wanted.y

  slack_is_small(wanted, emitter.typical)
  light_follows_weight(mix, wanted, emitter.typical)
  prove balance.pull(mix, wanted, emitter.typical, :y) >= -most_slack
  mul_monotonic(57_142 * drive.full_level, balance.weight(mix, emitter.typical), wanted.y)
}

proof fn light_follows_weight(mix: Drive, wanted: Color, strengths: Strengths) {
  claim mix.millilumens(strengths) == luminance(mix, strengths) / luminance_per_millilumen
  claim luminance(mix, strengths)
    == balance.weight(mix, strengths) * wanted.y + balance.pull(mix, wanted, strengths, :y)
}

const most_slack = 2_570_000_000

// Both bounds are all but met at pure green, on the strongest lamp.
proof fn slack_is_small(wanted: Color, strengths: Strengths) {
  spec across = balance.slack(wanted, strengths, :x)
  spec up = balance.slack(wanted, strengths, :y)

  require emitter.are_possible(strengths), gamut.is_reachable(wanted)

  claim across <= most_slack and up <= most_slack and across + up <= 3_910_000_000

  slack_grows(wanted, strengths, :x)
  slack_grows(wanted, strengths, :y)
  strongest_slack(wanted)
}

const strongest: Strengths = [83_700, 71_700, 126_200, 173_400, 238_300]

proof fn strongest_slack(wanted: Color) {
  spec across = balance.slack(wanted, strongest, :x)
  spec up = balance.slack(wanted, strongest, :y)

  require gamut.is_reachable(wanted)

  claim across <= most_slack and up <= most_slack and across + up <= 3_910_000_000
}

proof fn slack_grows(wanted: Color, strengths: Strengths, axis: balance.Axis) {
  require emitter.are_possible(strengths)
  claim balance.slack(wanted, strengths, axis) <= balance.slack(wanted, strongest, axis)

  pull_grows(:red, wanted, strengths, axis)
  pull_grows(:green, wanted, strengths, axis)
  pull_grows(:blue, wanted, strengths, axis)
  pull_grows(:warm_white, wanted, strengths, axis)
  pull_grows(:cool_white, wanted, strengths, axis)
}

proof fn pull_grows(of: Emitter, wanted: Color, strengths: Strengths, axis: balance.Axis) {
  require strengths[Int(of)] <= strongest[Int(of)]
  claim balance.pull_per_level(of, wanted, strengths, axis).abs()
    <= balance.pull_per_level(of, wanted, strongest, axis).abs()
}

proof fn heavy_holds_color(mix: Drive, wanted: Color, strengths: Strengths) {
  require emitter.are_possible(strengths), gamut.is_reachable(wanted)
  require balance.makes(mix, wanted, strengths, 2), balance.weight(mix, strengths) >= heavy
  claim balance.looks_like(mix, wanted, strengths)

  slack_is_small(wanted, strengths)
  if mix.color(strengths) is some(seen) {
    shift_on_axis(mix, wanted, seen, strengths, :x)
    shift_on_axis(mix, wanted, seen, strengths, :y)
    short_shift(seen, wanted)
  }
}

proof fn shift_on_axis(
  mix: Drive,
  wanted: Color,
  seen: Color,
  strengths: Strengths,
  axis: balance.Axis,
) {
  require balance.makes(mix, wanted, strengths, 2), balance.weight(mix, strengths) >= heavy
  require balance.is_centered_on(mix, seen, strengths)
  claim (2 * balance.offset(seen, wanted, axis).abs() - 1) * heavy
    <= 4 * balance.slack(wanted, strengths, axis)

  weight = balance.weight(mix, strengths)
  shift = balance.offset(seen, wanted, axis)
  pulls_differ(mix, wanted, seen, strengths, axis)
  weight_limits_shift(shift, weight, balance.slack(wanted, strengths, axis))
}

proof fn pulls_differ(
  mix: Drive,
  wanted: Color,
  seen: Color,
  strengths: Strengths,
  axis: balance.Axis,
) {
  claim balance.pull(mix, wanted, strengths, axis) - balance.pull(mix, seen, strengths, axis)
    == balance.offset(seen, wanted, axis) * balance.weight(mix, strengths)
}

proof fn weight_limits_shift(shift: Int, weight: Int, slack: Int) {
  require slack >= 0, weight >= heavy, 2 * (shift * weight).abs() <= 4 * slack + weight
  claim (2 * shift.abs() - 1) * heavy <= 4 * slack
}

proof fn short_shift(seen: Color, wanted: Color) {
  spec across = (seen.x - wanted.x).abs()
  spec up = (seen.y - wanted.y).abs()

  require across <= 8, up <= 8, across + up <= 14

  claim color.distance_squared(seen, wanted) <= 10 * 10
}

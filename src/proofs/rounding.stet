// Why rounding to whole drive levels can't shift the color of a lamp that's limited, or bright. It
// can only pull a mix so hard, so a mix that's heavy enough hardly moves.
part of dimmer

const heavy = 605_000_000

proof fn holds_color(solution: Solution, aim: Setting, strengths: Strengths) {
  spec wanted = gamut.nearest(aim.color)
  spec mix = solution.drive

  require emitter.are_possible(strengths), balance.makes(mix, wanted, strengths, 2)
  require match solution.limit {
    some(:heat) => mix.milliwatts() >= 1249
    some(:emitters) => mix.levels.has(drive.full_level)
    none => mix.millilumens(strengths) >= asked_millilumens(aim) - 100
  }

  claim if solution.limit is not none or aim.brightness >= sure_brightness {
    balance.looks_like(mix, wanted, strengths)
  }

  if solution.limit is none {
    if aim.brightness < sure_brightness { return }
    bright_is_heavy(mix, wanted, strengths)
  } else {
    limited_is_heavy(mix, strengths)
  }

  heavy_holds_color(mix, wanted, strengths)
}

proof fn limited_is_heavy(mix: Drive, strengths: Strengths) {
  require emitter.are_possible(strengths)
  require mix.milliwatts() >= 1249 or mix.levels.has(drive.full_level)
  claim balance.weight(mix, strengths) >= heavy
}

proof fn bright_is_heavy(mix: Drive, wanted: Color, strengths: Strengths) {
  require emitter.are_possible(strengths), gamut.is_reachable(wanted)
  require balance.makes(mix, wanted, strengths, 2),
    mix.millilumens(strengths) >= 11 * wanted.y - 100
  claim balance.weight(mix, strengths) >= heavy

  slack_is_small(wanted, strengths)
  light_follows_weight(mix, wanted, strengths)
  prove balance.pull(mix, wanted, strengths, :y) <= 2 * most_slack
}

proof fn typical_is_bright(wanted: Color) {
  spec mix = mixer.brightest(wanted, emitter.typical)

  require gamut.is_reachable(wanted)

  claim mix.millilumens(emitter.typical) >= 57 * wanted.y

  slack_is_small(wanted, emitter.typical)
  light_follows_weight(mix, wanted, emitter.typical)
  mul_monotonic(57_142 * drive.full_level, balance.weight(mix, emitter.typical), wanted.y)
}

proof fn light_follows_weight(mix: Drive, wanted: Color, strengths: Strengths) {
  claim mix.millilumens(strengths) == luminance(mix, strengths) / luminance_per_millilumen
  claim luminance(mix, strengths)
    == balance.weight(mix, strengths) * wanted.y + balance.pull(mix, wanted, strengths, :y)
}

const most_slack = 2_570_000_000

// Both bounds are all but met at pure green, on the strongest lamp.
proof fn slack_is_small(wanted: Color, strengths: Strengths) {
  spec across = balance.slack(wanted, strengths, :x)
  spec up = balance.slack(wanted, strengths, :y)

  require emitter.are_possible(strengths), gamut.is_reachable(wanted)

  claim across <= most_slack and up <= most_slack and across + up <= 3_910_000_000

  slack_grows(wanted, strengths, :x)
  slack_grows(wanted, strengths, :y)  // The argument is the same on both axes.
  strongest_slack(wanted)
}

const strongest: Strengths = [83_700, 71_700, 126_200, 173_400, 238_300]

proof fn strongest_slack(wanted: Color) {
  spec across = balance.slack(wanted, strongest, :x)
  spec up = balance.slack(wanted, strongest, :y)

  require gamut.is_reachable(wanted)

  claim across <= most_slack and up <= most_slack and across + up <= 3_910_000_000
}

proof fn slack_grows(wanted: Color, strengths: Strengths, axis: balance.Axis) {
  require emitter.are_possible(strengths)
  claim balance.slack(wanted, strengths, axis) <= balance.slack(wanted, strongest, axis)
}

proof fn heavy_holds_color(mix: Drive, wanted: Color, strengths: Strengths) {
  require emitter.are_possible(strengths), gamut.is_reachable(wanted)
  require balance.makes(mix, wanted, strengths, 2), balance.weight(mix, strengths) >= heavy
  claim balance.looks_like(mix, wanted, strengths)

  slack_is_small(wanted, strengths)
  if mix.color(strengths) is some(seen) {
    shift_on_axis(mix, wanted, seen, strengths, :x)
    shift_on_axis(mix, wanted, seen, strengths, :y)
    short_shift(seen, wanted)
  }
}

proof fn shift_on_axis(
  mix: Drive,
  wanted: Color,
  seen: Color,
  strengths: Strengths,
  axis: balance.Axis,
) {
  require balance.makes(mix, wanted, strengths, 2), balance.weight(mix, strengths) >= heavy
  require balance.is_centered_on(mix, seen, strengths)
  claim (2 * balance.offset(seen, wanted, axis).abs() - 1) * heavy
    <= 4 * balance.slack(wanted, strengths, axis)

  pulls_differ(mix, wanted, seen, strengths, axis)
}

proof fn pulls_differ(
  mix: Drive,
  wanted: Color,
  seen: Color,
  strengths: Strengths,
  axis: balance.Axis,
) {
  claim balance.pull(mix, wanted, strengths, axis) - balance.pull(mix, seen, strengths, axis)
    == balance.offset(seen, wanted, axis) * balance.weight(mix, strengths)
}

proof fn short_shift(seen: Color, wanted: Color) {
  spec across = (seen.x - wanted.x).abs()
  spec up = (seen.y - wanted.y).abs()

  require across <= 8, up <= 8, across + up <= 14

  claim color.distance_squared(seen, wanted) <= 10 * 10
}

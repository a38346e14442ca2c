// Why dimming the brightest mix gives the light that was asked for.
part of dimmer

proof fn gives_what_was_asked(
  mix: Drive,
  strengths: Strengths,
  aim: Setting,
  asked: Int,
  fraction: Fraction,
) {
  spec given = mix.dimmed(fraction).millilumens(strengths)
  spec share = rated_millilumens(aim.color) * aim.brightness

  require mix.millilumens(strengths) > 0, fraction <= asked
  require asked == share * (whole / full_brightness) / mix.millilumens(strengths)

  claim given <= asked_millilumens(aim) + 1
  claim if fraction == asked { given >= asked_millilumens(aim) - 100 }

  dimming_scales_light(mix, fraction, strengths)
  fraction_gives_share(share, mix.millilumens(strengths), fraction, given)
}

proof fn fraction_gives_share(share: Int, most: Int, fraction: Fraction, given: Int) {
  require share >= 0, 0 < most <= 6_000_000, fraction <= share * 100 / most
  require is_scaled(most, fraction, given)
  claim given <= share / 10_000 + 1
  claim if fraction == share * 100 / most { given >= share / 10_000 - 100 }
}

// One level of every emitter is under 82 millilumens, and reading the light rounds off another.
spec fn is_scaled(most: Int, fraction: Int, given: Int) -> Bool {
  most * fraction - 83 * whole <= given * whole <= (most + 1) * fraction
}

spec fn luminance(mix: Drive, strengths: Strengths) -> Int {
  Emitter.all.sum(each => mix.level(each) * strengths[Int(each)] * each.color.y)
}

const luminance_per_millilumen = 65_535_000

proof fn dimming_scales_light(mix: Drive, fraction: Fraction, strengths: Strengths) {
  claim is_scaled(mix.millilumens(strengths), fraction, mix.dimmed(fraction).millilumens(strengths))

  loses_under_a_level(mix.level(:red), fraction, strengths[0])
  loses_under_a_level(mix.level(:green), fraction, strengths[1])
  loses_under_a_level(mix.level(:blue), fraction, strengths[2])
  loses_under_a_level(mix.level(:warm_white), fraction, strengths[3])
  loses_under_a_level(mix.level(:cool_white), fraction, strengths[4])
  reading_keeps_scale(
    luminance(mix, strengths),
    fraction,
    luminance(mix.dimmed(fraction), strengths),
  )
}

proof fn loses_under_a_level(level: drive.Level, fraction: Fraction, strength: emitter.Strength) {
  claim 0
    <= level * strength * fraction - level * fraction / whole * strength * whole
    <= strength * whole
}

proof fn reading_keeps_scale(before: Int, fraction: Fraction, after: Int) {
  require before >= 0, after >= 0
  require 0 <= before * fraction - after * whole <= 82 * luminance_per_millilumen * whole
  claim is_scaled(before / luminance_per_millilumen, fraction, after / luminance_per_millilumen)
}

proof fn rounding_down_is_dimmest(
  mix: Drive,
  dim: Drive,
  fraction: Fraction,
  strengths: Strengths,
) {
  spec plain = mix.dimmed(fraction)

  require dim.is_dimmed_from(mix, fraction)

  claim dim.millilumens(strengths) >= plain.millilumens(strengths)

  more_drive_gives_more_light(plain, dim, strengths)
}

proof fn more_drive_gives_more_light(low: Drive, high: Drive, strengths: Strengths) {
  require Emitter.all.all(each => high.level(each) >= low.level(each))
  claim high.millilumens(strengths) >= low.millilumens(strengths)
}

proof fn uses_safe_power(mix: Drive, milliwatts: Size, fraction: Fraction) {
  require mix.load() > 0, fraction < whole
  require fraction == milliwatts * drive.full_level * whole / mix.load()
  claim milliwatts < 20_000
  claim mix.dimmed(fraction).milliwatts() >= milliwatts - 1

  prove mix.load() <= 20_000 * drive.full_level
}

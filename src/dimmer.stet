// Turns a setting into drive levels. The color is settled first, and every limit is then met by
// dimming that one mix, so a limit costs brightness and not color.
part proofs/dimmer, proofs/rounding

import ./balance
import ./color { Color }
import ./drive { Drive, Fraction, whole }
import ./emitter { Emitter, Strengths }
import ./gamut
import ./heat { Temperature }
import ./mixer
import ./setting { Setting, full_brightness }

// A lamp is rated for this share of what a typical one can give when it's new and cold. The rest
// is in reserve, so that lamps still match when one is weaker, warmer or older.
const rated_percent = 65

// No color is rated for more, so neutral and cool whites are all equally bright.
const max_rated_millilumens = 800_000

// From here up, rounding is proved not to shift a color. Tests show that far less is enough.
const sure_brightness = 3000

// Why a lamp gives less light than it was asked for.
pub type Limit = emitters | heat

pub data Solution { drive: Drive, limit: Limit? }

// The light that full brightness stands for.
pub fn rated_millilumens(wanted: Color) -> Int {
  claim never panics
  claim 29_000 <= result <= 800_000
  claim result >= 37 * gamut.nearest(wanted).y by {
    typical_is_bright(gamut.nearest(wanted))  // That gives 57, of which 65% is rated.
  }

  most = mixer.brightest(gamut.nearest(wanted), emitter.typical).millilumens(emitter.typical)
  min(most * rated_percent / 100, max_rated_millilumens)
}

pub spec fn asked_millilumens(aim: Setting) -> Int {
  rated_millilumens(aim.color) * aim.brightness / 10_000
}

pub fn solve(aim: Setting, strengths: Strengths, temperature: Temperature) -> Solution {
  claim never panics
  claim result.drive.milliwatts() <= heat.safe_milliwatts(temperature)
  claim if aim.brightness == 0 { result.drive == drive.dark }

  // However hot or weak the lamp is, only rounding keeps it from the color.
  claim balance.makes(result.drive, gamut.nearest(aim.color), strengths, 2)

  // It's never brighter than asked, and is within a tenth of a lumen unless it reports a limit.
  claim result.drive.millilumens(strengths) <= asked_millilumens(aim) + 1
  claim if result.limit is none {
    result.drive.millilumens(strengths) >= asked_millilumens(aim) - 100
  }

  // It dims only as far as it must.
  claim if result.limit == :heat {
    temperature > 7000 and result.drive.milliwatts() >= heat.safe_milliwatts(temperature) - 1
  }

  claim if result.limit == :emitters {
    result.drive.levels.has(drive.full_level)
      and balance.is_brightest(result.drive, gamut.nearest(aim.color), strengths)
  }

  // No limit leaves so little light that rounding shifts the color.
  claim if emitter.are_possible(strengths) and heat.safe_milliwatts(temperature) >= 1250 {
    if result.limit is not none or aim.brightness >= sure_brightness {
      balance.looks_like(result.drive, gamut.nearest(aim.color), strengths)
    }
  } by {
    holds_color(result, aim, strengths)
  }

  wanted = gamut.nearest(aim.color)
  mix = mixer.brightest(wanted, strengths)
  prove every fraction: Fraction { balance.makes(mix.dimmed(fraction), wanted, strengths, 2) } by {
    balance.dimming_keeps_color(mix, mix.dimmed(fraction), fraction, wanted, strengths)
  }

  share = rated_millilumens(aim.color) * aim.brightness
  asked = share * (whole / full_brightness) / mix.millilumens(strengths)
  safe = heat.safe_milliwatts(temperature) * drive.full_level * whole / mix.load()
  proof gives_what_was_asked(mix, strengths, aim, asked, min(safe, min(asked, whole)))
  proof if safe < whole {
    uses_safe_power(mix, heat.safe_milliwatts(temperature), safe)
  }

  if safe < min(asked, whole) { return Solution { drive: mix.dimmed(safe), limit: :heat } }
  if asked > whole { return Solution { drive: mix, limit: :emitters } }
  Solution {
    drive: dim_in_color(mix, asked, wanted, strengths, share / full_brightness),
    limit: none,
  }
}

// In a dim light, rounding every level down can shift the color. Rounding one of them up often
// brings it back, without going over the light that was asked for.
fn dim_in_color(
  mix: Drive,
  fraction: Fraction,
  wanted: Color,
  strengths: Strengths,
  max_millilumens: Int,
) -> Drive {
  spec plain = mix.dimmed(fraction)
  claim never panics
  claim result.is_dimmed_from(mix, fraction)
  claim result.load() <= plain.load() + Emitter.all.sum(each => each.milliwatts)
  claim result == plain or result.millilumens(strengths) <= max_millilumens
  claim result.millilumens(strengths) >= plain.millilumens(strengths) by {
    rounding_down_is_dimmest(mix, result, fraction, strengths)
  }

  claim if balance.makes(mix, wanted, strengths, 1) {
    balance.makes(result, wanted, strengths, 2)
  } by {
    balance.dimming_keeps_color(mix, result, fraction, wanted, strengths)
  }

  rounded_down = mix.dimmed(fraction)
  seen = rounded_down.color(strengths) else return rounded_down
  if color.look_alike(seen, wanted) { return rounded_down }
  for favored in Emitter.all {
    candidate = mix.dimmed_favoring(fraction, favored)
    is_in_color = candidate.color(strengths) is some(made) and color.look_alike(made, wanted)
    if is_in_color and candidate.millilumens(strengths) <= max_millilumens { return candidate }
  }

  rounded_down
}

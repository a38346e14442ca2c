// Solves for the drive levels that make a color.
//
// Five emitters can mix a color in many ways, and a lamp uses the one that gives the most light.
// That's a linear program with two equations, one for x and one for y. Its optimum has a simple
// shape: draw a line through two emitters, drive those on the color's side of it in full, leave
// those on the other side off, and use the two to balance the mix. No three emitters are in line,
// so there's just one optimum, and it moves smoothly as the color and the strengths change.
part proofs/mixer, proofs/search, proofs/optimum

import ./balance { Axis }
import ./color { Color, turn }
import ./drive { Drive, full_level }
import ./emitter { Emitter, Strengths }
import ./gamut

pub fn brightest(wanted: Color, strengths: Strengths) -> Drive {
  require gamut.is_reachable(wanted)
  claim never panics
  claim balance.makes(result, wanted, strengths, 1)

  // Darkness would pass the claim above.
  claim result.levels.has(full_level)
  claim balance.is_brightest(result, wanted, strengths)

  proof some_pair_is_solvable(wanted, strengths)
  for first in Emitter.all {
    for second in Emitter.all {
      if balanced_by(first, second, wanted, strengths) is some(found) { return found }
    }
  }

  panic("some pair of emitters balances any reachable color")
}

// Drives the emitters to the left of the line from `first` to `second` in full, and solves for
// those two by Cramer's rule. Returns none if the color isn't on that side, or they can't do it.
fn balanced_by(first: Emitter, second: Emitter, wanted: Color, strengths: Strengths) -> Drive? {
  spec problem = Problem { first, second, wanted, strengths }
  claim never panics
  claim (result is not none) == problem.is_solvable()
  claim if result is some(found) { balance.makes(found, wanted, strengths, 1) }
  claim if result is some(found) { balance.is_brightest(found, wanted, strengths) }
  claim if result is some(found) and gamut.is_reachable(wanted) { found.levels.has(full_level) }

  determinant = turn(first.color, second.color, wanted)
  if determinant <= 0 { return none }

  var mix = drive.dark, first_needed = 0, second_needed = 0
  for done, other in Emitter.all {
    invariant first_needed == Emitter.all[..done].sum(each => problem.first_share(each))
    invariant second_needed == Emitter.all[..done].sum(each => problem.second_share(each))
    invariant Emitter.all.all(
      each => mix.level(each) == if Int(each) < done { problem.fixed_level(each) } else { 0 }
    )
    invariant mix.level(first) == 0 and mix.level(second) == 0
    invariant every axis: Axis { problem.cancels(mix, first_needed, second_needed, axis) }

    if turn(first.color, second.color, other.color) <= 0 { continue }
    spec before = mix
    mix.levels[Int(other)] = full_level
    proof still_cancels(problem, before, mix, other, first_needed, second_needed, :x)
    proof still_cancels(problem, before, mix, other, first_needed, second_needed, :y)
    first_needed += strengths[Int(other)] * turn(second.color, other.color, wanted)
    second_needed += strengths[Int(other)] * turn(other.color, first.color, wanted)
  }

  spec others = mix
  mix.levels[Int(first)] = try level_for(first_needed, strengths[Int(first)] * determinant)
  spec with_first = mix
  mix.levels[Int(second)] = try level_for(second_needed, strengths[Int(second)] * determinant)
  proof ends_balanced(problem, others, with_first, mix, first_needed, second_needed, :x)
  proof ends_balanced(problem, others, with_first, mix, first_needed, second_needed, :y)
  proof ends_brightest(problem, others, with_first, mix)
  mix
}

fn level_for(needed: Int, available: Int) -> drive.Level? {
  if 0 <= needed <= available { needed * full_level / available } else { none }
}

// What it means for drive levels to make a color, and the lemmas that the proofs of it need. None
// of this runs.
//
// A mix's color is its emitters' center of gravity on the xy diagram. So it's the wanted color just
// when their pulls away from that color cancel, along each axis.
import ./color { Color, turn }
import ./drive { Drive, Fraction, full_level, whole }
import ./emitter { Emitter, Strengths }

pub type Axis = x | y

// Whether the mix is off its color by no more than `levels` drive levels of each emitter explain.
pub spec fn makes(mix: Drive, wanted: Color, strengths: Strengths, levels: Int) -> Bool {
  every axis: Axis {
    pull(mix, wanted, strengths, axis).abs() <= levels * slack(wanted, strengths, axis)
  }
}

// Whether `seen` is the mix's center of gravity, to the nearest unit.
pub spec fn is_centered_on(mix: Drive, seen: Color, strengths: Strengths) -> Bool {
  2 * pull(mix, seen, strengths, :x).abs() <= weight(mix, strengths)
    and 2 * pull(mix, seen, strengths, :y).abs() <= weight(mix, strengths)
}

// Whether the mix is lit, and a meter would read it as within 0.001 of the wanted color.
pub spec fn looks_like(mix: Drive, wanted: Color, strengths: Strengths) -> Bool {
  mix.color(strengths) is some(seen) and color.distance_squared(seen, wanted) <= 10 * 10
}

// Whether no blend of the wanted color outshines the mix, by more than a level of each emitter.
pub spec fn is_brightest(mix: Drive, wanted: Color, strengths: Strengths) -> Bool {
  opaque

  every rival: Blend {
    if rival.is_within(strengths) and rival.makes(wanted) {
      rival.weight() <= weight(mix, strengths) + Emitter.all.sum(each => strengths[Int(each)])
    }
  }
}

// The light from each emitter, as a level times a strength. It needn't come to whole levels.
pub data Blend { weights: [Size; 5] }

pub spec fn Blend.weight(self) -> Int { Emitter.all.sum(each => @weights[Int(each)]) }

pub spec fn Blend.is_within(self, strengths: Strengths) -> Bool {
  Emitter.all.all(each => @weights[Int(each)] <= full_level * strengths[Int(each)])
}

pub spec fn Blend.makes(self, wanted: Color) -> Bool {
  @pull(wanted, :x) == 0 and @pull(wanted, :y) == 0
}

pub spec fn Blend.pull(self, wanted: Color, axis: Axis) -> Int {
  Emitter.all.sum(each => @weights[Int(each)] * offset(each.color, wanted, axis))
}

// X + Y + Z. For any one color, the lumens are in proportion to it.
pub spec fn weight(mix: Drive, strengths: Strengths) -> Int {
  Emitter.all.sum(each => mix.level(each) * strengths[Int(each)])
}

pub spec fn pull(mix: Drive, wanted: Color, strengths: Strengths, axis: Axis) -> Int {
  Emitter.all.sum(each => mix.level(each) * pull_per_level(each, wanted, strengths, axis))
}

// The most that the pull can change if each emitter moves by one level.
pub spec fn slack(wanted: Color, strengths: Strengths, axis: Axis) -> Int {
  Emitter.all.sum(each => pull_per_level(each, wanted, strengths, axis).abs())
}

pub spec fn pull_per_level(of: Emitter, wanted: Color, strengths: Strengths, axis: Axis) -> Int {
  strengths[Int(of)] * offset(of.color, wanted, axis)
}

pub spec fn offset(point: Color, wanted: Color, axis: Axis) -> Int {
  match axis {
    :x => point.x - wanted.x
    :y => point.y - wanted.y
  }
}

// A blend has the moment of its whole weight put at its color.
pub proof fn blend_moment(blend: Blend, a: Color, b: Color, wanted: Color) {
  spec moment = Emitter.all.sum(each => blend.weights[Int(each)] * turn(a, b, each.color))

  require blend.makes(wanted)

  claim moment == blend.weight() * turn(a, b, wanted)

  prove moment
    == blend.weight() * turn(a, b, wanted)
      + (b.x - a.x) * blend.pull(wanted, :y)
      - (b.y - a.y) * blend.pull(wanted, :x)
}

pub proof fn dimming_keeps_color(
  mix: Drive,
  dim: Drive,
  fraction: Fraction,
  wanted: Color,
  strengths: Strengths,
) {
  require makes(mix, wanted, strengths, 1), dim.is_dimmed_from(mix, fraction)
  claim makes(dim, wanted, strengths, 2)

  dimming_on_axis(mix, dim, fraction, wanted, strengths, :x)
  dimming_on_axis(mix, dim, fraction, wanted, strengths, :y)  // It's the same on both axes.
}

proof fn dimming_on_axis(
  mix: Drive,
  dim: Drive,
  fraction: Fraction,
  wanted: Color,
  strengths: Strengths,
  axis: Axis,
) {
  require pull(mix, wanted, strengths, axis).abs() <= slack(wanted, strengths, axis)
  require dim.is_dimmed_from(mix, fraction)
  claim pull(dim, wanted, strengths, axis).abs() <= 2 * slack(wanted, strengths, axis)

  before = pull(mix, wanted, strengths, axis)
  after = pull(dim, wanted, strengths, axis)
  dimming_errors(
    mix,
    dim,
    fraction,
    emitter.tabulate(each => pull_per_level(each, wanted, strengths, axis)),
  )
  errors_add(before, after, fraction, slack(wanted, strengths, axis))
}

proof fn dimming_errors(mix: Drive, dim: Drive, fraction: Fraction, per_level: [Int; 5]) {
  spec before = Emitter.all.sum(each => mix.level(each) * per_level[Int(each)])
  spec after = Emitter.all.sum(each => dim.level(each) * per_level[Int(each)])

  require dim.is_dimmed_from(mix, fraction)

  claim (after * whole - before * fraction).abs()
    <= whole * Emitter.all.sum(each => per_level[Int(each)].abs())

  dimming_error(mix.level(:red), dim.level(:red), fraction, per_level[0])
  dimming_error(mix.level(:green), dim.level(:green), fraction, per_level[1])
  dimming_error(mix.level(:blue), dim.level(:blue), fraction, per_level[2])
  dimming_error(mix.level(:warm_white), dim.level(:warm_white), fraction, per_level[3])
  dimming_error(mix.level(:cool_white), dim.level(:cool_white), fraction, per_level[4])
}

proof fn dimming_error(level: Int, dimmed: Int, fraction: Int, per_level: Int) {
  require (dimmed * whole - level * fraction).abs() < whole
  claim (dimmed * per_level * whole - level * per_level * fraction).abs() <= whole * per_level.abs()
}

proof fn errors_add(before: Int, after: Int, fraction: Fraction, most: Int) {
  require before.abs() <= most, (after * whole - before * fraction).abs() <= whole * most
  claim after.abs() <= 2 * most
}

// Drive levels, and the light and the heat that come of them.
import ./balance
import ./color { Color }
import ./emitter { Emitter, Strengths }

pub const full_level = 65_535

// An emitter's 16-bit duty cycle.
pub type Level = Int where 0 <= it <= full_level

pub const whole = 1_000_000

// Millionths.
pub type Fraction = Int where 0 <= it <= whole

// The levels are in the order of `Emitter.all`.
pub data Drive { levels: [Level; 5] }

pub const dark: Drive = Drive { levels: [0; 5] }

pub fn Drive.level(self, of: Emitter) -> Level { @levels[Int(of)] }

// Dims every emitter by the same fraction, which keeps the color.
pub fn Drive.dimmed(self, fraction: Fraction) -> Drive {
  claim result.is_dimmed_from(self, fraction)
  claim result.load() * whole <= @load() * fraction
  claim (result.load() + Emitter.all.sum(each => each.milliwatts)) * whole >= @load() * fraction

  Drive { levels: emitter.tabulate(each => Level(@level(each) * fraction / whole)) }
}

// Like `dimmed`, but one emitter's level is rounded up.
pub fn Drive.dimmed_favoring(self, fraction: Fraction, favored: Emitter) -> Drive {
  claim result.is_dimmed_from(self, fraction)

  var dim = @dimmed(fraction)
  dim.levels[Int(favored)] = (@level(favored) * fraction).ceil_div(whole)
  dim
}

// Whether each level is that fraction of the mix's, rounded either way.
pub spec fn Drive.is_dimmed_from(self, mix: Drive, fraction: Fraction) -> Bool {
  Emitter.all.all(each => (@level(each) * whole - mix.level(each) * fraction).abs() < whole)
}

// The power that's drawn, in milliwatts times `full_level` so that it's exact.
pub fn Drive.load(self) -> Int { Emitter.all.sum(each => @level(each) * each.milliwatts) }

pub fn Drive.milliwatts(self) -> Int { @load() / full_level }

pub fn Drive.millilumens(self, strengths: Strengths) -> Int {
  luminance = Emitter.all.sum(each => @weight(each, strengths) * each.color.y)
  luminance / (full_level * emitter.strength_per_lumen * color.scale / 1000)
}

// The color that a meter would read, which is none in the dark.
pub fn Drive.color(self, strengths: Strengths) -> Color? {
  claim (result is none) == (self == dark)
  claim if result is some(seen) { balance.is_centered_on(self, seen, strengths) }

  total = Emitter.all.sum(each => @weight(each, strengths))
  if total == 0 { return none }
  x = Emitter.all.sum(each => @weight(each, strengths) * each.color.x)
  y = Emitter.all.sum(each => @weight(each, strengths) * each.color.y)
  Color { x: (x + total / 2) / total, y: (y + total / 2) / total }
}

fn Drive.weight(self, of: Emitter, strengths: Strengths) -> Int { @level(of) * strengths[Int(of)] }

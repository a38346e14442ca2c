// The five kinds of emitter that every lamp has.
import random
import ./color { Color }
import ./heat { Temperature }
import ./wear { Age }

// `lumens` and `milliwatts` are at full drive, for a typical emitter that's new and at 25 °C.
// `droop` is the thousandths of that light which it loses for each degree, and `decay` is the
// percentage that it loses to age in the end.
pub table Emitter | color: Color               | lumens: Int | milliwatts: Int | droop: Int | decay: Int {
  red             | Color { x: 7006, y: 2993 } | 180         | 3000            | 5          | 30
  green           | Color { x: 1700, y: 7000 } | 400         | 3500            | 3          | 40
  blue            | Color { x: 1355, y: 399 }  | 45          | 2500            | 1          | 55
  warm_white      | Color { x: 4599, y: 4106 } | 600         | 5500            | 2          | 35
  cool_white      | Color { x: 3135, y: 3237 } | 650         | 5500            | 2          | 45
}

// Returns a value for each emitter, in the order of `Emitter.all`.
pub fn tabulate<T: Plain>(value: fn(Emitter) -> T) -> [T; 5] {
  [value(:red), value(:green), value(:blue), value(:warm_white), value(:cool_white)]
}

// How much light an emitter gives at full drive, as X + Y + Z in hundredths of a lumen. Unlike
// lumens alone, that's the weight with which it pulls a mix toward its own color. Heat and age
// can't take it below a third of what's typical, so a mix always has some light to divide by.
pub type Strength = Int where 10_000 <= it <= 300_000

pub const strength_per_lumen = 100

// In the order of `Emitter.all`.
pub type Strengths = [Strength; 5]

// How strong an emitter came out of the factory, in thousandths of a typical one.
pub type Grade = Int where 950 <= it <= 1050

pub fn random_grade(edit rng: random.Rng) -> Grade { 950 + rng.below(101) }

// By this age, an emitter has lost half of what it ever will.
const half_decay_hours = 50_000

pub fn Emitter.strength(self, grade: Grade, temperature: Temperature, hours: Age) -> Strength {
  claim never panics
  claim @can_have(result)

  as_built = @typical_strength() * grade / 1000
  aged = as_built - as_built * @decay * hours / (100 * (hours + half_decay_hours))
  aged * (100_000 - @droop * (temperature - heat.room_temperature)) / 100_000
}

// From a poor one that's worn out and at 90 °C, to a good one that's new and at -40 °C.
pub spec fn Emitter.can_have(self, strength: Int) -> Bool {
  match self {
    :red => 26_900 <= strength <= 83_700
    :green => 26_200 <= strength <= 71_700
    :blue => 45_000 <= strength <= 126_200
    :warm_white => 78_500 <= strength <= 173_400
    :cool_white => 91_200 <= strength <= 238_300
  }
}

pub spec fn are_possible(strengths: Strengths) -> Bool {
  Emitter.all.all(each => each.can_have(strengths[Int(each)]))
}

fn Emitter.typical_strength(self) -> Strength {
  @lumens * strength_per_lumen * color.scale / @color.y
}

pub const typical: Strengths = tabulate(each => each.typical_strength())

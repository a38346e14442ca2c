// How an emitter ages with use.
import ./drive { Level, full_level }
import ./heat { Temperature }

// An emitter ages at the usual pace up to 60 °C, and that much faster again for each 10 °C more.
const usual_pace = 1000
const stress_begins: Temperature = 6000

const units_per_hour = full_level * (3_600_000 / heat.tick_ms)

// The ages that a caller may give a lamp. The most is over a century.
pub type Hours = Int where 0 <= it <= 1_000_000

// An emitter has nothing more to lose by this age, so its wear stops there and can't overflow.
const oldest = 30_000_000
const max_units = oldest * units_per_hour

// In hours.
pub type Age = Int where 0 <= it <= oldest

// A unit is one tick at drive level 1.
pub type Wear { units: Size } where units <= max_units

pub fn Wear.after(hours: Hours) -> Wear { Wear { units: hours * units_per_hour } }

// How many hours at full drive would cause this much wear.
pub fn Wear.hours(self) -> Age { @units / units_per_hour }

pub fn Wear.tick(edit self, level: Level, temperature: Temperature) {
  pace = usual_pace + max(temperature - stress_begins, 0)
  @units = min(@units + level * pace / usual_pace, max_units)
}

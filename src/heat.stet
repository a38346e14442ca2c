// How a lamp's housing warms and cools, and how much power is safe at each temperature.

pub const coldest = -4000
pub const hottest = 9000

// Both are in hundredths of a degree Celsius.
pub type Temperature = Int where coldest <= it <= hottest
pub type Ambient = Int where coldest <= it <= 8000

pub const room_temperature: Ambient = 2500

// Heat is simulated in steps of this length.
pub const tick_ms = 100

// Under a steady load, the housing gets 63% of the way to its final temperature in two minutes.
const time_constant_ticks = 120_000 / tick_ms

// That final temperature is 7 °C above the air's for each watt.
const microdegrees_per_milliwatt = 7000
const microdegrees_per_hundredth = 10_000

// One watt for each degree that's left. The emitters draw 20 W at most, so below 70 °C this is no
// limit. Above that it closes in gradually, so a lamp settles and doesn't switch on and off.
pub fn safe_milliwatts(temperature: Temperature) -> Size { (hottest - temperature) * 10 }

// It's kept more finely than it's read, since one tick's change is often less than a hundredth.
pub type Housing { microdegrees: Int = room_temperature * microdegrees_per_hundredth }
  // A lamp never heats itself past 90 °C.
  claim -40_000_000 <= @microdegrees <= 90_000_000
  // Even in the hottest air it settles at 88.75 °C, which leaves it 1.25 W to hold its color with.
  claim @microdegrees <= 88_750_000

pub fn Housing.new() -> Housing { Housing {} }

pub fn Housing.temperature(self) -> Temperature {
  claim (result * 10_000 - @microdegrees).abs() <= 5000
  claim safe_milliwatts(result) >= 1250

  (@microdegrees + microdegrees_per_hundredth / 2).floor_div(microdegrees_per_hundredth)
}

pub fn Housing.tick(edit self, milliwatts: Size, ambient: Ambient) {
  proved require milliwatts <= safe_milliwatts(@temperature())

  settled = ambient * microdegrees_per_hundredth + milliwatts * microdegrees_per_milliwatt
  @microdegrees += (settled - @microdegrees) / time_constant_ticks
}

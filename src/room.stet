// The room of lamps.
import ./lamp { Lamp }

// A report on this many lamps still fits in one datagram.
pub const max_lamps = 100

pub type LampCount = Int where 1 <= it <= max_lamps

pub type Refusal = unknown_lamp(Int)

pub type Room { lamps: List<Lamp> }

pub fn Room.new(lamp_count: LampCount) -> Room {
  Room { lamps: List.filled_by(lamp_count, _ => Lamp.new()) }
}

// Lamps are numbered from 1.
pub fn Room.lamp(self, number: Int) -> read Lamp { @lamps[number - 1] }

// Returns the chosen lamps' numbers, in order and once each. No choice means every lamp.
pub fn Room.select(self, choice: List<Int>?) -> List<Int> fails Refusal {
  numbers = List.filled_by(@lamps.size, index => index + 1)
  chosen = choice else return numbers
  for number in chosen {
    if not numbers.has(number) { fail :unknown_lamp(number) }
  }

  numbers.filter(number => chosen.has(number))
}

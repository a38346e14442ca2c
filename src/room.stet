// The room of lamps. It has a time of its own, which only `advance` moves.
import random
import ./fade { FadeMs }
import ./heat { Ambient, tick_ms }
import ./lamp { Lamp }
import ./scenes { Scene, Scenes }
import ./setting { Change }
import ./wear { Hours }

// A report on this many lamps still fits in one datagram.
pub const max_lamps = 100

// Over two million years.
const max_time_ms = 1 << 56

pub type LampCount = Int where 1 <= it <= max_lamps

pub data UnknownLamp { number: Int }

pub type Room {
  lamps: List<Lamp>,
  pub scenes: Scenes,
  pub readonly time_ms: Size = 0,
  pub ambient: Ambient = heat.room_temperature,
}

// The same seed gives the same lamps.
pub fn Room.new(lamp_count: LampCount, seed: Int) -> Room {
  var rng = random.new(seed)
  Room {
    lamps: List.filled_by(lamp_count, _ => Lamp.new(edit rng)),
    scenes: Scenes.presets(lamp_numbers(lamp_count)),
  }
}

fn lamp_numbers(count: Size) -> List<Int> { List.filled_by(count, index => index + 1) }

pub fn Room.lamp(self, number: Int) -> read Lamp { @lamps[number - 1] }

// Returns the chosen lamps' numbers, in order and once each. No choice means every lamp.
pub fn Room.select(self, choice: List<Int>?) -> List<Int> {
  claim if succeeds {
    every at, number in result { not result[..at].has(number) }
  }

  numbers = lamp_numbers(@lamps.size)
  chosen = choice else return numbers
  for number in chosen {
    if not numbers.has(number) { fail UnknownLamp { number } }
  }

  numbers.filter(number => chosen.has(number))
}

pub fn Room.set(edit self, choice: List<Int>?, change: Change, fade_ms: FadeMs) {
  // A command never changes the course of a part that it doesn't name.
  claim every index, before in old @lamps { @lamps[index].fade.keeps_course(before.fade, change) }

  numbers = @select(choice)
  for at, number in numbers {
    invariant every index, before in old @lamps {
      if numbers[..at].has(index + 1) {
        @lamps[index].fade.keeps_course(before.fade, change)
      } else {
        @lamps[index].fade == before.fade
      }
    }

    @lamps[number - 1].request(change, fade_ms)
  }
}

pub fn Room.save_scene(edit self, name: Str, choice: List<Int>?) {
  scene = Map.of(@select(choice), number => (number, @lamp(number).requested()))
  @scenes.save(name, scene)
}

pub fn Room.recall_scene(edit self, name: Str, fade_ms: FadeMs) {
  for number, wanted in @scenes.get(name) {
    @lamps[number - 1].request(wanted.as_change(), fade_ms)
  }
}

pub fn Room.set_age(edit self, choice: List<Int>?, hours: Hours) {
  for number in @select(choice) { @lamps[number - 1].set_age(hours) }
}

// Ticks fall at fixed times, so how often callers look at the room makes no difference to it.
pub fn Room.advance(edit self, ms: Size) {
  require @time_ms + ms <= max_time_ms

  // No lamp, in any state, can stop the room's clock.
  claim never panics
  claim terminates

  end = @time_ms + ms
  while @time_ms < end {
    step = min(end - @time_ms, tick_ms - @time_ms % tick_ms)
    @time_ms += step
    for edit each in @lamps {
      each.advance_fade(step)
      if @time_ms % tick_ms == 0 { each.tick(@ambient) }
    }
  }
}

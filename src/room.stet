// The room of lamps. It has a time of its own, which only `advance` moves on.
part proofs/room

import random
import ./fade { FadeMs }
import ./heat { Ambient, tick_ms }
import ./lamp { Instruction, Lamp }
import ./scenes { Scene, Scenes }
import ./setting { Change }

// A report on this many lamps still fits in one datagram.
pub const max_lamps = 100

// Over two million years.
const max_time_ms = 1 << 56

pub type LampCount = Int where 1 <= it <= max_lamps

pub data UnknownLamp { number: Int }
pub data LampOffline { number: Int }

// `spare_time` is the part of a millisecond that has passed, but isn't in `time_ms` yet.
pub type Room {
  seed: Int,
  lamps: List<Lamp>,
  pub scenes: Scenes,
  pub readonly time_ms: Size = 0,
  spare_time: Duration = 0s,
  pub ambient: Ambient = heat.room_temperature,
}

// The same seed gives the same lamps.
pub fn Room.new(lamp_count: LampCount, seed: Int) -> Room {
  claim result.has_options(lamp_count, seed)

  var rng = random.new(seed)
  Room {
    seed,
    lamps: List.filled_by(lamp_count, _ => Lamp.new(edit rng)),
    scenes: Scenes.presets(lamp_numbers(lamp_count)),
  }
}

// The room that a reset leaves. It's built afresh, so that no part of it can be overlooked.
pub fn Room.as_new(self) -> Room {
  // It's the very room that a server with the same options starts with.
  claim every lamp_count: LampCount, seed: Int {
    if @has_options(lamp_count, seed) { identical(result, Room.new(lamp_count, seed)) }
  }

  // Nothing is left of the test before.
  claim result.time_ms == 0 and result.ambient == 2500
  claim every each in result.lamps { each.is_new() }

  Room.new(@lamps.size, @seed)
}

spec fn Room.has_options(self, lamp_count: Int, seed: Int) -> Bool {
  @lamps.size == lamp_count and @seed == seed
}

fn lamp_numbers(count: Size) -> List<Int> {
  claim result == range_list(1, count + 1)
  claim every number in 1..=count { result.has(number) }

  List.filled_by(count, index => index + 1)
}

pub fn Room.lamp(self, number: Int) -> read Lamp {
  // Reports and scenes number the lamps as commands do.
  claim every index, each in @lamps { index + 1 != number or result == each }

  @lamps[number - 1]
}

pub spec fn Room.has_lamp(self, number: Int) -> Bool { 1 <= number <= @lamps.size }

pub spec fn Room.has_all(self, choice: List<Int>?) -> Bool {
  chosen = choice else return true
  every number in chosen { @has_lamp(number) }
}

pub spec fn Room.has_power_in_all(self, choice: List<Int>?) -> Bool {
  every index, each in @lamps { each.has_power or not is_chosen(choice, index + 1) }
}

pub spec fn is_chosen(choice: List<Int>?, number: Int) -> Bool {
  chosen = choice else return true
  chosen.has(number)
}

// Returns the chosen lamps' numbers, in order and once each. No choice means every lamp.
pub fn Room.select(self, choice: List<Int>?) -> List<Int> {
  claim succeeds == @has_all(choice)
  claim if succeeds {
    every number: Int {
      result.has(number) == (@has_lamp(number) and is_chosen(choice, number))
    }
  }

  claim if succeeds {
    every at, number in result { not result[..at].has(number) }
  }

  numbers = lamp_numbers(@lamps.size)
  chosen = choice else return numbers
  for number in chosen {
    if not numbers.has(number) { fail UnknownLamp { number } }
  }

  numbers.filter(number => chosen.has(number))
}

pub fn Room.instruct(edit self, choice: List<Int>?, instruction: Instruction) {
  claim succeeds == (old self).has_all(choice)
  claim if fails { identical(self, old self) }
  claim @differs_only_in_lamps(old self)

  // It reaches just the chosen lamps.
  claim if succeeds {
    every index, before in old @lamps {
      if is_chosen(choice, index + 1) {
        @lamps[index].has_followed(before, instruction, @time_ms)
      } else {
        @lamps[index] == before
      }
    }
  }

  // Starting a fade never causes a jump.
  claim if instruction is :set(_, fade_ms) and fade_ms > 0 { @has_drives_of(old self) }

  // A set never changes the course of a part that it doesn't name.
  claim if instruction is :set(change, _) {
    every index, before in old @lamps { @lamps[index].fade.keeps_course(before.fade, change) }
  }

  numbers = @select(choice)
  for at, number in numbers {
    // The prover needs the claim again here, of the lamps that are done.
    invariant every index, before in old @lamps {
      if numbers[..at].has(index + 1) {
        @lamps[index].has_followed(before, instruction, @time_ms)
      } else {
        @lamps[index] == before
      }
    }

    @lamps[number - 1].follow(instruction, @time_ms)
  }
}

pub fn Room.save_scene(edit self, name: Str, choice: List<Int>?) {
  claim succeeds
    == ((old self).has_all(choice)
      and (old self).has_power_in_all(choice)
      and (old @scenes).can_save(name))
  claim if fails { identical(self, old self) }
  claim @differs_only_in_scene(old self, name)

  // It has what the chosen lamps were asked for, and not where their fades have got to.
  claim if succeeds {
    @scenes.find(name) is some(saved) and every number: Int {
      if @has_lamp(number) and is_chosen(choice, number) {
        saved.get(number) == @lamp(number).requested()
      } else {
        not saved.has(number)
      }
    }
  }

  numbers = @select(choice)
  for number in numbers {
    if not @lamp(number).has_power { fail LampOffline { number } }
  }

  scene = Map.of(numbers, number => (number, @lamp(number).requested()))
  @scenes.save(name, scene)
}

pub fn Room.recall_scene(edit self, name: Str, fade_ms: FadeMs) {
  spec saved = (old @scenes).find(name)
  claim succeeds == (saved is not none)
  claim if fails { identical(self, old self) }
  claim @differs_only_in_lamps(old self)

  // It reaches just the lamps that the scene was saved from, and that have power.
  claim if saved is some(scene) {
    every index, before in old @lamps {
      if before.has_power and scene.get(index + 1) is some(wanted) {
        @lamps[index].has_obeyed(before, wanted.as_change(), fade_ms)
      } else {
        @lamps[index] == before
      }
    }
  }

  claim if fade_ms > 0 { @has_drives_of(old self) }

  scene = @scenes.get(name)
  for number, wanted in scene {
    // The prover needs the claim again here, of the lamps that are done.
    invariant every index, before in old @lamps {
      if before.has_power and not _rest.has(index + 1) and scene.get(index + 1) is some(done) {
        @lamps[index].has_obeyed(before, done.as_change(), fade_ms)
      } else {
        @lamps[index] == before
      }
    }

    @lamps[number - 1].request(wanted.as_change(), fade_ms)
  }
}

// What's left of a millisecond is kept for next time, or frequent requests would slow the clock.
pub fn Room.follow_clock(edit self, elapsed: Duration) {
  owed = @spare_time + elapsed
  @advance(owed.ms())
  @spare_time = owed - Duration.from_ms(owed.ms())
}

// Ticks fall at fixed times, so how often callers look at the room makes no difference to it.
pub fn Room.advance(edit self, ms: Size) {
  require @time_ms + ms <= max_time_ms

  // No lamp, in any state, can stop the room's clock.
  claim never panics
  claim terminates

  // Each fade moves by just the time that has passed.
  claim @is_later_by(old self, ms)
  claim every index, before in old @lamps { @lamps[index].fade == before.fade.after(ms) }

  // Time alone never switches a lamp's power, or changes how it comes back.
  claim every index, before in old @lamps { @lamps[index].has_power_and_startup_of(before) }

  end = @time_ms + ms
  while @time_ms < end {
    invariant old @time_ms <= @time_ms <= end

    // Many short steps move a fade as one long one would.
    invariant every index, before in old @lamps {
      @lamps[index].fade == before.fade.after(@time_ms - old @time_ms)
    }

    step = min(end - @time_ms, tick_ms - @time_ms % tick_ms)
    @time_ms += step
    for edit each in @lamps {
      each.advance_fade(step)
      if @time_ms % tick_ms == 0 { each.tick(@ambient) }
    }
  }
}

pub spec fn Room.differs_only_in_lamps(self, before: Room) -> Bool {
  @lamps.size == before.lamps.size and identical(self, Room { ..before, lamps: @lamps })
}

pub spec fn Room.differs_only_in_scene(self, before: Room, name: Str) -> Bool {
  identical(self, Room { ..before, scenes: @scenes })
    and @scenes.differs_only_at(before.scenes, name)
}

// Whether this is `before`, that much later. Only its lamps may have changed meanwhile.
pub spec fn Room.is_later_by(self, before: Room, ms: Size) -> Bool {
  @time_ms == before.time_ms + ms
    and @lamps.size == before.lamps.size
    and identical(self, Room { ..before, lamps: @lamps, time_ms: @time_ms })
}

pub spec fn Room.has_new_air(self, before: Room, ambient: Ambient) -> Bool {
  identical(self, Room { ..before, ambient })
}

pub spec fn Room.has_drives_of(self, other: Room) -> Bool {
  @lamps.size == other.lamps.size
    and every index, each in other.lamps { @lamps[index].light().drive == each.light().drive }
}

// Rules about several commands in a row. These functions are here for their claims, and nothing
// calls them.
part of room

// Once a set's fade has had its time, the same set without a fade moves no lamp's drive levels.
pub fn set_ends_as_direct_command(
  take room: Room,
  choice: List<Int>?,
  change: Change,
  fade_ms: FadeMs,
  wait_ms: Size,
) -> ProofOnly<Bool> {
  require wait_ms >= fade_ms
  claim if (old room).has_all(choice) { succeeds and result }

  room.instruct(choice, :set(change, fade_ms))
  room.advance(wait_ms)
  spec faded = room
  room.instruct(choice, :set(change, 0))
  proof_only(room.has_drives_of(faded))
}

// The same for a scene's fade.
pub fn recall_ends_as_direct_command(
  take room: Room,
  name: Str,
  fade_ms: FadeMs,
  wait_ms: Size,
) -> ProofOnly<Bool> {
  require wait_ms >= fade_ms
  claim if (old room).scenes.find(name) is not none { succeeds and result }

  room.recall_scene(name, fade_ms)
  room.advance(wait_ms)
  spec faded = room
  room.recall_scene(name, 0)
  proof_only(room.has_drives_of(faded))
}

// The same for the fade with which a lamp comes back on.
pub fn startup_ends_as_direct_command(
  take room: Room,
  number: Int,
  wait_ms: Size,
) -> ProofOnly<Bool> {
  require 1 <= number <= room.lamps.size and not room.lamp(number).has_power
  require wait_ms >= room.lamp(number).startup.fade_ms
  claim succeeds and result

  room.instruct([number], :switch_power(true))
  wanted = room.lamp(number).requested()
  room.advance(wait_ms)
  spec faded = room
  room.instruct([number], :set(wanted.as_change(), 0))
  proof_only(room.has_drives_of(faded))
}

import ./dimmer
import ./helpers { OnlineReport, online_reports }
import ./reply
import ./request { ColorChoice, LightFields }
import ./tests/direct { submit }

test "frequent requests don't slow the room's clock" {
  start = Clock.monotonic()
  var state = State { room: Room.new(1, 1), synced_at: start }
  for count in 1..=1000 { state.catch_up(start + 700us * count) }
  expect state.room.time_ms == 700
}

test "a request finds the room up to date, even between two rounds of the timekeeper" {
  with Shared = new(Room.new(1, 1), false) {
    _ = tasks.sleep(250ms)
    expect submit(`{"op":"status"}`).time_ms == 250
  }
}

test "the timekeeper leaves a request less than a second to catch up on" {
  with Shared = new(Room.new(1, 1), false) {
    _ = tasks.within(5500ms, keep_time)
    expect shared_state.read(Shared, state => state.room.time_ms) == 5000
  }
}

fn starts_fade(command: Command) -> Bool {
  match command {
    :set(light) => light.fade_ms > 0
    :recall_scene(scene) => scene.fade_ms > 0
    else => false
  }
}

test "what callers are told keeps the rules, whatever they ask for" (
  seed: Int,
  commands: [Command],
) {
  var played = Room.new(1, seed)
  played.recall_scene("daylight", 60_000)
  for command in commands {
    before = played.lamp(1).light().drive
    apply(edit played, command) catch _ { continue }
    if starts_fade(command) { expect played.lamp(1).light().drive == before }
    if not played.lamp(1).has_power {
      expect played.lamp(1).light().drive.levels == [0; 5] and played.lamp(1).temperature() < 9000
      continue
    }

    for report in online_reports(reply.lamps(played, [1])) {
      expect report.celsius < 90
      aim = report.reached()
      expect report.actual.brightness <= aim.brightness

      // Levels are rounded down twice, and two levels of every emitter come to under 0.06 lumens.
      current = played.lamp(1).fade.current()
      asked = dimmer.rated_millilumens(current.color) * current.brightness / 10_000
      expect report.limited_by is not none or asked - report.actual.lumens.units <= 60

      if report.actual.xy is some((x, y)) and not report.approximated {
        expect (x - aim.xy.0).abs() <= 0.001 and (y - aim.xy.1).abs() <= 0.001
      }
    }
  }
}

// Short times and few brightnesses, so that fades often overlap, end and pass through darkness.
type ShortMs = Int where 0 <= it <= 300
type Quarters = Int where 0 <= it <= 4
type Named = color | brightness | both

data Step {
  named: Named,
  color: ColorChoice,
  quarters: Quarters,
  fade_ms: ShortMs,
  wait_ms: ShortMs,
}

fn Step.command(self) -> Command {
  :set(LightFields {
    lamps: none,
    color: if @named is :brightness { none } else { @color },
    brightness: if @named is :color { none } else { F64(@quarters * 25) },
    fade_ms: @fade_ms,
  })
}

fn Room.report(self) -> OnlineReport { online_reports(reply.lamps(self, [1]))[0] }

test "a part that a set leaves out goes on as if there had been no set" (steps: [Step]) {
  var played = Room.new(1, 1)
  for step in steps {
    was_lit = played.report().reached().brightness > 0
    var left_alone = copy played
    apply(edit played, step.command())

    var commanded = copy played
    for ms in [0, 1, step.wait_ms, 50, 300] {
      commanded.advance(ms)
      left_alone.advance(ms)
      (seen, expected) = (commanded.report().reached(), left_alone.report().reached())
      match step.named {
        :color => expect seen.brightness == expected.brightness
        :brightness => if was_lit { expect seen.xy == expected.xy }
        :both => {}
      }
    }

    played.advance(step.wait_ms)
  }
}

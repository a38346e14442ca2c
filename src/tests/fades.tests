// Fades, as an app sees them.
import server/scenarios
import ../helpers { OnlineReport }
import ../reply { Hundredths, SettingReport }
import ./client { advance, ask, fade_at, reports, send, set, with_room }

with scenarios

test "a fade ends on the drive levels of a direct command" {
  with_room(() => {
    _ = ask(`{"op":"set","brightness":100}`)
    _ = ask(`{"op":"set","color":{"xy":[0.2,0.3]},"brightness":33.33,"fade_ms":7001}`)
    expect advance(7000).fade?.remaining_ms == 1
    ended = advance(1)
    expect ended.fade is none
    expect reports(`{"op":"set","color":{"xy":[0.2,0.3]},"brightness":33.33}`)[0] == ended
  })
}

test "an interrupted fade turns around where it was" {
  with_room(() => {
    _ = ask(`{"op":"set","brightness":80,"fade_ms":1000}`)
    halfway = advance(500)
    expect halfway.requested.brightness == 80 and halfway.actual.brightness == 40
    turned = reports(`{"op":"set","color":{"kelvin":6500},"brightness":0,"fade_ms":1000}`)[0]
    expect turned.drive == halfway.drive
    expect advance(500).actual.brightness == 20
  })
}

test "a scene can fade in over another fade, and ends as its direct recall does" {
  with_room(() => {
    _ = ask(`{"op":"recall_scene","name":"daylight","fade_ms":1000}`)
    before = advance(333)
    expect reports(`{"op":"recall_scene","name":"evening","fade_ms":2000}`)[0].drive == before.drive
    ended = advance(2000)
    expect reports(`{"op":"recall_scene","name":"evening"}`)[0] == ended
  })
}

test "a fade among unreachable blues doesn't flicker back to pure blue" {
  with_room(() => {
    var before = set(`"color":{"xy":[0.1,0.04]},"brightness":100`).actual
    _ = set(`"color":{"xy":[0.1,0.046]},"fade_ms":6000`)
    for _ in 0..60 {
      now = advance(100).actual
      expect now.xy is some((_, y)) and before.xy is some((_, last)) and 0 <= y - last <= 0.0002
      expect (now.lumens - before.lumens).abs() < 0.3
      before = now
    }
  })
}

test "without a manual clock, a fade follows real time" {
  with_room([], () => {
    _ = ask(`{"op":"set","brightness":50,"fade_ms":10000}`)
    scenarios.wait(5s)
    expect 25 <= reports(`{"op":"status"}`)[0].actual.brightness <= 26
    scenarios.wait(5s)
    expect reports(`{"op":"status"}`)[0].actual.brightness == 50
  })
}

// A command that names only the color, or only the brightness.

test "a new color leaves a wake-up fade rising" {
  with_room(() => {
    _ = set(`"color":{"kelvin":2700},"brightness":100,"fade_ms":1200000`)
    _ = advance(60_000)
    changed = set(`"color":{"kelvin":3000}`)
    expect changed.requested == SettingReport { xy: (0.437, 0.4044), brightness: 100 }
    expect changed.fade == fade_at((0.437, 0.4044), 5, 1_140_000)
    expect 39.9 <= changed.actual.lumens <= 40.1
    expect advance(540_000).fade == fade_at((0.437, 0.4044), 50, 600_000)
    ended = advance(600_000)
    expect ended.fade is none
    expect set(`"color":{"kelvin":3000},"brightness":100`).drive == ended.drive
  })
}

// Returns the reports from just before and just after the color's fade starts.
fn start_color_fade_while_rising() -> (OnlineReport, OnlineReport) {
  _ = set(`"color":{"xy":[0.5,0.4]},"brightness":100,"fade_ms":100000`)
  (advance(10_000), set(`"color":{"xy":[0.4,0.38]},"fade_ms":2000`))
}

test "a quick color fade doesn't hurry a slow rise" {
  with_room(() => {
    (before, after) = start_color_fade_while_rising()
    expect after.drive == before.drive and after.fade?.remaining_ms == 90_000
    expect advance(1000).fade == fade_at((0.45, 0.39), 11, 89_000)
    expect advance(1000).fade == fade_at((0.4, 0.38), 12, 88_000)
  })
}

test "a scene takes over both parts of a fade" {
  with_room(() => {
    (_, before) = start_color_fade_while_rising()
    recalled = reports(`{"op":"recall_scene","name":"evening","fade_ms":500}`)[0]
    expect recalled.drive == before.drive and recalled.fade?.remaining_ms == 500
    ended = advance(500)
    expect ended.fade is none
    expect set(`"color":{"kelvin":2700},"brightness":40`) == ended
  })
}

test "a new color doesn't switch off a lamp that's fading out" {
  with_room(() => {
    _ = set(`"color":{"kelvin":2700},"brightness":80`)
    _ = set(`"brightness":0,"fade_ms":600000`)
    _ = advance(60_000)
    expect set(`"color":{"kelvin":2200}`).fade == fade_at((0.5057, 0.4154), 72, 540_000)
  })
}

// Returns the report from two seconds into a color fade of ten.
fn partway_through_color_fade() -> OnlineReport {
  _ = set(`"color":{"xy":[0.5,0.4]},"brightness":50`)
  _ = set(`"color":{"xy":[0.3,0.3]},"fade_ms":10000`)
  advance(2000)
}

test "a new brightness doesn't snap a color fade to its end" {
  with_room(() => {
    _ = partway_through_color_fade()
    expect set(`"brightness":40`).fade == fade_at((0.46, 0.38), 40, 8000)
  })
}

test "a slow brightness fade doesn't hold back a color fade" {
  with_room(() => {
    before = partway_through_color_fade()
    after = set(`"brightness":10,"fade_ms":20000`)
    expect after.drive == before.drive and after.fade?.remaining_ms == 20_000
    expect advance(8000).fade == fade_at((0.3, 0.3), 34, 12_000)
  })
}

test "a color fade goes on in the dark, until a command finds the lamp dark" {
  with_room(() => {
    _ = partway_through_color_fade()
    off = set(`"brightness":0`)
    expect off.actual.xy is none and off.fade == fade_at((0.46, 0.38), 0, 8000)
    expect set(`"brightness":60,"fade_ms":1000`).fade == fade_at((0.3, 0.3), 0, 1000)
  })
}

test "a sunrise in two commands keeps its color fade if it starts from 0.01" {
  with_room(() => {
    _ = set(`"color":{"xy":[0.5,0.4]},"brightness":0.01`)
    _ = set(`"color":{"xy":[0.3,0.3]},"fade_ms":600000`)
    _ = set(`"brightness":100,"fade_ms":600000`)
    expect advance(60_000).fade == fade_at((0.48, 0.39), 10, 540_000)
  })
}

test "switching off ends a wake-up fade, whose color is already at its target" {
  with_room(() => {
    _ = set(`"color":{"kelvin":2700},"brightness":100,"fade_ms":1200000`)
    _ = advance(60_000)
    off = set(`"brightness":0`)
    expect off.actual.xy is none and off.fade is none
  })
}

// An app that restates a fade while it runs.

fn is_near(brightness: Hundredths, expected: Hundredths) -> Bool {
  (brightness - expected).abs() <= 0.02
}

// Plays an app that restates a fade after each step, from when `from_ms` is left until `to_ms` is.
// Returns the first lamp's last report.
fn restate(fields: Str, from_ms: Int, to_ms: Int, step_ms: Int = 100) -> OnlineReport {
  for passed_ms in step_ms..=from_ms - to_ms by step_ms {
    _ = send("\{\"op\":\"advance\",\"ms\":{step_ms}}")
    _ = send("\{\"op\":\"set\",\"lamps\":[1],{fields},\"fade_ms\":{from_ms - passed_ms}}")
  }

  advance(0)
}

test "a slow rise keeps its pace when it's restated every 100 ms" {
  with_room(() => {
    _ = set(`"lamps":[1],"brightness":100,"fade_ms":1800000`)
    expect is_near(restate(`"brightness":100`, 1_800_000, 1_350_000).reached().brightness, 25)
    expect is_near(restate(`"brightness":100`, 1_350_000, 900_000).reached().brightness, 50)
    expect is_near(restate(`"brightness":100`, 900_000, 450_000).reached().brightness, 75)
    ended = restate(`"brightness":100`, 450_000, 0)
    expect ended.fade is none and set(`"brightness":100`).drive == ended.drive
  })
}

test "a restated fade-out keeps its pace, and a scene takes over from where it has got to" {
  with_room(() => {
    _ = set(`"lamps":[1],"brightness":60`)
    expect ask(`{"op":"save_scene","name":"up"}`).ok
    _ = set(`"lamps":[1],"brightness":0,"fade_ms":1800000`)
    halfway = restate(`"brightness":0`, 1_800_000, 900_000)
    expect is_near(halfway.reached().brightness, 30)
    expect reports(`{"op":"recall_scene","name":"up","fade_ms":1000}`)[0].drive == halfway.drive
    expect is_near(advance(500).reached().brightness, 45)
  })
}

test "a slow color fade keeps to its line when it's restated each second" {
  with_room(() => {
    expect set(`"lamps":[1],"color":{"kelvin":2700},"brightness":30`).requested.xy == (0.46, 0.411)
    started = set(`"lamps":[1],"color":{"kelvin":6500},"fade_ms":3600000`)
    expect started.requested.xy == (0.3135, 0.3235)
    (x, y) = restate(`"color":{"kelvin":6500}`, 3_600_000, 1_800_000, 1000).reached().xy
    expect 0.3866 <= x <= 0.3869 and 0.3671 <= y <= 0.3674
  })
}

test "a fade that's sent again with the same fade_ms covers its share of what's left each time" {
  with_room(() => {
    for _ in 0..6000 {
      _ = send(`{"op":"set","lamps":[1],"brightness":100,"fade_ms":1200000}`)
      _ = send(`{"op":"advance","ms":100}`)
    }

    expect is_near(advance(0).reached().brightness, 39.35)
  })
}

// A fresh room between tests. What a reset means for late copies is tested in repeats/.
import json
import tasks
import server/scenarios { udp_connect_to }
import ../helpers { online_reports }
import ../reply { SettingReport, StartupReport }
import ../request { Request }
import ../room { Room }
import ../service { Shared }
import ./client {
  advance, ask, cycle, recall, reports, reset, restore, send, set, status_of, with_room,
}
import ./direct { HeldClock, submit }

with scenarios

// Returns the reply from after ten minutes of full white.
fn overheat() -> Text {
  _ = set(`"color":{"kelvin":4000},"brightness":100`)
  send(`{"op":"advance","ms":600000}`)
}

test "a reset makes hot, old lamps new, in a new room's air" {
  with_room(lamp_count: 6, () => {
    at_start = send(`{"op":"status"}`)
    _ = overheat()
    expect status_of(1).celsius == 81.87 and status_of(1).limited_by == :heat
    expect ask(`{"op":"ambient","celsius":60}`).ok and ask(`{"op":"age","hours":50000}`).ok
    expect reset() == at_start

    lit = set(`"lamps":[1],"color":{"kelvin":4000},"brightness":50`)
    expect lit.actual.lumens == 399.991
    expect lit.drive == reply.ByEmitter {
      red: 14211,
      green: 14026,
      blue: 2829,
      warm_white: 14211,
      cool_white: 14211,
    }
  })
}

test "a reset brings back just the four first scenes" {
  with_room(lamp_count: 6, () => {
    expect ask(`{"op":"delete_scene","name":"night"}`).ok
    expect ask(`{"op":"save_scene","name":"evening"}`).ok
    expect ask(`{"op":"save_scene","name":"pair","lamps":[1,2]}`).ok
    _ = reset()
    expect send(`{"op":"list_scenes"}`)
      == `{"ok":true,"scenes":["daylight","evening","night","reading"]}`
    expect ask(`{"op":"recall_scene","name":"pair"}`).error?.code == :unknown_scene
    expect recall("evening") == [SettingReport { xy: (0.46, 0.411), brightness: 40 }; 6]
    expect recall("night") == [SettingReport { xy: (0.5266, 0.4133), brightness: 2 }; 6]
  })
}

test "a reset reaches offline lamps, and forgets startups and returns" {
  with_room(lamp_count: 6, () => {
    expect ask(`{"op":"set_startup","brightness":0}`).ok
    expect ask(`{"op":"power","on":false,"lamps":[1,2]}`).ok
    _ = restore(1)
    lamps = reports(`{"op":"reset"}`)
    expect lamps.size == 6
    for report in lamps {
      expect report.requested == SettingReport { xy: (0.4599, 0.4106), brightness: 0 }
      expect report.actual.xy is none
      expect report.startup == StartupReport { xy: (0.46, 0.411), brightness: 100, fade_ms: 0 }
    }

    expect ask(`{"op":"set_startup","lamps":[1],"brightness":30}`).ok
    expect cycle(1).requested == SettingReport { xy: (0.4599, 0.4106), brightness: 30 }
  })
}

test "a reset ends every fade, and the lamps then warm up as new ones do" {
  with_room(lamp_count: 6, () => {
    when_new = overheat()
    _ = reset()
    _ = set(`"color":{"kelvin":6500},"brightness":80,"fade_ms":10000`)
    expect advance(2550).reached().brightness == 20.40
    _ = reset()
    later = ask(`{"op":"advance","ms":10000}`)
    expect later.time_ms == 10_000
    expect online_reports(later).count(report => report.actual.xy is none and report.fade is none)
      == 6
    _ = reset()
    expect overheat() == when_new
  })
}

test "a reset has no fields of its own" {
  with_room(lamp_count: 6, () => {
    _ = recall("reading")
    expect ask(`{"op":"reset","lamps":[1]}`).error?.code == :bad_request
    expect ask(`{"op":"reset","fade_ms":100}`).error?.code == :bad_request
    expect reports(`{"op":"status"}`).count(report => report.actual.brightness == 70) == 6
  })
}

test "a reset keeps the number of lamps and their strengths" {
  with_room(["--manual-clock", "--seed", "7"], lamp_count: 100, () => {
    command = `{"op":"set","color":{"kelvin":4000},"brightness":50}`
    when_new = send(command)
    expect when_new.count(`"lamp":`) == 100
    _ = advance(60_000)
    _ = reset()
    expect send(command) == when_new
  })
}

test "a manual clock stays at 0 after a reset" {
  with_room(() => {
    _ = advance(1000)
    _ = reset()
    scenarios.wait(2s)
    expect ask(`{"op":"status"}`).time_ms == 0
  })
}

test "a real clock runs on from 0 after a reset" {
  with_room([], lamp_count: 6, () => {
    _ = advance(600_000)
    scenarios.wait(2500ms)
    expect ask(`{"op":"reset"}`).time_ms == 0
    scenarios.wait(1s)
    expect ask(`{"op":"status"}`).time_ms is some(1000..=1100)
  })
}

test "a real clock starts again at the instant of a reset, but not of its repeat" {
  with Clock = HeldClock { time: Clock.monotonic() }, Shared = service.new(Room.new(1, 1), false) {
    Clock.time += 5s + 900us
    expect submit(`{"id":1,"op":"reset"}`).time_ms == 0
    Clock.time += 999us
    expect submit(`{"id":1,"op":"reset"}`).time_ms == 0
    Clock.time += 1us
    expect submit(`{"op":"status"}`).time_ms == 1
  }
}

test "a reset comes wholly before or after the commands that others send at the same time" {
  with_room(() => {
    _ = advance(1000)
    datagrams = [`{"op":"advance","ms":1}`, `{"op":"reset"}`, `{"op":"advance","ms":1}`]
    for index in 0..3 { udp_connect_to("app-{index}", 8090) }
    replies = simulate(only: [], () => tasks.map_index(3, index => {
      ask(datagrams[index], "app-{index}")
    }))

    expect replies[1].time_ms == 0
    times = replies.filter_map(answer => answer.time_ms).sorted()
    expect (times, ask(`{"op":"status"}`).time_ms) is ([0, 1, 2], some(2))
      | ([0, 1, 1001], some(1))
      | ([0, 1001, 1002], some(0))
  })
}

// It leaves out the id, so that nothing is a repeat.
fn answer_to(command: Request) -> Text {
  json.encode(submit(json.encode(Request { ..command, id: none })))
}

// It ends by looking at all that's left, including what only a return of the power shows.
fn play_test(commands: [Request]) -> List<Text> {
  var answers = commands.map(command => answer_to(command))
  for datagram in [
    `{"op":"status"}`,
    `{"op":"list_scenes"}`,
    `{"op":"set_startup","brightness":30}`,
    `{"op":"power","on":false}`,
    `{"op":"power","on":true}`,
    `{"op":"recall_scene","name":"night"}`,
  ] {
    answers.push(json.encode(submit(datagram)))
  }

  answers
}

test "a test gets a new server's answers after a reset, whatever ran before it" (
  seed: Int,
  earlier: [Request],
  commands: [Request],
) {
  with Shared = service.new(Room.new(2, seed), true) {
    when_new = play_test(commands)
    for command in earlier { _ = answer_to(command) }
    expect submit(`{"op":"reset"}`).ok
    expect play_test(commands) == when_new
  }
}

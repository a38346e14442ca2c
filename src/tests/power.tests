// Power cuts and startups, as an app sees them.
import tasks
import server/scenarios { udp_connect_to }
import ../helpers { OnlineReport, online_reports }
import ../reply { ByEmitter, SettingReport, StartupReport }
import ./client {
  advance, any_reports, ask, cut, cycle, fade_at, power, reports, restore, send, set, status_of,
  with_room,
}

with scenarios

const factory_light: SettingReport = SettingReport { xy: (0.46, 0.411), brightness: 100 }

fn all_emitters_at(value: Int) -> ByEmitter {
  ByEmitter { red: value, green: value, blue: value, warm_white: value, cool_white: value }
}

test "an offline lamp reports only its number, its temperature and its age" {
  with_room(lamp_count: 6, () => {
    expect send(`{"op":"power","on":false,"lamps":[2]}`)
      == `{"ok":true,"time_ms":0,"ambient_celsius":25.00,"lamps":[{"lamp":2,"offline":true,`
        + `"celsius":25.00,"age_hours":{"red":0,"green":0,"blue":0,"warm_white":0,"cool_white":0}}]}`
  })
}

test "an offline lamp misses a scene, and a repeat of it once the power is back" {
  with_room(lamp_count: 6, () => {
    offline = cut(2)
    recalled = any_reports(`{"id":7,"op":"recall_scene","name":"reading"}`)
    expect recalled[1] == offline
    restored = any_reports(`{"op":"power","on":true}`)
    expect restored[1].requested == factory_light and restored[1].fade is none
    for index in [0, 2, 3, 4, 5] {
      expect recalled[index].requested == SettingReport { xy: (0.3804, 0.3766), brightness: 70 }
      expect restored[index] == recalled[index]
    }

    expect reports(`{"id":7,"op":"recall_scene","name":"reading"}`)[1].actual.brightness == 100
    expect reports(`{"id":8,"op":"recall_scene","name":"reading"}`)[1].actual.brightness == 70
  })
}

test "a set that every lamp misses is ok, and isn't kept for later" {
  with_room(() => {
    offline = any_reports(`{"op":"power","on":false}`)
    missed = ask(`{"op":"set","brightness":5,"fade_ms":1000}`)
    expect missed.ok and missed.lamps == offline
    restored = restore(1)
    expect restored.requested == factory_light and restored.fade is none
  })
}

test "a power command that's refused or repeated cuts nothing" {
  with_room(lamp_count: 6, () => {
    before = reports(`{"op":"status"}`)
    for bad in [
      `{"op":"power"}`,
      `{"op":"power","on":0}`,
      `{"op":"power","on":null}`,
      `{"op":"power","on":"false"}`,
      `{"op":"power","on":false,"fade_ms":100}`,
    ] {
      expect ask(bad).error?.code == :bad_request
    }

    expect ask(`{"op":"power","on":false,"lamps":[1,7]}`).error?.code == :unknown_lamp
    expect status_of(1) == before[0]

    expect ask(`{"id":1,"op":"power","on":false}`).ok
    restored = reports(`{"op":"power","on":true}`)
    expect restored.map(report => report.actual.brightness) == [100, 100, 100, 100, 100, 100]
    expect reports(`{"id":1,"op":"power","on":false}`) == restored
  })
}

test "a scene isn't saved from an offline lamp" {
  with_room(lamp_count: 6, () => {
    expect ask(`{"op":"power","on":false,"lamps":[5,3]}`).ok
    refusal = `{"ok":false,"error":{"code":"lamp_offline","message":"lamp 3 is offline"}}`
    expect send(`{"op":"save_scene","name":"evening"}`) == refusal
    expect send(`{"op":"save_scene","name":"evening","lamps":[5,1,3]}`) == refusal
    expect ask(`{"op":"save_scene","name":"evening","lamps":[3,99]}`).error?.code == :unknown_lamp
    expect ask(`{"op":"save_scene","name":"pair","lamps":[1,2]}`).ok

    for count in 6..=150 {
      expect ask("\{\"op\":\"save_scene\",\"name\":\"{count}\",\"lamps\":[1]}").ok
    }

    expect ask(`{"op":"save_scene","name":"new","lamps":[1]}`).error?.code == :too_many_scenes
    expect send(`{"op":"save_scene","name":"new","lamps":[3]}`) == refusal

    expect ask(`{"op":"power","on":true}`).ok
    evening = SettingReport { xy: (0.46, 0.411), brightness: 40 }
    recalled = reports(`{"op":"recall_scene","name":"evening"}`)
    expect recalled.count(report => report.requested == evening) == 6
  })
}

test "a lamp has the factory's startup until it's given a valid one" {
  with_room(lamp_count: 6, () => {
    before = send(`{"op":"status"}`)
    expect before.count(`"startup":{"xy":[0.4600,0.4110],"brightness":100.00,"fade_ms":0}`) == 6
    for bad in [
      `{"op":"set_startup","brightness":101}`,
      `{"op":"set_startup","color":{"kelvin":999}}`,
      `{"op":"set_startup","fade_ms":86400001}`,
    ] {
      expect ask(bad).error?.code == :bad_request
    }

    expect ask(`{"op":"set_startup","lamps":[1,7]}`).error?.code == :unknown_lamp
    expect send(`{"op":"status"}`) == before
  })
}

test "a lamp can come back on its fade's target, whatever it missed" {
  with_room(lamp_count: 6, () => {
    expect send(`{"op":"set_startup"}`).count(`"startup":{"fade_ms":0}`) == 6
    expect reports(`{"op":"status"}`).all(report => report.actual.xy is none)
    _ = set(`"color":{"kelvin":6500},"brightness":80,"fade_ms":10000`)
    _ = advance(2500)
    _ = cut(1)
    expect ask(`{"op":"set","lamps":[1],"brightness":5}`).ok
    expect ask(`{"op":"set_startup","lamps":[1],"brightness":9}`).ok
    _ = ask(`{"op":"advance","ms":1000}`)

    restored = restore(1)
    expect restored.requested == SettingReport { xy: (0.3135, 0.3235), brightness: 80 }
    expect restored.fade is none and restored.actual.brightness == 80
    expect restored.startup == StartupReport { xy: none, brightness: none, fade_ms: 0 }
    expect status_of(2).fade == fade_at((0.3135, 0.3235), 28, 6500)
  })
}

test "a startup replaces the last one whole, and fades in from darkness like any other fade" {
  with_room(lamp_count: 6, () => {
    lit = set(`"color":{"kelvin":6500},"brightness":80`)
    _ = ask(`{"op":"set_startup","lamps":[1],"color":{"kelvin":2000}}`)
    stored = reports(`{"op":"set_startup","lamps":[1],"brightness":40,"fade_ms":2000}`)
    wanted = StartupReport { xy: none, brightness: 40, fade_ms: 2000 }
    expect stored == [OnlineReport { ..lit, startup: wanted }]

    back = cycle(1)
    expect back.requested == SettingReport { xy: (0.3135, 0.3235), brightness: 40 }
    expect back.fade == fade_at((0.3135, 0.3235), 0, 2000)
    expect back.drive == all_emitters_at(0)
    rising = advance(500)
    expect rising.reached().brightness == 10 and restore(1) == rising
    expect set(`"brightness":0,"fade_ms":1000`).drive == rising.drive
    expect advance(500).reached().brightness == 5
  })
}

test "a startup at brightness 0 still takes its whole fade" {
  with_room(lamp_count: 6, () => {
    startup =
      `{"op":"set_startup","lamps":[1],"color":{"kelvin":6500},"brightness":0,"fade_ms":3000}`
    expect ask(startup).ok
    back = cycle(1)
    expect back.actual.xy is none and back.fade == fade_at((0.3135, 0.3235), 0, 3000)
    expect advance(2999).fade?.remaining_ms == 1
    expect advance(1).fade is none
  })
}

test "a lamp keeps its heat through a cut, cools while it's offline, and can be aged there" {
  with_room(lamp_count: 6, () => {
    _ = ask(`{"op":"set_startup"}`)
    _ = set(`"color":{"kelvin":4000},"brightness":100`)
    hot = advance(600_000)
    expect hot.celsius == 81.87 and hot.limited_by == :heat
    expect cycle(1) == hot

    _ = cut(1)
    cooled = any_reports(`{"op":"advance","ms":120000}`)[0]
    expect 45.90 <= cooled.celsius <= 45.92
    back = restore(1)
    expect back.celsius == cooled.celsius and back.limited_by is none
    expect back.actual.xy == (0.3804, 0.3766) and back.actual.brightness == 100

    _ = cut(1)
    aged = any_reports(`{"op":"age","hours":5000}`)[0]
    expect aged.offline == true
    expect aged.age_hours == all_emitters_at(5000)
  })
}

test "a lamp that's chosen twice counts once, and offline it's aged but misses a startup" {
  with_room(lamp_count: 6, () => {
    expect ask(`{"op":"power","on":false,"lamps":[2,2]}`).ok
    aged = any_reports(`{"op":"age","hours":700,"lamps":[2,1,2]}`)
    expect aged.map(report => report.lamp) == [1, 2]
    expect aged.all(report => report.age_hours == all_emitters_at(700))
    expect ask(`{"op":"set_startup","brightness":9,"lamps":[2,1,2]}`).ok

    missed = reports(`{"op":"power","on":true,"lamps":[2,2]}`)
    expect missed.map(report => (report.lamp, report.requested)) == [(2, factory_light)]
    _ = cut(1)
    obeyed = reports(`{"op":"power","on":true,"lamps":[1,1]}`)
    expect obeyed.map(report => (report.lamp, report.requested))
      == [(1, SettingReport { xy: (0.4599, 0.4106), brightness: 9 })]
    expect status_of(3).actual.xy is none and status_of(3).age_hours == all_emitters_at(0)
  })
}

test "a return within five seconds of the last gives the factory's light, that once" {
  with_room(lamp_count: 6, () => {
    _ = ask(`{"op":"set_startup","lamps":[1],"brightness":0}`)
    _ = set(`"lamps":[1],"color":{"kelvin":6500},"brightness":50`)
    first = cycle(1)
    expect first.actual.xy is none and first.requested.xy == (0.3135, 0.3235)
    for _ in 0..2 {
      _ = advance(5000)
      quick = cycle(1)
      expect quick.requested == factory_light and quick.actual.brightness == 100
      expect quick.startup == StartupReport { xy: none, brightness: 0, fade_ms: 0 }
    }

    _ = advance(5001)
    late = cycle(1)
    expect late.actual.xy is none and late.requested.xy == (0.46, 0.411)
  })
}

test "only a lamp's own returns count toward the five seconds, which are the room's" {
  with_room(() => {
    _ = ask(`{"op":"set_startup","brightness":0}`)
    expect cycle(1).actual.brightness == 0 and cycle(2).actual.brightness == 0
    scenarios.wait(10s)
    expect cycle(1).actual.brightness == 100
    _ = advance(5001)
    _ = restore(1)
    expect cycle(1).actual.brightness == 0
  })
}

test "callers who restore a lamp at once make one return between them" {
  with_room(() => {
    _ = ask(`{"op":"set_startup","brightness":7}`)
    _ = cut(1)
    for index in 0..3 { udp_connect_to("app-{index}", 8090) }
    replies =
      simulate(only: [], () => tasks.map_index(3, index => ask(power(1, true), "app-{index}")))
    expect replies.map(answer => online_reports(answer)[0].requested.brightness) == [7, 7, 7]
  })
}

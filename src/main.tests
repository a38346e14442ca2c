// These tests run the real main on a simulated network and clock.
import fake_net
import server/scenarios { checkpoint, send_sigterm, udp_connect_to }
import ./reply { SettingReport }
import ./tests/client { advance, ask, recall, reports, send, set, with_room }

with scenarios

test "a new room's lamps are off" {
  with_room(() => {
    lamps = reports(`{"op":"status"}`)
    expect lamps.map(report => report.lamp) == [1, 2, 3]
    expect lamps.all(report => report.requested.brightness == 0)
  })
}

test "chosen lamps are reported in order, once each" {
  with_room(() => {
    expect reports(`{"op":"status","lamps":[3,1,3]}`).map(report => report.lamp) == [1, 3]
    expect reports(`{"op":"status","lamps":[]}`).is_empty()
  })
}

test "a reply has its request's id, even if that's refused" {
  with_room(() => {
    expect ask(`{"id":7,"op":"status"}`).id == 7
    expect ask(`{"id":8,"op":"dance"}`).id == 8
    expect send(`{"id":9,"op":"status","lamps":[4]}`)
      == `{"id":9,"ok":false,"error":{"code":"unknown_lamp","message":"there's no lamp 4"}}`
  })
}

test "a misspelled field is refused, and not taken to mean every lamp" {
  with_room(() => {
    expect ask(`{"op":"status","lamp":1}`).error?.code == :bad_request
  })
}

test "a null is refused, and not taken for a field that's left out" {
  with_room(lamp_count: 6, () => {
    before = reports(`{"op":"recall_scene","name":"reading"}`)
    for (datagram, id) in [
      (`{"id":7,"op":"power","on":false,"lamps":null}`, some(7)),
      (`{"op":"status","lamps":null}`, none),
      (`{"op":"set","color":null,"brightness":5}`, none),
      (`{"op":"set","lamps":[9],"color":{"kelvin":3000},"brightness":null}`, none),
      (`{"op":"set_startup","brightness":null}`, none),
      (`{"id":null,"op":"reset"}`, none),
      (`{"id":8,"op":"reset","lamps":null}`, some(8)),
    ] {
      answer = ask(datagram)
      expect answer.error?.code == :bad_request and answer.id == id
      expect reports(`{"op":"status"}`) == before
    }

    expect ask(`{"op":"save_scene","name":"null"}`).scenes is some(names) and names.has("null")
  })
}

test "a datagram that isn't a request gets no reply" {
  with_room(() => {
    expect send([0, 1, 255]) == ""
    expect send(`{"op":"status"`) == ""
    expect send(send(`{"op":"dance"}`)) == ""
    expect send(`{"op":"status"}`.pad_end(4097)) == ""
    expect ask(`{"op":"status"}`.pad_end(4096)).ok
  })
}

test "only callers on a local network are served" {
  for local in ["127.0.0.1", "192.168.1.20", "::1", "fe80::1", "::ffff:10.0.0.1"] {
    expect addr.parse(local) is some(address) and is_served(address)
  }

  for public in ["8.8.8.8", "::ffff:8.8.8.8", "2a00::1"] {
    expect addr.parse(public) is some(address) and not is_served(address)
  }
}

test "a stranger isn't served through Teredo or a site's NAT64, and nor is a group's address" {
  stranger = each("2001:0:4136:e378:8000:63bf:f7f7:f7f7", "64:ff9b:1::8.8.8.8", "224.0.0.1")
  expect addr.parse(stranger) is some(address) and not is_served(address)
}

// The simulated network takes a reply back only to loopback, so the test counts what's sent.
fn tick_from(sender: Str) {
  fake_net.at(sender)
  :ok(socket) = Udp.connect("127.0.0.1", 8090) else panic("there's no socket to call from")
  expect Udp.write(socket, `{"op":"advance","ms":1}`) is :sent
  scenarios.wait(1s)
}

test "a 6to4 or NAT64 sender gets no reply and changes nothing, whatever it wraps" {
  scenarios.run(main, settings: ["--listen", "[::]:8090", "--manual-clock"], () => {
    udp_connect_to("app", 8090)
    for local in ["::1", "fe80::1", "fd00::1", "::ffff:192.168.1.20", "169.254.1.1"] {
      tick_from(local)
    }

    expect Udp.reply.calls.size == 5
    for far in ["2002:c0a8:101::1", "2002:7f00:1::1", "64:ff9b::10.0.0.1", "64:ff9b::127.0.0.1"] {
      tick_from(far)
    }

    expect Udp.reply.calls.size == 5 and ask(`{"op":"status"}`).time_ms == 5
  })
}

test "the server stops cleanly when it's told to" {
  with_room(() => {
    since = checkpoint()
    send_sigterm()
    expect since.exit_codes() == [0]
  })
}

test "lamps of different strengths make the same light from different levels" {
  with_room(() => {
    lamps = reports(`{"op":"set","color":{"xy":[0.38051,0.37679]},"brightness":50}`)
    for report in lamps {
      expect report.requested.xy == (0.3805, 0.3768) and report.requested.brightness == 50
      expect report.actual.xy == report.requested.xy and report.actual.brightness == 50
      expect 399.9 < report.actual.lumens <= 400
      expect not report.approximated and report.limited_by is none
    }

    expect lamps[0].drive != lamps[1].drive
  })
}

test "an unreachable color is reported as approximated, beside what's made instead" {
  with_room(() => {
    report = reports(`{"op":"set","color":{"xy":[0.0743,0.8338]},"brightness":100}`)[0]
    expect report.approximated
    expect report.requested.xy == (0.0743, 0.8338) and report.actual.xy == (0.17, 0.7)
    expect report.drive.green > 0 and report.drive.red == 0
  })
}

test "a new lamp makes a deep green at 5%" {
  with_room(() => {
    expect not set(`"color":{"xy":[0.171,0.674]},"brightness":5`).approximated
  })
}

test "a command changes only the lamps and the parts that it names" {
  with_room(() => {
    _ = ask(`{"op":"set","lamps":[1,2],"brightness":20}`)
    _ = ask(`{"op":"set","lamps":[2,3],"color":{"xy":[0.3,0.3]}}`)
    lamps = reports(`{"op":"status"}`)
    expect lamps.map(report => report.requested.brightness) == [20, 20, 0]
    expect lamps.map(report => report.requested.xy.0) == [0.4599, 0.3, 0.3]
  })
}

test "a refused command changes nothing" {
  with_room(() => {
    before = reports(`{"op":"status"}`)
    for bad in [
      `{"op":"set"}`,
      `{"op":"age","hours":-1}`,
      `{"op":"age","lamps":[1,4],"hours":1000}`,
      `{"op":"ambient","celsius":80.1}`,
      `{"op":"set","brightness":50,"fade_ms":-1}`,
      `{"op":"advance","ms":-1}`,
      `{"op":"set","lamps":[1,0],"brightness":50}`,
      `{"op":"set","brightness":100.01}`,
      `{"op":"set","brightness":-1}`,
      `{"op":"set","brightness":"NaN"}`,
      `{"op":"set","brightness":1e999}`,
      `{"op":"set","brightness":50,"color":{"xy":[1.1,0]}}`,
      `{"op":"set","color":{"kelvin":999}}`,
      `{"op":"set","color":{"rgb":{"red":0,"green":0,"blue":0}}}`,
      `{"op":"set","color":{"rgb":{"red":256,"green":0,"blue":0}}}`,
    ] {
      expect not ask(bad).ok
      expect reports(`{"op":"status"}`) == before
    }
  })
}

test "a color can be given in kelvins or as sRGB" {
  with_room(() => {
    white = reports(`{"op":"set","color":{"kelvin":4000},"brightness":50}`)[0]
    expect white.actual.xy is some((x, y)) and 0.38 < x < 0.381 and 0.376 < y < 0.3775
    red = reports(`{"op":"set","color":{"rgb":{"red":255,"green":0,"blue":0}}}`)[0]
    expect red.actual.xy == (0.64, 0.33)
  })
}

test "callers who act at once each get their own reply, and no command is lost" {
  with_room(() => {
    for index in 0..3 { udp_connect_to("app-{index}", 8090) }
    replies = simulate(only: [], () => tasks.map_index(3, index => {
      ask("\{\"id\":{index},\"op\":\"advance\",\"ms\":10}", "app-{index}")
    }))

    expect replies.filter_map(answer => answer.id) == [0, 1, 2]
    expect replies.filter_map(answer => answer.time_ms).sorted() == [10, 20, 30]
  })
}

test "an overheating lamp gives up brightness and not color, and recovers when it cools" {
  with_room(() => {
    _ = ask(`{"op":"ambient","celsius":60}`)
    _ = ask(`{"op":"set","color":{"kelvin":4000},"brightness":70}`)
    hot = advance(600_000)
    expect hot.limited_by == :heat and 80 < hot.celsius < 90
    expect hot.requested.brightness == 70 and hot.actual.brightness < 50
    expect hot.actual.xy == hot.requested.xy and not hot.approximated

    _ = ask(`{"op":"ambient","celsius":20}`)
    cooled = advance(600_000)
    expect cooled.limited_by is none and cooled.actual.brightness == 70
  })
}

test "lamps warm up while nobody is calling" {
  with_room([], () => {
    _ = ask(`{"op":"set","lamps":[1],"brightness":50}`)
    scenarios.wait(2m)
    lamps = reports(`{"op":"status"}`)
    expect lamps[0].celsius > 40 and lamps[1].celsius == 25
  })
}

test "an old lamp drives harder to make the same light, until it runs out" {
  with_room(() => {
    young = reports(`{"op":"set","color":{"xy":[0.25,0.15]},"brightness":60}`)[0]
    aged = reports(`{"op":"age","lamps":[1],"hours":200000}`)[0]
    expect aged.age_hours.blue == 200_000 and aged.drive.blue > young.drive.blue * 3 / 2
    expect aged.actual.xy == (0.25, 0.15) and aged.actual.brightness == 60

    full = reports(`{"op":"set","brightness":100}`)
    expect full[0].limited_by == :emitters and full[0].actual.brightness < 95
    expect full[0].actual.xy == (0.25, 0.15) and not full[0].approximated
    expect full[1].actual.brightness == 100
  })
}

test "a scene restores what its lamps were asked for, and leaves the others alone" {
  with_room(() => {
    _ = ask(`{"op":"set","lamps":[1],"color":{"xy":[0.05,0.3]},"brightness":30}`)
    _ = ask(`{"op":"set","lamps":[2],"brightness":60,"fade_ms":5000}`)
    expect ask(`{"op":"save_scene","name":"fredagskväll","lamps":[1,2]}`).ok
    _ = ask(`{"op":"recall_scene","name":"night"}`)
    lamps = reports(`{"op":"recall_scene","name":"fredagskväll"}`)
    expect lamps.map(report => report.actual.brightness) == [30, 60, 2]
    expect lamps[0].requested.xy == (0.05, 0.3) and lamps[0].approximated
  })
}

test "a deleted scene is gone" {
  with_room(() => {
    expect send(`{"op":"list_scenes"}`)
      == `{"ok":true,"scenes":["daylight","evening","night","reading"]}`
    expect send(`{"op":"delete_scene","name":"night"}`)
      == `{"ok":true,"scenes":["daylight","evening","reading"]}`
    expect ask(`{"op":"recall_scene","name":"night"}`).error?.code == :unknown_scene
    expect ask(`{"op":"delete_scene","name":"night"}`).error?.code == :unknown_scene
  })
}

test "a scene can't be saved from no lamps" {
  with_room(lamp_count: 6, () => {
    expect ask(`{"op":"save_scene","name":"night","lamps":[]}`).error?.code == :bad_request
    expect ask(`{"op":"save_scene","name":"empty","lamps":[]}`).error?.code == :bad_request
    expect send(`{"op":"list_scenes"}`)
      == `{"ok":true,"scenes":["daylight","evening","night","reading"]}`
    expect recall("night") == [SettingReport { xy: (0.5266, 0.4133), brightness: 2 }; 6]
  })
}

test "any other command for no lamps is ok, and reaches none" {
  with_room(lamp_count: 6, () => {
    before = reports(`{"op":"recall_scene","name":"night"}`)
    for datagram in [
      `{"op":"power","on":false,"lamps":[]}`,
      `{"op":"set","brightness":50,"lamps":[]}`,
      `{"op":"set_startup","lamps":[]}`,
      `{"op":"age","hours":5000,"lamps":[]}`,
    ] {
      expect reports(datagram).is_empty() and reports(`{"op":"status"}`) == before
    }
  })
}

test "a brightness and a temperature are rounded to the nearest hundredth" {
  with_room(() => {
    expect set(`"brightness":0.29`).requested.brightness == 0.29
    expect set(`"brightness":12.344`).requested.brightness == 12.34
    expect set(`"brightness":99.996`).requested.brightness == 100
    expect ask(`{"op":"ambient","celsius":-39.996}`).ambient_celsius == -40
  })
}

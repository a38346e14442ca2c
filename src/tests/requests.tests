// How requests are read, answered and refused.
import tasks
import server/scenarios { udp_connect_to }
import ../reply { ProblemCode }
import ./client { ask, reports, send, set, with_room }

with scenarios

fn refusal(datagram: Str) -> (ProblemCode, Text) {
  problem = ask(datagram).error else panic("the request is refused")
  (problem.code, problem.message)
}

test "chosen lamps are reported in order, once each" {
  with_room(() => {
    expect reports(`{"op":"status","lamps":[3,1,3]}`).map(report => report.lamp) == [1, 3]
    expect reports(`{"op":"status","lamps":[]}`).is_empty()
  })
}

test "a command changes only the lamps and the parts that it names" {
  with_room(() => {
    _ = ask(`{"op":"set","lamps":[1,2],"brightness":20}`)
    _ = ask(`{"op":"set","lamps":[2,3],"color":{"xy":[0.3,0.3]}}`)
    lamps = reports(`{"op":"status"}`)
    expect lamps.map(report => report.requested.brightness) == [20, 20, 0]
    expect lamps.map(report => report.requested.xy.0) == [0.4599, 0.3, 0.3]
  })
}

test "any other command for no lamps is ok, and reaches none" {
  with_room(lamp_count: 6, () => {
    before = reports(`{"op":"recall_scene","name":"night"}`)
    for datagram in [
      `{"op":"power","on":false,"lamps":[]}`,
      `{"op":"set","brightness":50,"lamps":[]}`,
      `{"op":"set_startup","lamps":[]}`,
      `{"op":"age","hours":5000,"lamps":[]}`,
    ] {
      expect reports(datagram).is_empty() and reports(`{"op":"status"}`) == before
    }
  })
}

test "a color can be given in kelvins or as sRGB" {
  with_room(() => {
    white = reports(`{"op":"set","color":{"kelvin":4000},"brightness":50}`)[0]
    expect white.actual.xy is some((x, y)) and 0.38 < x < 0.381 and 0.376 < y < 0.3775
    red = reports(`{"op":"set","color":{"rgb":{"red":255,"green":0,"blue":0}}}`)[0]
    expect red.actual.xy == (0.64, 0.33)
  })
}

test "a brightness and a temperature are rounded to the nearest hundredth" {
  with_room(() => {
    expect set(`"brightness":0.29`).requested.brightness == 0.29
    expect set(`"brightness":12.344`).requested.brightness == 12.34
    expect set(`"brightness":99.996`).requested.brightness == 100
    expect ask(`{"op":"ambient","celsius":-39.996}`).ambient_celsius == -40
  })
}

test "a reply has its request's id, even if that's refused" {
  with_room(() => {
    expect ask(`{"id":7,"op":"status"}`).id == 7
    expect ask(`{"id":8,"op":"dance"}`).id == 8
    expect send(`{"id":9,"op":"status","lamps":[4]}`)
      == `{"id":9,"ok":false,"error":{"code":"unknown_lamp","message":"there's no lamp 4"}}`
  })
}

test "callers who act at once each get their own reply, and no command is lost" {
  with_room(() => {
    for index in 0..3 { udp_connect_to("app-{index}", 8090) }
    replies = simulate(only: [], () => tasks.map_index(3, index => {
      ask("\{\"id\":{index},\"op\":\"advance\",\"ms\":10}", "app-{index}")
    }))

    expect replies.filter_map(answer => answer.id) == [0, 1, 2]
    expect replies.filter_map(answer => answer.time_ms).sorted() == [10, 20, 30]
  })
}

// Requests that are refused, or get no reply.

test "a refused command changes nothing" {
  with_room(() => {
    before = reports(`{"op":"status"}`)
    for bad in [
      `{"op":"set"}`,
      `{"op":"age","hours":-1}`,
      `{"op":"age","lamps":[1,4],"hours":1000}`,
      `{"op":"ambient","celsius":80.1}`,
      `{"op":"set","brightness":50,"fade_ms":-1}`,
      `{"op":"advance","ms":-1}`,
      `{"op":"set","lamps":[1,0],"brightness":50}`,
      `{"op":"set","brightness":100.01}`,
      `{"op":"set","brightness":-1}`,
      `{"op":"set","brightness":"NaN"}`,
      `{"op":"set","brightness":1e999}`,
      `{"op":"set","brightness":50,"color":{"xy":[1.1,0]}}`,
      `{"op":"set","color":{"kelvin":999}}`,
      `{"op":"set","color":{"rgb":{"red":0,"green":0,"blue":0}}}`,
      `{"op":"set","color":{"rgb":{"red":256,"green":0,"blue":0}}}`,
    ] {
      expect not ask(bad).ok
      expect reports(`{"op":"status"}`) == before
    }
  })
}

test "every command that chooses lamps names the first unknown one, and changes nothing" {
  with_room(lamp_count: 6, () => {
    before = (send(`{"op":"status"}`), send(`{"op":"list_scenes"}`))
    for datagram in [
      `{"op":"status","lamps":[1,9,0]}`,
      `{"op":"set","brightness":50,"lamps":[1,9,0]}`,
      `{"op":"age","hours":700,"lamps":[1,9,0]}`,
      `{"op":"power","on":false,"lamps":[1,9,0]}`,
      `{"op":"set_startup","brightness":9,"lamps":[1,9,0]}`,
      `{"op":"save_scene","name":"a","lamps":[1,9,0]}`,
    ] {
      expect refusal(datagram) == (:unknown_lamp, "there's no lamp 9")
      expect (send(`{"op":"status"}`), send(`{"op":"list_scenes"}`)) == before
    }
  })
}

test "a set needs a color or a brightness, but a startup doesn't" {
  with_room(lamp_count: 6, () => {
    expect refusal(`{"op":"set","fade_ms":5}`) == (:bad_request, "needs a color or a brightness")
    expect send(`{"op":"set_startup","fade_ms":5}`).count(`"startup":{"fade_ms":5}`) == 6
    expect refusal(`{"op":"set_startup","color":null}`) == (:bad_request, `"color": is null`)
  })
}

test "a number just past its limit is refused" {
  with_room(lamp_count: 6, () => {
    expect set(`"color":{"kelvin":15000}`).requested.xy == (0.2636, 0.2671)
    for datagram in [
      `{"op":"set","color":{"kelvin":15001}}`,
      `{"op":"advance","ms":600001}`,
      `{"op":"age","hours":1000001}`,
      `{"op":"ambient","celsius":-40.01}`,
    ] {
      expect ask(datagram).error?.code == :bad_request
    }
  })
}

test "a whole number can't have a point or an exponent, but a brightness can" {
  with_room(lamp_count: 6, () => {
    for datagram in [
      `{"op":"set","color":{"kelvin":2700.0}}`,
      `{"op":"set","brightness":5,"fade_ms":1e3}`,
      `{"id":1.0,"op":"status"}`,
    ] {
      answer = ask(datagram)
      expect answer.error?.code == :bad_request and answer.id is none
    }

    expect set(`"brightness":5e1`).requested.brightness == 50
  })
}

test "a misspelled field is refused, and not taken to mean every lamp" {
  with_room(() => {
    expect ask(`{"op":"status","lamp":1}`).error?.code == :bad_request
  })
}

test "a null is refused, and not taken for a field that's left out" {
  with_room(lamp_count: 6, () => {
    before = reports(`{"op":"recall_scene","name":"reading"}`)
    for (datagram, id) in [
      (`{"id":7,"op":"power","on":false,"lamps":null}`, some(7)),
      (`{"op":"status","lamps":null}`, none),
      (`{"op":"set","color":null,"brightness":5}`, none),
      (`{"op":"set","lamps":[9],"color":{"kelvin":3000},"brightness":null}`, none),
      (`{"op":"set_startup","brightness":null}`, none),
      (`{"id":null,"op":"reset"}`, none),
      (`{"id":8,"op":"reset","lamps":null}`, some(8)),
    ] {
      answer = ask(datagram)
      expect answer.error?.code == :bad_request and answer.id == id
      expect reports(`{"op":"status"}`) == before
    }

    expect ask(`{"op":"save_scene","name":"null"}`).scenes is some(names) and names.has("null")
  })
}

test "a datagram that isn't a request gets no reply" {
  with_room(() => {
    expect send([0, 1, 255]) == ""
    expect send(`{"op":"status"`) == ""
    expect send(`{"op":"set","brightness":5,"brightness":6}`) == ""
    expect send(`{"id":1}`) == ""
    expect send(send(`{"op":"dance"}`)) == ""
    expect send(`{"op":"status"}`.pad_end(4097)) == ""
    expect ask(`{"op":"status"}`.pad_end(4096)).ok
  })
}

// Which copies of a command are repeats, as an app sees it.
import json
import server/scenarios { udp_connect_to, udp_listen_at, write_bytes }
import /src/helpers { online_reports }
import /src/reply { Reply }
import ../client { ask, cut, reports, reset, send, status_of, with_room }

with scenarios

test "a late copy of a command doesn't undo the one after it" {
  with_room(() => {
    _ = ask(`{"id":1,"op":"set","brightness":10}`)
    _ = ask(`{"id":2,"op":"set","brightness":20}`)
    expect reports(`{"id":1,"op":"set","brightness":10}`)[0].requested.brightness == 20
  })
}

test "only the same command, with an id and from the same caller, is a repeat" {
  with_room(() => {
    udp_connect_to("other", 8090)
    expect ask(`{"id":1,"op":"advance","ms":1}`).time_ms == 1
    expect ask(`{"id":1,"op":"advance","ms":1}`).time_ms == 1
    expect ask(`{"id":1,"op":"advance","ms":1}`, "other").time_ms == 2
    expect ask(`{"id":1,"op":"advance","ms":2}`).time_ms == 4
    expect ask(`{"op":"advance","ms":1}`).time_ms == 5
    expect ask(`{"op":"advance","ms":1}`).time_ms == 6
  })
}

test "a retry succeeds if the first try did, and is tried afresh if that was refused" {
  with_room(() => {
    for _ in 0..2 { expect ask(`{"id":1,"op":"delete_scene","name":"night"}`).ok }
    for _ in 0..2 {
      expect not ask(`{"id":2,"op":"recall_scene","name":"night"}`).ok
    }
  })
}

test "only the reply to a skipped command says that it's a repeat" {
  with_room(() => {
    delete = `{"id":1,"op":"delete_scene","name":"night"}`
    expect send(delete) == `{"id":1,"ok":true,"scenes":["daylight","evening","reading"]}`
    expect send(delete)
      == `{"id":1,"ok":true,"repeat":true,"scenes":["daylight","evening","reading"]}`

    unknown = `{"id":4,"op":"recall_scene","name":"night"}`
    for datagram in [
      `{"id":2,"op":"status"}`,
      `{"id":3,"op":"list_scenes"}`,
      `{"op":"set","brightness":10}`,
      unknown,
    ] {
      for _ in 0..2 {
        answer = send(datagram)
        expect answer.contains(if datagram == unknown { "unknown_scene" } else { `"ok":true` })
        expect not answer.contains("repeat")
      }
    }
  })
}

test "a repeat is ok where the command would now be refused, and one more space makes it new" {
  with_room(lamp_count: 6, () => {
    first = `{"id":1,"op":"save_scene","name":"a"}`
    expect ask(first).ok and ask(`{"op":"delete_scene","name":"a"}`).ok
    _ = cut(4)
    expect send(first)
      == `{"id":1,"ok":true,"repeat":true,"scenes":["daylight","evening","night","reading"]}`
    expect send(`{"id":1, "op":"save_scene","name":"a"}`)
      == `{"id":1,"ok":false,"error":{"code":"lamp_offline","message":"lamp 4 is offline"}}`
  })
}

// When a command is forgotten.

test "an idle server forgets at 30 seconds, without waiting for a call" {
  with_room(() => {
    first = `{"id":1,"op":"advance","ms":1}`
    second = `{"id":2,"op":"advance","ms":1}`
    expect ask(first).time_ms == 1
    scenarios.wait(29_950ms)
    expect ask(first).repeat == true
    scenarios.wait(100ms)
    expect ask(first).time_ms == 2 and ask(second).time_ms == 3

    scenarios.wait(30_050ms)
    scenarios.main_host().pause(1m)
    expect json.decode<Reply>(write_bytes("app", second, 2m).bytes()).time_ms == 4
  })
}

test "a datagram that's too long gets no reply, even while commands wait to be forgotten" {
  with_room(() => {
    datagram = `{"id":1,"op":"advance","ms":1}`
    expect ask(datagram).time_ms == 1
    scenarios.main_host().pause(1m)
    for _ in 0..3 { expect send(`{"op":"reset"}`.pad_end(4097)) == "" }
    waited = json.decode<Reply>(write_bytes("app", datagram, 2m).bytes())
    expect waited.repeat == true and waited.time_ms == 1
  })
}

test "a copy that comes while the server is frozen is a repeat, however long that lasts" {
  with_room(() => {
    datagram = `{"id":1,"op":"advance","ms":1}`
    expect ask(datagram).time_ms == 1
    scenarios.wait(25s)
    scenarios.main_host().pause(1m)
    waited = json.decode<Reply>(write_bytes("app", datagram, 2m).bytes())
    expect waited.repeat == true and waited.time_ms == 1
    expect ask(datagram).time_ms == 2
  })
}

// Copies that come after a reset.

test "a late copy from before a reset isn't carried out after it, nor is one of the reset" {
  with_room(() => {
    udp_connect_to("other", 8090)
    earlier = `{"id":1,"op":"set","brightness":80}`
    expect ask(earlier).ok and ask(`{"id":2,"op":"reset"}`, "other").ok
    expect reports(earlier)[0].requested.brightness == 0

    expect ask(`{"id":3,"op":"set","brightness":30}`).ok
    expect online_reports(ask(`{"id":2,"op":"reset"}`, "other"))[0].requested.brightness == 30
  })
}

// Opens a new socket on the port that the last one had.
fn reopen_app() {
  scenarios.close("app")
  udp_listen_at("app", 5000)
  udp_connect_to("app", 8090)
}

test "a test that reuses a port and its ids is told that its commands were repeats" {
  with_room(lamp_count: 6, () => {
    datagrams = [
      `{"id":1,"op":"reset"}`,
      `{"id":2,"op":"set","color":{"kelvin":4000},"brightness":100}`,
      `{"id":3,"op":"advance","ms":600000}`,
    ]

    reopen_app()
    for datagram in datagrams { expect not send(datagram).contains("repeat") }

    reopen_app()
    for index, datagram in datagrams {
      answer = send(datagram)
      expect answer.starts_with("\{\"id\":{index + 1},\"ok\":true,\"repeat\":true,")
      expect answer.contains(`"time_ms":600000,`) and status_of(1).celsius == 81.87
    }

    answer = send(`{"id":4,"op":"reset"}`)
    expect answer.starts_with(`{"id":4,"ok":true,"time_ms":0,`) and status_of(1).celsius == 25
  })
}

test "a late copy of a refused command can act after a reset" {
  with_room(() => {
    refused = `{"id":2,"op":"recall_scene","name":"reading"}`
    expect ask(`{"op":"delete_scene","name":"reading"}`).ok and not ask(refused).ok
    _ = reset()
    expect reports(refused)[0].requested.brightness == 70
  })
}

// Tries the built server on a real socket, with the largest room.
import net
import tasks
import ./caller { ask, exchange }

fn try_largest_room(socket: net.Socket) {
  _ = ask(socket, `{"op":"age","hours":1000000}`)
  _ = ask(socket, `{"op":"ambient","celsius":80}`)
  _ = ask(
    socket,
    `{"op":"set_startup","color":{"kelvin":2000},"brightness":100,"fade_ms":86400000}`,
  )
  _ = ask(socket, `{"op":"set","color":{"kelvin":4000},"brightness":100}`)
  started = ask(socket, `{"op":"set","color":{"kelvin":6500},"fade_ms":86400000}`)
  _ = ask(socket, `{"op":"set","brightness":90,"fade_ms":43200000}`)

  // This is the most work that a request can ask for, and about the longest reply.
  reply = ask(socket, `{"op":"advance","ms":600000}`)
  last = reply.at("lamps").item(99)
  if last.at("limited_by").text() != "heat" { panic("the last lamp didn't overheat") }
  if last.at("approximated").bool() { panic("the last lamp lost its color") }
  elapsed_ms = reply.at("time_ms").int() - started.at("time_ms").int()
  if last.at("fade").at("remaining_ms").int() != 86_400_000 - elapsed_ms {
    panic("the last lamp's color fade lost its course")
  }
}

fn try_power_cut(socket: net.Socket) {
  _ = ask(socket, `{"op":"power","on":false}`)
  offline = ask(socket, `{"op":"advance","ms":600000}`).at("lamps").item(99)
  if not offline.at("offline").bool() { panic("the last lamp kept its power") }

  back = ask(socket, `{"op":"power","on":true}`).at("lamps").item(99)
  if back.at("fade").at("remaining_ms").int() != back.at("startup").at("fade_ms").int() {
    panic("the last lamp didn't come back on its startup")
  }
}

// Each reply lists every name, and these take six bytes of JSON for most of their 64. With the four
// presets, they fill the room's quota.
fn try_longest_scene_list(socket: net.Socket) {
  for index in 0..146 {
    name = `\u0001`.repeat(61) + index.zero_pad(3)
    _ = ask(socket, `{"op":"save_scene","name":"` + name + `"}`)
  }
}

fn longest_command(id: Int) -> Text {
  "\{\"id\":{id},\"op\":\"set\",\"lamps\":[1],\"brightness\":10}".pad_end(4096)
}

// These are the first commands with ids, and they come to exactly what the room can remember.
fn try_full_memory(socket: net.Socket) {
  for id in 1..=4096 { _ = ask(socket, longest_command(id)) }
  refused = exchange(socket, `{"id":5000,"op":"set","brightness":70}`)
  if refused.at("error").at("code").text() != "busy" { panic("a full room wasn't busy") }

  _ = ask(socket, `{"op":"set","brightness":20}`)
  repeated = ask(socket, longest_command(1)).at("lamps").item(0)
  if repeated.at("requested").at("brightness").float() != 20.0 { panic("a repeat was carried out") }
}

// By now the lamps are hot and old, and the room has all the scenes and commands that it can hold.
fn try_reset(socket: net.Socket) {
  reply = ask(socket, `{"op":"reset"}`)
  if reply.at("time_ms").int() != 0 { panic("the clock wasn't put back") }
  if reply.at("lamps").item(99).at("celsius").float() != 25.0 { panic("the last lamp stayed hot") }

  first_scene = ask(socket, `{"op":"list_scenes"}`).at("scenes").item(0)
  if first_scene.text() != "daylight" { panic("a saved scene was left behind") }

  _ = tasks.sleep(1s)
  if ask(socket, `{"op":"status"}`).at("time_ms").int() < 1000 { panic("the clock stopped") }
}

fn main() {
  caller.with_server(["--lamps", "100"], () => {
    socket = caller.connect()
    try_largest_room(socket)
    try_power_cut(socket)
    try_longest_scene_list(socket)
    try_full_memory(socket)
    try_reset(socket)
  })
}

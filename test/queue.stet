// Makes a copy wait behind real work until its command's 30 seconds are past.
import json
import net
import tasks
import ./caller { ask }

const ten_minutes = `{"op":"advance","ms":600000}`

// How many advances give this machine about 12 seconds of work.
fn count_advances(socket: net.Socket) -> Int {
  end = Clock.monotonic() + 10s
  var fastest = 12s
  while Clock.monotonic() < end {
    start = Clock.monotonic()
    _ = ask(socket, ten_minutes)
    fastest = min(fastest, Clock.monotonic() - start)
  }

  12_000_000 / fastest.micros()
}

fn is_repeat(reply: json.Doc) -> Bool { reply.member("repeat") is not :missing }

fn brightness(reply: json.Doc) -> F64 {
  reply.at("lamps").item(0).at("requested").at("brightness").float()
}

fn try_waiting_copy(app: net.Socket, other: net.Socket) {
  _ = ask(app, `{"op":"set","color":{"kelvin":4000},"brightness":50}`)
  first = `{"id":1,"op":"set","lamps":[1],"brightness":80}`
  _ = ask(app, first)
  start = Clock.monotonic()
  _ = ask(app, `{"op":"set","lamps":[1],"brightness":0}`)

  count = count_advances(other)
  start_ms = ask(app, `{"op":"status"}`).at("time_ms").int()
  _ = tasks.sleep(start + 25s - Clock.monotonic())
  for _ in 0..count { caller.send(other, ten_minutes) }
  waited = caller.exchange(app, first, patience: 2m)
  if Clock.monotonic() - start < 30s { panic("the queue was too short to show anything") }
  if waited.at("time_ms").int() != start_ms + count * 600_000 { panic("the copy jumped the queue") }
  if not is_repeat(waited) or brightness(waited) != 0.0 { panic("the copy was carried out") }

  _ = tasks.sleep(2s)
  late = ask(app, first)
  if is_repeat(late) or brightness(late) != 80.0 { panic("an idle server didn't forget") }
}

fn main() {
  caller.with_server(["--lamps", "100", "--manual-clock"], () => {
    try_waiting_copy(caller.connect(), caller.connect())
  })
}

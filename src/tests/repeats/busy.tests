// What the room does as its memory of commands fills up.
import /src/helpers { online_reports }
import /src/reply { Hundredths }
import /src/room { Room }
import /src/service { Shared, forget_old }
import ../direct { HeldClock, submit }

with Clock = HeldClock { time: Clock.monotonic() }, Shared = service.new(Room.new(2, 1), true)

fn requested_brightnesses() -> List<Hundredths> {
  online_reports(submit(`{"op":"status"}`)).map(report => report.requested.brightness)
}

fn longest_command(id: Int) -> Text {
  "\{\"id\":{id},\"op\":\"set\",\"brightness\":10}".pad_end(4096)
}

// From id 1, this sends just as much as the room can remember.
fn fill_memory(first_id: Int = 1) {
  for id in first_id..=4096 { expect submit(longest_command(id)).ok }
}

test "a late copy isn't carried out again, however busy another caller has been" {
  first = `{"id":1,"op":"set","lamps":[1],"brightness":80}`
  expect submit(first).ok and submit(`{"op":"set","lamps":[1],"brightness":0}`).ok
  for id in 0..20_000 {
    expect submit("\{\"id\":{id},\"op\":\"set\",\"lamps\":[2],\"brightness\":5}", caller: 2).ok
  }

  Clock.time += 29_999ms
  forget_old(Clock.time)
  expect submit(first).ok
  expect requested_brightnesses() == [0, 5]
}

test "with no room to remember a command, it's refused as busy, unless it's malformed" {
  fill_memory()
  refused = submit(`{"id":5000,"op":"set","brightness":70}`)
  expect not refused.ok and refused.id == 5000 and refused.error?.code == :busy
  expect submit(`{"id":5001,"op":"set","lamps":[999],"brightness":70}`).error?.code == :busy
  expect submit(`{"id":5002,"op":"recall_scene","name":"party"}`, caller: 2).error?.code == :busy
  expect submit(`{"id":5003,"op":"set","brightness":101}`).error?.code == :bad_request
  expect submit(`{"id":5006,"op":"save_scene","name":"a","lamps":[]}`).error?.code == :bad_request
  expect submit(`{"id":5004,"op":"power","on":false}`).error?.code == :busy
  expect submit(`{"id":5005,"op":"set_startup"}`).error?.code == :busy
  expect requested_brightnesses() == [10, 10]
}

test "a busy room answers all else, and takes a refused command once another's time is up" {
  expect submit(longest_command(1)).ok
  Clock.time += 1s
  fill_memory(first_id: 2)
  late = `{"id":5000,"op":"set","brightness":70}`
  expect submit(late).error?.code == :busy
  expect submit(`{"id":5001,"op":"status"}`).ok and submit(`{"id":5002,"op":"list_scenes"}`).ok
  expect submit(`{"op":"set","brightness":20}`).ok
  expect submit(`{"op":"advance","ms":60000}`).ok

  Clock.time += 28_999ms
  forget_old(Clock.time)
  expect submit(longest_command(1)).ok and submit(late).error?.code == :busy
  expect requested_brightnesses() == [20, 20]
  Clock.time += 1ms
  forget_old(Clock.time)
  expect submit(late).ok
  expect requested_brightnesses() == [70, 70]
}

test "a command that's refused for another reason takes up no room" {
  expect submit(`{"id":1,"op":"set","lamps":[3],"brightness":70}`).error?.code == :unknown_lamp
  fill_memory()
}

test "a reset without an id works in a busy room, which stays busy until it catches up at 30 s" {
  fill_memory()
  Clock.time += 29_999ms
  forget_old(Clock.time)
  expect submit(`{"id":5000,"op":"reset"}`).error?.code == :busy
  expect requested_brightnesses() == [10, 10]
  expect submit(`{"op":"reset"}`).ok and submit(longest_command(1)).ok

  late = `{"id":5001,"op":"set","brightness":70}`
  expect submit(late).error?.code == :busy
  expect requested_brightnesses() == [0, 0]
  Clock.time += 1ms
  forget_old(Clock.time)
  expect submit(late).ok
  expect requested_brightnesses() == [70, 70]
}

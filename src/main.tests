// These tests run the real main on a simulated network and clock.
import fake_net
import json
import server/scenarios { checkpoint, send_sigterm, udp_connect_to, udp_listen_at, write_bytes }
import ./helpers { online_reports }
import ./reply { Reply, SettingReport, StartupReport }
import ./tests/client {
  advance, ask, cycle, recall, reports, reset, restore, send, set, status_of, with_room,
}

with scenarios

test "a new room's lamps are off" {
  with_room(() => {
    lamps = reports(`{"op":"status"}`)
    expect lamps.map(report => report.lamp) == [1, 2, 3]
    expect lamps.all(report => report.requested.brightness == 0)
  })
}

test "chosen lamps are reported in order, once each" {
  with_room(() => {
    expect reports(`{"op":"status","lamps":[3,1,3]}`).map(report => report.lamp) == [1, 3]
    expect reports(`{"op":"status","lamps":[]}`).is_empty()
  })
}

test "a reply has its request's id, even if that's refused" {
  with_room(() => {
    expect ask(`{"id":7,"op":"status"}`).id == 7
    expect ask(`{"id":8,"op":"dance"}`).id == 8
    expect send(`{"id":9,"op":"status","lamps":[4]}`)
      == `{"id":9,"ok":false,"error":{"code":"unknown_lamp","message":"there's no lamp 4"}}`
  })
}

test "a misspelled field is refused, and not taken to mean every lamp" {
  with_room(() => {
    expect ask(`{"op":"status","lamp":1}`).error?.code == :bad_request
  })
}

test "a null is refused, and not taken for a field that's left out" {
  with_room(lamp_count: 6, () => {
    before = reports(`{"op":"recall_scene","name":"reading"}`)
    for (datagram, id) in [
      (`{"id":7,"op":"power","on":false,"lamps":null}`, some(7)),
      (`{"op":"status","lamps":null}`, none),
      (`{"op":"set","color":null,"brightness":5}`, none),
      (`{"op":"set","lamps":[9],"color":{"kelvin":3000},"brightness":null}`, none),
      (`{"op":"set_startup","brightness":null}`, none),
      (`{"id":null,"op":"reset"}`, none),
      (`{"id":8,"op":"reset","lamps":null}`, some(8)),
    ] {
      answer = ask(datagram)
      expect answer.error?.code == :bad_request and answer.id == id
      expect reports(`{"op":"status"}`) == before
    }

    expect ask(`{"op":"save_scene","name":"null"}`).scenes is some(names) and names.has("null")
  })
}

test "a datagram that isn't a request gets no reply" {
  with_room(() => {
    expect send([0, 1, 255]) == ""
    expect send(`{"op":"status"`) == ""
    expect send(send(`{"op":"dance"}`)) == ""
    expect send(`{"op":"status"}`.pad_end(4097)) == ""
    expect ask(`{"op":"status"}`.pad_end(4096)).ok
  })
}

test "only callers on a local network are served" {
  for local in ["127.0.0.1", "192.168.1.20", "::1", "fe80::1", "::ffff:10.0.0.1"] {
    expect addr.parse(local) is some(address) and is_served(address)
  }

  for public in ["8.8.8.8", "::ffff:8.8.8.8", "2a00::1"] {
    expect addr.parse(public) is some(address) and not is_served(address)
  }
}

test "a stranger isn't served through Teredo or a site's NAT64, and nor is a group's address" {
  stranger = each("2001:0:4136:e378:8000:63bf:f7f7:f7f7", "64:ff9b:1::8.8.8.8", "224.0.0.1")
  expect addr.parse(stranger) is some(address) and not is_served(address)
}

// The simulated network takes a reply back only to loopback, so the test counts what's sent.
fn tick_from(sender: Str) {
  fake_net.at(sender)
  :ok(socket) = Udp.connect("127.0.0.1", 8090) else panic("there's no socket to call from")
  expect Udp.write(socket, `{"op":"advance","ms":1}`) is :sent
  scenarios.wait(1s)
}

test "a 6to4 or NAT64 sender gets no reply and changes nothing, whatever it wraps" {
  scenarios.run(main, settings: ["--listen", "[::]:8090", "--manual-clock"], () => {
    udp_connect_to("app", 8090)
    for local in ["::1", "fe80::1", "fd00::1", "::ffff:192.168.1.20", "169.254.1.1"] {
      tick_from(local)
    }

    expect Udp.reply.calls.size == 5
    for far in ["2002:c0a8:101::1", "2002:7f00:1::1", "64:ff9b::10.0.0.1", "64:ff9b::127.0.0.1"] {
      tick_from(far)
    }

    expect Udp.reply.calls.size == 5 and ask(`{"op":"status"}`).time_ms == 5
  })
}

test "the server stops cleanly when it's told to" {
  with_room(() => {
    since = checkpoint()
    send_sigterm()
    expect since.exit_codes() == [0]
  })
}

test "lamps of different strengths make the same light from different levels" {
  with_room(() => {
    lamps = reports(`{"op":"set","color":{"xy":[0.38051,0.37679]},"brightness":50}`)
    for report in lamps {
      expect report.requested.xy == (0.3805, 0.3768) and report.requested.brightness == 50
      expect report.actual.xy == report.requested.xy and report.actual.brightness == 50
      expect 399.9 < report.actual.lumens <= 400
      expect not report.approximated and report.limited_by is none
    }

    expect lamps[0].drive != lamps[1].drive
  })
}

test "an unreachable color is reported as approximated, beside what's made instead" {
  with_room(() => {
    report = reports(`{"op":"set","color":{"xy":[0.0743,0.8338]},"brightness":100}`)[0]
    expect report.approximated
    expect report.requested.xy == (0.0743, 0.8338) and report.actual.xy == (0.17, 0.7)
    expect report.drive.green > 0 and report.drive.red == 0
  })
}

test "a new lamp makes a deep green at 5%" {
  with_room(() => {
    expect not set(`"color":{"xy":[0.171,0.674]},"brightness":5`).approximated
  })
}

test "a command changes only the lamps and the parts that it names" {
  with_room(() => {
    _ = ask(`{"op":"set","lamps":[1,2],"brightness":20}`)
    _ = ask(`{"op":"set","lamps":[2,3],"color":{"xy":[0.3,0.3]}}`)
    lamps = reports(`{"op":"status"}`)
    expect lamps.map(report => report.requested.brightness) == [20, 20, 0]
    expect lamps.map(report => report.requested.xy.0) == [0.4599, 0.3, 0.3]
  })
}

test "a refused command changes nothing" {
  with_room(() => {
    before = reports(`{"op":"status"}`)
    for bad in [
      `{"op":"set"}`,
      `{"op":"age","hours":-1}`,
      `{"op":"age","lamps":[1,4],"hours":1000}`,
      `{"op":"ambient","celsius":80.1}`,
      `{"op":"set","brightness":50,"fade_ms":-1}`,
      `{"op":"advance","ms":-1}`,
      `{"op":"set","lamps":[1,0],"brightness":50}`,
      `{"op":"set","brightness":100.01}`,
      `{"op":"set","brightness":-1}`,
      `{"op":"set","brightness":"NaN"}`,
      `{"op":"set","brightness":1e999}`,
      `{"op":"set","brightness":50,"color":{"xy":[1.1,0]}}`,
      `{"op":"set","color":{"kelvin":999}}`,
      `{"op":"set","color":{"rgb":{"red":0,"green":0,"blue":0}}}`,
      `{"op":"set","color":{"rgb":{"red":256,"green":0,"blue":0}}}`,
    ] {
      expect not ask(bad).ok
      expect reports(`{"op":"status"}`) == before
    }
  })
}

test "a color can be given in kelvins or as sRGB" {
  with_room(() => {
    white = reports(`{"op":"set","color":{"kelvin":4000},"brightness":50}`)[0]
    expect white.actual.xy is some((x, y)) and 0.38 < x < 0.381 and 0.376 < y < 0.3775
    red = reports(`{"op":"set","color":{"rgb":{"red":255,"green":0,"blue":0}}}`)[0]
    expect red.actual.xy == (0.64, 0.33)
  })
}

test "callers who act at once each get their own reply, and no command is lost" {
  with_room(() => {
    for index in 0..3 { udp_connect_to("app-{index}", 8090) }
    replies = simulate(only: [], () => tasks.map_index(3, index => {
      ask("\{\"id\":{index},\"op\":\"advance\",\"ms\":10}", "app-{index}")
    }))

    expect replies.filter_map(answer => answer.id) == [0, 1, 2]
    expect replies.filter_map(answer => answer.time_ms).sorted() == [10, 20, 30]
  })
}

test "an overheating lamp gives up brightness and not color, and recovers when it cools" {
  with_room(() => {
    _ = ask(`{"op":"ambient","celsius":60}`)
    _ = ask(`{"op":"set","color":{"kelvin":4000},"brightness":70}`)
    hot = advance(600_000)
    expect hot.limited_by == :heat and 80 < hot.celsius < 90
    expect hot.requested.brightness == 70 and hot.actual.brightness < 50
    expect hot.actual.xy == hot.requested.xy and not hot.approximated

    _ = ask(`{"op":"ambient","celsius":20}`)
    cooled = advance(600_000)
    expect cooled.limited_by is none and cooled.actual.brightness == 70
  })
}

test "lamps warm up while nobody is calling" {
  with_room([], () => {
    _ = ask(`{"op":"set","lamps":[1],"brightness":50}`)
    scenarios.wait(2m)
    lamps = reports(`{"op":"status"}`)
    expect lamps[0].celsius > 40 and lamps[1].celsius == 25
  })
}

test "an old lamp drives harder to make the same light, until it runs out" {
  with_room(() => {
    young = reports(`{"op":"set","color":{"xy":[0.25,0.15]},"brightness":60}`)[0]
    aged = reports(`{"op":"age","lamps":[1],"hours":200000}`)[0]
    expect aged.age_hours.blue == 200_000 and aged.drive.blue > young.drive.blue * 3 / 2
    expect aged.actual.xy == (0.25, 0.15) and aged.actual.brightness == 60

    full = reports(`{"op":"set","brightness":100}`)
    expect full[0].limited_by == :emitters and full[0].actual.brightness < 95
    expect full[0].actual.xy == (0.25, 0.15) and not full[0].approximated
    expect full[1].actual.brightness == 100
  })
}

test "a scene restores what its lamps were asked for, and leaves the others alone" {
  with_room(() => {
    _ = ask(`{"op":"set","lamps":[1],"color":{"xy":[0.05,0.3]},"brightness":30}`)
    _ = ask(`{"op":"set","lamps":[2],"brightness":60,"fade_ms":5000}`)
    expect ask(`{"op":"save_scene","name":"fredagskväll","lamps":[1,2]}`).ok
    _ = ask(`{"op":"recall_scene","name":"night"}`)
    lamps = reports(`{"op":"recall_scene","name":"fredagskväll"}`)
    expect lamps.map(report => report.actual.brightness) == [30, 60, 2]
    expect lamps[0].requested.xy == (0.05, 0.3) and lamps[0].approximated
  })
}

test "a deleted scene is gone" {
  with_room(() => {
    expect send(`{"op":"list_scenes"}`)
      == `{"ok":true,"scenes":["daylight","evening","night","reading"]}`
    expect send(`{"op":"delete_scene","name":"night"}`)
      == `{"ok":true,"scenes":["daylight","evening","reading"]}`
    expect ask(`{"op":"recall_scene","name":"night"}`).error?.code == :unknown_scene
    expect ask(`{"op":"delete_scene","name":"night"}`).error?.code == :unknown_scene
  })
}

test "a scene can't be saved from no lamps" {
  with_room(lamp_count: 6, () => {
    expect ask(`{"op":"save_scene","name":"night","lamps":[]}`).error?.code == :bad_request
    expect ask(`{"op":"save_scene","name":"empty","lamps":[]}`).error?.code == :bad_request
    expect send(`{"op":"list_scenes"}`)
      == `{"ok":true,"scenes":["daylight","evening","night","reading"]}`
    expect recall("night") == [SettingReport { xy: (0.5266, 0.4133), brightness: 2 }; 6]
  })
}

test "any other command for no lamps is ok, and reaches none" {
  with_room(lamp_count: 6, () => {
    before = reports(`{"op":"recall_scene","name":"night"}`)
    for datagram in [
      `{"op":"power","on":false,"lamps":[]}`,
      `{"op":"set","brightness":50,"lamps":[]}`,
      `{"op":"set_startup","lamps":[]}`,
      `{"op":"age","hours":5000,"lamps":[]}`,
    ] {
      expect reports(datagram).is_empty() and reports(`{"op":"status"}`) == before
    }
  })
}

test "a late copy of a command doesn't undo the one after it" {
  with_room(() => {
    _ = ask(`{"id":1,"op":"set","brightness":10}`)
    _ = ask(`{"id":2,"op":"set","brightness":20}`)
    expect reports(`{"id":1,"op":"set","brightness":10}`)[0].requested.brightness == 20
  })
}

test "only the same command, with an id and from the same caller, is a repeat" {
  with_room(() => {
    udp_connect_to("other", 8090)
    expect ask(`{"id":1,"op":"advance","ms":1}`).time_ms == 1
    expect ask(`{"id":1,"op":"advance","ms":1}`).time_ms == 1
    expect ask(`{"id":1,"op":"advance","ms":1}`, "other").time_ms == 2
    expect ask(`{"id":1,"op":"advance","ms":2}`).time_ms == 4
    expect ask(`{"op":"advance","ms":1}`).time_ms == 5
    expect ask(`{"op":"advance","ms":1}`).time_ms == 6
  })
}

test "a retry succeeds if the first try did, and is tried afresh if that was refused" {
  with_room(() => {
    for _ in 0..2 { expect ask(`{"id":1,"op":"delete_scene","name":"night"}`).ok }
    for _ in 0..2 {
      expect not ask(`{"id":2,"op":"recall_scene","name":"night"}`).ok
    }
  })
}

test "only the reply to a skipped command says that it's a repeat" {
  with_room(() => {
    delete = `{"id":1,"op":"delete_scene","name":"night"}`
    expect send(delete) == `{"id":1,"ok":true,"scenes":["daylight","evening","reading"]}`
    expect send(delete)
      == `{"id":1,"ok":true,"repeat":true,"scenes":["daylight","evening","reading"]}`

    unknown = `{"id":4,"op":"recall_scene","name":"night"}`
    for datagram in [
      `{"id":2,"op":"status"}`,
      `{"id":3,"op":"list_scenes"}`,
      `{"op":"set","brightness":10}`,
      unknown,
    ] {
      for _ in 0..2 {
        answer = send(datagram)
        expect answer.contains(if datagram == unknown { "unknown_scene" } else { `"ok":true` })
        expect not answer.contains("repeat")
      }
    }
  })
}

// Few values, so that commands often meet. The room has no lamp 4, and starts with no "party".
type LampNumber = Int where 1 <= it <= 4
type Few = Int where 0 <= it <= 2
type Name = night | party
type Caller = app | other

type Order =
  | dim(LampNumber, Few)
  | save(Name, LampNumber)
  | recall(Name)
  | delete(Name)
  | advance
  | reset

data Call { caller: Caller, id: Few?, order: Order }

// `resend` counts back from the latest call. A repeat is remembered over one pause, but not two.
type Action = call(Call) | resend(Few) | pause
type Actions = List<Action> where it.size <= 24

fn Call.datagram(self) -> Text {
  fields = match @order {
    :dim(lamp, tens) => "\"op\":\"set\",\"lamps\":[1,{lamp}],\"brightness\":{tens * 10}"
    :save(name, lamp) => "\"op\":\"save_scene\",\"name\":\"{name.name}\",\"lamps\":[{lamp}]"
    :recall(name) => "\"op\":\"recall_scene\",\"name\":\"{name.name}\""
    :delete(name) => "\"op\":\"delete_scene\",\"name\":\"{name.name}\""
    :advance => `"op":"advance","ms":1`
    :reset => `"op":"reset"`
  }

  if @id is some(id) { "\{\"id\":{id},{fields}}" } else { "\{{fields}}" }
}

// A scene lists lamp numbers with their percentages.
data Model { percents: [Int; 3], scenes: Map<Name, List<(Int, Int)>>, time_ms: Int }

fn Model.new() -> Model {
  var model = Model { percents: [0; 3], scenes: Map(), time_ms: 0 }
  model.scenes[:night] = [(1, 2), (2, 2), (3, 2)]
  model
}

// Returns false if the order is refused.
fn Model.obey(edit self, order: Order) -> Bool {
  match order {
    :dim(4, _) | :save(_, 4) => return false
    :dim(lamp, tens) => for number in [1, lamp] { @percents[number - 1] = tens * 10 }
    :save(name, lamp) => @scenes[name] = [(lamp, @percents[lamp - 1])]
    :recall(name) => {
      scene = @scenes.get(name) else return false
      for (number, percent) in scene { @percents[number - 1] = percent }
    }
    :delete(name) => return @scenes.swap_remove(name) is not none
    :advance => @time_ms += 1
    :reset => self = Model.new()
  }

  true
}

fn expect_as_modeled(actions: [Action]) {
  with_room(() => {
    udp_connect_to("other", 8090)
    var model = Model.new()
    var calls = List<Call>(), done_at = Map<Call, Int>(), seconds = 0
    for action in actions {
      call = match action {
        :call(fresh) => fresh
        :resend(back) => calls.get(calls.size - 1 - back) else continue
        :pause => {
          scenarios.wait(20s)
          seconds += 20
          continue
        }
      }

      calls.push(call)
      is_repeat = done_at.get(call) is some(then) and seconds - then < 30
      is_obeyed = not is_repeat and model.obey(call.order)
      if is_obeyed and call.id is not none { done_at[call] = seconds }
      answer = ask(call.datagram(), call.caller.name)
      expect answer.ok == (is_repeat or is_obeyed)
      expect answer.repeat == if is_repeat { true } else { none }

      status = ask(`{"op":"status"}`)
      expect status.time_ms == model.time_ms
      expect online_reports(status).map(report => report.requested.brightness.units / 100)
        == model.percents
    }
  })
}

test "refusals and repeats go as in a plain model" (actions: Actions) { expect_as_modeled(actions) }

test "a repeat is forgotten 30 real seconds after it was carried out, however often it's resent" {
  tick = Call { caller: :app, id: 1, order: :advance }
  expect_as_modeled([:call(tick), :pause, :resend(0), :pause, :resend(0), :resend(0)])
}

test "an idle server forgets at 30 seconds, without waiting for a call" {
  with_room(() => {
    first = `{"id":1,"op":"advance","ms":1}`
    second = `{"id":2,"op":"advance","ms":1}`
    expect ask(first).time_ms == 1
    scenarios.wait(29_950ms)
    expect ask(first).repeat == true
    scenarios.wait(100ms)
    expect ask(first).time_ms == 2 and ask(second).time_ms == 3

    scenarios.wait(30_050ms)
    scenarios.main_host().pause(1m)
    expect json.decode<Reply>(write_bytes("app", second, 2m).bytes()).time_ms == 4
  })
}

test "a datagram that's too long gets no reply, even while commands wait to be forgotten" {
  with_room(() => {
    datagram = `{"id":1,"op":"advance","ms":1}`
    expect ask(datagram).time_ms == 1
    scenarios.main_host().pause(1m)
    for _ in 0..3 { expect send(`{"op":"reset"}`.pad_end(4097)) == "" }
    waited = json.decode<Reply>(write_bytes("app", datagram, 2m).bytes())
    expect waited.repeat == true and waited.time_ms == 1
  })
}

test "a copy that comes while the server is frozen is a repeat, however long that lasts" {
  with_room(() => {
    datagram = `{"id":1,"op":"advance","ms":1}`
    expect ask(datagram).time_ms == 1
    scenarios.wait(25s)
    scenarios.main_host().pause(1m)
    waited = json.decode<Reply>(write_bytes("app", datagram, 2m).bytes())
    expect waited.repeat == true and waited.time_ms == 1
    expect ask(datagram).time_ms == 2
  })
}

// Work takes no time in a scene, so this makes each request take a while.
const work_time = 8050ms

type SlowUdp {}

SlowUdp is Udp {
  forward listen, connect, connect_public, write, write_all, send, send_public
  forward receive, receive_now, reply_all, close

  fn reply(self, socket: net.Socket, to: net.Peer, bytes: [u8]) -> Udp.reply {
    _ = tasks.sleep(work_time)
    Udp.reply(socket, to, bytes)
  }
}

fn slow_main() -> u8 {
  with Udp = SlowUdp {} { main() }
}

// Gaps come in steps of four seconds, so no arrival ties with the end of a request or of a memory.
type Gap = Int where 0 <= it <= 9
data Arrival { id: Few, gap: Gap }
type Arrivals = List<Arrival> where it.size <= 16

// Returns the replies, in the order that they came.
fn play_arrivals(arrivals: [Arrival]) -> List<Reply> {
  :ok(socket) = Udp.connect("127.0.0.1", 8090) else panic("there's no socket to call from")
  for arrival in arrivals {
    _ = tasks.sleep(4s * arrival.gap)
    expect Udp.write(socket, "\{\"id\":{arrival.id},\"op\":\"advance\",\"ms\":1}") is :sent
  }

  arrivals.map(_ => {
    var bytes = List<u8>()
    expect Udp.receive(socket, edit bytes, 65_507) is :ok(_, _)
    json.decode<Reply>(bytes)
  })
}

fn expect_queue_as_modeled(arrivals: [Arrival]) {
  scenarios.run(slow_main, settings: ["--listen", "127.0.0.1:8090", "--manual-clock"], () => {
    replies = play_arrivals(arrivals)
    var arrived_at = 0s, free_at = 0s, done_at = Map<Int, Duration>(), done_count = 0
    for index, arrival in arrivals {
      arrived_at += 4s * arrival.gap

      // Only a server that has caught up forgets.
      if free_at < arrived_at { done_at.retain((_, then) => arrived_at - then < 30s) }
      turn = max(arrived_at, free_at)
      free_at = turn + work_time
      is_repeat = done_at.has(arrival.id)
      if not is_repeat {
        done_at[arrival.id] = turn
        done_count += 1
      }

      expect replies[index].id == arrival.id and replies[index].time_ms == done_count
      expect (replies[index].repeat == true) == is_repeat
    }
  })
}

test "copies that wait for a slow server go as in a plain model" (arrivals: Arrivals) {
  expect_queue_as_modeled(arrivals)
}

test "a copy that came before its command's turn is a repeat, until the server has caught up" {
  ids: List<Few> = [0, 1, 0, 0, 0, 0, 0, 1]
  expect_queue_as_modeled(ids.map(id => Arrival { id, gap: 0 }) + [Arrival { id: 1, gap: 9 }; 2])
}

test "a refused command works when it's resent, once its scene is there" {
  expect_as_modeled([
    :call(Call { caller: :app, id: 1, order: :recall(:party) }),
    :call(Call { caller: :other, id: 1, order: :save(:party, 2) }),
    :call(Call { caller: :other, id: 2, order: :dim(2, 1) }),
    :resend(2),
  ])
}

test "a brightness and a temperature are rounded to the nearest hundredth" {
  with_room(() => {
    expect set(`"brightness":0.29`).requested.brightness == 0.29
    expect set(`"brightness":12.344`).requested.brightness == 12.34
    expect set(`"brightness":99.996`).requested.brightness == 100
    expect ask(`{"op":"ambient","celsius":-39.996}`).ambient_celsius == -40
  })
}

// Returns the reply from after ten minutes of full white.
fn overheat() -> Text {
  _ = set(`"color":{"kelvin":4000},"brightness":100`)
  send(`{"op":"advance","ms":600000}`)
}

test "a reset makes hot, old lamps new, in a new room's air" {
  with_room(lamp_count: 6, () => {
    at_start = send(`{"op":"status"}`)
    _ = overheat()
    expect status_of(1).celsius == 81.87 and status_of(1).limited_by == :heat
    expect ask(`{"op":"ambient","celsius":60}`).ok and ask(`{"op":"age","hours":50000}`).ok
    expect reset() == at_start

    lit = set(`"lamps":[1],"color":{"kelvin":4000},"brightness":50`)
    expect lit.actual.lumens == 399.991
    expect lit.drive == reply.ByEmitter {
      red: 14211,
      green: 14026,
      blue: 2829,
      warm_white: 14211,
      cool_white: 14211,
    }
  })
}

test "a reset brings back just the four first scenes" {
  with_room(lamp_count: 6, () => {
    expect ask(`{"op":"delete_scene","name":"night"}`).ok
    expect ask(`{"op":"save_scene","name":"evening"}`).ok
    expect ask(`{"op":"save_scene","name":"pair","lamps":[1,2]}`).ok
    _ = reset()
    expect send(`{"op":"list_scenes"}`)
      == `{"ok":true,"scenes":["daylight","evening","night","reading"]}`
    expect ask(`{"op":"recall_scene","name":"pair"}`).error?.code == :unknown_scene
    expect recall("evening") == [SettingReport { xy: (0.46, 0.411), brightness: 40 }; 6]
    expect recall("night") == [SettingReport { xy: (0.5266, 0.4133), brightness: 2 }; 6]
  })
}

test "a reset reaches offline lamps, and forgets startups and returns" {
  with_room(lamp_count: 6, () => {
    expect ask(`{"op":"set_startup","brightness":0}`).ok
    expect ask(`{"op":"power","on":false,"lamps":[1,2]}`).ok
    _ = restore(1)
    lamps = reports(`{"op":"reset"}`)
    expect lamps.size == 6
    for report in lamps {
      expect report.requested == SettingReport { xy: (0.4599, 0.4106), brightness: 0 }
      expect report.actual.xy is none
      expect report.startup == StartupReport { xy: (0.46, 0.411), brightness: 100, fade_ms: 0 }
    }

    expect ask(`{"op":"set_startup","lamps":[1],"brightness":30}`).ok
    expect cycle(1).requested == SettingReport { xy: (0.4599, 0.4106), brightness: 30 }
  })
}

test "a reset ends every fade, and the lamps then warm up as new ones do" {
  with_room(lamp_count: 6, () => {
    when_new = overheat()
    _ = reset()
    _ = set(`"color":{"kelvin":6500},"brightness":80,"fade_ms":10000`)
    expect advance(2550).reached().brightness == 20.40
    _ = reset()
    later = ask(`{"op":"advance","ms":10000}`)
    expect later.time_ms == 10_000
    expect online_reports(later).count(report => report.actual.xy is none and report.fade is none)
      == 6
    _ = reset()
    expect overheat() == when_new
  })
}

test "a reset has no fields of its own" {
  with_room(lamp_count: 6, () => {
    _ = recall("reading")
    expect ask(`{"op":"reset","lamps":[1]}`).error?.code == :bad_request
    expect ask(`{"op":"reset","fade_ms":100}`).error?.code == :bad_request
    expect reports(`{"op":"status"}`).count(report => report.actual.brightness == 70) == 6
  })
}

test "a reset keeps the number of lamps and their strengths" {
  with_room(["--manual-clock", "--seed", "7"], lamp_count: 100, () => {
    command = `{"op":"set","color":{"kelvin":4000},"brightness":50}`
    when_new = send(command)
    expect when_new.count(`"lamp":`) == 100
    _ = advance(60_000)
    _ = reset()
    expect send(command) == when_new
  })
}

test "a manual clock stays at 0 after a reset" {
  with_room(() => {
    _ = advance(1000)
    _ = reset()
    scenarios.wait(2s)
    expect ask(`{"op":"status"}`).time_ms == 0
  })
}

test "a real clock runs on from 0 after a reset" {
  with_room([], lamp_count: 6, () => {
    _ = advance(600_000)
    scenarios.wait(2500ms)
    expect ask(`{"op":"reset"}`).time_ms == 0
    scenarios.wait(1s)
    expect ask(`{"op":"status"}`).time_ms is some(1000..=1100)
  })
}

test "a late copy from before a reset isn't carried out after it, nor is one of the reset" {
  with_room(() => {
    udp_connect_to("other", 8090)
    earlier = `{"id":1,"op":"set","brightness":80}`
    expect ask(earlier).ok and ask(`{"id":2,"op":"reset"}`, "other").ok
    expect reports(earlier)[0].requested.brightness == 0

    expect ask(`{"id":3,"op":"set","brightness":30}`).ok
    expect online_reports(ask(`{"id":2,"op":"reset"}`, "other"))[0].requested.brightness == 30
  })
}

// Opens a new socket on the port that the last one had.
fn reopen_app() {
  scenarios.close("app")
  udp_listen_at("app", 5000)
  udp_connect_to("app", 8090)
}

test "a test that reuses a port and its ids is told that its commands were repeats" {
  with_room(lamp_count: 6, () => {
    datagrams = [
      `{"id":1,"op":"reset"}`,
      `{"id":2,"op":"set","color":{"kelvin":4000},"brightness":100}`,
      `{"id":3,"op":"advance","ms":600000}`,
    ]

    reopen_app()
    for datagram in datagrams { expect not send(datagram).contains("repeat") }

    reopen_app()
    for index, datagram in datagrams {
      answer = send(datagram)
      expect answer.starts_with("\{\"id\":{index + 1},\"ok\":true,\"repeat\":true,")
      expect answer.contains(`"time_ms":600000,`) and status_of(1).celsius == 81.87
    }

    answer = send(`{"id":4,"op":"reset"}`)
    expect answer.starts_with(`{"id":4,"ok":true,"time_ms":0,`) and status_of(1).celsius == 25
  })
}

test "a late copy of a refused command can act after a reset" {
  with_room(() => {
    refused = `{"id":2,"op":"recall_scene","name":"reading"}`
    expect ask(`{"op":"delete_scene","name":"reading"}`).ok and not ask(refused).ok
    _ = reset()
    expect reports(refused)[0].requested.brightness == 70
  })
}

test "a reset comes wholly before or after the commands that others send at the same time" {
  with_room(() => {
    _ = advance(1000)
    datagrams = [`{"op":"advance","ms":1}`, `{"op":"reset"}`, `{"op":"advance","ms":1}`]
    for index in 0..3 { udp_connect_to("app-{index}", 8090) }
    replies = simulate(only: [], () => tasks.map_index(3, index => {
      ask(datagrams[index], "app-{index}")
    }))

    expect replies[1].time_ms == 0
    times = replies.filter_map(answer => answer.time_ms).sorted()
    expect (times, ask(`{"op":"status"}`).time_ms) is ([0, 1, 2], some(2))
      | ([0, 1, 1001], some(1))
      | ([0, 1001, 1002], some(0))
  })
}

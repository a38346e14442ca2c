// Compares the server with a plain model, as two callers send and resend commands.
import server/scenarios { udp_connect_to }
import /src/helpers { online_reports }
import ../client { ask, recall, with_room }

with scenarios

// Few values, so that commands often meet. The room has no lamp 4, and starts with no "party".
type LampNumber = Int where 1 <= it <= 4
type Few = Int where 0 <= it <= 2
type Name = night | party
type Caller = app | other

type Order =
  | dim(LampNumber, Few)
  | save(Name, LampNumber)
  | recall(Name)
  | delete(Name)
  | advance
  | reset

data Call { caller: Caller, id: Few?, order: Order }

// `resend` counts back from the latest call. A repeat is remembered over one pause, but not two.
type Action = call(Call) | resend(Few) | pause
type Actions = List<Action> where it.size <= 24

fn Call.datagram(self) -> Text {
  fields = match @order {
    :dim(lamp, tens) => "\"op\":\"set\",\"lamps\":[1,{lamp}],\"brightness\":{tens * 10}"
    :save(name, lamp) => "\"op\":\"save_scene\",\"name\":\"{name.name}\",\"lamps\":[{lamp}]"
    :recall(name) => "\"op\":\"recall_scene\",\"name\":\"{name.name}\""
    :delete(name) => "\"op\":\"delete_scene\",\"name\":\"{name.name}\""
    :advance => `"op":"advance","ms":1`
    :reset => `"op":"reset"`
  }

  if @id is some(id) { "\{\"id\":{id},{fields}}" } else { "\{{fields}}" }
}

// A scene lists lamp numbers with their percentages.
data Model { percents: [Int; 3], scenes: Map<Name, List<(Int, Int)>>, time_ms: Int }

fn Model.new() -> Model {
  var model = Model { percents: [0; 3], scenes: Map(), time_ms: 0 }
  model.scenes[:night] = [(1, 2), (2, 2), (3, 2)]
  model
}

// Returns false if the order is refused.
fn Model.obey(edit self, order: Order) -> Bool {
  match order {
    :dim(4, _) | :save(_, 4) => return false
    :dim(lamp, tens) => for number in [1, lamp] { @percents[number - 1] = tens * 10 }
    :save(name, lamp) => @scenes[name] = [(lamp, @percents[lamp - 1])]
    :recall(name) => {
      scene = @scenes.get(name) else return false
      for (number, percent) in scene { @percents[number - 1] = percent }
    }
    :delete(name) => return @scenes.swap_remove(name) is not none
    :advance => @time_ms += 1
    :reset => self = Model.new()
  }

  true
}

fn expect_as_modeled(actions: [Action]) {
  with_room(() => {
    udp_connect_to("other", 8090)
    var model = Model.new()
    var calls = List<Call>(), done_at = Map<Call, Int>(), seconds = 0
    for action in actions {
      call = match action {
        :call(fresh) => fresh
        :resend(back) => calls.get(calls.size - 1 - back) else continue
        :pause => {
          scenarios.wait(20s)
          seconds += 20
          continue
        }
      }

      calls.push(call)
      is_repeat = done_at.get(call) is some(then) and seconds - then < 30
      is_obeyed = not is_repeat and model.obey(call.order)
      if is_obeyed and call.id is not none { done_at[call] = seconds }
      answer = ask(call.datagram(), call.caller.name)
      expect answer.ok == (is_repeat or is_obeyed)
      expect answer.repeat == if is_repeat { true } else { none }

      status = ask(`{"op":"status"}`)
      expect status.time_ms == model.time_ms
      expect online_reports(status).map(report => report.requested.brightness.units / 100)
        == model.percents
    }
  })
}

test "refusals and repeats go as in a plain model" (actions: Actions) { expect_as_modeled(actions) }

test "a repeat is forgotten 30 real seconds after it was carried out, however often it's resent" {
  tick = Call { caller: :app, id: 1, order: :advance }
  expect_as_modeled([:call(tick), :pause, :resend(0), :pause, :resend(0), :resend(0)])
}

test "a refused command works when it's resent, once its scene is there" {
  expect_as_modeled([
    :call(Call { caller: :app, id: 1, order: :recall(:party) }),
    :call(Call { caller: :other, id: 1, order: :save(:party, 2) }),
    :call(Call { caller: :other, id: 2, order: :dim(2, 1) }),
    :resend(2),
  ])
}

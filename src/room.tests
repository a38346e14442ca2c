import ./color { Color }
import ./drive
import ./emitter { Emitter }
import ./setting { Setting }
import ./startup { Startup }

type Gap = Int where 0 <= it <= 1500

test "time has the same effect however it's divided" (wanted: Color, gaps: [Gap]) {
  var polled = Room.new(2, 1)
  polled.instruct(none, :set(Change { color: wanted, brightness: 10_000 }, 2500))
  var left_alone = copy polled
  for gap in gaps { polled.advance(gap) }
  left_alone.advance(gaps.sum())
  expect polled.lamps == left_alone.lamps and polled.time_ms == left_alone.time_ms
}

test "every lamp's hardware ticks once in each 100 ms, in the room's air" (ms: Gap, air: Ambient) {
  var played = Room.new(3, 1)
  played.ambient = air
  played.recall_scene("daylight", 700)
  var expected = copy played.lamps
  for edit alone in expected {
    for now in 1..=ms {
      alone.advance_fade(1)
      if now % 100 == 0 { alone.tick(air) }
    }
  }

  played.advance(ms)
  expect played.lamps == expected
}

test "aging reaches just the chosen lamps, and leaves their fades alone" {
  var played = Room.new(3, 1)
  played.recall_scene("daylight", 700)
  before = copy played.lamps
  played.instruct([2], :set_age(1234))
  expect played.lamp(1) == before[0] and played.lamp(3) == before[2]
  expect played.lamp(2).fade == before[1].fade
  expect Emitter.all.all(each => played.lamp(2).age_hours(each) == 1234)
}

// Few times, so that fades overlap and returns fall on both sides of the five seconds.
table Span | ms: FadeMs {
  instant  | 0
  blink    | 1
  half     | 2500
  whole    | 5000
}

type Order = set(Change, Span) | set_startup(Change, Span) | cut | restore | cycle | wait(Span)

// One lamp's power, as README.md describes it under "Power cuts". `since_return_ms` is none until
// the first return.
data Model {
  is_offline: Bool = false,
  requested: Setting = setting.initial,
  startup: Startup = factory_model,
  since_return_ms: Int? = none,
}

const factory_model: Startup = Startup {
  change: Change { color: Color { x: 4600, y: 4110 }, brightness: 10_000 },
  fade_ms: 0,
}

fn Model.ask_for(edit self, change: Change) {
  if change.color is some(wanted) { @requested.color = wanted }
  if change.brightness is some(wanted) { @requested.brightness = wanted }
}

// Returns the length of the startup's fade, if the power has just returned.
fn Model.obey(edit self, order: Order) -> FadeMs? {
  match order {
    :set(change, _) => if not @is_offline { @ask_for(change) }
    :set_startup(change, span) => if not @is_offline {
      @startup = Startup { change, fade_ms: span.ms }
    }
    :cut => @is_offline = true
    :restore => if @is_offline { return @come_back() }
    :cycle => return @come_back()
    :wait(span) => @since_return_ms = @since_return_ms.map(ms => ms + span.ms)
  }

  none
}

fn Model.come_back(edit self) -> FadeMs {
  used = if @since_return_ms is some(0..=5000) { factory_model } else { @startup }
  @is_offline = false
  @since_return_ms = 0
  @ask_for(used.change)
  used.fade_ms
}

fn Room.obey(edit self, order: Order) {
  match order {
    :set(change, span) => @instruct(none, :set(change, span.ms))
    :set_startup(change, span) =>
      @instruct(none, :set_startup(Startup { change, fade_ms: span.ms }))
    :cut => @instruct([1], :switch_power(false))
    :restore => @instruct([1], :switch_power(true))
    :cycle => for on in [false, true] { @instruct([1], :switch_power(on)) }
    :wait(span) => @advance(span.ms)
  }
}

test "cuts and returns go as in a plain model, and leave the other lamp alone" (orders: [Order]) {
  var played = Room.new(2, 1), never_cut = Room.new(2, 1), model = Model {}
  for order in orders {
    played.obey(order)
    if order is not :cut | :restore | :cycle { never_cut.obey(order) }
    expect played.lamp(2) == never_cut.lamp(2)

    real = played.lamp(1)
    if model.obey(order) is some(fade_ms) {
      var from_dark = fade.Fade.at_rest(setting.initial)
      from_dark.redirect(model.requested.as_change(), fade_ms)
      expect real.fade == from_dark
    }

    expect real.has_power != model.is_offline
    expect real.requested() == model.requested and real.startup == model.startup
    if model.is_offline {
      expect real.light().drive == drive.dark and real.fade.remaining_ms() == 0
    }
  }
}

// What callers may send. Each request is one JSON object in one datagram.
//
// An optional field may be left out, but a null is more likely a value that the app has lost. So
// every record that has one needs `null_is_none = false`, just below it. The option doesn't reach
// inner records, and one check of the whole datagram would change which fault a refusal names.
// request.tests tries a null in every field of every command, so it fails if a new one lacks this.
import format
import json { Json }
import ./color { Color, Kelvin, Rgb }
import ./fade { FadeMs }
import ./heat { Ambient }
import ./scenes { SceneName }
import ./setting { Brightness, Change }
import ./startup { Startup }
import ./wear { Hours }

pub const max_size = 4096

pub data Request { id: Int?, command: format.Flat<Command> }
  where not command.value.sets_nothing(), "needs a color or a brightness"

pub Request is Json { null_is_none = false }

pub type Command =
  | status(Selection)
  | set(LightFields)
  | list_scenes
  | save_scene(SaveScene)
  | recall_scene(RecallScene)
  | delete_scene(DeleteScene)
  | advance(Advance)
  | ambient(SetAmbient)
  | age(SetAge)
  | power(SwitchPower)
  | set_startup(LightFields)
  | reset

pub Command is Json { tag = :member("op") }

// A `set_startup` has the same fields, but may leave out both.
fn Command.sets_nothing(self) -> Bool {
  self is :set(light) and light.color is none and light.brightness is none
}

pub fn Command.is_query(self) -> Bool { self is :status(_) | :list_scenes }

// The `lamps` of a command whose reply reports on just those.
pub spec fn Command.reported_lamps(self) -> List<Int>? {
  match self {
    :status(selection) => selection.lamps
    :set(light) => light.lamps
    :age(age) => age.lamps
    :power(power) => power.lamps
    :set_startup(given) => given.lamps
    else => none
  }
}

pub data Selection { lamps: List<Int>? }
pub Selection is Json { null_is_none = false }

// What a `set` asks for now, or a `set_startup` for when the power returns.
pub data LightFields {
  lamps: List<Int>?,
  color: ColorChoice?,
  brightness: Percent?,
  fade_ms: FadeMs = 0,
}

pub LightFields is Json { null_is_none = false }

pub data SaveScene { name: SceneName, lamps: List<Int>? }
  where lamps is not some([]), "needs at least one lamp"

pub SaveScene is Json { null_is_none = false }

pub data SetAge { lamps: List<Int>?, hours: Hours }
pub SetAge is Json { null_is_none = false }

pub data SwitchPower { lamps: List<Int>?, on: Bool }
pub SwitchPower is Json { null_is_none = false }

pub data RecallScene { name: SceneName, fade_ms: FadeMs = 0 }
pub data DeleteScene { name: SceneName }
pub data SetAmbient { celsius: Celsius }
pub data Advance { ms: AdvanceMs }

// Other callers wait while the time is simulated, so one request can skip ten minutes at most.
pub type AdvanceMs = Int where 0 <= it <= 600_000
pub type Celsius = F64 where -40.0 <= it <= 80.0, "must be -40 to 80"
pub type Percent = F64 where 0.0 <= it <= 100.0, "must be 0 to 100"
pub type UnitNumber = F64 where 0.0 <= it <= 1.0, "must be 0 to 1"
pub type ColorChoice = xy(UnitNumber, UnitNumber) | kelvin(Kelvin) | rgb(Rgb)

pub fn LightFields.change(self) -> Change {
  Change {
    color: @color.map(choice => choice.to_color()),
    brightness: @brightness.map(percent => Brightness(to_hundredths(percent))),
  }
}

pub fn LightFields.startup(self) -> Startup { Startup { change: @change(), fade_ms: @fade_ms } }

pub fn SetAmbient.ambient(self) -> Ambient { to_hundredths(@celsius) }

fn ColorChoice.to_color(self) -> Color {
  match self {
    :xy(x, y) => color.from_xy(x, y)
    :kelvin(kelvin) => color.from_kelvin(kelvin)
    :rgb(rgb) => color.from_rgb(rgb)
  }
}

fn to_hundredths(number: F64) -> Int {
  (number * 100.0).round().to_int() else panic("its range was checked as it was read")
}

pub type Parsed =
  | valid(id: Int?, command: Command)
  | invalid(id: Int?, reason: Text)
  | not_a_request

pub fn parse(datagram: [u8]) -> Parsed {
  document = json.parse_object(datagram) else return :not_a_request
  if document.member("op") is :missing { return :not_a_request }
  request = json.decode_strict<Request>(datagram) catch e {
    return :invalid(document.at("id").as_int(), e.public_message())
  }

  :valid(request.id, request.command.value)
}

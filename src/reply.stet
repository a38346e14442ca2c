// What callers are told. Each reply is one JSON object in one datagram.
import json { Json }
import ./color { Color }
import ./dimmer { Limit }
import ./emitter { Emitter }
import ./fade { Fade }
import ./lamp { Lamp, Light }
import ./room { LampOffline, Room, UnknownLamp }
import ./scenes { SceneRefusal, max_scenes }
import ./setting { Setting }
import ./startup { Startup }

pub type Hundredths = Decimal(2)
pub type Thousandths = Decimal(3)
pub type TenThousandths = Decimal(4)
pub type Xy = (TenThousandths, TenThousandths)

pub data Reply {
  id: Int? = none,
  ok: Bool = true,
  repeat: Bool? = none,
  error: Problem? = none,
  time_ms: Int? = none,
  ambient_celsius: Hundredths? = none,
  lamps: List<LampReport>? = none,
  scenes: List<Text>? = none,
}

pub Reply is Json

pub proof fn reads_back_as_written(answer: Reply) {
  claim json.try_decode<Reply>(json.encode(answer)) == answer
}

pub type ProblemCode =
  | bad_request
  | busy
  | unknown_lamp
  | lamp_offline
  | unknown_scene
  | too_many_scenes

pub data Problem { code: ProblemCode, message: Text }

// Only a lamp without power has `offline`, and it has no other optional field. These aren't two
// cases of a variant, since JSON would need a tag to tell them apart.
pub data LampReport {
  lamp: Int,
  offline: Bool? = none,
  requested: SettingReport? = none,
  fade: FadeReport? = none,
  actual: LightReport? = none,
  approximated: Bool? = none,
  limited_by: Limit? = none,
  drive: ByEmitter? = none,
  watts: Thousandths? = none,
  celsius: Hundredths,
  age_hours: ByEmitter,
  startup: StartupReport? = none,
}

pub data FadeReport { reached: SettingReport, remaining_ms: Int }
pub data LightReport { xy: Xy?, brightness: Hundredths, lumens: Thousandths }
pub data ByEmitter { red: Int, green: Int, blue: Int, warm_white: Int, cool_white: Int }
pub data SettingReport { xy: Xy, brightness: Hundredths }
pub data StartupReport { xy: Xy?, brightness: Hundredths?, fade_ms: Int }

pub fn lamps(room: Room, numbers: [Int]) -> Reply {
  claim result.ok and result.tells_of(room)
  claim result.lamps is some(reports) and reports.map(report => report.lamp) == numbers

  Reply {
    time_ms: room.time_ms,
    ambient_celsius: Hundredths.units(room.ambient),
    lamps: numbers.map(number => lamp_report(number, room.lamp(number))),
  }
}

pub fn problem(code: ProblemCode, message: Str) -> Reply {
  Reply { ok: false, error: Problem { code, message } }
}

pub fn busy() -> Reply {
  problem(:busy, "too many commands with ids have come lately, so send this one again later")
}

pub fn unknown_lamp(unknown: UnknownLamp) -> Reply {
  problem(:unknown_lamp, "there's no lamp {unknown.number}")
}

pub fn lamp_offline(offline: LampOffline) -> Reply {
  problem(:lamp_offline, "lamp {offline.number} is offline")
}

pub fn scene_refused(refusal: SceneRefusal) -> Reply {
  match refusal {
    :unknown_scene => problem(:unknown_scene, "no scene has that name")
    :too_many_scenes => problem(:too_many_scenes, "the room already has {max_scenes} scenes")
  }
}

fn lamp_report(number: Int, lamp: Lamp) -> LampReport {
  claim never panics
  claim result.lamp == number and result.tells_of(lamp)

  celsius = Hundredths.units(lamp.temperature())
  age_hours = by_emitter(each => lamp.age_hours(each))
  if not lamp.has_power {
    return LampReport { lamp: number, offline: true, celsius, age_hours }
  }

  light = lamp.light()
  LampReport {
    lamp: number,
    requested: setting_report(lamp.requested()),
    fade: fade_report(lamp.fade),
    actual: light_report(light),
    approximated: light.is_approximated,
    limited_by: light.limit,
    drive: by_emitter(each => light.drive.level(each)),
    watts: Thousandths.units(light.drive.milliwatts()),
    celsius,
    age_hours,
    startup: startup_report(lamp.startup),
  }
}

fn fade_report(fade: Fade) -> FadeReport? {
  if fade.remaining_ms() == 0 { return none }
  FadeReport { reached: setting_report(fade.current()), remaining_ms: fade.remaining_ms() }
}

fn light_report(light: Light) -> LightReport {
  LightReport {
    xy: light.color.map(made => xy(made)),
    brightness: Hundredths.units(light.brightness),
    lumens: Thousandths.units(light.millilumens),
  }
}

fn by_emitter(value: fn(Emitter) -> Int) -> ByEmitter {
  ByEmitter {
    red: value(:red),
    green: value(:green),
    blue: value(:blue),
    warm_white: value(:warm_white),
    cool_white: value(:cool_white),
  }
}

fn setting_report(setting: Setting) -> SettingReport {
  SettingReport { xy: xy(setting.color), brightness: Hundredths.units(setting.brightness) }
}

fn startup_report(stored: Startup) -> StartupReport {
  StartupReport {
    xy: stored.change.color.map(wanted => xy(wanted)),
    brightness: stored.change.brightness.map(wanted => Hundredths.units(wanted)),
    fade_ms: stored.fade_ms,
  }
}

fn xy(color: Color) -> Xy {
  (TenThousandths.units(color.x), TenThousandths.units(color.y))
}

// Whether the reply has the room's time and air, and each report is true of the lamp that it names.
pub spec fn Reply.tells_of(self, room: Room) -> Bool {
  reports = @lamps else return false
  @time_ms == room.time_ms and @ambient_celsius?.units == room.ambient and every report in reports {
    room.has_lamp(report.lamp) and report.tells_of(room.lamp(report.lamp))
  }
}

// These read a report field by field, and share no helper with the code that writes one.
pub spec fn LampReport.tells_of(self, lamp: Lamp) -> Bool {
  opaque

  @celsius.units == lamp.temperature()
    and Emitter.all.all(each => @age_hours.at(each) == lamp.age_hours(each))
    and if lamp.has_power { @tells_of_online(lamp) } else { @is_just_offline() }
}

spec fn LampReport.is_just_offline(self) -> Bool {
  self == LampReport { lamp: @lamp, offline: true, celsius: @celsius, age_hours: @age_hours }
}

spec fn LampReport.tells_of_online(self, lamp: Lamp) -> Bool {
  light = lamp.light()
  @offline is none
    and (@requested is some(requested) and requested.tells_of(lamp.requested()))
    and tells_of_fade(@fade, lamp.fade)
    and (@actual is some(actual) and actual.tells_of(light))
    and @approximated == light.is_approximated
    and @limited_by == light.limit
    and @drive is some(levels)
    and Emitter.all.all(each => levels.at(each) == light.drive.level(each))
    and @watts?.units == light.drive.milliwatts()
    and (@startup is some(told) and told.tells_of(lamp.startup))
}

spec fn tells_of_fade(report: FadeReport?, fade: Fade) -> Bool {
  told = report else return fade.remaining_ms() == 0
  told.remaining_ms > 0
    and told.remaining_ms == fade.remaining_ms()
    and told.reached.tells_of(fade.current())
}

spec fn LightReport.tells_of(self, light: Light) -> Bool {
  tells_of_color(@xy, light.color)
    and @brightness.units == light.brightness
    and @lumens.units == light.millilumens
}

spec fn SettingReport.tells_of(self, setting: Setting) -> Bool {
  tells_of_color(@xy, setting.color) and @brightness.units == setting.brightness
}

spec fn StartupReport.tells_of(self, stored: Startup) -> Bool {
  tells_of_color(@xy, stored.change.color)
    and @brightness?.units == stored.change.brightness
    and @fade_ms == stored.fade_ms
}

spec fn tells_of_color(told: Xy?, color: Color?) -> Bool {
  (x, y) = told else return color is none
  color is some(real) and x.units == real.x and y.units == real.y
}

spec fn ByEmitter.at(self, of: Emitter) -> Int {
  match of {
    :red => @red
    :green => @green
    :blue => @blue
    :warm_white => @warm_white
    :cool_white => @cool_white
  }
}

// What callers are told. Each reply is one JSON object in one datagram.
import json { Json }
import ./color { Color }
import ./lamp { Lamp }
import ./room { Refusal, Room }
import ./setting { Setting }

type Hundredths = Decimal(2)
type TenThousandths = Decimal(4)
type Xy = (TenThousandths, TenThousandths)

pub data Reply {
  id: Int? = none,
  ok: Bool = true,
  error: Problem? = none,
  lamps: List<LampReport>? = none,
}

pub Reply is Json

pub type ProblemCode = bad_request | unknown_lamp
pub data Problem { code: ProblemCode, message: Text }

pub data LampReport { lamp: Int, requested: SettingReport }
pub data SettingReport { xy: Xy, brightness: Hundredths }

pub fn lamps(room: Room, numbers: [Int]) -> Reply {
  Reply { lamps: numbers.map(number => lamp_report(number, room.lamp(number))) }
}

pub fn problem(code: ProblemCode, message: Str) -> Reply {
  Reply { ok: false, error: Problem { code, message } }
}

pub fn refused(refusal: Refusal) -> Reply {
  match refusal {
    :unknown_lamp(number) => problem(:unknown_lamp, "there's no lamp {number}")
  }
}

fn lamp_report(number: Int, lamp: Lamp) -> LampReport {
  LampReport { lamp: number, requested: setting_report(lamp.requested()) }
}

fn setting_report(setting: Setting) -> SettingReport {
  SettingReport { xy: xy(setting.color), brightness: Hundredths.units(setting.brightness) }
}

fn xy(color: Color) -> Xy {
  (TenThousandths.units(color.x), TenThousandths.units(color.y))
}

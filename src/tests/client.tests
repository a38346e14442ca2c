// Runs the real main on a simulated network and clock, and calls it as an app would.
import json
import server/scenarios { udp_connect_to, write_bytes }
import ../helpers { OnlineReport, online_reports }
import ../main
import ../reply { FadeReport, Hundredths, LampReport, Reply, SettingReport, Xy }

// The scenario calls the server from a socket named "app".
pub fn with_room(flags: List<Text> = ["--manual-clock"], lamp_count: Int = 3, scenario: fn()) {
  var settings: List<Text> = ["--listen", "127.0.0.1:8090", "--lamps", "{lamp_count}"]
  settings.extend(flags)
  scenarios.run(main.main, settings: settings.map(word => word[..]), () => {
    udp_connect_to("app", 8090)
    scenario()
  })
}

// Returns the reply, which is empty if there's none.
pub fn send(datagram: [u8], caller: Str = "app") -> Text {
  write_bytes(caller, datagram, 1s).bytes().utf8_lossy()
}

pub fn ask(datagram: Str, caller: Str = "app") -> Reply {
  json.try_decode<Reply>(send(datagram, caller)) else panic("a request gets a reply")
}

pub fn reports(datagram: Str) -> List<OnlineReport> { online_reports(ask(datagram)) }

// Unlike `reports`, this allows for offline lamps.
pub fn any_reports(datagram: Str) -> List<LampReport> {
  ask(datagram).lamps else panic("the reply reports on lamps")
}

pub fn status_of(number: Int) -> OnlineReport {
  reports("\{\"op\":\"status\",\"lamps\":[{number}]}")[0]
}

// Returns the first lamp's report. `fields` are the command's, apart from its `op`.
pub fn set(fields: Str) -> OnlineReport { reports("\{\"op\":\"set\",{fields}}")[0] }

// Returns the first lamp's report.
pub fn advance(ms: Int) -> OnlineReport { reports("\{\"op\":\"advance\",\"ms\":{ms}}")[0] }

// Returns what each lamp is then asked for.
pub fn recall(name: Str) -> List<SettingReport> {
  reports("\{\"op\":\"recall_scene\",\"name\":\"{name}\"}").map(report => report.requested)
}

pub fn power(number: Int, on: Bool) -> Text {
  "\{\"op\":\"power\",\"on\":{on},\"lamps\":[{number}]}"
}

// These return the lamp's report.
pub fn cut(number: Int) -> LampReport { any_reports(power(number, false))[0] }
pub fn restore(number: Int) -> OnlineReport { reports(power(number, true))[0] }

pub fn cycle(number: Int) -> OnlineReport {
  _ = cut(number)
  restore(number)
}

pub fn reset() -> Text { send(`{"op":"reset"}`) }

pub fn fade_at(xy: Xy, brightness: Hundredths, remaining_ms: Int) -> FadeReport {
  FadeReport { reached: SettingReport { xy, brightness }, remaining_ms }
}

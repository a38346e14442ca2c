test "a reply about the most lamps fits in a datagram, with every field at its widest" {
  point: Xy = (0.4444, 0.4444)
  full = SettingReport { xy: point, brightness: 100 }
  widest = LampReport {
    lamp: room.max_lamps,
    requested: full,
    fade: FadeReport { reached: full, remaining_ms: 86_400_000 },
    actual: LightReport { xy: point, brightness: 100, lumens: 800 },
    approximated: false,
    limited_by: :emitters,
    drive: by_emitter(_ => 65_535),
    watts: 20,
    celsius: -40,
    age_hours: by_emitter(_ => 30_000_000),
    startup: StartupReport { xy: point, brightness: 100, fade_ms: 86_400_000 },
  }

  answer = Reply {
    id: Int.min_value(),
    repeat: true,
    time_ms: Int.max_value(),
    ambient_celsius: -40,
    lamps: List.filled(room.max_lamps, widest),
  }

  expect json.encode(answer).size <= 65_507
}

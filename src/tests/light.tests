// The light that lamps give as they warm up and age, as an app sees it.
import server/scenarios
import ./client { advance, ask, reports, set, with_room }

with scenarios

test "a new room's lamps are off" {
  with_room(() => {
    lamps = reports(`{"op":"status"}`)
    expect lamps.map(report => report.lamp) == [1, 2, 3]
    expect lamps.all(report => report.requested.brightness == 0)
  })
}

test "lamps of different strengths make the same light from different levels" {
  with_room(() => {
    lamps = reports(`{"op":"set","color":{"xy":[0.38051,0.37679]},"brightness":50}`)
    for report in lamps {
      expect report.requested.xy == (0.3805, 0.3768) and report.requested.brightness == 50
      expect report.actual.xy == report.requested.xy and report.actual.brightness == 50
      expect 399.9 < report.actual.lumens <= 400
      expect not report.approximated and report.limited_by is none
    }

    expect lamps[0].drive != lamps[1].drive
  })
}

test "an unreachable color is reported as approximated, beside what's made instead" {
  with_room(() => {
    report = reports(`{"op":"set","color":{"xy":[0.0743,0.8338]},"brightness":100}`)[0]
    expect report.approximated
    expect report.requested.xy == (0.0743, 0.8338) and report.actual.xy == (0.17, 0.7)
    expect report.drive.green > 0 and report.drive.red == 0
  })
}

test "a new lamp makes a deep green at 5%" {
  with_room(() => {
    expect not set(`"color":{"xy":[0.171,0.674]},"brightness":5`).approximated
  })
}

test "an overheating lamp gives up brightness and not color, and recovers when it cools" {
  with_room(() => {
    _ = ask(`{"op":"ambient","celsius":60}`)
    _ = ask(`{"op":"set","color":{"kelvin":4000},"brightness":70}`)
    hot = advance(600_000)
    expect hot.limited_by == :heat and 80 < hot.celsius < 90
    expect hot.requested.brightness == 70 and hot.actual.brightness < 50
    expect hot.actual.xy == hot.requested.xy and not hot.approximated

    _ = ask(`{"op":"ambient","celsius":20}`)
    cooled = advance(600_000)
    expect cooled.limited_by is none and cooled.actual.brightness == 70
  })
}

test "the example in README.md gets the answers that it shows" {
  with_room(lamp_count: 6, () => {
    _ = set(`"lamps":[1],"color":{"kelvin":4000},"brightness":100,"fade_ms":2000`)
    seen = [advance(1000), advance(1000), advance(600_000)]
    expect seen.all(report => report.actual.xy == (0.3804, 0.3766))
    expect seen.map(report => report.actual.brightness) == [50, 100, 90.07]
    expect seen.map(report => report.celsius) == [25.12, 25.47, 81.87]
    expect seen.map(report => report.limited_by) == [none, none, :heat]
  })
}

test "lamps warm up while nobody is calling" {
  with_room([], () => {
    _ = ask(`{"op":"set","lamps":[1],"brightness":50}`)
    scenarios.wait(2m)
    lamps = reports(`{"op":"status"}`)
    expect lamps[0].celsius > 40 and lamps[1].celsius == 25
  })
}

test "an old lamp drives harder to make the same light, until it runs out" {
  with_room(() => {
    young = reports(`{"op":"set","color":{"xy":[0.25,0.15]},"brightness":60}`)[0]
    aged = reports(`{"op":"age","lamps":[1],"hours":200000}`)[0]
    expect aged.age_hours.blue == 200_000 and aged.drive.blue > young.drive.blue * 3 / 2
    expect aged.actual.xy == (0.25, 0.15) and aged.actual.brightness == 60

    full = reports(`{"op":"set","brightness":100}`)
    expect full[0].limited_by == :emitters and full[0].actual.brightness < 95
    expect full[0].actual.xy == (0.25, 0.15) and not full[0].approximated
    expect full[1].actual.brightness == 100
  })
}

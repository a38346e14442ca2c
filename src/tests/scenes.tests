// Saving, recalling and deleting scenes, as an app sees it.
import server/scenarios
import ../reply { Reply, SettingReport }
import ./client { ask, recall, reports, send, with_room }

with scenarios

test "a scene restores what its lamps were asked for, and leaves the others alone" {
  with_room(() => {
    _ = ask(`{"op":"set","lamps":[1],"color":{"xy":[0.05,0.3]},"brightness":30}`)
    _ = ask(`{"op":"set","lamps":[2],"brightness":60,"fade_ms":5000}`)
    expect ask(`{"op":"save_scene","name":"fredagskväll","lamps":[1,2]}`).ok
    _ = ask(`{"op":"recall_scene","name":"night"}`)
    lamps = reports(`{"op":"recall_scene","name":"fredagskväll"}`)
    expect lamps.map(report => report.actual.brightness) == [30, 60, 2]
    expect lamps[0].requested.xy == (0.05, 0.3) and lamps[0].approximated
  })
}

test "a deleted scene is gone" {
  with_room(() => {
    expect send(`{"op":"list_scenes"}`)
      == `{"ok":true,"scenes":["daylight","evening","night","reading"]}`
    expect send(`{"op":"delete_scene","name":"night"}`)
      == `{"ok":true,"scenes":["daylight","evening","reading"]}`
    expect ask(`{"op":"recall_scene","name":"night"}`).error?.code == :unknown_scene
    expect ask(`{"op":"delete_scene","name":"night"}`).error?.code == :unknown_scene
  })
}

fn save(name: Str) -> Reply { ask("\{\"op\":\"save_scene\",\"name\":\"{name}\"}") }

test "a scene's name has 1 to 64 bytes, and is compared exactly" {
  with_room(lamp_count: 6, () => {
    longest = "å".repeat(32)
    expect save("Night").ok and save("night ").ok and save(longest).ok
    expect ask(`{"op":"list_scenes"}`).scenes is some(names)
      and names == ["Night", "daylight", "evening", "night", "night ", "reading", longest]
    expect save(longest + "a").error?.code == :bad_request
    expect save("").error?.code == :bad_request
    expect ask(`{"op":"recall_scene","name":"NIGHT"}`).error?.code == :unknown_scene
  })
}

test "a scene can't be saved from no lamps" {
  with_room(lamp_count: 6, () => {
    expect ask(`{"op":"save_scene","name":"night","lamps":[]}`).error?.code == :bad_request
    expect ask(`{"op":"save_scene","name":"empty","lamps":[]}`).error?.code == :bad_request
    expect send(`{"op":"list_scenes"}`)
      == `{"ok":true,"scenes":["daylight","evening","night","reading"]}`
    expect recall("night") == [SettingReport { xy: (0.5266, 0.4133), brightness: 2 }; 6]
  })
}

// Named settings for some or all of the lamps.
import shared_state { Table, Visitor }
import ./color { Kelvin }
import ./setting { Brightness, Setting }

// A list of this many names still fits in one datagram, however they're escaped.
pub const max_scenes = 150

pub type SceneName = Text where 1 <= it.size <= 64

// Settings by lamp number. They aren't drive levels, so a scene looks the same as its lamps age.
pub type Scene = Map<Int, Setting> where not it.is_empty()

pub type SceneRefusal = unknown_scene | too_many_scenes

table Preset | kelvin: Kelvin | brightness: Brightness {
  daylight   | 6500           | 8000
  reading    | 4000           | 7000
  evening    | 2700           | 4000
  night      | 2000           | 200
}

pub type Scenes { by_name: Table<Text, Scene> = Table() }

pub fn Scenes.visit_tables(edit self, edit visitor: Visitor) { @by_name.visit(edit visitor) }

pub fn Scenes.presets(lamp_numbers: [Int]) -> Scenes {
  var scenes = Scenes {}
  for preset in Preset.all {
    wanted = Setting { color: color.from_kelvin(preset.kelvin), brightness: preset.brightness }
    scenes.by_name.put(preset.name, Map.of(lamp_numbers, number => (number, wanted)))
  }

  scenes
}

pub fn Scenes.names(self) -> List<Text> { @by_name.keys().sorted() }

pub spec fn Scenes.find(self, name: Str) -> Scene? { @by_name.get(name) }

pub spec fn Scenes.can_save(self, name: Str) -> Bool {
  @by_name.size() < 150 or @find(name) is not none
}

pub spec fn Scenes.differs_only_at(self, before: Scenes, name: Str) -> Bool {
  every other: Text { other == name or identical(@find(other), before.find(other)) }
}

pub fn Scenes.get(self, name: Str) -> Scene fails SceneRefusal {
  @by_name.get(name) else fail :unknown_scene
}

pub fn Scenes.save(edit self, name: Str, take scene: Scene) fails SceneRefusal {
  claim succeeds == (old self).can_save(name)
  claim if fails { identical(self, old self) }
  claim if succeeds { @find(name) is some(saved) and identical(saved, old scene) }
  claim @differs_only_at(old self, name)

  if @by_name.size() >= max_scenes and not @by_name.has(name) { fail :too_many_scenes }
  @by_name.put(name, scene)
}

pub fn Scenes.delete(edit self, name: Str) fails SceneRefusal {
  claim succeeds == ((old self).find(name) is not none)
  claim if fails { identical(self, old self) }
  claim @find(name) is none and @differs_only_at(old self, name)

  if not @by_name.has(name) { fail :unknown_scene }
  @by_name.remove(name)
}

fn for_lamp(number: Int) -> Scene { Map.of_pairs([(number, setting.initial)]) }

test "when there's no room for another scene, one can still be replaced or deleted" {
  var scenes = Scenes {}
  for index in 0..max_scenes { scenes.save("{index}", for_lamp(1)) }
  expect scenes.save("extra", for_lamp(1)) fails :too_many_scenes
  scenes.save("7", for_lamp(2))
  expect scenes.get("7").keys() == [2]
  scenes.delete("7")
  scenes.save("extra", for_lamp(1))
}

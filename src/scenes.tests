test "when there's no room for another scene, one can still be replaced or deleted" {
  var scenes = Scenes {}
  for index in 0..max_scenes { scenes.save("{index}", Map()) }
  expect scenes.save("extra", Map()) fails :too_many_scenes
  scenes.save("7", Map.of_pairs([(1, setting.initial)]))
  expect scenes.get("7").size == 1
  scenes.delete("7")
  scenes.save("extra", Map())
}

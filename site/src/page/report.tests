test "the news follows a colony that's snowed in too soon" {
  var world = World(1)
  world.obey(:shift_snow(snow.most_shift))
  world.run_days(5)
  expect Report(world).news.starts_with("Wide awake under the snow")
  expect Report(world).trouble is none

  var causes = Set<Text>()
  while not world.pikas.is_empty() {
    if Report(world).trouble?.text.cut(',') is some((_, some(cause))) { causes.add(cause) }
    world.run_days(1)
  }

  expect causes.has(" with no hay left.") and causes.has(" beside hay that's still too bitter.")
  expect Report(world).news.starts_with("The dens are empty")
}

test "it names a pika that lacks a flower" {
  expect Report(World(1)).trouble?.text
    == "Sorrel can't find enough paintbrush. Sow some near the den."
}

test "it counts the pikas above the snow line" {
  var world = World(1)
  world.obey(:put_snow_line(10))
  expect Report(world).news == "5 pikas are snowed in, and living on hay."
}

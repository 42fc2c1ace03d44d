import ./fixtures { bad_luck, good_luck, was_told, world_with }

test "chicks hatch only on the Tundra, and know nothing" {
  var world = world_with(["reed"]), rng = good_luck()
  world.edit_family("wild", family => { family.place = :tundra })
  turn(edit world, edit rng)
  expect world.kin("reed").size == 5 and world.kin("wild").size == 7
  expect world.lore.known_to(world.kin("wild")[5..]).is_empty()
}

test "a stranded flock stays where it is, and can lose birds" {
  var world = world_with([]), rng = bad_luck()
  world.edit_family("wild", family => { family.place = :sedge })
  turn(edit world, edit rng)
  expect world.family("wild").place == :sedge and world.kin("wild").size < 5
  expect was_told(world, "wild", "didn't survive the summer")
}

test "old age takes no bird under 10, and every bird by 16" (seed: Int) {
  var world = world_with(["reed"]), rng = random.new(seed)
  world.date.year += 1
  grow_old(edit world, "reed", edit rng)
  expect world.kin("reed").size == 5
  world.date.year += 15
  grow_old(edit world, "reed", edit rng)
  expect was_told(world, "reed", "The Reed family has died out.")
}

import ../fixtures {
  can_save, eldest, keep, old_way, pass_safely, save, scouted, wipe_out, world_with,
}
import ../loans

// Whether the rules allow an edit to a new world. The game itself never breaks them.
fn is_allowed(make_edit: fn(edit World)) -> Bool { can_save(world_with(["reed"]), make_edit) }

test "an unattended flight over an unknown stretch can't be saved" {
  expect is_allowed(world => world.edit_family("wild", family => { family.place = :bittern }))
  expect not is_allowed(world => world.edit_family("reed", family => { family.place = :bittern }))
  expect not is_allowed(world => world.edit_family("wild", family => { family.place = :fern }))
}

test "a death that leaves knowledge behind can't be saved" {
  expect is_allowed(world => world.lose_bird(world.kin("wild")[0], "died"))
  expect not is_allowed(world => {
    lore = copy world.lore
    world.lose_bird(world.kin("wild")[0], "died")
    world.lore = lore
  })
}

// The last day of a spring. Reed's own birds are all lent to the wild flock, which has reached the
// Tundra, and Reed's flock at the Delta is just a bird on loan from Moss.
fn world_with_reed_away() -> World {
  var world = world_with(["moss", "reed"])
  world.date.year = 4
  _ = loans.lend(edit world, "moss", eldest(world, "moss").name, "reed")
  for bird in world.kin("reed") { _ = loans.lend(edit world, "reed", bird.name, "wild") }
  for _ in 1..14 { pass_safely(edit world) }
  world
}

test "a day can be saved on which a family's last guest leaves, and it starts again elsewhere" {
  var world = world_with_reed_away()
  expect save(edit world, after => pass_safely(edit after))
  expect world.family("reed").place == :tundra and world.flock("reed") == world.kin("reed")
}

test "a day can be saved on which a family starts again, and its last guest is lent to it again" {
  var world = world_with_reed_away()
  guest = world.flock("reed")[0]
  for bird in world.kin("moss") { scouted(edit world, bird, old_way) }
  keep(edit world, "moss", [:guide])

  expect save(edit world, after => pass_safely(edit after))
  expect world.family("reed").place == :tundra and world.bird(guest.id).flock == "reed"
}

test "starting again is no way to carry a flock over stretches that it doesn't know" {
  var world = world_with_reed_away()
  guest = world.flock("reed")[0]
  expect not can_save(world, after => after.edit_family("reed", it => { it.place = :tundra }))

  // Keeping `guide` doesn't excuse a family's own bird, nor another family's guest.
  var keeper = copy world
  keep(edit keeper, "reed", [:guide])
  if each(false, true) {
    keeper.move_bird(guest.id, "moss")
    keeper.move_bird(eldest(keeper, "reed").id, "reed")
  }

  expect not can_save(keeper, after => after.edit_family("reed", it => { it.place = :tundra }))

  // Moss has no bird away with another flock, once this one has come home.
  world.move_bird(guest.id, "moss")
  expect not can_save(world, after => {
    wipe_out(edit after, "moss")
    after.edit_family("moss", it => { it.place = :tundra })
  })

  // Nor does any family start again before the season's last day.
  world.move_bird(guest.id, "reed")
  world.date.day = 13
  expect not can_save(world, after => {
    after.move_bird(guest.id, "moss")
    after.edit_family("reed", it => { it.place = :tundra })
  })
}

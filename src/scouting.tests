import ./fixtures { bad_luck, eldest, pass_safely, was_told, world_with }
import ./orders

test "a scout alone learns the stretch, and leads the flock the next day" {
  var world = world_with(["reed"])
  scout = eldest(world, "reed")
  _ = orders.scout(edit world, "reed", scout.name, :alder)
  pass_safely(edit world)
  expect world.family("reed").place == :delta and world.lore.last_knower(:delta_alder) == scout.id
  expect was_told(world, "wild", "{scout} discovered Delta-Alder.")
  expect orders.scout(edit world, "reed", scout.name, :alder) fails :already_knows

  pass_safely(edit world)
  expect world.family("reed").place == :alder and world.lore.count_knowers(:delta_alder) == 3
}

test "a scout that's lost brings nothing back" {
  var world = world_with(["reed"]), rng = bad_luck()
  _ = orders.scout(edit world, "reed", eldest(world, "reed").name, :alder)
  send_all(edit world, edit rng)
  expect world.kin("reed").size == 4 and world.lore.count_knowers(:delta_alder) == 0
}

test "a forgotten stretch can't be flown until it's discovered again" {
  var world = world_with(["reed"])
  kin = world.kin("reed")
  _ = orders.scout(edit world, "reed", kin[0].name, :alder)
  pass_safely(edit world)
  world.lose_bird(kin[0], "died")
  pass_safely(edit world)
  expect world.family("reed").place == :delta
  expect orders.fly(edit world, "reed", :alder) fails :no_leader

  _ = orders.scout(edit world, "reed", kin[1].name, :alder)
  pass_safely(edit world)
  expect was_told(world, "wild", "{kin[1]} rediscovered Delta-Alder.")
}

test "a youngster can't scout, and a storm triples the risk" {
  var world = world_with(["reed"])
  kin = world.kin("reed")
  expect orders.scout(edit world, "reed", kin[3].name, :alder) fails :too_young
  world.weather = :stormy
  expect orders.scout(edit world, "reed", kin[2].name, :alder).contains("30%")
}

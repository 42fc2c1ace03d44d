import random
import ./fixtures { eldest, enter, pass_safely, scouted, was_told, wipe_out, world_with }
import ./orders
import ./views

// Reed's eldest knows the way to Fern, and Moss knows nothing.
fn world_with_leader() -> (World, Bird) {
  var world = world_with(["reed", "moss"])
  leader = eldest(world, "reed")
  scouted(edit world, leader, [:delta_alder, :alder_fern])
  (world, leader)
}

test "a lent leader guides and teaches its hosts while its own flock is stuck, and then goes home" {
  var (world, leader) = world_with_leader()
  _ = lend(edit world, "reed", leader.name, "moss")
  for _ in 0..2 { pass_safely(edit world) }
  expect world.family("moss").place == :fern and world.family("reed").place == :delta
  line = world.lore.tradition(:alder_fern).lineage(world.kin("moss")[4].id)
  expect line.map(lesson => lesson.bird.family) == ["moss", "reed"]

  send_all_home(edit world)
  expect world.bird(leader.id).flock == "reed"
}

test "nobody can send a lent bird scouting, or lend it again" {
  var (world, leader) = world_with_leader()
  _ = lend(edit world, "reed", leader.name, "moss")
  expect orders.scout(edit world, "moss", leader.name, :cattail) fails :no_such_bird
  expect lend(edit world, "moss", leader.name, "wild") fails :no_such_bird
  expect orders.scout(edit world, "reed", leader.name, :cattail) fails :lent_out
  expect lend(edit world, "reed", leader.name, "wild") fails :lent_out
}

test "an order comes to nothing if the bird that it needs is then lent out" {
  var (world, leader) = world_with_leader()
  _ = if each(true, false) {
    orders.fly(edit world, "reed", :alder)
  } else {
    orders.scout(edit world, "reed", leader.name, :cattail)
  }

  _ = lend(edit world, "reed", leader.name, "moss")
  pass_safely(edit world)
  expect world.family("reed").place == :delta and world.lore.count_knowers(:delta_cattail) == 0
}

test "a scout that's lent out is shown as lent in both flocks, and its player is told why none went" {
  var world = world_with(["reed", "moss"])
  bird = capitalized(eldest(world, "reed").name)
  enter(edit world, "reed", "scout {bird} alder")
  enter(edit world, "reed", "lend {bird} moss")
  for family in ["reed", "moss"] {
    rows = views.flock(world, family).lines()
    expect rows.any(row => row.starts_with("  {bird} ") and row.contains("age 8, lent to Moss"))
  }

  pass_safely(edit world)
  expect was_told(world, "reed", "Your scout had left the flock, so nobody went.")
}

test "a bird travels between flocks only by a way that it knows" {
  var (world, leader) = world_with_leader()
  pass_safely(edit world)
  expect lend(edit world, "reed", leader.name, "wild") fails :out_of_reach
  _ = lend(edit world, "reed", leader.name, "moss")

  world.edit_family("moss", family => { family.place = :moon })
  send_all_home(edit world)
  expect world.bird(leader.id).flock == "moss" and was_told(world, "reed", "knows no way home")

  for bird in world.flock("reed") { world.lose_bird(bird, "died") }
  send_all_home(edit world)
  expect world.bird(leader.id).flock == "reed" and world.family("reed").place == :moon
}

test "a family starts again when its last guest goes home, whichever bird is the elder" {
  families: List<Str> = if each(true, false) { ["reed", "moss"] } else { ["moss", "reed"] }
  var world = world_with(families)
  world.date.year = 4
  _ = lend(edit world, "moss", eldest(world, "moss").name, "reed")
  for bird in world.kin("reed") { _ = lend(edit world, "reed", bird.name, "wild") }
  world.edit_family("wild", family => { family.place = :tundra })

  send_all_home(edit world)
  expect world.family("reed").place == :tundra and world.flock("reed") == world.kin("reed")
  expect not was_told(world, "reed", "knows no way home")
}

test "when a family starts again, a bird that had found no way home joins it" {
  var world = world_with(["reed", "moss"]), rng = random.new(1)
  _ = world.add_bird("reed", 0, edit rng)  // It comes into the world after the guest does.
  world.date.year = 4
  _ = lend(edit world, "moss", eldest(world, "moss").name, "reed")
  for bird in world.kin("reed") { _ = lend(edit world, "reed", bird.name, "wild") }
  world.edit_family("wild", family => { family.place = :tundra })

  send_all_home(edit world)
  expect world.family("reed").place == :tundra and world.flock("reed") == world.kin("reed")
  expect not was_told(world, "reed", "knows no way home")
}

test "a bird can't be lent to its own flock, an empty one, or one that has arrived" {
  var (world, leader) = world_with_leader()
  expect lend(edit world, "reed", leader.name, "reed") fails :own_family
  expect lend(edit world, "reed", leader.name, "fen") fails :no_such_family
  wipe_out(edit world, "moss")
  expect lend(edit world, "reed", leader.name, "moss") fails :empty_flock
  world.date.season = :autumn
  expect lend(edit world, "reed", leader.name, "wild") fails :has_arrived
}

import ./fixtures { eldest, pass_safely, scouted, was_told, world_with }
import ./loans
import ./troubles { Trouble }

test "following teaches the youngsters, and lasts one day" {
  var world = world_with(["reed"])
  _ = follow(edit world, "reed", "wild")
  for _ in 0..2 { pass_safely(edit world) }
  expect world.family("reed").place == :bittern and world.family("wild").place == :fern
  expect world.kin("reed").map(bird => world.lore.known_to([bird]).size) == [0, 0, 0, 1, 1]
  expect follow(edit world, "reed", "wild") fails :not_here
  expect follow(edit world, "reed", "reed") fails :own_family
}

test "a line of followers all fly, and a ring of them all stay" {
  var world = world_with(["reed", "moss"])
  leader = each("wild", "moss")
  _ = follow(edit world, "moss", "reed")
  _ = follow(edit world, "reed", leader)
  pass_safely(edit world)
  expect world.family("moss").place == if leader == "wild" { :bittern } else { :delta }
  expect was_told(world, "moss", "Nobody led the way") == (leader == "moss")
}

test "a line of followers breaks at a flock that has lent all its birds" {
  var world = world_with(["reed", "moss"])
  world.date.year = 4
  _ = follow(edit world, "moss", "reed")
  _ = follow(edit world, "reed", "wild")
  for bird in world.kin("reed") { _ = loans.lend(edit world, "reed", bird.name, "wild") }
  pass_safely(edit world)
  expect world.family("reed").place == :delta and world.family("moss").place == :delta
  expect was_told(world, "moss", "Nobody led the way")
}

test "a flock can be sent only along a known stretch to an open place" {
  var world = world_with(["reed"])
  expect fly(edit world, "reed", none) fails :no_leader
  scouted(edit world, eldest(world, "reed"), [:delta_alder, :delta_cattail])
  expect fly(edit world, "reed", :bittern) fails :no_leader
  expect fly(edit world, "reed", :fern) fails :no_stretch(:delta, :fern)
  world.troubles = [Trouble { place: :alder, is_closed: true }]
  expect fly(edit world, "reed", :alder) fails :closed(:alder)

  world.troubles = [Trouble { place: :alder, is_closed: false }]
  expect fly(edit world, "reed", none) == "Your flock will fly to Cattail Marsh."
  _ = fly(edit world, "reed", :alder)
  pass_safely(edit world)
  expect world.family("reed").place == :alder
}

test "a flock rests for a day, and then goes on by itself" {
  var world = world_with(["reed"])
  scouted(edit world, eldest(world, "reed"), [:delta_alder])
  _ = rest(edit world, "reed")
  pass_safely(edit world)
  expect world.family("reed").place == :delta
  pass_safely(edit world)
  expect world.family("reed").place == :alder
}

test "the day waits for whoever gave an order yesterday, and for nobody else" {
  var world = world_with(["reed", "moss"])
  _ = rest(edit world, "reed")
  expect not are_all_in(world)
  _ = rest(edit world, "moss")
  expect are_all_in(world)

  pass_safely(edit world)
  _ = rest(edit world, "reed")
  expect not are_all_in(world)

  pass_safely(edit world)
  _ = rest(edit world, "reed")
  expect are_all_in(world)

  for _ in 0..2 { pass_safely(edit world) }
  expect not are_all_in(world)
}

test "a flock that has arrived needs no orders until the next crossing" {
  var world = world_with(["reed"])
  for _ in 0..6 {
    _ = follow(edit world, "reed", "wild")
    pass_safely(edit world)
  }

  expect fly(edit world, "reed", none) fails :has_arrived
  for _ in 6..14 {
    expect are_all_in(world)
    pass_safely(edit world)
  }

  expect world.date.season == :autumn and not are_all_in(world)
}

import ./fixtures { bad_luck, eldest, good_luck, luck_that_rolls, scouted, was_told, world_with }
import ./troubles { Trouble }

fn fly_safely(edit world: World) {
  var rng = good_luck()
  fly_all(edit world, Set(), edit rng)
}

test "an unattended flock doesn't tag along on a stretch that none of its birds knows" {
  var world = world_with(["reed"])
  fly_safely(edit world)
  expect world.family("wild").place == :bittern
  expect world.family("reed").place == :delta
}

test "a flock pieces a route together from what different birds know" {
  var world = world_with(["reed"])
  kin = world.kin("reed")
  scouted(edit world, kin[0], [:delta_cattail, :heron_moon])
  scouted(edit world, kin[1], [:cattail_heron, :quill_willow])
  for _ in 0..5 { fly_safely(edit world) }
  expect world.family("reed").place == :moon
  expect world.lore.known_to([kin[4]]) == [:delta_cattail, :cattail_heron, :heron_moon]
  expect world.lore.known_to([kin[2]]).is_empty()
}

test "flocks that go the same way fly together, behind the eldest who knows it" {
  var world = world_with(["reed"])
  scouted(edit world, eldest(world, "reed"), [:delta_bittern])
  fly_safely(edit world)
  expect was_told(world, "reed", "{eldest(world, "wild")} led your flock to Bittern Marsh.")
}

test "a flight can cost a bird, and staying put can't" {
  var world = world_with(["reed"]), rng = bad_luck()
  fly_all(edit world, Set(), edit rng)
  expect world.kin("wild").size == 4 and world.lore.count_knowers(:fern_knife) == 4
  expect world.kin("reed").size == 5
}

test "a flock waits before a closed pass, and goes on when it opens" {
  var world = world_with([])
  world.troubles = [Trouble { place: :knife, is_closed: true }]
  for _ in 0..4 { fly_safely(edit world) }
  expect world.family("wild").place == :fern
  world.troubles = []
  fly_safely(edit world)
  expect world.family("wild").place == :knife
}

test "a flight's risk is 1, 3 or 8 percent, and a storm triples it" {
  (stretch, risk) =
    each((Stretch.delta_bittern, 1), (Stretch.delta_alder, 3), (Stretch.fern_knife, 8))
  is_stormy = each(false, true)
  limit = if is_stormy { 3 * risk } else { risk }
  roll = each(limit - 1, limit)
  var world = world_with([]), rng = luck_that_rolls(roll)
  if is_stormy { world.weather = :stormy }
  face_danger(edit world, Leg { stretch, from: stretch.south, to: stretch.north }, "wild", edit rng)
  expect world.kin("wild").size == if roll < limit { 4 } else { 5 }
}

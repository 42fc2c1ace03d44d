import ./calendar
import ./fixtures { bad_luck, good_luck, luck_that_rolls, was_told, world_with }
import ./land

test "chicks hatch only on the Tundra, and know nothing" {
  var world = world_with(["reed"]), rng = good_luck()
  world.edit_family("wild", family => { family.place = :tundra })
  turn(edit world, edit rng)
  expect world.kin("reed").size == 5 and world.kin("wild").size == 7
  expect world.lore.known_to(world.kin("wild")[5..]).is_empty()
}

test "a stranded flock stays where it is, and can lose birds" {
  var world = world_with([]), rng = bad_luck()
  world.edit_family("wild", family => { family.place = :sedge })
  turn(edit world, edit rng)
  expect world.family("wild").place == :sedge and world.kin("wild").size < 5
  expect was_told(world, "wild", "didn't survive the summer")
}

test "old age takes no bird under 10, and every bird by 16" (seed: Int) {
  var world = world_with(["reed"]), rng = random.new(seed)
  world.date.year += 1
  grow_old(edit world, "reed", edit rng)
  expect world.kin("reed").size == 5
  world.date.year += 15
  grow_old(edit world, "reed", edit rng)
  expect was_told(world, "reed", "The Reed family has died out.")
}

test "a family starts again when the last of its flock dies of old age" {
  var world = world_with(["reed"]), rng = good_luck()
  world.date = calendar.Date { year: 9, season: :autumn }
  kin = world.kin("reed")
  for bird in kin[1..4] { world.lose_bird(bird, "died") }
  world.move_bird(kin[4].id, "wild")
  world.edit_family("wild", family => { family.place = :bittern })

  turn(edit world, edit rng)
  expect world.kin("reed").map(bird => bird.id) == [kin[4].id]
  expect world.family("reed").place == :bittern and world.flock("reed") == world.kin("reed")
}

test "a family with fewer than 10 birds hatches two chicks, and a larger one hatches one" {
  var world = world_with(["reed"]), rng = good_luck()
  (size, brood) = each((9, 2), (10, 1))
  for _ in 5..size { _ = world.add_bird("reed", 0, edit rng) }
  world.edit_family("reed", family => { family.place = :tundra })
  nest(edit world, "reed", edit rng)
  expect world.kin("reed").size == size + brood
}

test "neither a youngster nor a guest can be a parent" {
  var world = world_with(["reed"]), rng = good_luck()
  world.edit_family("reed", family => { family.place = :tundra })
  for bird in world.kin("reed")[..3] { world.move_bird(bird.id, "wild") }
  world.move_bird(world.kin("wild")[0].id, "reed")
  nest(edit world, "reed", edit rng)
  expect world.kin("reed").size == 5
}

test "a stranded bird's risk is 3 percent for each stretch that its flock is short" {
  (place, risk) = each((land.Place.sedge, 3), (land.Place.knife, 9), (land.Place.delta, 18))
  roll = each(risk - 1, risk)
  var world = world_with([]), rng = luck_that_rolls(roll)
  first = world.kin("wild")[0]
  world.edit_family("wild", family => { family.place = place })
  endure(edit world, "wild", edit rng)
  expect world.birds.has(first.id) == (roll == risk)
}

// The chronicle's first three entries about a place, each with the season that it was written in.
fn first_news_of(place: land.Place) -> List<(Int, Text)> {
  var world = world_with([]), rng = random.new(1), news = List<(Int, Text)>(), season = 0
  while news.size < 3 {
    season += 1
    latest = world.news.latest
    change_land(edit world, edit rng)
    for entry in world.news.read(:chronicle, latest) {
      if entry.text.starts_with("{place}") { news.push((season, entry.text)) }
    }
  }

  news
}

test "the chronicle warns of a closure, records it a season later, and then records the recovery" {
  (place, title, failing, failed) = each(
    (land.Place.knife, "Knife Pass", "icing over", "closed"),
    (land.Place.fern, "Fern Marsh", "drying up", "dry"),
  )

  news = first_news_of(place)
  expect news.map(entry => entry.1) == [
    "{title} is {failing}. It will last one more crossing.",
    "{title} is {failed}.",
    "{title} is no longer {failed}.",
  ]
  expect news[1].0 == news[0].0 + 1
}

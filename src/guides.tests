import random
import ./calendar { Date, Season }
import ./customs
import ./dusk
import ./fixtures { jackal_way, keep, old_way, pass_safely, scouted, was_told, world_with }
import ./land { Stretch }
import ./orders
import ./troubles { Trouble }
import ./world { Family }

// It's the last day of an autumn, everyone is at the Delta, and Knife is about to close. Moss, Teal
// and Wild know only the old way. Reed's birds will be 9, 6 and 4 in the spring. They know the
// Jackal way, though only this many know Jackal-Opal, and the eldest alone knows Delta-Alder.
fn eve_of_spring(knowers: Int = 3) -> World {
  var world = world_with(["teal", "reed", "moss"])
  world.date = Date { season: :autumn, day: 14 }
  world.troubles = [Trouble { place: :knife, is_closed: false }]
  for name in ["moss", "teal"] { scouted(edit world, world.kin(name)[1], old_way) }
  for youngster in world.kin("reed")[3..] { world.lose_bird(youngster, "died") }
  for at, bird in world.kin("reed") {
    scouted(edit world, bird, jackal_way.filter(it => it != :jackal_opal or 3 - at <= knowers))
  }

  scouted(edit world, world.kin("reed")[0], [:delta_alder])
  world
}

fn loans_in(world: World) -> List<(Text, Int, Text)> {
  away = world.birds.all().values().filter(bird => bird.flock != bird.family)
  away.map(bird => (Text(bird.family), bird.age(world.date.year), Text(bird.flock)))
}

test "the eldest bird that can be spared guides the first stuck flock across, and goes home" {
  var world = eve_of_spring()
  keep(edit world, "reed", [:guide])
  world.note_visit("reed", Moment.epoch())
  (visit, bird) = (world.family("reed").last_visit, world.kin("reed")[1])
  pass_safely(edit world)
  expect world.date == Date { year: 2 } and world.closed() == [:knife]
  expect loans_in(world) == [("reed", 6, "moss")]
  expect was_told(world, "reed", "{bird} has been lent to guide the Moss flock.")
  expect was_told(world, "moss", "{bird} has been lent to your flock")
  expect world.has_loan("reed") and not dusk.are_all_in(world)

  for _ in 1..14 {
    pass_safely(edit world)
    expect loans_in(world) == [("reed", 6, "moss")]
  }

  expect world.has_arrived("moss") and world.family("teal").place == :fern
  for pupil in world.kin("moss")[3..] { expect world.lore.known_to([pupil]) == jackal_way }
  pass_safely(edit world)
  expect was_told(world, "reed", "{bird} has come home.") and loans_in(world).is_empty()
  expect world.family("reed").last_visit == visit
}

test "a guide is lent only while it has the days to lead the way, and never as a last knower" {
  (day, knowers, is_lent) = each((8, 3, true), (9, 3, false), (8, 1, false), (1, 1, false))
  var world = eve_of_spring(knowers)
  pass_safely(edit world)
  while world.date.day < 14 {
    if world.date.day == day { keep(edit world, "reed", [:guide]) }
    _ = orders.rest(edit world, "moss")
    pass_safely(edit world)
    hosts = loans_in(world).map(loan => loan.2)
    expect hosts.has("moss") == (is_lent and world.date.day > day)
    if knowers == 1 { expect hosts.is_empty() }
  }

  expect world.has_arrived("reed")
}

// ## A slow version, from the rule's words

fn fewest_days(world: World, from: Place, birds: [Bird]) -> Int? {
  known = Stretch.all.filter(stretch => birds.any(bird => world.lore.knows(bird.id, stretch)))
  legs = land.legs_of(known).filter(leg => not world.closed().has(leg.to))
  var here = Set.of([from])
  for days in 0..Place.all.size {
    if here.has(world.date.season.goal) { return days }
    here = Set.of(legs.filter(leg => here.has(leg.from)).map(leg => leg.to))
  }

  none
}

fn lend_slowly(edit world: World) {
  names = world.families.all().keys().sorted()
  for name in names {
    flock = world.flock(name)
    if flock.is_empty() or fewest_days(world, world.family(name).place, flock) is not none {
      continue
    }

    _ = names.any(lender => try_lending(edit world, lender, name))
  }
}

fn try_lending(edit world: World, lender: FamilyName, stuck: FamilyName) -> Bool {
  kin = world.kin(lender)
  if not world.family(lender).customs.has(:guide) or kin.any(it => it.flock != lender) {
    return false
  }

  for bird in kin.sorted_by(it => (-it.age(world.date.year), it.name[..])) {
    days = fewest_days(world, world.family(stuck).place, [bird]) else continue
    staying = world.lore.known_to(world.flock(lender).filter(it => it != bird))
    if world.date.day + days > 15 or world.lore.known_to([bird]).any(it => not staying.has(it)) {
      continue
    }

    _ = loans.lend(edit world, lender, bird.name, stuck) catch _ { continue }
    return true
  }

  false
}

// Flocks are scattered, some at closed places, and have twins, guests and birds away.
fn jumbled_world(edit rng: random.Rng) -> World {
  var world = World.new()
  world.date = Date { season: Season.all[rng.below(2)], day: 1 + rng.below(14) }
  for _ in 0..2 {
    world.troubles.push(Trouble { place: Place.all[1 + rng.below(19)], is_closed: true })
  }

  names: List<Text> = ["zz", "reeds", "wild", "re", "aaaa", "reed", "moss", "ba"]
  for name in names {
    world.families.insert(name, Family { place: Place.all[rng.below(Place.all.size)], founded: 1 })
    _ = customs.set(edit world, name, :guide, rng.below(4) > 0)
    percent_known = [20, 70, 100][rng.below(3)]
    heritage = Stretch.all.filter(_ => rng.below(100) < percent_known)
    for _ in 0..rng.below(6) {
      bird = world.add_bird(name, 1 + rng.below(5), edit rng)
      scouted(edit world, bird, heritage.filter(_ => rng.below(100) < 90))
    }
  }

  for bird in world.birds.all().values() {
    if rng.below(12) == 0 { world.move_bird(bird.id, names[rng.below(names.size)]) }
  }

  world
}

test "the same birds are lent to the same flocks as by a slow version" (seed: Int) {
  set_time_limit(120s)
  var rng = random.new(seed), world = jumbled_world(edit rng), slow = copy world
  families = world.families.all().to_list()
  lend_all(edit world)
  lend_slowly(edit slow)
  expect world.birds.all().values() == slow.birds.all().values()
  expect world.families.all().to_list() == families
}

import random
import ./birds { Bird }
import ./calendar { Day, Weather }
import ./fixtures { eldest, jackal_way, keep, old_way, pass_safely, scouted, was_told, world_with }
import ./flights
import ./land { Place, Stretch }
import ./orders
import ./troubles { Trouble }
import ./views

// Reed keeps these customs, and its eldest knows these stretches.
fn world_with_reed(place: Place, kept: [Custom], known: [Stretch]) -> World {
  var world = world_with(["reed", "moss"])
  world.edit_family("reed", family => { family.place = place })
  keep(edit world, "reed", kept)
  scouted(edit world, eldest(world, "reed"), known)
  world
}

// Returns where Reed's flock ends the day.
fn pass_in(edit world: World, weather: Weather) -> Place {
  world.weather = weather
  pass_safely(edit world)
  world.family("reed").place
}

// ## Shelter

test "in endless storms, a flock with `shelter` waits for as long as it can and still arrives" {
  var world = world_with_reed(:delta, [:shelter], old_way)
  stops = List.filled_by(14, _ => pass_in(edit world, :stormy))
  expect stops[..8].all(stop => stop == :delta)
  expect stops[8..] == [:bittern, :fern, :knife, :plover, :sedge, :tundra]
  expect not was_told(world, "reed", "had to spend the summer")
  journal = views.dated(world.news.read(:journal("reed")))
  expect journal.count("Your flock waited out the storm at the Delta.") == 8
}

test "a flock that can't cross waits for as long as it can still get as near" {
  var world = world_with_reed(:delta, [:shelter], old_way)
  world.troubles = [Trouble { place: :knife, is_closed: true }]
  stops = List.filled_by(14, _ => pass_in(edit world, :stormy))
  expect stops[..12].all(stop => stop == :delta) and stops[12..] == [:bittern, :fern]
}

test "followers go or stay with a flock that has `shelter`, and `fly` sets out even in a storm" {
  var world = world_with_reed(:delta, [:shelter], old_way)
  keep(edit world, "moss", [:shelter])
  _ = orders.follow(edit world, "moss", "reed")
  expect pass_in(edit world, :stormy) == :delta and world.family("moss").place == :delta
  expect not world.family("reed").is_awaited

  world.weather = :stormy
  expect views.look(world, "reed").contains("it will wait out today's storm")
  expect orders.fly(edit world, "reed", none) == "Your flock will fly to Bittern Marsh."
  expect not views.look(world, "reed").contains("wait out")
  _ = orders.follow(edit world, "moss", "reed")
  expect pass_in(edit world, :stormy) == :bittern and world.family("moss").place == :bittern
  expect views.dated(world.news.read(:journal("reed"))).count("waited out") == 1
}

test "a flock with nowhere to fly isn't said to wait out a storm" {
  var world = world_with_reed(each(Place.tundra, Place.moon), [:shelter], old_way)
  _ = pass_in(edit world, :stormy)
  expect not was_told(world, "reed", "waited out")
}

test "`shelter` takes a safer detour only while there are days for it" {
  cases: List<(List<Custom>, Day, Weather, Place)> = [
    ([:shelter], 9, :clear, :bittern),
    ([:shelter], 9, :stormy, :fern),
    ([:shelter], 10, :clear, :knife),
    ([:shelter], 11, :stormy, :knife),
    ([], 10, :clear, :bittern),
    ([], 9, :stormy, :bittern),
  ]
  (kept, day, weather, stop) = cases[each(0..cases.size)]
  var world = world_with_reed(:fern, kept, old_way + [:bittern_glimmer, :glimmer_knife])
  world.date.day = day
  expect pass_in(edit world, weather) == stop
}

test "a player is told when it's the days that run out, and not the way" {
  var world = world_with_reed(:alder, [:shelter], old_way + [:delta_alder])
  world.date.day = 12
  expect views.look(world, "reed")
    .contains("it will fly to Delta, Bittern, Fern, and get no nearer this season.")
  world.date.day = 13
  expect views.look(world, "reed").contains("It can get no nearer in the days left")
  expect orders.fly(edit world, "reed", none) fails :out_of_days
  expect orders.fly(edit world, "reed", :delta) == "Your flock will fly to the Delta."
}

test "whatever the weather, `shelter` gets a flock as near as any route that fits" (seed: Int) {
  var rng = random.new(seed)
  known = Stretch.all.filter(_ => rng.below(100) < 70)
  from = Place.all[rng.below(Place.all.size)]
  var world = world_with_reed(from, [:shelter], known), reach: List<Place> = [from]
  if each(false, true) { keep(edit world, "reed", [:teach]) }
  world.date = calendar.Date { season: calendar.Season.all[rng.below(2)], day: 1 + rng.below(14) }
  world.troubles = [Trouble { place: Place.all[1 + rng.below(19)], is_closed: true }]
  goal = world.date.season.goal
  for _ in world.date.day..=14 {
    legs = land.legs_of(known).filter(leg => reach.has(leg.from) and not world.closed().has(leg.to))
    for leg in legs { reach.push_unique(leg.to) }
    _ = pass_in(edit world, Weather.all[rng.below(2)])
  }

  expect world.family("reed").place.rows_from(goal) == reach.map(it => it.rows_from(goal)).min()
}

// ## Teach

const both_ways: List<Stretch> = old_way + [:fern_jackal, :jackal_opal, :opal_sedge]

// Leaves Reed one youngster, who knows these stretches.
fn only_youngster(edit world: World, known: [Stretch]) -> Bird {
  kin = world.kin("reed")
  world.lose_bird(kin[3], "died")
  scouted(edit world, kin[4], known)
  kin[4]
}

test "a flock with `teach` flies the way that its youngster doesn't know, and it learns that way" {
  var world = world_with_reed(:delta, [:teach], both_ways)
  pupil = only_youngster(edit world, jackal_way)
  expect views.look(world, "reed").contains("fly to Bittern, Fern, Knife, Plover, Sedge, Tundra.")
  stops = List.filled_by(6, _ => pass_in(edit world, each(Weather.all)))
  expect stops == [:bittern, :fern, :knife, :plover, :sedge, :tundra]
  expect Set.of(world.lore.known_to([pupil])) == Set.of(both_ways)
}

test "a flock takes the safest way if the other has no more to teach, or `teach` is off" {
  var world = world_with_reed(:delta, [:teach], both_ways)
  reason = each("off", "no youngster", "knows nothing", "closed")
  pupil = only_youngster(edit world, if reason == "knows nothing" { [] } else { jackal_way })
  if reason == "off" { _ = set(edit world, "reed", :teach, false) }
  if reason == "no youngster" { world.lose_bird(pupil, "died") }
  if reason == "closed" {
    world.troubles = [Trouble { place: :knife, is_closed: true }]
  }

  stops = List.filled_by(6, _ => pass_in(edit world, :clear))
  expect stops == [:bittern, :fern, :jackal, :opal, :sedge, :tundra]
}

test "a stretch isn't untaught if any one youngster knows it" {
  var world =
    world_with_reed(:opal, [:teach], [:opal_rush, :rush_tundra, :opal_sedge, :sedge_tundra])
  scouted(edit world, world.kin("reed")[each(3, 4)], [:rush_tundra])
  expect orders.fly(edit world, "reed", none) == "Your flock will fly to Sedge Marsh."
}

test "with both customs, `teach` chooses the route and `shelter` decides whether to wait" {
  cases: List<(List<Stretch>, Day, Weather, Place)> = [
    ([], 1, :clear, :rush),
    ([:rush_tundra], 1, :clear, :sedge),
    ([], 12, :stormy, :opal),
    ([], 13, :stormy, :rush),
    ([:rush_tundra], 13, :stormy, :sedge),
    ([:rush_tundra], 14, :stormy, :sedge),  // It's too late to arrive. See NOTES.md.
  ]
  (taught, day, weather, stop) = cases[each(0..cases.size)]
  known: List<Stretch> = [:opal_rush, :rush_tundra, :opal_sedge, :sedge_tundra]
  var world = world_with_reed(:opal, [:teach, :shelter], known)
  _ = only_youngster(edit world, taught)
  world.date.day = day
  expect pass_in(edit world, weather) == stop
}

test "`teach` does nothing if every way to the goal begins by turning back" {
  var world = world_with_reed(:alder, [:teach], old_way + [:delta_alder, :alder_egret])
  expect flights.own_route(world, "reed").first()?.to == :delta

  // There's no time for that way now, which only matters to `shelter`.
  world.date.day = 14
  expect flights.own_route(world, "reed").first()?.to == :delta
  keep(edit world, "reed", [:shelter])
  expect flights.own_route(world, "reed").first()?.to == :egret
}

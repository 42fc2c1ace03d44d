import ./dusk
import ./fixtures {
  eldest, enter, jackal_way, keep, old_way, pass_safely, scouted, was_told, wipe_out, world_with,
}
import ./loans
import ./troubles { Trouble }

test "following teaches the youngsters, and lasts one day" {
  var world = world_with(["reed"])
  _ = follow(edit world, "reed", "wild")
  for _ in 0..2 { pass_safely(edit world) }
  expect world.family("reed").place == :bittern and world.family("wild").place == :fern
  expect world.kin("reed").map(bird => world.lore.known_to([bird]).size) == [0, 0, 0, 1, 1]
  expect follow(edit world, "reed", "wild") fails :not_here
  expect follow(edit world, "reed", "reed") fails :own_family
}

test "a line of followers all fly, and a ring of them all stay" {
  var world = world_with(["reed", "moss"])
  leader = each("wild", "moss")
  _ = follow(edit world, "moss", "reed")
  _ = follow(edit world, "reed", leader)
  pass_safely(edit world)
  expect world.family("moss").place == if leader == "wild" { :bittern } else { :delta }
  expect was_told(world, "moss", "Nobody led the way") == (leader == "moss")
}

test "a line of followers breaks at a flock that has lent all its birds" {
  var world = world_with(["reed", "moss"])
  world.date.year = 4
  _ = follow(edit world, "moss", "reed")
  _ = follow(edit world, "reed", "wild")
  for bird in world.kin("reed") { _ = loans.lend(edit world, "reed", bird.name, "wild") }
  pass_safely(edit world)
  expect world.family("reed").place == :delta and world.family("moss").place == :delta
  expect was_told(world, "moss", "Nobody led the way")
}

test "a flock can be sent only along a known stretch to an open place" {
  var world = world_with(["reed"])
  expect fly(edit world, "reed", none) fails :no_leader
  scouted(edit world, eldest(world, "reed"), [:delta_alder, :delta_cattail])
  expect fly(edit world, "reed", :bittern) fails :no_leader
  expect fly(edit world, "reed", :fern) fails :no_stretch(:delta, :fern)
  world.troubles = [Trouble { place: :alder, is_closed: true }]
  expect fly(edit world, "reed", :alder) fails :closed(:alder)

  world.troubles = [Trouble { place: :alder, is_closed: false }]
  expect fly(edit world, "reed", none) == "Your flock will fly to Cattail Marsh."
  _ = fly(edit world, "reed", :alder)
  pass_safely(edit world)
  expect world.family("reed").place == :alder
}

test "a flock rests for a day, and then goes on by itself" {
  var world = world_with(["reed"])
  scouted(edit world, eldest(world, "reed"), [:delta_alder])
  _ = rest(edit world, "reed")
  pass_safely(edit world)
  expect world.family("reed").place == :delta
  pass_safely(edit world)
  expect world.family("reed").place == :alder
}

test "a flock that has arrived needs no orders until the next crossing" {
  var world = world_with(["reed"])
  for _ in 0..6 {
    _ = follow(edit world, "reed", "wild")
    pass_safely(edit world)
  }

  expect fly(edit world, "reed", none) fails :has_arrived
  for _ in 6..14 {
    expect dusk.are_all_in(world)
    pass_safely(edit world)
  }

  expect world.date.season == :autumn and not dusk.are_all_in(world)
}

// ## Following across

// Reed has just typed its order, on day 1. Moss knows Wild's way.
fn reed_behind(leader: Str) -> World {
  var world = world_with(["reed", "moss"])
  scouted(edit world, eldest(world, "moss"), old_way)
  enter(edit world, "reed", "follow {leader} across")
  world
}

// Reed's player watches this many days go by. Returns its place and its order.
fn watch(edit world: World, days: Int) -> (Place, Order?) {
  for _ in 0..days { pass_safely(edit world, present: ["reed"]) }
  (world.family("reed").place, world.family("reed").order)
}

test "one order follows a flock across, and teaches the youngsters" {
  var world = reed_behind("wild")
  expect watch(edit world, 6) == (:tundra, :roost)
  expect world.kin("reed").map(bird => world.lore.known_to([bird]))
    == [[], [], [], old_way, old_way]
  expect watch(edit world, 8) == (:tundra, none) and world.date.season == :autumn
  expect not was_told(world, "reed", "stopped following")
}

test "another order replaces following across, and lasts one day" {
  var world = reed_behind("wild")
  _ = watch(edit world, 2)
  (line, end) = each(("rest", Place.fern), ("follow wild", Place.knife), ("fly b", Place.bittern))
  enter(edit world, "reed", line)
  expect watch(edit world, 1) == (end, none)
}

test "a custom, a loan or a refused order leaves a flock following across, even in a storm" {
  var world = reed_behind("wild")
  _ = watch(edit world, 2)
  world.weather = :stormy
  enter(edit world, "reed", "custom shelter on")
  expect enter(edit world, "reed", "fly jackal") fails :no_leader
  expect watch(edit world, 1) == (:knife, :keep_following("wild"))
  enter(edit world, "reed", "lend {eldest(world, "reed").name} wild")
  expect watch(edit world, 1) == (:plover, :keep_following("wild"))
}

test "a carried-over order overrides customs that would wait, or go another way" {
  var world = reed_behind("wild")
  scouted(edit world, eldest(world, "reed"), jackal_way)
  keep(edit world, "reed", [each(:shelter, :teach)])
  _ = watch(edit world, 2)
  world.weather = :stormy
  expect watch(edit world, 1) == (:knife, :keep_following("wild"))
}

test "a flock that follows across stays or goes as its leader does, and isn't waited for" {
  var world = reed_behind("moss")
  enter(edit world, "moss", "rest")
  expect watch(edit world, 1) == (:delta, :keep_following("moss"))
  if each(false, true) { dusk.await_player(edit world, "reed") }
  expect not dusk.are_all_in(world)
  enter(edit world, "moss", "fly")
  expect dusk.are_all_in(world)
  expect watch(edit world, 1) == (:bittern, :keep_following("moss"))
}

test "following across ends at a dawn when either flock is empty, and the player is told" {
  var world = reed_behind("moss")
  (lender, reason) = each(("moss", "that flock isn't here"), ("reed", "it has no birds"))
  last = eldest(world, lender)
  scouted(edit world, eldest(world, "reed"), [:delta_bittern])  // so that it can reach Wild too
  for bird in world.kin(lender).filter(it => it != last) { world.lose_bird(bird, "died") }
  enter(edit world, "moss", "rest")
  _ = watch(edit world, 1)
  enter(edit world, lender, "lend {last.name} wild")
  expect watch(edit world, 1) == (:delta, none)
  expect world.news.read(:journal("reed")).last()?.text
    == "Your flock has stopped following Moss, as {reason}."
  expect dusk.still_deciding(world) == ["reed"]
}

test "following across ends with the season, even short of the goal" {
  var world = reed_behind("wild")
  world.troubles = [Trouble { place: :knife, is_closed: true }]
  expect watch(edit world, 13) == (:fern, :keep_following("wild")) and world.date.day == 14
  if each(false, true) { enter(edit world, "reed", "follow wild across") }
  expect watch(edit world, 1) == (:fern, none)
}

test "`anew` ends following across" {
  var world = reed_behind("wild")
  _ = watch(edit world, 1)
  wipe_out(edit world, "reed")
  enter(edit world, "reed", "anew")
  expect watch(edit world, 1) == (:bittern, none)
}

test "following across is refused whenever following is, and once the flock has arrived" {
  var world = world_with(["reed", "moss"])
  enter(edit world, "reed", "follow wild across")
  _ = watch(edit world, each(1, 6))
  before = world.families.all().to_list()
  expect enter(edit world, "reed", "follow reed across") fails :own_family
  expect enter(edit world, "reed", "follow nobody across") fails :no_such_family
  expect enter(edit world, "reed", "follow wild always") fails :usage("follow FAMILY [across]")
  expect enter(edit world, "moss", "follow wild across") fails :not_here
  if world.date.day == 7 {
    expect enter(edit world, "reed", "follow wild across") fails :has_arrived
  }

  expect world.families.all().to_list() == before
}

test "`follow across` is a day's order to follow a family named Across" {
  var world = world_with(["reed", "across"])
  scouted(edit world, eldest(world, "across"), old_way)
  enter(edit world, "reed", "follow across")
  expect watch(edit world, 1) == (:bittern, none)
}

test "while its player is away, a carried-over order takes a flock only where it knows the way" {
  var world = reed_behind("wild")
  scouted(edit world, eldest(world, "reed"), [:bittern_fern, :fern_jackal])
  for _ in 0..2 { pass_safely(edit world) }  // The first day's order was typed.
  expect watch(edit world, 0) == (:fern, :keep_following("wild"))
  pass_safely(edit world)
  expect watch(edit world, 0) == (:fern, none)
  expect was_told(world, "reed", "You were away, and none of your birds knew the way to Knife")
  expect was_told(world, "reed", "stopped following Wild")
}

test "a line of followers breaks at a flock that stays because its player is away" {
  var world = reed_behind("wild")
  enter(edit world, "moss", "follow reed across")
  for _ in 0..2 { pass_safely(edit world, present: ["moss"]) }
  expect world.family("reed").place == :bittern and world.family("moss").place == :bittern
  expect world.family("moss").order == :keep_following("reed")
  expect was_told(world, "moss", "Nobody led the way")
}

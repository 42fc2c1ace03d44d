// Worlds for the other tests to start from.
import random
import server/saved_state
import ./birds { Bird }
import ./commands
import ./customs { Custom }
import ./days
import ./founding
import ./land { Stretch }
import ./names { FamilyName }
import ./protocol
import ./state { State }
import ./world { World }

pub const noon = Moment.epoch() + 12h

// The first day of spring, with the wild flock and these new families at the Delta.
pub fn world_with(families: [Str]) -> World {
  var world = World.new(), rng = random.new(1)
  founding.begin_world(edit world, edit rng)
  for name in families { founding.found(edit world, name, edit rng) }
  world
}

pub fn eldest(world: World, family: Str) -> Bird {
  world.kin(family).min_by(bird => bird.hatched) else panic("the family has died out")
}

// Kills all of a family's own birds, wherever they are.
pub fn wipe_out(edit world: World, family: Str) {
  for bird in world.kin(family) { world.lose_bird(bird, "died") }
}

// Has a bird know these stretches, as if it had scouted them.
pub fn scouted(edit world: World, bird: Bird, stretches: [Stretch]) {
  for stretch in stretches { world.lore.scout(stretch, bird, world.date.year) }
}

pub const old_way: List<Stretch> = [
  :delta_bittern,
  :bittern_fern,
  :fern_knife,
  :knife_plover,
  :plover_sedge,
  :sedge_tundra,
]

pub const jackal_way: List<Stretch> = [
  :delta_bittern,
  :bittern_fern,
  :fern_jackal,
  :jackal_opal,
  :opal_sedge,
  :sedge_tundra,
]

pub fn keep(edit world: World, family: Str, kept: [Custom]) {
  for custom in kept { _ = customs.set(edit world, family, custom, true) }
}

// Carries out a command, as this family's player would type it.
pub fn enter(edit world: World, family: Str, line: Str) {
  :command(command) = protocol.parse(line) else panic("that isn't a command")
  var rng = random.new(1)
  _ = commands.run(edit world, family, command, edit rng)
}

pub fn was_told(world: World, family: Str, words: Str) -> Bool {
  world.news.unread(family, 0).any(entry => entry.text.contains(words))
}

// Luck whose first few rolls bring no accident, in any weather.
pub fn good_luck() -> random.Rng { luck_where(roll => roll >= 60) }

// Luck whose first roll brings any accident that's possible.
pub fn bad_luck() -> random.Rng { luck_that_rolls(0) }

// Luck whose first roll brings any accident with a greater percent chance than this.
pub fn luck_that_rolls(first: Int) -> random.Rng { luck_where(roll => roll == first, rolls: 1) }

fn luck_where(suits: fn(Int) -> Bool, rolls: Int = 6) -> random.Rng {
  var seed = 0
  loop {
    var rng = random.new(seed)
    if List.filled_by(rolls, _ => rng.below(100)).all(suits) { return random.new(seed) }
    seed += 1
  }
}

pub fn pass_safely(edit world: World, present: [FamilyName] = []) {
  var rng = good_luck()
  days.pass(edit world, Set.of(present), edit rng)
}

// Makes an edit, and returns whether the checks on every save let it through.
pub fn save(edit world: World, make_edit: fn(edit World)) -> Bool {
  var before = State.new(), tx = saved_state.fake_tx("", Moment.epoch())
  before.world = copy world
  var after = copy before
  make_edit(edit after.world)
  saved_state.run_rules(before, after, edit tx)
  world = take after.world
  tx.broken_rule is none
}

pub fn can_save(world: World, make_edit: fn(edit World)) -> Bool {
  var draft = copy world
  save(edit draft, make_edit)
}

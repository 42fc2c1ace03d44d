// How families come into the world.
import random
import ./birds { BirdId }
import ./land { Place, Stretch }
import ./laws
import ./names { FamilyName, capitalized }
import ./refusal { Refusal }
import ./world { Family, World }

pub const wild: FamilyName = "wild"

const founders_ages = [8, 5, 3, 1, 0]
const wild_ages = [7, 5, 3, 1]  // apart from their scout
const wild_scouts_age = 10

// It's far from the safest way, so that there's something to scout for.
const old_way: List<Stretch> = [
  :delta_bittern,
  :bittern_fern,
  :fern_knife,
  :knife_plover,
  :plover_sedge,
  :sedge_tundra,
]

// Gives a new world its past, in which one wild bird scouted a way and led its young along it.
pub fn begin_world(edit world: World, edit rng: random.Rng) {
  claim if old world.birds_ever > 0 { identical(world, old world) }
  claim laws.life_goes_on(old world, world)
  claim if laws.is_valid(old world) { laws.is_valid(world) }
  claim every name: FamilyName {
    if (old world).families.row(name) is some(family) { world.families.row(name) == family }
  }

  if world.birds_ever > 0 { return }
  world.families.insert(wild, Family { place: :delta, founded: world.date.year })
  scout = world.add_bird(wild, wild_scouts_age, edit rng)
  for stretch in old_way {
    world.lore.scout(stretch, scout, scout.hatched + birds.grown_age)
  }

  for age in wild_ages {
    invariant laws.life_goes_on(old world, world) and world.birds.row(scout.id) is not none

    chick = world.add_bird(wild, age, edit rng)
    for stretch in old_way { _ = world.lore.fly(stretch, [scout, chick], chick.hatched) }
  }
}

pub fn found(edit world: World, name: FamilyName, edit rng: random.Rng) {
  claim laws.is_fair_play(old world, world, name)
  claim laws.life_goes_on(old world, world)
  claim every id: BirdId {
    if (old world).birds.row(id) is some(bird) { world.birds.row(id) == bird }
  }

  // Birds that were lent to a family can outlive it, and mustn't be carried off when it starts
  // anew.
  place = if world.flock(name).is_empty() { landing_place(world) } else { world.family(name).place }
  founded = world.date.year

  // A family that starts anew has the same player, so whatever isn't reset here carries on.
  earlier = world.families.get(name) else Family { place, founded }
  family = Family {
    ..earlier,
    place,
    founded,
    order: none,
    is_awaited: true,
    discoveries: 0,
    lessons_given: 0,
  }

  world.families.put(name, family)
  for age in founders_ages { _ = world.add_bird(name, age, edit rng) }
  world.record("The {capitalized(name)} family joined the flyway.")
}

pub fn start_anew(edit world: World, name: FamilyName, edit rng: random.Rng) -> Text {
  if not world.has_died_out(name) { fail Refusal.still_alive }
  found(edit world, name, edit rng)
  "New birds take up the name. They remember nothing."
}

// Newcomers know nothing, so they start beside the flock that knows most. If no flock knows
// anything, they start where they're safe until the next crossing.
fn landing_place(world: World) -> Place {
  choices = world.families.all()
    .to_list()
    .map(((name, family)) => (world.lore.known_to(world.flock(name)).size, family.place))
  match choices.max_by(((known, _)) => known) {
    some((known, place)) if known > 0 => place
    else => world.date.season.goal
  }
}

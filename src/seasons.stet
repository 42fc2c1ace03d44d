// The turn of a season: hardship for the stranded, chicks in summer, old age in winter, and changes
// in the land.
import random
import ./birds { BirdId }
import ./laws
import ./loans
import ./luck { happens }
import ./names { FamilyName, capitalized, listed }
import ./troubles
import ./world { World }

// each bird's percent risk, for each stretch that its flock is short
const hardship_per_stretch = 3
const frailty_per_year = 15  // each old bird's percent risk, for each winter of its old age
const small_family = 10      // A family with fewer birds than this raises two chicks and not one.

pub fn turn(edit world: World, edit rng: random.Rng) {
  claim laws.memories_last(old world, world)
  claim laws.no_family_is_removed(old world, world)
  claim laws.orders_stand(old world, world)
  claim laws.nobody_learns(old world, world)
  claim if laws.is_sound(old world) { laws.birds_stay_or_go_home(old world, world) }
  claim if laws.is_sound(old world) { laws.families_move_only_to_start_again(old world, world) }
  claim if laws.is_sound(old world) { laws.the_living_have_flocks(world) }
  claim if laws.is_sound(old world) { laws.only_the_lost_stay_away(world, (old world).troubles) }

  families = world.families.all().keys()
  for name in families { endure(edit world, name, edit rng) }

  for name in families {
    invariant laws.life_goes_on(old world, world) and laws.nobody_learns(old world, world)

    if world.date.season is :autumn { grow_old(edit world, name, edit rng) }
  }

  // This comes after every death, as a family whose flock has died starts again from a lent bird.
  loans.send_all_home(edit world)
  spec home = world
  prove laws.memories_last(old world, home)
  for name in families {
    invariant laws.life_goes_on(home, world) and laws.nobody_learns(home, world)
    invariant if laws.is_sound(home) { laws.the_living_have_flocks(world) }

    if world.date.season is :spring { nest(edit world, name, edit rng) }
  }

  change_land(edit world, edit rng)
}

fn endure(edit world: World, name: FamilyName, edit rng: random.Rng) {
  claim laws.life_goes_on(old world, world) and laws.nobody_learns(old world, world)

  place = world.family(name).place
  shortfall = place.rows_from(world.date.season.goal)
  flock = world.flock(name)
  if shortfall == 0 or flock.is_empty() { return }

  ordeal = if world.date.season is :spring { "summer" } else { "winter" }
  world.tell(name, "Your flock had to spend the {ordeal} at {place}.")
  for bird in flock {
    if happens(edit rng, hardship_per_stretch * shortfall) {
      world.lose_bird(bird, "didn't survive the {ordeal}")
    }
  }
}

// One grown bird is enough, since it finds a mate on the nesting grounds.
fn nest(edit world: World, name: FamilyName, edit rng: random.Rng) {
  claim laws.life_goes_on(old world, world) and laws.nobody_learns(old world, world)
  claim every id: BirdId {
    if (old world).birds.row(id) is some(bird) { world.birds.row(id) == bird }
  }

  has_parent =
    world.flock(name).any(it => it.family == name and not it.is_youngster(world.date.year))
  if world.family(name).place is not :tundra or not has_parent { return }
  brood = if world.kin(name).size < small_family { 2 } else { 1 }
  chicks = List.filled_by(brood, _ => capitalized(world.add_bird(name, 0, edit rng).name))
  world.tell(name, "{listed(chicks)} hatched this summer.")
}

fn grow_old(edit world: World, name: FamilyName, edit rng: random.Rng) {
  claim laws.life_goes_on(old world, world) and laws.nobody_learns(old world, world)

  for bird in world.kin(name) {
    age = bird.age(world.date.year)
    if age >= birds.old_age and happens(edit rng, frailty_per_year * (age - birds.old_age + 1)) {
      world.lose_bird(bird, "died of old age, at {age}")
    }
  }
}

fn change_land(edit world: World, edit rng: random.Rng) {
  next = troubles.next_season(world.troubles, edit rng)
  before = replace(edit world.troubles, next)
  for trouble in before {
    if next.all(it => it.place != trouble.place) {
      world.record("{trouble.place} is no longer {trouble.condition()}.")
    }
  }

  for trouble in next {
    warning = if trouble.is_closed { "" } else { " It will last one more crossing." }
    if not before.has(trouble) {
      world.record("{trouble.place} is {trouble.condition()}.{warning}")
    }
  }
}

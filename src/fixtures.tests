// Worlds for the other tests to start from.
import random
import ./birds { Bird }
import ./founding
import ./world { World }

// The first day of spring, with the wild flock and these new families at the Delta.
pub fn world_with(families: [Str]) -> World {
  var world = World.new(), rng = random.new(1)
  founding.begin_world(edit world, edit rng)
  for name in families { founding.found(edit world, name, edit rng) }
  world
}

pub fn eldest(world: World, family: Str) -> Bird {
  world.kin(family).min_by(bird => bird.hatched) else panic("the family has died out")
}

// The rules in NOTES.md, as terms for claims. Most compare the world before and after a change.
// They read the tables themselves, so that they can't share a mistake with the game's lookups.
import ./birds { BirdId }
import ./land { Stretch }
import ./world { World }

// Each bird is kept under its own id, which won't be given out again, and only the living know
// anything.
pub spec fn is_sound(world: World) -> Bool {
  every id: BirdId {
    if world.birds.row(id) is some(bird) { bird.id == id and Int(id) <= world.birds_ever }
  }
    and every id: BirdId {
      every stretch: Stretch {
        if world.lore.remembers(id, stretch) { world.birds.row(id) is not none }
      }
    }
}

// ## What birds know

pub spec fn the_living_remember(before: World, after: World) -> Bool {
  every id: BirdId {
    every stretch: Stretch {
      if before.lore.remembers(id, stretch) and after.birds.row(id) is not none {
        after.lore.remembers(id, stretch)
      }
    }
  }
}

pub spec fn nobody_learns(before: World, after: World) -> Bool {
  every id: BirdId {
    every stretch: Stretch {
      if after.lore.remembers(id, stretch) { before.lore.remembers(id, stretch) }
    }
  }
}

// Birds may hatch and die. The others keep their flocks and their memories, and none comes back to
// life.
pub spec fn life_goes_on(before: World, after: World) -> Bool {
  if not is_sound(before) { return true }
  is_sound(after)
    and the_living_remember(before, after)
    and before.birds_ever <= after.birds_ever
    and every id: BirdId {
      if after.birds.row(id) is some(bird) {
        before.birds.row(id) == bird or (Int(id) > before.birds_ever and bird.flock == bird.family)
      }
    }
}

// The rules in NOTES.md, as terms for claims. Most compare the world before and after a change.
// They read the tables themselves, so that they can't share a mistake with the game's lookups.
// Each file in laws/ has the terms for one subject.
part laws/memory, laws/flying, laws/lending, laws/customs, laws/orders, laws/dusk
part laws/fair_play, laws/newcomers

import ./birds { Bird, BirdId, grown_age }
import ./calendar { days_in_season }
import ./customs { Custom }
import ./land { Leg, Place, Stretch }
import ./lore { Lore }
import ./names { FamilyName }
import ./protocol { Command }
import ./troubles { Trouble, is_open }
import ./world { World }

// ## A valid world

// What's true of every world that the game saves.
pub spec fn is_valid(world: World) -> Bool { is_sound(world) and orders_fit(world) }

// Each bird is kept under its own id, which won't be given out again, and only the living know
// anything.
pub spec fn is_sound(world: World) -> Bool {
  every id: BirdId {
    if world.birds.row(id) is some(bird) { bird.id == id and Int(id) <= world.birds_ever }
  }
    and every id: BirdId {
      every stretch: Stretch {
        if world.lore.remembers(id, stretch) { world.birds.row(id) is not none }
      }
    }
}

// Each order sets out from where its flock is, for an open place. A scout is the family's own.
pub spec fn orders_fit(world: World) -> Bool {
  every name: FamilyName {
    if world.families.row(name) is some(family) {
      match family.order {
        some(:fly(leg)) => is_open_from(world, family.place, leg)
        some(:scout(id, leg)) =>
          is_open_from(world, family.place, leg) and world.birds.row(id)?.family == name
        some(:follow(_) | :follow_across(_) | :keep_following(_) | :rest | :roost) | none => true
      }
    }
  }
}

// ## Lookups that the parts share

pub spec fn place_of(world: World, name: FamilyName) -> Place? { world.families.row(name)?.place }

pub spec fn has_flock_at(world: World, name: FamilyName, place: Place) -> Bool {
  place_of(world, name) == place and any id: BirdId { world.birds.row(id)?.flock == name }
}

pub spec fn flock_remembers(world: World, name: FamilyName, stretch: Stretch) -> Bool {
  any id: BirdId {
    world.birds.row(id) is some(bird) and bird.flock == name and world.lore.remembers(id, stretch)
  }
}

pub spec fn keeps(world: World, name: FamilyName, custom: Custom) -> Bool {
  world.families.row(name) is some(family) and family.customs.has(custom)
}

pub spec fn is_open_from(world: World, place: Place, leg: Leg) -> Bool {
  leg.from == place and leg.stretch.joins(place, leg.to) and is_open(world.troubles, leg.to)
}

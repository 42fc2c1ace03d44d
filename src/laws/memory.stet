// What birds know, and how that changes as they learn, hatch and die.
part of laws

// ## Keeping and losing

pub spec fn the_living_remember(before: World, after: World) -> Bool {
  every id: BirdId {
    every stretch: Stretch {
      if before.lore.remembers(id, stretch) and after.birds.row(id) is not none {
        after.lore.remembers(id, stretch)
      }
    }
  }
}

// A sound world stays sound, no living bird forgets, and no dead one comes back.
pub spec fn memories_last(before: World, after: World) -> Bool {
  if not is_sound(before) { return true }
  is_sound(after)
    and the_living_remember(before, after)
    and before.birds_ever <= after.birds_ever
    and every id: BirdId {
      if after.birds.row(id) is not none {
        before.birds.row(id) is not none or Int(id) > before.birds_ever
      }
    }
}

// Birds may hatch and die, and the others keep their flocks and their memories.
pub spec fn life_goes_on(before: World, after: World) -> Bool {
  if not is_sound(before) { return true }
  memories_last(before, after) and every id: BirdId {
    if after.birds.row(id) is some(bird) {
      before.birds.row(id) == bird or (Int(id) > before.birds_ever and bird.flock == bird.family)
    }
  }
}

// This bird is gone with all that it knew, and every other bird and memory is as it was.
pub spec fn just_one_dies(before: World, after: World, dead: BirdId) -> Bool {
  every id: BirdId {
    after.birds.row(id) == if id == dead { none } else { before.birds.row(id) }
  }
    and every id: BirdId {
      every stretch: Stretch {
        after.lore.remembers(id, stretch) == (before.lore.remembers(id, stretch) and id != dead)
      }
    }
}

// ## Learning

pub spec fn nobody_learns(before: World, after: World) -> Bool {
  every id: BirdId {
    every stretch: Stretch {
      if after.lore.remembers(id, stretch) { before.lore.remembers(id, stretch) }
    }
  }
}

pub spec fn is_remembered(world: World, stretch: Stretch) -> Bool {
  any id: BirdId { world.lore.remembers(id, stretch) }
}

pub spec fn nothing_is_discovered(before: World, after: World) -> Bool {
  every id: BirdId {
    every stretch: Stretch {
      if after.lore.remembers(id, stretch) { is_remembered(before, stretch) }
    }
  }
}

// Whether this bird's flock has the order to send it along this stretch today.
pub spec fn is_scout(world: World, id: BirdId, stretch: Stretch) -> Bool {
  world.birds.row(id) is some(bird)
    and world.families.row(bird.flock) is some(family)
    and family.order is some(:scout(chosen, leg))
    and chosen == id
    and leg.stretch == stretch
}

pub spec fn only_scouts_learn(before: World, after: World) -> Bool {
  every id: BirdId {
    every stretch: Stretch {
      if after.lore.remembers(id, stretch) {
        before.lore.remembers(id, stretch) or is_scout(before, id, stretch)
      }
    }
  }
}

// If nobody knew a stretch, whoever knows it now was sent to scout it.
pub spec fn only_scouts_discover(before: World, after: World) -> Bool {
  every id: BirdId {
    every stretch: Stretch {
      if after.lore.remembers(id, stretch) {
        is_remembered(before, stretch) or is_scout(before, id, stretch)
      }
    }
  }
}

// Whoever learned a stretch is a youngster, whose flock has just flown it.
pub spec fn only_pupils_learn(dawn: World, present: Set<FamilyName>, landed: World) -> Bool {
  every id: BirdId {
    every stretch: Stretch {
      if landed.lore.remembers(id, stretch) and not dawn.lore.remembers(id, stretch) {
        dawn.birds.row(id) is some(bird)
          and dawn.date.year - bird.hatched < grown_age
          and place_of(landed, bird.flock) is some(stop)
          and may_fly(dawn, present, bird.flock, stretch, stop)
      }
    }
  }
}

// A bird learns a stretch only by scouting it, or as a youngster whose flock flew it that day.
pub spec fn birds_learn_by_flying(dawn: World, present: Set<FamilyName>, dusk: World) -> Bool {
  every id: BirdId {
    every stretch: Stretch {
      if dusk.lore.remembers(id, stretch) and not dawn.lore.remembers(id, stretch) {
        is_scout(dawn, id, stretch)
          or (dawn.birds.row(id) is some(bird)
            and dawn.date.year - bird.hatched < grown_age
            and any stop: Place {
              may_fly(dawn, present, bird.flock, stretch, stop)
                and stays_or_goes_home(dawn, dusk, bird, stop)
            })
      }
    }
  }
}

// ## Lines of teachers

// Lessons may be dropped, but none is added or rewritten.
pub spec fn lessons_stand(before: World, after: World) -> Bool {
  every id: BirdId {
    every stretch: Stretch {
      if after.lore.lesson(id, stretch) is some(lesson) {
        before.lore.lesson(id, stretch) == lesson
      }
    }
  }
}

// Whoever knows a stretch has the same lesson as before, and so has its teacher, and so on back.
pub spec fn lines_of_teachers_stay(before: World, after: World) -> Bool {
  lessons_stand(before, after) and every id: BirdId {
    every stretch: Stretch {
      match after.lore.lesson(id, stretch) {
        some(lesson) => if lesson.teacher is some(teacher) {
          after.lore.lesson(teacher, stretch) is not none
        } else {
          true
        }
        none => not after.lore.remembers(id, stretch)
      }
    }
  }
}

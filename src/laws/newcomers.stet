// Which family may be removed to make room for a newcomer, and what that leaves alone.
part of laws

pub spec fn is_extinct(world: World, name: FamilyName) -> Bool {
  every id: BirdId {
    if world.birds.row(id) is some(bird) { bird.family != name and bird.flock != name }
  }
}

// It has no guest, and no bird out on loan.
pub spec fn keeps_to_itself(world: World, name: FamilyName) -> Bool {
  every id: BirdId {
    if world.birds.row(id) is some(bird) { (bird.family == name) == (bird.flock == name) }
  }
}

pub spec fn may_retire(world: World, name: FamilyName, now: Moment, keep: Duration) -> Bool {
  world.families.row(name)?.last_visit is some(visit)
    and now - visit.time >= keep
    and keeps_to_itself(world, name)
}

// Every family is as it was, unless it was extinct or could be retired, and has been removed.
pub spec fn removes_only_extinct_or_abandoned(
  before: World,
  after: World,
  now: Moment,
  keep: Duration,
) -> Bool {
  every name: FamilyName {
    if before.families.row(name) is some(family) and after.families.row(name) != family {
      after.families.row(name) is none
        and (is_extinct(before, name) or may_retire(before, name, now, keep))
    }
  }
}

pub spec fn was_removed(before: World, after: World, name: FamilyName) -> Bool {
  before.families.row(name) is not none and after.families.row(name) is none
}

// Each family still exists, though it may have moved, changed or died out.
pub spec fn no_family_is_removed(before: World, after: World) -> Bool {
  every name: FamilyName { not was_removed(before, after, name) }
}

pub spec fn at_most_one_is_removed(before: World, after: World) -> Bool {
  every name: FamilyName {
    every other: FamilyName {
      if was_removed(before, after, name) and was_removed(before, after, other) { other == name }
    }
  }
}

// A family that's removed leaves no birds. Every other bird is as it was, and where it was, and
// only the newcomer gains any.
pub spec fn remaining_birds_stay(before: World, after: World, newcomer: FamilyName) -> Bool {
  every id: BirdId {
    match before.birds.row(id) {
      some(bird) if was_removed(before, after, bird.family) => after.birds.row(id) is none
      some(bird) =>
        after.birds.row(id) == bird and place_of(after, bird.flock) == place_of(before, bird.flock)
      none => after.birds.row(id) is none or after.birds.row(id)?.family == newcomer
    }
  }
}

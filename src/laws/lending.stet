// How lent birds travel alone, and go home.
part of laws

// ## Traveling alone

// Whether a bird could get from one place to another alone, by open stretches that it knows.
pub spec fn knows_a_way(
  lore: Lore,
  troubles: [Trouble],
  id: BirdId,
  from: Place,
  to: Place,
) -> Bool {
  opaque
  any trail: List<Place> {
    trail.has(to) and knows_trail(lore, troubles, id, from, trail)
  }
}

// Each place on the trail is its start, or is open and one known stretch from an earlier one.
pub spec fn knows_trail(
  lore: Lore,
  troubles: [Trouble],
  id: BirdId,
  from: Place,
  trail: [Place],
) -> Bool {
  every at, place in trail {
    place == from
      or (is_open(troubles, place) and any earlier in 0..at {
        any stretch: Stretch {
          stretch.joins(trail[earlier], place) and lore.remembers(id, stretch)
        }
      })
  }
}

// ## Going home

// No bird hatches, dies or changes, except that some go home.
pub spec fn birds_only_go_home(before: World, after: World) -> Bool {
  every id: BirdId {
    match before.birds.row(id) {
      some(bird) => after.birds.row(id) == bird
        or after.birds.row(id) == Bird { ..bird, flock: bird.family }
      none => after.birds.row(id) is none
    }
  }
}

// A bird whose flock was at `stop` is still there with it, or has gone home by a way that it knows.
pub spec fn stays_or_goes_home(before: World, after: World, bird: Bird, stop: Place) -> Bool {
  now = after.birds.row(bird.id) else return true
  end = place_of(after, now.flock) else return false
  if now.flock == bird.flock { return end == stop }
  now.flock == bird.family and knows_a_way(after.lore, before.troubles, bird.id, stop, end)
}

pub spec fn birds_stay_or_go_home(before: World, after: World) -> Bool {
  every id: BirdId {
    if before.birds.row(id) is some(bird) and place_of(before, bird.flock) is some(stop) {
      stays_or_goes_home(before, after, bird, stop)
    }
  }
}

// None of the birds that flew with this family still does.
pub spec fn has_new_flock(before: World, after: World, name: FamilyName) -> Bool {
  every id: BirdId {
    if before.birds.row(id)?.flock == name { after.birds.row(id)?.flock != name }
  }
}

// A family moves only to start again, without its old flock, where a lent bird of its own was.
pub spec fn families_move_only_to_start_again(before: World, after: World) -> Bool {
  every name: FamilyName {
    place_of(after, name) == place_of(before, name)
      or (has_new_flock(before, after, name) and any id: BirdId {
        before.birds.row(id) is some(bird)
          and bird.family == name
          and bird.flock != name
          and place_of(before, bird.flock) == place_of(after, name)
      })
  }
}

// Each family that has a living bird has a flock to guide, if only of guests.
pub spec fn the_living_have_flocks(world: World) -> Bool {
  every id: BirdId {
    if world.birds.row(id) is some(bird) {
      any member: BirdId { world.birds.row(member)?.flock == bird.family }
    }
  }
}

// A bird is away from its family only if it's somewhere else, and knows no open way there.
pub spec fn only_the_lost_stay_away(world: World, troubles: [Trouble]) -> Bool {
  every id: BirdId {
    if world.birds.row(id) is some(bird) and bird.flock != bird.family {
      place_of(world, bird.flock) is some(from)
        and place_of(world, bird.family) is some(home)
        and from != home
        and not knows_a_way(world.lore, troubles, id, from, home)
    }
  }
}

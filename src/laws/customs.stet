// What customs may do while a player is away.
part of laws

// ## `shelter` and `teach`

// Whether the flock knows a route from this place to its goal that takes at most this many days.
pub spec fn is_in_time(world: World, name: FamilyName, from: Place, days: Int) -> Bool {
  decreases max(days, 0)

  from == world.date.season.goal
    or (days > 0 and any leg: Leg {
      is_open_from(world, from, leg)
        and flock_remembers(world, name, leg.stretch)
        and is_in_time(world, name, leg.to, days - 1)
    })
}

// A flock that's left to its customs, and ends the day at `stop`, isn't made late by them. With
// `shelter`, it's still in time if it was. With `teach` alone, it's a day nearer if it knew a route
// that goes onward every day.
pub spec fn customs_keep_time(dawn: World, name: FamilyName, stop: Place) -> Bool {
  family = dawn.families.row(name) else return true
  if family.order is not none { return true }
  days = if family.customs.has(:shelter) {
    days_in_season - dawn.date.day + 1
  } else {
    (family.place.row - dawn.date.season.goal.row).abs()
  }

  if (family.customs.has(:shelter) or family.customs.has(:teach))
      and is_in_time(dawn, name, family.place, days) {
    is_in_time(dawn, name, stop, days - 1)
  } else {
    true
  }
}

// ## `guide`

// It keeps `guide`, and has no bird out on loan.
pub spec fn may_lend_guide(world: World, name: FamilyName) -> Bool {
  keeps(world, name, :guide) and every id: BirdId {
    if world.birds.row(id) is some(bird) and bird.family == name { bird.flock == name }
  }
}

pub spec fn may_guide(world: World, bird: Bird) -> Bool {
  may_lend_guide(world, bird.family) and world.date.year - bird.hatched >= grown_age
}

// No bird hatches, dies or changes, except that guides join other flocks, by ways that they know.
pub spec fn only_guides_move(before: World, after: World) -> Bool {
  every id: BirdId {
    match before.birds.row(id) {
      some(bird) => after.birds.row(id) == bird
        or (may_guide(before, bird)
          and after.birds.row(id) is some(now)
          and now == Bird { ..bird, flock: now.flock }
          and place_of(before, bird.flock) is some(from)
          and place_of(before, now.flock) is some(to)
          and knows_a_way(before.lore, before.troubles, id, from, to))
      none => after.birds.row(id) is none
    }
  }
}

pub spec fn flocks_keep_their_ways(before: World, after: World) -> Bool {
  every name: FamilyName {
    every stretch: Stretch {
      if flock_remembers(before, name, stretch) { flock_remembers(after, name, stretch) }
    }
  }
}

// All that's promised of a dawn's loans. A family's record has its order, and when it last played.
pub spec fn is_fair_dawn(before: World, after: World) -> Bool {
  identical(after.families, before.families)
    and identical(after.lore, before.lore)
    and after.date == before.date
    and after.birds_ever == before.birds_ever
    and if is_sound(before) {
      only_guides_move(before, after) and flocks_keep_their_ways(before, after)
    } else {
      true
    }
}

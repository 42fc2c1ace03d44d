// Where flocks may fly, and so where birds and families may end a day.
part of laws

// ## A day's flights

// The same families are at the same places. The rest of their records may have changed.
pub spec fn families_keep_their_places(before: World, after: World) -> Bool {
  every name: FamilyName { place_of(after, name) == place_of(before, name) }
}

// Its player told it to follow today, or told it to follow across and is still connected.
pub spec fn is_led(dawn: World, present: Set<FamilyName>, name: FamilyName) -> Bool {
  match dawn.families.row(name)?.order {
    some(:follow(_) | :follow_across(_)) => true
    some(:keep_following(_)) => present.has(name)
    else => false
  }
}

// A flock flies only what one of its living members knows. If it's led, it will do for a member of
// any flock at the same place to know it.
pub spec fn may_fly(
  dawn: World,
  present: Set<FamilyName>,
  name: FamilyName,
  stretch: Stretch,
  to: Place,
) -> Bool {
  dawn.families.row(name) is some(family)
    and stretch.joins(family.place, to)
    and is_open(dawn.troubles, to)
    and any leader: FamilyName {
      (leader == name or is_led(dawn, present, name))
        and place_of(dawn, leader) == family.place
        and flock_remembers(dawn, leader, stretch)
    }
}

// Whether a flock may be at this place once the day's flights have landed.
pub spec fn may_land(dawn: World, present: Set<FamilyName>, name: FamilyName, stop: Place) -> Bool {
  place_of(dawn, name) == stop
    or any stretch: Stretch { may_fly(dawn, present, name, stretch, stop) }
}

pub spec fn flocks_fly_by_memory(dawn: World, present: Set<FamilyName>, landed: World) -> Bool {
  every name: FamilyName {
    if place_of(landed, name) is some(stop) { may_land(dawn, present, name, stop) }
  }
}

// ## A whole day, which may also turn the season

// Each bird ends the day where its flock could fly, or has gone home from there.
pub spec fn birds_travel_by_memory(dawn: World, present: Set<FamilyName>, dusk: World) -> Bool {
  every id: BirdId {
    if dawn.birds.row(id) is some(bird) and place_of(dawn, bird.flock) is not none {
      any stop: Place {
        may_land(dawn, present, bird.flock, stop) and stays_or_goes_home(dawn, dusk, bird, stop)
      }
    }
  }
}

// Any bird that flew with this family and still does is a guest, whose own family keeps `guide`.
pub spec fn has_new_flock_but_for_guides(before: World, after: World, name: FamilyName) -> Bool {
  every id: BirdId {
    if before.birds.row(id)?.flock == name
        and after.birds.row(id) is some(bird)
        and bird.flock == name {
      bird.family != name and keeps(after, bird.family, :guide)
    }
  }
}

// Each family ends the day where its flock could fly. Or else the season has turned, and it has
// started again without that flock, where the hosts of one of its birds could fly.
pub spec fn families_travel_by_memory(dawn: World, present: Set<FamilyName>, dusk: World) -> Bool {
  every name: FamilyName {
    if place_of(dusk, name) is some(end) {
      may_land(dawn, present, name, end)
        or (dawn.date.day == days_in_season
          and has_new_flock_but_for_guides(dawn, dusk, name)
          and any id: BirdId {
            dawn.birds.row(id) is some(bird)
              and bird.family == name
              and bird.flock != name
              and may_land(dawn, present, bird.flock, end)
          })
    }
  }
}

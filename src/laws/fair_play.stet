// What one player's command leaves alone.
part of laws

// Every other family's birds are as they were, and where they were, even those that fly with this
// one. No bird is added to another family.
pub spec fn others_birds_stay(before: World, after: World, name: FamilyName) -> Bool {
  every id: BirdId {
    match before.birds.row(id) {
      some(bird) => bird.family == name
        or (after.birds.row(id) == bird
          and place_of(after, bird.flock) == place_of(before, bird.flock))
      none => after.birds.row(id) is none or after.birds.row(id)?.family == name
    }
  }
}

// Every other family has the same order, place and record as before.
pub spec fn other_families_are_unchanged(before: World, after: World, name: FamilyName) -> Bool {
  every other: FamilyName {
    other == name or after.families.row(other) == before.families.row(other)
  }
}

// No bird dies, and each is where it was, or has gone by open stretches that it knows.
pub spec fn birds_go_by_known_ways(before: World, after: World) -> Bool {
  every id: BirdId {
    if before.birds.row(id) is some(bird) and place_of(before, bird.flock) is some(from) {
      after.birds.row(id) is some(now)
        and place_of(after, now.flock) is some(to)
        and (from == to or knows_a_way(before.lore, before.troubles, id, from, to))
    }
  }
}

// All that's promised of anything that this family's player does.
pub spec fn is_fair_play(before: World, after: World, name: FamilyName) -> Bool {
  identical(after.lore, before.lore)
    and after.date == before.date
    and other_families_are_unchanged(before, after, name)
    and if is_valid(before) {
      is_valid(after)
        and others_birds_stay(before, after, name)
        and birds_go_by_known_ways(before, after)
    } else {
      true
    }
}

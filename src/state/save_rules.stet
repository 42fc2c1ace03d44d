// The rules that every change has to follow. Two are checked on each save, and the rest are proved.
part of state

pub State is saved_state.Stored {
  fn rules(before: State, after: State, edit tx: saved_state.Tx) {
    knew_the_way = unattended_knew_the_way(before.world, after.world)
    have_forgotten = the_dead_forgot(before.world, after.world)
    tx.guard_rule("an unattended flock flies only what it knows", knew_the_way)
    tx.guard_rule("the dead know nothing", have_forgotten)

    // These are proved of every day, command and founding, and of any change that's added later.
    if not tx.skips_proof {
      prove if laws.families_keep_their_places(before.world, after.world) {
        laws.families_travel_by_memory(before.world, Set(), after.world)
      }

      proved require if laws.is_valid(before.world) { laws.is_valid(after.world) }
      proved require if laws.is_valid(before.world) {
        laws.the_living_remember(before.world, after.world)
      }

      // A world's first change gives it a past, in which its first bird scouted.
      proved require if laws.is_valid(before.world) and before.world.birds_ever > 0 {
        laws.only_scouts_discover(before.world, after.world)
      }

      // A family goes only from a full world.
      proved require if before.accounts.size() < max_players and laws.is_valid(before.world) {
        laws.no_family_is_removed(before.world, after.world)
      }

      // The checks above never reject the game's own change, which would stop time if it's a day.
      proved require if laws.is_valid(before.world) { have_forgotten }
      proved require if laws.is_valid(before.world) { knew_the_way }
    }
  }
}

pub proof fn a_new_world_is_valid() { claim laws.is_valid(State {}.world) }

fn unattended_knew_the_way(before: World, after: World) -> Bool {
  claim if laws.is_sound(before)
      and laws.is_sound(after)
      and laws.memories_last(before, after)
      and any present: Set<FamilyName> { laws.families_travel_by_memory(before, present, after) } {
    result
  }

  after.families.all_changes(before.families, (name, old_row, new_row) => {
    (some(was), some(now)) = (old_row, new_row) else return true
    if was.place == now.place or was.order is not none or before.flock(name).is_empty() {
      return true
    }

    knew_the_way =
      land.leg_between(was.place, now.place) is some(leg) and before.flock_knows(name, leg.stretch)
    knew_the_way or has_started_again(before, after, name)
  })
}

// A flock can empty on the season's last day, as its birds die or go home. Its family then starts
// again where a lent bird of its own is. That's no flight, since none of the old flock goes there
// with it. But a guest that went home may be lent to it again at dawn, by `guide`.
fn has_started_again(before: World, after: World, name: FamilyName) -> Bool {
  before.date.day == calendar.days_in_season
    and before.kin(name).any(bird => bird.flock != name)
    and after.flock(name).all(bird => {
      before.birds.get(bird.id)?.flock != name
        or (bird.family != name and after.keeps(bird.family, :guide))
    })
}

fn the_dead_forgot(before: World, after: World) -> Bool {
  claim if laws.is_sound(after) { result }

  after.birds.all_old_rows(before.birds, bird => {
    after.birds.has(bird.id) or after.lore.known_to([bird]).is_empty()
  })
}

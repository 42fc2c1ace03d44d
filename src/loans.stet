// Lending a leader. Until it goes home, it's a full member of the borrower's flock: it guides that
// flock even when it's unattended, teaches its youngsters, and shares its dangers.
import ./birds { Bird, BirdId }
import ./land { Place }
import ./laws
import ./names { FamilyName, capitalized }
import ./refusal { Refusal }
import ./routes
import ./world { World }

pub fn lend(edit world: World, owner: FamilyName, bird_name: Str, borrower: FamilyName) -> Text {
  claim laws.is_fair_play(old world, world, owner)

  bird = world.grown_bird_at_home(owner, bird_name)
  world.check_family(borrower)
  if borrower == owner { fail Refusal.own_family }
  if world.flock(borrower).is_empty() { fail Refusal.empty_flock }
  if world.has_arrived(borrower) { fail Refusal.has_arrived }
  if not can_join(world, bird, borrower) { fail Refusal.out_of_reach }

  hand_over(edit world, bird, borrower)
  "{capitalized(bird.name)} flies with the {capitalized(borrower)} flock until the season turns."
}

pub fn hand_over(edit world: World, bird: Bird, borrower: FamilyName) {
  world.move_bird(bird.id, borrower)
  world.tell_of_guest(borrower, "{bird} has been lent to your flock for this crossing.")
}

fn can_join(world: World, bird: Bird, flock: FamilyName) -> Bool {
  claim laws.place_of(world, bird.flock) is some(from)
    and laws.place_of(world, flock) is some(to)
    and result == laws.knows_a_way(world.lore, world.troubles, bird.id, from, to)
  claim if laws.place_of(world, bird.flock) == laws.place_of(world, flock) { result }

  reach_of(world, bird).has(world.family(flock).place)
}

// A bird that travels alone has only its own memory to go by.
pub fn reach_of(world: World, bird: Bird) -> Set<Place> {
  claim laws.place_of(world, bird.flock) is some(from) and result.has(from) and every to: Place {
    result.has(to) == laws.knows_a_way(world.lore, world.troubles, bird.id, from, to)
  }

  from = world.family(bird.flock).place
  (known, closed) = (world.lore.known_to([bird]), world.closed())
  prove every trail: List<Place> {
    routes.is_trail(trail, from, known, closed)
      == laws.knows_trail(world.lore, world.troubles, bird.id, from, trail)
  }

  routes.reachable(from, known, closed)
}

pub fn send_all_home(edit world: World) {
  claim if laws.is_sound(old world) { laws.birds_only_go_home(old world, world) }
  claim if laws.is_sound(old world) { laws.birds_stay_or_go_home(old world, world) }
  claim if laws.is_sound(old world) { laws.families_move_only_to_start_again(old world, world) }
  claim laws.no_family_is_removed(old world, world)
  claim laws.orders_stand(old world, world)
  claim laws.the_living_have_flocks(world)
  claim if laws.is_sound(old world) { laws.only_the_lost_stay_away(world, world.troubles) }

  var leaving = birds_away(world)
  loop {
    invariant laws.orders_stand(old world, world)
    invariant if laws.is_sound(old world) { laws.birds_only_go_home(old world, world) }
    invariant if laws.is_sound(old world) { laws.birds_stay_or_go_home(old world, world) }
    invariant if laws.is_sound(old world) {
      laws.families_move_only_to_start_again(old world, world)
    }

    invariant if laws.is_sound(old world) {
      every bird in leaving {
        (old world).birds.row(bird.id) == bird and bird.flock != bird.family
      }
    }

    for bird in leaving {
      invariant laws.orders_stand(old world, world)
      invariant if laws.is_sound(old world) { laws.birds_only_go_home(old world, world) }
      invariant if laws.is_sound(old world) { laws.birds_stay_or_go_home(old world, world) }
      invariant if laws.is_sound(old world) {
        laws.families_move_only_to_start_again(old world, world)
      }

      go_home(edit world, bird)
    }

    // Since a bird was considered, its family's last guest may have left, or the family may have
    // started again within its reach. The first such bird gets home in the next round, so this
    // ends.
    away = birds_away(world)
    leaving = away.filter(bird => not world.has_flock(bird.family))
    if leaving.is_empty() {
      leaving = away.filter(bird => can_join(world, bird, bird.family))
    }

    if leaving.is_empty() { break }
  }

  for bird in birds_away(world) {
    hosts = capitalized(bird.flock)
    world.tell(bird.family, "{bird} knows no way home, and stays with the {hosts} flock.")
  }
}

fn birds_away(world: World) -> List<Bird> {
  claim every bird in result {
    bird.flock != bird.family and any id: BirdId { world.birds.row(id) == bird }
  }

  claim every id: BirdId {
    if world.birds.row(id) is some(bird) and bird.flock != bird.family { result.has(bird) }
  }

  world.birds.all().values().filter(bird => bird.flock != bird.family)
}

// Does nothing if the bird knows no way.
fn go_home(edit world: World, bird: Bird) {
  // If there's no flock left to go home to, the family starts again from where this bird is.
  if not world.has_flock(bird.family) {
    place = world.family(bird.flock).place
    world.edit_family(bird.family, family => { family.place = place })
  }

  if can_join(world, bird, bird.family) {
    world.move_bird(bird.id, bird.family)
    world.tell_of_guest(bird.flock, "{bird} has gone home.")
    world.tell(bird.family, "{bird} has come home.")
  }
}

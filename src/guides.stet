// The custom `guide`: each dawn, families lend the leaders that they can spare to stuck flocks.
import ./birds { Bird, BirdId }
import ./flights
import ./land { Place, Stretch }
import ./laws
import ./loans
import ./names { FamilyName, capitalized }
import ./routes
import ./world { World }

// A bird that its family can spare, and the places from which it could lead a flock to the goal.
data Offer { bird: Bird, places: List<Place> }

// The bird is at home, a flockmate knows each stretch that it does, and it can get to each place.
spec fn is_fair(world: World, offer: Offer) -> Bool {
  bird = offer.bird
  world.birds.row(bird.id) == bird
    and bird.flock == bird.family
    and is_spare(world, bird)
    and every place in offer.places {
      place == world.date.season.goal or knows_a_stretch(world, bird)
    }
    and laws.place_of(world, bird.flock) is some(from)
    and every to in offer.places {
      laws.knows_a_way(world.lore, world.troubles, bird.id, from, to)
    }
}

spec fn knows_a_stretch(world: World, bird: Bird) -> Bool {
  any stretch: Stretch { world.lore.remembers(bird.id, stretch) }
}

spec fn is_spare(world: World, bird: Bird) -> Bool {
  every stretch: Stretch {
    if world.lore.remembers(bird.id, stretch) {
      any id: BirdId {
        id != bird.id
          and world.birds.row(id)?.flock == bird.flock
          and world.lore.remembers(id, stretch)
      }
    }
  }
}

pub fn lend_all(edit world: World) {
  claim laws.is_fair_dawn(old world, world)
  claim if laws.is_sound(old world) and laws.the_living_have_flocks(old world) {
    laws.the_living_have_flocks(world)
  }

  families = world.families.all().keys()  // in alphabetical order
  lenders = families.filter(name => is_lender(world, name))
  if lenders.is_empty() { return }
  stuck = families.filter(name => flights.is_stuck(world, name))
  if stuck.is_empty() { return }

  // Offers are worked out once, as there may be thousands of birds for each of hundreds of flocks.
  // A loan changes no other family's, since a flock that has an offer to make isn't stuck.
  var offers = lenders.flat_map(name => offers_of(world, name))
  for name in stuck {
    invariant laws.is_fair_dawn(old world, world)
    invariant if laws.is_sound(old world) and laws.the_living_have_flocks(old world) {
      laws.the_living_have_flocks(world)
    }

    invariant if laws.is_sound(old world) {
      every offer in offers {
        is_fair(old world, offer) and laws.may_guide(old world, offer.bird)
      }
    }

    // No bird has left a flock that still has an offer.
    invariant if laws.is_sound(old world) {
      every offer in offers {
        every id: BirdId {
          if (old world).birds.row(id)?.flock == offer.bird.flock {
            world.birds.row(id) == (old world).birds.row(id)
          }
        }
      }
    }

    place = world.family(name).place
    bird = offers.first_where(offer => offer.places.has(place))?.bird else continue
    offers.retain(offer => offer.bird.family != bird.family)
    prove place != world.date.season.goal
    prove if laws.is_sound(old world) { world.birds.row(bird.id) == bird and is_spare(world, bird) }
    lend(edit world, bird, name)
  }
}

fn lend(edit world: World, bird: Bird, stuck: FamilyName) {
  claim (old world).birds.row(bird.id) is some(was)
    and world.birds.row(bird.id) == Bird { ..was, flock: stuck }
  claim every id: BirdId {
    id == bird.id or world.birds.row(id) == (old world).birds.row(id)
  }

  claim if (old world).birds.row(bird.id) == bird and is_spare(old world, bird) {
    laws.flocks_keep_their_ways(old world, world)
  }

  claim if (old world).birds.row(bird.id) == bird
      and is_spare(old world, bird)
      and knows_a_stretch(old world, bird)
      and laws.the_living_have_flocks(old world) {
    laws.the_living_have_flocks(world)
  }

  loans.hand_over(edit world, bird, stuck)
  world.tell(bird.family, "{bird} has been lent to guide the {capitalized(stuck)} flock.")
}

fn is_lender(world: World, name: FamilyName) -> Bool {
  claim result == laws.may_lend_guide(world, name)

  world.keeps(name, :guide) and world.kin(name).all(bird => bird.flock == name)
}

// The eldest bird comes first, with ties going by name.
fn offers_of(world: World, name: FamilyName) -> List<Offer> {
  claim if laws.is_sound(world) {
    every offer in result {
      is_fair(world, offer)
        and offer.bird.family == name
        and world.date.year - offer.bird.hatched >= birds.grown_age
    }
  }

  world.flock(name)
    .filter(bird => bird.family == name and not bird.is_youngster(world.date.year))
    .filter(bird => can_spare(world, bird))
    .sorted_by(bird => (bird.hatched, bird.name[..]))
    .map(bird => Offer { bird, places: where_it_can_help(world, bird) })
}

fn can_spare(world: World, bird: Bird) -> Bool {
  claim if result and laws.is_sound(world) { is_spare(world, bird) }

  flock = world.flock(bird.flock)
  world.lore.known_to([bird]).all(stretch => {
    flock.any(other => other.id != bird.id and world.lore.knows(other.id, stretch))
  })
}

fn where_it_can_help(world: World, bird: Bird) -> List<Place> {
  claim laws.place_of(world, bird.flock) is some(from) and every to in result {
    laws.knows_a_way(world.lore, world.troubles, bird.id, from, to)
  }

  claim every place in result {
    place == world.date.season.goal or knows_a_stretch(world, bird)
  }

  (known, days) = (world.lore.known_to([bird]), world.date.days_left())
  reach = loans.reach_of(world, bird)
  routes.starts_within(days, world.date.season.goal, known, world.closed())
    .filter(place => reach.has(place))
}

// The custom `guide`: each dawn, families lend the leaders that they can spare to stuck flocks.
import ./birds { Bird }
import ./flights
import ./land { Place }
import ./loans
import ./names { FamilyName, capitalized }
import ./routes
import ./world { World }

// A bird that its family can spare, and the places from which it could lead a flock to the goal.
data Offer { bird: Bird, places: List<Place> }

pub fn lend_all(edit world: World) {
  families = world.families.all().keys()  // in alphabetical order
  lenders = families.filter(name => is_lender(world, name))
  if lenders.is_empty() { return }
  stuck = families.filter(name => flights.is_stuck(world, name))
  if stuck.is_empty() { return }

  // Offers are worked out once, as there may be thousands of birds for each of hundreds of flocks.
  // A loan changes no other family's, since a flock that has an offer to make isn't stuck.
  var offers = lenders.flat_map(name => offers_of(world, name))
  for name in stuck {
    place = world.family(name).place
    bird = offers.first_where(offer => offer.places.has(place))?.bird else continue
    offers.retain(offer => offer.bird.family != bird.family)
    loans.hand_over(edit world, bird, name)
    world.tell(bird.family, "{bird} has been lent to guide the {capitalized(name)} flock.")
  }
}

fn is_lender(world: World, name: FamilyName) -> Bool {
  world.keeps(name, :guide) and world.kin(name).all(bird => bird.flock == name)
}

// The eldest bird comes first, with ties going by name.
fn offers_of(world: World, name: FamilyName) -> List<Offer> {
  flock = world.flock(name)
  flock
    .filter(bird => bird.family == name and not bird.is_youngster(world.date.year))
    .filter(bird => can_spare(world, flock, bird))
    .sorted_by(bird => (bird.hatched, bird.name[..]))
    .map(bird => Offer { bird, places: where_it_can_help(world, bird) })
}

fn can_spare(world: World, flock: [Bird], bird: Bird) -> Bool {
  world.lore.known_to([bird]).all(stretch => {
    flock.any(other => other.id != bird.id and world.lore.knows(other.id, stretch))
  })
}

fn where_it_can_help(world: World, bird: Bird) -> List<Place> {
  (known, days) = (world.lore.known_to([bird]), world.date.days_left())
  reach = loans.reach_of(world, bird)
  routes.starts_within(days, world.date.season.goal, known, world.closed())
    .filter(place => reach.has(place))
}

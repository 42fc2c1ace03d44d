// A player's order for the day. It's checked here, and carried out when the day ends. Until then,
// another order replaces it. At dawn it expires, or is carried over.
import ./flights
import ./land { Leg, Place }
import ./laws
import ./names { FamilyName, capitalized }
import ./refusal { Refusal }
import ./scouting
import ./world { Family, Order, World }

// ## Giving an order
// The function for each order returns what to tell the player.

fn give(edit world: World, name: FamilyName, order: Order) {
  world.edit_family(name, family => { family.order = order })
}

// With no place, the flock takes the way that it would have chosen.
pub fn fly(edit world: World, name: FamilyName, to: Place?) -> Text {
  claim laws.is_fair_play(old world, world, name)

  leg = match to {
    some(place) => open_leg(world, name, place)
    none if world.has_arrived(name) => fail Refusal.has_arrived
    none => flights.own_route(world, name).first() else {
      knows_the_way = world.has_flock(name) and not flights.is_stuck(world, name)
      fail if knows_the_way { Refusal.out_of_days } else { Refusal.no_leader }
    }
  }

  if not world.flock_knows(name, leg.stretch) { fail Refusal.no_leader }
  give(edit world, name, :fly(leg))
  "Your flock will fly to {leg.to}."
}

pub fn follow(edit world: World, name: FamilyName, leader: FamilyName) -> Text {
  check_leader(world, name, leader)
  give(edit world, name, :follow(leader))
  "Your flock will go where the {capitalized(leader)} flock goes today."
}

pub fn follow_across(edit world: World, name: FamilyName, leader: FamilyName) -> Text {
  check_leader(world, name, leader)
  if world.has_arrived(name) { fail Refusal.has_arrived }
  give(edit world, name, :follow_across(leader))
  warning = "After today, it flies a stretch that it doesn't know only while you're connected."
  "Your flock will go where the {capitalized(leader)} flock goes, all the way across.\n{warning}"
}

fn check_leader(world: World, name: FamilyName, leader: FamilyName) {
  world.check_family(leader)
  if leader == name { fail Refusal.own_family }
  if not world.neighbors(name).has(leader) { fail Refusal.not_here }
}

pub fn scout(edit world: World, name: FamilyName, bird_name: Str, to: Place) -> Text {
  claim laws.is_fair_play(old world, world, name)

  bird = world.grown_bird_at_home(name, bird_name)
  leg = open_leg(world, name, to)
  if world.lore.knows(bird.id, leg.stretch) { fail Refusal.already_knows }
  give(edit world, name, :scout(bird.id, leg))
  "{capitalized(bird.name)} will scout {to}, with a {scouting.risk(world, leg)}% risk of never coming back."
}

pub fn rest(edit world: World, name: FamilyName) -> Text {
  give(edit world, name, :rest)
  "Your flock will rest at {world.family(name).place}."
}

fn open_leg(world: World, name: FamilyName, to: Place) -> Leg {
  claim if succeeds {
    laws.place_of(world, name) is some(from) and laws.is_open_from(world, from, result)
  }

  from = world.family(name).place
  leg = land.leg_between(from, to) else fail Refusal.no_stretch(from, to)
  if world.closed().has(to) { fail Refusal.closed(to) }
  leg
}

// ## At dawn

// An order lasts one day, unless it's to follow across. Every family that had one is awaited the
// next day. That includes a flock that roosts or goes on following, but as it begins the day with
// an order, the day doesn't have to wait for one.
pub fn expire_all(edit world: World) {
  claim laws.families_keep_their_places(old world, world)
  claim laws.orders_expire(old world, world)
  claim every name: FamilyName { laws.following_goes_on(old world, world, name) }

  families = world.families.all().to_list()
  for done, (name, family) in families {
    invariant laws.families_keep_their_places(old world, world)
    invariant every other: FamilyName {
      world.families.row(other) == (old world).families.row(other)
        or (laws.order_expires(old world, world, other)
          and laws.following_goes_on(old world, world, other))
    }

    invariant every (other, _) in families[..done] {
      laws.order_expires(old world, world, other)
        and laws.following_goes_on(old world, world, other)
    }

    prove (old world).families.row(name) == family
    is_awaited = family.order is not none
    order: Order? = if is_awaited and world.has_arrived(name) {
      :roost
    } else if family.leader_across() is some(leader) and world.date.day > 1 {
      carry_over(edit world, name, leader)
    } else {
      none
    }

    next = Family { ..family, order, is_awaited }
    if next != family { world.families.put(name, next) }
  }
}

// If the flock can't follow any longer, this tells its player, and returns none.
fn carry_over(edit world: World, name: FamilyName, leader: FamilyName) -> Order? {
  claim result is none or result == :keep_following(leader)
  claim if laws.place_of(world, name) is some(place) {
    (result is not none)
      == (laws.has_flock_at(world, name, place) and laws.has_flock_at(world, leader, place))
  }

  reason = if not world.has_flock(name) {
    "it has no birds"
  } else if not world.has_flock_at(leader, world.family(name).place) {
    "that flock isn't here"
  } else {
    return :keep_following(leader)
  }

  world.tell(name, "Your flock has stopped following {capitalized(leader)}, as {reason}.")
  none
}

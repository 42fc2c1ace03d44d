// The rules for when a day ends. pace.stet only keeps time, and asks these.
//
// A day is *due* once its orders are all in, or `--day` has run out, unless a latecomer extends it.
// Even then it waits for lost connections. But it waits for nobody beyond twice `--day`.
import ./laws
import ./names { FamilyName }
import ./presence { RollCall }
import ./state { State }
import ./world { World }

// What's known of today apart from the saved world. A restart makes a new one, and so does a day
// that can't be saved.
pub type Timer {
  pub readonly length: Duration,  // the server's `--day`
  pub readonly dawn: MonotonicTime,
  server_start: MonotonicTime,
  deciding_at_dawn: Map<FamilyName, Int>,  // each with its count of sign-ins
  is_extended: Bool = false,
}

pub fn Timer.new(
  world: World,
  length: Duration,
  dawn: MonotonicTime,
  server_start: MonotonicTime,
) -> Timer {
  Timer { length, dawn, server_start, deciding_at_dawn: sign_ins_of_the_deciding(world) }
}

pub fn Timer.may_end(self, state: State, roll: RollCall) -> Bool {
  @is_due(state.world, roll.now) and roll.now >= @earliest_dusk(state, roll)
}

// Whether the day would end now, if nobody had lost their connection.
pub fn Timer.is_due(self, world: World, now: MonotonicTime) -> Bool {
  are_all_in(world)
    or (now >= @dawn + @length and not @waits_for_latecomers(world))
    or now >= @latest_dusk()
}

fn Timer.latest_dusk(self) -> MonotonicTime { @dawn + @length * 2 }

// ## Orders

// The families that the day is waiting for. A family is awaited if it had an order yesterday
// (`orders.expire_all`), or if today it was founded, started anew or signed in.
pub fn still_deciding(world: World) -> List<FamilyName> {
  claim result.is_empty() == laws.the_awaited_have_orders(world)

  world.families.all()
    .keys()
    .filter(name => world.family(name).is_awaited and world.family(name).order is none)
}

// Whether the day may end early.
pub fn are_all_in(world: World) -> Bool {
  claim result == laws.day_may_end_early(world)

  // No player loses time on a day when nobody asked to move on.
  claim every name: FamilyName {
    if result and laws.is_player_crossing(world, name) { laws.an_order_was_typed(world) }
  }

  is_any_roosting = world.families.all().values().any(family => family.order is some(:roost))
  still_deciding(world).is_empty()
    and (has_typed_order(world) or (is_any_roosting and not has_player_crossing(world)))
}

// Whether the day goes on only because players are still crossing, and any order would end it.
pub fn waits_only_for_crossing(world: World) -> Bool {
  still_deciding(world).is_empty() and not has_typed_order(world) and has_player_crossing(world)
}

fn has_typed_order(world: World) -> Bool {
  claim result == laws.an_order_was_typed(world)

  world.families.all().values().any(family => family.order is some(order) and order.is_typed())
}

fn has_player_crossing(world: World) -> Bool {
  claim result == any name: FamilyName { laws.is_player_crossing(world, name) }

  world.families.all().keys().any(name => is_crossing(world, name))
}

fn is_crossing(world: World, name: FamilyName) -> Bool {
  claim result == laws.is_player_crossing(world, name)

  world.is_playing(name) and not world.has_arrived(name) and world.has_flock(name)
}

// ## Latecomers

// Its player has just signed in.
pub fn await_player(edit world: World, name: FamilyName) {
  world.edit_family(name, family => {
    family.is_awaited = true
    family.sign_ins += 1
  })
}

// A *latecomer* is still deciding, and has turned up since dawn. That shows in one of two ways:
// - It wasn't deciding at dawn, so it has since been founded, started anew or signed in.
// - It was, and its count of sign-ins has changed. Starting anew doesn't change that count.
fn Timer.has_latecomer(self, world: World) -> Bool {
  sign_ins_of_the_deciding(world).any((name, count) => @deciding_at_dawn.get(name) != count)
}

fn sign_ins_of_the_deciding(world: World) -> Map<FamilyName, Int> {
  Map.of(still_deciding(world), name => (name, world.family(name).sign_ins))
}

// Call this once, as `--day` runs out.
pub fn Timer.extend_if_needed(edit self, world: World) { @is_extended = @has_latecomer(world) }

// Neither test covers the other. An extended day stays so after its latecomers have given their
// orders, until everyone's are in. And a day that wasn't extended can still gain a latecomer, who
// signs in while it waits for a lost connection or for its turn to be saved.
fn Timer.waits_for_latecomers(self, world: World) -> Bool { @is_extended or @has_latecomer(world) }

// ## Lost connections

// A player whose order is carried over has the length of a day to get back, from when they left. A
// start of the server counts as everyone's leaving.
pub fn Timer.earliest_dusk(self, state: State, roll: RollCall) -> MonotonicTime {
  lost = Set.of(carried_over(state.world)).difference(state.families_of(roll.logins))
  if lost.is_empty() { return @dawn }

  var last_left = @server_start
  for login, left in roll.departures {
    if lost.has(login.family) and state.accepts(login) { last_left = max(last_left, left) }
  }

  min(last_left + @length, @latest_dusk())
}

fn carried_over(world: World) -> List<FamilyName> {
  world.families.all().keys().filter(name => world.family(name).has_carried_over_order())
}

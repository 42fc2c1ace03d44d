// Pieces stretches together into routes.
import graph
import ./land { Leg, Place, Stretch }

// The safest route over `known` to the goal. If there's none, it goes to the open place that's
// nearest to the goal, and is empty if it can't get any nearer than `from`.
pub fn toward(goal: Place, from: Place, known: [Stretch], closed: [Place]) -> List<Leg> {
  claim every leg in result { known.has(leg.stretch) and not closed.has(leg.to) }
  claim every leg in result { leg.stretch.joins(leg.from, leg.to) }
  claim if result.first() is some(leg) { leg.from == from }

  legs = open_legs(known, closed)
  route = best_path(goal, from, legs).map(index => legs[index])

  // The library makes no claim about where a path starts.
  if route.first() is some(leg) and leg.from != from { panic("a route starts somewhere else") }
  route
}

// Returns indexes into `legs`.
fn best_path(goal: Place, from: Place, legs: [Leg]) -> List<u32> {
  edges = legs.map(leg => (Int(leg.from), Int(leg.to)))
  network = graph.Network.from_edges(Place.all.size, edges) else panic("a leg joins two places")
  paths = network.shortest_paths([Int(from)], legs.map(leg => leg.stretch.danger.flock_risk))
  choices = Place.all.filter_map(place => (place.rows_from(goal), try paths.path(Int(place))))
  (_, best) = choices.min_by(((rows_left, path)) => (rows_left, path.cost))
    else panic("staying put is always a choice")
  best.edges
}

// ## The routes that customs choose

pub data Route { legs: List<Leg> = [], end: Place, lessons: Int = 0, risk: Int = 0 }

// The safest of the routes that get nearest to the goal in this many days.
pub fn nearest_in(days: Int, goal: Place, from: Place, known: [Stretch], closed: [Place]) -> Route {
  claim is_route_over(result.legs, from, known, closed)
  claim if goal.terrain is :haven {
    is_timely(result, days, goal, from, open_legs(known, closed))
  }

  best_routes(days, goal, open_legs(known, closed), [])[Int(from)]
}

// Of the routes that reach the goal by going onward every day, the one that has the most untaught
// stretches, and then the safest.
pub fn most_instructive(
  goal: Place,
  from: Place,
  known: [Stretch],
  closed: [Place],
  untaught: [Stretch],
) -> Route? {
  claim if result is some(route) { is_route_over(route.legs, from, known, closed) }
  claim if goal.terrain is :haven {
    match result {
      some(route) => route.end == goal
        and is_timely(route, from.rows_from(goal), goal, from, open_legs(known, closed))
      none => not can_arrive(from.rows_from(goal), goal, from, open_legs(known, closed))
    }
  }

  // With just one day for each row, a route that arrives has never turned back.
  route = best_routes(from.rows_from(goal), goal, open_legs(known, closed), untaught)[Int(from)]
  if route.end == goal { route } else { none }
}

// The places from which some route reaches the goal in this many days.
pub fn starts_within(days: Int, goal: Place, known: [Stretch], closed: [Place]) -> List<Place> {
  claim every place in result { place == goal or not known.is_empty() }

  legs = open_legs(known, closed)
  var starts: List<Place> = [goal]
  for _ in 0..days {
    further = legs.filter(leg => starts.has(leg.to) and not starts.has(leg.from))
    if further.is_empty() { break }
    for leg in further { starts.push_unique(leg.from) }
  }

  starts
}

// The best route from each place, in the order of `Place.all`.
// allow(deep-input): it goes one level deep for each day, and a season has 14
fn best_routes(days: Int, goal: Place, legs: [Leg], untaught: [Stretch]) -> List<Route> {
  claim terminates
  claim result.size == Place.all.size
  claim every place: Place { is_made_of(result[Int(place)], place, legs) }
  claim if goal.terrain is :haven {
    every place: Place { is_timely(result[Int(place)], days, goal, place, legs) }
  }

  if days <= 0 { return Place.all.map(place => Route { end: place }) }
  tomorrow = best_routes(days - 1, goal, legs, untaught)
  Place.all.map(place => best_from(place, goal, legs, untaught, tomorrow))
}

// The best route either stays put, or flies one leg and then takes the best route from there.
fn best_from(
  place: Place,
  goal: Place,
  legs: [Leg],
  untaught: [Stretch],
  tomorrow: [Route],
) -> Route {
  proved require tomorrow.size == Place.all.size
  proved require every next: Place { is_made_of(tomorrow[Int(next)], next, legs) }
  claim is_made_of(result, place, legs)
  claim result.end == (result.legs.first().map(leg => tomorrow[Int(leg.to)].end) else place)
  claim if goal.terrain is :haven {
    (result.end == goal)
      == (place == goal
        or any leg in legs { leg.from == place and tomorrow[Int(leg.to)].end == goal })
  }

  var best = Route { end: place }
  for leg in legs {
    // The best so far is a real route, and no worse than staying put.
    invariant is_made_of(best, place, legs)
    invariant best.end.rows_from(goal) <= place.rows_from(goal)

    if leg.from != place { continue }
    route = tomorrow[Int(leg.to)].after(leg, untaught)
    if route.rank(goal) < best.rank(goal) { best = route }
  }

  best
}

fn Route.after(self, leg: Leg, untaught: [Stretch]) -> Route {
  lessons = @lessons + if untaught.has(leg.stretch) { 1 } else { 0 }
  Route { legs: [leg] + @legs, end: @end, lessons, risk: @risk + leg.stretch.danger.flock_risk }
}

// Lower is better. The routes that are compared differ in their first stop, so that settles a tie.
fn Route.rank(self, goal: Place) -> (Int, Int, Int, Str) {
  (@end.rows_from(goal), -@lessons, @risk, @legs.first().map(leg => leg.to.name) else "")
}

// ## Terms for claims about those routes

spec fn is_route_over(route: [Leg], from: Place, known: [Stretch], closed: [Place]) -> Bool {
  every leg in route {
    known.has(leg.stretch) and not closed.has(leg.to) and leg.stretch.joins(leg.from, leg.to)
  } and (route.first()?.from else from) == from
}

spec fn is_made_of(route: Route, from: Place, legs: [Leg]) -> Bool {
  every leg in route.legs { legs.has(leg) } and (route.legs.first()?.from else from) == from
}

pub spec fn can_arrive(days: Int, goal: Place, from: Place, legs: [Leg]) -> Bool {
  decreases max(days, 0)

  from == goal
    or (days > 0 and any leg in legs {
      leg.from == from and can_arrive(days - 1, goal, leg.to, legs)
    })
}

pub proof fn more_days_do_no_harm(few: Int, many: Int, goal: Place, legs: [Leg]) {
  claim every from: Place {
    if few <= many and can_arrive(few, goal, from, legs) { can_arrive(many, goal, from, legs) }
  }

  decreases max(few, 0)

  if few > 0 { more_days_do_no_harm(few - 1, many - 1, goal, legs) }
}

pub proof fn each_row_takes_a_day(days: Int, goal: Place, legs: [Leg]) {
  require every leg in legs { leg.stretch.joins(leg.from, leg.to) }
  claim every from: Place {
    if can_arrive(days, goal, from, legs) { (from.row - goal.row).abs() <= max(days, 0) }
  }

  decreases max(days, 0)

  if days > 0 { each_row_takes_a_day(days - 1, goal, legs) }
}

// The route arrives just if any could in these days, and then its first leg leaves time for the
// rest.
pub spec fn is_timely(route: Route, days: Int, goal: Place, from: Place, legs: [Leg]) -> Bool {
  (route.end == goal) == can_arrive(days, goal, from, legs) and match route.legs.first() {
    some(leg) => days > 0 and (route.end != goal or can_arrive(days - 1, goal, leg.to, legs))
    none => route.end == from
  }
}

// ## Whether there's a way at all

// Each of these places is the start, or is open and one known stretch from an earlier one.
pub spec fn is_trail(trail: [Place], from: Place, known: [Stretch], closed: [Place]) -> Bool {
  every at, place in trail {
    place == from
      or (not closed.has(place) and any earlier in 0..at {
        any stretch in known { stretch.joins(trail[earlier], place) }
      })
  }
}

pub fn reachable(from: Place, known: [Stretch], closed: [Place]) -> Set<Place> {
  claim every to: Place {
    result.has(to)
      == any trail: List<Place> { trail.has(to) and is_trail(trail, from, known, closed) }
  }

  claim result.has(from)

  legs = open_legs(known, closed)
  reach = graph.reachable([from], place => legs.filter(leg => leg.from == place).map(leg => leg.to))
  prove is_trail(reach.keys(), from, known, closed)
  prove has_no_way_out(reach, known, closed)
  prove every trail: List<Place> {
    if is_trail(trail, from, known, closed) { trail.all(place => reach.has(place)) }
  } by {
    trail_stays_within(reach, trail, from, known, closed)
  }

  reach
}

spec fn has_no_way_out(region: Set<Place>, known: [Stretch], closed: [Place]) -> Bool {
  every stretch in known {
    every inside in region {
      every next: Place {
        not stretch.joins(inside, next) or closed.has(next) or region.has(next)
      }
    }
  }
}

proof fn trail_stays_within(
  region: Set<Place>,
  trail: [Place],
  from: Place,
  known: [Stretch],
  closed: [Place],
) {
  require region.has(from), has_no_way_out(region, known, closed)
  claim if is_trail(trail, from, known, closed) { trail.all(place => region.has(place)) }

  if not trail.is_empty() {
    trail_stays_within(region, trail[..trail.size - 1], from, known, closed)
  }
}

pub fn open_legs(known: [Stretch], closed: [Place]) -> List<Leg> {
  claim every leg: Leg {
    result.has(leg)
      == (known.has(leg.stretch) and leg.stretch.joins(leg.from, leg.to) and not closed.has(leg.to))
  }

  land.legs_of(known).filter(leg => not closed.has(leg.to))
}

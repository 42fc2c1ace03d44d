import ./calendar

fn stops(goal: Place, from: Place, known: [Stretch], closed: [Place]) -> List<Place> {
  toward(goal, from, known, closed).map(leg => leg.to)
}

test "the safer of two ways is taken, unless it's closed" {
  known: List<Stretch> = [:fern_knife, :knife_opal, :fern_jackal, :jackal_opal]
  expect stops(:tundra, :fern, known, []) == [:jackal, :opal]
  expect stops(:delta, :opal, known, [:jackal]) == [:knife, :fern]
  expect stops(:tundra, :fern, known, [:jackal, :knife]).is_empty()
}

test "a route backs out of a dead end, even from a closed place" {
  known: List<Stretch> = [:fern_knife, :fern_jackal, :jackal_opal]
  expect stops(:tundra, :knife, known, [:knife]) == [:fern, :jackal, :opal]
}

// The least risk of reaching each place, found by trying every stretch again and again.
fn least_risks(from: Place, known: [Stretch], closed: [Place]) -> Map<Place, Int> {
  var risks = Map<Place, Int>()
  risks[from] = 0
  for _ in Place.all {
    for stretch in known {
      for (start, end) in [(stretch.south, stretch.north), (stretch.north, stretch.south)] {
        so_far = risks.get(start) else continue
        risk = so_far + stretch.danger.flock_risk
        if not closed.has(end) { risks[end] = min(risk, risks.get(end) else risk) }
      }
    }
  }

  risks
}

test "a route is unbroken, gets as near as any, and is as safe as any" (
  from: Place,
  is_northward: Bool,
  unknown: List<Stretch>,
  closed: [Place; 3],
) {
  goal: Place = if is_northward { :tundra } else { :delta }
  known = Stretch.all.filter(stretch => not unknown.has(stretch))
  var here = from, risk = 0
  for leg in toward(goal, from, known, closed) {
    expect leg.from == here
    here = leg.to
    risk += leg.stretch.danger.flock_risk
  }

  for place, least in least_risks(from, known, closed) {
    expect ((goal.row - here.row).abs(), risk) <= ((goal.row - place.row).abs(), least)
  }
}

// Every route of at most this many legs that doesn't come back to a place.
fn all_routes(days: Int, visited: [Place], known: [Stretch], closed: [Place]) -> List<List<Leg>> {
  var found: List<List<Leg>> = [[]]
  if days == 0 { return found }
  for leg in land.legs_from(visited[visited.size - 1]) {
    if not known.has(leg.stretch) or closed.has(leg.to) or visited.has(leg.to) { continue }
    for rest in all_routes(days - 1, visited + [leg.to], known, closed) { found.push([leg] + rest) }
  }

  found
}

fn risk_of(route: [Leg]) -> Int { route.sum(leg => Int(leg.stretch.danger.flock_risk)) }

fn spelled(route: [Leg]) -> Text { route.map(leg => leg.to.name).join(" ") }

test "of all the routes that fit, the nearest is taken, then the safest, then the first by name" (
  from: Place,
  is_northward: Bool,
  day: calendar.Day,
  unknown: [Stretch; 8],
  closed: [Place; 2],
) {
  goal: Place = if is_northward { :tundra } else { :delta }
  known = Stretch.all.filter(stretch => not unknown.has(stretch))
  best = all_routes(day - 1, [from], known, closed).min_by(route => {
    ((goal.row - (route.last()?.to else from).row).abs(), risk_of(route), spelled(route))
  })

  route = nearest_in(day - 1, goal, from, known, closed)
  expect route.legs == best and route.end == (route.legs.last()?.to else from)
}

test "of all the onward routes to the goal, the most instructive is taken, and then the safest" (
  from: Place,
  is_northward: Bool,
  unknown: [Stretch; 8],
  closed: [Place; 2],
  untaught: List<Stretch>,
) {
  goal: Place = if is_northward { :tundra } else { :delta }
  known = Stretch.all.filter(stretch => not unknown.has(stretch))
  onward = all_routes(14, [from], known, closed).filter(route => {
    (route.last()?.to else from) == goal
      and route.all(leg => (leg.to.row > leg.from.row) == is_northward)
  })

  best = onward.min_by(route => {
    (-route.count(leg => untaught.has(leg.stretch)), risk_of(route), spelled(route))
  })

  expect most_instructive(goal, from, known, closed, untaught)?.legs == best
}

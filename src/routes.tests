fn stops(goal: Place, from: Place, known: [Stretch], closed: [Place]) -> List<Place> {
  toward(goal, from, known, closed).map(leg => leg.to)
}

test "the safer of two ways is taken, unless it's closed" {
  known: List<Stretch> = [:fern_knife, :knife_opal, :fern_jackal, :jackal_opal]
  expect stops(:tundra, :fern, known, []) == [:jackal, :opal]
  expect stops(:delta, :opal, known, [:jackal]) == [:knife, :fern]
  expect stops(:tundra, :fern, known, [:jackal, :knife]).is_empty()
}

test "a route backs out of a dead end, even from a closed place" {
  known: List<Stretch> = [:fern_knife, :fern_jackal, :jackal_opal]
  expect stops(:tundra, :knife, known, [:knife]) == [:fern, :jackal, :opal]
}

// The least risk of reaching each place, found by trying every stretch again and again.
fn least_risks(from: Place, known: [Stretch], closed: [Place]) -> Map<Place, Int> {
  var risks = Map<Place, Int>()
  risks[from] = 0
  for _ in Place.all {
    for stretch in known {
      for (start, end) in [(stretch.south, stretch.north), (stretch.north, stretch.south)] {
        so_far = risks.get(start) else continue
        risk = so_far + stretch.danger.flock_risk
        if not closed.has(end) { risks[end] = min(risk, risks.get(end) else risk) }
      }
    }
  }

  risks
}

test "a route is unbroken, gets as near as any, and is as safe as any" (
  from: Place,
  is_northward: Bool,
  unknown: List<Stretch>,
  closed: [Place; 3],
) {
  goal: Place = if is_northward { :tundra } else { :delta }
  known = Stretch.all.filter(stretch => not unknown.has(stretch))
  var here = from, risk = 0
  for leg in toward(goal, from, known, closed) {
    expect leg.from == here
    here = leg.to
    risk += leg.stretch.danger.flock_risk
  }

  for place, least in least_risks(from, known, closed) {
    expect ((goal.row - here.row).abs(), risk) <= ((goal.row - place.row).abs(), least)
  }
}

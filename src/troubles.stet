// Marshes that dry up and passes that close. Each gives a season's warning, and recovers in time.
import random
import ./land { Place, Stretch }
import ./luck { happens }
import ./routes

// The percent chances for each place, each season.
const failing_chance = 3
const recovery_chance = 35

// Until it's closed, the place can still be used.
pub data Trouble { place: Place, is_closed: Bool }

pub fn Trouble.condition(self) -> Str {
  match (@place.terrain is :pass, @is_closed) {
    (true, false) => "icing over"
    (true, true) => "closed"
    (false, false) => "drying up"
    (false, true) => "dry"
  }
}

pub spec fn is_open(troubles: [Trouble], place: Place) -> Bool {
  every trouble in troubles { trouble.place != place or not trouble.is_closed }
}

pub fn closed(troubles: [Trouble]) -> List<Place> {
  claim every place: Place { result.has(place) == not is_open(troubles, place) }

  troubles.filter(trouble => trouble.is_closed).map(trouble => trouble.place)
}

pub fn next_season(troubles: [Trouble], edit rng: random.Rng) -> List<Trouble> {
  var next = List<Trouble>()
  for trouble in troubles {
    has_recovered = trouble.is_closed and happens(edit rng, recovery_chance)
    if not has_recovered { next.push(Trouble { place: trouble.place, is_closed: true }) }
  }

  for place in Place.all {
    if place.terrain is :haven or troubles.any(trouble => trouble.place == place) { continue }
    if happens(edit rng, failing_chance) and has_way_around(next.map(it => it.place) + [place]) {
      next.push(Trouble { place, is_closed: false })
    }
  }

  next
}

// The land always has a way across, though perhaps no bird knows it.
fn has_way_around(places: [Place]) -> Bool {
  routes.toward(:tundra, :delta, Stretch.all, places).last()?.to == Place.tundra
}

test "a place gives a season's warning before it closes, and a haven never closes" (seed: Int) {
  var rng = random.new(seed), troubles = List<Trouble>()
  for _ in 0..20 {
    next = next_season(troubles, edit rng)
    for place in closed(next) {
      expect place.terrain is not :haven and troubles.any(trouble => trouble.place == place)
    }

    troubles = next
  }
}

test "the last way across stays open" {
  others: List<Place> = [:icefall, :jackal, :knife, :lantern]
  troubles = others.map(place => Trouble { place, is_closed: false })
  var rng = random.new(1)
  for _ in 0..300 {
    expect not next_season(troubles, edit rng).any(it => it.place is :heron | :moon | :quill)
  }
}

test "a closed place recovers in time" (seed: Int) {
  var rng = random.new(seed)
  troubles: List<Trouble> = [Trouble { place: :knife, is_closed: true }]
  seasons = List.filled_by(100, _ => closed(next_season(troubles, edit rng)))
  expect seasons.has([]) and seasons.has([:knife])
}

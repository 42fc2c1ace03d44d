// All that the cranes remember: a tradition for each stretch that has ever been scouted.
import server/store
import ./birds { Bird, BirdId }
import ./land { Stretch }
import ./tradition { Lesson, Teaching, Tradition }

pub type Lore { traditions: store.Table<Text, Tradition> = store.Table() }  // by a stretch's name

pub Lore is store.Tables

pub fn Lore.new() -> Lore { Lore {} }

pub fn Lore.tradition(self, stretch: Stretch) -> Tradition {
  @traditions.get(stretch.name) else Tradition.new()
}

// So an edit to one stretch's row leaves the others alone.
proof fn names_differ(stretch: Stretch) {
  claim every other: Stretch { other == stretch or other.name != stretch.name }
}

// What `knows` means, for claims.
pub spec fn Lore.remembers(self, bird: BirdId, stretch: Stretch) -> Bool {
  @traditions.row(stretch.name) is some(way) and way.knowers.has(bird)
}

pub fn Lore.knows(self, bird: BirdId, stretch: Stretch) -> Bool {
  claim result == @remembers(bird, stretch)
  claim result == @tradition(stretch).knowers.has(bird)

  @traditions.read(stretch.name, way => way.knowers.has(bird)) else false
}

pub fn Lore.count_knowers(self, stretch: Stretch) -> Int {
  @traditions.read(stretch.name, way => way.knowers.size) else 0
}

pub fn Lore.was_ever_known(self, stretch: Stretch) -> Bool { @traditions.has(stretch.name) }

pub spec fn Lore.is_last_knower(self, bird: BirdId, stretch: Stretch) -> Bool {
  every id: BirdId { @remembers(id, stretch) == (id == bird) }
}

pub spec fn Lore.lesson(self, bird: BirdId, stretch: Stretch) -> Lesson? {
  way = try @traditions.row(stretch.name)
  way.lessons.get(bird)
}

// The one bird who knows a stretch, if just one does.
pub fn Lore.last_knower(self, stretch: Stretch) -> BirdId? {
  claim (result is not none) == (@tradition(stretch).knowers.size == 1)
  claim every bird: BirdId { (result == bird) == @is_last_knower(bird, stretch) }

  if @count_knowers(stretch) == 1 { @tradition(stretch).knowers.keys()[0] } else { none }
}

// The stretches that are down to one last bird, each with that bird.
pub fn Lore.last_knowers(self) -> List<(Stretch, BirdId)> {
  claim every stretch: Stretch {
    every bird: BirdId {
      result.has((stretch, bird)) == @is_last_knower(bird, stretch)
    }
  }

  last = Stretch.all.filter_map(stretch => (stretch, try @last_knower(stretch)))
  prove every stretch: Stretch { Stretch.all.has(stretch) }
  prove every stretch in Stretch.all {
    if @last_knower(stretch) is some(bird) { last.has((stretch, bird)) }
  }

  last
}

// The stretches that these birds know between them.
pub fn Lore.known_to(self, flock: [Bird]) -> List<Stretch> {
  claim every stretch in result {
    any bird in flock { @knows(bird.id, stretch) }
  }

  claim every stretch: Stretch {
    result.has(stretch) == any bird in flock { @remembers(bird.id, stretch) }
  }

  Stretch.all.filter(stretch => flock.any(bird => @knows(bird.id, stretch)))
}

pub fn Lore.scout(edit self, stretch: Stretch, bird: Bird, year: Int) {
  claim @traditions.differs_only_at(old @traditions, stretch.name)
  claim every id: BirdId {
    every other: Stretch {
      @remembers(id, other)
        == ((old self).remembers(id, other) or (id == bird.id and other == stretch))
    }
  }

  claim every id: BirdId {
    id == bird.id or @lesson(id, stretch) == (old self).lesson(id, stretch)
  }

  proof names_differ(stretch)
  if not @traditions.has(stretch.name) { @traditions.insert(stretch.name, Tradition.new()) }
  edit way = @traditions.get_to_edit(stretch.name) else panic("the tradition was just added")
  way.scout(bird, year)
}

pub fn Lore.fly(edit self, stretch: Stretch, skein: [Bird], year: Int) -> Teaching {
  claim @traditions.differs_only_at(old @traditions, stretch.name)
  claim every id: BirdId {
    if (old self).knows(id, stretch) { @knows(id, stretch) }
  }

  claim (old self).knows(result.teacher.id, stretch)
  claim every id: BirdId {
    every other: Stretch {
      if @remembers(id, other) != (old self).remembers(id, other) {
        other == stretch
          and @remembers(id, other)
          and any bird in skein { bird.id == id and year - bird.hatched < birds.grown_age }
      }
    }
  }

  // No lesson is rewritten, and a pupil never passes for a scout.
  claim every id: BirdId {
    if @lesson(id, stretch) is some(now) {
      (old self).lesson(id, stretch) == now
        or ((old self).lesson(id, stretch) is none and now.teacher is not none)
    }
  }

  var way = @tradition(stretch)
  teaching = way.fly(skein, year) else panic("a flight set out with nobody who knows the way")
  if not teaching.pupils.is_empty() { @traditions.put(stretch.name, way) }
  teaching
}

pub fn Lore.forget(edit self, stretch: Stretch, dead: BirdId) {
  claim @traditions.differs_only_at(old @traditions, stretch.name)
  claim every id: BirdId {
    every other: Stretch {
      @remembers(id, other)
        == ((old self).remembers(id, other) and not (id == dead and other == stretch))
    }
  }

  claim every id: BirdId {
    if @lesson(id, stretch) is some(now) { (old self).lesson(id, stretch) == now }
  }

  proof names_differ(stretch)

  // In place, since hundreds of birds can die in one winter, and a tradition can be large.
  if edit @traditions.get_to_edit(stretch.name) is some(way) { way.forget(dead) }
}

// Who knows one stretch, and how they came to. Nothing outside this module can change that.
import server/store
import ./birds { Bird, BirdId }

// How a bird learned the stretch. One that has no teacher scouted it.
pub data Lesson { bird: Bird, year: Int, teacher: BirdId? }

pub type Tradition {
  pub readonly knowers: Set<BirdId> = Set(),

  // The lessons of the knowers, and of the dead birds that those trace back through.
  pub readonly lessons: Map<BirdId, Lesson> = Map(),
}
  // Every knower had a lesson, and so had every teacher. Teachers get older all the way back, so
  // the line can only end at a scout.
  claim every id in @knowers { @lessons.has(id) }
  claim every id, lesson in @lessons { lesson.bird.id == id }
  claim every _, lesson in @lessons {
    if lesson.teacher is some(teacher) {
      @lessons.get(teacher) is some(earlier) and earlier.bird.hatched < lesson.bird.hatched
    }
  }

  // Only a scout can bring back a stretch that nobody knows.
  claim every method except [scout] {
    if (old @knowers).is_empty() { @knowers.is_empty() }
  }

  // A lesson is never rewritten, and only scouting adds one that has no teacher.
  claim every method {
    every id, lesson in @lessons {
      not (old @lessons).has(id) or (old @lessons).get(id) == lesson
    }
  }

  claim every method except [scout] {
    every id, lesson in @lessons { (old @lessons).has(id) or lesson.teacher is not none }
  }

pub Tradition is store.Row

pub fn Tradition.new() -> Tradition {
  claim result.knowers.is_empty()

  Tradition {}
}

pub fn Tradition.scout(edit self, bird: Bird, year: Int) {
  require not @lessons.has(bird.id)
  claim every id: BirdId {
    @knowers.has(id) == ((old @knowers).has(id) or id == bird.id)
  }

  claim @lessons.get(bird.id) is some(lesson) and lesson.teacher is none

  @lessons[bird.id] = Lesson { bird, year, teacher: none }
  @knowers.add(bird.id)
}

pub data Teaching { teacher: Bird, pupils: List<Bird> }

// These birds fly the stretch together. The eldest one who knows it leads, whatever its family, and
// the youngsters who are younger than it learn the way. Returns none if nobody can lead.
pub fn Tradition.fly(edit self, skein: [Bird], year: Int) -> Teaching? {
  claim (result is none) == every bird in skein { not (old @knowers).has(bird.id) }
  claim if result is none { identical(self, old self) }

  // Nobody forgets, and whoever learns was a youngster on this flight, behind a bird who knew it.
  claim every id in old @knowers { @knowers.has(id) }
  claim if result is some(teaching) {
    skein.has(teaching.teacher) and (old @knowers).has(teaching.teacher.id)
  }

  claim if result is some(teaching) {
    every id in @knowers {
      (old @knowers).has(id) or any pupil in teaching.pupils { pupil.id == id }
    }
  }

  claim if result is some(teaching) {
    every pupil in teaching.pupils {
      skein.has(pupil)
        and year - pupil.hatched < birds.grown_age
        and @knowers.has(pupil.id)
        and @lessons.get(pupil.id)?.teacher == teaching.teacher.id
    }
  }

  leaders = skein.filter(bird => @knowers.has(bird.id))
  teacher = try leaders.min_by(bird => bird.hatched)
  pupils = skein.filter(bird => {
    bird.is_youngster(year) and bird.hatched > teacher.hatched and not @knowers.has(bird.id)
  })

  for done, pupil in pupils {
    invariant every taught in pupils[..done] {
      @knowers.has(taught.id) and @lessons.get(taught.id)?.teacher == teacher.id
    }

    invariant every id, lesson in old @lessons { @lessons.get(id) == lesson }
    invariant every id, lesson in @lessons { (old @lessons).has(id) or lesson.teacher is not none }

    @teach(teacher.id, pupil, year)
  }

  Teaching { teacher, pupils }
}

fn Tradition.teach(edit self, teacher: BirdId, pupil: Bird, year: Int) {
  require @knowers.has(teacher), not @lessons.has(pupil.id)
  require @lessons[teacher].bird.hatched < pupil.hatched

  @lessons[pupil.id] = Lesson { bird: pupil, year, teacher }
  @knowers.add(pupil.id)
}

// A bird has died. Its lesson is kept for only as long as another traces back through it.
pub fn Tradition.forget(edit self, dead: BirdId) {
  claim every id: BirdId { @knowers.has(id) == ((old @knowers).has(id) and id != dead) }
  claim every id: BirdId {
    if @lessons.get(id) is some(lesson) { (old @lessons).get(id) == lesson }
  }

  @knowers.swap_remove(dead)
  var next: BirdId? = dead
  while next is some(id) and not @is_needed(id) { next = @lessons.swap_remove(id)?.teacher }
}

fn Tradition.is_needed(self, id: BirdId) -> Bool {
  @knowers.has(id) or @lessons.any((_, lesson) => lesson.teacher == id)
}

// A knower's lesson, then its teacher's, and so on back to the scout's.
pub fn Tradition.lineage(self, knower: BirdId) -> List<Lesson> {
  require @knowers.has(knower)
  claim terminates
  claim result.first() is some(own) and own.bird.id == knower
  claim every i in 1..result.size { result[i - 1].teacher == result[i].bird.id }
  claim every lesson in result { @lessons.get(lesson.bird.id) == lesson }
  claim result.last() is some(scouts) and scouts.teacher is none

  var line: List<Lesson> = [@lessons[knower]]
  while line[line.size - 1].teacher is some(teacher) {
    invariant every lesson in line { @lessons.get(lesson.bird.id) == lesson }
    decreases line[line.size - 1].bird.hatched - Int.min_value()

    line.push(@lessons[teacher])
  }

  line
}

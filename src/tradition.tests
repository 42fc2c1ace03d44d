fn bird(id: Int, hatched: Int, family: Str = "reed") -> Bird {
  Bird { id: BirdId(id), name: "bird", hatched, family, flock: family }
}

fn Tradition.line_of(self, id: Int) -> List<Int> {
  @lineage(BirdId(id)).map(lesson => Int(lesson.bird.id))
}

test "youngsters learn from the eldest knower of any family, and grown birds don't learn" {
  var way = Tradition.new()
  way.scout(bird(1, 4), 9)
  way.scout(bird(2, 0, "moss"), 9)
  _ = way.fly([bird(1, 4), bird(2, 0, "moss"), bird(3, 8), bird(4, 7)], 10)
  expect way.line_of(3) == [3, 2]
  expect not way.knowers.has(BirdId(4))
}

test "a youngster teaches only birds younger than itself" {
  var way = Tradition.new()
  way.scout(bird(1, 0), 9)
  _ = way.fly([bird(1, 0), bird(2, 9)], 9)
  expect way.fly([bird(2, 9), bird(3, 9), bird(4, 8), bird(5, 10)], 10) is some(teaching)
    and teaching.pupils == [bird(5, 10)]
}

test "a line outlives its teachers, and is gone with its last knower" {
  var way = Tradition.new()
  way.scout(bird(1, 0), 5)
  _ = way.fly([bird(1, 0), bird(2, 6)], 6)
  way.forget(BirdId(1))
  _ = way.fly([bird(2, 6), bird(3, 15)], 15)
  way.forget(BirdId(2))
  expect way.line_of(3) == [3, 2, 1]

  way.forget(BirdId(3))
  expect way.knowers.is_empty() and way.lessons.is_empty()
  expect way.fly([bird(4, 10), bird(5, 20)], 20) is none

  way.scout(bird(4, 10), 20)
  _ = way.fly([bird(4, 10), bird(5, 20)], 20)
  expect way.line_of(5) == [5, 4]
}

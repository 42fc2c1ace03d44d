// All that happens between one dawn and the next.
import ./flights
import ./world { World }

pub fn pass(edit world: World) {
  flights.fly_all(edit world)
  world.date = world.date.next()
}

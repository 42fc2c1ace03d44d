// Decides when each day ends. No time passes in the world while the server is stopped.
import tasks
import ./days
import ./orders
import ./state { change, database }

// A day can end after any of these parts, so players can hurry the world on by this much at most.
const parts_of_day = 20

pub fn run_days(day_length: Duration) {
  while wait_for_dusk(day_length) {
    change((state, rng) => days.pass(edit state.world, edit rng)) catch e {
      Log.line("can't save the end of the day: {e}")
    }
  }
}

// Returns false if the server is stopping.
fn wait_for_dusk(day_length: Duration) -> Bool {
  since_dawn = orders.still_deciding(database.state().world)
  if not wait_for_orders(day_length) { return false }

  // Someone who signs in just before dusk needs time too, so a day can be extended once.
  has_latecomer =
    orders.still_deciding(database.state().world).any(name => not since_dawn.has(name))
  not has_latecomer or wait_for_orders(day_length)
}

fn wait_for_orders(day_length: Duration) -> Bool {
  for _ in 0..parts_of_day {
    if tasks.sleep(day_length / parts_of_day) is not :woke { return false }
    if orders.are_all_in(database.state().world) { break }
  }

  true
}

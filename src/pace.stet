// Decides when each day ends. No time passes in the world while the server is stopped.
import tasks
import ./days
import ./orders
import ./presence { Connected }
import ./state { database, with_spare_room }

// A day can end after any of these parts, so players can hurry the world on by this much at most.
const parts_of_day = 20

type Outcome = day_ended | time_ran_out | stopping

pub fn run_days(day_length: Duration) {
  loop {
    match wait_for_dusk(day_length) {
      :day_ended => {}
      :time_ran_out => _ = end_day(is_early: false)
      :stopping => return
    }
  }
}

fn wait_for_dusk(day_length: Duration) -> Outcome {
  since_dawn = orders.still_deciding(database.state().world)
  outcome = wait_for_orders(day_length)
  if outcome is not :time_ran_out { return outcome }

  // Someone who signs in just before dusk needs time too, so a day can be extended once.
  has_latecomer =
    orders.still_deciding(database.state().world).any(name => not since_dawn.has(name))
  if has_latecomer { wait_for_orders(day_length) } else { outcome }
}

fn wait_for_orders(day_length: Duration) -> Outcome {
  for _ in 0..parts_of_day {
    if tasks.sleep(day_length / parts_of_day) is not :woke { return :stopping }
    if orders.are_all_in(database.state().world) and end_day(is_early: true) { return :day_ended }
  }

  :time_ran_out
}

// Returns false if the day can't end early after all. If it can't be saved, the day begins again.
fn end_day(is_early: Bool) -> Bool {
  with_spare_room(room => {
    logins = Connected.logins()
    room.change((state, rng, _) => {
      // This has the players whose visits were still being saved.
      may_end = not is_early or orders.are_all_in(state.world)
      if may_end {
        days.pass(edit state.world, state.families_of(logins), edit rng)
      }

      may_end
    })
  }) catch e {
    Log.line("can't save the end of the day: {e}")
    true
  }
}

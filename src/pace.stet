// Ends each day when its time is up. No time passes in the world while the server is stopped.
import tasks
import ./days
import ./state { change }

pub fn run_days(day_length: Duration) {
  while tasks.sleep(day_length) is :woke {
    change((state, rng) => days.pass(edit state.world, edit rng)) catch e {
      Log.line("can't save the end of the day: {e}")
    }
  }
}

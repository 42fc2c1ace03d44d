// Keeps time, and ends each day when dusk.stet says that it may. No time passes in the world while
// the server is stopped.
import tasks
import ./days
import ./dusk { Timer }
import ./presence { Connected }
import ./saving
import ./state { database }

// A day can end after any of these parts, so players can hurry the world on by this much at most.
const parts_of_day = 20

pub fn run_days(length: Duration) {
  server_start = Clock.monotonic()
  loop {
    dawn = Clock.monotonic()
    Connected.forget_departures(before: dawn - length)
    match run_day(Timer.new(database.state().world, length, dawn, server_start)) {
      :passed => {}
      :not_saved => {}  // The same day begins again, with its whole time.
      :server_stopping => return
    }
  }
}

type Outcome = passed | not_saved | server_stopping

fn run_day(take timer: Timer) -> Outcome {
  var part = 0
  loop {
    part += 1
    if tasks.sleep(time_until(end_of(timer, part))) is not :woke { return :server_stopping }

    if part == parts_of_day { timer.extend_if_needed(database.state().world) }
    if timer.is_due(database.state().world, Clock.monotonic())
        and wait_for_lost_players(timer, until: end_of(timer, part + 1)) {
      has_passed = try_to_pass(timer) catch e {
        Log.line("can't save the end of the day: {e}")
        return :not_saved
      }

      if has_passed { return :passed }
    }
  }
}

fn time_until(time: MonotonicTime) -> Duration { max(time - Clock.monotonic(), 0s) }

fn end_of(timer: Timer, part: Int) -> MonotonicTime {
  timer.dawn + timer.length * part / parts_of_day
}

// Returns true as soon as they're all back or out of time, or false if that isn't by `until`.
fn wait_for_lost_players(timer: Timer, until: MonotonicTime) -> Bool {
  time_up = timer.earliest_dusk(database.state(), Connected.roll_call())
  presence.arrivals.wait_until(time_until(min(time_up, until)), () => {
    roll = Connected.roll_call()
    roll.now >= timer.earliest_dusk(database.state(), roll)
  })
}

// Returns whether the day passed. It may not, since players can come or go while it waits for its
// turn. It fails if the day can't be saved.
fn try_to_pass(timer: Timer) -> Bool {
  saving.with_disk_space(space => {
    roll = Connected.roll_call()
    space.change((state, rng, _) => {
      if not timer.may_end(state, roll) { return false }
      days.pass(edit state.world, state.families_of(roll.logins), edit rng)
      true
    })
  })
}

// Decides when each day ends. No time passes in the world while the server is stopped.
import tasks
import ./days
import ./names { FamilyName }
import ./orders
import ./presence { Connected, RollCall }
import ./saving
import ./state { State, database }
import ./world { World }

// A day can end after any of these parts, so players can hurry the world on by this much at most.
const parts_of_day = 20

type Day {
  length: Duration,  // the server's `--day`
  server_start: MonotonicTime,
  dawn: MonotonicTime,
  deciding_at_dawn: Map<FamilyName, Int>,
  is_extended: Bool = false,
}

pub fn run_days(length: Duration) {
  server_start = Clock.monotonic()
  loop {
    dawn = Clock.monotonic()
    Connected.forget_departures(before: dawn - length)
    deciding_at_dawn = sign_ins_of_the_deciding(database.state().world)
    if not run_day(Day { length, server_start, dawn, deciding_at_dawn }) { return }
  }
}

// Returns false if the server is stopping.
fn run_day(take day: Day) -> Bool {
  var part = 0
  loop {
    part += 1
    if tasks.sleep(time_until(day.end_of(part))) is not :woke { return false }

    // Someone who signs in just before dusk needs time too, so a day can be extended once.
    if part == parts_of_day { day.is_extended = day.has_latecomer(database.state().world) }
    if day.is_due(database.state().world, Clock.monotonic())
        and day.wait_for_lost_players(until: day.end_of(part + 1))
        and day.end() {
      return true
    }
  }
}

fn time_until(time: MonotonicTime) -> Duration { max(time - Clock.monotonic(), 0s) }

fn Day.end_of(self, part: Int) -> MonotonicTime { @dawn + @length * part / parts_of_day }

// The day waits for nobody beyond this.
fn Day.latest_dusk(self) -> MonotonicTime { @dawn + @length * 2 }

fn sign_ins_of_the_deciding(world: World) -> Map<FamilyName, Int> {
  Map.of(orders.still_deciding(world), name => (name, world.family(name).sign_ins))
}

// Someone has no order, and has signed in or started a family since dawn.
fn Day.has_latecomer(self, world: World) -> Bool {
  sign_ins_of_the_deciding(world).any((name, count) => @deciding_at_dawn.get(name) != count)
}

// Whether it would end now, if nobody had lost their connection.
fn Day.is_due(self, world: World, now: MonotonicTime) -> Bool {
  orders.are_all_in(world)
    or (now >= @dawn + @length and not @is_extended and not @has_latecomer(world))
    or now >= @latest_dusk()
}

// A player whose order is carried over has the length of a day to get back, from when they left.
fn Day.earliest_dusk(self, state: State, roll: RollCall) -> MonotonicTime {
  present = state.families_of(roll.logins)
  lost = Set.of(orders.carried_over(state.world)).difference(present)
  if lost.is_empty() { return @dawn }

  var last_left = @server_start
  for login, left in roll.departures {
    if not lost.has(login.family) { continue }
    state.check_login(login) catch _ { continue }
    last_left = max(last_left, left)
  }

  min(last_left + @length, @latest_dusk())
}

// Returns true as soon as they're all back or out of time, or false if that isn't by `until`.
fn Day.wait_for_lost_players(self, until: MonotonicTime) -> Bool {
  time_up = @earliest_dusk(database.state(), Connected.roll_call())
  presence.arrivals.wait_until(time_until(min(time_up, until)), () => {
    roll = Connected.roll_call()
    roll.now >= @earliest_dusk(database.state(), roll)
  })
}

// Returns false if the day can't end after all. If it can't be saved, the day begins again.
fn Day.end(self) -> Bool {
  saving.with_disk_space(space => {
    roll = Connected.roll_call()
    space.change((state, rng, _) => {
      // Players may have come or gone while it waited for its turn.
      may_end = @is_due(state.world, roll.now) and roll.now >= @earliest_dusk(state, roll)
      if may_end {
        days.pass(edit state.world, state.families_of(roll.logins), edit rng)
      }

      may_end
    })
  }) catch e {
    Log.line("can't save the end of the day: {e}")
    true
  }
}

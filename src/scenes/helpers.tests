// What the scenes in this folder share. A scene runs the real main on a simulated network, disk and
// clock.
import server/saved_state
import server/scenarios {
  main_host, send_sigterm, start, stored_rows, wait, write_bytes, write_bytes_until,
}
import ../main
import ../saving { change }
import ../state { database }
import ../world { World }

pub const port = 8090
pub const listen_flag: List<Str> = ["--listen", "127.0.0.1:{port}"]

// Runs a scene on a new world. With no `day`, the server uses its own default for `--day`.
pub fn with_server(day: Str? = none, scene: fn()) {
  day_flag: List<Str> = if day is some(length) { ["--day", length] } else { [] }
  scenarios.run(main.main, settings: listen_flag + day_flag, scene)
}

// ## Players

// Sends a line on the named connection, which stays open, and returns what arrives.
pub fn send(connection: Str, line: Str) -> Text {
  write_bytes(connection, "{line}\n", 1s).bytes().utf8_lossy()
}

pub fn login_line(heard: Str) -> Text {
  line = heard.lines().first_where(it => it.starts_with("  login")) else panic("no key was given")
  line.trim()
}

// Founds a family on a connection of the same name, and returns the line that signs in to it.
pub fn found(family: Str) -> Text { login_line(send(family, "found {family}")) }

// ## Days

// Sends a line, and returns what arrives up to the view of this day.
pub fn send_until_day(connection: Str, line: Str, day: Int) -> Text {
  reply = write_bytes_until(connection, "{line}\n", 10s, it => it.contains("day {day} of 14"))
  expect reply.contains("day {day} of 14")
  reply.bytes().utf8_lossy()
}

// It's read from the disk, since signing in to look would make the day wait.
pub fn saved_date() -> Text { stored_rows("world.date")[0].value }

// When the reply that has just been read arrived, since reading goes on for 100 ms after that.
// Following `send_until_day`, it's that day's dawn.
pub fn last_heard() -> MonotonicTime { Clock.monotonic() - 100ms }

// Expects today to end this long after `since`, to within 100 ms.
pub fn expect_dusk(since: MonotonicTime, after: Duration) {
  today = saved_date()
  wait(since + after - 100ms - Clock.monotonic())
  expect saved_date() == today
  wait(200ms)
  expect saved_date() != today
}

// ## The disk

// Stops the server, edits its save, and starts it again.
pub fn restart_with(make_edit: pure fn(edit World) uses nothing) {
  send_sigterm()
  main_host().run_function(() => {
    with saved_state.Store = database.open_in("data") {
      change((state, _, _) => make_edit(edit state.world))
    }
  })

  start([])
}

// Unlike with `set_disk_fault(:full)`, the server can still use any space that it frees.
pub fn leave_space(bytes: Int) {
  main_host().edit_disk(disk => { disk.free_bytes = bytes })
}

pub const plenty = 1_000_000_000

pub fn set_guide_until_refused(connection: Str) {
  var is_on = true
  while not send(connection, "custom guide {if is_on { "on" } else { "off" }}")
      .contains("couldn't be saved") {
    is_on = not is_on
  }
}

// How long a day lasts, when it isn't waiting for a lost connection.
import server/scenarios { close, set_disk_fault, start, wait }
import ../fixtures { wipe_out }
import ./helpers {
  expect_dusk, found, last_heard, restart_with, saved_date, send, send_until_day, with_server,
}

with scenarios

test "a player is told of each new day, and days pass with nobody there" {
  with_server(() => {
    _ = found("reed")
    wait(100s)
    expect send("reed", "") == ""  // The day that a player joins on is extended, but only once.
    wait(20s)
    expect send("reed", "").contains("Year 1, spring, day 2 of 14")
    _ = send("reed", "quit")
    wait(60s)
    expect send("visitor", "flock wild").contains("at Fern Marsh")
  })
}

test "a day lasts at least a twentieth of its length, however quick the players are" {
  with_server(() => {
    _ = found("reed")
    _ = send("reed", "rest")
    wait(2s)
    expect send("reed", "look").contains("day 1 of 14")
    wait(1s)
    expect send("reed", "").contains("day 2 of 14")
  })
}

test "the day waits for a player who has just signed in" {
  with_server(() => {
    login = found("reed")
    _ = found("moss")
    wait(125s)  // Neither gave an order on the first day, so the second waits for nobody.
    _ = send("again", login)
    _ = send("moss", "rest")
    wait(20s)
    expect send("again", "look").starts_with("-- Year 1, spring, day 2 of 14")
    _ = send("again", "rest")
    wait(3s)
    expect send("again", "").contains("day 3 of 14")
  })
}

// ## Days that nobody asked to end

// Reed follows Wild to the Tundra while these others rest. It returns just after dawn on day 7.
fn cross_ahead_of(others: [Str]) {
  _ = found("reed")
  for name in others { _ = found(name) }
  for day in 2..=7 {
    for name in others { _ = send(name, "rest") }
    _ = send_until_day("reed", "follow wild", day)
  }
}

test "a player who misses a day still has the rest of the season, though another has arrived" {
  with_server(day: "4s", () => {
    cross_ahead_of(["moss"])
    dawn = last_heard()
    close("reed")
    if each(false, true) { close("moss") }
    for days in 1..=8 { expect_dusk(dawn, after: 4s * days) }
  })
}

test "a restart doesn't forget that a player is still crossing" {
  with_server(day: "4s", () => {
    cross_ahead_of(["moss"])
    _ = send("reed", "quit")
    _ = send_until_day("moss", "", 9)
    start([])
    dawn = Clock.monotonic()
    for days in 1..=6 { expect_dusk(dawn, after: 4s * days) }
  })
}

test "an arrived player is told that `rest` moves the day on, and it moves on just that day" {
  with_server(day: "4s", () => {
    cross_ahead_of(["moss"])
    expect not send("reed", "look").contains("still crossing")  // Day 7 waits for Moss anyway.
    expect send_until_day("reed", "", 8)
      .contains("Others are still crossing. `rest` moves the day on.")

    typed = Clock.monotonic()
    _ = send_until_day("reed", "rest", 9)
    expect Clock.monotonic() - typed < 400ms
    expect_dusk(last_heard(), after: 4s)
  })
}

test "a lone player who has arrived is hurried through the season, with nothing typed" {
  with_server(day: "4s", () => {
    cross_ahead_of([])
    for _ in 7..=14 {
      today = saved_date()
      wait(200ms)
      expect saved_date() != today
    }

    expect send("reed", "").contains("autumn, day 1 of 14")
  })
}

test "a day isn't cut short for a player whose joining is still being saved" {
  with_server(day: "4s", () => {
    cross_ahead_of([])
    set_disk_fault(:slow(500ms))
    _ = found("moss")
    wait(3s)
    heard = send("moss", "")
    expect heard.contains("day 7 of 14") and not heard.contains("day 8 of 14")
  })
}

// ## Latecomers

// Reed follows Wild for a day, and quits at the next dawn. It signs in again 3.6 s after that dawn,
// whose time is returned.
fn come_back_late() -> MonotonicTime {
  login = found("reed")
  _ = send_until_day("reed", "follow wild", 2)
  dawn = last_heard()
  _ = send("reed", "quit")
  wait(dawn + 3600ms - Clock.monotonic())
  expect send("again", login).contains("day 2 of 14")
  dawn
}

test "a player who signs in late has time for an order, though the day was already waiting" {
  with_server(day: "4s", () => {
    dawn = come_back_late()
    wait(dawn + 6s - Clock.monotonic())
    expect send_until_day("again", "follow wild", 3).contains("led your flock to Fern")
  })
}

test "a day is extended only once, however late the next player comes" {
  with_server(day: "4s", () => {
    dawn = come_back_late()
    if each(false, true) {
      wait(dawn + 7600ms - Clock.monotonic())
      _ = found("moss")
    }

    expect_dusk(dawn, after: 8s)
  })
}

test "staying connected extends nothing, and nor does setting a custom" {
  with_server(day: "4s", () => {
    _ = found("reed")
    _ = send_until_day("reed", "follow wild", 2)
    dawn = last_heard()
    if each(false, true) { _ = send("reed", "custom teach on") }
    expect_dusk(dawn, after: 4s)
  })
}

test "a sign-in that's still being saved when the time runs out extends the day" {
  with_server(day: "4s", () => {
    login = found("reed")
    _ = send_until_day("reed", "follow wild", 2)
    wait(3700ms)
    set_disk_fault(:slow(500ms))
    _ = send_until_day("again", login, 2)
    set_disk_fault(:ok)
    wait(2s)
    expect send("again", "look").starts_with("-- Year 1, spring, day 2 of 14")
  })
}

test "a latecomer who then starts anew is still waited for" {
  with_server(day: "4s", () => {
    login = found("reed")
    _ = send_until_day("reed", "follow wild", 2)
    restart_with(world => wipe_out(edit world, "reed"))
    dawn = Clock.monotonic()
    expect send("again", "{login}\nanew").contains("New birds")
    expect_dusk(dawn, after: 8s)
  })
}

test "`anew` extends a day, unless that day has been waiting for its player since dawn" {
  with_server(day: "4s", () => {
    login = found("reed")
    restart_with(world => wipe_out(edit world, "reed"))
    has_rested = each(false, true)
    _ = send("again", login)
    _ = send_until_day("again", if has_rested { "rest" } else { "" }, 2)
    dawn = last_heard()
    expect send("again", "anew").contains("New birds")
    expect_dusk(dawn, after: if has_rested { 4s } else { 8s })
  })
}

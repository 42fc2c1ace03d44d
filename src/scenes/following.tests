// Following across, which depends on who is connected.
import tasks
import server/scenarios { close, power_loss, start, wait }
import ../fixtures { eldest, old_way, scouted }
import ./helpers { expect_dusk, found, last_heard, restart_with, send, send_until_day, with_server }

with scenarios

test "a player who watches crosses on one order, which ends only its own day early" {
  with_server(day: "4s", () => {
    _ = found("reed")
    expect send("reed", "help").contains("follow FAMILY [across]")
    typed = Clock.monotonic()
    _ = send_until_day("reed", "follow wild across", 2)
    expect Clock.monotonic() - typed < 400ms
    dawn = last_heard()
    for days in 1..=5 { expect_dusk(dawn, after: 4s * days) }
    expect send("reed", "").contains("led your flock to the Tundra")
    expect send("reed", "families").contains("resting")
  })
}

test "a flock follows over unknown stretches only while some connection is signed in to it" {
  with_server(day: "4s", () => {
    login = found("reed")
    has_second = each(false, true)
    if has_second { _ = send("second", login) }
    _ = send_until_day("reed", "follow wild across", 2)
    match each("quits", "is cut off", "changes family") {
      "quits" => _ = send("reed", "quit")
      "is cut off" => close("reed")
      else => {
        _ = send("reed", "found moss")
        wait(4s)  // The day is extended for this latecomer.
      }
    }

    wait(4200ms)  // Reed has 4 s to get back, from when it left.
    expect send("visitor", "flock wild").contains("at Fern")
    expect send("visitor", "flock reed").contains(if has_second { "at Fern" } else { "at Bittern" })
  })
}

test "following across outlasts a crash, for the players who sign in again before dusk" {
  with_server(() => {
    players: List<Text> = ["reed", "moss", "fen"]
    logins = players.map(name => found(name))
    _ = tasks.map(players, name => send_until_day(name, "follow wild across", 2))
    power_loss()
    start([])
    _ = simulate(only: [], () => tasks.map_index(2, i => send("again-{i}", logins[i])))
    wait(70s)
    expect players.map(name => send("visitor", "flock {name}").contains("at Fern"))
      == [true, true, false]
  })
}

// ## Lost connections

// Reed follows Wild across, and these others follow it for a day. It returns Reed's `login` line,
// just after dawn on day 2.
fn set_out_with(others: [Str]) -> Text {
  login = found("reed")
  for name in others { _ = found(name) }
  for name in others { _ = send(name, "follow wild") }
  _ = send_until_day("reed", "follow wild across", 2)
  login
}

test "a day waits for a player who is following across to get back, even from a restart" {
  with_server(() => {
    login = set_out_with(["moss"])
    is_restarted = each(false, true)
    if not is_restarted { close("reed") }
    _ = send("moss", "follow wild")
    if is_restarted { start([]) }
    wait(20s)
    heard = send("again", login)
    expect heard.contains("day 2 of 14") and heard.contains("day 3 of 14")
    expect send("again", "flock").contains("at Fern")
    expect send("again", "look").contains("following Wild")
  })
}

test "a day waits just --day for a player who has quit, whose flock follows only where it knows" {
  with_server(() => {
    (reed, moss) = (found("reed"), found("moss"))
    knows_the_way = each(false, true)
    restart_with(world => {
      if knows_the_way { scouted(edit world, eldest(world, "reed"), old_way) }
    })

    _ = send("second", "{moss}\nfollow wild")
    _ = send_until_day("first", "{reed}\nfollow wild across", 2)
    left = Clock.monotonic()
    _ = send("first", "quit")
    _ = send("second", "follow wild")
    expect_dusk(left, after: 60s)
    expect send("second", "flock reed")
      .contains(if knows_the_way { "at Fern" } else { "at Bittern" })
    _ = send("second", "follow wild")
    wait(3s)
    expect send("second", "").contains("day 4 of 14") == knows_the_way  // Otherwise it's awaited.
    expect send("again", "{reed}\njournal").contains("You were away") == not knows_the_way
  })
}

test "a link that drops just before dusk has the whole of --day to come back" {
  with_server(() => {
    login = set_out_with([])
    dawn = Clock.monotonic()
    wait(55s)
    close("reed")
    if each(false, true) {
      wait(15s)
      heard = send("again", login)
      expect heard.contains("day 2 of 14") and heard.contains("led your flock to Fern")
    } else {
      expect_dusk(dawn, after: 115s)
      expect send("visitor", "flock reed").contains("at Bittern")
    }
  })
}

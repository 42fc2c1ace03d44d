// These tests run the real main on a simulated network, disk and clock.
import fake_net
import net
import tasks
import server/scenarios {
  checkpoint, close, count_writes_containing, kill, main_host, move_clock, power_loss, run_command,
  send_sigterm, set_disk_fault, start, stored_rows, wait, write_bytes, write_bytes_until,
}
import /test/support/crowd { nth_name }
import ./calendar { Date }
import ./fixtures { eldest, old_way, scouted, wipe_out }
import ./names { capitalized }
import ./world { World }

with scenarios

const port = 8090
const listen_flag: List<Str> = ["--listen", "127.0.0.1:{port}"]

// Runs a scene on a new world. With no `day`, the server uses its own default for `--day`.
fn with_server(day: Str? = none, scene: fn()) {
  day_flag: List<Str> = if day is some(length) { ["--day", length] } else { [] }
  scenarios.run(main, settings: listen_flag + day_flag, scene)
}

// Sends a line on the named connection, which stays open, and returns what arrives.
fn send(connection: Str, line: Str) -> Text {
  write_bytes(connection, "{line}\n", 1s).bytes().utf8_lossy()
}

fn login_line(heard: Str) -> Text {
  line = heard.lines().first_where(it => it.starts_with("  login")) else panic("no key was given")
  line.trim()
}

// Founds a family on a connection of the same name, and returns the line that signs in to it.
fn found(family: Str) -> Text { login_line(send(family, "found {family}")) }

test "a family outlasts a power failure" {
  with_server(() => {
    login = found("reed")
    birds = send("reed", "flock")
    expect birds.starts_with("The Reed flock, at the Delta:")
    power_loss()
    start([])
    expect send("bo", "FOUND reed").contains("already has that name")
    expect send("ann", login).contains("Welcome back to the Reed family")
    expect send("ann", "flock") == birds
  })
}

test "a family that's saved as the server stops isn't lost to its founder" {
  with_server(() => {
    _ = send("reed", "help")
    set_disk_fault(:slow(each(3s, 6s)))  // The longer save outlasts the wait for connections.
    var heard = send("reed", "found reed")
    send_sigterm()
    heard += send("reed", "")
    set_disk_fault(:ok)
    start([])
    expect send("again", "flock reed").contains("The Reed flock")
    expect send("again", login_line(heard)).contains("Welcome back")
  })
}

test "a key isn't held back behind the next command, and lost in a crash" {
  with_server(() => {
    _ = send("reed", "help")
    set_disk_fault(:slow(3s))
    var heard = send("reed", "found reed\nfollow wild")
    wait(4s)
    kill()
    heard += send("reed", "")
    set_disk_fault(:ok)
    start([])
    expect send("again", "flock reed").contains("The Reed flock")
    expect send("again", login_line(heard)).contains("Welcome back")
  })
}

// It reads all the while, as a reset connection discards what hasn't been read.
fn found_and_follow() -> Text {
  reply = write_bytes_until("reed", "found reed\nfollow wild\n", 1m, it => it.contains("will go"))
  reply.bytes().utf8_lossy()
}

fn was_founded() -> Bool {
  wait(10s)  // A slow save can outlast the connection that asked for it.
  send("again", "flock reed").contains("The Reed flock")
}

test "whatever fails, a confirmed family is saved, and a key works just if its family is" {
  with_server(() => {
    _ = send("reed", "help")
    heard = simulate(() => found_and_follow())
    is_saved = was_founded()
    if heard.contains("You guide") { expect is_saved }
    if heard.contains("  login") {
      expect send("again", login_line(heard)).contains("Welcome back") == is_saved
    }
  })
}

// A power failure can lose a key that's on its way, and the server can't tell. See README.md.
test "whatever fails but the power, a family that's saved can be reached by its founder" {
  with_server(() => {
    _ = send("reed", "help")
    heard = simulate(except: [:power_loss], () => found_and_follow())
    if was_founded() {
      expect send("again", login_line(heard)).contains("Welcome back")
    }
  })
}

test "when several players want one name at once, one gets it" {
  with_server(() => {
    replies = simulate(only: [], () => tasks.map_index(3, i => send("player-{i}", "found reed")))
    expect replies.count(reply => reply.contains("You guide")) == 1
    expect replies.count(reply => reply.contains("already has that name")) == 2
  })
}

test "another family's key is refused, and closes the connection" {
  with_server(() => {
    login = found("reed")
    _ = found("moss")
    reply = write_bytes("thief", "{login.replace("reed", each("moss", "nobody"))}\n", 1s)
    expect reply.contains("don't match") and reply.is_closed()
  })
}

test "a key is neither saved nor logged" {
  with_server(() => {
    since = checkpoint()
    login = found("reed")
    key = login.last_bytes(32)
    expect count_writes_containing("reed") > 0
    expect count_writes_containing(key) == 0 and not since.was_logged(key)
  })
}

test "a line that isn't a command closes a stranger's connection, but not a player's" {
  with_server(() => {
    expect write_bytes("stranger", "EHLO there\nfound reed\n", 1s).is_closed()
    _ = found("reed")
    expect send("reed", "\ndance") == "That isn't a command. `help` lists them.\n\n"
    expect send("reed", "help").contains("login NAME KEY")
    expect write_bytes("reed", "quit\n", 1s).is_closed()
  })
}

test "nobody can take over the wild flock" {
  with_server(() => {
    refusal = send("ann", "found wild")
    expect refusal.contains("already has that name") and not refusal.contains("login wild")
    expect send("ann", "login wild 0").contains("don't match")
  })
}

test "a player is told of each new day, and days pass with nobody there" {
  with_server(() => {
    _ = found("reed")
    wait(100s)
    expect send("reed", "") == ""  // The day that a player joins on is extended, but only once.
    wait(20s)
    expect send("reed", "").contains("Year 1, spring, day 2 of 14")
    _ = send("reed", "quit")
    wait(60s)
    expect send("visitor", "flock wild").contains("at Fern Marsh")
  })
}

test "a visitor can read about the world, but can't give orders" {
  with_server(() => {
    expect send("visitor", "chronicle").contains("The cranes remember 6 of the 34 stretches.")
    expect send("visitor", each("look", "rest", "follow wild")).starts_with("First `found NAME`")
  })
}

test "players who give orders at once end the day early, and fly together" {
  with_server(() => {
    players: List<Text> = ["reed", "moss", "fen"]
    for name in players { _ = found(name) }
    heard = simulate(only: [], () => tasks.map(players, name => {
      reply = send(name, "follow wild")
      wait(10s)
      reply + send(name, "")
    }))

    expect heard.all(text => text.count("of Wild led your flock to Bittern Marsh") == 1)
    expect send("reed", "look").contains("day 2 of 14")
  })
}

test "a bird that's lent to two flocks at once goes to one, which is told" {
  with_server(() => {
    login = found("reed")
    hosts: List<Text> = ["moss", "fen"]
    for host in hosts {
      _ = found(host)
      _ = send("to-{host}", login)
    }

    listing = send("visitor", "flock reed")
    bird = listing.lines().first_where(line => line.contains("age 8"))?.words().first()
      else panic("no bird is 8")
    replies =
      simulate(only: [], () => tasks.map(hosts, host => send("to-{host}", "lend {bird} {host}")))
    expect replies.count(reply => reply.contains("until the season turns")) == 1
    expect replies.count(reply => reply.contains("away with another flock")) == 1
    expect hosts.map(host => send(host, "")).count(news => news.contains("has been lent")) == 1
  })
}

test "whatever fails, a confirmed order is carried out once, and the flock moves with its lesson" {
  with_server(() => {
    login = found("reed")
    reply = simulate(() => {
      answer = send("reed", "follow wild")
      wait(4s)
      answer
    })

    wait(2m)
    _ = send("again", login)
    flights = send("again", "journal").count("led your flock to Bittern Marsh")
    if reply.contains("will go where the Wild flock goes") { expect flights == 1 }
    expect send("again", "flock").contains("at Bittern Marsh") == (flights == 1)
    expect send("again", "trace delta bittern").contains("of Reed, who learned") == (flights == 1)
  })
}

test "days stand still while the disk is full, and then go on" {
  with_server(() => {
    _ = found("reed")
    set_disk_fault(:full)
    expect send("reed", "rest").contains("couldn't be saved")
    wait(150s)
    expect send("reed", "look").starts_with("-- Year 1, spring, day 1 of 14")
    set_disk_fault(:ok)
    wait(60s)
    expect send("reed", "").contains("day 2 of 14")
  })
}

// A scene's own connections are all local, so this dials the server itself.
fn found_from(address: Str, family: Str) -> Text {
  fake_net.at(address)
  var socket = net.connect("127.0.0.1", port), heard = ""
  socket.add("found {family}\nquit\n".bytes)
  while socket.next() is some(bytes) { heard.add(bytes.utf8_lossy()) }
  heard
}

test "a public address can try to found 20 families an hour" {
  with_server(() => {
    for n in 0..19 {
      expect found_from("8.8.8.8", nth_name(n)).contains("You guide")
    }

    expect found_from("8.8.8.8", "wild").contains("already has that name")
    expect found_from("8.8.8.8", "reed").contains("Too many families")
    expect send("visitor", "flock reed").contains("no such family")
    expect found_from("8.8.4.4", "reed").contains("You guide")
    wait(55m)
    expect found_from("8.8.8.8", "moss").contains("Too many families")
    wait(10m)
    expect found_from("8.8.8.8", "moss").contains("You guide")
  })
}

test "one IPv6 network shares the limit, even all at once, and a local network has none" {
  with_server(() => {
    (prefix, expected) = each(("2a00:1450:4001:", 20), ("fd00:1450:4001:", 24))
    replies = tasks.map_index(24, n => found_from("{prefix}{n}::1", nth_name(n)))
    expect replies.count(reply => reply.contains("You guide")) == expected
    expect replies.count(reply => reply.contains("Too many families")) == 24 - expected
  })
}

test "ten minutes of silence close a stranger's connection, but not a player's" {
  with_server(() => {
    _ = found("reed")
    _ = send("stranger", "help")
    wait(9m)
    expect not write_bytes("stranger", "", 1s).is_closed()
    wait(2m)
    expect write_bytes("stranger", "", 1s).contains("quiet for a long time")
    expect send("reed", "rest").contains("Your flock will rest")
  })
}

test "a day lasts at least a twentieth of its length, however quick the players are" {
  with_server(() => {
    _ = found("reed")
    _ = send("reed", "rest")
    wait(2s)
    expect send("reed", "look").contains("day 1 of 14")
    wait(1s)
    expect send("reed", "").contains("day 2 of 14")
  })
}

test "the day waits for a player who has just signed in" {
  with_server(() => {
    login = found("reed")
    _ = found("moss")
    wait(125s)  // Neither gave an order on the first day, so the second waits for nobody.
    _ = send("again", login)
    _ = send("moss", "rest")
    wait(20s)
    expect send("again", "look").starts_with("-- Year 1, spring, day 2 of 14")
    _ = send("again", "rest")
    wait(3s)
    expect send("again", "").contains("day 3 of 14")
  })
}

// ## Days that nobody asked to end

// Sends a line, and returns what arrives up to the view of this day.
fn send_until_day(connection: Str, line: Str, day: Int) -> Text {
  reply = write_bytes_until(connection, "{line}\n", 10s, it => it.contains("day {day} of 14"))
  expect reply.contains("day {day} of 14")
  reply.bytes().utf8_lossy()
}

// Reed follows Wild to the Tundra while these others rest. It returns just after dawn on day 7.
fn cross_ahead_of(others: [Str]) {
  _ = found("reed")
  for name in others { _ = found(name) }
  for day in 2..=7 {
    for name in others { _ = send(name, "rest") }
    _ = send_until_day("reed", "follow wild", day)
  }
}

// It's read from the disk, since signing in to look would make the day wait.
fn saved_date() -> Text { stored_rows("world.date")[0].value }

// When the reply that has just been read arrived, since reading goes on for 100 ms after that.
// Following `send_until_day`, it's that day's dawn.
fn last_heard() -> MonotonicTime { Clock.monotonic() - 100ms }

// Expects today to end this long after `since`, to within 100 ms.
fn expect_dusk(since: MonotonicTime, after: Duration) {
  today = saved_date()
  wait(since + after - 100ms - Clock.monotonic())
  expect saved_date() == today
  wait(200ms)
  expect saved_date() != today
}

test "a player who misses a day still has the rest of the season, though another has arrived" {
  with_server(day: "4s", () => {
    cross_ahead_of(["moss"])
    dawn = last_heard()
    close("reed")
    if each(false, true) { close("moss") }
    for days in 1..=8 { expect_dusk(dawn, after: 4s * days) }
  })
}

test "a restart doesn't forget that a player is still crossing" {
  with_server(day: "4s", () => {
    cross_ahead_of(["moss"])
    _ = send("reed", "quit")
    _ = send_until_day("moss", "", 9)
    start([])
    dawn = Clock.monotonic()
    for days in 1..=6 { expect_dusk(dawn, after: 4s * days) }
  })
}

test "an arrived player is told that `rest` moves the day on, and it moves on just that day" {
  with_server(day: "4s", () => {
    cross_ahead_of(["moss"])
    expect not send("reed", "look").contains("still crossing")  // Day 7 waits for Moss anyway.
    expect send_until_day("reed", "", 8)
      .contains("Others are still crossing. `rest` moves the day on.")

    typed = Clock.monotonic()
    _ = send_until_day("reed", "rest", 9)
    expect Clock.monotonic() - typed < 400ms
    expect_dusk(last_heard(), after: 4s)
  })
}

test "a lone player who has arrived is hurried through the season, with nothing typed" {
  with_server(day: "4s", () => {
    cross_ahead_of([])
    for _ in 7..=14 {
      today = saved_date()
      wait(200ms)
      expect saved_date() != today
    }

    expect send("reed", "").contains("autumn, day 1 of 14")
  })
}

test "a day isn't cut short for a player whose joining is still being saved" {
  with_server(day: "4s", () => {
    cross_ahead_of([])
    set_disk_fault(:slow(500ms))
    _ = found("moss")
    wait(3s)
    heard = send("moss", "")
    expect heard.contains("day 7 of 14") and not heard.contains("day 8 of 14")
  })
}

// ## A disk with no room

// Stops the server, edits its save, and starts it again.
fn restart_with(make_edit: pure fn(edit World) uses nothing) {
  send_sigterm()
  main_host().run_function(() => {
    with saved_state.Store = database.open_in("data"), Turns = semaphore.Semaphore.new(1) {
      change((state, _, _) => make_edit(edit state.world))
    }
  })

  start([])
}

// Unlike with `set_disk_fault(:full)`, the server can still use any space that it frees.
fn leave_room(bytes: Int) {
  main_host().edit_disk(disk => { disk.free_bytes = bytes })
}

const plenty = 1_000_000_000

fn set_guide_until_refused(connection: Str) {
  var is_on = true
  while not send(connection, "custom guide {if is_on { "on" } else { "off" }}")
      .contains("couldn't be saved") {
    is_on = not is_on
  }
}

fn saved_birds() -> List<Text> { stored_rows("world.birds").map(row => row.value) }

test "with no room for orders, no day passes, however often it's tried" {
  with_server(day: "200ms", () => {
    for name in ["reed", "moss"] { _ = found(name) }
    _ = send("reed", "follow wild across")
    leave_room(0)
    set_guide_until_refused("reed")
    wait(1m)
    expect send("moss", "follow wild").contains("couldn't be saved")
    expect send("reed", "look").starts_with("-- Year 1, spring, day 1 of 14")
    expect saved_birds().size == 15

    leave_room(plenty)
    _ = send_until_day("reed", "", 2)
  })
}

// Wild's eldest is 16, so it's sure to die this winter.
const deadly_eve = Date { year: 7, season: :autumn, day: 14 }

test "with no room for orders, the season doesn't turn, though a bird is sure to die then" {
  with_server(day: "200ms", () => {
    login = found("reed")
    restart_with(world => { world.date = deadly_eve })
    _ = send("again", login)
    leave_room(0)
    set_guide_until_refused("again")
    wait(1m)
    expect send("again", "look").starts_with("-- Year 7, autumn, day 14 of 14")
    expect send("again", "flock wild").contains("age 16")
  })
}

// Gives an order, and looks as soon as it's answered. Returns what it saw, if the order was
// refused.
fn look_if_refused(connection: Str) -> Text? {
  reply = write_bytes_until(connection, "rest\nlook\nhelp\n", 10s, it => it.contains("NAME KEY"))
  heard = reply.bytes().utf8_lossy()
  Text(try heard.cut_text("couldn't be saved").1)
}

// The disk has room for a few changes at most. Reed's order is the last that the day waits
// for, and Moss's comes again before, while or after the end of the day is saved.
test "once an order is refused for lack of room, no day passes and no bird dies" {
  set_time_limit(120s)
  with_server(day: "4s", () => {
    (reed, moss) = (found("reed"), found("moss"))
    restart_with(world => { world.date = deadly_eve })
    _ = send("second", "{moss}\nrest")
    _ = send("first", reed)
    birds = saved_birds()
    set_disk_fault(:slow(100ms), optional: true)
    leave_room(60 * each(0..18))
    delay = 50ms * each(0..8)
    (first, second) = tasks.all(
      () => look_if_refused("first"),
      () => {
        wait(delay)
        look_if_refused("second")
      },
    )

    wait(10s)
    if [first, second].any(it => it is some(seen) and seen.contains("Year 7, autumn, day 14")) {
      expect saved_birds() == birds
      expect send("first", "look").starts_with("-- Year 7, autumn, day 14")
    }
  })
}

test "no day passes with too little room for a long order, though none has been refused" {
  with_server(() => {
    (follower, leader) = ("a".repeat(16), "b".repeat(16))
    login = found(follower)
    _ = found(leader)
    for custom in ["shelter", "teach", "guide"] { _ = send(follower, "custom {custom} on") }
    restart_with(world => { world.date = deadly_eve })
    _ = send("again", login)
    birds = saved_birds()
    leave_room(plenty)
    expect send("again", "follow {leader}").contains("will go where")
    order_size = plenty - main_host().edit_disk(disk => disk.free_bytes)
    leave_room(order_size - 1)
    wait(3m)
    expect saved_birds() == birds
  })
}

// ## Following across

test "a player who watches crosses on one order, which ends only its own day early" {
  with_server(day: "4s", () => {
    _ = found("reed")
    expect send("reed", "help").contains("follow FAMILY [across]")
    typed = Clock.monotonic()
    _ = send_until_day("reed", "follow wild across", 2)
    expect Clock.monotonic() - typed < 400ms
    dawn = last_heard()
    for days in 1..=5 { expect_dusk(dawn, after: 4s * days) }
    expect send("reed", "").contains("led your flock to the Tundra")
    expect send("reed", "families").contains("resting")
  })
}

test "a flock follows over unknown stretches only while some connection is signed in to it" {
  with_server(day: "4s", () => {
    login = found("reed")
    has_second = each(false, true)
    if has_second { _ = send("second", login) }
    _ = send_until_day("reed", "follow wild across", 2)
    match each("quits", "is cut off", "changes family") {
      "quits" => _ = send("reed", "quit")
      "is cut off" => close("reed")
      else => {
        _ = send("reed", "found moss")
        wait(4s)  // The day is extended for this latecomer.
      }
    }

    wait(4200ms)  // Reed has 4 s to get back, from when it left.
    expect send("visitor", "flock wild").contains("at Fern")
    expect send("visitor", "flock reed").contains(if has_second { "at Fern" } else { "at Bittern" })
  })
}

test "following across outlasts a crash, for the players who sign in again before dusk" {
  with_server(() => {
    players: List<Text> = ["reed", "moss", "fen"]
    logins = players.map(name => found(name))
    _ = tasks.map(players, name => send_until_day(name, "follow wild across", 2))
    power_loss()
    start([])
    _ = simulate(only: [], () => tasks.map_index(2, i => send("again-{i}", logins[i])))
    wait(70s)
    expect players.map(name => send("visitor", "flock {name}").contains("at Fern"))
      == [true, true, false]
  })
}

// ## Lost connections

// Reed follows Wild across, and these others follow it for a day. It returns Reed's `login` line,
// just after dawn on day 2.
fn set_out_with(others: [Str]) -> Text {
  login = found("reed")
  for name in others { _ = found(name) }
  for name in others { _ = send(name, "follow wild") }
  _ = send_until_day("reed", "follow wild across", 2)
  login
}

test "a day waits for a player who is following across to get back, even from a restart" {
  with_server(() => {
    login = set_out_with(["moss"])
    is_restarted = each(false, true)
    if not is_restarted { close("reed") }
    _ = send("moss", "follow wild")
    if is_restarted { start([]) }
    wait(20s)
    heard = send("again", login)
    expect heard.contains("day 2 of 14") and heard.contains("day 3 of 14")
    expect send("again", "flock").contains("at Fern")
    expect send("again", "look").contains("following Wild")
  })
}

test "a day waits just --day for a player who has quit, whose flock follows only where it knows" {
  with_server(() => {
    (reed, moss) = (found("reed"), found("moss"))
    knows_the_way = each(false, true)
    restart_with(world => {
      if knows_the_way { scouted(edit world, eldest(world, "reed"), old_way) }
    })

    _ = send("second", "{moss}\nfollow wild")
    _ = send_until_day("first", "{reed}\nfollow wild across", 2)
    left = Clock.monotonic()
    _ = send("first", "quit")
    _ = send("second", "follow wild")
    expect_dusk(left, after: 60s)
    expect send("second", "flock reed")
      .contains(if knows_the_way { "at Fern" } else { "at Bittern" })
    _ = send("second", "follow wild")
    wait(3s)
    expect send("second", "").contains("day 4 of 14") == knows_the_way  // Otherwise it's awaited.
    expect send("again", "{reed}\njournal").contains("You were away") == not knows_the_way
  })
}

test "a link that drops just before dusk has the whole of --day to come back" {
  with_server(() => {
    login = set_out_with([])
    dawn = Clock.monotonic()
    wait(55s)
    close("reed")
    if each(false, true) {
      wait(15s)
      heard = send("again", login)
      expect heard.contains("day 2 of 14") and heard.contains("led your flock to Fern")
    } else {
      expect_dusk(dawn, after: 115s)
      expect send("visitor", "flock reed").contains("at Bittern")
    }
  })
}

// ## Latecomers

// Reed follows Wild for a day, and quits at the next dawn. It signs in again 3.6 s after that dawn,
// whose time is returned.
fn come_back_late() -> MonotonicTime {
  login = found("reed")
  _ = send_until_day("reed", "follow wild", 2)
  dawn = last_heard()
  _ = send("reed", "quit")
  wait(dawn + 3600ms - Clock.monotonic())
  expect send("again", login).contains("day 2 of 14")
  dawn
}

test "a player who signs in late has time for an order, though the day was already waiting" {
  with_server(day: "4s", () => {
    dawn = come_back_late()
    wait(dawn + 6s - Clock.monotonic())
    expect send_until_day("again", "follow wild", 3).contains("led your flock to Fern")
  })
}

test "a day is extended only once, however late the next player comes" {
  with_server(day: "4s", () => {
    dawn = come_back_late()
    if each(false, true) {
      wait(dawn + 7600ms - Clock.monotonic())
      _ = found("moss")
    }

    expect_dusk(dawn, after: 8s)
  })
}

test "staying connected extends nothing, and nor does setting a custom" {
  with_server(day: "4s", () => {
    _ = found("reed")
    _ = send_until_day("reed", "follow wild", 2)
    dawn = last_heard()
    if each(false, true) { _ = send("reed", "custom teach on") }
    expect_dusk(dawn, after: 4s)
  })
}

test "a sign-in that's still being saved when the time runs out extends the day" {
  with_server(day: "4s", () => {
    login = found("reed")
    _ = send_until_day("reed", "follow wild", 2)
    wait(3700ms)
    set_disk_fault(:slow(500ms))
    _ = send_until_day("again", login, 2)
    set_disk_fault(:ok)
    wait(2s)
    expect send("again", "look").starts_with("-- Year 1, spring, day 2 of 14")
  })
}

test "a latecomer who then starts anew is still waited for" {
  with_server(day: "4s", () => {
    login = found("reed")
    _ = send_until_day("reed", "follow wild", 2)
    restart_with(world => wipe_out(edit world, "reed"))
    dawn = Clock.monotonic()
    expect send("again", "{login}\nanew").contains("New birds")
    expect_dusk(dawn, after: 8s)
  })
}

// ## When a day ends, whoever comes and goes

// Reed and Fen are following Wild across. Moss gave an order yesterday, and Rush didn't.
type Player = reed | fen | moss | rush
type Seat = Int where 0 <= it < 3  // a connection, or the next one that's opened in its place
type Pause = Int where 0 <= it <= 6
type Move = sign_in(Seat, Player) | quit(Seat) | drop(Seat) | rest(Seat) | restart

const day_length = 20s

// An account of day 2 that's kept from nothing but what the players did, and when.
type Watcher {
  logins: List<Text>,
  seats: List<(Text, Player)?> = [("reed", :reed), ("fen", :fen), ("moss", :moss)],
  connections_ever: Int = 0,
  dawn: MonotonicTime = MonotonicTime.distant_past(),  // or the server's start, if that's later
  left: Map<Player, MonotonicTime> = Map(),
  following: List<Player> = [:reed, :fen],
  deciding: List<Player> = [:moss],
  ordered: List<Player> = [],
  signed_in: List<Player> = [],
  is_extended: Bool? = none,  // It's settled when the time first runs out.
}

fn Watcher.is_connected(self, player: Player) -> Bool { @seats.any(seat => seat?.1 == player) }

fn Watcher.vacate(edit self, seat: Seat) {
  if @seats[seat].take() is some((_, player)) { @left[player] = Clock.monotonic() }
}

fn Watcher.act(edit self, move: Move) {
  match move {
    :sign_in(seat, player) => {
      @connections_ever += 1
      connection = @seats[seat]?.0 else "connection {@connections_ever}"
      @vacate(seat)
      @seats[seat] = (connection, player)
      @signed_in.push(player)
      if not (@following + @ordered).has(player) { @deciding.push_unique(player) }
      _ = send(connection, @logins[Int(player)])
    }
    :quit(seat) | :drop(seat) => {
      (connection, _) = copy @seats[seat] else return
      @vacate(seat)
      if move is :quit(_) { _ = send(connection, "quit") } else { close(connection) }
    }
    :rest(seat) => {
      (connection, player) = copy @seats[seat] else return
      @following.retain(it => it != player)
      @deciding.retain(it => it != player)
      @ordered.push(player)
      _ = send(connection, "rest")
    }
    :restart => {
      kill()
      start([])
      @dawn = Clock.monotonic()
      @seats = [none, none, none]
      @signed_in = []
      @is_extended = none
      for player in Player.all { @left[player] = @dawn }
    }
  }
}

fn Watcher.is_over(edit self) -> Bool {
  now = Clock.monotonic()
  is_time_up = now - @dawn >= day_length
  has_latecomer = @signed_in.any(it => @deciding.has(it))
  if is_time_up and @is_extended is none { @is_extended = has_latecomer }
  if now - @dawn >= day_length * 2 { return true }
  if @following.any(it => not @is_connected(it) and now - @left[it] < day_length) { return false }
  (@deciding.is_empty() and not @ordered.is_empty())
    or (is_time_up and @is_extended == false and not has_latecomer)
}

// Lets some 3 s pass, which ends well clear of any time at which the day could. Returns false if
// the day has ended.
fn Watcher.watch(edit self, today: Str) -> Bool {
  elapsed = Clock.monotonic() - @dawn
  wait(@dawn + 3s * (elapsed.ms() / 3_000 + 1) + 200ms - Clock.monotonic())
  is_over = @is_over()
  expect (saved_date() != today) == is_over
  not is_over
}

fn expect_dusk_on_time(moves: [(Pause, Move)]) {
  with_server(day: "{day_length}", () => {
    var watcher = Watcher { logins: Player.all.map(player => found(player.name)) }
    _ = send("moss", "follow wild")
    _ = send("fen", "follow wild across")
    _ = send("reed", "follow wild across")
    close("rush")
    wait(day_length * 2 - 5s)  // Day 1 is extended for Rush.
    _ = send_until_day("reed", "", 2)
    watcher.dawn = Clock.monotonic()
    today = saved_date()
    var beats: Deque<Move?> = Deque()
    for (pause, move) in moves {
      for _ in 0..pause { beats.push_back(none) }
      beats.push_back(move)
    }

    loop {
      wait(300ms)
      if beats.pop_front() is some(some(move)) { watcher.act(move) }
      if not watcher.watch(today) { break }
    }

    for player in watcher.following {
      place = if watcher.is_connected(player) { "at Fern" } else { "at Bittern" }
      expect send("visitor", "flock {player.name}").contains(place)
    }
  })
}

test "a day ends just when it should, as players come and go" (moves: [(Pause, Move)]) {
  set_time_limit(120s)
  expect_dusk_on_time(moves)
}

test "players who keep losing their links can't make a day last over twice --day" {
  expect_dusk_on_time([
    (0, :drop(0)),
    (0, :rest(2)),
    (2, :drop(1)),
    (0, :sign_in(0, :reed)),
    (3, :drop(0)),
  ])
}

test "someone who signs in while a day waits for a lost connection has time for an order" {
  latecomer = each(Player.moss, Player.rush)
  order: List<(Pause, Move)> = if each(false, true) { [(1, :rest(2))] } else { [] }
  expect_dusk_on_time([(5, :drop(0)), (1, :sign_in(2, latecomer)), (0, :sign_in(0, :reed))] + order)
}

// ## The journal

// Founds a family that lends its three grown birds to Reed, and returns how a journal names them.
fn lend_three(family: Str) -> List<Text> {
  _ = found(family)
  listing = send(family, "flock").lines().filter(line => line.contains(" age "))
  listing[..3].map(line => {
    bird = line.words().first() else panic("a bird has no name")
    expect send(family, "lend {bird} reed").contains("until the season turns")
    "{bird} of {capitalized(family)}"
  })
}

test "strangers' loans don't push a flight out of a journal, even after a restart" {
  with_server(() => {
    login = found("reed")
    _ = send_until_day("reed", "follow wild", 2)
    _ = send("reed", "quit")
    guests = List.filled_by(14, nth_name).flat_map(family => lend_three(family))
    if each(false, true) { start([]) }
    _ = send("again", login)
    journal = send("again", "journal").lines().filter(line => not line.is_blank())
    expect journal.size == 41 and journal[0].contains("led your flock to Bittern")
    for i, guest in guests[2..] {
      expect journal[i + 1].ends_with("{guest} has been lent to your flock for this crossing.")
    }
  })
}

// ## Customs

fn settings_in(listing: Str) -> List<Text> {
  listing.trim().lines()[1..].map(line => line.words().list()[..2].join(" "))
}

test "a founder is told of customs, which begin off" {
  with_server(() => {
    expect send("reed", "found reed").contains("`custom` lists the customs")
    expect send("reed", "help").contains("custom [NAME on|off]")
    listing = send("reed", "custom")
    expect settings_in(listing) == ["shelter off", "teach off", "guide off"]
    expect listing.contains("wait out storms")
    expect send("reed", "flock wild").contains("Customs: shelter off, teach off, guide off.")
  })
}

test "a custom isn't an order, outlasts a crash, and is set only by its own player" {
  with_server(() => {
    login = found("reed")
    wait(125s)
    _ = send("again", login)
    expect send("again", "custom teach on").starts_with("`teach` is on.")
    wait(45s)
    expect send("again", "look").starts_with("-- Year 1, spring, day 2 of 14")

    power_loss()
    start([])
    _ = send("back", login)
    expect send("back", "custom teach maybe").starts_with("Write it as `custom [NAME on|off]`")
    expect send("back", "custom scout on").starts_with("There's no such custom")
    _ = send("stranger", "help")
    for line in ["custom teach off", "custom"] {
      expect send("stranger", line).starts_with("First `found NAME`")
    }

    expect settings_in(send("back", "custom")) == ["shelter off", "teach on", "guide off"]
    expect send("stranger", "flock reed").contains("Customs: shelter off, teach on, guide off.")
  })
}

test "customs that are set at once from several connections all take effect" {
  with_server(() => {
    login = found("reed")
    _ = send("reed", "custom teach on")
    changes: List<Text> = ["shelter on", "teach off", "guide on"]
    for i in 0..3 { _ = send("reed-{i}", login) }
    _ = simulate(only: [], () => tasks.map_index(3, i => send("reed-{i}", "custom {changes[i]}")))
    expect send("stranger", "flock reed").contains("Customs: shelter on, teach off, guide on.")
  })
}

// ## A full world

test "--keep has to be more than zero" {
  scenarios.run(main, autostart: false, () => {
    result = run_command("{listen_flag.join(" ")} --keep 0s")
    expect result.exit_code == 2 and result.stderr.contains("--keep: has to be more than 0s")
  })
}

// Founds Aa, Ab, Ac and so on, and returns their `login` lines.
fn fill_world() -> List<Text> {
  List.filled_by(500, i => login_line(send("crowd", "found {nth_name(i)}")))
}

// It's one long story, since filling a world is slow. No day ends in it, so no bird dies.
test "a full world makes room after 30 days, even if the server was stopped for them" {
  set_time_limit(300s)
  with_server(day: "24h", () => {
    logins = fill_world()
    send_sigterm()
    move_clock(719h)
    start([])
    refusal = send("late", "found late")
    expect refusal.contains("no room") and not refusal.contains("login late")

    power_loss()
    move_clock(1h)
    start([])
    restart_with(world => {
      for _ in 0..40 { world.tell("ab", "old news") }
    })

    expect send("again", logins[0]).contains("Welcome back")
    expect send("later", "found ab").contains("already has that name")

    // A retired family's birds count as dead, so nobody is retired while orders are refused.
    leave_room(0)
    set_guide_until_refused("again")
    expect send("later", "found late").contains("couldn't be saved")
    expect retired_families("later").is_empty()
    leave_room(plenty)

    expect send("later", "found late").contains("You guide")
    expect send("too-late", logins[1]).contains("don't match")
    expect send("new-ab", "found ab").contains("You guide")
    expect send("new-ab", "journal").contains("Nothing has happened")
    expect retired_families("visitor") == ["Ab", "Ac"]

    // Newcomers who come at once each retire one family, unless they lose a race for the name.
    names: List<Text> = ["reed", "moss", "reed"]
    replies = tasks.map_index(3, i => send("rush-{i}", "found {names[i]}"))
    expect replies.count(reply => reply.contains("You guide")) == 2
    power_loss()
    start([])
    expect retired_families("historian") == ["Ab", "Ac", "Ad", "Ae"]

    // Two players connect, and then do nothing for longer than anyone.
    move_clock(-1_000h)
    _ = send("silent", logins[10])
    _ = send("just-too-slow", logins[11])
    move_clock(1_000h)
    _ = found("fen")
    expect send("silent", "").contains("your family left the flyway, to make room")
    expect send("silent", "rest").starts_with("First `found NAME`")

    set_disk_fault(:slow(500ms))
    _ = found("rush")
    heard = write_bytes_until("just-too-slow", "rest\n", 5s, it => it.contains("to make room"))
    expect heard.contains("your family left the flyway") and not heard.is_closed()
  })
}

fn retired_families(connection: Str) -> List<Text> {
  chronicle = send(connection, "chronicle")
  notices = chronicle.lines().filter_map(line => line.strip_suffix(" family left the flyway."))
  notices.filter_map(notice => Text(try notice.words().last()))
}

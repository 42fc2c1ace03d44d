// Time stands still while the disk is full.
import tasks
import server/scenarios { main_host, set_disk_fault, stored_rows, wait, write_bytes_until }
import ../calendar { Date }
import ./helpers {
  found, leave_space, plenty, restart_with, send, send_until_day, set_guide_until_refused,
  with_server,
}

with scenarios

test "days stand still while the disk is full, and then go on" {
  with_server(() => {
    _ = found("reed")
    set_disk_fault(:full)
    expect send("reed", "rest").contains("couldn't be saved")
    wait(150s)
    expect send("reed", "look").starts_with("-- Year 1, spring, day 1 of 14")
    set_disk_fault(:ok)
    wait(60s)
    expect send("reed", "").contains("day 2 of 14")
  })
}

fn saved_birds() -> List<Text> { stored_rows("world.birds").map(row => row.value) }

test "with no space for orders, no day passes, however often it's tried" {
  with_server(day: "200ms", () => {
    for name in ["reed", "moss"] { _ = found(name) }
    _ = send("reed", "follow wild across")
    leave_space(0)
    set_guide_until_refused("reed")
    wait(1m)
    expect send("moss", "follow wild").contains("couldn't be saved")
    expect send("reed", "look").starts_with("-- Year 1, spring, day 1 of 14")
    expect saved_birds().size == 15

    leave_space(plenty)
    _ = send_until_day("reed", "", 2)
  })
}

// Wild's eldest is 16, so it's sure to die this winter.
const deadly_eve = Date { year: 7, season: :autumn, day: 14 }

test "with no space for orders, the season doesn't turn, though a bird is sure to die then" {
  with_server(day: "200ms", () => {
    login = found("reed")
    restart_with(world => { world.date = deadly_eve })
    _ = send("again", login)
    leave_space(0)
    set_guide_until_refused("again")
    wait(1m)
    expect send("again", "look").starts_with("-- Year 7, autumn, day 14 of 14")
    expect send("again", "flock wild").contains("age 16")
  })
}

// Gives an order, and looks as soon as it's answered. Returns what it saw, if the order was
// refused.
fn look_if_refused(connection: Str) -> Text? {
  reply = write_bytes_until(connection, "rest\nlook\nhelp\n", 10s, it => it.contains("NAME KEY"))
  heard = reply.bytes().utf8_lossy()
  Text(try heard.cut_text("couldn't be saved").1)
}

// The disk has space for a few changes at most. Reed's order is the last that the day waits
// for, and Moss's comes again before, while or after the end of the day is saved.
test "once an order is refused for lack of space, no day passes and no bird dies" {
  set_time_limit(120s)
  with_server(day: "4s", () => {
    (reed, moss) = (found("reed"), found("moss"))
    restart_with(world => { world.date = deadly_eve })
    _ = send("second", "{moss}\nrest")
    _ = send("first", reed)
    birds = saved_birds()
    set_disk_fault(:slow(100ms), optional: true)
    leave_space(60 * each(0..18))
    delay = 50ms * each(0..8)
    (first, second) = tasks.all(
      () => look_if_refused("first"),
      () => {
        wait(delay)
        look_if_refused("second")
      },
    )

    wait(10s)
    if [first, second].any(it => it is some(seen) and seen.contains("Year 7, autumn, day 14")) {
      expect saved_birds() == birds
      expect send("first", "look").starts_with("-- Year 7, autumn, day 14")
    }
  })
}

test "no day passes with too little space for a long order, though none has been refused" {
  with_server(() => {
    (follower, leader) = ("a".repeat(16), "b".repeat(16))
    login = found(follower)
    _ = found(leader)
    for custom in ["shelter", "teach", "guide"] { _ = send(follower, "custom {custom} on") }
    restart_with(world => { world.date = deadly_eve })
    _ = send("again", login)
    birds = saved_birds()
    leave_space(plenty)
    expect send("again", "follow {leader}").contains("will go where")
    order_size = plenty - main_host().edit_disk(disk => disk.free_bytes)
    leave_space(order_size - 1)
    wait(3m)
    expect saved_birds() == birds
  })
}

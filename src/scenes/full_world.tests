// Newcomers to a world that has as many players as it can.
import tasks
import server/scenarios {
  move_clock, power_loss, send_sigterm, set_disk_fault, start, write_bytes_until,
}
import /test/support/crowd { nth_name }
import ./helpers {
  found, leave_space, login_line, plenty, restart_with, send, set_guide_until_refused, with_server,
}

with scenarios

// Founds Aa, Ab, Ac and so on, and returns their `login` lines.
fn fill_world() -> List<Text> {
  List.filled_by(500, i => login_line(send("crowd", "found {nth_name(i)}")))
}

// It's one long story, since filling a world is slow. No day ends in it, so no bird dies.
test "a full world makes room after 30 days, even if the server was stopped for them" {
  set_time_limit(300s)
  with_server(day: "24h", () => {
    logins = fill_world()
    send_sigterm()
    move_clock(719h)
    start([])
    refusal = send("late", "found late")
    expect refusal.contains("no room") and not refusal.contains("login late")

    power_loss()
    move_clock(1h)
    start([])
    restart_with(world => {
      for _ in 0..40 { world.tell("ab", "old news") }
    })

    expect send("again", logins[0]).contains("Welcome back")
    expect send("later", "found ab").contains("already has that name")

    // A retired family's birds count as dead, so nobody is retired while orders are refused.
    leave_space(0)
    set_guide_until_refused("again")
    expect send("later", "found late").contains("couldn't be saved")
    expect retired_families("later").is_empty()
    leave_space(plenty)

    expect send("later", "found late").contains("You guide")
    expect send("too-late", logins[1]).contains("don't match")
    expect send("new-ab", "found ab").contains("You guide")
    expect send("new-ab", "journal").contains("Nothing has happened")
    expect retired_families("visitor") == ["Ab", "Ac"]

    // Newcomers who come at once each retire one family, unless they lose a race for the name.
    names: List<Text> = ["reed", "moss", "reed"]
    replies = tasks.map_index(3, i => send("rush-{i}", "found {names[i]}"))
    expect replies.count(reply => reply.contains("You guide")) == 2
    power_loss()
    start([])
    expect retired_families("historian") == ["Ab", "Ac", "Ad", "Ae"]

    // Two players connect, and then do nothing for longer than anyone.
    move_clock(-1_000h)
    _ = send("silent", logins[10])
    _ = send("just-too-slow", logins[11])
    move_clock(1_000h)
    _ = found("fen")
    expect send("silent", "").contains("your family left the flyway, to make room")
    expect send("silent", "rest").starts_with("First `found NAME`")

    set_disk_fault(:slow(500ms))
    _ = found("rush")
    heard = write_bytes_until("just-too-slow", "rest\n", 5s, it => it.contains("to make room"))
    expect heard.contains("your family left the flyway") and not heard.is_closed()
  })
}

fn retired_families(connection: Str) -> List<Text> {
  chronicle = send(connection, "chronicle")
  notices = chronicle.lines().filter_map(line => line.strip_suffix(" family left the flyway."))
  notices.filter_map(notice => Text(try notice.words().last()))
}

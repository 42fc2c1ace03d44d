// These tests run the real main on a simulated network, disk and clock.
import tasks
import server/scenarios { power_loss, start, write_bytes }

with scenarios

fn with_server(scenario: fn()) {
  scenarios.run(main, settings: ["--listen", "127.0.0.1:8090"], scenario)
}

// Sends a line on the named connection, which stays open, and returns what arrives.
fn send(connection: Str, line: Str) -> Text {
  write_bytes(connection, "{line}\n", 1s).bytes().utf8_lossy()
}

test "a family outlasts a power failure" {
  with_server(() => {
    expect send("ann", "found Reed").contains("You guide the Reed family")
    power_loss()
    start([])
    expect send("bo", "FOUND reed").contains("already has that name")
  })
}

test "when several players want one name at once, one gets it" {
  with_server(() => {
    replies = simulate(only: [], () => tasks.map_index(3, i => send("player-{i}", "found reed")))
    expect replies.count(reply => reply.contains("You guide")) == 1
    expect replies.count(reply => reply.contains("already has that name")) == 2
  })
}

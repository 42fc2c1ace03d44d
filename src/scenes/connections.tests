// What a connection may do, and when it's closed.
import server/scenarios { wait, write_bytes }
import ./helpers { found, send, with_server }

with scenarios

test "a visitor can read about the world, but can't give orders" {
  with_server(() => {
    expect send("visitor", "chronicle").contains("The cranes remember 6 of the 34 stretches.")
    expect send("visitor", each("look", "rest", "follow wild")).starts_with("First `found NAME`")
  })
}

test "a line that isn't a command closes a stranger's connection, but not a player's" {
  with_server(() => {
    expect write_bytes("stranger", "EHLO there\nfound reed\n", 1s).is_closed()
    _ = found("reed")
    expect send("reed", "\ndance") == "That isn't a command. `help` lists them.\n\n"
    expect send("reed", "help").contains("login NAME KEY")
    expect write_bytes("reed", "quit\n", 1s).is_closed()
  })
}

test "ten minutes of silence close a stranger's connection, but not a player's" {
  with_server(() => {
    _ = found("reed")
    _ = send("stranger", "help")
    wait(9m)
    expect not write_bytes("stranger", "", 1s).is_closed()
    wait(2m)
    expect write_bytes("stranger", "", 1s).contains("quiet for a long time")
    expect send("reed", "rest").contains("Your flock will rest")
  })
}

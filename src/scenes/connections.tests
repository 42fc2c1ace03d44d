// What a connection may do, and when it's closed.
import server/scenarios { send_sigterm, wait, write_bytes }
import ./helpers { found, send, with_server }

with scenarios

test "a visitor can read about the world, but can't give orders" {
  with_server(() => {
    expect send("visitor", "chronicle").contains("The cranes remember 6 of the 34 stretches.")
    expect send("visitor", each("look", "rest", "follow wild")).starts_with("First `found NAME`")
  })
}

test "a line that isn't a command closes a stranger's connection, but not a player's" {
  with_server(() => {
    expect write_bytes("stranger", "EHLO there\nfound reed\n", 1s).is_closed()
    _ = found("reed")
    expect send("reed", "\ndance") == "That isn't a command. `help` lists them.\n\n"
    expect send("reed", "help").contains("login NAME KEY")
    expect write_bytes("reed", "quit\n", 1s).is_closed()
  })
}

test "ten minutes of silence close a stranger's connection, but not a player's" {
  with_server(() => {
    _ = found("reed")
    _ = send("stranger", "help")
    wait(9m)
    expect not write_bytes("stranger", "", 1s).is_closed()
    wait(2m)
    expect write_bytes("stranger", "", 1s).contains("quiet for a long time")
    expect send("reed", "rest").contains("Your flock will rest")
  })
}

test "a line can have 256 bytes, and a longer one closes the connection" {
  with_server(() => {
    _ = found("reed")
    expect send("reed", "rest".pad_end(256)) == "Your flock will rest at the Delta.\n\n"
    reply = write_bytes("reed", "{"rest".pad_end(257)}\n", 1s)
    expect reply.bytes().utf8_lossy() == "That line is too long. Goodbye.\n\n" and reply.is_closed()
  })
}

test "a player is told when the server stops" {
  with_server(() => {
    _ = found("reed")
    send_sigterm()
    expect send("reed", "") == "The server is stopping. The cranes will wait.\n\n"
  })
}

// Founding a family and keeping its key, whatever fails, and however many try.
import fake_net
import net
import tasks
import server/scenarios {
  checkpoint, count_writes_containing, kill, power_loss, send_sigterm, set_disk_fault, start, wait,
  write_bytes, write_bytes_until,
}
import /test/support/crowd { nth_name }
import ./helpers { found, login_line, port, send, with_server }

with scenarios

test "a family outlasts a power failure" {
  with_server(() => {
    login = found("reed")
    birds = send("reed", "flock")
    expect birds.starts_with("The Reed flock, at the Delta:")
    power_loss()
    start([])
    expect send("bo", "FOUND reed").contains("already has that name")
    expect send("ann", login).contains("Welcome back to the Reed family")
    expect send("ann", "flock") == birds
  })
}

test "a family that's saved as the server stops isn't lost to its founder" {
  with_server(() => {
    _ = send("reed", "help")
    set_disk_fault(:slow(each(3s, 6s)))  // The longer save outlasts the wait for connections.
    var heard = send("reed", "found reed")
    send_sigterm()
    heard += send("reed", "")
    set_disk_fault(:ok)
    start([])
    expect send("again", "flock reed").contains("The Reed flock")
    expect send("again", login_line(heard)).contains("Welcome back")
  })
}

test "a key isn't held back behind the next command, and lost in a crash" {
  with_server(() => {
    _ = send("reed", "help")
    set_disk_fault(:slow(3s))
    var heard = send("reed", "found reed\nfollow wild")
    wait(4s)
    kill()
    heard += send("reed", "")
    set_disk_fault(:ok)
    start([])
    expect send("again", "flock reed").contains("The Reed flock")
    expect send("again", login_line(heard)).contains("Welcome back")
  })
}

// It reads all the while, as a reset connection discards what hasn't been read.
fn found_and_follow() -> Text {
  reply = write_bytes_until("reed", "found reed\nfollow wild\n", 1m, it => it.contains("will go"))
  reply.bytes().utf8_lossy()
}

fn was_founded() -> Bool {
  wait(10s)  // A slow save can outlast the connection that asked for it.
  send("again", "flock reed").contains("The Reed flock")
}

test "whatever fails, a confirmed family is saved, and a key works just if its family is" {
  with_server(() => {
    _ = send("reed", "help")
    heard = simulate(() => found_and_follow())
    is_saved = was_founded()
    if heard.contains("You guide") { expect is_saved }
    if heard.contains("  login") {
      expect send("again", login_line(heard)).contains("Welcome back") == is_saved
    }
  })
}

// A power failure can lose a key that's on its way, and the server can't tell. See README.md.
test "whatever fails but the power, a family that's saved can be reached by its founder" {
  with_server(() => {
    _ = send("reed", "help")
    heard = simulate(except: [:power_loss], () => found_and_follow())
    if was_founded() {
      expect send("again", login_line(heard)).contains("Welcome back")
    }
  })
}

test "when several players want one name at once, one gets it" {
  with_server(() => {
    replies = simulate(only: [], () => tasks.map_index(3, i => send("player-{i}", "found reed")))
    expect replies.count(reply => reply.contains("You guide")) == 1
    expect replies.count(reply => reply.contains("already has that name")) == 2
  })
}

test "another family's key is refused, and closes the connection" {
  with_server(() => {
    login = found("reed")
    _ = found("moss")
    reply = write_bytes("thief", "{login.replace("reed", each("moss", "nobody"))}\n", 1s)
    expect reply.contains("don't match") and reply.is_closed()
  })
}

test "a key is neither saved nor logged" {
  with_server(() => {
    since = checkpoint()
    login = found("reed")
    key = login.last_bytes(32)
    expect count_writes_containing("reed") > 0
    expect count_writes_containing(key) == 0 and not since.was_logged(key)
  })
}

test "nobody can take over the wild flock" {
  with_server(() => {
    refusal = send("ann", "found wild")
    expect refusal.contains("already has that name") and not refusal.contains("login wild")
    expect send("ann", "login wild 0").contains("don't match")
  })
}

// ## The limit on foundings from one address

// A scene's own connections are all local, so this dials the server itself.
fn found_from(address: Str, family: Str) -> Text {
  fake_net.at(address)
  var socket = net.connect("127.0.0.1", port), heard = ""
  socket.add("found {family}\nquit\n".bytes)
  while socket.next() is some(bytes) { heard.add(bytes.utf8_lossy()) }
  heard
}

test "a public address can try to found 20 families an hour" {
  with_server(() => {
    for n in 0..19 {
      expect found_from("8.8.8.8", nth_name(n)).contains("You guide")
    }

    expect found_from("8.8.8.8", "wild").contains("already has that name")
    expect found_from("8.8.8.8", "reed").contains("Too many families")
    expect send("visitor", "flock reed").contains("no such family")
    expect found_from("8.8.4.4", "reed").contains("You guide")
    wait(55m)
    expect found_from("8.8.8.8", "moss").contains("Too many families")
    wait(10m)
    expect found_from("8.8.8.8", "moss").contains("You guide")
  })
}

test "one IPv6 network shares the limit, even all at once, and a local network has none" {
  with_server(() => {
    (prefix, expected) = each(("2a00:1450:4001:", 20), ("fd00:1450:4001:", 24))
    replies = tasks.map_index(24, n => found_from("{prefix}{n}::1", nth_name(n)))
    expect replies.count(reply => reply.contains("You guide")) == expected
    expect replies.count(reply => reply.contains("Too many families")) == 24 - expected
  })
}

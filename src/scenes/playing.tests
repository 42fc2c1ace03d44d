// Orders, loans, journals and customs, as players see them.
import tasks
import server/scenarios { power_loss, start, wait }
import /test/support/crowd { nth_name }
import ../names { capitalized }
import ./helpers { found, send, send_until_day, with_server }

with scenarios

test "players who give orders at once end the day early, and fly together" {
  with_server(() => {
    players: List<Text> = ["reed", "moss", "fen"]
    for name in players { _ = found(name) }
    heard = simulate(only: [], () => tasks.map(players, name => {
      reply = send(name, "follow wild")
      wait(10s)
      reply + send(name, "")
    }))

    expect heard.all(text => text.count("of Wild led your flock to Bittern Marsh") == 1)
    expect send("reed", "look").contains("day 2 of 14")
  })
}

test "a bird that's lent to two flocks at once goes to one, which is told" {
  with_server(() => {
    login = found("reed")
    hosts: List<Text> = ["moss", "fen"]
    for host in hosts {
      _ = found(host)
      _ = send("to-{host}", login)
    }

    listing = send("visitor", "flock reed")
    bird = listing.lines().first_where(line => line.contains("age 8"))?.words().first()
      else panic("no bird is 8")
    replies =
      simulate(only: [], () => tasks.map(hosts, host => send("to-{host}", "lend {bird} {host}")))
    expect replies.count(reply => reply.contains("until the season turns")) == 1
    expect replies.count(reply => reply.contains("away with another flock")) == 1
    expect hosts.map(host => send(host, "")).count(news => news.contains("has been lent")) == 1
  })
}

test "whatever fails, a confirmed order is carried out once, and the flock moves with its lesson" {
  with_server(() => {
    login = found("reed")
    reply = simulate(() => {
      answer = send("reed", "follow wild")
      wait(4s)
      answer
    })

    wait(2m)
    _ = send("again", login)
    flights = send("again", "journal").count("led your flock to Bittern Marsh")
    if reply.contains("will go where the Wild flock goes") { expect flights == 1 }
    expect send("again", "flock").contains("at Bittern Marsh") == (flights == 1)
    expect send("again", "trace delta bittern").contains("of Reed, who learned") == (flights == 1)
  })
}

// ## The journal

// Founds a family that lends its three grown birds to Reed, and returns how a journal names them.
fn lend_three(family: Str) -> List<Text> {
  _ = found(family)
  listing = send(family, "flock").lines().filter(line => line.contains(" age "))
  listing[..3].map(line => {
    bird = line.words().first() else panic("a bird has no name")
    expect send(family, "lend {bird} reed").contains("until the season turns")
    "{bird} of {capitalized(family)}"
  })
}

test "strangers' loans don't push a flight out of a journal, even after a restart" {
  with_server(() => {
    login = found("reed")
    _ = send_until_day("reed", "follow wild", 2)
    _ = send("reed", "quit")
    guests = List.filled_by(14, nth_name).flat_map(family => lend_three(family))
    if each(false, true) { start([]) }
    _ = send("again", login)
    journal = send("again", "journal").lines().filter(line => not line.is_blank())
    expect journal.size == 41 and journal[0].contains("led your flock to Bittern")
    for i, guest in guests[2..] {
      expect journal[i + 1].ends_with("{guest} has been lent to your flock for this crossing.")
    }
  })
}

// ## Customs

fn settings_in(listing: Str) -> List<Text> {
  listing.trim().lines()[1..].map(line => line.words().list()[..2].join(" "))
}

test "a founder is told of customs, which begin off" {
  with_server(() => {
    expect send("reed", "found reed").contains("`custom` lists the customs")
    expect send("reed", "help").contains("custom [NAME on|off]")
    listing = send("reed", "custom")
    expect settings_in(listing) == ["shelter off", "teach off", "guide off"]
    expect listing.contains("wait out storms")
    expect send("reed", "flock wild").contains("Customs: shelter off, teach off, guide off.")
  })
}

test "a custom isn't an order, outlasts a crash, and is set only by its own player" {
  with_server(() => {
    login = found("reed")
    wait(125s)
    _ = send("again", login)
    expect send("again", "custom teach on").starts_with("`teach` is on.")
    wait(45s)
    expect send("again", "look").starts_with("-- Year 1, spring, day 2 of 14")

    power_loss()
    start([])
    _ = send("back", login)
    expect send("back", "custom teach maybe").starts_with("Write it as `custom [NAME on|off]`")
    expect send("back", "custom scout on").starts_with("There's no such custom")
    _ = send("stranger", "help")
    for line in ["custom teach off", "custom"] {
      expect send("stranger", line).starts_with("First `found NAME`")
    }

    expect settings_in(send("back", "custom")) == ["shelter off", "teach on", "guide off"]
    expect send("stranger", "flock reed").contains("Customs: shelter off, teach on, guide off.")
  })
}

test "customs that are set at once from several connections all take effect" {
  with_server(() => {
    login = found("reed")
    _ = send("reed", "custom teach on")
    changes: List<Text> = ["shelter on", "teach off", "guide on"]
    for i in 0..3 { _ = send("reed-{i}", login) }
    _ = simulate(only: [], () => tasks.map_index(3, i => send("reed-{i}", "custom {changes[i]}")))
    expect send("stranger", "flock reed").contains("Customs: shelter on, teach off, guide on.")
  })
}

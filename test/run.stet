// Runs the built server with as many players as it allows, all connected, keeping every custom and
// flying together, even when nearly all lose their links. Then it kills the server, and checks that
// the world comes back and goes on for a year. Last, as many newcomers take the place of every
// family.
import exec
import net
import settings
import tasks
import ./support/crowd { nth_name }

const max_players = 500

type Client { socket: net.Conn, unread: Text = "" }

// Reads up to the end of the first message that contains `words`, and returns it from them on.
fn Client.hear(edit self, words: Str) -> Text {
  loop {
    if @unread.cut_text(words).1 is some(tail) and tail.cut_text("\n\n") is (found, some(rest)) {
      message = "{words}{found}"
      @unread = Text(rest)
      return message
    }

    bytes = tasks.limit_waits(60s, () => @socket.next()) else panic("a reply never came")
    @unread.add(bytes.utf8_lossy())
  }
}

fn Client.ask(edit self, line: Str, words: Str) -> Text {
  @socket.add("{line}\r\n".bytes)
  @hear(words)
}

fn start(port: net.Port, day: Str, keep: Str = "30d") -> exec.Child {
  program = Env.get("PROGRAM") else panic("PROGRAM isn't set")
  command =
    exec.any_program(program, ["--listen", "127.0.0.1:{port}", "--day", day, "--keep", keep])
  :started(server) = exec.start(command, exec.Start { output: :pipe, error: :inherit })
    else panic("the server didn't start")
  if Exec.stream(server, :output)?.next() is none { panic("the server didn't start") }
  server
}

fn connect(port: net.Port) -> Client { Client { socket: net.connect("127.0.0.1", port) } }

fn main() {
  port = settings.port("PORT") else panic("PORT isn't set")
  first = start(port, "40s")
  var players = List<Client>(), logins = List<Text>()
  for i in 0..max_players {
    var player = connect(port)
    name = nth_name(i)
    logins.push(player.ask("found {name}", "login {name} ").cut('\n').0)
    for custom in ["shelter", "teach", "guide"] { _ = player.ask("custom {custom} on", "is on") }
    players.push(player)
  }

  var visitor = connect(port)
  _ = visitor.ask("found latecomer", "no room")
  _ = visitor.ask("x".repeat(300), "too long")

  for stop in ["Bittern", "Fern"] {
    for edit player in players { _ = player.ask("follow wild", "will go where") }
    for edit player in players { _ = player.hear("of Wild led your flock to {stop}") }
  }

  // They form one line.
  for i in 0..max_players {
    leader = if i == 0 { "wild" } else { nth_name(i - 1) }
    _ = players[i].ask("follow {leader} across", "will go where")
  }

  for edit player in players { _ = player.hear("led your flock to Knife") }

  // The next day would end within 2 s of an order, but waits until the others have signed in again.
  players.truncate(1)
  _ = players[0].ask("follow wild across", "will go where")
  _ = tasks.sleep(3s)
  for line in logins[1..] {
    var player = connect(port)
    _ = player.ask(line, "Welcome back")
    players.push(player)
  }

  for edit player in players { _ = player.hear("led your flock to Plover") }
  for edit player in players { _ = player.ask("follow wild across", "will go where") }

  _ = exec.stop(first, :kill, 10s)
  second = start(port, "100ms")
  login = logins[max_players - 1]
  var player = connect(port)
  _ = player.ask(login, "Welcome back")
  _ = player.ask("journal", "led your flock to Fern")
  _ = player.ask("flock", "shelter on, teach on, guide on")
  _ = player.hear("Year 2, spring")
  _ = player.ask("families", "Lessons to others")
  _ = player.ask("trace delta bittern", "of Wild")
  _ = player.ask("chronicle all", "The cranes remember")
  _ = player.ask("stretches", "Willow-Tundra")
  _ = player.ask("map", "winter home")
  if exec.stop(second, :term, 10s) is not :exited(0) { panic("the server didn't stop cleanly") }

  third = start(port, "1h", keep: "1ms")
  var idler = connect(port), newcomer = connect(port)
  _ = idler.ask(login, "Welcome back")
  for i in 0..max_players { _ = newcomer.ask("found zz{nth_name(i)}", "You guide") }
  _ = idler.hear("your family left the flyway")
  _ = idler.ask(login, "don't match")
  if exec.stop(third, :term, 10s) is not :exited(0) { panic("the server didn't stop cleanly") }
}

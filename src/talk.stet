// Handles one connection. Each message that the server sends ends with an empty line.
import codec
import error
import net
import server/listener
import server/rate
import ./commands
import ./names { FamilyName, capitalized }
import ./protocol
import ./refusal { Refusal }
import ./state { Login, change, database }

const max_line_size = 256
const foundings = rate.Rate { name: "foundings", n: 20, per: 1h }  // for each public address

pub const options: listener.Options = listener.Options {
  idle_timeout: 10m,
  request_read_timeout: 2m,
  shutdown_timeout: 4s,
  files_per_connection: 0,
}

const greeting = """
  WHAT THE CRANES REMEMBER
  The ways over the mountains survive only in the birds who have flown them.
  Type `found NAME` to start a family, `login NAME KEY` to return, or `help`.
  """

type Session { login: Login? = none, is_over: Bool = false }

pub fn handle_connection(edit connection: listener.Connection) {
  var session = Session {}
  connection.send("{greeting}\n\n")
  while not session.is_over {
    // A player may just watch the days go by. TCP keepalive drops a dead connection.
    if session.login is not none { connection.idle_timeout = forever }

    connection.mark_idle()
    line = connection.read_line(max_line_size)
    if line.trim().is_empty() { continue }
    reply = session.respond(line, Net.peer_key(connection.socket))
    connection.send("{reply}\n\n")
  }
}

fn Session.respond(edit self, line: [u8], peer: net.PeerKey?) -> Text {
  @run(protocol.parse(line), peer) catch e {
    match e {
      Refusal(reason) => {
        // A stranger may be speaking another protocol, whose later lines mustn't run as commands.
        @is_over = reason is :wrong_key or (reason is :unknown_command and @login is none)
        if @is_over { "{reason} Goodbye." } else { "{reason}" }
      }
      error.Error(failure) => {
        Log.line("can't save a change: {failure}")
        if failure.had_no_effect() { return "That couldn't be saved. Try again later." }
        "That may or may not have been saved. Look before you try again."
      }
    }
  }
}

fn Session.run(edit self, request: protocol.Request, peer: net.PeerKey?) -> Text {
  match request {
    :found(family) => @found(family, peer)
    :login(family, key) => {
      login = Login { family, key }
      database.state().check_login(login)
      @login = login
      "Welcome back to the {capitalized(family)} family."
    }
    :query(query) => commands.answer(database.state().world, @login?.family, query)
    :help => protocol.help()
    :quit => {
      @is_over = true
      "The cranes fly on without you."
    }
  }
}

fn Session.found(edit self, family: FamilyName, peer: net.PeerKey?) -> Text {
  if peer is some(address) and address.is_public {
    if not rate.spend(foundings, "{address.network}", 1) { fail Refusal.founding_too_fast }
  }

  key = codec.hex(Random.bytes(16))
  change((state, rng) => state.found(family, key, edit rng))
  @login = Login { family, key }
  "You guide the {capitalized(family)} family. Keep this line, as it's your only way back:\n"
    + "  login {family} {key}"
}

pub fn send_goodbye(socket: net.Conn, reason: listener.EndReason) {
  farewell = match reason {
    :full => "The server is full. Try again later."
    :draining => "The server is stopping. The cranes will wait."
    :idle => "You've been quiet for a long time. Goodbye."
    :too_long => "That line is too long. Goodbye."
    :stopped(_) | :closed | :aborted => return
  }

  _ = Net.write(socket, "{farewell}\n\n")
}

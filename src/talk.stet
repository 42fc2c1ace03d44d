// Handles one connection. Each message that the server sends ends with an empty line.
import codec
import error
import net
import server/listener
import server/rules
import ./names { capitalized }
import ./protocol
import ./refusal { Refusal }
import ./state { database }

const max_line_size = 256

pub const options: listener.Options = listener.Options {
  request_read_timeout: 2m,
  shutdown_timeout: 4s,
  files_per_connection: 0,
}

pub fn handle_connection(edit connection: listener.Connection) {
  loop {
    connection.mark_idle()
    line = connection.read_line(max_line_size)
    reply = respond(line) catch e {
      match e {
        Refusal(reason) => "{reason}"
        error.Error(failure) => {
          Log.line("can't save a change: {failure}")
          "That couldn't be saved."
        }
      }
    }

    connection.send("{reply}\n\n")
  }
}

fn respond(line: [u8]) -> Text {
  match protocol.parse(line) {
    :found(name) => {
      key = codec.hex(Random.bytes(16))
      database.change(rules.no_caller(), (state, _) => state.found(name, key))
      "You guide the {capitalized(name)} family. To come back, type: login {name} {key}"
    }
  }
}

pub fn send_goodbye(socket: net.Conn, reason: listener.EndReason) {
  farewell = match reason {
    :full => "The server is full. Try again later."
    :draining => "The server is stopping. The cranes will wait."
    :idle => "You've been quiet for a long time. Goodbye."
    :too_long => "That line is too long. Goodbye."
    :stopped(_) | :closed | :aborted => return
  }

  _ = Net.write(socket, "{farewell}\n\n")
}

// Handles one connection. Each message that the server sends ends with an empty line.
import codec
import error
import net
import server/listener
import server/rate
import ./calendar { Date }
import ./names { FamilyName, capitalized }
import ./presence { Connected, Presence }
import ./protocol
import ./refusal { Refusal }
import ./saving { change }
import ./state { Login, database }
import ./views
import ./world { World }

const max_line_size = 256
const foundings = rate.Rate { name: "foundings", n: 20, per: 1h }  // for each public address

pub const options: listener.Options = listener.Options {
  idle_timeout: 10m,
  request_read_timeout: 2m,
  shutdown_timeout: 4s,
  files_per_connection: 0,
}

const greeting = """
  WHAT THE CRANES REMEMBER
  The ways over the mountains survive only in the birds who have flown them.
  Type `found NAME` to start a family, `login NAME KEY` to return, or `help`.
  """

// How much of the world's news a player has been sent.
data Seen { date: Date? = none, entry: Int = 0 }

fn Seen.is_behind(self, world: World, family: FamilyName) -> Bool {
  @date != world.date or not world.news.unread(family, @entry).is_empty()
}

type Session {
  keep: Duration,  // the server's `--keep`
  login: Login? = none,
  presence: Presence? = none,
  seen: Seen = Seen {},
  is_over: Bool = false,
}

pub fn handle_connection(edit connection: listener.Connection, keep: Duration) {
  var session = Session { keep }
  connection.send("{greeting}\n\n")
  while not session.is_over {
    line = session.read_line(edit connection)
    if line.trim().is_empty() { continue }
    reply = session.respond(edit connection, line)
    connection.send("{reply}\n\n")
  }
}

// Sends a player the news as it happens, until they type a line.
fn Session.read_line(edit self, edit connection: listener.Connection) -> List<u8> {
  while copy @login is some(login) {
    connection.idle_timeout = forever  // A player may only watch. TCP keepalive drops a dead one.
    if @catch_up(login) is some(news) { connection.send("{news}\n\n") }

    seen = @seen
    watch = database.watch(state => seen.is_behind(state.world, login.family)) catch _ {
      fail listener.EndReason.aborted
    }

    connection.mark_idle()
    return connection.read_line_or(max_line_size, watch.key, () => watch.is_due()) else continue
  }

  connection.mark_idle()
  connection.read_line(max_line_size)
}

// Returns what the player hasn't been told yet.
fn Session.catch_up(edit self, login: Login) -> Text? {
  state = database.state()
  if not state.accepts(login) { return @sign_out(login) }

  world = state.world
  var lines = world.news.unread(login.family, @seen.entry).map(entry => "* {entry.text}")
  if @seen.date != world.date { lines.push(views.look(world, login.family)) }
  @seen = Seen { date: world.date, entry: world.news.latest }
  if lines.is_empty() { none } else { lines.join("\n") }
}

fn Session.sign_in(edit self, login: Login) {
  @login = login
  @presence = Connected.add(login)
  @seen = Seen { entry: database.state().world.news.latest }
}

// The player's family has given way to a newcomer. Returns what to tell them.
fn Session.sign_out(edit self, login: Login) -> Text {
  @login = none
  @presence = none
  if database.state().world.was_retired(login.family, after: @seen.entry) {
    "You hadn't played for so long that your family left the flyway, to make room for a newcomer."
  } else {
    "Your family has died out, and a newcomer has taken its place."
  }
}

fn Session.respond(edit self, edit connection: listener.Connection, line: [u8]) -> Text {
  @run(edit connection, protocol.parse(line)) catch e {
    match e {
      listener.EndReason(reason) => fail reason
      Refusal(reason) => {
        // A stranger may be speaking another protocol, whose later lines mustn't run as commands.
        @is_over = reason is :wrong_key or (reason is :unknown_command and @login is none)
        if @is_over { "{reason} Goodbye." } else { "{reason}" }
      }
      error.Error(failure) => {
        Log.line("can't save a change: {failure}")
        if failure.had_no_effect() { return "That couldn't be saved. Try again later." }
        "That may or may not have been saved. Look before you try again."
      }
    }
  }
}

fn Session.run(edit self, edit connection: listener.Connection, request: protocol.Request) -> Text {
  match request {
    :found(family) => @found(edit connection, family)
    :login(family, key) => {
      login = Login { family, key }
      change((state, _, now) => state.sign_in(login, now))
      @sign_in(login)
      "Welcome back to the {capitalized(family)} family. `journal` says what you missed."
    }
    :query(query) => {
      login = copy @login else return database.state().answer(none, query)
      database.state().answer(login, query) catch :wrong_key { @sign_out(login) }
    }
    :command(command) => {
      login = copy @login else fail Refusal.not_signed_in
      change(
        (state, rng, now) => state.run(login, command, now, edit rng)
      ) catch Refusal.wrong_key {
        @sign_out(login)
      }
    }
    :help => protocol.help()
    :quit => {
      @is_over = true
      "The cranes fly on without you."
    }
  }
}

fn Session.found(edit self, edit connection: listener.Connection, family: FamilyName) -> Text {
  if Net.peer_key(connection.socket) is some(address) and address.is_public {
    if not rate.spend(foundings, "{address.network}", 1) { fail Refusal.founding_too_fast }
  }

  // This is so as not to give a key along with a plain refusal.
  _ = database.state().room_for(family, Clock.now(), @keep)

  // The key goes out first, since the family may be saved even if no reply can ever say so.
  key = codec.hex(Random.bytes(16))
  title = "the {capitalized(family)} family"
  connection.send("Founding {title}. Keep this line, as it's your only way back:\n")
  connection.send("  login {family} {key}\n")
  connection.flush()

  // In a full world it may retire a family, whose birds count as dead.
  saving.change_checking_space_if(
    state => state.is_full(),
    (state, rng, now) => state.found(family, key, now, @keep, edit rng),
  )

  @sign_in(Login { family, key })
  "You guide {title}. `custom` lists the customs that it can keep while you're away."
}

pub fn send_goodbye(socket: net.Conn, reason: listener.EndReason) {
  farewell = match reason {
    :full => "The server is full. Try again later."
    :draining => "The server is stopping. The cranes will wait."
    :idle => "You've been quiet for a long time. Goodbye."
    :too_long => "That line is too long. Goodbye."
    :stopped(_) | :closed | :aborted => return
  }

  _ = Net.write(socket, "{farewell}\n\n")
}

// cranes --listen HOST:PORT [--data DIR] [--day 60s] [--keep 30d]
//
// What the Cranes Remember: a migration world that players reach with a line-by-line client.
import cli
import net
import system
import tasks
import server/listener
import server/saved_state
import ./founding
import ./lore
import ./pace
import ./saving { change }
import ./scouting
import ./state { database }
import ./talk
import ./world

// A line of teachers ends at a bird that was sent scouting, or at the one in a new world's past.
claim never uses lore.Lore.scout except [scouting.send_all, founding.begin_world]

// Nobody is retired at any other time than a founding.
claim never uses world.World.retire_birds except [state.State.found]

type Period = Duration where it > 0s, "has to be more than 0s"

data Options is cli.Cli {
  listen: net.Address,  // where players connect
  data: cli.File?,      // the folder that holds the world (data by default)
  day: Period = 60s,    // how long a day waits for the players' orders
  keep: Period = 720h,  // how long a player can be away before a newcomer may take their place
}

fn serve(options: Options) {
  has_listened = listener.serve(
    options.listen.host,
    options.listen.port,
    talk.options,
    port => Console.line("listening on {options.listen.line_with_port(port)}"),
    connection => talk.handle_connection(edit connection, options.keep),
    talk.send_goodbye,
    background: () => pace.run_days(options.day),
  )
  if not has_listened { tasks.quit(1) }
}

pub fn main() {
  system.private_file_modes()
  options = cli.read<Options>("cranes")
  folder: Path = options.data?.path() else "data"
  with saved_state.Store = database.open_in(folder) {
    change((state, rng, _) => founding.begin_world(edit state.world, edit rng))
    change((state, _, now) => state.adopt_older_save(now))
    database.upkeep().run(() => serve(options))
  }
}

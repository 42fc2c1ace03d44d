// When a day ends, whoever comes and goes, against an account that shares no code with the server.
import server/scenarios { close, kill, start, wait }
import ./helpers { found, saved_date, send, send_until_day, with_server }

with scenarios

// Reed and Fen are following Wild across. Moss gave an order yesterday, and Rush didn't.
type Player = reed | fen | moss | rush
type Seat = Int where 0 <= it < 3  // a connection, or the next one that's opened in its place
type Pause = Int where 0 <= it <= 6
type Move = sign_in(Seat, Player) | quit(Seat) | drop(Seat) | rest(Seat) | restart

const day_length = 20s

// An account of day 2 that's kept from nothing but what the players did, and when.
type Watcher {
  logins: List<Text>,
  seats: List<(Text, Player)?> = [("reed", :reed), ("fen", :fen), ("moss", :moss)],
  connections_ever: Int = 0,
  dawn: MonotonicTime = MonotonicTime.distant_past(),  // or the server's start, if that's later
  left: Map<Player, MonotonicTime> = Map(),
  following: List<Player> = [:reed, :fen],
  deciding: List<Player> = [:moss],
  ordered: List<Player> = [],
  signed_in: List<Player> = [],
  is_extended: Bool? = none,  // It's settled when the time first runs out.
}

fn Watcher.is_connected(self, player: Player) -> Bool { @seats.any(seat => seat?.1 == player) }

fn Watcher.vacate(edit self, seat: Seat) {
  if @seats[seat].take() is some((_, player)) { @left[player] = Clock.monotonic() }
}

fn Watcher.act(edit self, move: Move) {
  match move {
    :sign_in(seat, player) => {
      @connections_ever += 1
      connection = @seats[seat]?.0 else "connection {@connections_ever}"
      @vacate(seat)
      @seats[seat] = (connection, player)
      @signed_in.push(player)
      if not (@following + @ordered).has(player) { @deciding.push_unique(player) }
      _ = send(connection, @logins[Int(player)])
    }
    :quit(seat) | :drop(seat) => {
      (connection, _) = copy @seats[seat] else return
      @vacate(seat)
      if move is :quit(_) { _ = send(connection, "quit") } else { close(connection) }
    }
    :rest(seat) => {
      (connection, player) = copy @seats[seat] else return
      @following.retain(it => it != player)
      @deciding.retain(it => it != player)
      @ordered.push(player)
      _ = send(connection, "rest")
    }
    :restart => {
      kill()
      start([])
      @dawn = Clock.monotonic()
      @seats = [none, none, none]
      @signed_in = []
      @is_extended = none
      for player in Player.all { @left[player] = @dawn }
    }
  }
}

fn Watcher.is_over(edit self) -> Bool {
  now = Clock.monotonic()
  is_time_up = now - @dawn >= day_length
  has_latecomer = @signed_in.any(it => @deciding.has(it))
  if is_time_up and @is_extended is none { @is_extended = has_latecomer }
  if now - @dawn >= day_length * 2 { return true }
  if @following.any(it => not @is_connected(it) and now - @left[it] < day_length) { return false }
  (@deciding.is_empty() and not @ordered.is_empty())
    or (is_time_up and @is_extended == false and not has_latecomer)
}

// Lets some 3 s pass, which ends well clear of any time at which the day could. Returns false if
// the day has ended.
fn Watcher.watch(edit self, today: Str) -> Bool {
  elapsed = Clock.monotonic() - @dawn
  wait(@dawn + 3s * (elapsed.ms() / 3_000 + 1) + 200ms - Clock.monotonic())
  is_over = @is_over()
  expect (saved_date() != today) == is_over
  not is_over
}

fn expect_dusk_on_time(moves: [(Pause, Move)]) {
  with_server(day: "{day_length}", () => {
    var watcher = Watcher { logins: Player.all.map(player => found(player.name)) }
    _ = send("moss", "follow wild")
    _ = send("fen", "follow wild across")
    _ = send("reed", "follow wild across")
    close("rush")
    wait(day_length * 2 - 5s)  // Day 1 is extended for Rush.
    _ = send_until_day("reed", "", 2)
    watcher.dawn = Clock.monotonic()
    today = saved_date()
    var beats: Deque<Move?> = Deque()
    for (pause, move) in moves {
      for _ in 0..pause { beats.push_back(none) }
      beats.push_back(move)
    }

    loop {
      wait(300ms)
      if beats.pop_front() is some(some(move)) { watcher.act(move) }
      if not watcher.watch(today) { break }
    }

    for player in watcher.following {
      place = if watcher.is_connected(player) { "at Fern" } else { "at Bittern" }
      expect send("visitor", "flock {player.name}").contains(place)
    }
  })
}

test "a day ends just when it should, as players come and go" (moves: [(Pause, Move)]) {
  set_time_limit(120s)
  expect_dusk_on_time(moves)
}

test "players who keep losing their links can't make a day last over twice --day" {
  expect_dusk_on_time([
    (0, :drop(0)),
    (0, :rest(2)),
    (2, :drop(1)),
    (0, :sign_in(0, :reed)),
    (3, :drop(0)),
  ])
}

test "someone who signs in while a day waits for a lost connection has time for an order" {
  latecomer = each(Player.moss, Player.rush)
  order: List<(Pause, Move)> = if each(false, true) { [(1, :rest(2))] } else { [] }
  expect_dusk_on_time([(5, :drop(0)), (1, :sign_in(2, latecomer)), (0, :sign_in(0, :reed))] + order)
}

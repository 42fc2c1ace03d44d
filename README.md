# What the Cranes Remember

This is a migration game for many players, who reach its server with any line-by-line TCP client.
Each player guides a family of cranes from the Delta to the Tundra each spring, and back each
autumn. The ways over the mountains survive only in the birds who have flown them, so the game is
about keeping that knowledge alive, by teaching youngsters, risking scouts and lending leaders.

It's built on three rules, and [all three are proved](#whats-proved):

1. **An unattended flock uses only stretches that one of its living members knows.**
2. **Every remembered stretch traces back through teachers to the bird that scouted it.**
3. **When a stretch's last knower dies, it must be discovered again.**

## Running it

    stet build
    tmp/main --listen 127.0.0.1:7000

The world is saved in `data/`, or in the folder that `--data` names. `--day 60s` sets how long a day
waits for orders, and `--keep 30d` sets how long a player can be away before their family is
abandoned. Those are the defaults, and both have to be more than zero.

## A first crossing

Your family will know nothing, but a new world has one wild flock, whose eldest has scouted a way
across. It sets out after the first day. So within a minute of starting a new world, connect with
`nc 127.0.0.1 7000`, and type:

    found reed
    follow wild across

`found` gives you a `login` line to come back with, which you should keep. A few seconds later the
day ends, with news like this. The birds' names and the weather vary, and a flight may cost a bird.

    * Juniper of Wild led your flock to Bittern Marsh. Plume and Wisp learned the way.
    -- Year 1, spring, day 2 of 14: clear --
    Your flock is at Bittern Marsh, 5 stretches from the Tundra.
      on to Fern Marsh     gentle  only other flocks know it
      on to Glimmer Marsh  rough   no living bird knows it
      back to the Delta    gentle  2 of your flock know it
    Here too: Wild.
    Your flock is following Wild across.

Stay connected, and your flock flies another stretch each minute. After five more, it arrives:

    * Juniper of Wild led your flock to the Tundra. Plume and Wisp learned the way.
    -- Year 1, spring, day 7 of 14: stormy --
    Your flock is safe at the Tundra until the season turns.

Now `flock` shows what your youngsters have learned, and `trace delta bittern` shows who taught
them. Each message from the server ends with an empty line.

## Playing

A season is 14 days, and a crossing is six stretches of a day each. Your flock takes one order a
day, which you can replace until the day ends. On a day without one it's *unattended*, whether or
not you're connected. It then pieces together the safest route that its birds know, and flies that
whatever the weather, unless your customs say otherwise. A flock *knows* a stretch if one of its
living birds does, even a guest from another family.

| Type | To |
|-|-|
| `fly [PLACE]` | fly a stretch that one of your flock knows |
| `follow FAMILY` | fly behind another flock at the same place |
| `follow FAMILY across` | do that every day, until you arrive or the season turns |
| `scout BIRD PLACE` | risk a grown bird to learn a stretch, while the flock waits |
| `rest` | stay put, as for a storm |
| `lend BIRD FAMILY` | send a leader to another flock until the season turns. This doesn't use up the day |
| `custom [NAME on\|off]` | list your customs, or set one. This doesn't use up the day either |
| `look`, `map`, `stretches` | see the ways, their dangers and who knows them |
| `flock [FAMILY]`, `families`, `journal` | see the birds, the other players and your own recent past |
| `chronicle [all]` | read the world's history, and what's down to one last bird |
| `trace PLACE PLACE [BIRD]` | follow a stretch back through its teachers to its scout |
| `anew` | start again after your family has died out |
| `help`, `quit` | see all that you can type, or leave |

Only youngsters, who are under 3, learn by following, and a grown bird has to scout. Birds die of
old age between 10 and 16, so a stretch that no youngster flies is soon forgotten. You may need it,
because marshes dry up and passes close, with a season's warning. A flock that's stranded loses
birds, and chicks hatch only on the Tundra.

A *command* is an order, a loan, setting a custom or `anew`. You have *played* when you found a
family, sign in, or have a command accepted. Reading and staying connected don't count, and nor does
a carried-over order, or anything that a custom does. NOTES.md has the finer rules for what follows.

**Days.** A day waits for whoever gave an order the day before or has just signed in, and ends early
once the orders are in. But if you've played this season or last, and your flock is still crossing,
no day is cut short unless someone types an order. Once you've guided your flock to its goal, it
rests by itself until the next crossing, and typing `rest` moves the day on. A day is extended once
for players who turn up during it, but **waiting never takes it past twice `--day`,** so you can
still come too late.

**Following across.** `follow FAMILY across` is today's order, and is then *carried over* at each
dawn. It overrides `shelter` and `teach`, and the day doesn't wait for you to type. Any other order
replaces it, and so does `anew`. It also ends, and you're told, at a dawn when your flock is empty
or that one isn't beside it. **Stay connected to be led over stretches that your flock doesn't
know.** If you leave, your link drops or the server restarts, a later day waits up to `--day` for
you to get back. If you're still not connected when it ends, your flock follows only along a stretch
that it knows, and otherwise stays put.

**Customs** are your say in what your family does while you're away. All three begin off, and
`flock` shows anyone which are on.
- `shelter` waits out a storm if starting tomorrow would still get the flock as near to its goal by
  the season's end. When it flies, it takes the safest route that gets nearest in the days left.
- `teach` takes the route with the most stretches that none of your youngsters knows, of those that
  reach the goal by going onward every day. `shelter` still decides whether to wait.
- `guide` lends one bird at a time, at dawn, to a flock that knows no whole route. The bird has to
  know a route that fits in the days left, and nothing that your flock would lose with it.

An order overrides `shelter` and `teach` for the day, and `fly` with no place takes their route,
even in a storm. `guide` acts whether or not you're there.

**A full world.** There's room for 500 players' families. A family is *abandoned* once `--keep` has
passed since its player last played. In a full world, a newcomer replaces a family that has died
out, or else the one that has been abandoned longest, which is retired for good.

## Limits

- A key can't be changed or recovered. If it's lost during `found`, as when your link or the
  server's power fails, you have to choose another name.
- The connection isn't encrypted, so anyone who can watch it can read your key.
- Reading isn't rationed, even for strangers, so a flood of queries can delay the players' orders by
  seconds.
- The store refuses most damage to a save, but if its file is cut short after a crash, it opens an
  earlier world.

## What's proved

`stet prove` proves what follows, within [the limits at its end](#what-the-proofs-rely-on).

### The three rules

1. **An unattended flock uses only stretches that one of its living members knows.** A flock ends
   its day's flying where it began, or one stretch away at an open place. Whatever its customs, it
   flies only a stretch that it knows, unless it's being led. Then it's enough that another flock at
   the same place knows the stretch. A flock is led only if its player told it to follow that day,
   or is counted as connected while it follows across.
2. **Every remembered stretch traces back through teachers to the bird that scouted it.** Every bird
   that knows a stretch has an unbroken line of ever older teachers, which ends at a scout, and no
   lesson in it is ever rewritten. Only scouting makes a bird the start of a line. A pupil's teacher
   knew the way, and was among the birds flying with it. In the course of a day, a bird learns a
   stretch only if it was sent to scout it, or is a youngster whose flock flew it.
3. **When a stretch's last knower dies, it must be discovered again.** A living bird never forgets a
   stretch, and a dead one knows nothing. Once the world has begun, a stretch that nobody knows is
   learned only by a bird who was sent to scout it. The list of last birds that the chronicle is
   given has exactly the stretches that one bird knows, each with that bird.

Every change that's saved, including any that's added later, is proved to keep rule 3, and to remove
no family unless the world is full. It's also proved to pass the two checks that run on every save,
so those can't reject a day and stop time. One is that a flock with no order flies only what it
knows, and the other is that the dead know nothing.

### Days

- A day's flying under `shelter` doesn't make a flock late. If it knew a route that fit in the days
  left, it lands or waits where one of those it knew still fits. With `teach` alone, a flock that
  knew a route going onward every day to its goal lands a day nearer along one.
- A day may end early just when every player that it waits for has an order, and one of two things
  is so. Either someone typed an order that day, or an arrived flock is resting by itself and nobody
  who has played this season or last is still crossing.
- An order lasts one day, except that an arrived flock may go on resting, and following across is
  carried over behind the same family. It's carried over just when the season hasn't turned, the
  flock hasn't arrived, and both flocks have birds and are at the same place.
- A bird that lives through the day is where its flock landed, or has gone home from there by open
  stretches that it knows. The next dawn's loans may then move it.
- A family moves without flying only at the season's turn, when it may start again where a lent bird
  of its own is. None of its old flock comes along, though `guide` may lend it a guest again.
- After the season's turn, every family with a living bird has a flock. An earlier loan goes on only
  if the bird knew no open way home.
- `guide` lends only a grown bird, whose family keeps that custom and had no bird out on loan. The
  bird goes by open stretches that it knows, and every flock still knows each stretch that it did.
  No memory or order changes, nor when a family last played.

### Commands and keys

- Without the family's key, a command changes nothing. With it, it leaves other families' orders,
  customs, places and birds alone, even birds that are its guests. But guests go where their hosts
  fly, and a bird that you lend can change where an unattended flock flies.
- A command changes nobody's memory, and moves a bird only by open stretches that the bird knows.
  Only a family's own bird can be sent scouting, and only `follow` makes a flock follow.
- Any order or `anew` that's accepted replaces `follow FAMILY across`. A loan, a custom's setting, a
  sign-in or a refused command changes no order.
- Founding a family changes no other, except that in a full world it may remove one, along with its
  birds and its key. That one has no guest or bird on loan. It has either died out, or is recorded
  as last played at least `--keep` ago. Every other bird keeps its place, its memories and its lines
  of teachers. A founding that's refused changes nothing.
- A founding, sign-in or command that's accepted records when the family was played.
- No reply to a query, a command or a sign-in depends on a key that it wasn't given. That leaves out
  `found`, and how long a reply takes.

### What the proofs rely on

The proofs are about calls that return, so they don't rule out a panic. They take the store's word
for how its tables work. Most start from a valid world (`laws.is_valid`). A new world is proved to
be one, and so is each that follows, but a world that's read from disk isn't checked. A route that
no custom chose comes from a library, so it's checked on every call to start where the flock is.

## What's only tested

Everything else is only tested, by `stet test --scripts`. That includes these things:

- **Flying.** Tests show that a flock does fly, by the best route or behind the flock that was
  named. They cover which birds fly together, that the eldest knower leads, and that every youngster
  behind an older leader learns. They also cover the odds, the seasons, and that a day never panics.
- **Customs.** Tests show which route is chosen, when a flock waits, and that its days add up to
  arriving. For `guide`, they show that a bird is lent when it should be, that it's just one, which
  bird and flock are chosen, and that it knows the way on.
- **The clock.** Tests cover the length of a day, whom it waits for, who is connected, latecomers
  and lost connections. They show that the clock obeys the rule for ending a day early, and that
  passing days don't count as playing, even with a carried-over order.
- **Newcomers.** Tests show that room is made when it can be, which family is chosen, and that its
  journal goes. They cover the limit on foundings from one address, and that the server passes on
  the right time and `--keep`.
- **Keys.** Tests show that a founder gets the key, that a connection passes on the key that it
  signed in with, that a wrong key has another hash, and that keys aren't saved or logged.
- **Text.** Tests cover reading what players type, which commands are accepted, all that players are
  shown and told, what a journal keeps, and that it's private.
- **Saving.** Tests cover surviving crashes and opening an older save, and show that time stands
  still on a full disk.

Five tests play long games, with erratic players and with reckless lenders, with customs and
without, and with players who follow across as they come and go. They put each change through the
checks on a save, and compare each day with their own account of who knows what, and of where each
bird can be. The customs' routes are compared with a search of every route, and `guide` with a slow
version that tries `lend` on each bird. When a day ends is compared with an account of who came and
went, and a journal with a diary of all that it was told.

## The code

The program is in src/.

- **The server** starts in `main`. `talk` handles one connection, `protocol` reads its lines, and
  `presence` knows who is connected and when the others left. `pace` keeps time, and `dusk` has the
  rules for when a day ends.
- **What's saved** is in `state`, whose parts in state/ are `accounts`, `newcomers`, `older_saves`,
  `save_rules`, and `secrecy`, which is only a proof. `saving` puts changes in line and checks for
  disk space.
- **What there is** lives in `world`, `land`, `birds`, `names`, `calendar` and `news`. `tradition`
  says who knows one stretch, and `lore` does so for all of them.
- **What players do** is in `commands`, `orders`, `loans`, `customs` and `founding`. What they see
  is in `views`, `chart` and `refusal`.
- **What a day does** is in `days`, `flights`, `routes`, `scouting`, `seasons`, `troubles`, `guides`
  and `luck`.
- **What's promised** is in `laws`, which has a part in laws/ for each subject. These are the terms
  for claims, and none of them runs.

A module's tests are beside it, and share `fixtures.tests`. Those in src/scenes/ run the whole
server on a simulated network, disk and clock. test/run.stet runs the built server with 500 players.

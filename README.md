# What the Cranes Remember

A migration world, served over TCP, where the ways over the mountains survive only in the birds who
have flown them. Each player guides a family of cranes from the Delta to the Tundra each spring, and
back each autumn.

## Running it

    stet build
    tmp/main --listen 127.0.0.1:7000

The world is saved in `data/`, or in the folder that `--data` names. `--day 60s` sets how long a day
waits for orders, and `--keep 30d` how long a player can be away before their family is abandoned.
Connect with any line-by-line client, such as `nc 127.0.0.1 7000`, and type:

    found reed
    follow wild

A few seconds later the day ends, with news like this:

    * Breeze of Wild led your flock to Bittern Marsh. Ripple and Gorse learned the way.
    -- Year 1, spring, day 2 of 14: clear --
    Your flock is at Bittern Marsh, 5 stretches from the Tundra.
      on to Fern Marsh     gentle  only other flocks know it
      on to Glimmer Marsh  rough   no living bird knows it
      back to the Delta    gentle  2 of your flock know it
    It knows no way on, so left to itself it will stay here.
    Here too: Wild.
    You could: follow wild | scout dawn fern | rest

`found` gives you a `login` line to come back with. Keep it, since a key can't be changed or
recovered. If it's lost during `found`, as when your link or the server's power fails, you have to
choose another name. The connection isn't encrypted, so anyone who can watch it can read your key.

Each message from the server ends with an empty line. Reading isn't rationed, even for strangers, so
a flood of queries can delay the players' orders by seconds.

## Playing

A season is 14 days, and a crossing is six stretches of a day each. Your flock takes one order a
day. On a day without one it's unattended, whether or not you're connected. It then pieces together
the safest route that its birds know, and flies that whatever the weather, unless your customs say
otherwise.

A day waits for whoever gave an order the day before or has just signed in, and ends early once the
orders are in. But if you've played this season or last, and your flock is still crossing, no day is
cut short unless someone types an order. Once you've arrived, `rest` moves the day on.

If you sign in during a day, and have no order when its time runs out, it's extended. That happens
only once, and **waiting for latecomers and lost connections together never takes a day past twice
`--day`,** so you can still come too late. A day's time starts again when the server does.

| Type | To |
|-|-|
| `fly [PLACE]` | fly a stretch that one of your flock knows |
| `follow FAMILY` | fly behind another flock at the same place |
| `follow FAMILY across` | do that every day, until you arrive or the season turns |
| `scout BIRD PLACE` | risk a grown bird to learn a stretch, while the flock waits |
| `rest` | stay put, as for a storm |
| `lend BIRD FAMILY` | send a leader to another flock until the season turns. This doesn't use up the day |
| `custom [NAME on\|off]` | list your customs, or set one. This doesn't use up the day either |
| `look`, `map`, `stretches` | see the ways, their dangers and who knows them |
| `flock [FAMILY]`, `families`, `journal` | see the birds, the other players and your own recent past |
| `chronicle [all]` | read the world's history, and what's down to one last bird |
| `trace PLACE PLACE [BIRD]` | follow a stretch back through its teachers to its scout |
| `anew` | start again after your family has died out |
| `help`, `quit` | |

`follow FAMILY across` is today's order, and is then carried over at each dawn. It overrides
`shelter` and `teach`, and the day doesn't wait for you to type. Any other order replaces it, and so
does `anew`. It also ends, and you're told, at a dawn when your flock is empty or that one isn't
beside it. **Stay connected to be led over stretches that your flock doesn't know.** If you leave,
your link drops or the server restarts, a later day waits up to `--day` for you to get back. If
you're still not connected when it ends, your flock follows only along a stretch that it knows, and
otherwise stays put.

Only youngsters, who are under 3, learn by following, and a grown bird has to scout. Birds die of
old age between 10 and 16, so a stretch that no youngster flies is soon forgotten. You may need it:
marshes dry up and passes close, with a season's warning. A flock that's stranded loses birds, and
chicks hatch only on the Tundra.

Customs are your say in what your family does while you're away. All three begin off, and `flock`
shows anyone which are on.
- **`shelter`** waits out a storm if starting tomorrow would still get the flock as near to its goal
  by the season's end. When it flies, it takes the safest route that gets nearest in the days left.
- **`teach`** takes the route with the most stretches that none of your youngsters knows, of those
  that reach the goal by going onward every day. `shelter` still decides whether to wait.
- **`guide`** lends one bird at a time, at dawn, to a flock that knows no whole route. The bird has
  to know a route that fits in the days left, and nothing that your flock would lose with it.

An order overrides `shelter` and `teach` for the day, and `fly` with no place takes their route,
even in a storm. `guide` acts whether or not you're there.

There's room for 500 players' families. In a full world, a newcomer replaces one that has died out,
or else the one that has been abandoned longest, which is retired for good. Signing in starts your
time again, and so does an order, a loan, setting a custom or `anew`. Just reading or staying
connected doesn't, and nor does a carried-over order, or anything that a custom does. NOTES.md has
the exact rules.

## What's proved, and what isn't

Here a *command* is an order, a loan, setting a custom or `anew`. A flock *knows* a stretch if one
of its living birds does, which may be a guest.

Proved of a whole day:
- A flock ends the day where it began, or one stretch away at an open place. Whatever its customs,
  it flies only a stretch that it knows, unless it's being led. Then it's enough that another flock
  at the same place knows the stretch. A flock is led only if its player told it to follow that day,
  or is connected while it follows across. That a route which no custom chose starts where the flock
  is, is checked on every call. That a flock does fly, by the best route or behind the flock that
  was named, is only tested, and so is keeping track of who is connected.
- A day left to `shelter` doesn't make a flock late. If it knew a route that fit in the days left,
  it lands or waits where one of those it knew still fits. With `teach` alone, a flock that knew a
  route going onward every day to its goal lands a day nearer along one. That such days add up to
  arriving is only tested, and so are which route is chosen and when the flock waits.
- A day may end early just when every player that it waits for has an order, and one of two things
  is so. Either someone typed an order that day, and a carried-over one doesn't count. Or an arrived
  flock is resting by itself, and no playing family is still crossing. Whom the day waits for is
  only tested. So are that the clock obeys this rule, and that it first waits for lost connections.
- An order lasts one day, except that an arrived flock may go on resting, and following across is
  carried over behind the same family. It's carried over just when the season hasn't turned, the
  flock hasn't arrived, and both flocks have birds and are at the same place.
- A bird that lives through the day is where its flock landed, or has gone home from there by open
  stretches that it knows. The next dawn's loans may then move it.
- A family moves without flying only at the season's turn, when it may start again where a lent bird
  of its own is. None of its old flock comes along, though `guide` may lend it a guest again.
- After the season's turn, every family with a living bird has a flock. An earlier loan goes on only
  if the bird knew no open way home.
- `guide` lends only a grown bird, whose family keeps that custom and had no bird out on loan. The
  bird goes by open stretches that it knows, and every flock still knows each stretch that it did.
  No memory or order changes, nor when a family last played. That a bird is lent when it should be,
  that it's just one, which bird and flock are chosen, and that it knows the way on are only tested.
- A bird learns a stretch only if it was sent to scout it, or is a youngster whose flock flew it
  that day. That every such youngster behind an older leader does learn is only tested.

Proved of a whole command, founding or sign-in:
- Without the family's key, a command changes nothing. With it, it leaves other families' orders,
  customs, places and birds alone, even birds that are its guests. But guests go where their hosts
  fly, and a bird that you lend can change where an unattended flock flies. That a connection passes
  on the key that it signed in with is only tested, and so is that a wrong key has another hash.
- A command changes nobody's memory, and moves a bird only by open stretches that the bird knows.
  Only a family's own bird can be sent scouting, and only `follow` makes a flock follow.
- Any order or `anew` that's accepted replaces `follow FAMILY across`. A loan, a custom's setting, a
  sign-in or a refused command changes no order.
- Founding a family changes no other, except that in a full world it may remove one, along with its
  birds and its key. That one has no guest or bird on loan. It has either died out, or is recorded
  as last played at least `--keep` ago. Every other bird keeps its place, its memories and its lines
  of teachers. A founding that's refused changes nothing. That room is made when it can be, which
  family is chosen, and the loss of its journal are only tested.
- A founding, sign-in or command that's accepted records when the family was played. That passing
  days leave this record alone, even with a carried-over order, is only tested. So are that the
  server passes on the right time and `--keep`, and opening an older save.
- No reply to a query, a command or a sign-in depends on a key that it wasn't given. That leaves out
  `found`, and how long a reply takes.

Proved of every change that's saved, including any that's added later:
- A living bird never forgets a stretch, and a dead one knows nothing.
- Once the world has begun, a stretch that nobody knows is learned only by a bird who was sent to
  scout it.
- No family is removed unless the world is full.
- It passes the two checks that run on every save, so they can't reject a day and stop time. One is
  that a flock with no order flies only what it knows, and the other is that the dead know nothing.

Proved of what's remembered:
- Every bird that knows a stretch has an unbroken line of ever older teachers, ending at a scout,
  and no lesson in it is ever rewritten. Only scouting makes a bird the start of a line, so a pupil
  can't pass for a scout. A pupil's teacher knew the way, and was among the birds flying with it.
  Which birds fly together, and that the eldest knower leads, are only tested.
- The chronicle's list of last birds has exactly the stretches that one bird knows, each with that
  bird.

These proofs are about calls that return, so it's only tested that a day never panics. They take the
store's word for how its tables work. Most start from a valid world (`laws.is_valid`). A new world
is proved to be one, and so is each that follows, but a world that's read from disk isn't checked.
The store refuses most damage, but if its file is cut short after a crash, it opens an earlier
world.

The rest is only tested. That includes reading what players type, all that they're shown and told,
which commands are accepted, the odds, the seasons, the length of a day, what a journal keeps and
that it's private, that keys aren't saved or logged, the limit on foundings from one address, that a
founder gets the key, surviving crashes, and that time stands still on a full disk.

Five tests play long games, with erratic players and with reckless lenders, with customs and
without, and with players who follow across as they come and go. They put each change through the
checks on a save, and compare each day with their own account of who knows what, and of where each
bird can be. The customs' routes are compared with a search of every route, and `guide` with a slow
version that tries `lend` on each bird. When a day ends is compared with an account of who came and
went, and a journal with a diary of all that it was told.

## The code

All of it is in src/.
- **The server:** `main`, `talk` (one connection), `protocol`, `presence` (who is connected, and
  when the others left), `pace` (the clock), and `state` (accounts, room for newcomers, room on the
  disk, and the checks on every save).
- **What there is:** `world`, `land`, `birds`, `calendar` and `news`, with `tradition` for who knows
  one stretch and `lore` for all of them.
- **What players do and see:** `commands`, `orders`, `loans`, `customs`, `founding`, `views` and
  `chart`.
- **What a day does:** `days`, `flights`, `routes`, `scouting`, `seasons`, `troubles` and `guides`.
- **What's promised:** `laws` has the rules as terms for claims, and none of it runs.

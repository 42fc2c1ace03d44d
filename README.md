# What the Cranes Remember

A migration world, served over TCP, where the ways over the mountains survive only in the birds who
have flown them. Each player guides a family of cranes from the Delta to the Tundra each spring, and
back each autumn.

## Running it

    stet build
    tmp/main --listen 127.0.0.1:7000

The world is saved in `data/`, or in the folder that `--data` names. `--day 60s` sets how long a day
waits for orders. Connect with any line-by-line client, such as `nc 127.0.0.1 7000`, and type:

    found reed
    follow wild

A few seconds later the day ends, with news like this:

    * Breeze of Wild led your flock to Bittern Marsh. Ripple and Gorse learned the way.
    -- Year 1, spring, day 2 of 14: clear --
    Your flock is at Bittern Marsh, 5 stretches from the Tundra.
      on to Fern Marsh     gentle  only other flocks know it
      on to Glimmer Marsh  rough   no living bird knows it
      back to the Delta    gentle  2 of your flock know it
    It knows no way on, so left to itself it will stay here.
    Here too: Wild.
    You could: follow wild | scout dawn fern | rest

`found` gives you a `login` line to come back with. The connection isn't encrypted, so anyone who
can watch it can read that key. Each message from the server ends with an empty line.

## Playing

A season is 14 days, and a crossing is six stretches of a day each. Your flock takes one order a
day, and the day ends early once everyone who is playing has given theirs. Without an order, it
pieces together the safest route that its birds know, and flies that whatever the weather.

| Type | To |
|-|-|
| `fly [PLACE]` | fly a stretch that one of your flock knows |
| `follow FAMILY` | fly behind another flock at the same place |
| `scout BIRD PLACE` | risk a grown bird to learn a stretch, while the flock waits |
| `rest` | stay put, as for a storm |
| `lend BIRD FAMILY` | send a leader to another flock until the season turns. This doesn't use up the day |
| `look`, `map`, `stretches` | see the ways, their dangers and who knows them |
| `flock [FAMILY]`, `families`, `journal` | see the birds, the other players and your own recent past |
| `chronicle [all]` | read the world's history, and what's down to one last bird |
| `trace PLACE PLACE [BIRD]` | follow a stretch back through its teachers to its scout |
| `anew` | start again after your family has died out |
| `help`, `quit` | |

Only youngsters, who are under 3, learn by following. Birds die of old age between 10 and 16, so a
stretch that no youngster flies is soon forgotten. You may need it: marshes dry up and passes close,
with a season's warning. A flock that's stranded loses birds, and chicks hatch only on the Tundra.

## What's proved, and what isn't

Proved:
- The stretch that's chosen for an unattended flock is known to one of its living members. That the
  flock then moves by no other is checked on every save. That it finds the best route is only tested.
- Every bird that knows a stretch has an unbroken line of ever older teachers, ending at a scout.
  That the line is the true one, and that `trace` prints it, is only tested.
- A bird that dies no longer counts as knowing any stretch (this is also checked on every save), and
  only scouting adds a knower to a stretch that has none.
- On a flight nobody forgets the stretch, and whoever learns it is a youngster in that skein, behind
  a bird who knew it. Gathering the skein is only tested.

The rest is only tested. That includes the chronicle's list of last birds, keys, loans, the seasons,
and surviving crashes and a full disk. One test plays whole generations with erratic players, and
compares each day with its own account of who knows what. The limit on how fast one address can
found families isn't tested.

## The code

All of it is in src/.
- **The server:** `main`, `talk` (one connection), `protocol`, `pace` (the clock), and `state`
  (accounts, and the checks on every save).
- **What there is:** `world`, `land`, `birds`, `calendar` and `news`, with `tradition` for who knows
  one stretch and `lore` for all of them.
- **What players do and see:** `commands`, `orders`, `loans`, `founding`, `views` and `chart`.
- **What a day does:** `days`, `flights`, `routes`, `scouting`, `seasons` and `troubles`.

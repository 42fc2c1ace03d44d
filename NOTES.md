# Notes

## Open questions
None.

## Rules that must always hold
1. While I'm away, whatever its customs, my flock flies only stretches that one of its living members knows.
2. Every remembered stretch traces back through teachers to the bird that scouted it.
3. When the last bird that knows a stretch dies, nobody knows it until it's scouted again.
4. A bird knows only stretches that it has flown, and it keeps them for life.
5. The chronicle shows exactly the stretches that are down to one last bird.
6. Nobody else can order my flock about, lend my birds or send them scouting.
7. What the server has told me happened stays so, even after a crash.
8. While my family is playing and my flock is still crossing, no day is cut short unless someone typed an order that day.
9. My living family is retired only to make room in a full world, and only after I've been away for the whole of `--keep`.
10. Retiring a family changes no other family's birds, memories or lines of teachers.
11. If my flock knows a route that fits in the days left, neither `shelter` nor `teach` makes it late, unless it loses a bird or a guest.
12. `guide` never takes from my flock its last knower of any stretch.
13. Any order of mine that's accepted replaces `follow FAMILY across`.
14. `follow FAMILY across` never outlasts the season in which I typed it.
15. While the disk is too full to take my order, no day passes and no bird dies.
16. Unless a day can't be saved, waiting for players never makes it last more than twice `--day`.
17. No number of guests pushes news of my own birds out of my journal.

## Other rules that a player would notice
These are the ones that neither SPEC.md nor README.md gives. A family is *playing* if its player has played this season or last.

### Time
- Time passes with nobody connected, at about 28 minutes a year by default, though not while the server is stopped. So a family that's left for days may die out. So may the wild flock, which never comes back, and then newcomers have to scout everything.
- **When a day ends.** It lasts `--day`, counted again from any start of the server, with three exceptions.
  - It ends early, though not before a twentieth of `--day`, once it waits for nobody's order and a player has typed one that day, even `rest`. With none typed, it's enough that some arrived flock is resting by itself, and every playing family has arrived or has an empty flock. If the day waits for nobody's order, none has been typed and a playing family is crossing, arrived players are told that `rest` moves it on.
  - If it has a latecomer when its time runs out, it's extended until all the orders are in. A *latecomer* has no order, and has signed in or founded a family since the day's time began, whether or not it was already waiting for them. So is someone who typed `anew`, unless the day had been waiting for them since dawn. Someone who signs in later still, while the day waits for a lost connection, is also waited for until they give an order.
  - It doesn't end while a player whose order is carried over has been without a connection for less than `--day`, however they left. A start of the server counts as everyone's having just left. Once they're back, or that time is up, the day ends when it otherwise would, or at once if that moment has passed. Being waited for isn't playing, and nobody is told of it.
- While the disk is full, nobody can sign in, give an order or be retired. A day that can't be saved begins again, so days go on by themselves once there's space.

### Flying
- An unattended flock that knows no whole route flies as near to its goal as it can. A stranded flock starts the next crossing from where it is, and the further short it was, the more birds it loses.
- Flocks that fly the same stretch the same way on the same day are led by the eldest bird among them who knows it. A bird teaches only youngsters who are younger than itself.
- Followers may form a line, and go or stay as the flock in front does, whatever their own customs. If they form a ring, they stay put. An order to follow goes by name, so if that family is retired before dusk, the flock stays put, unless a newcomer beside it takes the name and flies.
- **Following across** is refused whenever `follow FAMILY` would be, and also if the flock has arrived. Once it's carried over it isn't a typed order, and the day doesn't wait for its player to type even if they have just signed in. Any connection that's signed in to the family counts as being connected, and the journal says why a flock stayed put without one. It ends only in the ways that README.md gives, so it outlasts a restart. When it ends at a dawn, the flock rests if it has arrived, and otherwise that day waits for its player.
- A flight costs a flock one bird with a chance of 1, 3 or 8 percent, by its danger. A scout's risk is 4, 10 or 20. A storm triples both.
- Nobody can land at a closed place, but a flock can leave one. Closed places recover, and the land always has some way across.

### Birds and loans
- A family whose flock ends the spring on the Tundra, with a grown bird of its own in it, hatches one chick, or two if it has fewer than 10 birds.
- **A loan** is of one of a family's own grown birds, which are also the only ones that it can send scouting. It needs no consent, can't be recalled, and can't go to a flock that has already arrived. A guest's memory steers an unattended flock, so a stranger's bird can help one across, or lead it into a dead end. A lent bird travels between flocks at once, but only by open stretches that it knows, so if it knows no way home, it stays another season. Lent birds go home after the season's deaths and before chicks hatch, one at a time, in the order that they came into the world. If a bird's own flock is empty, even because its last guest has just left, the family starts again from where that bird is, and its other birds join it if they know a way.

### Customs
- Customs survive restarts and `anew`. They're all off for the wild flock and for a family from an older save. Setting one counts as playing even if it was already set that way.
- The routes of `shelter` and `teach` use stretches that the flock knows, and land at open places. The *days left* include today. Remaining ties go to the route whose places, in the order flown, come first alphabetically, with the Delta under D and the Tundra under T. The view of the day gives the route as if the flock set out today, and `fly` with no place is refused if there's none. A flock is said to wait out a storm only if it had somewhere to fly.
- Of routes that have as much to teach, `teach` takes the safest. For a flock with no youngster, none has anything to teach. It takes its route even if too few days are left to finish it, and even if `shelter` is on. It does nothing if no route reaches the goal by going onward every day.
- At each dawn, `guide` serves the flocks that have birds, haven't arrived and know no whole route, including Wild, in alphabetical order and with one bird each. The lender is the first family alphabetically that keeps `guide`, has no bird out on loan, and has a bird that will do. `lend` has to accept that bird, which by itself has to know a route in time from that flock to the goal. Each stretch that it knows has to be known by a bird that stays, which may be a guest. The eldest such bird goes, with ties going by name. It's an ordinary loan, and both players are told. A bird that goes home at the season's turn may be lent again at the next dawn, and an abandoned family goes on lending.

### Families
- A new family has five birds, and starts beside the flock that knows most, even at a closed place, or at the season's goal if none knows anything.
- One public address can try to found 20 families an hour, and a local one has no limit. A name stays taken until its family has gone.
- `--keep` goes by the machine's clock, and includes time while the server is stopped. A family from a save with no record of when it was played counts as having played when that save was first opened by a version that keeps one.
- In a full world, a family that has died out is replaced only if it has no guest, had no order yesterday, and hasn't signed in today. Ties between abandoned families go to the first name alphabetically. The wild flock is passed over, and so is a family with a guest or a bird out on loan. If none qualifies, the newcomer is refused.
- A retired family's birds count as dead. The chronicle says that it left the flyway, and what that leaves forgotten or down to one bird. Its key stops working, its journal goes, and its name is free. A player who is still connected to it is told why, and is signed out.

### Connections and news
- A key is sent before its family is saved, so that the founder has it even if the server stops or crashes before it can confirm. It's no use unless the founding then succeeds.
- A wrong key closes the connection, and so does a line over 256 bytes. Until a player has signed in, so does a line whose first word `help` doesn't list, or 10 minutes of silence.
- Anyone can read the map, the chronicle, flocks and traces without signing in. Only its own player can read a family's journal.
- A journal keeps its latest 40 notices that another family's bird has joined the flock, gone home from it or died in it, and its latest 40 other entries. It shows them together, in the order that they happened. Entries from an older save all count as other entries.
- The chronicle keeps its latest 1,000 entries. A line of teachers is kept whole for as long as a living bird traces back through it.

# Notes

## Open questions
None.

## Rules that must always hold
1. While I'm away, whatever its customs, my flock flies only stretches that one of its living members knows.
2. Every remembered stretch traces back through teachers to the bird that scouted it.
3. When the last bird that knows a stretch dies, nobody knows it until it's scouted again.
4. A bird knows only stretches that it has flown, and it keeps them for life.
5. The chronicle shows exactly the stretches that are down to one last bird.
6. Nobody else can order my flock about, lend my birds or send them scouting.
7. What the server has told me happened stays so, even after a crash.
8. While my family is playing and my flock is still crossing, no day is cut short unless someone typed an order that day.
9. My living family is retired only to make room in a full world, and only after I've been away for the whole of `--keep`.
10. Retiring a family changes no other family's birds, memories or lines of teachers.
11. If my flock knows a route that fits in the days left, neither `shelter` nor `teach` makes it late, unless it loses a bird or a guest.
12. `guide` never takes from my flock its last knower of any stretch.
13. Any order of mine that's accepted replaces `follow FAMILY across`.
14. `follow FAMILY across` never outlasts the season in which I typed it.
15. While the disk is too full to take my order, no day passes and no bird dies.
16. Unless a day can't be saved, waiting for players never makes it last more than twice `--day`.
17. No number of guests pushes news of my own birds out of my journal.

## Other rules that a player would notice
- Time passes with nobody connected, at about 28 minutes a year by default, though not while the server is stopped. So a family that's left for days may die out. So may the wild flock, and then newcomers have to scout everything.
- A new world has one wild flock, whose eldest has scouted one way across. That happens once, and new families know nothing.
- The day waits for players who gave an order the day before, or have just signed in. It's never shorter than a twentieth of `--day`.
- A *latecomer* is anyone who signed in or founded a family during the day, and has no order when its time runs out, whether or not it was already waiting for them. So is someone who typed `anew`, unless the day had been waiting for them since dawn. The day is then extended, once, until the orders are in or it has lasted twice `--day`.
- Someone who signs in after `--day` has run out, while the day waits for a lost connection, is a latecomer too. The day then waits for their order, within the same limit.
- A day's time starts again when the server does, and only later sign-ins make a latecomer.
- A family is *playing* if its player founded it, signed in, or had an order, a loan, a custom's setting or `anew` accepted, this season or last. Reading, staying connected, refused commands, a carried-over order and whatever a custom does don't count.
- Once it waits for no order and no lost connection, a day ends early if a player typed an order that day, even `rest`. It also does if some arrived flock is resting by itself, and every playing family has arrived or has an empty flock.
- An arrived player is told that others are still crossing, and that `rest` moves the day on, if the day waits for nobody's order, no order has been typed, and some playing family is crossing.
- An order can be replaced until the day ends. A guided flock that has arrived rests until the next crossing without more orders.
- An unattended flock that knows no whole route flies as near to its goal as it can, which with `shelter` means in the days left. A stranded flock starts the next crossing from where it is, and the further short it was, the more birds it loses.
- Flocks that fly the same stretch the same way on the same day are led by the eldest bird among them who knows it. A bird teaches only youngsters who are younger than itself.
- Followers may form a line. If they form a ring, or the flock in front doesn't fly, they stay put. An order to follow goes by name, so if that family is retired before dusk, the flock stays put, unless a newcomer beside it takes the name and flies.
- `follow FAMILY across` is refused whenever `follow FAMILY` would be, and also if the flock has arrived. It's that day's order just as `follow FAMILY` is, and is then *carried over* at each dawn. A carried-over order isn't a typed one, and the day doesn't wait for its player to type, even one who has just signed in.
- It ends when the flock arrives, at the season's turn, or when another order or `anew` is accepted. Otherwise it ends, and the player is told, at a dawn when the flock is empty or `follow FAMILY` would be refused. Nothing else ends it, not even a restart. When it ends at a dawn, the flock rests if it has arrived, and otherwise that day waits for its player, as after any order.
- A day doesn't end while a player whose order is carried over has been without a connection for less than `--day`, however they left. A start of the server counts as everyone's having just left. Once they're back, or that time is up, the day ends when it otherwise would, or at once if that moment has passed. Being waited for isn't playing, and nobody is told of it.
- For a carried-over order, a player is *away* if no connection is signed in to their family when the day ends. Their flock then follows only along a stretch that it knows. At any other it stays put, as do those behind it, and its journal says why.
- A flight costs a flock one bird with a chance of 1, 3 or 8 percent, by its danger. A scout's risk is 4, 10 or 20. A storm triples both.
- Nobody can land at a closed place, but a flock can leave one. Closed places recover, and the land always has some way across.
- A family whose flock ends the spring on the Tundra, with a grown bird of its own in it, hatches one chick, or two if it has fewer than 10 birds.
- Only a family's own grown birds can scout or be lent. A loan needs no consent, can't be recalled, and can't go to a flock that has already arrived. A guest's memory steers an unattended flock, so a stranger's bird can help one across, or lead it into a dead end.
- A lent bird travels between flocks at once, but only by open stretches that it knows. If it knows no way home, it stays another season. If its own flock is empty, the family starts again from where it is.
- At the season's turn, lent birds go home after the season's deaths, and before chicks hatch. They go one at a time, in the order that they came into the world. A family whose last guest leaves meanwhile starts again too, so every living family begins a season with a flock. Its other birds then join it if they know a way.
- Customs survive restarts and `anew`. They're all off for a new family, the wild flock and a family from an older save. Setting one isn't an order, and counts as playing even if it was already set that way.
- `shelter` and `teach` act only on a day without an order. Their routes use stretches that the flock knows, and land at open places. The *days left* include today. Remaining ties go to the route whose places, in the order flown, come first alphabetically, with the Delta under D and the Tundra under T.
- With `shelter`, a flock stays put on a stormy day if starting tomorrow would still get it as near to its goal by the season's end. When it flies, it takes the safest of the routes that get nearest in the days left. It's said to wait out a storm only if it had somewhere to fly.
- A stretch is *untaught* if the flock has a youngster, and none of its youngsters knows that stretch. With `teach`, if some routes reach the goal by going onward every day, the flock takes the one with the most untaught stretches, and then the safest, even if too few days are left to finish it. Otherwise `teach` does nothing. With both customs, `teach` chooses the route if it can, and `shelter` decides whether to wait.
- Followers go or stay as the flock in front does, whatever their own customs. `fly` with no place takes the first stretch of the customs' route, even in a storm, and is refused if there's none. The view of the day gives that route as if the flock set out today.
- A flock is *stuck* if it has birds, hasn't arrived, and knows no whole route to its goal. At each dawn, a family with `guide` and no bird out on loan lends one to a stuck flock. `lend` has to accept the bird, which by itself has to know a route from that flock to the goal that fits in the days left. Each stretch that it knows has to be known by a bird that stays, which may be a guest.
- Stuck flocks, including Wild, are served in alphabetical order, one bird each. The lender is the first family alphabetically that can, and sends its eldest such bird, with ties going by name. It's an ordinary loan for every rule, and both players are told. A bird that goes home at the season's turn may be lent again at the next dawn. An abandoned family goes on lending, though neither it nor its host can be retired during a loan.
- A new family has five birds, and starts beside the flock that knows most, even at a closed place, or at the season's goal if none knows anything.
- There's room for 500 players' families. One public address can try to found 20 an hour. A name stays taken until its family has gone, and a founding that's refused removes nobody.
- A family is *abandoned* once `--keep` has passed since its player last did anything that counts as playing. That goes by the machine's clock, and includes time while the server is stopped.
- A family from a save that has no such record counts as having played when this version first opened it.
- In a full world, a newcomer replaces a family that has died out, has no guest and isn't awaited. Failing that, the family that has been abandoned longest is retired, with ties going to the first name alphabetically. The wild flock is passed over, and so is a family with a guest or a bird out on loan. If none qualifies, the newcomer is refused.
- A retired family's birds count as dead. The chronicle says that it left the flyway, and what that leaves forgotten or down to one bird. Its key stops working, its journal goes, and its name is free. A player who is still connected to it is told why, and is signed out.
- A key is sent before its family is saved, so that the founder has it even if the server stops or crashes before it can confirm. It's no use unless the founding then succeeds.
- A wrong key closes the connection, and so does a line over 256 bytes. Until a player has signed in, so does a line that isn't a command, or 10 minutes of silence.
- While the disk is full, time stands still, and nobody can sign in, give an order or be retired. A day that can't be saved begins again, so days go on by themselves once there's room.
- Anyone can read the map, the chronicle, flocks and traces without signing in. Only its own player can read a family's journal.
- A journal keeps its latest 40 notices that another family's bird has joined the flock, gone home from it or died in it, and its latest 40 other entries. It shows them together, in the order that they happened. Entries from an older save all count as other entries.
- The chronicle keeps its latest 1,000 entries. A line of teachers is kept whole for as long as a living bird traces back through it.

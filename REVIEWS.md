# Reviews

## 2027-01-07, of e44d585

**No bug found.** Some written rules can hurt a player, and they're listed below for the owner.

### What was tried
All of it was on the built server, over TCP.
- **Play:** eight random games of 20 years or more (4,863 days), with every order, loans, customs,
  and players who come and go. Another model, written for this review, checked where each flock flew
  and who learned (except on a season's last day), when following across ends, the chronicle's last
  birds, and one trace a day. It never disagreed.
- **Following across:** a ring, a retired leader, a flock of only youngsters, the season's turn, two
  connections for one family, and leaving by `quit`, a close, a reset or founding another family.
- **Input:** bad bytes, odd names, lines of 255 to 257 bytes, a line split around the news, piped
  commands, HTTP, strangers, and ten silent minutes.
- **Saving:** 20 callers founding one name (one won), eight kills while busy (none of 707 confirmed
  foundings was lost), two servers on one folder, a linked folder, a folder swapped while in use
  (saves are then refused), and each file cut short, emptied, changed or removed. A full disk wasn't
  tried.
- **Size:** 500 families with every custom for 85 years, where no day that was timed took over
  0.4 s. A line of 500 behind a flock with 1,500 guests took about 1 s of CPU a day. With 100
  strangers asking `families` without a pause, an order took 0.03 s.

### For the owner to decide
Each was seen, and the likeliest to hurt comes first.
1. **A few seconds offline can strand a flock that's following across.** Reed types
   `follow wild across`, and on day 2 its link drops for 4 seconds, while Moss types `follow wild`.
   Even with `--day 60s` the day ends in 3. Reed stays at Bittern, Wild flies on, and the order ends.
   A restart of the server does the same if another player's order is in. NOTES.md says that a
   restart doesn't end the order, but it leaves everyone away. This is the harm that the ticket set
   out to stop, and it's the open question in NOTES.md.
2. **A stranger can lead an unattended flock off.** Moss scouts Cattail and lends that bird to Reed,
   who is away. Reed flies to Cattail, and knows no way on. A loan can't be refused.
3. **A second latecomer may get no time.** With `--day 4s`, Moss is founded 3 s into day 1, which
   extends it, and Reed at 7.6 s. Reed has 0.4 s to type before Wild flies off, and then has to
   scout its way.
4. **A save that's cut short after a crash opens as an earlier world.** Found 30 families,
   `kill -9` the server, and cut `state.1` to half of what's written in it. The server starts with 8
   of them, and logs only that 350 bytes "weren't complete lines". After a clean stop, the same cut
   is refused. This is the store's recovery, and takes damage from outside, such as a partial copy.
5. **One person can close the world to newcomers.** The limit on foundings is only for public
   addresses, so one local address founded all 500, as anyone could through a local proxy. After 375
   loans among them, a newcomer was refused even with `--keep 1ms`, since a loan shields both
   families until the bird goes home.

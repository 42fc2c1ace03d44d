# Reviews

## 2027-01-07, of e44d585

**No bug found.** Some written rules can hurt a player, and they're listed below for the owner.

### What was tried
All of it was on the built server, over TCP.
- **Play:** eight random games of 20 years or more (4,863 days), with every order, loans, customs,
  and players who come and go. Another model, written for this review, checked where each flock flew
  and who learned (except on a season's last day), when following across ends, the chronicle's last
  birds, and one trace a day. It never disagreed.
- **Following across:** a ring, a retired leader, a flock of only youngsters, the season's turn, two
  connections for one family, and leaving by `quit`, a close, a reset or founding another family.
- **Input:** bad bytes, odd names, lines of 255 to 257 bytes, a line split around the news, piped
  commands, HTTP, strangers, and ten silent minutes.
- **Saving:** 20 callers founding one name (one won), eight kills while busy (none of 707 confirmed
  foundings was lost), two servers on one folder, a linked folder, a folder swapped while in use
  (saves are then refused), and each file cut short, emptied, changed or removed. A full disk wasn't
  tried.
- **Size:** 500 families with every custom for 85 years, where no day that was timed took over
  0.4 s. A line of 500 behind a flock with 1,500 guests took about 1 s of CPU a day. With 100
  strangers asking `families` without a pause, an order took 0.03 s.

### For the owner to decide
Each was seen, and the likeliest to hurt comes first.
1. **A few seconds offline can strand a flock that's following across.** Reed types
   `follow wild across`, and on day 2 its link drops for 4 seconds, while Moss types `follow wild`.
   Even with `--day 60s` the day ends in 3. Reed stays at Bittern, Wild flies on, and the order ends.
   A restart of the server does the same if another player's order is in. NOTES.md says that a
   restart doesn't end the order, but it leaves everyone away. This is the harm that the ticket set
   out to stop, and it's the open question in NOTES.md.
2. **A stranger can lead an unattended flock off.** Moss scouts Cattail and lends that bird to Reed,
   who is away. Reed flies to Cattail, and knows no way on. A loan can't be refused.
3. **A second latecomer may get no time.** With `--day 4s`, Moss is founded 3 s into day 1, which
   extends it, and Reed at 7.6 s. Reed has 0.4 s to type before Wild flies off, and then has to
   scout its way.
4. **A save that's cut short after a crash opens as an earlier world.** Found 30 families,
   `kill -9` the server, and cut `state.1` to half of what's written in it. The server starts with 8
   of them, and logs only that 350 bytes "weren't complete lines". After a clean stop, the same cut
   is refused. This is the store's recovery, and takes damage from outside, such as a partial copy.
5. **One person can close the world to newcomers.** The limit on foundings is only for public
   addresses, so one local address founded all 500, as anyone could through a local proxy. After 375
   loans among them, a newcomer was refused even with `--keep 1ms`, since a loan shields both
   families until the bird goes home.

## 2027-01-07, of 3012cde

**One bug found,** by looking where the review above didn't.

### Bug: on a full disk, time goes on, but only by days on which a bird dies
**Input.** Start a new world. Found Reed and Moss, and have Reed type `follow wild across` and stay
connected. Fill the disk, and have Reed turn `guide` on and off until it's told "That couldn't be
saved" (about ten times). Moss then keeps typing `follow wild`. Watch `families`.

**The right answer.** It stays day 1, and no bird is lost. NOTES.md says "While the disk is full,
time stands still", and that a gentle flight costs a bird with a chance of 1 percent, or 3 in a
storm.

**What it did.** Every order of Moss's was refused, and then a day passed anyway, so Wild flew off
without it. Each day that passed killed a bird, and the deaths were still there after a restart.
- With `--day 200ms`, both runs reached day 7 within 50 seconds, and lost six birds in six days. In
  one, Wild went from five birds to one and Reed lost both youngsters, which left the whole way
  across down to one last bird.
- With the default `--day 60s`, two of three runs did it within 15 minutes. One lost a bird after 6
  minutes, and the other lost two, after 11 and 12.
- Time did stand still on days when no flock was flying.

**How the disk was filled.** No file system could be mounted here, so the built server ran under a
small ptrace wrapper that gave its data folder a quota, set to the blocks that it was using. A write
or `fallocate` that needed another block got ENOSPC, `fstatfs` reported what was left, and blocks
that the server freed could be used again, as on a real disk. The same game in a scene with
`set_disk_fault(:full)` stays on day 1 for an hour, so that fault doesn't show it.

### What else was tried
All of it was on the built server, over TCP.
- **Rules:** 37 random games (20,250 days) against a model written for this review. It checked the
  season's last day, birds going home, chicks, closures and their warnings, `anew`, which commands
  are accepted, each custom's route and storm, the route in `look`, and `guide`'s choice of bird.
  The odds for flights and scouts came out as written. It disagreed once, on where a family started
  again, while it had the founders' order of birth wrong. With that mended, it agreed in all 24
  further games, where families started again 110 times.
- **Older saves:** worlds from 02dcaf3 and d1b96d0, stopped or killed with orders in, open unchanged
  and play on.
- **A failing disk:** ENOSPC and EIO on writes and syncs during foundings. No confirmed family was
  lost, no refused one appeared, and saving resumed by itself.
- **Size:** 500 families with 16-letter names that scout all 34 stretches, for 21 years. With 6,000
  birds a day took about 1 s of CPU, the server under 130 MB, and a restart 0.4 s.
- **Others:** odd values of `--day` and `--keep`, a client that never reads, and worlds with no
  players.

### For the owner to decide
1. **Coming back late in a day gets no extra time, if you gave an order the day before.** With
   `--day 4s`, Reed types `follow wild` on day 1, leaves, and signs in 3.6 s into day 2. The day
   isn't extended, as it is for other latecomers, so Wild flies on 0.4 s later.
2. **Strangers can wipe out a journal.** While Reed is away, 14 families each lend it three birds.
   Its journal is then 40 notices of loans, and what happened to its own birds is gone.
3. **Wild doesn't last on an idle server.** It died out in three of six worlds with no players, in
   years 58, 86 and 107, which is one to two days at the default pace. It never comes back, so every
   later newcomer has to scout the whole way.

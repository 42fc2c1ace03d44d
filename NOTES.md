# Notes

## Open questions about the spec
- **Do grown birds learn by following?** The spec only says that youngsters do. Here they don't: a grown bird learns a stretch only by scouting it. That's what makes knowledge scarce.
- **When is a flock unattended?** Here it's on any day for which its player gave no order, connected or not.
- **Where does the first knowledge come from?** A new world has one wild flock, whose eldest has scouted one way across. That happens once, and new families know nothing.

## Rules that must always hold
1. While I'm away, my flock flies only stretches that one of its living members knows.
2. Every remembered stretch traces back through teachers to the bird that scouted it.
3. When the last bird that knows a stretch dies, nobody knows it until it's scouted again.
4. A bird knows only stretches that it has flown, and it keeps them for life.
5. The chronicle shows exactly the stretches that are down to one last bird.
6. Nobody else can order my flock about, lend my birds or send them scouting.
7. What the server has told me happened stays so, even after a crash.

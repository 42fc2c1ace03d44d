// What's done at each start to a save from an earlier release.
part of state

// An older save has no visits, so its families count from when it's first opened. Nor does it say
// whether an arrived flock's rest was typed, and it's safer to suppose that it wasn't.
pub fn State.adopt_older_save(edit self, now: Moment) {
  claim laws.families_keep_their_places(old @world, @world)

  for name in @accounts.all().keys() {
    family = @world.family(name)
    if family.last_visit is not none { continue }
    if family.order is some(:rest) and @world.has_arrived(name) {
      @world.edit_family(name, it => { it.order = :roost })
    }

    @world.note_visit(name, now)
  }
}

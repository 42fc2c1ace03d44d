import ./fixtures { eldest, scouted, world_with }
import ./troubles { Trouble }

test "the map shows who knows what, where the flock is, and what's closing" {
  var world = world_with(["reed"])
  scouted(edit world, eldest(world, "reed"), [:delta_alder, :delta_cattail])
  scouted(edit world, world.kin("reed")[1], [:delta_cattail])
  world.troubles = [
    Trouble { place: :alder, is_closed: true },
    Trouble { place: :cattail, is_closed: false },
  ]
  expect draw(world, "reed").lines()[15..19] == [
    "               [Alder]     Bittern    (Cattail)               lowlands",
    "                      !       o       /",
    "                          !   o   /",
    "                           *Delta*                            winter home",
  ]
}

test "the longest label fits at any place" {
  var world = world_with([])
  place = each(Place.all)
  world.troubles = [Trouble { place, is_closed: true }]
  world.edit_family("wild", family => { family.place = place })
  expect draw(world, "wild").contains("*[{capitalized(place.name)}]*")
}

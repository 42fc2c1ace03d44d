test "a stretch joins two rows, and is named for its ends" {
  stretch = each(Stretch.all)
  expect stretch.north.row == stretch.south.row + 1
  expect stretch.name == "{stretch.south.name}_{stretch.north.name}"
  expect leg_between(stretch.north, stretch.south)?.stretch == stretch
}

test "a place can be told by its first letter" {
  expect Set.of(Place.all.map(place => place.name[0])).size == Place.all.size
}

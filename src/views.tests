import ./fixtures { eldest, world_with }

test "stretches that meet are shown as one chain" {
  expect chains([:delta_alder, :delta_bittern, :alder_fern, :moon_quill])
    == "Delta-Alder-Fern, Delta-Bittern, Moon-Quill"
}

test "the wild birds know the old way, and newcomers know nothing" {
  world = world_with(["reed"])
  expect flock(world, "wild").count("knows Delta-Bittern-Fern-Knife-Plover-Sedge-Tundra") == 5
  expect flock(world, "reed").count("knows nothing") == 5
  expect flock(world, "moss") fails :no_such_family
}

test "a trace ends at the scout" {
  world = world_with(["reed"])
  text = lineage(world, :fern_knife, none, none)
  expect text.starts_with("Fern-Knife is known to 5 birds (Wild 5).")
  expect text.ends_with("{eldest(world, "wild")}, who scouted it before the chronicle began.")
  expect lineage(world, :moon_quill, none, none).starts_with("No living bird knows")
  expect lineage(world, :fern_knife, "reed", eldest(world, "reed")).contains("doesn't know")
}

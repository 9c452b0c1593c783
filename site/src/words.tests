import ./rules/maps { own_levels }

test "each bridge is named by where it lies" {
  names_by_pasture = own_levels.map(level => {
    mountain = level.chart().mountain
    mountain.bridges.map(bridge => bridge_name(mountain, bridge)).join(", ")
  })

  expect names_by_pasture.filter(it => not it.is_empty()) == [
    "The bridge",
    "Upper bridge, Lower bridge",
    "Left bridge, Right bridge",
    "Left bridge, Right bridge",
  ]
}

test "rings spread from each failing patch, and the heap reeks, only once the garden complains" {
  var world = World.opening()
  dawn = Sky(0, 0, 132, 660, true)
  expect alarms(world.habitat, dawn).is_empty() and fumes(world, dawn).is_empty()

  world.run(25)
  rings = alarms(world.habitat, dawn)
  expect rings.any(ring => ring.color == Species.rose.color())
  for patch, fungus in world.habitat.fungi {
    expect rings.any(ring => ring.at == land.patch_center(patch)) == fungus.is_failing()
  }

  smells = fumes(world, dawn)
  expect smells.any(fume => fume.color == Species.rose.color())
  expect smells.all(
    fume => fume.color != Species.violet.color() and (fume.at - land.heap).length() < 12
  )
}

// The whole world, and what the viewer can do to it. Nothing here needs a GPU.
import shading { Vec2, vec2 }
import ../rules/clock { ticks_per_second }
import ../rules/species { Species }
import ./bush { Bush }
import ./dice { Dice }

pub type World { pub readonly now: Size = 0, pub readonly bushes: List<Bush> = [], dice: Dice }

pub fn World.new(seed: u32) -> World { World { dice: Dice(seed) } }

// The world as the viewer first finds it.
pub fn World.opening(seed: u32) -> World {
  var world = World(seed)
  world.plant(:rose, vec2(172, 24))
  world.plant(:amber, vec2(175, 60))
  world.plant(:azure, vec2(156, 108))
  world.plant(:lime, vec2(20, 98))
  world.plant(:violet, vec2(24, 22))
  world.run(40)
  world
}

pub fn World.plant(edit self, species: Species, at: Vec2) {
  @bushes.push(Bush(species, at, edit @dice))
}

pub fn World.step(edit self) {
  @now += 1
  for edit bush in @bushes { bush.grow() }
}

pub fn World.run(edit self, seconds: Int) {
  for _ in 0..seconds * ticks_per_second { @step() }
}

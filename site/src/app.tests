import shading { Vec2, vec2 }
import test_tabs { BrowserTab, css, wait }
import ./helpers/driving { point_at_land, tap_land }
import ./helpers/places { rose_bush, violet_bush }
import ./viewer/mystery { plots }
import ./world/ant { Ant }
import ./helpers/looking {
  brightness, colors_at, is_fungus, is_gray, is_rust, look, look_after, looks_like, open_and_look,
  points_round,
}
import ./rules/fungus { sickness_of }
import ./rules/harvest { Lying }
import ./rules/species { Species }
import ./world/land
import ./world/world { World }

with test_tabs

// The page's world is the same as one that a test makes, so a test knows where everything is.
test "bushes, fragments, ants, trails and the garden are each drawn where they are" {
  set_time_limit(12m)
  (tab, world) = (open_and_look(), World.opening())
  habitat = world.habitat
  for _, bush in habitat.bushes {
    leaves =
      bush.sprigs.filter(sprig => sprig.growth >= 1).map(sprig => sprig.place_of(vec2(2, 0.4)))
    expect colors_at(tab, leaves[..6]).count(color => looks_like(color, bush.species)) >= 3
  }

  carriers = world.ants.filter(
    ant => is_on_trail(ant, world) and is_on_top(ant, world) and not has_spot_at_jaws(ant, world)
  )
  for species in Species.all {
    places = carriers.filter_map(ant => if (try habitat.harvest.load(ant.id)).species == species {
      ant.jaws()
    } else {
      none
    })

    expect colors_at(tab, places[..6]).count(color => looks_like(color, species)) >= 3
  }

  walkers = world.ants.filter(ant => is_on_trail(ant, world) and ant.task is :seeking(_))
  gasters = colors_at(tab, walkers[..20].map(ant => ant.at - ant.heading * 0.7))
  expect gasters.count(is_rust) >= 10

  expect colors_at(tab, points_round(land.patch_center(6), 3)).count(is_fungus) >= 4
  expect colors_at(tab, [land.nest]).all(is_rust)

  // What was planted last still has its color, and lies on top.
  newest = List
    .filled_by(18, patch => habitat.harvest.pile(:patch(patch)).items.last())
    .filter_map(item => item)
  expect count_shown(tab, newest.filter(item => is_clear_of_ants(item, world))) >= 3

  // The trail to the violet bush crosses dark ground.
  trail = colors_at(tab, points_round(walkers_to(:violet, world)[0].at, 2)).sum(brightness)
  expect trail > colors_at(tab, points_round(vec2(40, 55), 2)).sum(brightness) * 3 / 2
}

fn is_on_trail(ant: Ant, world: World) -> Bool {
  (ant.at - land.nest).length() > land.wall_radius + 2
    and world.habitat.bushes.all((_, bush) => (ant.at - bush.at).length() > 14)
    and ant.task is :seeking(_) | :returning
}

// Later ants' loads are drawn over earlier ones'.
fn is_on_top(ant: Ant, world: World) -> Bool {
  world.ants[ant.id + 1..].all(
    other => world.habitat.harvest.load(other.id) is none
      or (other.jaws() - ant.jaws()).length() > 1.3
  )
}

// The harmful rose's second and third pieces have a black spot in the middle, where she holds them.
fn has_spot_at_jaws(ant: Ant, world: World) -> Bool {
  world.habitat.harvest.load(ant.id) is some(load) and load.species == :rose and load.piece is 1 | 2
}

fn is_clear_of_ants(item: Lying, world: World) -> Bool {
  world.ants.all(ant => (ant.jaws() - item.spot.at).length() > 1.2)
}

fn count_shown(tab: BrowserTab, items: [Lying]) -> Int {
  items.count(item => looks_like(colors_at(tab, [item.spot.at])[0], item.fragment.species))
}

fn walkers_to(species: Species, world: World) -> List<Ant> {
  world.ants.filter(
    ant => is_on_trail(ant, world)
      and ant.task is :seeking(id)
      and world.habitat.bushes.get(id)?.species == species
  )
}

test "soon afterward, patches are moldy, ants are saying no, and loads lie dropped" {
  set_time_limit(12m)
  tab = open_and_look()
  var world = World.opening()
  look_after(tab, 27)
  world.run(27)
  habitat = world.habitat

  sickest = List.filled_by(18, patch => patch).max_by(patch => sickness_of(habitat.fungi[patch]))
    else panic("no patches")
  expect habitat.fungi[sickest].is_failing()
  expect colors_at(tab, points_round(land.patch_center(sickest), 2)).count(is_fungus) == 0

  // Gardeners who've been to the heap have left the rose's smell there, over a pile of husks.
  heap = colors_at(tab, points_round(land.heap, 5))
  expect heap.sum(color => Int(color.r)) > heap.sum(color => Int(color.g)) * 14 / 10
  expect heap.count(color => color.r > 85) >= 6

  // The ring round the rose fills clockwise from the top, and the violet has none.
  expect 30 < world.shunning(:rose) < 95
  ring = colors_at(tab, [
    rose_bush + vec2(15.2, 0),
    rose_bush - vec2(2, 15.07),
    violet_bush + vec2(15.2, 0),
  ])
  expect looks_like(ring[0], :rose)
    and not looks_like(ring[1], :rose)
    and not looks_like(ring[2], :violet)

  // An ant who shuns the rose wears its color.
  wary = walkers_to(:violet, world).filter(ant => ant.shuns(:rose, habitat.suspicions))
  gasters = colors_at(tab, wary.map(ant => ant.at - ant.heading * 0.8))
  expect gasters.count(color => looks_like(color, :rose)) * 3 > gasters.size > 6

  // The middle of each sign is its slash.
  var slashes = 0, signs = 0
  for ant in world.ants {
    objection = ant.objection else continue
    age = F32(habitat.now - objection.since) / 36
    if age < 0.2 or age > 0.6 { continue }
    signs += 1
    if looks_like(colors_at(tab, [ant.at - vec2(0, 1.4 + age * 1.6)])[0], objection.species) {
      slashes += 1
    }
  }

  expect slashes * 2 > signs > 3

  // Most dropped loads are underfoot, so this looks at those that no ant is near.
  dropped = habitat.harvest.pile(:ground).items.filter(item => is_clear_of_ants(item, world))
  expect count_shown(tab, dropped) * 2 > dropped.size > 3
}

test "a bush grows where it's planted, a stone lies where it's put, and both can be cleared" {
  set_time_limit(12m)
  tab = open_and_look()
  (bush, stone) = (vec2(28, 54), vec2(120, 105))
  tab.click("Plant azure")
  point_at_land(tab, bush)
  look(tab)
  ring = colors_at(tab, List.filled_by(12, k => bush + shading.direction(F32(k)) * 12))
  expect ring.count(color => looks_like(color, :azure)) >= 3

  // The middle of a bush is bare twigs, so this looks at the leaves round it.
  leaves = List.filled_by(12, k => bush + shading.direction(F32(k)) * 5.5)
  tap_land(tab, bush)
  wait(50ms)
  tab.click("Put down a stone")
  tap_land(tab, stone)
  look_after(tab, 7)
  expect colors_at(tab, leaves).count(color => looks_like(color, :azure)) >= 8
  expect colors_at(tab, points_round(stone, 2.5)).count(is_gray) >= 8

  tab.click("Clear away")
  tap_land(tab, bush)
  tap_land(tab, stone)
  look(tab)
  expect colors_at(tab, leaves).count(color => looks_like(color, :azure)) == 0
  expect colors_at(tab, points_round(stone, 2.5)).count(is_gray) == 0
}

test "zooming in fills the view with the nest, and a lost GPU comes back to the same view" {
  set_time_limit(12m)
  tab = open_and_look()
  patch = points_round(land.size / 2 + (land.patch_center(6) - land.size / 2) * 2, 6)
  expect colors_at(tab, patch).count(is_fungus) == 0

  tab.click("Pause")
  tab.click("Zoom in")
  look(tab)
  zoomed = colors_at(tab, patch)
  expect zoomed.count(is_fungus) >= 3

  tab.lose_gpu(missing_for: 3s)
  wait(2.5s)
  expect tab.is_visible("This page needs a browser with WebGPU.")

  look_after(tab, 3)
  expect colors_at(tab, patch) == zoomed
}

test "an ant that's followed is kept in the middle of the view, with a card about her" {
  set_time_limit(12m)
  (tab, world) = (open_and_look(), World.opening())
  ant = walkers_to(:violet, world).first_where(
    it => world.ants.count(other => (other.at - it.at).length() < 1.5) == 1 and 45 < it.at.x < 65
  ) else panic("no ant is by herself")

  tab.click("Pause")
  tab.click("Follow an ant")
  tap_land(tab, ant.at)
  look_after(tab, 3)
  expect tab.texts(css(".portrait :is(h2, p)"))
    == ["Forager {ant.id + 1}", "Following the violet trail.", "She suspects nothing."]
  expect colors_at(tab, [land.size / 2]).all(is_rust)

  tab.click("Stop following")
  look_after(tab, 1)
  expect tab.count(css(".portrait")) == 0 and tab.is_disabled("Zoom out")
}

test "night is darker than day, but the garden stays lit" {
  set_time_limit(48m)
  tab = open_and_look()
  (ground, patch) = (points_round(vec2(40, 55), 6), points_round(land.patch_center(12), 2.5))
  by_day = colors_at(tab, ground).sum(brightness)

  tab.click("Fast forward")
  look_after(tab, 27)
  expect by_day / 3 < colors_at(tab, ground).sum(brightness) < by_day * 9 / 10
  expect colors_at(tab, patch).count(is_fungus) >= 3
}

test "a harmful bush has black spots, which go when it's cured" {
  set_time_limit(12m)
  (tab, world) = (open_and_look(), World.opening())
  rose = world.habitat.bushes.values()[0]
  var places = List<Vec2>()
  for sprig in rose.sprigs.reversed().filter(it => it.growth >= 1 and it.leaf.cuts < 3)[..8] {
    places += points_round(sprig.place_of(vec2(3.5, 0)), 1.7)
  }

  tab.click("Pause")
  look(tab)
  spotted = colors_at(tab, places)
  tap_land(tab, rose.at)
  look(tab)
  cured = colors_at(tab, places)
  expect List
      .filled_by(places.size, k => brightness(cured[k]) - brightness(spotted[k]))
      .count(gain => gain > 100)
    >= 3
  expect tab.texts(css(".hint")) == ["Spoil this bush. The ants won't be able to tell."]
}

test "a mystery's culprit has no spots until the viewer gives up" {
  set_time_limit(12m)
  tab = open_and_look()
  tab.click("Pause")
  tab.click("Solve a mystery")
  look_after(tab, 1)
  hidden = plots.map(plot => colors_at(tab, points_round(plot, 5) + points_round(plot + 1, 3)))

  tab.click("Give up")
  wait(50ms)
  tab.click("Yes, give up")
  look(tab)
  shown = plots.map(plot => colors_at(tab, points_round(plot, 5) + points_round(plot + 1, 3)))
  expect List.filled_by(plots.size, k => hidden[k] != shown[k]).count(differs => differs) == 1
}

test "a stone beside the east gate leaves the amber river no thicker than usual" {
  set_time_limit(48m)
  tab = open_and_look()
  tab.click("Put down a stone")
  tap_land(tab, vec2(126, 53))
  tab.click("Fast forward")
  look_after(tab, 20)
  expect colors_at(tab, points_round(vec2(126, 53), 2)).count(is_gray) >= 8

  // The band's outline runs along its top and back along its bottom, so the present is halfway.
  outline = tab.attribute(css(".rivers polygon.amber"), "points") else panic("there's no band")
  heights = outline.split(' ').list().filter_map(point => (try point.cut(',').1).to_int())
  expect 20 < heights[heights.size / 2] - heights[heights.size / 2 - 1] < 110
}

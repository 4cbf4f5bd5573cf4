// A forager's round: out along a trail, onto a leaf, and home to the garden with a piece of it.
import shading { Vec2, direction }
import ../rules/clock { tick_seconds }
import ../rules/harvest { PatchId, patch_count }
import ../rules/species { Species }
import ./ant { Ant }
import ./bush { Bush, bush_radius }
import ../rules/origin { BushId }
import ./gardening
import ./habitat { Habitat }
import ./land

const seconds_to_cut: F32 = 1.7
const patch_capacity = 80

pub fn set_out(edit ant: Ant, edit habitat: Habitat) {
  if choose_bush(ant, edit habitat) is some(id) {
    ant.task = :seeking(id)
  } else {
    ant.rest(edit habitat)
  }
}

// Each bush's chance of being chosen is in proportion to its appeal.
fn choose_bush(ant: Ant, edit habitat: Habitat) -> BushId? {
  var chosen: BushId? = none, total: F32 = 0
  for id, bush in habitat.bushes {
    if ant.shuns(bush.species, habitat.suspicions) { continue }
    appeal = (0.08 + bush.scent) / (60 + bush.route.effort_from(land.nest))
    total += appeal
    if habitat.dice.chance(appeal / total) { chosen = id }
  }

  chosen
}

pub fn seek(edit ant: Ant, id: BushId, edit habitat: Habitat) {
  bush = habitat.bushes.get(id) else return go_home(edit ant)
  if ant.shuns(bush.species, habitat.suspicions) { return go_home(edit ant) }
  ant.follow(bush.route, habitat.stones, 1.25, edit habitat.dice)
  habitat.trails.tread(ant.at)
  if (ant.at - bush.at).length() < bush_radius - 2 {
    (ant.task, ant.goal) = (:browsing(id), ant.at)
    ant.wait(4, habitat.now)
  } else if ant.has_turn(8, habitat.now) {
    salvage(edit ant, edit habitat)
  }
}

fn go_home(edit ant: Ant) { ant.task = :returning }

// A fragment that's lying on the trail saves her the rest of the walk.
fn salvage(edit ant: Ant, edit habitat: Habitat) {
  if land.is_home(ant.at) { return }
  index = habitat.harvest.pile(:ground).items.find_where(
    item => (item.spot.at - ant.jaws()).length_squared() < 0.6
      and not ant.shuns(item.fragment.species, habitat.suspicions)
  ) else return

  ant.pick_up(:ground, index, edit habitat)
  go_home(edit ant)
}

// She looks for a leaf that nobody else is cutting, and gives up if there's none.
pub fn browse(edit ant: Ant, id: BushId, edit habitat: Habitat) {
  edit bush = habitat.bushes.get(id) else return go_home(edit ant)
  if ant.shuns(bush.species, habitat.suspicions) { return go_home(edit ant) }
  ant.amble(bush.at, bush_radius - 2, edit habitat.dice)
  if choose_sprig(ant, bush) is some((index, place)) {
    bush.sprigs[index].is_taken = true
    (ant.task, ant.goal) = (:climbing(id, index), place)
  } else if habitat.now >= ant.until {
    bush.mark_trail(false)
    go_home(edit ant)
  }
}

// She prefers a leaf that's near, and one that's already been started.
fn choose_sprig(ant: Ant, bush: Bush) -> (Int, Vec2)? {
  var chosen: (Int, Vec2)? = none, best = F32.infinity()
  for index, sprig in bush.sprigs {
    place = sprig.place_to_cut() else continue
    bother = (sprig.stalk - ant.at).length() - F32(min(sprig.leaf.cuts, 1)) * 6
    if bother < best { (chosen, best) = ((index, place), bother) }
  }

  chosen
}

pub fn climb(edit ant: Ant, id: BushId, index: Int, habitat: Habitat) {
  if not habitat.bushes.has(id) { return go_home(edit ant) }
  if ant.approach(0.9) { ant.task = :cutting(id, index) }
}

pub fn cut(edit ant: Ant, id: BushId, index: Int, edit habitat: Habitat) {
  claim habitat.leaf_area() == (old habitat).leaf_area()

  // What she carries off is the next piece of the very leaf that she's on, with its bush's sap,
  // and leads back to that bush.
  claim if old habitat.harvest.load(ant.id) is none
      and habitat.harvest.load(ant.id) is some(fragment) {
    old habitat.bushes.get(id) is some(before)
      and habitat.bushes.get(id) is some(after)
      and before.sprigs.get(index)?.leaf is some(leaf)
      and after.sprigs.get(index)?.leaf is some(rest)
      and fragment.area == leaf.area() - rest.area()
      and fragment.piece == leaf.cuts
      and fragment.species == leaf.species
      and identical(fragment.sap, before.sap)
      and identical(fragment.origin, origin.new(id))
  }

  edit bush = habitat.bushes.get(id) else return go_home(edit ant)
  edit sprig = bush.sprigs[index]

  // She faces the stalk, and swings round as the cut goes on.
  sprig.cut_so_far += tick_seconds / seconds_to_cut
  ant.turn_toward(-direction(sprig.angle + (sprig.cut_so_far - 0.5) * 2.4), 0.4)
  if sprig.cut_so_far < 1 { return }

  habitat.harvest.cut(ant.id, edit sprig.leaf, id, bush.sap, habitat.now)
  (sprig.is_taken, sprig.cut_so_far) = (false, 0)
  ant.load_angle = sprig.angle - ant.angle()
  bush.mark_trail(true)
  go_home(edit ant)
}

pub fn walk_home(edit ant: Ant, edit habitat: Habitat) {
  proved require ant.task is :returning

  drop_if_suspect(ant, edit habitat)
  is_laden = habitat.harvest.load(ant.id) is not none
  ant.follow(
    habitat.way_home,
    habitat.stones,
    if is_laden { 0.62 } else { 1.25 },
    edit habitat.dice,
  )
  habitat.trails.tread(ant.at)
  if (ant.at - land.nest).length() > land.chamber_radius - 1 { return }

  load = habitat.harvest.load(ant.id) else return ant.rest(edit habitat)
  if choose_patch(ant, load.species, edit habitat) is some(patch) {
    ant.task = :planting(patch)
    ant.goal = habitat.dice.in_circle(land.patch_center(patch), land.patch_radius - 1.2)
  } else {
    ant.set_down(:ground, edit habitat)
    ant.rest(edit habitat)
  }
}

// A forager who hears ill of what she's carrying lets go of it then and there.
fn drop_if_suspect(ant: Ant, edit habitat: Habitat) {
  proved require ant.task is :returning | :planting(_)

  load = habitat.harvest.load(ant.id) else return
  if ant.shuns(load.species, habitat.suspicions) { ant.set_down(:ground, edit habitat) }
}

// She likes a patch that's near her gate, has room, and holds few leaves unlike hers. So colors
// mostly keep apart, but those that share a gate end up sharing some patches, and the blame.
fn choose_patch(ant: Ant, species: Species, edit habitat: Habitat) -> PatchId? {
  var chosen: PatchId? = none, best = F32.infinity()
  for patch in 0..patch_count {
    bed = habitat.harvest.pile(:patch(patch)).items
    if bed.size >= patch_capacity or habitat.fungi[patch].is_failing() { continue }
    distance = (land.patch_center(patch) - ant.at).length()
    strangers = bed.count(item => item.fragment.species != species)
    bother = distance + F32(bed.size) * 0.13 + F32(strangers) * 0.3 + habitat.dice.between(0, 7)
    if bother < best { (chosen, best) = (patch, bother) }
  }

  chosen
}

pub fn plant(edit ant: Ant, patch: PatchId, edit habitat: Habitat) {
  proved require ant.task == :planting(patch)

  drop_if_suspect(ant, edit habitat)
  if habitat.harvest.load(ant.id) is none { return ant.rest(edit habitat) }

  // The patch may have begun to fail since she chose it, and then she chooses again.
  if habitat.fungi[patch].is_failing() { return go_home(edit ant) }
  if not ant.approach(0.9) { return }
  ant.set_down(:patch(patch), edit habitat)

  // The further behind the gardeners are, the likelier she is to take some refuse out herself.
  if habitat.dice.chance(0.05 + F32(gardening.spent_count(patch, habitat)) * 0.03) {
    gardening.visit(edit ant, patch, edit habitat)
  } else {
    ant.rest(edit habitat)
  }
}

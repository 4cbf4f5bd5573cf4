// The ledger of every fragment that has been cut. Other modules can't make a fragment or take a
// piece off a leaf, so whatever the ants do, they can only move fragments from place to place.
// Areas are in square millimeters.
import shading { Vec2 }
import ./origin { BushId, Origin }
import ./outline { Piece, piece_count }
import ./sap { Sap }
import ./species { Species }

pub const ant_count = 720
pub const patch_count = 18

pub type AntId = Int where 0 <= it < ant_count
pub type PatchId = Int where 0 <= it < patch_count

// The viewer counts the patches from 1.
pub fn patch_number(patch: PatchId) -> Int { patch + 1 }

pub type Cuts = Int where 0 <= it <= piece_count
pub type Leaf { pub readonly species: Species, pub readonly cuts: Cuts = 0 }

pub fn Leaf.new(species: Species) -> Leaf { Leaf { species } }

pub fn Leaf.is_stripped(self) -> Bool { @cuts == piece_count }

// The area of the pieces that are still on the leaf.
pub fn Leaf.area(self) -> Int {
  outline.piece_areas(@species)[@cuts..].sum(area => Int(area))
}

pub type Fragment {
  pub readonly species: Species,
  pub readonly piece: Piece,
  pub readonly area: u8,
  pub readonly sap: Sap,
  pub readonly origin: Origin,
  pub readonly cut_on: Int,
}

// Where a fragment was set down, and on which tick.
pub data Spot { at: Vec2, angle: F32, since: Int }
pub data Lying { fragment: Fragment, spot: Spot }

// The fragments in one place, oldest first. Those that have rotted there still count toward it.
pub type Pile { pub readonly items: List<Lying> = [], rotted: Int = 0 }

pub spec fn area_in(pile: Pile) -> Int {
  pile.rotted + pile.items.sum(item => Int(item.fragment.area))
}

pub fn Pile.area(self) -> Int {
  claim result == area_in(self)

  @rotted + @items.sum(item => Int(item.fragment.area))
}

// Everywhere that a fragment can be, apart from an ant's jaws.
pub type Place = ground | heap | patch(PatchId)

pub type Harvest { pub readonly area_cut: Int = 0, loads: List<Fragment?>, piles: List<Pile> }
  where loads.size == ant_count and piles.size == patch_count + 2
  // All that was ever cut is carried, dropped, in the garden or discarded.
  claim @area_cut == @loads.sum(load_area) + @piles.sum(area_in)

pub fn Harvest.new() -> Harvest {
  Harvest { loads: List.filled(ant_count, none), piles: List.filled(patch_count + 2, Pile {}) }
}

fn load_area(load: Fragment?) -> Int {
  if load is some(fragment) { Int(fragment.area) } else { 0 }
}

table index_of(place: Place) -> Int {
  :ground    => 0
  :heap      => 1
  :patch(id) => id + 2
}

pub fn Harvest.load(self, ant: AntId) -> Fragment? { @loads[ant] }

pub fn Harvest.pile(self, place: Place) -> read Pile { @piles[index_of(place)] }

// ## Moving fragments

// A move involves one ant and at most one place, and leaves all the others as they were.
spec fn others_are_same(before: Harvest, after: Harvest, ant: AntId?, place: Place?) -> Bool {
  (every other: AntId {
    other == ant or identical(after.loads[other], before.loads[other])
  })
    and every other: Place {
      other == place or identical(after.piles[index_of(other)], before.piles[index_of(other)])
    }
}

// Takes the next piece off a leaf, and puts it in the ant's jaws.
pub fn Harvest.cut(edit self, ant: AntId, edit leaf: Leaf, bush: BushId, sap: Sap, now: Int) {
  require @load(ant) is none and not leaf.is_stripped()
  claim @load(ant) is some(fragment)
    and fragment.area == old leaf.area() - leaf.area()
    and fragment.species == leaf.species
    and fragment.piece == old leaf.cuts
    and identical(fragment.sap, sap)
    and identical(fragment.origin, origin.new(bush))
  claim leaf.cuts == old leaf.cuts + 1 and leaf.species == old leaf.species
  claim @area_cut == old @area_cut + old leaf.area() - leaf.area()
  claim others_are_same(old self, self, ant, none)

  piece = Piece(leaf.cuts)
  area = outline.piece_areas(leaf.species)[piece]
  @loads[ant] = Fragment {
    species: leaf.species,
    piece,
    area,
    sap,
    origin: origin.new(bush),
    cut_on: now,
  }

  @area_cut += area
  leaf.cuts += 1
}

pub fn Harvest.set_down(edit self, ant: AntId, place: Place, spot: Spot) {
  require @load(ant) is not none
  claim @load(ant) is none and @area_cut == old @area_cut
  claim old @load(ant) is some(fragment)
    and identical(@pile(place).items, old @pile(place).items + [Lying { fragment, spot }])
  claim others_are_same(old self, self, ant, place)

  fragment = @loads[ant].take() else never
  @piles[index_of(place)].items.push(Lying { fragment, spot })
}

pub fn Harvest.pick_up(edit self, ant: AntId, place: Place, index: Int) {
  require @load(ant) is none and 0 <= index < @pile(place).items.size
  claim identical(@load(ant), some(old @pile(place).items[index].fragment))
  claim identical(@pile(place).items, old @pile(place).items.without(index))
  claim @area_cut == old @area_cut and others_are_same(old self, self, ant, place)

  @loads[ant] = @piles[index_of(place)].items.remove(index).fragment
}

// Forgets the shape of a place's oldest fragment, so that a pile doesn't grow forever.
pub fn Harvest.rot_oldest(edit self, place: Place) {
  require not @pile(place).items.is_empty()
  claim identical(@pile(place).items, old @pile(place).items.without(0))
  claim area_in(@pile(place)) == area_in(old @pile(place)) and @area_cut == old @area_cut
  claim others_are_same(old self, self, none, place)

  edit pile = @piles[index_of(place)]
  pile.rotted += pile.items.remove(0).fragment.area
}

// ## The accounts

pub data Accounts { cut: Int, carried: Int, dropped: Int, in_garden: Int, discarded: Int }

pub fn Harvest.accounts(self) -> Accounts {
  claim result.cut == @area_cut and result.carried == @loads.sum(load_area)
  claim result.dropped == area_in(@pile(:ground)) and result.discarded == area_in(@pile(:heap))
  claim result.cut == result.carried + result.dropped + result.in_garden + result.discarded

  patches = @piles[2..]
  var in_garden = 0
  for index, pile in patches {
    invariant in_garden == patches[..index].sum(area_in)

    in_garden += pile.area()
  }

  Accounts {
    cut: @area_cut,
    carried: @loads.sum(load_area),
    dropped: @pile(:ground).area(),
    in_garden,
    discarded: @pile(:heap).area(),
  }
}

// Every bush that a garden has had, so that one keeps its name after it's pulled up.
import ./origin { BushId }
import ./species { Species }

// The bushes' colors, in order of planting.
pub type Register { pub readonly colors: List<Species> = [] }

pub fn Register.new() -> Register { Register {} }

pub fn Register.add(edit self, species: Species) -> BushId {
  claim result == BushId(old @colors.size) and @colors == old @colors + [species]

  @colors.push(species)
  BushId(@colors.size - 1)
}

// `number` counts the bushes of one color, from 1.
pub data Name { species: Species, number: Int }

pub fn Register.name_of(self, bush: BushId) -> Name {
  species = @colors[Int(bush)]
  Name { species, number: @colors[..Int(bush)].count(color => color == species) + 1 }
}

// No two bushes have the same name, even if one of them has been pulled up.
pub proof fn names_differ(register: Register, one: BushId, other: BushId) {
  require 0 <= Int(one) < Int(other) < register.colors.size
  claim register.name_of(one) != register.name_of(other)
}

// Such as "Lime 2".
pub fn Name.text(self) -> Text { "{@species.label} {@number}" }

test "each color's bushes are numbered in order of planting" {
  var register = Register()
  bushes = [Species.rose, :lime, :lime, :rose].map(species => register.add(species))
  expect bushes.map(bush => register.name_of(bush).text())
    == ["Rose 1", "Lime 1", "Lime 2", "Rose 2"]
}

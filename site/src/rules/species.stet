// The kinds of bush. An ant can tell one color from another, and knows nothing else about a leaf.
import shading { Rgb, srgb }

pub table Species | label: Str | hex: u32 {
  lime            | "Lime"     | 0x8fd13f
  amber           | "Amber"    | 0xffb627
  rose            | "Rose"     | 0xf4496d
  violet          | "Violet"   | 0xa874f5
  azure           | "Azure"    | 0x36c3e0
}

pub const species_count = 5

const colors: List<Rgb> = Species.all.map(species => srgb(species.hex))

pub fn Species.color(self) -> Rgb { colors[Int(self)] }

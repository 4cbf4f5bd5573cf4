// Leaves. One on its bush and a fragment of one are drawn from the same outline, by the same
// shader.
import gpu
import graphics { RenderPass }
import shading { Quad, Rgb, Rgba, Vec2, black, direction, rgb, sin, smoothstep, vec2 }
import ../rules/outline { Outline, leaf_length, outline_of }
import ../rules/sap { Sap }
import ../world/bush { Bush, Sprig }
import ../rules/origin { BushId }
import ./sky { Sky }

// A blade is one piece of a leaf if it's cut off, and otherwise that piece and all the later ones.
// `middle` is the point of the leaf that's drawn at `at`, and `reach` is how far the blade extends
// from it, along the leaf and across it.
pub data Blade {
  outline: Outline,
  piece: u32,
  is_cut_off: Bool = false,
  cut_so_far: F32 = 0,
  middle: Vec2,
  reach: Vec2,
  at: Vec2,
  heading: Vec2,
  scale: F32 = 1,
  height: F32,
  color: Rgb,
  opacity: F32 = 1,
  is_spotted: Bool,
}

pub fn on_bushes(bushes: Map<BushId, Bush>, sky: Sky) -> List<Blade> {
  var blades = List<Blade>()
  for _, bush in bushes {
    for k, sprig in bush.sprigs {
      if sprig.growth > 0 {
        blades.push(on_sprig(sprig, bush.sap, F32(k) / F32(bush.sprigs.size), sky))
      }
    }
  }

  blades
}

// Higher leaves, with a `level` near 1, catch more light.
fn on_sprig(sprig: Sprig, leaf_sap: Sap, level: F32, sky: Sky) -> Blade {
  breeze = sin(sky.seconds * 1.3 + sprig.stalk.x * 0.3 + sprig.angle) * 0.014
  heading = direction(sprig.angle + breeze)
  scale = smoothstep(-0.1, 1, sprig.growth)
  middle = vec2(leaf_length / 2, 0)
  Blade {
    outline: outline_of(sprig.leaf.species),
    piece: u32(sprig.leaf.cuts),
    cut_so_far: sprig.cut_so_far,
    middle,
    reach: vec2(leaf_length / 2, 2.6),
    at: sprig.stalk + heading * (middle.x * scale),
    heading,
    scale,
    height: 0.9,
    is_spotted: sky.shows_harm and sap.is_harmful(leaf_sap),
    color: sprig.leaf.species.color() * (0.42 + level * 0.55),
  }
}

// Each blade is drawn with its own shadow, so that it shades the ones below it.
pub fn draw(edit pass: RenderPass, blades: [Blade], sky: Sky) {
  pass.draw_quads(
    gpu.Buffer.of(blades),
    :premultiplied,
    blade => blade.quad(),
    (pixel, blade) => blade.color_at(pixel.position_2d(), sky),
  )
}

fn Blade.quad(self) -> Quad {
  reach = (@reach + @height * 1.2 + 0.2) * @scale
  Quad { center: @at, across: @heading * reach.x, down: @heading.perpendicular() * reach.y }
}

fn Blade.to_leaf(self, at: Vec2) -> Vec2 {
  (at - @at).rotate(vec2(@heading.x, -@heading.y)) / @scale + @middle
}

fn Blade.depth(self, on_leaf: Vec2) -> F32 {
  (rest, bite) = (@outline.depth_in_rest(on_leaf, @piece), @outline.bite(@piece).depth(on_leaf))
  if @is_cut_off { return min(rest, bite) }

  // A cut that's under way is a slit, which runs in from the edge.
  is_slit = @cut_so_far > 0 and on_leaf.y.abs() > @outline.width * (1 - @cut_so_far * 1.1)
  if is_slit { min(rest, bite.abs() - 0.06) } else { rest }
}

fn Blade.color_at(self, at: Vec2, sky: Sky) -> Rgba {
  on_leaf = @to_leaf(at)
  depth = @depth(on_leaf)
  cover = sky.cover(depth * @scale)
  shaded = @depth(@to_leaf(at - sky.shadow * (@height * @scale)))
  shadow = smoothstep(-0.45 * @height, 0.35 * @height, shaded) * 0.55
  black.with_alpha(shadow).mix(@surface(on_leaf, depth, sky).opaque(), cover) * @opacity
}

fn Blade.surface(self, on_leaf: Vec2, depth: F32, sky: Sky) -> Rgb {
  across = on_leaf.y.abs()
  ribs = (on_leaf.x - across * 0.9 + across * across * 0.08) * 5.2
  midrib = smoothstep(0.13 - on_leaf.x * 0.009, 0.01, across)
  veins = max(midrib, smoothstep(0.9, 1, sin(ribs)) * 0.45)

  // The leaf is folded along its midrib, so one half faces the light.
  facing = -@heading.cross(sky.shadow) * shading.clamp(on_leaf.y * 5, -1, 1)
  light = 0.72 + on_leaf.x * 0.035 + facing * 0.2 + shading.cos(ribs) * 0.05
  pale = @color.mix(rgb(1, 1, 0.7) * (@color.r + @color.g + @color.b) * 0.55, 0.4)
  color = (@color * light).mix(pale, max(veins * 0.8, smoothstep(0.16, 0.02, depth) * 0.7))
  if @is_spotted { spotted(color, on_leaf) } else { color }
}

// Black spots with sallow rims.
fn spotted(color: Rgb, on_leaf: Vec2) -> Rgb {
  blot = shading.noise(on_leaf.rotate(vec2(1.7, 1)) + 5)
  color
    .mix(rgb(0.75, 0.7, 0.3), smoothstep(0.62, 0.72, blot) * 0.45)
    .mix(rgb(0.012, 0.008, 0.014), smoothstep(0.71, 0.76, blot))
}

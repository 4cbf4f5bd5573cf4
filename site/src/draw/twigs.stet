// The wood of the bushes, which shows wherever the leaves have been cut away.
import gpu
import graphics { RenderPass }
import shading { Quad, Rgb, Rgba, Vec2, black, rgb, smoothstep }
import ../world/bush { Bush, bush_radius }
import ../rules/origin { BushId }
import ./shapes { distance_to_line }
import ./sky { Sky }

data Twig { from: Vec2, to: Vec2, color: Rgb }

const bark = rgb(0.2, 0.12, 0.05)

pub fn draw(edit pass: RenderPass, bushes: Map<BushId, Bush>, sky: Sky) {
  var twigs = List<Twig>(), centers = List<Vec2>()
  for _, bush in bushes {
    centers.push(bush.at)
    color = bark.mix(bush.species.color() * 0.4, 0.45)
    for sprig in bush.sprigs { twigs.push(Twig { from: bush.at, to: sprig.stalk, color }) }
  }

  pass.draw_quads(
    gpu.Buffer.of(centers),
    :alpha,
    center => Quad.square(center + sky.shadow * 2, bush_radius + 3),
    (pixel, _) => black.with_alpha(smoothstep(0.5, 0.1, (pixel.uv - 0.5).length()) * 0.6),
  )
  pass.draw_quads(
    gpu.Buffer.of(twigs),
    :alpha,
    twig => Quad.stroke(twig.from, twig.to, 0.6),
    (pixel, twig) => twig.color_at(pixel.position_2d(), sky),
  )
}

fn Twig.color_at(self, at: Vec2, sky: Sky) -> Rgba {
  depth = 0.36 - (at - @from).length() * 0.035 - distance_to_line(at, @from, @to)
  (@color * (0.5 + max(depth, 0) * 3)).with_alpha(sky.cover(depth))
}

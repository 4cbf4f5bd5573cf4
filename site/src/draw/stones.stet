// The stones that the viewer has put in the ants' way.
import gpu
import graphics { RenderPass }
import shading { Quad, Rgba, Vec2, black, noise, rgb, saturate, smoothstep, sqrt }
import ../world/trails { stone_radius }
import ./shapes { lumps }
import ./sky { Sky }

pub fn draw(edit pass: RenderPass, stones: [Vec2], sky: Sky) {
  pass.draw_quads(
    gpu.Buffer.of(stones),
    :premultiplied,
    center => Quad.square(center, stone_radius + 3),
    (pixel, center) => color_at(pixel.position_2d(), center, sky),
  )
}

fn depth(at: Vec2, center: Vec2) -> F32 {
  offset = at - center
  stone_radius - 1.2 + noise(center + offset.normalize_or_zero() * 1.1) * 1.6 - offset.length()
}

fn color_at(at: Vec2, center: Vec2, sky: Sky) -> Rgba {
  inside = depth(at, center)
  shadow = smoothstep(-1.2, 0.6, depth(at - sky.shadow * 1.3, center)) * 0.7
  facing = -(at - center).dot(sky.shadow) / stone_radius
  chips = (lumps(at * 0.6) - lumps((at - sky.shadow * 0.4) * 0.6)) * 1.2
  lichen = smoothstep(0.58, 0.66, lumps(at * 0.5 + 40))
  granite = rgb(0.2, 0.21, 0.225).mix(rgb(0.24, 0.3, 0.14), lichen) * (0.8 + noise(at * 5) * 0.4)
  light = max(0.4 + sqrt(saturate(inside / 3)) * 0.6 + facing * 0.6 + chips, 0.1)
  black.with_alpha(shadow).mix((granite * light).opaque(), sky.cover(inside))
}

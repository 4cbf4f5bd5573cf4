// The part of the land that's in view. Zoomed all the way out, the whole of it just fits.
import shading { Camera2d, Vec2, vec2 }
import extra/gestures { Motion }
import extra/zoomable/zoom { Extent, Zoom }
import ../world/land

pub const most_zoom = 8.0

// `width` and `height` are the canvas's, in the page's pixels.
pub type Lens { pub readonly zoom: Zoom = Zoom.new(), width: F64 = 1.0, height: F64 = 1.0 }

pub fn Lens.new() -> Lens { Lens {} }

pub fn Lens.resize(edit self, width: F64, height: F64) { (@width, @height) = (width, height) }

fn Lens.extents(self) -> (Extent, Extent) {
  size = land.size.to_f64()
  fit = min(@width / size.x, @height / size.y)
  (Extent.new(@width, size.x * fit), Extent.new(@height, size.y * fit))
}

// The place on the land that's under a pixel of the canvas.
pub fn Lens.land_at(self, x: F64, y: F64) -> Vec2 {
  (across, down) = @extents()
  vec2(
    F32(zoom.point_at(x, @zoom.x, @zoom.scale, across)),
    F32(zoom.point_at(y, @zoom.y, @zoom.scale, down)),
  ) * land.size
}

pub fn Lens.middle(self) -> Vec2 { @land_at(@width / 2.0, @height / 2.0) }

pub fn Lens.camera(self) -> Camera2d {
  top_left = @land_at(0.0, 0.0)
  Camera2d { top_left, size: @land_at(@width, @height) - top_left }
}

pub fn Lens.follow(edit self, motion: Motion) {
  (across, down) = @extents()
  @zoom.follow(motion, across, down, most_zoom)
}

// The keys aim with the middle of the view. So they keep it still as they zoom, and can take it
// right up to the land's edge, where a drag stops short.
pub fn Lens.steer(edit self, motion: Motion) {
  (across, down) = @extents()
  scale = min(@zoom.scale * motion.scale, most_zoom)
  x = @zoom.x - motion.dx / (across.picture * @zoom.scale)
  y = @zoom.y - motion.dy / (down.picture * @zoom.scale)
  @zoom = if scale > 1.0 { Zoom.new(scale: scale, x: x, y: y) } else { Zoom.new() }
}

// The motion that zooms by this much, and keeps the middle of the view still.
pub fn Lens.about_middle(self, scale: F64) -> Motion {
  Motion { x: @width / 2.0, y: @height / 2.0, scale }
}

// Moves part of the way toward having a place in the middle, at a given scale.
pub fn Lens.drift_toward(edit self, at: Vec2, scale: F64, share: F64) {
  goal = (at / land.size).to_f64()
  @zoom = Zoom.new(
    scale: @zoom.scale + (scale - @zoom.scale) * share,
    x: @zoom.x + (goal.x - @zoom.x) * share,
    y: @zoom.y + (goal.y - @zoom.y) * share,
  )
}

// The part of the land that the page shows, and the ant that it's following.
import browser
import shading { Vec2 }
import extra/gestures { Motion }
import ../rules/harvest { AntId }
import ./lens { Lens }

const following_zoom = 3.5

pub var lens = Lens()
pub var followed: AntId? = none

var wanted_zoom = following_zoom

pub fn fit(canvas: HTMLCanvasElement) {
  @lens.resize(F64(canvas.client_width), F64(canvas.client_height))
}

pub fn show_all() {
  @followed = none
  @lens.follow(@lens.about_middle(0.0))
}

pub fn move_by_pointer(motion: Motion) {
  @lens.follow(motion)
  keep_or_let_go(motion)
}

pub fn move_by_keys(motion: Motion) {
  @lens.steer(motion)
  keep_or_let_go(motion)
}

// ## Following an ant

pub fn follow(ant: AntId) {
  (@followed, @wanted_zoom) = (ant, max(@lens.zoom.scale, following_zoom))
}

pub fn keep_up_with(at: Vec2, seconds: F64) {
  @lens.drift_toward(at, @wanted_zoom, 1.0 - (seconds * -4.0).exp())
}

// Zooming keeps the ant in view, but panning lets her go.
fn keep_or_let_go(motion: Motion) {
  @wanted_zoom = @lens.zoom.scale
  if motion.scale == 1.0 or @wanted_zoom == 1.0 { @followed = none }
}

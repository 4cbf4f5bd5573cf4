// Where the viewer is aiming. The mouse aims at the pixel under it, and the keys at the middle of
// the view. The aim belongs to whichever was used last. A finger has none.
import shading { Vec2 }
import ./viewpoint

type Aim = nowhere | mouse(x: F64, y: F64) | middle

var current = Aim.nowhere

pub live is_by_keys = @current is :middle

// The place on the land that the hint and the ring are about, and that Enter taps.
pub fn place() -> Vec2? {
  match @current {
    :nowhere => none
    :mouse(x, y) => viewpoint.lens.land_at(x, y)
    :middle => viewpoint.lens.middle()
  }
}

pub fn give_to_pointer(event: PointerEvent) {
  @current = if event.touch { :nowhere } else { :mouse(event.x, event.y) }
}

pub fn give_to_keys() { @current = :middle }

pub fn take_from_pointer() {
  if @current is :mouse(_, _) { @current = :nowhere }
}

pub fn take_from_keys() {
  if @current is :middle { @current = :nowhere }
}

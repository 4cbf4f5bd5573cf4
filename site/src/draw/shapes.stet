// Formulas that several shaders share.
import shading { Vec2, noise, saturate, vec2 }

// Noise at three scales. Each is turned as well as scaled, which hides the noise's grid.
pub fn lumps(at: Vec2) -> F32 {
  noise(at) * 0.55
    + noise(at.rotate(vec2(1.9, 1.3))) * 0.3
    + noise(at.rotate(vec2(2.7, -4.6))) * 0.15
}

pub fn distance_to_line(point: Vec2, from: Vec2, to: Vec2) -> F32 {
  along = saturate((point - from).dot(to - from) / (to - from).length_squared())
  (point - from.mix(to, along)).length()
}

// The world's luck. The same seed always gives the same history.
import math { tau }
import shading { Vec2, direction, random, sqrt }

pub type Dice { throws: u32 }

pub fn Dice.new(seed: u32) -> Dice { Dice { throws: seed *% 0x9e3779b9 } }

// A number that's at least 0 and less than 1.
pub fn Dice.fraction(edit self) -> F32 {
  @throws = @throws +% 1
  random(@throws)
}

pub fn Dice.between(edit self, low: F32, high: F32) -> F32 { low + (high - low) * @fraction() }

pub fn Dice.chance(edit self, probability: F32) -> Bool { @fraction() < probability }

pub fn Dice.below(edit self, count: Int) -> Int {
  require count > 0

  (@fraction() * F32(count)).to_int_clamped(0, count - 1)
}

pub fn Dice.angle(edit self) -> F32 { @fraction() * tau }

pub fn Dice.in_circle(edit self, center: Vec2, radius: F32) -> Vec2 {
  outward = direction(@angle())
  center + outward * (radius * sqrt(@fraction()))
}

// The four round poles. They stand on the diagonals, so that specks can be poured between them.
// Lengths everywhere are in the trap's radius, which reaches from its center to a pole's face.
import shading { Vec2, vec2 }

pub const radius: F32 = 0.58

// How far a pole's center is from each of the axes.
pub const offset: F32 = (1 + radius) * 0.70710678

// The inside of the round chamber, whose wall the poles stick out from.
pub const chamber_radius: F32 = 1.28

// The nearest point at which a whole speck is inside the chamber.
pub fn within_wall(at: Vec2) -> Vec2 { at / max(at.length() / (chamber_radius - 0.025), 1) }

pub fn nearest_center(at: Vec2) -> Vec2 {
  vec2(if at.x < 0 { -offset } else { offset }, if at.y < 0 { -offset } else { offset })
}

pub fn touches(at: Vec2) -> Bool { (at - nearest_center(at)).length() <= radius }

// The point on a pole's face that's nearest to `at`, moved `depth` into the pole.
pub fn face_near(at: Vec2, depth: F32) -> Vec2 {
  center = nearest_center(at)
  within_wall(center + (at - center).normalize_or_zero() * (radius - depth))
}

expect touches(vec2(0.72, -0.72)) and not touches(vec2(0.7, -0.7)) and not touches(vec2(0, 1.2))

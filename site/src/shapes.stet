// Distances to simple shapes, for shaders. A distance is negative inside the shape.
import shading { Vec2, mix, saturate, smoothstep }

// A stroke with round ends, whose radius changes evenly from one to the other.
pub fn to_limb(at: Vec2, from: Vec2, to: Vec2, from_radius: F32, to_radius: F32) -> F32 {
  along = saturate((at - from).dot(to - from) / max((to - from).length_squared(), 1e-9))
  (at - from.mix(to, along)).length() - mix(from_radius, to_radius, along)
}

// How much of a pixel a shape covers, at this distance from the pixel's center.
pub fn coverage(distance: F32, pixel: F32) -> F32 {
  smoothstep(pixel * 0.7, pixel * -0.7, distance)
}

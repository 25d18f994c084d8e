// Distances to simple shapes, which are negative inside them, and noise for the shaders.
import shading { Rgba, Vec2, abs, noise, random, saturate, vec2 }

pub fn disc(at: Vec2, center: Vec2, radius: F32) -> F32 { (at - center).length() - radius }

// This is only near the true distance, which is enough to smooth an edge.
pub fn oval(at: Vec2, center: Vec2, radii: Vec2) -> F32 {
  (((at - center) / radii).length() - 1) * min(radii.x, radii.y)
}

pub fn segment(at: Vec2, from: Vec2, to: Vec2) -> F32 {
  along = saturate((at - from).dot(to - from) / max((to - from).length_squared(), 0.0001))
  (at - from.mix(to, along)).length()
}

// Joins two shapes with a rounded seam.
pub fn blend(a: F32, b: F32, seam: F32) -> F32 {
  overlap = max(seam - abs(a - b), 0) / seam
  min(a, b) - overlap * overlap * seam / 4
}

// Lays a color over a premultiplied one.
pub fn paint(under: Rgba, color: shading.Rgb, cover: F32) -> Rgba {
  under.mix(color.opaque(), cover)
}

pub fn clouds(at: Vec2) -> F32 {
  noise(at) * 0.55 + noise(at * 2.1 + 7) * 0.3 + noise(at * 4.7 + 3) * 0.15
}

// Noise whose square lattice doesn't show.
pub fn grit(at: Vec2) -> F32 {
  noise(at.rotate(vec2(0.8, 0.6))) * 0.6 + noise(at.rotate(vec2(0.6, -1.6))) * 0.4
}

// A random number for each unit square.
pub fn speckle(at: Vec2) -> F32 {
  random(at.x.floor().to_int_clamped(-9999, 9999) * 7919 + at.y.floor().to_int_clamped(-9999, 9999))
}

// A line of straight slopes with sharp corners about 1 apart, from 0 to 1.
pub fn zigzag(x: F32, seed: F32) -> F32 {
  shading.mix(speckle(vec2(x, seed)), speckle(vec2(x + 1, seed)), shading.fract(x))
}

// The boulders: an arch over each den, the scree round it, and the stones along the stream.
import math { pi }
import shading { Quad, Rgba, Vec2, direction, noise, random, rgb, smoothstep, srgb, vec2 }
import ../life/place
import ../rules/slope
import ./air { Air, snow_color }
import ./shapes { grit, oval, paint }

const warm_stone = srgb(0xc9bbae)
const cool_stone = srgb(0x969cb0)
const lichen = srgb(0xd9a441)
const shadow = srgb(0x0c1424)

pub data Rock { at: Vec2, radii: Vec2, tilt: F32, seed: i32 }

// They're in order from far to near.
pub fn all() -> List<Rock> {
  var rocks = List<Rock>()
  for den in 0..slope.den_count {
    add_scree(edit rocks, place.door_of(den), den * 1000)
    add_arch(edit rocks, place.door_of(den), den * 1000 + 500)
  }

  for k in 0..60 {
    y = 30 + F32(k) * 1.3
    at = vec2(place.stream_x(y) + (if k % 2 == 0 { 1.9 } else { -1.9 }), y)
    if random(k + 77) < 0.5 {
      rocks.push(rock(at, 0.45 + random(k) * 0.6, 30_000 + k * 10))
    }
  }

  rocks
}

fn rock(at: Vec2, size: F32, seed: Int, tilt: F32 = 0) -> Rock {
  radii = vec2(1.05 + random(seed + 1) * 0.3, 0.72 + random(seed + 2) * 0.2) * size
  Rock { at, radii, tilt: tilt + (random(seed + 3) - 0.5) * 0.5, seed: i32(seed) }
}

fn add_scree(edit rocks: List<Rock>, door: Vec2, seed: Int) {
  for k in 0..22 {
    own = seed + k * 10
    side: F32 = if k % 2 == 0 { 1 } else { -1 }
    down = F32(k) / 22
    across = if down < 0.6 { 8 + random(own) * 4 } else { 2.5 + random(own) * 8 }
    size = (1.5 - down) * (0.5 + random(own + 4) * 0.8)
    rocks.push(rock(door + vec2(across * side, down * 8.5 - 4.6), size, own))
  }
}

// A slab rests on a wall of boulders at each side.
fn add_arch(edit rocks: List<Rock>, door: Vec2, seed: Int) {
  for k in 0..6 {
    own = seed + k * 10
    angle = (0.62 + F32(k / 2) * 0.42 + random(own) * 0.12) * (if k % 2 == 0 { 1 } else { -1 })
    at = door + direction(angle - pi / 2) * vec2(8.6, 7.6)
    rocks.push(rock(at, 1.75 + random(own + 4) * 0.8, own, tilt: angle.sin() * 0.45))
  }

  lean = random(seed + 90) - 0.5
  radii = vec2(4.2 + random(seed + 91) * 2, 1.6 + random(seed + 92) * 0.6)
  rocks.push(Rock {
    at: door + vec2(lean * 2.5, -7.9),
    radii,
    tilt: lean * 0.35,
    seed: i32(seed + 93),
  })
}

pub fn Rock.quad(self) -> Quad {
  Quad.rectangle(@at, vec2(@radii.x * 2.7, @radii.y * 3 + @radii.x * 0.4) + 0.6, 0)
}

// Returns how far outside the rock a point is, and which way the nearest side faces.
fn Rock.outline(self, at: Vec2) -> (F32, Vec2) {
  local = (at - @at).rotate(direction(-@tilt)) / @radii
  var reach: F32 = -9, facing = Vec2.zero()
  for side in 0..7 {
    chance = random(Int(@seed) * 8 + side)
    normal = direction((F32(side) + chance * 0.55) * (2 * pi / 7))
    distance = local.dot(normal) + chance * 0.16
    if distance > reach { (reach, facing) = (distance, normal) }
  }

  ((reach - 1) * @radii.y, facing)
}

pub fn Rock.color_at(self, at: Vec2, air: Air) -> Rgba {
  (outside, _) = @outline(at)

  // The top face is a smaller copy of the outline, moved toward the sun.
  (off_top, facing) = @outline(at + @radii * vec2(0.12, 0.22))
  side_light = 0.42 + facing.dot(vec2(-0.2, -0.26))
  sunniness = shading.mix(side_light, 0.9, air.cover(off_top + @radii.y * 0.33))
  grain = grit(at * 1.4 + F32(@seed % 97))
  stone = warm_stone.mix(cool_stone, random(@seed)).mix(lichen, smoothstep(0.7, 0.76, grain) * 0.55)
  lit = stone * rgb(0.1, 0.12, 0.2).mix(rgb(1, 1, 1), sunniness * sunniness) * (0.85 + grain * 0.25)

  // Snow settles on the top first, and buries a small rock altogether.
  settled = smoothstep(-1, 7, air.snow_depth(@at))
  (under_cap, _) = @outline(at + vec2(0, 0.3 * settled))
  cap_edge = @at.y - @radii.y * 1.6 + settled * (@radii.y * 1.2 + 0.75) + (grain - 0.5) * 0.7
  cap = air.cover(max(min(outside, under_cap) - 0.1, at.y - cap_edge)) * smoothstep(0, 0.1, settled)
  showing = 1 - settled * shading.step(@radii.y, 0.85)

  light = air.light_at(at)
  shade = smoothstep(0.25, -0.4, oval(at, @at + @radii * vec2(0.15, 0.55), @radii * vec2(1.1, 0.7)))
  bare = paint(shadow.opaque() * (shade * 0.4), lit * light, air.cover(outside))
  paint(bare, snow_color(0.35 + sunniness * 0.8) * light, cap) * showing
}

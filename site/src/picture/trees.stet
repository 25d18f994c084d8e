// The tree line, along the foot of the slope and up its sides.
import shading { Quad, Rgba, Vec2, abs, fract, noise, random, smoothstep, srgb, vec2 }
import ../life/place
import ./air { Air, snow_color }

const needles = srgb(0x2c5a48)
const shaded_needles = srgb(0x0c2429)
const larch = srgb(0xd8a02c)

// `nearness` runs from 0 for the stunted trees at the top, to 1.
pub data Tree { foot: Vec2, height: F32, nearness: F32, seed: F32 }

const foot_count = 270
const flank_count = 300

// They're in order from far to near.
pub fn all() -> List<Tree> {
  var trees = List.filled_by(flank_count, on_flank) + List.filled_by(foot_count, along_foot)
  trees.sort_by(tree => (tree.foot.y * 100).to_int_clamped())
  trees
}

fn along_foot(number: Int) -> Tree {
  nearness = F32(number) / foot_count
  across = fract(F32(number) * 0.618 + random(number) * 0.03)
  x = across * (place.width + 2 * place.margin) - place.margin
  y = 112 + nearness * 16 - noise(vec2(x * 0.09, 0)) * 5 + random(number + 900) * 2
  tree_at(vec2(x, y), nearness, number)
}

// The forest climbs the margins, where no pika goes.
fn on_flank(number: Int) -> Tree {
  out = 2.5 + random(number + 2000) * place.margin
  x = if number % 2 == 0 { -out } else { place.width + out }
  y = 112 - random(number + 3000) * min(22 + out * 2.6, 76)
  tree_at(vec2(x, y), smoothstep(30, 112, y) * 0.35, number + 4000)
}

fn tree_at(foot: Vec2, nearness: F32, seed: Int) -> Tree {
  height = 4 + nearness * 8 + random(seed + 300).powi(2) * 6
  Tree { foot, height, nearness, seed: random(seed + 600) }
}

pub fn Tree.quad(self) -> Quad {
  Quad.rectangle(@foot - vec2(0, @height / 2), vec2(@height * 0.66, @height), 0)
}

pub fn Tree.color_at(self, at: Vec2, air: Air) -> Rgba {
  down = 1 - (@foot.y - at.y) / @height
  across = (at.x - @foot.x) / @height - air.wind(@foot) * 0.012 * (1 - down)

  // Each tier of branches droops outward, and is wider than the one above.
  ragged = noise(vec2(across * 42, @seed * 50))
  tier = fract(down * 6.5 - abs(across) * 3 + ragged * 0.25 + @seed)
  outside = max(abs(across) - down * (0.16 + tier * 0.13), down - 0.97) * @height

  sunniness = smoothstep(0.08, -0.1, across) * 0.6 + tier * 0.4
  crown = needles.mix(larch, smoothstep(0.78, 0.8, @seed) * air.autumn * (1 - air.night))
  green = shaded_needles.mix(crown, sunniness * (1 - @nearness * 0.65))
  snowy = smoothstep(-4, 4, air.snow_y - at.y) * smoothstep(0.5, 0.6, tier)
  color = green.mix(snow_color(sunniness) * (1 - @nearness * 0.8), snowy)
  (color * air.light).with_alpha(air.cover(outside))
}

// The tree line, along the foot of the slope.
import shading { Quad, Rgba, Vec2, abs, fract, noise, random, smoothstep, srgb, vec2 }
import ../life/place
import ./air { Air, snow_color }

const needles = srgb(0x2c5a48)
const shaded_needles = srgb(0x0c2429)
const larch = srgb(0xd8a02c)

// `nearness` runs from 0 for the stunted trees at the top, to 1.
pub data Tree { foot: Vec2, height: F32, nearness: F32, seed: F32 }

pub fn all() -> List<Tree> {
  List.filled_by(200, k => {
    nearness = F32(k) / 200
    x = fract(F32(k) * 0.618 + random(k) * 0.03) * (place.width + 4) - 2

    // The forest climbs higher at both ends.
    climb = (abs(x / place.width - 0.5) * 2).powi(3) * 3 + noise(vec2(x * 0.09, 0)) * 5 - 3.5
    Tree {
      foot: vec2(x, 110.5 + nearness * 16 - climb + random(k + 900) * 2),
      height: 4 + nearness * 8 + random(k + 300).powi(2) * 6,
      nearness,
      seed: random(k + 600),
    }
  })
}

pub fn Tree.quad(self) -> Quad {
  Quad.rectangle(@foot - vec2(0, @height / 2), vec2(@height * 0.66, @height), 0)
}

pub fn Tree.color_at(self, at: Vec2, air: Air) -> Rgba {
  down = 1 - (@foot.y - at.y) / @height
  across = (at.x - @foot.x) / @height - air.wind(@foot) * 0.012 * (1 - down)

  // Each tier of branches droops outward, and is wider than the one above.
  ragged = noise(vec2(across * 42, @seed * 50))
  tier = fract(down * 6.5 - abs(across) * 3 + ragged * 0.25 + @seed)
  outside = max(abs(across) - down * (0.16 + tier * 0.13), down - 0.97) * @height

  sunniness = smoothstep(0.08, -0.1, across) * 0.6 + tier * 0.4
  crown = needles.mix(larch, smoothstep(0.78, 0.8, @seed) * air.autumn * (1 - air.night))
  green = shaded_needles.mix(crown, sunniness * (1 - @nearness * 0.65))
  snowy = smoothstep(-4, 4, air.snow_y - at.y) * smoothstep(0.5, 0.6, tier)
  color = green.mix(snow_color(sunniness) * (1 - @nearness * 0.8), snowy)
  (color * air.light).with_alpha(air.cover(outside))
}

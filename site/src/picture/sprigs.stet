// How a sprig looks, whether it's growing, carried or stored.
import shading {
  Quad, Rgb, Rgba, Vec2, abs, cos, fract, gray, sin, smoothstep, srgb, transparent, vec2,
}
import ../rules/flora { Species }
import ./air { Air }
import ./shapes { disc, oval, paint, segment }

const leaf = srgb(0x5fae4a)
const straw = srgb(0xc9a35c)
const rot = srgb(0x4e3a2a)
const pollen = srgb(0xffc21a)

const petal_colors: [Rgb; _] = [
  srgb(0xff7fc0), srgb(0xffffff), srgb(0xff3b24), srgb(0xffcc14), srgb(0x4a6bff),
]

// A stem from `foot` to `head`, with a flower whose radius is `size`. `age` runs from 0 when it's
// picked to 1 when it spoils. With `shelter` at 1, it's lit by a den and not by the sky.
pub data Stalk {
  species: Species,
  foot: Vec2,
  head: Vec2,
  size: F32,
  age: F32 = 0,
  shelter: F32 = 0,
}

pub fn petal_color(species: Species) -> Rgb { petal_colors[Int(species)] }

pub fn Stalk.quad(self) -> Quad { Quad.stroke(@foot, @head, @size * 1.45) }

pub fn Stalk.color_at(self, at: Vec2, air: Air) -> Rgba {
  up = (@head - @foot).normalize_or_zero()
  offset = at - @head
  local = vec2(offset.dot(up.perpendicular()), offset.dot(up)) / @size

  stem = segment(at, @foot, @head) - @size * 0.11
  leaves = oval(vec2(abs(local.x), local.y - abs(local.x) * 0.9), vec2(0.5, -2.1), vec2(0.5, 0.3))
  greenery = leaf.mix(straw, smoothstep(0, 0.6, @age))
  (outside, petals) = flower(@species, local)

  // A dark rim keeps one flower apart from the next in a crowded pile.
  var color = paint(transparent, greenery, air.cover(min(stem, leaves * @size)))
  color = paint(color, gray(0.01), smoothstep(0.28, -0.1, outside) * 0.4)
  color = paint(color, faded(petals, @age), air.cover(outside * @size))
  light = air.light.mix(gray(1), @shelter)
  color * light.opaque()
}

// Petals dry toward the color of straw, and turn brown just before they spoil.
fn faded(color: Rgb, age: F32) -> Rgb {
  color.mix(straw, age * age.sqrt() * 0.72).mix(rot, smoothstep(0.88, 1, age) * 0.85)
}

// Returns how far a point is outside the flower, and the color there. The flower's radius is about
// 1, and y runs up its stem.
pub fn flower(species: Species, at: Vec2) -> (F32, Rgb) {
  (radius, angle) = (at.length(), at.x.atan2(at.y + 0.0001))
  color = petal_color(species)
  match species {
    :clover => {
      florets = sin(at.x * 9) * sin(at.y * 9) * 0.12
      (radius - 0.85 - cos(angle * 11) * 0.07, color * (0.8 + at.y * 0.3 + florets))
    }
    :daisy => (
      radius - 0.72 - abs(cos(angle * 4.5)) * 0.36,
      color.mix(pollen, smoothstep(0.4, 0.3, radius)),
    )
    :paintbrush => {
      flame = oval(at, vec2(0, 0.1), vec2(0.5, 1.1))
        - fract(at.y * 1.7 - abs(at.x) * 1.5) * 0.36 * smoothstep(1.2, 0.4, at.y)
      (flame, color.mix(pollen, smoothstep(0.3, 1.4, at.y) * 0.35) * (0.9 + at.y * 0.25))
    }
    :avens => (
      radius - 0.62 - abs(cos(angle * 2.5)) * 0.38,
      color.mix(srgb(0xd9730d), smoothstep(0.36, 0.2, radius)),
    )
    :gentian => (
      radius - 1.2 + abs(sin(angle * 2.5)) * 0.58,
      color.mix(gray(0.9), smoothstep(0.3, 0.08, radius)),
    )
  }
}

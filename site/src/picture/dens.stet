// The hollow under each arch. It's drawn cut away, so the haypile shows even under the snow.
import shading { Quad, Rgba, Vec2, exp, noise, rgb, smoothstep, srgb, vec2 }
import ../life/haypile
import ../life/place
import ../life/world { World }
import ../rules/slope
import ./air { Air, snow_color }
import ./shapes { grit, oval, paint }

const gravel = srgb(0x8a8478)
const cave = srgb(0x16121c)
const earth = srgb(0x4a3628)
const hearth = rgb(1, 0.46, 0.13)

// A den that has a pika in it glows under the snow.
pub data Hollow { door: Vec2, warmth: F32 }

pub fn all(world: World, air: Air) -> List<Hollow> {
  List.filled_by(slope.den_count, den => {
    door = place.door_of(den)
    buried = smoothstep(-2, 6, air.snow_y - door.y)
    Hollow {
      door,
      warmth: if world.pika_in(den) is none { 0 } else { buried * (0.35 + air.night * 0.65) },
    }
  })
}

pub fn Hollow.quad(self) -> Quad { Quad.rectangle(@door - vec2(0, 1.5), vec2(32, 23), 0) }

pub fn Hollow.color_at(self, at: Vec2, air: Air) -> Rgba {
  local = at - @door
  grain = grit(at * 2.6)
  apron = smoothstep(0.6, -0.8, oval(local, vec2(0, -0.6), vec2(11.5, 4.8)) + (grain - 0.5) * 2.2)
  ground = (gravel * (0.6 + grain * 0.5) * air.light_at(at)).opaque()
    * (apron * 0.8 * air.cover(air.snow_depth(at)))

  floor = oval(local, vec2(0, 0.2), vec2(8, 1.5))
  vault = max(oval(local, vec2(0, 0), haypile.vault), local.y - 0.2)
  glow = exp(-(local * vec2(0.2, 0.24)).length_squared())
  inside = cave.mix(earth * (0.7 + grain * 0.5), smoothstep(0.3, -0.9, floor))
    + hearth * (@warmth * (glow * 0.17 + 0.008))
  paint(with_drift(ground, at, local, air), inside, air.cover(min(floor, vault)))
}

// Snow heaps up over the arch.
fn with_drift(under: Rgba, at: Vec2, local: Vec2, air: Air) -> Rgba {
  settled = smoothstep(0, 9, air.snow_y - (at.y - local.y))
  height = 13.4 * exp(-(local.x / 10.5).powi(2) * (0.6 + (local.x / 16).powi(2))) * settled
  below_top = local.y - 1.5 + height + noise(at * 0.3) * 0.8 - 0.4
  sunniness = 1.15 - below_top * 0.07 - local.x * 0.035
  edges = smoothstep(1.8, -1.5, local.y) * smoothstep(16, 13, local.x.abs())
  paint(
    under,
    snow_color(sunniness) * air.light_at(at) * 1.12,
    air.cover(-below_top) * edges * settled,
  )
}

// The light that spills from the door onto the snow and the rocks.
pub fn Hollow.glow_at(self, at: Vec2, air: Air) -> Rgba {
  local = at - @door
  spill = smoothstep(1, 0, ((local - vec2(0, 1)) / vec2(14.5, 7.4)).length())
  outside = smoothstep(-1.5, 0.5, max(oval(local, vec2(0, 0), vec2(7.6, 7)), local.y - 1.4))
  flicker = 1 + (air.time * 1.7 + @door.x).sin() * 0.06
  hearth.with_alpha(@warmth * spill * spill * outside * flicker * 0.42)
}

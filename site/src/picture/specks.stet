// Small things in the air: snowflakes, and the seed that the viewer throws.
import shading { Quad, Rgb, Rgba, Vec2, direction, fract, gray, random, sin, smoothstep, vec2 }
import ../life/meadow
import ../life/place
import ../rules/flora { Species }
import ./air { Air }
import ./sprigs

pub data Speck { at: Vec2, radius: F32, color: Rgb, opacity: F32 }

pub const flake_count = 1400

// A flake has no state, since the time alone says where it is. It only falls above the snow line.
pub fn flake(number: Int, air: Air) -> Speck {
  nearness = random(number * 3).powi(3)
  y = fract(random(number * 3 + 1) + air.time * (0.03 + nearness * 0.05)) * place.height
  drift = air.time * (1.2 + nearness * 2) + sin(y * 0.25 + F32(number)) * 1.2
  width = place.width + 2 * place.margin
  at = vec2(fract(random(number * 3 + 2) + drift / width) * width - place.margin, y)
  flurry = 0.65 + sin(air.time * 0.21 + at.x * 0.02) * 0.35
  Speck {
    at,
    radius: 0.14 + nearness * 0.3,
    color: air.light.mix(gray(1), 0.6),
    opacity: smoothstep(6, -6, y - air.snow_y) * smoothstep(22, 34, air.snow_y) * flurry,
  }
}

pub const throw_seconds = 0.7

// A handful of seed, and the time at which it was thrown.
pub data Throw { at: Vec2, species: Species, time: F64 }

pub fn Throw.seeds(self, now: F64) -> List<Speck> {
  flown = F32((now - @time) / throw_seconds)
  List.filled_by(9, k => {
    own = (@at.x * 31 + @at.y * 7).to_int_clamped() + k * 2
    landing = direction(random(own) * 6.3) * meadow.handful_radii * random(own + 1).sqrt()
    Speck {
      at: @at + landing * flown.sqrt() - vec2(0, sin(flown * 3.1) * 2.5),
      radius: 0.3,
      color: sprigs.petal_color(@species),
      opacity: smoothstep(1, 0.7, flown),
    }
  })
}

pub fn Speck.quad(self) -> Quad {
  Quad.square(@at, if @opacity > 0 { @radius } else { 0 })
}

pub fn Speck.color_at(self, at: Vec2) -> Rgba {
  @color.with_alpha(smoothstep(@radius, @radius * 0.45, (at - @at).length()) * @opacity)
}

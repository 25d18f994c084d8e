// The sky, and the mountains that stand against it.
import shading { Rgb, Vec2, abs, exp, fract, noise, rgb, saturate, sin, smoothstep, srgb, vec2 }
import ./air { Air, snow_color }
import ./shapes { clouds, disc, speckle, zigzag }

// Each sky has a color overhead and one at the horizon.
const summer_top = srgb(0x2f6fc4)
const summer_low = srgb(0xbfe0f2)
const dusk_top = srgb(0x4a5aa8)
const dusk_low = srgb(0xffc59a)
const night_top = srgb(0x060a24)
const night_low = srgb(0x1d3566)
const granite = srgb(0x9a93a0)
const shaded_granite = srgb(0x565b80)

pub fn color_at(at: Vec2, air: Air) -> Rgb {
  horizon = summer_low.mix(dusk_low, air.dusk).mix(night_low, air.night)
  overhead = summer_top.mix(dusk_top, air.dusk).mix(night_top, air.night)
  var color = overhead.mix(horizon, smoothstep(-6, 30, at.y))
  if air.night > 0 {
    color += (stars(at, air) + aurora(at, air.time)) * air.night * air.night
  }

  cloud = clouds(at * vec2(0.035, 0.17) - vec2(air.time * 0.02, 0))
  cloud_color = horizon.mix(air.light, smoothstep(0.55, 0.8, cloud))
  color = color.mix(cloud_color, smoothstep(0.56, 0.68, cloud) * (1 - air.night) * 0.9)

  color = behind_range(color, at, air, Range { base: 24, height: 13, seed: 3, haze: 0.7 }, horizon)
  behind_range(color, at, air, Range { base: 29, height: 13, seed: 8, haze: 0.42 }, horizon)
}

fn stars(at: Vec2, air: Air) -> Rgb {
  chance = speckle(at * 0.6)
  center = vec2(fract(chance * 37), fract(chance * 91)) * 0.6 + 0.2
  glint = smoothstep(0.06 + air.pixel * 0.5, 0, ((at * 0.6).map(fract) - center).length())
  moon = air.cover(disc(at, vec2(70, 7), 2.2)) * (1 - air.cover(disc(at, vec2(71, 6.4), 2)))
  rgb(1, 0.97, 0.85)
    * (glint * smoothstep(0.7, 1, chance) * (1 + sin(air.time * 2 + chance * 99) * 0.4) + moon)
}

// A curtain with a sharp hem, whose rays fade upward from green to violet.
fn aurora(at: Vec2, time: F32) -> Rgb {
  above = 13 + sin(at.x * 0.045 + time * 0.13) * 3.5 + sin(at.x * 0.12 - time * 0.2) * 1.6 - at.y
  rays = 0.45 + 0.55 * noise(vec2(at.x * 0.7 + above * 0.1 + time * 0.5, time * 0.25))
  glow = smoothstep(-1.5, 0.6, above) * exp(-max(above, 0) * 0.24) * rays
  patches = smoothstep(0.15, 0.7, noise(vec2(at.x * 0.025 - time * 0.05, 4)))
  rgb(0.04, 0.62, 0.32).mix(rgb(0.4, 0.1, 0.7), saturate(above / 10)) * glow * patches
}

data Range { base: F32, height: F32, seed: F32, haze: F32 }

fn behind_range(color: Rgb, at: Vec2, air: Air, range: Range, horizon: Rgb) -> Rgb {
  below = at.y - range.base + skyline(at.x, range.seed) * range.height
  if below < -1 { return color }

  // A face is lit if the skyline above it rises to the east. Wandering sideways makes the gullies.
  x = at.x + (zigzag(at.y * 0.45 + at.x * 0.05, range.seed) - 0.5) * below * 0.8
  sunniness = smoothstep(-0.004, 0.004, skyline(x + 0.3, range.seed) - skyline(x, range.seed))
  snowy = air.cover(at.y - min(air.snow_y - 3, 40) - (noise(at * vec2(0.6, 0.25)) - 0.5) * 7)
  rock = shaded_granite.mix(granite, sunniness).mix(snow_color(sunniness), snowy) * air.light
  color.mix(rock.mix(horizon, saturate(range.haze + (at.y - 20) * 0.012)), air.cover(-below))
}

fn skyline(x: F32, seed: F32) -> F32 {
  abs(fract(x / 37 + seed * 0.31) * 2 - 1) * 0.45
    + zigzag(x / 11, seed) * 0.5
    + zigzag(x / 3.1, seed + 1) * 0.12
}

// The ground: a rocky summit, the turf below it, the stream, and the snow that comes down over all.
import shading { Rgb, Vec2, abs, fract, noise, saturate, sin, smoothstep, srgb, vec2 }
import ../life/place
import ./air { Air, snow_color }
import ./shapes { clouds, speckle, zigzag }
import ./sky

const deep_turf = srgb(0x24503e)
const bright_turf = srgb(0x69954f)
const deep_autumn = srgb(0x4a3a34)
const bright_autumn = srgb(0x96844a)
const granite = srgb(0xb0a5a2)
const shaded_granite = srgb(0x62627e)
const deep_water = srgb(0x2d84b5)
const foam = srgb(0xe2f6ff)
const thawed_mud = srgb(0x5a5238)
const wet_stone = srgb(0x4c5560)
const ice = srgb(0x8fc4e8)

const summit = vec2(111, 5)

pub fn color_at(at: Vec2, air: Air) -> Rgb {
  below_crest = at.y - crest(at.x)
  if below_crest > 1 { return ground(at, air, below_crest) }
  backdrop = sky.color_at(at, air)
  if below_crest < -1 { return backdrop }
  backdrop.mix(ground(at, air, below_crest), air.cover(-below_crest))
}

fn crest(x: F32) -> F32 {
  peak = summit.y + abs(x - summit.x) * 0.62
  shoulder = 14 + abs(x - 86) * 0.5
  crags = min(peak, shoulder) + (zigzag(x / 3.3, 1) - 0.5) * 2.6
  min(crags, 24.4 + sin(x * 0.06 + 1) * 1.3 + sin(x * 0.17) * 0.5)
}

fn ground(at: Vec2, air: Air, below_crest: F32) -> Rgb {
  sunniness = hummocks(at)
  depth = air.snow_depth(at)
  var color = if depth < 1 { turf(at, air, sunniness) } else { thawed_mud }
  color = color.mix(thawed_mud, smoothstep(-2.5, 0, depth) * 0.55)
  color = color.mix(snow(at, air, sunniness * smoothstep(0, 0.9, depth)), air.cover(-depth))
  if at.y > 22 and abs(at.x - place.stream_x(at.y)) < 4 {
    color = with_stream(color, at, air, depth)
  }

  if at.y < 28 { color = with_crags(color, at, air, below_crest) }
  color * air.light_at(at)
}

// The slope is drawn as overlapping swells, each lit along its top. This gives how lit a point is.
fn hummocks(at: Vec2) -> F32 {
  height = at.y / 12 + noise(at * vec2(0.024, 0.03)) * 1.7 + noise(at * vec2(0.08, 0.06)) * 0.3
  down = fract(height)
  smoothstep(0, 0.035, down) * smoothstep(1.15, 0.1, down) * 0.75
    + noise(at * vec2(0.1, 0.2)) * 0.25
}

fn turf(at: Vec2, air: Air, sunniness: F32) -> Rgb {
  blades = noise(vec2(at.x * 3.2 + air.wind(at) * 0.3, at.y * 0.9))
  patches = clouds(at * vec2(0.07, 0.13))
  tone = saturate(sunniness * 0.6 + patches * 0.4 + (blades - 0.5) * 0.22 - (at.y - 50) * 0.003)
  turned = saturate(air.autumn * 1.75 - patches * 1.5 + (60 - at.y) * 0.004 * air.autumn)
  deep_turf.mix(bright_turf, tone).mix(deep_autumn.mix(bright_autumn, tone), turned)
}

fn snow(at: Vec2, air: Air, sunniness: F32) -> Rgb {
  ripples = noise(vec2(at.x * 0.25, at.y * 1.4 + sin(at.x * 0.3))) * 0.14
  chance = speckle(at * 2)
  glint = smoothstep(0.3, 0, ((at * 2).map(fract) - 0.5).length()) * smoothstep(0.985, 1, chance)
  snow_color(sunniness * 1.1 + ripples) * (1 + glint * (1.2 + sin(air.time * 3 + chance * 900)))
}

fn with_stream(color: Rgb, at: Vec2, air: Air, snow_depth: F32) -> Rgb {
  across = at.x - place.stream_x(at.y)
  half_width = smoothstep(20, 40, at.y) * (0.75 + at.y * 0.005 + noise(at * 0.45) * 0.6)
  outside = abs(across) - half_width
  streaks = noise(vec2(across * 2.6, at.y * 0.45 - air.time * 2.4))
  rapids = smoothstep(0.35, 0.9, noise(vec2(3, at.y * 0.22)))
  water = deep_water.mix(
    foam,
    smoothstep(0.72, 0.95, streaks + rapids * 0.35 + saturate(outside + 0.35) * 0.7),
  )
  frozen = smoothstep(0, 5, snow_depth)
  bank = air.cover(outside - 0.15 - noise(at * 1.3) * 0.6) * smoothstep(22, 28, at.y)
  color
    .mix(wet_stone.mix(snow_color(0), frozen), bank)
    .mix(water.mix(ice.mix(foam, noise(at * 0.8) * 0.5), frozen), air.cover(outside))
}

fn with_crags(color: Rgb, at: Vec2, air: Air, below_crest: F32) -> Rgb {
  foot = 26.5 - abs(at.x - 103) * 0.07 + (zigzag(at.x / 2.7, 5) - 0.5) * 3
  x = at.x + (zigzag(at.y * 0.4 + at.x * 0.11, 2) - 0.5) * min(below_crest * 0.4, 3.5)
  sunniness = smoothstep(0.04, -0.04, crest(x + 0.4) - crest(x))
  gullies = noise(vec2((at.x - 105) / (at.y + 6) * 13, at.y * 0.22)) * 0.8 + noise(at * 1.1) * 0.2
  rock = shaded_granite.mix(granite, sunniness * 0.8 + noise(at * vec2(0.5, 1.1)) * 0.2)
  snowy = air.cover(max(at.y - air.snow_y + (gullies - 0.5) * 12, (gullies - 0.72) * 3))
  color.mix(rock.mix(snow_color(sunniness), snowy), air.cover(at.y - foot))
}

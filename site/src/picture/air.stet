// The season's light and snow. Every shader reads them from here, which makes the parts of the
// picture look like one place.
import shading { Rgb, Vec2, abs, noise, rgb, saturate, sin, smoothstep, srgb, vec2 }
import ../life/place
import ../rules/calendar

// `time` is in seconds, and `pixel` is the size of one in the world's units. `night`, `dusk` and
// `autumn` run from 0 to 1.
pub data Air { time: F32, pixel: F32, snow_y: F32, night: F32, dusk: F32, autumn: F32, light: Rgb }

const noon = rgb(1.04, 1.0, 0.94)
const evening = rgb(1.05, 0.8, 0.66)
const moonlight = rgb(0.115, 0.175, 0.36)

// There are no days and nights, since each would last under a second. Winter is one long night.
pub fn Air.new(day: F32, snow_line: F32, time: F32, pixel: F32) -> Air {
  from_midwinter = day.floor_mod(F32(calendar.days_per_year)) - F32(calendar.midwinter)
  night = smoothstep(72, 38, abs(from_midwinter))
  dusk = smoothstep(125, 70, abs(from_midwinter))
  autumn = smoothstep(-150, -95, from_midwinter) * smoothstep(30, 0, from_midwinter)
  light = noon.mix(evening, dusk * (0.45 + 0.45 * autumn)).mix(moonlight, night)
  Air { time, pixel, snow_y: place.y_of_row(snow_line - 0.5), night, dusk, autumn, light }
}

// How much of a pixel a shape covers, given how far outside the shape its middle is.
pub fn Air.cover(self, distance: F32) -> F32 { saturate(0.5 - distance / @pixel) }

// How far a point is inside the snow's ragged edge. It's negative on bare ground.
pub fn Air.snow_depth(self, at: Vec2) -> F32 {
  @snow_y
    - at.y
    + (noise(at * vec2(0.11, 0.3)) - 0.5) * 4
    + (noise(at * vec2(0.5, 0.9)) - 0.5) * 1.4
}

const sunlit_snow = srgb(0xf6f9ff)
const shaded_snow = srgb(0xa9bfe6)

pub fn snow_color(sunniness: F32) -> Rgb { shaded_snow.mix(sunlit_snow, saturate(sunniness)) }

// The light that reaches the ground, between the shadows of the clouds.
pub fn Air.light_at(self, at: Vec2) -> Rgb {
  cloud = smoothstep(0.55, 0.8, noise(at * vec2(0.018, 0.036) - vec2(@time * 0.03, 0)))
  @light * rgb(1, 1, 1).mix(rgb(0.66, 0.73, 0.88), cloud)
}

// Gusts cross the slope from the west.
pub fn Air.wind(self, at: Vec2) -> F32 {
  sin(at.x * 0.09 + at.y * 0.05 - @time * 1.5) * 0.6
    + sin(at.x * 0.31 - at.y * 0.2 - @time * 2.3) * 0.4
}

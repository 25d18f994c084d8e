// The pikas, and the sprigs in their mouths.
import shading {
  Quad, Rgb, Rgba, Vec2, abs, direction, gray, noise, random, saturate, sin, smoothstep, srgb, vec2,
}
import ../life/pika { Pika }
import ../life/place
import ../life/world { World }
import ../rules/flora { Species }
import ../rules/stomach { most_energy, steps_per_bite }
import ./air { Air }
import ./haypiles
import ./shapes { blend, disc, oval, paint, segment }
import ./sprigs { Stalk }

const tawny = srgb(0xd99a5b)
const ash = srgb(0xb3a08e)
const belly = srgb(0xfff0d8)
const ink = srgb(0x2a1a16)
const inner_ear = srgb(0x7a4a44)

const days_to_grow_up: F32 = 50

// A pika is drawn in its own units, facing east, with its feet at the origin.
const mouth = vec2(1.75, -1.05)

// `facing` is 1 for east and -1 for west. `hop` is its height off the ground, and `plumpness` runs
// from 0 to 1.
pub data Figure {
  at: Vec2,
  facing: F32,
  size: F32,
  hop: F32,
  pitch: F32,
  chew: F32,
  plumpness: F32,
  coat: F32,
  shelter: F32,
}

pub fn figure_of(pika: Pika, day: F32) -> Figure {
  stride = pika.distance_run * 0.75
  (hop, pitch) = if pika.is_running {
    (abs(sin(stride)) * 0.9, sin(stride * 2) * -0.2)
  } else {
    (F32(0), F32(0))
  }

  Figure {
    at: pika.at + vec2(0, 0.7),
    facing: if pika.is_facing_west { -1 } else { 1 },
    size: 0.75 + 0.47 * saturate((day - F32(pika.born_on)) / days_to_grow_up),
    hop,
    pitch,
    chew: sin(F32(pika.stomach.bite?.steps_left else 0) * 0.9),
    plumpness: F32(pika.stomach.energy) / F32(most_energy),
    coat: random(pika.den + pika.born_on),
    shelter: smoothstep(6, 3, (pika.at - place.door_of(pika.den)).length()) * 0.9,
  }
}

fn Figure.to_world(self, local: Vec2) -> Vec2 {
  @at + (local.rotate(direction(@pitch)) * vec2(@facing, 1) - vec2(0, @hop)) * @size
}

// What the pikas are carrying, and what they're eating, which shortens as it's chewed.
pub fn mouthfuls(world: World) -> List<Stalk> {
  var stalks = List<Stalk>()
  for pika in world.pikas {
    figure = figure_of(pika, world.exact_day())
    for k, hay in world.ledger.larders[pika.den].mouth {
      stalks.push(figure.holding(hay.sprig.species, angle: F32(k) * 0.5 - 1.1, length: 1.6))
    }

    if pika.stomach.bite is some(bite) {
      left = F32(bite.steps_left) / F32(steps_per_bite)
      stalk = figure.holding(bite.sprig.species, 0.1 + figure.chew * 0.1, 0.1 + left * 1.5)
      stalks.push(Stalk { ..stalk, age: haypiles.age_of(bite.sprig, world.exact_day()) })
    }
  }

  stalks
}

fn Figure.holding(self, species: Species, angle: F32, length: F32) -> Stalk {
  Stalk {
    species,
    foot: @to_world(mouth),
    head: @to_world(mouth + direction(angle) * length),
    size: 0.66 * saturate(length * 1.5),
    shelter: @shelter,
  }
}

pub fn Figure.quad(self) -> Quad {
  Quad.rectangle(@at - vec2(0, 1.9 * @size), vec2(5.6, 5.6) * @size, 0)
}

pub fn Figure.color_at(self, at: Vec2, air: Air) -> Rgba {
  level = (at - @at) / @size * vec2(@facing, 1)
  local = (level + vec2(0, @hop)).rotate(direction(-@pitch))
  head = local - vec2(0.85, -1.5 + @chew * 0.05)
  breath = sin(air.time * 4 + @coat * 9) * 0.03
  girth = 0.78 + @plumpness * 0.34 + breath

  body = oval(local, vec2(-0.4, -girth), vec2(1.15 + @plumpness * 0.25, girth))
  skull = blend(disc(head, vec2(0, 0), 0.74), disc(head, vec2(0.62, 0.2), 0.36), 0.35)
  feet = min(
    oval(local, vec2(0.75, -0.1), vec2(0.34, 0.16)),
    oval(local, vec2(-0.6, 0.02), vec2(0.5, 0.16)),
  )
  outside = min(blend(body, skull, 0.45), feet) + (noise(local * 7) - 0.5) * 0.05

  coat = tawny.mix(ash, @coat * smoothstep(1, -1, local.x))
  fur = (coat * (0.8 - local.y * 0.1 + noise(local * vec2(4, 11)) * 0.14)).mix(
    belly,
    smoothstep(0.5, -0.3, oval(local, vec2(0.9, -0.35), vec2(1.1, 0.6))) * 0.85,
  )

  var color =
    gray(0).with_alpha(smoothstep(0.15, -0.2, oval(level, vec2(-0.1, 0), vec2(1.8, 0.42))) * 0.4)
  color = @with_ear(color, head - vec2(0.2, -0.82), coat * 0.7, air)
  color = paint(color, ink, @cover(outside - 0.09, air))
  color = paint(color, fur, @cover(outside, air))
  color = @with_ear(color, head - vec2(-0.5, -0.68), coat, air)
  @with_face(color, head, air) * air.light.mix(shading.rgb(1, 0.92, 0.8), @shelter).opaque()
}

fn Figure.cover(self, distance: F32, air: Air) -> F32 { air.cover(distance * @size) }

// A pika's ears are round, with pale rims.
fn Figure.with_ear(self, under: Rgba, at: Vec2, coat: Rgb, air: Air) -> Rgba {
  outside = at.length() - 0.47
  ear = inner_ear.mix(coat.mix(belly, 0.7), smoothstep(-0.22, -0.1, outside))
  paint(paint(under, ink, @cover(outside - 0.07, air)), ear, @cover(outside, air))
}

fn Figure.with_face(self, under: Rgba, at: Vec2, air: Air) -> Rgba {
  openness = 0.15 + 0.85 * smoothstep(0.995, 0.985, sin(air.time * 1.1 + @coat * 40))
  eye = oval(at, vec2(0.3, -0.1), vec2(0.16, 0.18 * openness))
  nose = disc(at, vec2(0.93, 0.1), 0.11)
  whiskers =
    min(segment(at, vec2(0.7, 0.28), vec2(0, 0.38)), segment(at, vec2(0.7, 0.3), vec2(0.12, 0.62)))
  var color = paint(under, ink, smoothstep(0.035, 0, whiskers) * 0.4)
  color = paint(color, ink * 0.3, @cover(min(eye, nose), air))
  paint(
    color,
    gray(1),
    @cover(disc(at, vec2(0.34, -0.17), 0.05), air) * smoothstep(0.7, 1, openness),
  )
}

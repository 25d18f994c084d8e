// What's drawn over the world for the viewer's sake: flags, wishes, the chosen den, and the tool.
import shading { Quad, Rgb, Rgba, Vec2, abs, fract, gray, sin, smoothstep, srgb, transparent, vec2 }
import ../life/meadow
import ../life/pika { Pika }
import ../life/place
import ../life/world { World }
import ../rules/fate { Death }
import ../rules/flora { Species }
import ../rules/slope { Den, Plot }
import ./air { Air }
import ./shapes { disc, oval, paint, segment }
import ./sprigs

const highlight = srgb(0xffe2a3)
const bubble = srgb(0xfffaf0)
const inside_bubble = srgb(0x1c2a3c)
const alarm = srgb(0xff5a4a)
const fence_color = srgb(0x7df5e6)
const doom = srgb(0xd4102c)

pub type Shape = ring | dot | fence | dashes | wish | hunger | flag

// Only a wish has any use for `species`.
pub data Mark { shape: Shape, at: Vec2, radii: Vec2, color: Rgb, species: Species = :clover }

// A wish hangs over the den, where the flower is needed, and holds still while the pika runs about.
pub fn wishes(world: World) -> List<Mark> {
  world.pikas.filter_map(pika => {
    (at, radii) = (wish_place(pika.den), vec2(2.5, 2.5))
    if pika.wish(world.snow_row()) is some(species) {
      return Mark { shape: :wish, at, radii, color: bubble, species }
    }

    if pika.is_starving() { Mark { shape: :hunger, at, radii, color: alarm } } else { none }
  })
}

pub fn wish_place(den: Den) -> Vec2 { place.door_of(den) + vec2(6.5, -9.5) }

// A doomed pika's flag stands beside its haypile, since on a phone the banner may cover the roof.
pub fn flags(doomed: [Death]) -> List<Mark> {
  doomed.map(death => Mark {
    shape: :flag,
    at: flag_place(death.den),
    radii: vec2(3.6, 3.6),
    color: doom,
  })
}

pub fn flag_place(den: Den) -> Vec2 { place.door_of(den) + vec2(-11.7, -5.8) }

// A ring round the den, the outline of its pika's reach, and a dot at each plant that it knows
// there.
pub fn chosen(world: World, den: Den) -> List<Mark> {
  var marks: List<Mark> = [ring(place.door_of(den) - vec2(0, 3), vec2(12.5, 8.5), highlight)]
  pika = world.pika_in(den) else return marks
  marks.append(outline_of_reach(pika.door(), world.snow_row()))
  for plot in pika.known {
    if not slope.is_reachable(plot, pika.door(), world.snow_row()) { continue }
    marks.push(Mark {
      shape: :dot,
      at: place.root_of(plot),
      radii: vec2(0.34, 0.24),
      color: highlight,
    })
  }

  marks.push(ring(pika.at - vec2(0, 0.8), vec2(3.2, 3.2), highlight))
  if pika.task is :gather(plot) {
    marks.push(ring(place.root_of(plot) - vec2(0, 1.2), vec2(1.8, 1.8), bubble))
  }

  marks
}

// A length of fence stands wherever a plot that's in reach meets one that isn't.
fn outline_of_reach(door: Plot, snow_row: Int) -> List<Mark> {
  var fences = List<Mark>()
  for plot in slope.plots_near(door, slope.range) {
    if not is_ground_in_reach(plot, door, snow_row) { continue }
    for (east, south) in [(1, 0), (-1, 0), (0, 1), (0, -1)] {
      next = slope.plot_at(slope.column_of(plot) + east, slope.row_of(plot) + south)
      if next is some(other) and is_ground_in_reach(other, door, snow_row) { continue }
      fences.push(Mark {
        shape: :fence,
        at: place.center_of(plot) + vec2(F32(east), F32(south)) * (place.plot_size / 2),
        radii: vec2(F32(south.abs()), F32(east.abs())) * (place.plot_size / 2),
        color: fence_color,
      })
    }
  }

  fences
}

fn is_ground_in_reach(plot: Plot, door: Plot, snow_row: Int) -> Bool {
  slope.is_reachable(plot, door, snow_row) and not slope.is_in_stream(plot)
}

fn ring(at: Vec2, radii: Vec2, color: Rgb) -> Mark { Mark { shape: :ring, at, radii, color } }

pub fn aim(at: Vec2) -> Mark { ring(at, vec2(1, 1), highlight) }

pub fn handful(at: Vec2, species: Species) -> Mark {
  ring(at, meadow.handful_radii, sprigs.petal_color(species))
}

pub fn snow_line(air: Air) -> Mark {
  Mark {
    shape: :dashes,
    at: vec2(place.width / 2, air.snow_y),
    radii: vec2(place.width / 2 + place.margin, 0.2),
    color: highlight,
  }
}

pub fn Mark.quad(self) -> Quad { Quad.rectangle(@at, @radii * 2 + 4, 0) }

pub fn Mark.color_at(self, at: Vec2, air: Air) -> Rgba {
  local = at - @at
  match @shape {
    :ring => @outlined(abs(oval(local, vec2(0, 0), @radii)) - air.pixel * 0.9, air)
    :dot => @outlined(oval(local, vec2(0, 0), @radii), air)
    :fence => @outlined(segment(local, -@radii, @radii) - air.pixel * 1.1, air)
    :dashes => @outlined(max(abs(local.y) - @radii.y, abs(fract(local.x / 3) - 0.5) * 3 - 0.9), air)
    :wish | :hunger => @thought(local - vec2(0, sin(air.time * 2.5 + @at.x) * 0.25), air)
    :flag => @pennant(local, air)
  }
}

// A dark edge lets a mark show on snow as well as on turf.
fn Mark.outlined(self, outside: F32, air: Air) -> Rgba {
  paint(gray(0).with_alpha(air.cover(outside - air.pixel) * 0.5), @color, air.cover(outside))
}

// Its pale hem shows against the turf and the night, and its red against the snow.
fn Mark.pennant(self, at: Vec2, air: Air) -> Rgba {
  from_pole = 3 - at.x
  ripple = sin(from_pole - air.time * 3 + @at.x) * from_pole * 0.04
  cloth = max(abs(at.y + 1.1 + ripple) - (6.2 - from_pole) * 0.36, -from_pole)
  pole = segment(at, vec2(3, -3.2), vec2(3, 3.2)) - 0.22
  hemmed = Mark { ..self, color: bubble }.outlined(min(cloth, pole), air)
  paint(hemmed, @color, air.cover(cloth + 0.3))
}

fn Mark.thought(self, at: Vec2, air: Air) -> Rgba {
  trail = min(disc(at, vec2(-2.2, 2.5), 0.55), disc(at, vec2(-3.1, 3.5), 0.32))
  outside = at.length() - @radii.x
  empty = paint(@outlined(min(outside, trail), air), inside_bubble, air.cover(outside + 0.35))
  if @shape is :hunger {
    exclamation = min(oval(at, vec2(0, -0.45), vec2(0.38, 1.05)), disc(at, vec2(0, 1.2), 0.36))
    return paint(empty, @color, air.cover(exclamation))
  }

  (off_flower, petals) = sprigs.flower(@species, at * vec2(1, -1) / 1.55)
  paint(empty, petals, air.cover(off_flower * 1.55))
}

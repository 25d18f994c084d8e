// What the picture shows, read back from the pixels of the real page.
import shading { vec2 }
import test_tabs { BrowserTab, TestColor, becomes_true, css, wait }
import ../helpers/tabs {
  canvas, drag, lift, locate, open_paused, open_playing, paint, put_down, tap_at,
}
import ../page/session
import ../rules/slope { Plot }

with test_tabs

// The window shows the whole world, at five pixels to each of its units.
const scale = 5.0

fn color_at(tab: BrowserTab, at: Vec2) -> TestColor {
  tab.color_at(canvas, F64(at.x) * scale, F64(at.y) * scale)
}

fn is_green(color: TestColor) -> Bool { color.g > color.r + 15 and color.g > color.b + 15 }

fn is_blue(color: TestColor) -> Bool { color.b > color.r + 30 and color.b > color.g }

fn is_white(color: TestColor) -> Bool { color.r > 150 and color.g > 165 and color.b > 185 }

test "the first picture has a sky, a snowy summit, turf and a stream" {
  set_time_limit(3m)
  tab = open_playing(has_gpu: true)
  paint(tab)
  expect is_blue(color_at(tab, vec2(84, 8)))
  expect is_white(color_at(tab, vec2(110, 8)))
  expect is_green(color_at(tab, vec2(70, 26.5)))
  stream = color_at(tab, vec2(place.stream_x(60), 60))
  expect stream.b > 150 and stream.b > stream.r
}

fn is_dark(color: TestColor) -> Bool { color.r < 60 and color.g < 75 and color.b < 75 }

// Stone is gray, or tan where there's lichen on it.
fn is_stone(color: TestColor) -> Bool { color.r > 80 and color.b > 80 and color.r > color.g - 10 }

test "every den has a slab over a dark hollow, and there's a forest below them all" {
  set_time_limit(3m)
  tab = open_paused(has_gpu: true)
  paint(tab)
  colony = World(session.seed).pikas
  var checked = 0
  for den in 0..slope.den_count {
    slab = place.door_of(den) - vec2(0, 8.2)

    // A pika that's climbing over the den would be in the way.
    if colony.any(pika => (pika.at - slab - vec2(0, 2.5)).length() < 5) { continue }
    expect is_stone(color_at(tab, slab)) and is_dark(color_at(tab, slab + vec2(0, 2.6)))
    checked += 1
  }

  expect checked >= 15
  expect is_dark(color_at(tab, vec2(10, 119)))
}

// Whether any pixel close to this point passes the test. Flowers sway, and pikas fidget.
fn shows_near(tab: BrowserTab, at: Vec2, is_wanted: fn(TestColor) -> Bool) -> Bool {
  [vec2(0, 0), vec2(0.25, 0), vec2(-0.25, 0), vec2(0, 0.25), vec2(0, -0.25)].any(
    offset => is_wanted(color_at(tab, at + offset))
  )
}

fn looks_like(color: TestColor, species: Species) -> Bool {
  TestColor { r, g, b, .. } = color
  match species {
    :clover => r > 170 and b > 130 and g < b - 20
    :daisy => r > 190 and g > 190 and b > 170
    :paintbrush => r > 180 and g < 130 and b < 90
    :avens => r > 190 and g > 150 and b < 100
    :gentian => b > 180 and r < b - 50
  }
}

test "each kind of flower is drawn in its own color where it grows" {
  set_time_limit(3m)
  tab = open_playing(has_gpu: true)
  paint(tab)
  ledger = World(session.seed).ledger
  for species in Species.all {
    plots = List
      .filled_by(slope.plot_count, plot => Plot(plot))
      .filter(plot => ledger.plants[plot].species == species and ledger.plants[plot].sprigs == 4)
    seen = plots[..8].count(
      plot => shows_near(
        tab,
        place.root_of(plot) - vec2(0.1, 0.85),
        color => looks_like(color, species),
      )
    )
    expect seen >= 6
  }
}

// How many of the points along a line show this flower.
fn count_along(tab: BrowserTab, from: Vec2, to: Vec2, species: Species) -> Int {
  List
    .filled_by(40, k => from.mix(to, F32(k) / 40))
    .count(at => looks_like(color_at(tab, at), species))
}

test "dragging sows the chosen flower all along the way" {
  set_time_limit(12m)
  tab = open_playing(has_gpu: true)
  paint(tab)
  (from, middle, to) = (vec2(4, 48), vec2(14, 48), vec2(24, 48))
  expect count_along(tab, from, to, :avens) == 0
  tab.click("Avens")
  drag(tab, :mouse, locate(tab, from), locate(tab, to), on: canvas)
  wait(2s)
  paint(tab)
  expect count_along(tab, from, middle, :avens) >= 4 and count_along(tab, middle, to, :avens) >= 4
}

test "dragging the snow line covers what's above it, until it's reset" {
  set_time_limit(12m)
  tab = open_playing(has_gpu: true)
  paint(tab)
  tab.click("Snow")
  drag(tab, :mouse, locate(tab, vec2(100, 30)), locate(tab, vec2(100, 67)), on: canvas)
  wait(2s)
  paint(tab)
  expect is_white(color_at(tab, vec2(5, 60))) and not is_white(color_at(tab, vec2(160, 104)))
  expect tab.texts(css("output")) == ["230 m lower"]

  tab.click("Reset")
  wait(2s)
  paint(tab)
  expect is_green(color_at(tab, vec2(5, 60))) and tab.is_visible("The usual snow line")
}

test "the wheel zooms in, and the hand drags a den into view" {
  set_time_limit(3m)
  tab = open_playing(has_gpu: true)
  paint(tab)
  for _ in 0..8 { tab.scroll_by(canvas, 0.0, -300.0) }
  tab.click("Look")
  drag(tab, :mouse, (750.0, 250.0), (250.0, 250.0), on: canvas)
  paint(tab)

  // A test turns the wheel over the middle of the window, and this many turns magnify by six.
  middle = vec2(96, 60)
  hollow = middle + (place.door_of(7) - vec2(0, 5.2) - middle) * 6 - vec2(100, 0)
  for across in [-7, 0, 7] { expect is_dark(color_at(tab, hollow + vec2(F32(across), 0))) }
  expect is_stone(color_at(tab, hollow - vec2(0, 18)))
}

fn is_cream(color: TestColor) -> Bool { color.r > 235 and color.g > 205 and 130 < color.b < 190 }

fn is_turquoise(color: TestColor) -> Bool { color.r < 150 and color.g > 225 and color.b > 210 }

test "a wish, the chosen den, its reach and the handful of seed are marked" {
  set_time_limit(3m)
  tab = open_playing(has_gpu: true)
  paint(tab)
  expect looks_like(color_at(tab, marks.wish_place(9)), :paintbrush)
  ring = place.door_of(6) + vec2(-12.5, -3)
  farthest = place.door_of(6) + vec2(0, 12.5 * place.plot_size)
  expect not is_cream(color_at(tab, ring)) and not is_turquoise(color_at(tab, farthest))

  tap_at(tab, :mouse, locate(tab, place.door_of(6) - vec2(0, 3)), on: canvas)
  tab.point_at(canvas, 84.0 * scale, 58.0 * scale)
  paint(tab)
  expect is_cream(color_at(tab, ring)) and is_turquoise(color_at(tab, farthest))
  expect looks_like(color_at(tab, vec2(84, 58 - 3.2)), :paintbrush)
}

test "snow that's brought down in a pause ends every wish, until the line is reset" {
  set_time_limit(3m)
  tab = open_paused(has_gpu: true)
  paint(tab)
  wish = "Sorrel can't find enough paintbrush. Sow some near the den."
  expect tab.texts(css(".trouble")) == [wish] and has_bubble(tab, 0) and has_bubble(tab, 9)

  tab.type("Snow line", "52")
  wait(1s)
  paint(tab)
  expect tab.count(css(".trouble")) == 0
  for den in 0..slope.den_count { expect not has_bubble(tab, den) }

  // A week takes 4.2 seconds.
  tab.click("Reset")
  tab.click("Play")
  expect becomes_true(4.2s, () => tab.texts(css(".trouble")) == [wish])
}

// A bubble is dark inside, round its flower.
fn has_bubble(tab: BrowserTab, den: Den) -> Bool {
  [vec2(-1.8, 0), vec2(1.8, 0)].all(offset => {
    TestColor { r, g, b, .. } = color_at(tab, marks.wish_place(den) + offset)
    (r - 0x1c).abs() + (g - 0x2a).abs() + (b - 0x3c).abs() < 12
  })
}

fn flagged_dens(tab: BrowserTab) -> List<Den> {
  List.filled_by(slope.den_count, den => Den(den)).filter(den => {
    TestColor { r, g, b, .. } = color_at(tab, marks.flag_place(den) + vec2(1.5, -1.1))
    (r - 0xd4).abs() + (g - 0x10).abs() + (b - 0x2c).abs() < 12
  })
}

test "just the doomed have flags, and a handful of paintbrush takes Sorrel's down" {
  set_time_limit(5m)
  tab = open_paused(has_gpu: true)
  paint(tab)
  expect flagged_dens(tab) == [0, 9] and has_bubble(tab, 0) and has_bubble(tab, 9)

  put_down(tab, :mouse, locate(tab, place.door_of(0) + vec2(0, 4 * place.plot_size)), on: canvas)

  // Lifting the pointer takes one frame.
  tab.set_gpu_drawing(true)
  lift(tab, :mouse)
  expect tab.is_visible("Looking ahead…") and flagged_dens(tab).is_empty()

  paint(tab)
  expect tab.is_visible("Left alone, 1 will starve within a year.") and flagged_dens(tab) == [9]
  expect tab.is_visible("Wren can't find enough paintbrush. Sow some near the den.")
}

test "flags show on the snow" {
  set_time_limit(5m)
  tab = open_paused(has_gpu: true)
  paint(tab)
  tab.type("Snow line", "20")
  wait(2s)
  paint(tab)
  expect flagged_dens(tab) == [0, 1, 2, 3, 4, 5, 6, 7, 8, 9]
}

test "the keyboard's aim is marked, with the handful that Enter would sow" {
  set_time_limit(3m)
  tab = open_paused(has_gpu: true)
  paint(tab)
  aim = vec2(96, 72)
  expect not is_cream(color_at(tab, aim + vec2(1, 0)))

  tab.focus(canvas)
  tab.press("down")
  paint(tab)
  expect is_cream(color_at(tab, aim + vec2(1, 0)))
  expect looks_like(color_at(tab, aim - vec2(0, 3.2)), :paintbrush)
}

fn is_fur(color: TestColor) -> Bool {
  color.r > 130 and color.r > color.g + 10 and color.g > color.b + 10 and color.b > 60
}

test "pikas are drawn where they are, with their mouthfuls and their haypiles" {
  set_time_limit(3m)
  tab = open_paused(has_gpu: true)
  paint(tab)
  world = World(session.seed)
  var carriers = 0, piles = 0
  for pika in world.pikas {
    // The buttons cover the bottom of the slope, and a bubble may cover a pika.
    if pika.at.y > 98 or (pika.at - marks.wish_place(pika.den)).length() < 5 { continue }
    expect is_fur(color_at(tab, pika.at - vec2(0, 1.1)))
    if world.ledger.larders[pika.den].mouth.first() is some(hay) {
      // A running pika holds it higher, at the top of a hop.
      ahead = vec2(if pika.is_facing_west { -3 } else { 3 }, -2.3)
      expect [0, 1, 2, 3].any(
        up => shows_near(
          tab,
          pika.at + ahead - vec2(0, F32(up) * 0.5),
          color => looks_like(color, hay.sprig.species),
        )
      )
      carriers += 1
    }
  }

  // In June, the middle and the end of winter are being stocked with gentian.
  for den in 0..slope.den_count {
    door = place.door_of(den)
    has_gentian = world.ledger.larders[den].pile.count(hay => hay.sprig.species == :gentian) > 12
    if not has_gentian or world.pikas.any(pika => (pika.at - door).length() < 6) { continue }
    expect shows_near(tab, door + vec2(1.4, -2.3), color => looks_like(color, :gentian))
    piles += 1
  }

  expect carriers >= 3 and piles >= 5
}

test "in February it's night, and the dens glow, with the first half of each haypile gone" {
  set_time_limit(5m)
  tab = open_playing(has_gpu: true)
  paint(tab)
  tab.click("Hurry")
  wait(29s)
  tab.click("Pause")
  paint(tab)
  expect tab.has_text(css(".date"), "February")
  expect is_dark(color_at(tab, vec2(84, 0.4))) and is_blue(color_at(tab, vec2(5, 60)))
  for den in [1, 5, 6, 7, 8] {
    west = color_at(tab, place.door_of(den) + vec2(-4, -2.6))
    east = color_at(tab, place.door_of(den) + vec2(3.4, -3))
    expect west.r > west.b + 15 and west.r < 130
    expect max(east.r, east.b) > 140
  }

  // Only a snowflake is this bright against the night's snow.
  expect List.filled_by(400, k => vec2(F32(k) * 0.45, 27.5)).any(at => color_at(tab, at).r > 150)
  expect flagged_dens(tab) == [0, 9]
}

test "the world goes on while the GPU is lost, and is drawn again afterward" {
  set_time_limit(3m)
  tab = open_playing(has_gpu: true)
  paint(tab)
  tab.lose_gpu(missing_for: 15s)
  wait(16s)
  tab.type("Snow line", "30")
  wait(4s)
  paint(tab)
  expect tab.has_text(css(".date"), "July") and is_white(color_at(tab, vec2(5, 60)))
}

// Where the card is, and whether its den can be seen.
import shading { Vec2, vec2 }
import test_tabs { BoundingBox, BrowserTab, css, open_blank_tab, wait }
import ../rules/slope { Den }

with test_tabs

const canvas = css("canvas")

fn open_paused(width: Int, height: Int, has_gpu: Bool = false) -> BrowserTab {
  tab = open_blank_tab()
  if has_gpu {
    tab.add_gpu()
    tab.set_gpu_drawing(false)
  }

  tab.resize(width, height)
  tab.set_frame_rate(5)
  tab.visit("/")
  tab.press("p")
  settle()
  tab
}

fn settle() { wait(1s) }

// Where a point of the world is in the window.
fn locate(tab: BrowserTab, at: Vec2) -> (F64, F64) {
  words = tab.attribute(canvas, "data-view") else panic("the canvas has no view")
  [left, top, width, _] = words.split(' ').list().filter_map(word => word.to_float())
    else panic("a view has four numbers")
  scale = tab.bounding_box(canvas).width / width
  ((F64(at.x) - left) * scale, (F64(at.y) - top) * scale)
}

// As large as a haypile can be drawn.
fn haypile(tab: BrowserTab, den: Den) -> BoundingBox {
  (x, y) = locate(tab, place.door_of(den) - vec2(8, 7.5))
  (right, bottom) = locate(tab, place.door_of(den) + vec2(8, 1))
  BoundingBox { x, y, width: right - x, height: bottom - y }
}

fn is_inside(box: BoundingBox, outer: BoundingBox) -> Bool {
  outer.x <= box.x <= outer.x + outer.width - box.width
    and outer.y <= box.y <= outer.y + outer.height - box.height
}

fn check_in_view(tab: BrowserTab, den: Den) {
  (pile, card) = (haypile(tab, den), tab.bounding_box(css(".den-card")))
  window = tab.bounding_box(canvas)
  expect is_inside(pile, window) and not pile.overlaps(card)
  expect not tab.bounding_boxes(css(".banner, .toolbar")).any(box => box.overlaps(pile))
  expect not tab.bounding_boxes(css("hgroup, .toolbar")).any(box => box.overlaps(card))
  expect is_inside(card, window)
  expect is_inside(tab.bounding_box(css("h2")), card) and is_inside(tab.bounding_box("Close"), card)
}

fn visit_every_den(tab: BrowserTab) {
  for den in 0..slope.den_count {
    tab.press("n")
    settle()
    check_in_view(tab, den)
  }
}

test "N shows each haypile, on a phone that's upright or sideways and on a laptop" {
  set_time_limit(3m)
  (width, height) = each((390, 844), (375, 667), (844, 390), (1280, 800))
  visit_every_den(open_paused(width, height))
}

// This fails if anything is over the picture there.
fn tap(tab: BrowserTab, at: Vec2) {
  (x, y) = locate(tab, at)
  tab.finger_down(canvas, x, y)
  tab.finger_up()
  settle()
}

// Takes the Look tool, and drags a point of the world as near as it goes to a point of the window.
// Each drag starts in a corner, where nothing covers the picture.
fn drag_to(tab: BrowserTab, at: Vec2, to_x: F64, to_y: F64) {
  window = tab.bounding_box(canvas)
  (right, bottom) = (window.width - 2.0, window.height - 2.0)
  tab.press("l")
  for _ in 0..8 {
    (x, y) = locate(tab, at)
    (across, down) = (to_x - x, to_y - y)
    if across.abs() + down.abs() < 20.0 { break }
    from_x = if across < 0.0 { right } else { 2.0 }
    from_y = if down < 0.0 { bottom } else { 2.0 }
    tab.point_at(canvas, from_x, from_y)
    tab.pointer_down()
    tab.point_at(canvas, (from_x + across).clamp(2.0, right), (from_y + down).clamp(2.0, bottom))
    tab.pointer_up()
  }

  settle()
}

// How many points of a handful's patch show the blue of gentian.
fn gentian_near(tab: BrowserTab, at: Vec2) -> Int {
  tab.set_gpu_drawing(true)
  wait(200ms)
  tab.set_gpu_drawing(false)
  ((left, top), (right, bottom)) = (locate(tab, at - vec2(2, 2.5)), locate(tab, at + vec2(2, 1.5)))
  List.filled_by(100, k => (F64(k % 10) / 9.0, F64(k / 10) / 9.0)).count(((across, down)) => {
    color = tab.color_at(canvas, left + (right - left) * across, top + (bottom - top) * down)
    color.b > 180 and color.r < color.b - 50
  })
}

test "on a phone, a handful can be sown beside a low den while its card is open" {
  set_time_limit(3m)
  tab = open_paused(390, 844, has_gpu: true)
  den = each(16, 18)
  door = place.door_of(den)
  drag_to(tab, door, 195.0, 680.0)
  tap(tab, door - vec2(0, 3))
  check_in_view(tab, den)

  bed = door + vec2(14, -2)
  expect gentian_near(tab, bed) == 0
  tab.click("Gentian")
  tap(tab, bed)
  tab.click("Play")
  wait(2s)
  expect gentian_near(tab, bed) >= 10
  check_in_view(tab, den)
}
